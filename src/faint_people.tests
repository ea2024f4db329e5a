// People who partly look much like what's behind them.
import random
import ./drawn_room {
  Surface, Thing, any_color, between, largest_difference, ordinary_percents, shoot_painted,
  usual_paints,
}
import ./fixtures { study_of }
import ./in_memory { fuse }

// Returns paints in which a face is this many levels from the wall, in one color of the dark shot.
fn with_faint_face(apart: Int, edit rng: random.Rng) -> List<[Int; 3]> {
  var paints = usual_paints(), color = any_color(edit rng, 24, 36)
  paints[Int(Surface.wall)] = color
  color[rng.below(3)] += if rng.below(2) == 0 { apart } else { -apart }
  paints[Int(Surface.face)] = color
  paints
}

test "a faint part of any color and length goes with the person that it adjoins" (seed: Int) {
  var rng = random.new(seed)
  apart = between(edit rng, 6, 10)
  (paints, percents) = (with_faint_face(apart, edit rng), ordinary_percents(edit rng))
  (left, top) = (rng.below(5), rng.below(20))
  person = [
    Thing { surface: :face, left, top, width: 11, height: 32 - top },
    Thing { surface: :coat, left, top: 32, width: 11, height: 24 },
  ]

  // They're in just one shot, or in all but the preferred one.
  (odd, is_preferred) = (rng.below(percents.size), rng.below(2) == 0)
  shots = List.filled_by(percents.size, k => {
    shoot_painted(paints, percents[k], if (k == odd) == is_preferred { [] } else { person[..] })
  })

  busy = fuse(study_of(shots, preferred: if is_preferred { odd } else { none }))
  empty = fuse(study_of(percents.map(percent => shoot_painted(paints, percent, []))))
  expect busy.motion.places.size == 1
  expect largest_difference(busy.picture, empty.picture) <= 4
}
