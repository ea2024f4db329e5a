import random
import ./drawn_room {
  Thing, any_paints, any_percents, between, busy_shots, enlarged, grainy_picture, shoot_painted,
}
import ./fixtures { SmallSide, picture_of, pixel_of, random_picture, study_of }
import ./formats/jpeg
import ./in_memory
import ./picture { Picture }
import ./plain/fusion as plain
import ./plain/source_map as plain_map
import ./source_map

fn expect_as_plain(shots: [Picture], edit rng: random.Rng, most_cells: Side = 256) {
  room = study_of(shots, most_cells)
  tiling = Tiling {
    width: 128 + 128 * rng.below(2),
    height: 16 + 16 * rng.below(3),
    least_pixels: 1,
  }

  (ours, expected) = (in_memory.fuse(room, tiling), plain.fuse(room))
  expect ours.picture == expected.picture
  expect to_picture(in_memory.blend(room, tiling)) == expected.picture
  expect ours.map == plain_map.draw(expected.weights, expected.motion)

  names = List<Str>.filled(shots.size, "shot")
  expect source_map.key(ours.totals, ours.motion, names)
    == plain_map.key(expected.weights, expected.motion, names)
}

test "shots of any size and number blend as the plain code does, in any tiles" (
  across: SmallSide,
  height: SmallSide,
  seed: Int,
) {
  var rng = random.new(seed)
  width = across + [0, 0, 110, 240][rng.below(4)]
  shots = List.filled_by(2 + rng.below(6), _ => random_picture(width, height, rng.below(1 << 30)))
  expect_as_plain(shots, edit rng)
}

test "the cores make the layers that a plain loop does" (
  across: SmallSide,
  down: SmallSide,
  seed: i32,
) {
  room = study_of(List.filled_by(3, k => random_picture(4 * across, 3 * down, Int(seed) + k)))
  Study { bracket, motion, rough, exact, .. } = room
  tiling = Tiling { width: 128, height: 16, least_pixels: 1 }
  expect in_memory.blend(room, tiling).layers
    == blend_in_turn(bracket.shots, Ghosts { height: bracket.height, motion, rough, exact }, tiling)
}

test "the lowest bands can hold a narrow picture's base" {
  room = study_of([random_picture(5, 17, 1), random_picture(5, 17, 2)])
  ours = in_memory.fuse(room, Tiling { height: 16, least_pixels: 1 })
  expect ours.picture == plain.fuse(room).picture
}

test "a grainy room with things moving anywhere blends as the plain code does" (seed: Int) {
  var rng = random.new(seed)

  // The room is repeated sideways, so that the edge of a tile falls anywhere in it.
  (paints, shift) = (any_paints(edit rng), rng.below(96))
  (width, height) = (192 - rng.below(8), 64 - rng.below(8))
  shots = any_percents(edit rng).map(percent => {
    things = List.filled_by(rng.below(3), _ => {
      Thing { surface: :coat, left: rng.below(96), top: rng.below(64), width: 9, height: 9 }
    })

    clean = shoot_painted(paints, percent, things)
    grainy_picture(width, height, 0, 5, edit rng, (x, y) => pixel_of(clean, (x + shift) % 96, y))
  })

  expect_as_plain(shots, edit rng)
}

test "a room in color with large cells blends as the plain code does" (seed: Int) {
  var rng = random.new(seed)
  (width, height) = (between(edit rng, 130, 280), between(edit rng, 50, 90))
  shots = busy_shots(edit rng).map(own => enlarged(own, width, height, 3, edit rng))
  expect_as_plain(shots, edit rng, most_cells: height.ceil_div(4 * between(edit rng, 2, 4)))
}

const busy_files = embed "../test/busy/"

test "part of the owner's busy room blends as the plain code does" {
  set_time_limit(120s)
  var rng = random.new(0)
  shots = busy_files.map(((_, file)) => {
    whole = jpeg.decode(file).to_picture()
    picture_of(300, 150, (x, y) => pixel_of(whole, 280 + x, 560 + y))
  })

  expect not study_of(shots).motion.places.is_empty()
  expect_as_plain(shots, edit rng)
}
