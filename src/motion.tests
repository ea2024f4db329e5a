import random
import ./drawn_room { any_paints, any_percents, any_walk, shoot_painted }
import ./fixtures { Visitor, room_height, room_width, shots_with, study_of }
import ./picture { Picture }

fn motion_of(visitors: [Visitor]) -> Motion { study_of(shots_with(visitors)).motion }

test "a place has one source, in a box with a margin" {
  motion = motion_of([Visitor { shot: 1, left: 16, top: 40, light: 0.01 }])
  expect motion.places
    == [Place { across: Span { start: 8, end: 32 }, down: Span { start: 32, end: 56 }, shot: 2 }]
  for y in 0..64 {
    for x in 0..96 {
      expect motion.source_at(x, y) == if 8 <= x < 32 and 32 <= y < 56 { 2 } else { none }
    }
  }
}

test "a thing in front of the window isn't taken from a shot that burns out the view" {
  motion = motion_of([Visitor { shot: 2, left: 68, top: 16, light: 0.2 }])
  expect motion.places.map(place => place.shot) == [0]
}

// Whether over 1 in 50 of the pixels of the place at this position have a color at 250 or above.
fn burns_out(shot: Picture, motion: Motion, position: Int) -> Bool {
  var pixels = 0, burnt = 0
  for y in 0..room_height {
    for x in 0..room_width {
      if motion.cells[y / motion.grid.cell_side][x / motion.grid.cell_side] != position { continue }
      pixels += 1
      if [0, 1, 2].any(color => shot.channel(y, color)[x] >= 250) { burnt += 1 }
    }
  }

  50 * burnt > pixels
}

fn expect_nothing_burnt_out(seed: Int, has_preferred: Bool) {
  var rng = random.new(seed)
  (paints, percents) = (any_paints(edit rng), any_percents(edit rng))
  walk = any_walk(edit rng, percents.size)
  shots = List.filled_by(walk.size, shot => {
    shoot_painted(paints, percents[shot], walk[shot..shot + rng.below(2)])
  })

  room = study_of(shots, preferred: if has_preferred { rng.below(shots.size) } else { none })
  motion = room.motion
  for position, place in motion.places {
    expect place.shot == 0
      or not burns_out(room.bracket.shots[place.shot].to_picture(), motion, position)
  }
}

test "no place comes from a shot that burns it out, unless that's the darkest" (seed: Int) {
  expect_nothing_burnt_out(seed, has_preferred: false)
}

test "nor does one if that shot is preferred" (seed: Int) {
  expect_nothing_burnt_out(seed, has_preferred: true)
}
