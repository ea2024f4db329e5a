// Compares what the command finds with what the plain code does, which is given only the pictures.
import random
import ./drawn_room { any_fading, between, busy_shots, enlarged, grainy }
import ./fixtures { SmallSide, gray_picture, random_picture, study_of }
import ./picture { Picture }
import ./plain/study as plain

fn expect_as_plain(shots: [Picture], most_cells: Side = 256, preferred: Size? = none) {
  room = study_of(shots, most_cells, preferred)
  expect plain.of(shots, most_cells, preferred).difference_from(room) is none
}

test "what moved is what the plain code finds, with cells of any size" (seed: Int) {
  var rng = random.new(seed)
  (width, height) = (between(edit rng, 120, 200), between(edit rng, 90, 140))
  shots = busy_shots(edit rng).map(own => enlarged(own, width, height, 3, edit rng))
  expect_as_plain(shots, most_cells: height.ceil_div(4 * between(edit rng, 1, 4)))
}

test "the same goes for a preferred shot, wherever it's given" (seed: Int) {
  var rng = random.new(seed)
  shots = busy_shots(edit rng).map(own => grainy(own, 3, edit rng))
  expect_as_plain(shots, preferred: rng.below(shots.size))
}

test "the same goes for a camera that fades bright colors" (seed: Int) {
  var rng = random.new(seed)
  camera = any_fading(edit rng)
  expect_as_plain(busy_shots(edit rng, camera).map(own => grainy(own, 3, edit rng)))
}

test "the same goes for shots so tall that only some rows are sampled" (seed: Int) {
  var rng = random.new(seed)
  (width, height) = (between(edit rng, 17, 28), between(edit rng, 1000, 1600))
  shots = busy_shots(edit rng).map(own => enlarged(own, width, height, 0, edit rng))
  expect_as_plain(shots, most_cells: between(edit rng, 2, 7))
}

test "the same goes for shots of noise" (width: SmallSide, height: SmallSide, seed: i32) {
  expect_as_plain(
    List.filled_by(2 + Int(seed).floor_mod(4), k => random_picture(width, height, Int(seed) + k))
  )
}

test "shots are ordered by all of their rows, and equal ones stay as given" {
  // The first guess goes by the rows 2, 6, 10 and so on, in which this one is black.
  striped = gray_picture(8, 32, (_, y) => if y % 4 == 2 { 0 } else { 200 })
  (dim, bright) = (gray_picture(8, 32, (_, _) => 90), gray_picture(8, 32, (_, _) => 150))
  expect study_of([striped, dim]).bracket.given_as == [1, 0]
  expect study_of([bright, striped, dim, bright]).bracket.given_as == [2, 0, 3, 1]
  expect_as_plain([bright, striped, dim, bright])
}

test "a dark coat over a third of the brighter shot doesn't change their order" {
  medium = gray_picture(96, 64, (x, _) => 50 + x)
  bright = gray_picture(96, 64, (x, _) => if x >= 64 { 5 } else { (50 + x) * 3 / 2 })
  expect study_of([bright, medium]).bracket.given_as == [1, 0]
  expect_as_plain([bright, medium])
}

test "a preferred shot is still that shot when the first guess at the order was wrong" {
  striped = gray_picture(96, 64, (_, y) => if y % 8 == 4 { 0 } else { 200 })
  dim = gray_picture(96, 64, (x, y) => if x < 8 and y < 8 { 5 } else { 90 })
  preferred = each(0, 1)
  room = study_of([striped, dim], preferred: preferred)
  expect room.bracket.given_as == [1, 0]
  expect room.motion.places.map(place => room.bracket.given_as[place.shot]) == [preferred]
}

test "changes of less than a third of a cell don't hide which shot differs" {
  // The cells have 16 patches. The medium shot differs in one patch of each of the person's four.
  shots = [1, 2, 4].map(gain => gray_picture(160, 160, (x, y) => {
    is_person = 64 <= x < 96 and 64 <= y < 96
    is_speck = is_person and x % 16 < 4 and y % 16 < 4
    if (gain == 4 and is_person) or (gain == 2 and is_speck) { 5 } else { (30 + x / 8) * gain }
  }))

  expect study_of(shots, most_cells: 10).motion.places.map(place => place.shot) == [1]
  expect_as_plain(shots, most_cells: 10)
}
