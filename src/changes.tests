import random
import ./drawn_room { grainy }
import ./fixtures { Visitor, bracket_of, picture_of, room_shots, shots_with }
import ./formats/jpeg
import ./picture { Picture }

fn places_of(shots: List<Picture>) -> List<List<Cell>> {
  room = bracket_of(shots)
  grid = grid_for(room.width, room.height)
  responses = response.learn_all(tally.Tally.of_all(room.shots))
  places_around(survey(room.shots, responses, grid).changed_cells(grid), grid)
}

// Returns a copy in which `change` has been given each sample, with its x, y and channel.
fn edited(shot: Picture, change: fn(Int, Int, Int, Int) -> Int) -> Picture {
  picture_of(shot.width, shot.height, (x, y) => {
    var color = [0; 3]
    for channel, edit level in color {
      level = change(shot.channel(y, channel)[x], x, y, channel).clamp(0, 255)
    }

    color
  })
}

test "nothing changes in a still room, even a noisy one" (seed: Int) {
  var rng = random.new(seed)
  noisy = room_shots().map(shot => grainy(shot, 4, edit rng))
  expect places_of(noisy).is_empty()
}

test "scattered hot pixels aren't a change" {
  var shots = room_shots()
  shots[1] =
    edited(shots[1], (level, x, y, _) => if x % 3 == 0 and y % 3 == 0 { 255 } else { level })
  expect places_of(shots).is_empty()
}

// These are part of the window that test/room.py draws, saved as JPEG at quality 90.
const window_shots = embed "samples/"

test "JPEG's ripples along a window frame aren't a change" {
  expect places_of(window_shots.map(((_, file)) => jpeg.decode(file).to_picture())).is_empty()
}

test "a shot that's a pixel out of line isn't a change" {
  var shots = room_shots()
  aligned = copy shots[1]
  shots[1] =
    edited(aligned, (_, x, y, channel) => aligned.channel(max(y - 1, 0), channel)[max(x - 1, 0)])
  expect places_of(shots).is_empty()
}

type Left = Int where 0 <= it <= 48
type Top = Int where 0 <= it <= 56
type Visited = Int where 0 <= it < 3

test "a visitor anywhere on the wall is one place, which covers it" (
  shot: Visited,
  left: Left,
  top: Top,
  is_pale: Bool,
) {
  visitor = Visitor { shot, left, top, light: if is_pale { 2.0 } else { 0.004 } }
  places = places_of(shots_with([visitor]))
  expect places.size == 1
  expect places[0].size <= 7 * 7
  for y in top..top + 8 {
    for x in left..left + 8 { expect places[0].has(Cell { column: x / 4, row: y / 4 }) }
  }
}

test "a change in one color alone is found" {
  tinted = each(0..3)
  var shots = room_shots()
  shots[2] = edited(shots[2], (level, x, y, channel) => if x < 8 and y < 8 and channel == tinted {
    10
  } else {
    level
  })

  expect places_of(shots).map(cells => cells.size) == [4 * 4]
}

test "visitors that are apart are separate places" {
  places = places_of(shots_with([
    Visitor { shot: 2, left: 8, top: 48, light: 0.01 },
    Visitor { shot: 1, left: 68, top: 16, light: 0.3 },
  ]))

  expect places.map(cells => cells[0]) == [Cell { column: 15, row: 2 }, Cell { column: 0, row: 10 }]
}

expect grid_for(6000, 4000).cell_side == 16
expect grid_for(9, 1).area(Cell { column: 2, row: 0 }) == 1
