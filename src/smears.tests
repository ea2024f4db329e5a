// Compares a room that someone walks through with the same room standing still.
import ./bracket
import ./fixtures { picture_of, room_height, room_width }
import ./fusion { fuse }
import ./picture { Picture }
import ./source_map

// These are each surface's colors in the dark, medium and bright shots, from 0 to 127.
table Surface | colors: [[Int; 3]; 3] {
  wall        | [[24, 23, 21], [52, 50, 46], [102, 99, 92]]
  cloud       | [[102, 102, 102], [127, 127, 127], [127, 127, 127]]
  sky         | [[52, 72, 102], [102, 127, 127], [127, 127, 127]]
  pale_board  | [[18, 13, 9], [39, 28, 19], [80, 58, 40]]
  dark_board  | [[13, 9, 6], [28, 19, 13], [58, 40, 27]]
  coat        | [[1, 1, 18], [2, 2, 39], [4, 4, 80]]
}

data Thing { surface: Surface, left: Int, top: Int, width: Int, height: Int }

fn Thing.covers(self, x: Int, y: Int) -> Bool {
  @left <= x < @left + @width and @top <= y < @top + @height
}

// The first thing is in front.
fn surface_at(things: [Thing], x: Int, y: Int) -> Surface {
  if things.first_where(thing => thing.covers(x, y)) is some(front) { return front.surface }
  if y >= 44 {
    return if x % 8 < 4 { :pale_board } else { :dark_board }
  }

  if 24 <= x < 88 and 4 <= y < 36 {
    return if y % 8 < 4 { :sky } else { :cloud }
  }

  :wall
}

fn largest_difference(a: Picture, b: Picture) -> Int {
  var largest = 0
  for y, row in a.rows {
    for at, level in row { largest = max(largest, (Int(level) - b.rows[y][at]).abs()) }
  }

  largest
}

type Exposure = dark | medium | bright

fn shoot(exposure: Exposure, things: [Thing]) -> Picture {
  picture_of(room_width, room_height, (x, y) => {
    var color = surface_at(things, x, y).colors[Int(exposure)]
    for edit level in color { level = (255 * level + 63) / 127 }
    color
  })
}

fn person_at(left: Int) -> Thing {
  Thing { surface: :coat, left, top: 8, width: 16, height: 48 }
}

// Expects the picture of the empty room, and returns the map's key.
fn expect_no_smear(visits: [(Exposure, List<Thing>)]) -> Text {
  busy = fuse(bracket.of(visits.map(((exposure, people)) => shoot(exposure, people))))
  empty = fuse(bracket.of(visits.map(((exposure, _)) => shoot(exposure, []))))
  expect largest_difference(busy.picture, empty.picture) <= 4
  source_map.key(busy.weights, busy.motion, visits.map(((exposure, _)) => exposure.name)).join("\n")
}

test "nothing moves in the empty room" {
  expect expect_no_smear([(:dark, []), (:medium, []), (:bright, [])]) == """
    #0000ff  35.0% dark
    #00ff00  31.3% medium
    #ff0000  33.8% bright
    """
}

test "someone in one shot leaves no smear" {
  var visits: List<(Exposure, List<Thing>)> = [(:dark, []), (:medium, []), (:bright, [])]
  visits[each(1, 2)].1.push(person_at(48))
  expect expect_no_smear(visits) == """
    #0000ff  51.3% dark
    #00ff00  25.4% medium
    #ff0000  23.3% bright
    moved: 32x64 at 40,0, taken from dark
    """
}

test "someone who crosses the whole window leaves no smear" {
  expect expect_no_smear([(:dark, []), (:medium, [person_at(32)]), (:bright, [person_at(64)])])
    == """
      #0000ff  67.7% dark
      #00ff00  19.5% medium
      #ff0000  12.8% bright
      moved: 64x64 at 24,0, taken from dark
      """
}

test "someone in one of just two shots leaves no smear" {
  expect expect_no_smear([(:dark, []), (:bright, [person_at(48)])]) == """
    #0000ff  57.3% dark
    #ff0000  42.7% bright
    moved: 32x64 at 40,0, taken from dark
    """
}
