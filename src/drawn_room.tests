// A small room in color, with a window and floorboards, for the tests of passers-by.
import random
import ./fixtures { picture_of, pixel_of, room_height, room_width, study_of }
import ./in_memory { fuse }
import ./picture { Picture }
import ./plane { Side }
import ./source_map
import /test/exposures { five_shots, four_shots, three_shots, two_shots }

// These are each surface's colors in the dark, medium and bright shots, from 0 to 127.
pub table Surface | colors: [[Int; 3]; 3] {
  wall            | [[24, 23, 21], [52, 50, 46], [102, 99, 92]]
  cloud           | [[102, 102, 102], [127, 127, 127], [127, 127, 127]]
  sky             | [[52, 72, 102], [102, 127, 127], [127, 127, 127]]
  pale_board      | [[18, 13, 9], [39, 28, 19], [80, 58, 40]]
  dark_board      | [[13, 9, 6], [28, 19, 13], [58, 40, 27]]
  coat            | [[1, 1, 18], [2, 2, 39], [4, 4, 80]]
  face            | [[30, 20, 15], [64, 43, 32], [127, 88, 66]]
  stool           | [[9, 18, 6], [19, 39, 13], [40, 80, 27]]
}

pub data Thing { surface: Surface, left: Int, top: Int, width: Int, height: Int }

pub fn Thing.covers(self, x: Int, y: Int) -> Bool {
  @left <= x < @left + @width and @top <= y < @top + @height
}

pub fn is_view(x: Int, y: Int) -> Bool { 24 <= x < 88 and 4 <= y < 36 }

// The first thing is in front.
fn surface_at(things: [Thing], x: Int, y: Int) -> Surface {
  if things.first_where(thing => thing.covers(x, y)) is some(front) { return front.surface }
  if y >= 44 {
    return if x % 8 < 4 { :pale_board } else { :dark_board }
  }

  if is_view(x, y) {
    return if y % 8 < 4 { :sky } else { :cloud }
  }

  :wall
}

pub fn largest_difference(a: Picture, b: Picture) -> Int {
  var largest = 0
  for y, row in a.rows {
    for at, level in row { largest = max(largest, (Int(level) - b.rows[y][at]).abs()) }
  }

  largest
}

// A speck is two neighboring pixels that are over 20 levels apart in some color of the picture, but
// within 6 in every color of every shot.
pub fn count_specks(shown: Picture, shots: [Picture]) -> Int {
  var specks = 0
  for (across, down) in [(1, 0), (0, 1)] {
    for y in 0..shown.height - down {
      for x in 0..shown.width - across {
        if step_at(shown, x, y, across, down) > 20
            and shots.all(shot => step_at(shot, x, y, across, down) <= 6) {
          specks += 1
        }
      }
    }
  }

  specks
}

fn step_at(shown: Picture, x: Int, y: Int, across: Int, down: Int) -> Int {
  var step = 0
  for c in 0..3 {
    step = max(step, (Int(shown.channel(y, c)[x]) - shown.channel(y + down, c)[x + across]).abs())
  }

  step
}

// Nothing in the room is this purple, not even a cloud that the blend tints beside the coat.
pub fn purple_pixels(shown: Picture) -> List<(Int, Int)> {
  var pixels = List<(Int, Int)>()
  for y in 0..shown.height {
    (red, green, blue) = (shown.channel(y, 0), shown.channel(y, 1), shown.channel(y, 2))
    for x in 0..shown.width {
      if 2 * Int(min(red[x], blue[x])) > 3 * Int(green[x]) { pixels.push((x, y)) }
    }
  }

  pixels
}

pub type Exposure = dark | medium | bright

// Takes a color from 0 to 127 to the one that a PPM with that color is read as.
pub fn to_8_bits(color: [Int; 3]) -> [Int; 3] {
  var scaled = color
  for edit level in scaled { level = (255 * level + 63) / 127 }
  scaled
}

// Returns each surface's color in this shot, from 0 to 127.
pub fn Exposure.colors(self) -> List<[Int; 3]> {
  Surface.all.map(surface => surface.colors[Int(self)])
}

// Draws the room with a color for each surface, from 0 to 127.
pub fn draw(colors: [[Int; 3]], things: [Thing]) -> Picture {
  picture_of(room_width, room_height, (x, y) => to_8_bits(colors[Int(surface_at(things, x, y))]))
}

pub fn shoot(exposure: Exposure, things: [Thing]) -> Picture { draw(exposure.colors(), things) }

// Returns a shot with this box painted over, in a color from 0 to 127.
pub fn painted(shot: Picture, box: Thing, color: [Int; 3]) -> Picture {
  picture_of(shot.width, shot.height, (x, y) => {
    if box.covers(x, y) { to_8_bits(color) } else { pixel_of(shot, x, y) }
  })
}

// Expects the picture of a room in which just those who are kept stand still, and returns the
// map's key.
pub fn expect_as_if_still(
  visits: [(Exposure, List<Thing>)],
  kept: [Thing],
  preferred: Exposure? = none,
) -> Text {
  shots = visits.map(((exposure, people)) => shoot(exposure, people))
  busy = fuse(study_of(shots, preferred: visits.find_where(visit => visit.0 == preferred)))
  still = fuse(study_of(visits.map(((exposure, _)) => shoot(exposure, kept))))
  expect largest_difference(busy.picture, still.picture) <= 4
  source_map.key(busy.totals, busy.motion, visits.map(((exposure, _)) => exposure.name)).join("\n")
}

// Photographs a room whose surfaces have these colors in the dark shot.
pub fn shoot_painted(paints: [[Int; 3]], percent: Int, things: [Thing]) -> Picture {
  picture_of(room_width, room_height, (x, y) => {
    var color = paints[Int(surface_at(things, x, y))]
    for edit level in color { level = min((level * percent + 50) / 100, 255) }
    color
  })
}

pub fn usual_paints() -> List<[Int; 3]> {
  Surface.all
    .map(surface => surface.colors[0])
    .map(([red, green, blue]) => [2 * red, 2 * green, 2 * blue])
}

pub fn between(edit rng: random.Rng, low: Int, high: Int) -> Int { low + rng.below(high - low + 1) }

pub fn any_color(edit rng: random.Rng, low: Int, high: Int) -> [Int; 3] {
  [between(edit rng, low, high), between(edit rng, low, high), between(edit rng, low, high)]
}

pub fn any_paints(edit rng: random.Rng) -> List<[Int; 3]> {
  Surface.all.map(surface => match surface {
    :cloud | :sky => any_color(edit rng, 90, 230)
    :wall => any_color(edit rng, 35, 52)
    :pale_board | :dark_board => any_color(edit rng, 10, 40)
    :coat | :face | :stool => any_color(edit rng, 2, 58)
  })
}

// Returns the exposures of two, three or four shots.
pub fn any_percents(edit rng: random.Rng) -> List<Int> {
  brackets: List<List<Int>> = [two_shots, three_shots, four_shots]
  brackets[rng.below(brackets.size)]
}

// Returns the exposures of three to five shots, as a photographer usually takes.
pub fn ordinary_percents(edit rng: random.Rng) -> List<Int> {
  brackets: List<List<Int>> = [three_shots, four_shots, five_shots]
  brackets[rng.below(brackets.size)]
}

// Returns three to five shots in any order, with up to two things in each.
pub fn busy_shots(edit rng: random.Rng, camera: Fading? = none) -> List<Picture> {
  paints = any_paints(edit rng)
  var shots = ordinary_percents(edit rng).map(percent => {
    things = List.filled_by(max(rng.below(4) - 1, 0), _ => {
      (width, height) = (between(edit rng, 2, 16), between(edit rng, 2, 24))
      Thing { surface: :coat, left: rng.below(96), top: rng.below(64), width, height }
    })

    camera?.shoot(paints, percent, things) else shoot_painted(paints, percent, things)
  })

  rng.shuffle(edit shots)
  shots
}

// Draws a picture with grain from `low` to `high` added to each sample, before it's cut off at
// black and white. Tests that pin a seed rely on the order of the draws.
pub fn grainy_picture(
  width: Side,
  height: Side,
  low: Int,
  high: Int,
  edit rng: random.Rng,
  pixel: fn(Int, Int) -> [Int; 3],
) -> Picture {
  picture_of(width, height, (x, y) => {
    var color = pixel(x, y)
    for edit level in color {
      level = (level + if low == high { low } else { between(edit rng, low, high) }).clamp(0, 255)
    }

    color
  })
}

// Stretches a shot to this size, and moves each sample by up to `grain`.
pub fn enlarged(
  shot: Picture,
  width: Side,
  height: Side,
  grain: Int,
  edit rng: random.Rng,
) -> Picture {
  grainy_picture(width, height, -grain, grain, edit rng, (x, y) => {
    pixel_of(shot, x * shot.width / width, y * shot.height / height)
  })
}

pub fn grainy(shot: Picture, grain: Int, edit rng: random.Rng) -> Picture {
  enlarged(shot, shot.width, shot.height, grain, edit rng)
}

// Returns where one person is in each shot. They're at least two patches from where they are in any
// other, since less may count as standing still.
pub fn any_walk(edit rng: random.Rng, shots: Int) -> List<Thing> {
  (width, height) = (between(edit rng, 12, 20), [20, 20, 23, 32][rng.below(4)])
  var walk = List<Thing>()
  while walk.size < shots {
    // Half the time they're at the bottom, where a short person is clear of the window.
    lowest = room_height - height
    (left, top) = (rng.below(room_width - width + 1), min(rng.below(2 * lowest), lowest))
    if walk.all(
      earlier => (earlier.left - left).abs() >= 8 or (earlier.top - top).abs() >= height
    ) {
      walk.push(Thing { surface: :coat, left, top, width, height })
    }
  }

  walk
}

// Once a pixel has a color at 224 or above, this camera brings the others toward it. They go
// `at_once` percent of the way, and the rest as the light grows by `span` levels.
pub data Fading { at_once: Int, span: Int }

pub fn any_fading(edit rng: random.Rng) -> Fading {
  Fading { at_once: rng.below(2) * rng.below(60), span: between(edit rng, 30, 600) }
}

pub fn Fading.shoot(self, paints: [[Int; 3]], percent: Int, things: [Thing]) -> Picture {
  faded = paints.map(paint => {
    var lit = paint
    for edit level in lit { level = (level * percent + 50) / 100 }
    top = max(lit[0], max(lit[1], lit[2]))
    if top < 224 { return lit }

    part = min(@at_once + 100 * (top - 224) / @span, 100)
    for edit level in lit { level += max(min(top, 255) - level, 0) * part / 100 }
    lit
  })

  shoot_painted(faded, 100, things)
}
