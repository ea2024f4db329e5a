// A view that's smooth in the shots is smooth in the picture, and doesn't pay for that in color.
import random
import ./colored_walls { expect_same_hue }
import ./drawn_room { Thing, any_color, between, count_specks, grainy_picture }
import ./fixtures { study_of }
import ./formats/jpeg
import ./in_memory { fuse }
import ./picture { Picture }
import /test/exposures { five_shots, four_shots, three_shots, two_shots }

const sky_files = embed "../test/sky/"
const lawn_files = embed "../test/lawn/"

// Reads the owner's shots, with each color moved this many places on.
fn shots_in(files: [(Str, [u8])], turn: Int = 0) -> List<Picture> {
  files.filter(((name, _)) => name.ends_with(".jpg")).map(((_, file)) => {
    shot = jpeg.decode(file).to_picture()
    picture.from_rows(shot.width, shot.height, y => {
      concat([0, 1, 2].map(c => shot.channel(y, (c + turn) % 3)))
    })
  })
}

test "the owner's sky and lawn are smooth, whichever color is brightest" {
  set_time_limit(120s)
  shots = shots_in(if each(true, false) { sky_files } else { lawn_files }, turn: each(0..3))
  room = study_of(shots)
  (blend, dark) = (fuse(room).picture, room.bracket.shots[0].to_picture())
  expect count_specks(blend, shots) < 100

  // These are in the sky, the lawn and the sunlit floor.
  for (left, top) in [(848, 326), (842, 548), (900, 830)] {
    expect_same_hue(blend, dark, Thing { surface: :sky, left, top, width: 10, height: 10 })
  }
}

// Each shot's levels, in percent of the darkest's.
const brackets: List<List<Int>> = [
  two_shots,
  [100, 700],
  [100, 145, 210],
  three_shots,
  [100, 300, 900],
  four_shots,
  five_shots,
  [100, 190, 360, 680, 1300],
]

const window = Thing { surface: :sky, left: 32, top: 8, width: 256, height: 48 }

// The view has any color, and brightens by a level a pixel in the darkest shot. So it passes
// through every level at which a shot burns out, in one color after another.
fn shoot_glowing_view(edit rng: random.Rng) -> List<Picture> {
  var color = [100, between(edit rng, 20, 100), between(edit rng, 20, 100)]
  rng.shuffle(edit color)
  (wall, percents) = (any_color(edit rng, 8, 40), brackets[rng.below(brackets.size)])

  // Six stops between shots bring out the darker one's grain. README.md gives that limit.
  grain = if percents[1] == 700 { 0 } else { rng.below(3) }
  percents.map(percent => grainy_picture(320, 128, -grain, grain, edit rng, (x, y) => {
    var pixel = [0; 3]
    for c, edit level in pixel {
      light = if window.covers(x, y) { color[c] * (x + 8) } else { 100 * wall[c] }
      level = light * percent / 10_000
    }

    pixel
  }))
}

test "a smooth view of any color and brightness is smooth, in any bracket" (seed: Int) {
  var rng = random.new(seed)
  shots = shoot_glowing_view(edit rng)
  expect count_specks(fuse(study_of(shots)).picture, shots) < 20
}

const empty_files = embed "../test/empty/"
const red_files = embed "../test/red/"
const soft_files = embed "../test/soft/"

// Returns a pixel's lowest and highest colors.
fn range_at(shown: Picture, x: Int, y: Int) -> (Int, Int) {
  (red, green, blue) = (shown.channel(y, 0)[x], shown.channel(y, 1)[x], shown.channel(y, 2)[x])
  (min(red, min(green, blue)), max(red, max(green, blue)))
}

// A pixel's spread is how far its lowest color is from its highest.
fn expect_vivid_view(shots: [Picture], least_spread: F64, most_burnt: Int) {
  room = study_of(shots)
  (blend, bright) = (fuse(room).picture, room.bracket.shots[2].to_picture())
  var spreads = List<Int>(), burnt = 0
  for y in 0..blend.height {
    for x in 0..blend.width {
      (lowest, highest) = range_at(blend, x, y)
      if highest >= 250 { burnt += 1 }
      if range_at(bright, x, y).1 >= 250 { spreads.push(highest - lowest) }
    }
  }

  expect F64(spreads.sum()) / F64(spreads.size) >= least_spread
  expect burnt <= most_burnt
}

test "the owner's views are as colorful as the owner has asked, and burn out no more" {
  set_time_limit(120s)
  expect_vivid_view(shots_in(sky_files), least_spread: 25.93, most_burnt: 24_899)
  expect_vivid_view(shots_in(lawn_files), least_spread: 18.57, most_burnt: 28_182)
  expect_vivid_view(shots_in(empty_files), least_spread: 69.84, most_burnt: 26_779)
  expect_vivid_view(shots_in(red_files), least_spread: 74.84, most_burnt: 1771)
  expect_vivid_view(shots_in(soft_files), least_spread: 87.33, most_burnt: 32_126)
}
