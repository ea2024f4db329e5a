// The color of the walls doesn't change the color of the view.
import random
import ./drawn_room { Surface, Thing, any_color, between, shoot_painted, usual_paints }
import ./fixtures { study_of }
import ./formats/jpeg
import ./in_memory { fuse }
import ./picture { Picture }

fn average(shown: Picture, box: Thing) -> [F64; 3] {
  var color = [0.0; 3]
  for c, edit level in color {
    for y in box.top..box.top + box.height {
      sum = shown.channel(y, c)[box.left..box.left + box.width].sum(sample => Int(sample))
      level += F64(sum) / F64(box.width * box.height)
    }
  }

  color
}

// Returns a color's hue, in degrees from red.
fn hue_of(color: [F64; 3]) -> F64 {
  [red, green, blue] = color
  top = max(red, max(green, blue))
  per_level = 60.0 / (top - min(red, min(green, blue)))
  if top == red { return per_level * (green - blue) }
  if top == green { 120.0 + per_level * (blue - red) } else { 240.0 + per_level * (red - green) }
}

pub fn expect_same_hue(blend: Picture, dark: Picture, box: Thing) {
  apart = (hue_of(average(blend, box)) - hue_of(average(dark, box))).abs()
  expect min(apart, 360.0 - apart) <= 10.0
}

const red_files = embed "../test/red/"

test "the owner's red room has a blue sky and a green lawn" {
  set_time_limit(120s)
  room = study_of(red_files.map(((_, file)) => jpeg.decode(file).to_picture()))
  (blend, dark) = (fuse(room).picture, room.bracket.shots[0].to_picture())
  expect_same_hue(blend, dark, Thing { surface: :sky, left: 402, top: 97, width: 12, height: 6 })
  expect_same_hue(blend, dark, Thing { surface: :sky, left: 384, top: 181, width: 30, height: 10 })
}

test "whatever the walls, a view of any size has the dark shot's hue, up to its edge" (seed: Int) {
  var rng = random.new(seed), paints = usual_paints()
  var sky = [between(edit rng, 90, 110), between(edit rng, 90, 200), between(edit rng, 150, 200)]
  rng.shuffle(edit sky)
  paints[Int(Surface.sky)] = sky
  paints[Int(Surface.wall)] = any_color(edit rng, 3, 28)

  // More wall hides some of the window. Only the dark shot shows the rest.
  blind = Thing { surface: :wall, left: 0, top: 0, width: between(edit rng, 24, 80), height: 44 }
  brackets: List<List<Int>> = [[100, 800], [100, 290, 800], [100, 290, 420, 600, 800]]
  shots = brackets[rng.below(3)].map(percent => shoot_painted(paints, percent, [blind]))

  blend = fuse(study_of(shots)).picture
  for (left, top) in [(87, 35), (blind.width, 8), (84, 18)] {
    expect_same_hue(blend, shots[0], Thing { surface: :sky, left, top, width: 1, height: 1 })
  }

  cloud = average(blend, Thing { surface: :cloud, left: 80, top: 4, width: 8, height: 4 })
  expect cloud.all(level => (level - cloud[0]).abs() <= 2.0)
}
