// The color of the walls doesn't change the color of the view.
import ./drawn_room { Thing }
import ./fixtures { study_of }
import ./formats/jpeg
import ./in_memory { fuse }
import ./picture { Picture }

fn average(shown: Picture, box: Thing) -> [F64; 3] {
  var color = [0.0; 3]
  for c, edit level in color {
    for y in box.top..box.top + box.height {
      sum = shown.channel(y, c)[box.left..box.left + box.width].sum(sample => Int(sample))
      level += F64(sum) / F64(box.width * box.height)
    }
  }

  color
}

// Returns a color's hue, in degrees from red.
fn hue_of(color: [F64; 3]) -> F64 {
  [red, green, blue] = color
  top = max(red, max(green, blue))
  per_level = 60.0 / (top - min(red, min(green, blue)))
  if top == red { return per_level * (green - blue) }
  if top == green { 120.0 + per_level * (blue - red) } else { 240.0 + per_level * (red - green) }
}

fn expect_same_hue(blend: Picture, dark: Picture, box: Thing) {
  apart = (hue_of(average(blend, box)) - hue_of(average(dark, box))).abs()
  expect min(apart, 360.0 - apart) <= 10.0
}

const red_files = embed "../test/red/"

test "the owner's red room has a blue sky and a green lawn" {
  set_time_limit(120s)
  room = study_of(red_files.map(((_, file)) => jpeg.decode(file).to_picture()))
  (blend, dark) = (fuse(room).picture, room.bracket.shots[0].to_picture())
  expect_same_hue(blend, dark, Thing { surface: :sky, left: 402, top: 97, width: 12, height: 6 })
  expect_same_hue(blend, dark, Thing { surface: :sky, left: 384, top: 181, width: 30, height: 10 })
}
