import ./fixtures { SmallSide, gray_picture, picture_of, random_picture }

fn size_in(bounds: Str, width: Side, height: Side) -> (Side, Side)? {
  (try Bounds.read(bounds)).size_for(width, height)
}

expect size_in("2048x2048", 6000, 4000) == (2048, 1365)
expect size_in("2048x2048", 4000, 6000) == (1365, 2048)
expect size_in("200x31", 96, 64) == (47, 31)
expect size_in("1000000x1000000", 96, 64) == (96, 64)
expect size_in("10x10", 1000, 1) == (10, 1)

test "a box has two whole sides, from 1 to 1,000,000" {
  text = each("", "5", "5x", "x5", "5x5x5", "0x5", "5x0", "5x-5", "5.5x5", "5 x5", "1000001x5")
  expect Bounds.read(text) is none
}

expect Bounds.read("5x99999999999999999999") is none

// Cuts each old pixel into as many parts as there are new pixels, and averages those one by one.
fn plainly_shrunk(source: Picture, width: Side, height: Side) -> Picture {
  picture_of(width, height, (x, y) => {
    var color = [0; 3]
    for c in 0..3 {
      var total = 0
      for down in y * source.height..(y + 1) * source.height {
        samples = source.channel(down / height, c)
        for across in x * source.width..(x + 1) * source.width { total += samples[across / width] }
      }

      color[c] = (F64(total) / F64(source.width * source.height) + 0.5).to_int_clamped(0, 255)
    }

    color
  })
}

test "each new pixel is the average of the area that it covers" (
  width: SmallSide,
  height: SmallSide,
  across: SmallSide,
  down: SmallSide,
  seed: Int,
) {
  source = random_picture(width, height, seed)
  fitted = fit(source, Bounds { width: across, height: down })
  expect fitted == plainly_shrunk(source, fitted.width, fitted.height)
}

test "half a level rounds up" {
  expect fit(gray_picture(2, 1, (x, _) => 8 + x), Bounds { width: 1, height: 1 })
    == gray_picture(1, 1, (_, _) => 9)
}
