import /src/fixtures { SmallSide, noise, plane_of }

const blur = [1, 4, 6, 4, 1]

fn sample_at(source: Plane<i16>, x: Int, y: Int) -> Int {
  source.rows[y.clamp(0, source.height - 1)][x.clamp(0, source.width - 1)]
}

fn plain_halve(fine: Plane<i16>) -> Plane<i16> {
  plane_of(fine.width.ceil_div(2), fine.height.ceil_div(2), (x, y) => {
    var sum = 0
    for dy in -2..=2 {
      for dx in -2..=2 {
        sum += blur[dx + 2] * blur[dy + 2] * sample_at(fine, 2 * x + dx, 2 * y + dy)
      }
    }

    i16((sum + 128).floor_div(256))
  })
}

// Puts zeros between the samples, blurs that, and makes up for the three quarters that are zeros.
fn plain_double(coarse: Plane<i16>, width: Side, height: Side) -> Plane<i16> {
  plane_of(width, height, (x, y) => {
    var sum = 0
    for dy in -2..=2 {
      for dx in -2..=2 {
        if (x + dx) % 2 != 0 or (y + dy) % 2 != 0 { continue }
        sum += blur[dx + 2] * blur[dy + 2] * sample_at(coarse, (x + dx) / 2, (y + dy) / 2)
      }
    }

    i16((4 * sum + 128).floor_div(256))
  })
}

test "halving matches a plain blur" (width: SmallSide, height: SmallSide, seed: Int) {
  fine = noise(width, height, -32_768, 32_767, seed)
  expect halve(fine) == plain_halve(fine)
}

test "doubling matches a plain blur" (width: SmallSide, height: SmallSide, seed: Int) {
  coarse = noise(half_side(width), half_side(height), -32_768, 32_767, seed)
  rows = List.filled_by(height, y => doubled_row(coarse, y, width))
  expect rows == plain_double(coarse, width, height).rows
}

test "a flat plane stays flat, up to its edges" (level: i16) {
  half = halve(plane_of(7, 4, (_, _) => level))
  expect half.rows == [[level, level, level, level], [level, level, level, level]]
  expect doubled_row(half, each(0..4), 7) == List.filled(7, level)
}
