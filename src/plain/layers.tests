import /src/fixtures { SmallSide, noise, plane_of }

test "rebuilding returns the original exactly" (width: SmallSide, height: SmallSide, seed: Int) {
  original = noise(width, height, 0, white, seed)
  expect rebuild(split(original)) == original
}

test "each layer is half the size of the one before" {
  layers = split(noise(37, 20, 0, white, 1))
  expect layers.details.map(detail => (detail.width, detail.height))
    == [(37, 20), (19, 10), (10, 5), (5, 3)]
  expect (layers.base.width, layers.base.height) == (3, 2)
}

test "a flat plane is all base" {
  layers = split(plane_of(21, 9, (_, _) => i16(700)))
  expect layers.details.all(detail => detail.rows.all(row => row.all(sample => sample == 0)))
  expect layers.base.rows.all(row => row.all(sample => sample == 700))
}

test "a fine pattern goes to the finest layer" {
  layers = split(plane_of(32, 32, (x, y) => i16(if (x + y) % 2 == 0 { 900 } else { 1100 })))
  expect layers.details[0].rows[16][15..18] == [100, -100, 100]
  expect layers.details[1].rows[8][7..10] == [0, 0, 0]
}

expect depth_for(1, 1) == 0
expect depth_for(6000, 4000) == 11
expect (depth_for((1 << 31) - 1, (1 << 31) - 1) + 1) * white <= i16.max_value()
