import ./fixtures { SmallSide, random_picture }

test "a picture that's made a shot reads back the same" (
  width: SmallSide,
  height: SmallSide,
  seed: Int,
) {
  original = random_picture(3 * width, height, seed)
  expect Shot.of(original).to_picture() == original
}

test "freeing the rows above one leaves the rest" (height: SmallSide, seed: Int) {
  original = random_picture(5, height, seed)
  var own = Shot.of(original), row = Row(5)
  for y in 0..height {
    own.free_above(y)
    own.read_row(y, 0, 5, edit row)
    expect row.colors[1][..5] == original.channel(y, 1)
    expect own.components[1].strips[..y / strip_height].all(strip => strip.value.is_empty())
  }
}

test "every color has the tints that JFIF's factors give" {
  for blue in -128..128 {
    for red in -128..128 {
      (r, g, b) = tints(u8(blue + 128), u8(red + 128))
      expect Int(r) == (32_768 + 91_881 * red) >> 16
      expect Int(g) == (32_768 - 22_554 * blue - 46_802 * red) >> 16
      expect Int(b) == (32_768 + 116_130 * blue) >> 16
    }
  }
}
