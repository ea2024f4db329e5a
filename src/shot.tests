import ./fixtures { SmallSide, random_picture }

test "a picture that's made a shot reads back the same" (
  width: SmallSide,
  height: SmallSide,
  seed: Int,
) {
  original = random_picture(3 * width, height, seed)
  expect Shot.of(original).to_picture() == original
}

test "every color has the tints that JFIF's factors give" {
  for blue in -128..128 {
    for red in -128..128 {
      (r, g, b) = tints(u8(blue + 128), u8(red + 128))
      expect Int(r) == (32_768 + 91_881 * red) >> 16
      expect Int(g) == (32_768 - 22_554 * blue - 46_802 * red) >> 16
      expect Int(b) == (32_768 + 116_130 * blue) >> 16
    }
  }
}
