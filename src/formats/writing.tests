import /src/fixtures { SmallSide, gray_picture, random_picture }
import /src/in_memory { encode }

expect format_for("listing/Kitchen.PNG") == :png
expect format_for("a.png.ppm") == :ppm
expect format_for("png") is none

test "bands of any height make a file that reads back the same" (
  width: SmallSide,
  height: SmallSide,
  band_height: SmallSide,
  format: Format,
  seed: Int,
) {
  original = random_picture(width, height, seed)
  file = encode(original, format, band_height)
  expect original == match format {
    :png => png.decode(file)
    :ppm => ppm.decode(file)
  }
}

test "a drawing of several pieces is small, and reads back the same" {
  drawing = gray_picture(2000, 60, (x, y) => x / 500 + 9 * (y / 20))
  file = encode(drawing, :png)
  expect png.decode(file) == drawing
  expect file.size < 8000
}

test "a whole picture of several bands reads back the same" {
  original = random_picture(700, 600, 1)
  expect png.decode(in_memory.encode_whole(original, :png)) == original
  expect ppm.decode(in_memory.encode_whole(original, :ppm)) == original
}
