import math
import /src/fixtures { SmallSide, picture_of, random_picture }
import /src/plain/jpeg as plain

// Returns how far each sample is from the original's, once both readers have agreed on it.
fn losses(source: Picture, quality: Quality) -> List<Int> {
  file = encode(source, quality)
  seen = jpeg.decode(file).to_picture()
  expect seen == plain.decode(file) and (seen.width, seen.height) == (source.width, source.height)

  (theirs, ours) = (seen.rows.flatten(), source.rows.flatten())
  List.filled_by(ours.size, at => (Int(theirs[at]) - ours[at]).abs())
}

test "at the best quality, a picture of any size reads back within 4 levels" (
  width: SmallSide,
  height: SmallSide,
  seed: Int,
) {
  expect losses(random_picture(width, 3 * height, seed), 100).all(loss => loss <= 4)
}

// These have the largest coefficients, the largest differences and the longest runs of zeros.
test "the harshest patterns read back within 4 levels too" {
  (across, down) = (each(0, 4, 7), each(0, 4, 7))
  (one, other) =
    each(([0, 0, 0], [255, 255, 255]), ([0, 0, 255], [255, 255, 0]), ([255, 0, 0], [0, 255, 255]))
  wave = List.filled_by(64, at => (F64(at / 8 * (2 * (at % 8) + 1)) * math.pi / 16.0).cos())
  pattern = picture_of(24, 8, (x, y) => {
    if (wave[8 * across + x % 8] * wave[8 * down + y] > 0.0) == (x / 8 == 1) { one } else { other }
  })

  expect losses(pattern, 100).all(loss => loss <= 4)
}

test "at any quality, the average loss is within the largest step" (quality: Quality, seed: Int) {
  all = losses(random_picture(21, 11, seed), quality)
  expect all.sum() <= all.size * Int(for_luma.steps_at(quality).max() else 0)
}

const photo: [u8] = embed "../samples/window-medium.jpg"

test "a better quality takes more room, and loses less" {
  (source, low) = (jpeg.decode(photo).to_picture(), each(1, 25, 50, 75))
  expect encode(source, low).size < encode(source, low + 25).size
  expect losses(source, low).sum() > losses(source, low + 25).sum()
}

test "a file is only its own until any byte is changed, added or removed" (
  quality: Quality,
  place: u16,
  flipped: u8,
  seed: Int,
) {
  file = encode(random_picture(9, 9, seed), quality)
  expect is_own(file)

  at = Int(place) % file.size
  var changed = copy file
  changed[at] ^= max(flipped, 1)
  expect not is_own(changed) and not is_own(file[..at]) and not is_own(file + [flipped])
  expect not is_own(concat([file[..at], [flipped], file[at..]]))
}

expect not is_own(photo)

// A later version has to know the files that this one wrote.
expect is_own(concat([
  [0xff, 0xd8, 0xff, 0xe0, 0, 16, 'J', 'F', 'I', 'F', 0, 1, 1, 0, 0, 1, 0, 1, 0, 0],
  [0xff, 0xfe, 0, 20],
  "roomblend cbf43926",
  "123456789",
]))

expect is_name("a.jpg") and is_name("a.png.JPG") and is_name("listing/Kitchen.Jpeg")
expect not is_name("jpg") and not is_name("a.jpg.png")
