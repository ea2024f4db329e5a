import random
import /src/fixtures { SmallSide, random_picture }
import /src/in_memory { encode }
import /src/plain/jpeg as plain
import ./made_up_jpeg
import ./writing { Format }

test "files of any kind are read side by side, each with its own outcome" (seed: Int) {
  var rng = random.new(seed)
  (drawn, photos) =
    (random_picture(9, 5, seed), List.filled_by(2, _ => made_up_jpeg.any_file(30, edit rng)))
  cut_short = copy photos[0][..photos[0].size - 9]
  files = [photos[0], encode(drawn, :png), cut_short, [1, 2], photos[1], encode(drawn, :ppm)]
  outcomes = finish_all(files.map(file => start(file)), each(1, 2, 6))

  expect outcomes.size == 6
  expect outcomes[2] is :failed(:truncated) and outcomes[3] is :failed(:unknown_format)
  for (at, expected) in [
    (0, plain.decode(photos[0])),
    (1, drawn),
    (4, plain.decode(photos[1])),
    (5, drawn),
  ] {
    expect outcomes[at] is :read(own) and own.to_picture() == expected
  }
}

fn is_called_damaged(file: [u8]) -> Bool { finish_all([start(file)], 1) is [:failed(:damaged(_))] }

fn opening(format: Format, width: Side, height: Side) -> List<u8> {
  if format is :png { png.opening(width, height) } else { ppm.opening(width, height) }
}

test "a PNG or a PPM with more pixels than its header says is refused" (
  format: Format,
  width: SmallSide,
  height: SmallSide,
  seed: Int,
) {
  var rng = random.new(seed)
  (wider, taller) = (width + rng.below(3), height + 1 + rng.below(3))
  pixels = encode(random_picture(wider, taller, seed), format)
  expect is_called_damaged(
    opening(format, width, height) + pixels[opening(format, wider, taller).size..]
  )
}

test "a JPEG with more pixels than its header says is refused" (seed: Int) {
  var rng = random.new(seed), file = made_up_jpeg.any_file(900, edit rng)
  height_at = (file.find_bytes([0xff, 0xc0]) else panic("it has a header")) + 5
  file.store_be16(height_at, file.load_be16(height_at) / 2)
  expect is_called_damaged(file)
}

test "a JPEG with more data before any restart marker, or before its end, is refused" (seed: Int) {
  var rng = random.new(seed)
  file = made_up_jpeg.any_file(1 + rng.below(900), edit rng)
  more = List.filled_by(1 + rng.below(1 + rng.below(2000)), _ => u8(1 + rng.below(254)))
  expect is_called_damaged(made_up_jpeg.with_more(file, more, edit rng))
}
