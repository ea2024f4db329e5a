import random
import /src/fixtures { SmallSide, random_picture }
import /src/in_memory { encode }
import /src/plain/jpeg as plain
import ./made_up_jpeg { segment_of }
import ./writing { Format }

test "files of any kind are read side by side, each with its own outcome" (seed: Int) {
  var rng = random.new(seed)
  (drawn, photos) =
    (random_picture(9, 5, seed), List.filled_by(2, _ => made_up_jpeg.any_file(30, edit rng)))
  cut_short = copy photos[0][..photos[0].size - 9]
  files = [photos[0], encode(drawn, :png), cut_short, [1, 2], photos[1], encode(drawn, :ppm)]
  outcomes = finish_all(files.map(file => start(file)), each(1, 2, 6))

  expect outcomes.size == 6
  expect outcomes[2] is :failed(:truncated) and outcomes[3] is :failed(:unknown_format)
  for (at, expected) in [
    (0, plain.decode(photos[0])),
    (1, drawn),
    (4, plain.decode(photos[1])),
    (5, drawn),
  ] {
    expect outcomes[at] is :read(own) and own.to_picture() == expected
  }
}

fn is_called_damaged(file: [u8]) -> Bool { finish_all([start(file)], 1) is [:failed(:damaged(_))] }

fn opening(format: Format, width: Side, height: Side) -> List<u8> {
  if format is :png { png.opening(width, height) } else { ppm.opening(width, height) }
}

test "a PNG or a PPM with more pixels than its header says is refused" (
  format: Format,
  width: SmallSide,
  height: SmallSide,
  seed: Int,
) {
  var rng = random.new(seed)
  (wider, taller) = (width + rng.below(3), height + 1 + rng.below(3))
  pixels = encode(random_picture(wider, taller, seed), format)
  expect is_called_damaged(
    opening(format, width, height) + pixels[opening(format, wider, taller).size..]
  )
}

test "a JPEG with more pixels than its header says is refused" (seed: Int) {
  var rng = random.new(seed), file = made_up_jpeg.any_file(900, edit rng)
  height_at = (file.find_bytes([0xff, 0xc0]) else panic("it has a header")) + 5
  file.store_be16(height_at, file.load_be16(height_at) / 2)
  expect is_called_damaged(file)
}

test "a JPEG with more data before any restart marker, or before its end, is refused" (seed: Int) {
  var rng = random.new(seed)
  file = made_up_jpeg.any_file(1 + rng.below(900), edit rng)
  more = List.filled_by(1 + rng.below(1 + rng.below(2000)), _ => u8(1 + rng.below(254)))
  expect is_called_damaged(made_up_jpeg.with_more(file, more, edit rng))
}

// Returns a file of each format that can state this size, with none of its pixels.
fn headers_of(width: Side, height: Side) -> List<List<u8>> {
  var files: List<List<u8>> = [png.opening(width, height), ppm.opening(width, height)]
  if (u16.of(width), u16.of(height)) is (some(across), some(down)) {
    frame = concat([[8], down.be_bytes(), across.be_bytes(), [1, 0, 0x11, 0]])
    files.push(concat([jpeg.signature, segment_of(0xfe, "a note"), segment_of(0xc0, frame)]))
  }

  files
}

test "in any format and shape, just the shots of over 250,000,000 pixels are too large" (
  seed: Int,
) {
  var rng = random.new(seed)
  width = 1 + rng.below([65_535, 250_000_000, (1 << 31) - 1][rng.below(3)])
  tallest = 250_000_000 / width
  for height in [max(tallest, 1), tallest + 1, 65_535, 1 + rng.below((1 << 31) - 1)] {
    expected = if width * height > 250_000_000 {
      "the picture is too large: {width}x{height} is over 250,000,000 pixels"
    } else {
      "the picture is cut short"
    }

    for file in headers_of(width, height) {
      expect finish_all([start(file)], 1) is [:failed(problem)] and problem.message() == expected
    }
  }
}

test "a size is judged once all of it has been read, and not before" {
  for file in headers_of(25_001, 10_000) + headers_of(25_000, 10_000) {
    for end in png.signature.size..file.size {
      expect look_at(file[..end]) == :incomplete or look_at(file[..end]) == look_at(file)
    }
  }
}

expect look_at("P6 9000000000 9000000000 ") == :refused(:too_large(9_000_000_000, 9_000_000_000))
