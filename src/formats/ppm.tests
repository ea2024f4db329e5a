import random
import /src/fixtures { SmallSide, picture_of, random_picture }
import /src/in_memory

fn encode(source: Picture) -> List<u8> { in_memory.encode(source, :ppm) }

test "what's written reads back the same" (width: SmallSide, height: SmallSide, seed: Int) {
  original = random_picture(width, height, seed)
  expect decode(encode(original)) == original
}

expect encode(picture_of(2, 1, (x, _) => [65 + x, 75 + x, 85 + x]))
  == "P6\n# Made by roomblend\n2 1\n255\nAKUBLV".bytes

test "the header may have comments, and the pixels may start with a space" {
  expect decode("P6 # made by hand\n1\t1\r\n#\n255\n #\n")
    == picture_of(1, 1, (_, _) => [32, 35, 10])
}

// Returns a space, or a comment and the line end that it counts as.
fn any_space(edit rng: random.Rng) -> List<u8> {
  if rng.below(2) == 0 { return [" \t\r\n"[rng.below(4)]] }
  words = List.filled_by(rng.below(6), _ => "a7 #\t"[rng.below(5)])
  concat(["#", words, ["\r\n"[rng.below(2)]]])
}

test "no spaces or comments in a header change the picture" (width: SmallSide, seed: Int) {
  var rng = random.new(seed), file = copy signature.bytes
  for number in [Int(width), 2, 255] {
    for _ in 0..=rng.below(3) { file.append(any_space(edit rng)) }
    file.extend("{number}")
  }

  original = random_picture(width, 2, seed)
  samples = encode(original)[opening(width, 2).size..]
  expect decode(concat([file, any_space(edit rng), samples])) == original
}

test "other depths are scaled to 8 bits" {
  expected = picture_of(1, 1, (_, _) => [0, 128, 255])
  expect decode(concat(["P6 1 1 65535 ", [0, 128, 128, 0, 255, 255]])) == expected
  expect decode(concat(["P6 1 1 100 ", [0, 50, 100]])) == expected
}

test "a file that's cut anywhere is refused" {
  file = each("P6 #\n2 1 255 abcdef", "P6 2#a\n1#b\n255#c\nabcdef")
  expect decode(file[..each(2..file.size)]) fails :truncated
}

test "a file whose line ends were turned into CR LF is refused" {
  expect decode("P6\r\n2 1\r\n255\r\nabcdef") fails :damaged("data is left over")
  expect decode("P6\r\n2 1\r\n255\r\nabcde\n") fails :damaged("data is left over")
  expect decode("P6\r\n2 1\r\n255#most\r\nabcde\n") fails :damaged("data is left over")
}

test "a newline or more pictures may follow the first" {
  file = "P6\n1 1\n255\nabc"
  expect decode(file + each("\n", "P6 2 1 255 uvwxyz", file + file + "\n")) == decode(file)
  expect decode(file + "P6 2 1 255 uvw") fails :truncated
}

expect decode("P6 2147483647 2147483647 65535 abc") fails :truncated
expect decode("P6 0 1 255 ") fails :damaged("its size is impossible")
expect decode("P6 1 1 0 abc") fails :damaged("its largest sample is impossible")
expect decode("P6 1 1 98 abc") fails :damaged("a sample is larger than its header allows")
expect decode("P6 1x1 255 abc") fails :damaged("its header isn't three numbers")
expect decode("P6 99999999999999999999 1 255 ") fails :damaged("its header isn't three numbers")
