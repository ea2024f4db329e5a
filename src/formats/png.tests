import random
import /src/fixtures { SmallSide, gray_picture, picture_of, random_picture }
import /src/in_memory

// Makes a file from a header's last five bytes, and rows that each start with their filter.
fn file_of(
  width: u32,
  height: u32,
  kind: [u8],
  rows: [u8],
  extra: (Str, [u8]) = ("tEXt", ""),
) -> List<u8> {
  var file = signature.list()
  put_chunk(edit file, "IHDR", concat([width.be_bytes(), height.be_bytes(), kind]))
  put_chunk(edit file, extra.0, extra.1)
  put_chunk(edit file, "IDAT", gzip.compress(rows, :zlib))
  put_chunk(edit file, "IEND", [])
  file
}

const gray_8: [u8; 5] = [8, 0, 0, 0, 0]

fn grays(width: Side, levels: [Int]) -> Picture {
  gray_picture(width, levels.size / width, (x, y) => levels[y * width + x])
}

test "what's written reads back the same" (width: SmallSide, height: SmallSide, seed: Int) {
  original = random_picture(width, height, seed)
  expect decode(in_memory.encode(original, :png)) == original
}

test "each filter is undone" {
  rows: List<u8> = [0, 10, 20, 1, 30, 250, 2, 1, 2, 3, 5, 5, 4, 100, 1]
  expect decode(file_of(2, 5, gray_8, rows)) == grays(2, [10, 20, 30, 24, 31, 26, 20, 28, 120, 121])
}

test "shallow and deep samples are scaled to 8 bits" {
  expect decode(file_of(3, 1, [1, 0, 0, 0, 0], [0, 0b1010_0000])) == grays(3, [255, 0, 255])
  expect decode(file_of(3, 1, [4, 0, 0, 0, 0], [0, 0x1f, 0x80])) == grays(3, [17, 255, 136])
  expect decode(file_of(1, 1, [16, 2, 0, 0, 0], [0, 0, 128, 128, 0, 255, 255])).rows
    == [[0, 128, 255]]
}

test "transparency is ignored" {
  expect decode(file_of(2, 1, [8, 4, 0, 0, 0], [0, 7, 0, 9, 255])) == grays(2, [7, 9])
  expect decode(file_of(2, 1, [8, 6, 0, 0, 0], [0, 1, 2, 3, 0, 4, 5, 6, 99])).rows
    == [[1, 4, 2, 5, 3, 6]]
}

test "colors are looked up in a palette" {
  expect decode(file_of(2, 1, [2, 3, 0, 0, 0], [0, 0b0100_0000], ("PLTE", "abcdef"))).rows
    == ["daebfc".bytes.list()]
  expect decode(file_of(1, 1, [8, 3, 0, 0, 0], [0, 2], ("PLTE", "abcdef"))) fails :damaged(
    "a color isn't in its palette"
  )
}

// The pass that has each pixel of an 8 by 8 tile, as the standard draws it.
const pass_numbers = [
  "16462646", "77777777", "56565656", "77777777", "36463646", "77777777", "56565656", "77777777",
]

test "interlaced passes are put together" (width: SmallSide, height: SmallSide) {
  var rows = List<u8>()
  for pass in "1234567".bytes {
    for y in 0..height {
      columns = List.filled_by(width, x => x).filter(x => pass_numbers[y % 8][x % 8] == pass)
      if not columns.is_empty() { rows.push(0) }
      for x in columns { rows.extend([u8(x), u8(y), 7]) }
    }
  }

  expect decode(file_of(u32(width), u32(height), [8, 2, 0, 0, 1], rows))
    == picture_of(width, height, (x, y) => [x, y, 7])
}

test "a file that's cut or changed anywhere is refused" {
  var file = file_of(1, 1, gray_8, [0, 9])
  at = each(signature.size..file.size)
  expect decode(file[..at]) fails :truncated
  file[at] ^= 1
  expect decode(file) fails :truncated | :damaged("a checksum is wrong")
}

// A checksum stops random damage from getting this far.
test "any rows of the right size are read" (width: SmallSide, height: SmallSide, seed: Int) {
  var rng = random.new(seed)
  color = Color.all[rng.below(5)]
  depths = [u8(1), 2, 4, 8, 16].filter(depth => allows_depth(color, depth))
  depth = depths[rng.below(depths.size)]
  interlace = u8(rng.below(2))

  var rows = List<u8>()
  for pass in Header { width, height, depth, color, is_interlaced: interlace == 1 }.passes() {
    for _ in 0..pass.height { rows.extend([u8(rng.below(5))] + rng.bytes(pass.row_size)) }
  }

  kind = [depth, color.code, 0, 0, interlace]
  decoded = decode(file_of(u32(width), u32(height), kind, rows, ("PLTE", rng.bytes(768))))
  expect decoded.width == width and decoded.height == height
}

expect decode(file_of(1, 1, gray_8, [5, 9])) fails :damaged("a row has an unknown filter")
expect decode(file_of(1, 1, gray_8, [0, 9, 9])) fails :damaged("its pixels can't be decompressed")
expect decode(file_of(1, 1, [4, 2, 0, 0, 0], [0, 9])) fails :damaged("its header is impossible")
expect decode(file_of(0, 1, gray_8, [])) fails :damaged("its size is impossible")
expect decode(file_of(9_000_000, 9_000_000, gray_8, [0])) fails :truncated
expect decode(file_of(1, 1, gray_8, [0, 9], ("NEWS", ""))) fails :unsupported(_)
