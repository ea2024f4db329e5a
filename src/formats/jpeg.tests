import random
import cursor/bits
import /src/fixtures { SmallSide, picture_of }
import /src/picture { Picture }
import ./made_up_jpeg { expect_as_plain, segment_of }
import ./png

fn pixels_of(file: [u8]) -> Picture { decode(file).to_picture() }

// Go's library wrote this JPEG, read it back, and wrote what it saw as the PNG.
const balloon: [u8] = embed "samples/balloon.jpg"
const balloon_as_go_sees_it: [u8] = embed "samples/balloon.png"

test "a picture matches another decoder's, apart from rounding" {
  (ours, theirs) = (pixels_of(balloon), png.decode(balloon_as_go_sees_it))
  expect (ours.width, ours.height) == (27, 19)
  for y, row in theirs.rows {
    for at, level in row { expect (Int(ours.rows[y][at]) - level).abs() <= 3 }
  }
}

test "a file that's cut anywhere is refused" {
  for size in 2..balloon.size { expect pixels_of(balloon[..size]) fails :truncated }
}

test "a file with changed bytes is read or refused" (changes: List<(u16, u8)>) {
  var file = copy balloon
  for (at, byte) in changes.first_items(3) { file[Int(at) % file.size] = byte }
  expect_as_plain(file)
}

const window_shots = embed "../samples/"

test "shots are read exactly as the plain reader does" {
  for (_, file) in window_shots { expect_as_plain(file) }
}

test "a shot in which a sector was written twice is refused" {
  file = window_shots[0].1
  expect pixels_of(concat([file[..1712], file[1200..]])) fails :damaged("data is left over")
}

test "padding before a marker, and anything after the end, are ignored" (seed: Int) {
  var rng = random.new(seed)
  file = made_up_jpeg.any_file(1 + rng.below(900), edit rng)
  fillers: List<List<u8>> = [[0], [0xff, 0]]
  padding = fillers[rng.below(2)].repeat(1 + rng.below(3000))
  padded = made_up_jpeg.with_more(file, padding, edit rng) + rng.bytes(9)
  expect pixels_of(padded) == pixels_of(file)
  expect_as_plain(padded)
}

test "a spare restart marker at the end is only refused if data follows it" {
  body = balloon[..balloon.size - 2]
  expect pixels_of(concat([body, [0xff, 0xd0, 0xff, 0xd9]])) == pixels_of(balloon)
  expect pixels_of(concat([body, [0xff, 0xd0, 7, 0xff, 0xd9]])) fails :damaged("data is left over")
}

// How `flat_blocks` lays out a file. The first component has the sampling, and the others 1 by 1.
data Layout {
  width: SmallSide,
  height: SmallSide,
  across: Sampling,
  down: Sampling,
  restart: u8,
  has_separate_scans: Bool,
}

fn block_level(component: Int, column: Int, row: Int) -> Int {
  (70 * component + 37 * column + 59 * row) % 256
}

// Writes an RGB file in which each block is flat, at its `block_level`. A size has its own value
// as a 4-bit code, and the code for the end of a block is 0.
fn flat_blocks(layout: Layout) -> List<u8> {
  size = concat([u16(layout.height).be_bytes(), u16(layout.width).be_bytes()])
  sampling = u8(16 * layout.across + layout.down)
  var file = concat([
    signature,
    segment_of(0xdb, [u8(0)] + List.filled(64, u8(8))),
    segment_of(0xc0, concat([[8], size, [3, 'R', sampling, 0, 'G', 0x11, 0, 'B', 0x11, 0]])),
    segment_of(0xc4, concat([
      [0, 0, 0, 0, 9],
      [0; 12],
      [0, 1, 2, 3, 4, 5, 6, 7, 8],
      [16, 1],
      [0; 16],
    ])),
    segment_of(0xdd, [0, layout.restart]),
  ])

  if layout.has_separate_scans {
    for component in 0..3 { file.append(scan_of(layout, [component])) }
  } else {
    file.append(scan_of(layout, [0, 1, 2]))
  }

  file + [0xff, 0xd9]
}

fn scan_of(layout: Layout, components: [Int]) -> List<u8> {
  names = components.flat_map(component => ["RGB"[component], 0])
  var scan = segment_of(0xda, concat([[u8(components.size)], names, [0, 63, 0]]))
  (tile_across, tile_down) = if components == [0] { (1, 1) } else { (layout.across, layout.down) }
  columns = layout.width.ceil_div(8 * tile_across)
  tiles = List.filled_by(columns * layout.height.ceil_div(8 * tile_down), tile => tile)
  for number, interval in tiles.chunks(
    if layout.restart == 0 { tiles.size } else { layout.restart }
  ).list() {
    if number > 0 { scan.extend([0xff, 0xff, u8(0xd0 + (number - 1) % 8)]) }
    var writer = bits.Writer.new(), previous = [128; 3]
    for tile in interval {
      for component in components {
        (across, down) = if component == 0 { (tile_across, tile_down) } else { (1, 1) }
        for block in 0..across * down {
          level = block_level(
            component,
            tile % columns * across + block % across,
            tile / columns * down + block / across,
          )
          difference = level - replace(edit previous[component], level)
          size = difference.abs().bit_width()
          writer.put(size, 4)
          writer.put(if difference < 0 { difference + (1 << size) - 1 } else { difference }, size)
          writer.put(0, 1)
        }
      }
    }

    scan.append(writer.finish().replace([0xff], [0xff, 0]))
  }

  scan
}

test "blocks land in their places, in every layout" (layout: Layout) {
  expect pixels_of(flat_blocks(layout)) == picture_of(layout.width, layout.height, (x, y) => {
    (column, row) = (x / 8 / layout.across, y / 8 / layout.down)
    [block_level(0, x / 8, y / 8), block_level(1, column, row), block_level(2, column, row)]
  })
}

test "a lost restart marker is noticed" {
  file = flat_blocks(Layout {
    width: 32,
    height: 8,
    across: 1,
    down: 1,
    restart: 1,
    has_separate_scans: false,
  })

  expect pixels_of(file.replace([0xff, 0xff, 0xd1], [])) fails :damaged(
    "a restart marker is out of order"
  )
  expect pixels_of(file.replace([0xff, 0xff, 0xd2], [])) fails :truncated
}

test "a header can't claim more pixels than the data has" {
  expect pixels_of(balloon.replace([0, 19, 0, 27], [0xff; 4])) fails :truncated
}

expect pixels_of(balloon.replace([0xff, 0xc0], [0xff, 0xc2])) fails :unsupported("progressive JPEG")

test "a picture that was taken sideways is set upright" {
  notes =
    concat(["Exif", [0, 0], "MM", [0, 42, 0, 0, 0, 8, 0, 1, 1, 0x12, 0, 3, 0, 0, 0, 1, 0, 6, 0, 0]])
  file = concat([signature, segment_of(0xe1, notes), segment_of(0xe1, "other notes"), balloon[2..]])
  expect pixels_of(file) == exif.set_upright(pixels_of(balloon), :turned_left)
}

fn jfif_segment() -> List<u8> {
  segment_of(0xe0, concat(["JFIF", [0, 1, 1, 0, 0, 1, 0, 1, 0, 0]]))
}

// A transform of 0 stands for red, green and blue.
fn adobe_segment(transform: u8) -> List<u8> {
  segment_of(0xee, concat(["Adobe", [0, 100, 0, 0, 0, 0, transform]]))
}

test "a JFIF file keeps its colors beside Adobe's note that they're RGB" {
  expect pixels_of(concat([signature, jfif_segment(), adobe_segment(0), balloon[2..]]))
    == pixels_of(balloon)
}

test "no notes but Exif's change the pixels of a JFIF file" (seed: Int) {
  var rng = random.new(seed)
  var notes = List.filled_by(rng.below(4), _ => match rng.below(3) {
    0 => adobe_segment(u8(rng.below(3)))
    1 => segment_of(u8(0xe0 + rng.below(16)), rng.bytes(rng.below(20)))
    else => segment_of(0xfe, rng.bytes(rng.below(20)))
  })

  notes.insert(rng.below(notes.size + 1), jfif_segment())
  file = concat([signature, notes.flatten(), balloon[2..]])
  expect pixels_of(file) == pixels_of(balloon)
  expect_as_plain(file)
}

test "without a JFIF header, Adobe's note says whether the colors are RGB" {
  expect decode(concat([signature, adobe_segment(0), balloon[2..]])).coloring is :rgb
  expect decode(concat([signature, adobe_segment(1), balloon[2..]])).coloring is :ycc_halved
}
