// Writes a baseline JPEG, with a color for every pixel.
//
// Each row of blocks follows a restart marker, so that the rows can be coded side by side.
import codec
import crc
import parallel
import cursor/bits
import /src/picture { Picture }
import ./cosines { Square }
import ./jpeg
import ./jpeg_blocks { block_size, zigzag }
import ./jpeg_tables { Code, Quality, Tables, for_color, for_luma }

// The format allows a little more, but libjpeg doesn't.
pub const longest_side = 65_500

pub fn is_name(file_name: Str) -> Bool {
  [".jpg", ".jpeg"].any(ending => file_name.lower_ascii().ends_with(ending))
}

pub fn encode(source: Picture, quality: Quality) -> List<u8> {
  require source.width <= longest_side, source.height <= longest_side

  (luma, color) = (Coder(for_luma, quality), Coder(for_color, quality))
  rows = parallel.filled_by(source.height.ceil_div(8), at => code_row(source, 8 * at, luma, color))
  var file =
    concat([opening, [0; seal_size], header(u16(source.width), u16(source.height), quality)])
  file.reserve(rows.sum(row => row.size + 2))
  for at, row in take rows {
    if at > 0 { file.extend([0xff, u8(0xd0 + (at - 1) % 8)]) }
    file.extend(row)
  }

  file.extend([0xff, 0xd9])
  sealed_from = opening.size + seal_size
  seal = seal_of(file[sealed_from..])
  file[opening.size..sealed_from].copy_from(seal.bytes)
  file
}

// Whether this is a file that `encode` made, just as it made it. A note alone wouldn't show that,
// since editors keep a picture's notes.
pub fn is_own(file: [u8]) -> Bool {
  sealed = file.strip_prefix(opening) else return false
  sealed.size > seal_size and sealed[..seal_size] == seal_of(sealed[seal_size..]).bytes
}

// A file is JFIF 1.1, with square pixels and no thumbnail. Its opening ends partway through a
// comment, whose rest is a checksum of all that follows.
pub const opening = concat([
  jpeg.signature,
  segment(0xe0, concat(["JFIF", [0, 1, 1, 0, 0, 1, 0, 1, 0, 0]])),
  [0xff, 0xfe, 0, u8(2 + maker.size + seal_size)],
  maker,
])

const maker = "roomblend "
const seal_size = 8

fn seal_of(rest: [u8]) -> Text { codec.hex(crc.crc32(0, rest).be_bytes()) }

fn segment(marker: u8, contents: [u8]) -> List<u8> {
  concat([[0xff, marker], u16(contents.size + 2).be_bytes(), contents])
}

// Component 1 uses the tables numbered 0, and the other two use those numbered 1.
fn header(width: u16, height: u16, quality: Quality) -> List<u8> {
  var steps = List<u8>(), codes = List<u8>()
  for id, tables in [for_luma, for_color] {
    steps.extend(concat([[u8(id)], tables.steps_at(quality)]))
    codes.extend(concat([[u8(id)], tables.first.counts, tables.first.symbols]))
    codes.extend(concat([[u8(16 + id)], tables.rest.counts, tables.rest.symbols]))
  }

  components: [u8; 10] = [3, 1, 0x11, 0, 2, 0x11, 1, 3, 0x11, 1]
  concat([
    segment(0xdb, steps),
    segment(0xc0, concat([[8], height.be_bytes(), width.be_bytes(), components])),
    segment(0xc4, codes),
    segment(0xdd, width.ceil_div(8).be_bytes()),
    segment(0xda, [3, 1, 0, 2, 0x11, 3, 0x11, 0, 63, 0]),
  ])
}

// `scales` has what each coefficient is multiplied by, which is one over its step.
data Coder { scales: Square, first: [Code; 256], rest: [Code; 256] }

fn Coder.new(tables: Tables, quality: Quality) -> Coder {
  var scales = [[F32(0); 8]; 8]
  for at, step in tables.steps_at(quality) {
    scales[zigzag[at] / 8][zigzag[at] % 8] = 1.0 / F32(step)
  }

  Coder { scales, first: tables.first.codes(), rest: tables.rest.codes() }
}

// How much red, green and blue go into luma, blueness and redness.
const mixes: [[F32; 3]; 3] = [
  [0.299, 0.587, 0.114],
  [-0.168736, -0.331264, 0.5],
  [0.5, -0.418688, -0.081312],
]

simd fn code_row(source: Picture, top: Size, luma: Coder, color: Coder) -> List<u8> {
  (samples, stride) = (centered_rows(source, top), source.width.round_up(8))
  var writer = bits.Writer.new(), firsts = [0; 3]
  for left in 0..stride by 8 {
    for component in 0..3 {
      var block = [[F32(0); 8]; 8]
      for y in 0..8 {
        row = samples[3 * y + component][left..left + 8]
        for x in 0..8 { block[y][x] = row[x] }
      }

      coder = if component == 0 { luma } else { color }
      coder.put_block(edit writer, coder.quantize(cosines.analyze(block)), edit firsts[component])
    }
  }

  // The last byte is filled with ones.
  writer.put(0xff, (-writer.pending).floor_mod(8))
  writer.finish().replace([0xff], [0xff, 0])
}

// Returns the three components of each of 8 rows, in whole blocks and centered on 0. The picture's
// last row and column are repeated to fill them.
inline fn centered_rows(source: Picture, top: Size) -> List<List<F32>> {
  var rows = List.filled(24, List.filled(source.width.round_up(8), F32(0)))
  for at, edit row in rows {
    (y, mix) = (min(top + at / 3, source.height - 1), mixes[at % 3])
    (red, green, blue) = (source.channel(y, 0), source.channel(y, 1), source.channel(y, 2))
    center: F32 = if at % 3 == 0 { 128.0 } else { 0.0 }
    for x in 0..source.width {
      row[x] = mix[0] * F32(red[x]) + mix[1] * F32(green[x]) + mix[2] * F32(blue[x]) - center
    }

    last = row[source.width - 1]
    row[source.width..].fill(last)
  }

  rows
}

// No coefficient of 8-bit samples is further from 0 than this.
const largest = 1024

// Returns each coefficient in whole steps, row by row.
inline fn Coder.quantize(self, coefficients: Square) -> [i32; block_size] {
  var steps = [i32(0); block_size]
  for v in 0..8 {
    for u in 0..8 {
      raised = coefficients[v][u] * @scales[v][u] + (F32(largest) + 0.5)
      steps[8 * v + u] = i32(raised.to_int_clamped(0, 2 * largest)) - largest
    }
  }

  steps
}

// The first coefficient is coded as its difference from `previous`, which is that of the block
// before.
fn Coder.put_block(self, edit writer: bits.Writer, block: [i32; block_size], edit previous: Int) {
  put_number(edit writer, @first, 0, block[0] - previous)
  previous = block[0]

  var zeros = 0
  for place in zigzag[1..] {
    if block[place] == 0 {
      zeros += 1
      continue
    }

    // A 0 after 15 more stands for a run that's too long for one symbol.
    for _ in 0..zeros / 16 { put_number(edit writer, @rest, 15, 0) }
    put_number(edit writer, @rest, zeros % 16, block[place])
    zeros = 0
  }

  // A 0 by itself ends the block.
  if zeros > 0 { put_number(edit writer, @rest, 0, 0) }
}

inline fn put_number(edit writer: bits.Writer, codes: [Code; 256], zeros: Int, number: Int) {
  size = u64(number.abs()).bit_width()
  code = codes[16 * zeros + size]
  digits = if number < 0 { number + (1 << size) - 1 } else { number }
  writer.put((Int(code.bits) << size) | digits, Int(code.length) + size)
}
