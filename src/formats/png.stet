// PNG. Every kind is read, and brought to 8-bit color. Transparency is ignored.
import crc
import cursor
import gzip
import /src/picture { Picture }
import /src/plane { Side }
import ./deflate
import ./png_filters
import ./reading { Problem }

pub const signature: [u8; 8] = [0x89, 'P', 'N', 'G', '\r', '\n', 0x1a, '\n']

table Color  | code: u8 | samples: Size {
  gray       | 0        | 1
  rgb        | 2        | 3
  indexed    | 3        | 1
  gray_alpha | 4        | 2
  rgb_alpha  | 6        | 4
}

table allows_depth(color: Color, depth: u8) -> Bool {
  _                 | 8           => true
  :indexed          | 16          => false
  _                 | 16          => true
  :gray or :indexed | 1 or 2 or 4 => true
  _                 | _           => false
}

data Header { width: Side, height: Side, depth: Size, color: Color, is_interlaced: Bool }
data Chunks { header: Header, palette: List<u8>, compressed: List<u8> }

// A file has one pass over all of the pixels, or seven interlaced ones. A pass has the pixels at
// (left + i * across, top + j * down), and each of its rows is a filter and `row_size` bytes.
data Pass { left: Int, top: Int, across: Int, down: Int, width: Int, height: Int, row_size: Int }

const interlaced_grids = [
  (0, 0, 8, 8),
  (4, 0, 8, 8),
  (0, 4, 4, 8),
  (2, 0, 4, 4),
  (0, 2, 2, 4),
  (1, 0, 2, 2),
  (0, 1, 1, 2),
]

pub fn decode(file: [u8]) -> Picture {
  chunks = read_chunks(file) catch cursor.Error(_) { fail Problem.truncated }
  header = chunks.header
  passes = header.passes()
  var stored = inflate(chunks.compressed, passes)
  var starts = List<Int>(), at = 0
  for pass in passes {
    starts.push(at)
    end = at + pass.height * (1 + pass.row_size)
    unfilter(edit stored[at..end], pass.row_size, max(header.pixel_bits() / 8, 1))
    at = end
  }

  picture.from_rows(header.width, header.height, y => {
    var row = List.filled(3 * header.width, u8(0))
    for i, pass in passes {
      if y % pass.down != pass.top { continue }
      packed = stored[starts[i]..].chunk(y / pass.down, 1 + pass.row_size)[1..]
      if header.color is :rgb and header.depth == 8 and pass.across == 1 {
        return picture.separate_colors(packed)
      }

      unpack(packed, pass, chunks, edit row)
    }

    row
  })
}

// Returns the width and height that the start of a file gives.
pub fn stated_size(opening: [u8]) -> (Int, Int) {
  var input = cursor.new(opening[signature.size..])
  var fields = cursor.new(read_first_chunk(edit input))
  (fields.be32(), fields.be32())
}

fn read_chunks(file: [u8]) -> Chunks {
  var input = cursor.new(file.strip_prefix(signature) else fail Problem.unknown_format)
  fields = read_first_chunk(edit input)
  var chunks = Chunks { header: read_header(fields), palette: [], compressed: [] }
  loop {
    (name, contents) = read_chunk(edit input)
    if name == "IEND".bytes { return chunks }
    if name == "IDAT".bytes {
      chunks.compressed.extend(contents)
    } else if name == "PLTE".bytes {
      chunks.palette = copy contents
    } else if name[0] is not 'a'..='z' {
      // Only a chunk whose name starts with a small letter may be skipped.
      fail Problem.unsupported("an extension of PNG")
    }
  }
}

// Returns the header's fields.
fn read_first_chunk(edit input: cursor.Cursor) -> [u8] {
  (name, fields) = read_chunk(edit input)
  if name != "IHDR".bytes { fail Problem.damaged("it doesn't start with a header") }
  fields
}

// Returns a chunk's name and contents.
fn read_chunk(edit input: cursor.Cursor) -> ([u8], [u8]) {
  size = input.be32()
  checked = input.bytes(4 + Int(size))
  if input.be32() != crc.crc32(0, checked) { fail Problem.damaged("a checksum is wrong") }
  (checked[..4], checked[4..])
}

fn read_header(fields: [u8]) -> Header {
  if fields.size == 13
      and fields[8..] is [depth, code, 0, 0, interlace]
      and Color.all.first_where(kind => kind.code == code) is some(color)
      and allows_depth(color, depth)
      and interlace <= 1 {
    width = reading.side(fields.load_be32(0))
    height = reading.side(fields.load_be32(4))
    return Header { width, height, depth, color, is_interlaced: interlace == 1 }
  }

  fail Problem.damaged("its header is impossible")
}

fn Header.pixel_bits(self) -> Int { @depth * @color.samples }

// Returns the passes that have any pixels.
fn Header.passes(self) -> List<Pass> {
  grids: List<(Int, Int, Int, Int)> = if @is_interlaced {
    interlaced_grids.list()
  } else {
    [(0, 0, 1, 1)]
  }

  grids.filter_map(((left, top, across, down)) => {
    if left >= @width or top >= @height { return none }
    width = (@width - left).ceil_div(across)
    height = (@height - top).ceil_div(down)
    Pass { left, top, across, down, width, height, row_size: (width * @pixel_bits()).ceil_div(8) }
  })
}

// The list grows with the data, so a header alone can't make it large.
fn inflate(compressed: [u8], passes: [Pass]) -> List<u8> {
  exact_size = passes.sum(pass => i128(pass.height) * i128(1 + pass.row_size))
  size = Size.of(exact_size) else fail Problem.damaged("its size is impossible")
  stored = gzip.decompress(compressed, size, :zlib, allow_trailing_data: true) catch _ {
    fail Problem.damaged("its pixels can't be decompressed")
  }

  if stored.size < size { fail Problem.truncated }
  stored
}

fn unfilter(edit rows: [u8], row_size: Int, step: Int) {
  filter = rows[0]
  png_filters.undo(filter, edit rows[1..1 + row_size], List.filled(row_size, u8(0)), step)
  for start in 1 + row_size..rows.size by 1 + row_size {
    rows.edit_split(start, (edit done, edit rest) => {
      png_filters.undo(rest[0], edit rest[1..1 + row_size], done.last_items(row_size), step)
    })
  }
}

// Puts the pixels of one of a pass's rows in their places in a picture's row.
fn unpack(packed: [u8], pass: Pass, chunks: Chunks, edit row: [u8]) {
  Header { width, depth, color, .. } = chunks.header
  most = (1 << depth) - 1
  for channel in 0..3 {
    offset = if color is :rgb | :rgb_alpha { channel } else { 0 }
    for i in 0..pass.width {
      sample = sample_at(packed, i * color.samples + offset, depth)
      row[channel * width + pass.left + i * pass.across] = if color is :indexed {
        chunks.palette.get(3 * sample + channel)
          else fail Problem.damaged("a color isn't in its palette")
      } else {
        reading.to_8_bits(sample, most)
      }
    }
  }
}

inline fn sample_at(packed: [u8], index: Int, depth: Int) -> Int {
  match depth {
    16 => packed.load_be16(2 * index)
    8 => packed[index]
    else => (Int(packed[index * depth / 8]) >> (8 - depth - index * depth % 8)) & ((1 << depth) - 1)
  }
}

// Returns what comes before a picture's rows.
pub fn opening(width: Side, height: Side) -> List<u8> {
  var file = signature.list()
  size = concat([u32(width).be_bytes(), u32(height).be_bytes()])
  put_chunk(edit file, "IHDR", concat([size, [8, Color.rgb.code, 0, 0, 0]]))
  put_chunk(edit file, "tEXt", own_note)
  put_chunk(edit file, "IDAT", deflate.opening)
  file
}

const own_note = concat(["Software", [0], "roomblend"])

// Whether a file has our note where `opening` puts it.
pub fn is_own(file: [u8]) -> Bool {
  var input = cursor.new(file.strip_prefix(signature) else return false)
  _ = read_first_chunk(edit input) catch _ { return false }
  (name, contents) = read_chunk(edit input) catch _ { return false }
  name == "tEXt".bytes and contents == own_note
}

// Returns a chunk that has these filtered rows.
pub fn pixel_chunk(filtered: [u8], edit scratch: List<u8>) -> List<u8> {
  var chunk = concat([[0; 4], "IDAT"])
  deflate.add_part(edit chunk, filtered, edit scratch)
  chunk.store_be32(0, u32(chunk.size - 8))
  chunk.put_be32(crc.crc32(0, chunk[4..]))
  chunk
}

// Returns what comes after the rows, given their checksum.
pub fn closing(checksum: deflate.Checksum) -> List<u8> {
  var file = List<u8>()
  put_chunk(edit file, "IDAT", deflate.closing(checksum))
  put_chunk(edit file, "IEND", [])
  file
}

fn put_chunk(edit file: List<u8>, name: [u8], contents: [u8]) {
  file.put_be32(u32(contents.size))
  file.extend(name)
  file.extend(contents)
  file.put_be32(crc.crc32(crc.crc32(0, name), contents))
}
