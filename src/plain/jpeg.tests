// A plain JPEG reader, which the tuned one is compared with.
import cursor
import parallel
import /src/picture { Picture }
import /src/plane { Side }
import /src/formats/exif
import ./jpeg_blocks { Huffman, block_size }
import /src/formats/reading { Problem }

pub const signature: [u8; 2] = [0xff, 0xd8]

type Sampling = Int where 1 <= it <= 4
type Steps = [F32; block_size]

// The picture is cut into tiles, each of which has `across` by `down` blocks of this component.
data Component { id: u8, across: Sampling, down: Sampling, steps_id: u8 }

data Frame {
  width: Side,
  height: Side,
  components: List<Component>,
  most_across: Sampling,
  most_down: Sampling,
}

// A component's rows of blocks.
data Coefficients { steps: Steps, rows: List<List<i16>> }

// What the segments have said so far. The Maps go by the ids that the file gives.
type Decoder {
  frame: Frame? = none,
  steps: Map<u8, Steps> = Map(),
  codes: Map<u8, Huffman> = Map(),
  scanned: Map<u8, Coefficients> = Map(),
  restart_interval: Int = 0,
  is_jfif: Bool = false,
  is_noted_as_rgb: Bool = false,
  orientation: exif.Orientation = :upright,
}

pub fn decode(file: [u8]) -> Picture {
  var decoder = Decoder {}
  var input = cursor.new(file.strip_prefix(signature) else fail Problem.unknown_format)
  decoder.read_segments(edit input) catch cursor.Error(_) { fail Problem.truncated }
  exif.set_upright(decoder.to_picture(), decoder.orientation)
}

fn Decoder.read_segments(edit self, edit input: cursor.Cursor) {
  loop {
    if input.u8() != 0xff { fail Problem.damaged("a marker is missing") }
    var marker = input.u8()
    while marker == 0xff { marker = input.u8() }
    if marker == 0xd9 { return }

    size = Size.of(Int(input.be16()) - 2) else fail Problem.damaged("a segment is too short")
    var segment = cursor.new(input.bytes(size))
    match marker {
      0xc0 | 0xc1 if @frame is none => @frame = read_frame(edit segment)
      0xc0 | 0xc1 => fail Problem.damaged("it has two headers")
      0xc2 => fail Problem.unsupported("progressive JPEG")
      0xc4 => while not segment.is_at_end() { @read_codes(edit segment) }
      0xc3..=0xcf => fail Problem.unsupported("lossless or arithmetic JPEG")
      0xda => @read_scan(edit segment, read_intervals(edit input))
      0xdb => while not segment.is_at_end() { @read_steps(edit segment) }
      0xdd => @restart_interval = segment.be16()
      0xe0 if segment.rest.starts_with("JFIF") => @is_jfif = true
      0xe1 => if exif.orientation_in(segment.rest) is some(found) { @orientation = found }
      0xee if segment.rest.starts_with("Adobe") => @is_noted_as_rgb = segment.rest.get(11) == 0
      else => {}
    }
  }
}

fn read_frame(edit segment: cursor.Cursor) -> Frame {
  if segment.u8() != 8 { fail Problem.unsupported("JPEG with more than 8 bits") }
  height = reading.side(segment.be16())
  width = reading.side(segment.be16())
  count = segment.u8()
  if count is not 1 | 3 {
    fail Problem.unsupported("JPEG that's neither gray nor three colors")
  }

  var frame = Frame { width, height, components: [], most_across: 1, most_down: 1 }
  for _ in 0..Int(count) {
    (id, sampling, steps_id) = (segment.u8(), segment.u8(), segment.u8())
    (some(across), some(down)) = (Sampling.of(sampling >> 4), Sampling.of(sampling & 15))
      else fail Problem.damaged("its header is impossible")

    if frame.components.any(other => other.id == id) {
      fail Problem.damaged("its header is impossible")
    }

    frame.components.push(Component { id, across, down, steps_id })
    frame.most_across = max(frame.most_across, across)
    frame.most_down = max(frame.most_down, down)
  }

  frame
}

fn Decoder.read_codes(edit self, edit segment: cursor.Cursor) {
  id = segment.u8()
  counts = segment.bytes(16)
  @codes[id] = Huffman.new(counts, segment.bytes(counts.sum(count => Int(count))))
}

fn Decoder.read_steps(edit self, edit segment: cursor.Cursor) {
  kind = segment.u8()
  var steps = [F32(0); block_size]
  for at in jpeg_blocks.zigzag {
    steps[at] = F32(segment.be_uint(if kind < 16 { 1 } else { 2 }))
  }

  @steps[kind & 15] = steps
}

// Reads the coded data after a scan's header. It's cut at its restart markers, and loses the zero
// that follows each 0xff.
fn read_intervals(edit input: cursor.Cursor) -> List<List<u8>> {
  var intervals = List<List<u8>>(), coded = List<u8>()
  loop {
    coded.extend(input.bytes(input.rest.find_or_end(0xff)))
    marker = input.rest.get(1) else fail Problem.truncated
    match marker {
      0 => coded.push(0xff)
      0xff => {}  // Any number of these may come before a marker.
      0xd0..=0xd7 if marker - 0xd0 == intervals.size % 8 => intervals.push(replace(edit coded, []))
      0xd0..=0xd7 => fail Problem.damaged("a restart marker is out of order")
      else => break
    }

    _ = input.bytes(if marker == 0xff { 1 } else { 2 })
  }

  intervals.push(coded)
  intervals
}

// One component's part in a scan. Each of the scan's tiles has `across` by `down` of its blocks.
data Part { id: u8, across: Int, down: Int, dc: Huffman, ac: Huffman, steps: Steps }

fn Decoder.read_scan(edit self, edit segment: cursor.Cursor, intervals: [List<u8>]) {
  frame = @frame else fail Problem.damaged("its pixels come before its header")
  count = Int(segment.u8())
  if not 1 <= count <= frame.components.size { fail Problem.damaged("a scan is impossible") }

  var parts = List<Part>()
  var columns = frame.width.ceil_div(8 * frame.most_across)
  var rows = frame.height.ceil_div(8 * frame.most_down)
  for _ in 0..count {
    (id, tables) = (segment.u8(), segment.u8())
    component = frame.components.first_where(other => other.id == id)
      else fail Problem.damaged("a scan is impossible")
    if @scanned.has(id) or parts.any(part => part.id == id) {
      fail Problem.damaged("a scan is repeated")
    }

    dc = @codes.get(tables >> 4) else fail Problem.damaged("a table is missing")
    ac = @codes.get(16 + (tables & 15)) else fail Problem.damaged("a table is missing")
    steps = @steps.get(component.steps_id) else fail Problem.damaged("a table is missing")
    var part = Part { id, across: component.across, down: component.down, dc, ac, steps }

    // In a scan of just one component, each block is a tile.
    if count == 1 {
      columns = (frame.width * part.across).ceil_div(8 * frame.most_across)
      rows = (frame.height * part.down).ceil_div(8 * frame.most_down)
      (part.across, part.down) = (1, 1)
    }

    parts.push(part)
  }

  interval = if @restart_interval == 0 { columns * rows } else { @restart_interval }
  for i, blocks in take read_tiles(parts, columns, rows, intervals, interval) {
    @scanned[parts[i].id] = Coefficients { steps: parts[i].steps, rows: blocks }
  }
}

// Returns each part's rows of blocks. They grow with the data, so a header alone can't use up
// memory.
fn read_tiles(
  parts: [Part],
  columns: Int,
  rows: Int,
  intervals: [List<u8>],
  interval: Int,
) -> List<List<List<i16>>> {
  var blocks = List.filled(parts.size, List<List<i16>>())
  var position = 0, previous = [i16(0); 3]
  for tile in 0..columns * rows {
    (row, column) = (tile / columns, tile % columns)
    coded = intervals.get(tile / interval) else fail Problem.truncated
    if tile > 0 and tile % interval == 0 {
      refuse_left_over(intervals[tile / interval - 1][position.ceil_div(8)..])
      (position, previous) = (0, [0; 3])
    }

    for i, part in parts {
      for down in 0..part.down {
        if column == 0 {
          blocks[i].push(List.filled(columns * part.across * block_size, i16(0)))
        }

        for across in 0..part.across {
          edit block =
            blocks[i][row * part.down + down].chunk(column * part.across + across, block_size)
          jpeg_blocks.read_block(
            coded,
            edit position,
            part.dc,
            part.ac,
            edit previous[i],
            edit block,
          )
        }
      }
    }
  }

  refuse_left_over(intervals[(columns * rows - 1) / interval..].flatten()[position.ceil_div(8)..])
  blocks
}

fn refuse_left_over(unread: [u8]) {
  if not unread.all(byte => byte == 0 or byte == 0xff) { fail Problem.damaged("data is left over") }
}

fn Decoder.to_picture(self) -> Picture {
  frame = @frame else fail Problem.truncated
  strips = frame.components.map(component => {
    scanned = @scanned.get(component.id) else fail Problem.truncated
    parallel.map(scanned.rows, blocks => jpeg_blocks.to_samples(blocks, scanned.steps))
  })

  is_rgb = (@is_noted_as_rgb and not @is_jfif)
    or frame.components.map(component => component.id) == "RGB".bytes
  picture.from_rows(frame.width, frame.height, y => {
    rows = List.filled_by(strips.size, i => full_row(strips[i], frame.components[i], frame, y))
    if rows.size == 1 { return rows[0].repeat(3) }
    if is_rgb { rows.flatten() } else { to_rgb(rows[0], rows[1], rows[2]) }
  })
}

// Returns a component's sample for each pixel in a row. A strip has 8 rows of samples.
fn full_row(strips: [List<u8>], component: Component, frame: Frame, y: Int) -> List<u8> {
  row = y * component.down / frame.most_down
  samples = strips[row / 8].chunk(row % 8, strips[row / 8].size / 8)
  if component.across == frame.most_across { return copy samples[..frame.width] }
  if 2 * component.across == frame.most_across {
    return List.filled_by(frame.width, x => samples[x / 2])
  }

  List.filled_by(frame.width, x => samples[x * component.across / frame.most_across])
}

// The factors are those of JFIF, times 65,536.
simd fn to_rgb(luma: [u8], blueness: [u8], redness: [u8]) -> List<u8> {
  require blueness.size == luma.size, redness.size == luma.size

  width = luma.size
  var row = List.filled(3 * width, u8(0))
  for x in 0..width {
    (gray, blue, red) =
      ((i32(luma[x]) << 16) + 32_768, i32(blueness[x]) - 128, i32(redness[x]) - 128)
    row[x] = u8(((gray + 91_881 * red) >> 16).clamp(0, 255))
    row[width + x] = u8(((gray - 22_554 * blue - 46_802 * red) >> 16).clamp(0, 255))
    row[2 * width + x] = u8(((gray + 116_130 * blue) >> 16).clamp(0, 255))
  }

  row
}
