// Reads JPEG as cameras write it: sequential, Huffman coded, with 8 bits of gray or color.
import cursor
import parallel
import /src/plane { Side }
import /src/shot { Shot, group, strip_height }
import ./cosines { Steps }
import ./exif
import ./jpeg_blocks { Huffman, block_size }
import ./jpeg_steps { Codes }
import ./jpeg_coded { Coded }
import ./jpeg_scan { Part, Sampling, Scan }
import ./reading { Problem }

pub const signature: [u8; 2] = [0xff, 0xd8]

// The picture is cut into tiles, each of which has `across` by `down` blocks of this component.
data Component { id: u8, across: Sampling, down: Sampling, steps_id: u8 }

data Frame {
  width: Side,
  height: Side,
  components: List<Component>,
  most_across: Sampling,
  most_down: Sampling,
}

fn Frame.is_halved(self, component: Component) -> Bool { 2 * component.across == @most_across }

// What the segments have said so far. The Maps go by the ids that the file gives.
//
// All the segments are read before any scan is decoded. A `problem` with them is held back, since
// damage to a scan would have come earlier in the file.
pub type Decoder {
  frame: Frame? = none,
  steps: Map<u8, Steps> = Map(),
  codes: Map<u8, Huffman> = Map(),
  scans: List<Scan> = [],
  scanned: Map<u8, List<List<u8>>> = Map(),
  restart_interval: Int = 0,
  is_jfif: Bool = false,
  is_noted_as_rgb: Bool = false,
  orientation: exif.Orientation = :upright,
  problem: Problem? = none,
}

pub fn decode(file: [u8]) -> Shot { Decoder(file).finish() }

pub fn Decoder.new(file: [u8]) -> Decoder {
  var decoder = Decoder {}
  decoder.read_file(file) catch problem { decoder.problem = problem }
  decoder
}

// Returns about how much work is left, which is 0 once the scans are decoded.
pub fn Decoder.bytes_left(self) -> Size { @scans.sum(scan => 1 + scan.bytes_left()) }

// Does a millisecond or two of the work.
pub fn Decoder.advance(edit self) {
  if @scans.is_empty() { return }

  @scans[0].advance()
  if @scans[0].is_done() {
    for (id, strips) in take @scans.remove(0).finish() { @scanned[id] = strips }
  }
}

pub fn Decoder.finish(take self) -> Shot {
  while not @scans.is_empty() { @advance() }
  if @problem is some(problem) { fail problem }

  stored = @to_shot()
  if @orientation is :upright { return stored }
  Shot.of(exif.set_upright(stored.to_picture(), @orientation))
}

fn Decoder.read_file(edit self, file: [u8]) {
  var input = cursor.new(file.strip_prefix(signature) else fail Problem.unknown_format)
  @read_segments(edit input) catch cursor.Error(_) { fail Problem.truncated }
}

fn Decoder.read_segments(edit self, edit input: cursor.Cursor) {
  while read_segment(edit input) is some((marker, contents)) {
    var segment = cursor.new(contents)
    match marker {
      0xc0 | 0xc1 if @frame is none => @frame = read_frame(edit segment)
      0xc0 | 0xc1 => fail Problem.damaged("it has two headers")
      0xc2 => fail Problem.unsupported("progressive JPEG")
      0xc4 => while not segment.is_at_end() { @read_codes(edit segment) }
      0xc3..=0xcf => fail Problem.unsupported("lossless or arithmetic JPEG")
      0xda => @read_scan(edit segment, Coded.read(edit input, @strip_size()))
      0xdb => while not segment.is_at_end() { @read_steps(edit segment) }
      0xdd => @restart_interval = segment.be16()
      0xe0 if segment.rest.starts_with("JFIF") => @is_jfif = true
      0xe1 => if exif.orientation_in(segment.rest) is some(found) { @orientation = found }
      0xee if segment.rest.starts_with("Adobe") => @is_noted_as_rgb = segment.rest.get(11) == 0
      else => {}
    }
  }
}

// Returns the next marker and its segment, or none at the picture's end.
fn read_segment(edit input: cursor.Cursor) -> (u8, [u8])? {
  if input.u8() != 0xff { fail Problem.damaged("a marker is missing") }
  var marker = input.u8()
  while marker == 0xff { marker = input.u8() }
  if marker == 0xd9 { return none }

  size = Size.of(Int(input.be16()) - 2) else fail Problem.damaged("a segment is too short")
  (marker, input.bytes(size))
}

// Returns the width and height that the start of a file gives, in any kind of JPEG.
pub fn stated_size(opening: [u8]) -> (Int, Int) {
  var input = cursor.new(opening[signature.size..])
  loop {
    (marker, contents) = read_segment(edit input) else fail Problem.truncated
    if marker is 0xc0..=0xcf and marker is not 0xc4 | 0xc8 | 0xcc {
      var frame = cursor.new(contents)
      (_, height, width) = (frame.u8(), frame.be16(), frame.be16())
      return (width, height)
    }
  }
}

fn read_frame(edit segment: cursor.Cursor) -> Frame {
  if segment.u8() != 8 { fail Problem.unsupported("JPEG with more than 8 bits") }
  height = reading.side(segment.be16())
  width = reading.side(segment.be16())
  count = segment.u8()
  if count is not 1 | 3 {
    fail Problem.unsupported("JPEG that's neither gray nor three colors")
  }

  var frame = Frame { width, height, components: [], most_across: 1, most_down: 1 }
  for _ in 0..Int(count) {
    (id, sampling, steps_id) = (segment.u8(), segment.u8(), segment.u8())
    (some(across), some(down)) = (Sampling.of(sampling >> 4), Sampling.of(sampling & 15))
      else fail Problem.damaged("its header is impossible")

    if frame.components.any(other => other.id == id) {
      fail Problem.damaged("its header is impossible")
    }

    frame.components.push(Component { id, across, down, steps_id })
    frame.most_across = max(frame.most_across, across)
    frame.most_down = max(frame.most_down, down)
  }

  frame
}

fn Decoder.read_codes(edit self, edit segment: cursor.Cursor) {
  id = segment.u8()
  counts = segment.bytes(16)
  @codes[id] = Huffman.new(counts, segment.bytes(counts.sum(count => Int(count))))
}

fn Decoder.read_steps(edit self, edit segment: cursor.Cursor) {
  kind = segment.u8()
  listed = List.filled_by(block_size, _ => u16(segment.be_uint(if kind < 16 { 1 } else { 2 })))
  @steps[kind & 15] = cosines.steps_of(listed)
}

fn Decoder.strip_size(self) -> Size {
  width = if @frame is some(frame) { frame.width } else { 1 }
  strip_height * shot.stride_for(width)
}

fn Decoder.read_scan(edit self, edit segment: cursor.Cursor, take coded: Coded) {
  frame = @frame else fail Problem.damaged("its pixels come before its header")
  count = Int(segment.u8())
  if not 1 <= count <= frame.components.size { fail Problem.damaged("a scan is impossible") }

  var parts = List<Part>()
  var columns = frame.width.ceil_div(8 * frame.most_across)
  var rows = frame.height.ceil_div(8 * frame.most_down)
  for _ in 0..count {
    (id, tables) = (segment.u8(), segment.u8())
    component = frame.components.first_where(other => other.id == id)
      else fail Problem.damaged("a scan is impossible")
    if @scanned.has(id) or parts.any(part => part.id == id) {
      fail Problem.damaged("a scan is repeated")
    }

    dc = @codes.get(tables >> 4) else fail Problem.damaged("a table is missing")
    ac = @codes.get(16 + (tables & 15)) else fail Problem.damaged("a table is missing")
    steps = @steps.get(component.steps_id) else fail Problem.damaged("a table is missing")
    codes = Codes { dc, ac }
    times = if frame.is_halved(component) { 2 } else { 1 }
    var part = Part {
      id,
      across: component.across,
      down: component.down,
      codes,
      steps,
      stride: shot.stride_for(frame.width) / times,
      strip_height: strip_height * times,
    }

    // In a scan of just one component, each block is a tile.
    if count == 1 {
      columns = (frame.width * part.across).ceil_div(8 * frame.most_across)
      rows = (frame.height * part.down).ceil_div(8 * frame.most_down)
      (part.across, part.down) = (1, 1)
    }

    parts.push(part)
  }

  for part in parts { @scanned[part.id] = [] }
  @scans.push(Scan(parts, columns, rows, coded, @restart_interval))
}

fn Decoder.to_shot(edit self) -> Shot {
  frame = @frame else fail Problem.truncated
  coloring = @coloring(frame)
  components = frame.components.map(component => {
    var strips = @scanned.swap_remove(component.id) else fail Problem.truncated
    if component.across < frame.most_across and coloring is not :ycc_halved {
      strips = parallel.map(strips, strip => widened(strip, component, frame)).flatten()
    }

    var frozen = List<Frozen<List<u8>>>()
    for strip in take strips { frozen.push(Frozen.of(strip)) }
    is_halved = coloring is :ycc_halved and frame.is_halved(component)
    shot.Component { down: component.down, most_down: frame.most_down, is_halved, strips: frozen }
  })

  Shot { width: frame.width, height: frame.height, coloring, components }
}

fn Decoder.coloring(self, frame: Frame) -> shot.Coloring {
  [first, second, third] = frame.components[..] else return :gray
  if [first.id, second.id, third.id] == "RGB".bytes { return :rgb }

  // JFIF has no RGB, so there Adobe's note has come from some other file.
  if @is_noted_as_rgb and not @is_jfif { return :rgb }
  if first.across == 2 * second.across and second.across == third.across {
    :ycc_halved
  } else {
    :ycc
  }
}

// Returns the same rows in strips that have a sample for each pixel.
fn widened(strip: [u8], component: Component, frame: Frame) -> List<List<u8>> {
  stride = shot.stride_for(frame.width)
  narrow = if frame.is_halved(component) { stride / 2 } else { stride }
  columns = List.filled_by(frame.width, x => x * component.across / frame.most_across)
  strip.chunks(strip_height * narrow).map(rows => {
    var wide = List.filled(strip_height * stride, u8(0))
    for y in 0..strip_height {
      for x, column in columns { wide[y * stride + x] = rows[y * narrow + column] }
    }

    wide
  })
}
