// Decodes one of a JPEG's scans, which has the blocks of one or more components.
import cpu/simd512
import /src/plane { Side }
import /src/shot { group, strip_height }
import ./cosines { Steps }
import ./jpeg_blocks { Block, Huffman, block_size }
import ./reading { Problem }

pub type Sampling = Int where 1 <= it <= 4

// One component's part in a scan. Each of the scan's tiles has `across` by `down` of its blocks.
pub data Part { id: u8, across: Sampling, down: Sampling, dc: Huffman, ac: Huffman, steps: Steps }

// The coded data without its markers, and where each interval between restart markers ends.
pub data Coded { bytes: List<u8>, ends: List<Size> }

// What has been decoded of a part. `open` has the strips of the current row of tiles, and
// `previous` is the last block's first coefficient.
data Samples { done: List<Frozen<List<u8>>> = [], open: List<List<u8>> = [], previous: i16 = 0 }

// The samples grow with the data, so a header alone can't use up memory.
pub type Canvas {
  parts: List<Part>,
  columns: Side,
  rows: Side,
  samples: List<Samples>,
  tiles_done: Size = 0,
}

pub type Scan {
  canvas: Canvas,
  coded: Coded,
  tiles_per_interval: Side,
  position: Int = 0,  // in bits, from the start of the interval
  blocks: List<Block>,
}

// A scan without restart markers has a `restart_interval` of 0.
pub fn Scan.new(
  take parts: List<Part>,
  columns: Side,
  rows: Side,
  take coded: Coded,
  restart_interval: Size,
) -> Scan {
  canvas = Canvas { samples: List.filled(parts.size, Samples {}), parts, columns, rows }
  Scan {
    blocks: List.filled(canvas.blocks_per_tile(), [i16(0); block_size]),
    canvas,
    coded,
    tiles_per_interval: if restart_interval == 0 { columns * rows } else { restart_interval },
  }
}

pub fn Scan.is_done(self) -> Bool { @canvas.tiles_done == @canvas.columns * @canvas.rows }

// Returns each component's id and strips.
pub fn Scan.finish(take self) -> List<(u8, List<Frozen<List<u8>>>)> {
  List.filled_by(@canvas.parts.size, i => (@canvas.parts[i].id, @canvas.samples[i].done.take()))
}

// Decodes one tile or more.
pub fn Scan.advance(edit self) {
  interval = @canvas.tiles_done / @tiles_per_interval
  end = @coded.ends.get(interval) else fail Problem.truncated
  bytes = @coded.bytes[(@coded.ends.get(interval - 1) else 0)..end]
  if @canvas.tiles_done % @tiles_per_interval == 0 {
    @position = 0
    for edit samples in @canvas.samples { samples.previous = 0 }
  }

  var at = 0
  for i, part in @canvas.parts {
    for _ in 0..part.across * part.down {
      edit previous = @canvas.samples[i].previous
      @blocks[at] = jpeg_blocks.read_block(bytes, edit @position, part.dc, part.ac, edit previous)
      at += 1
    }
  }

  @canvas.draw(@blocks)
}

fn Canvas.blocks_per_tile(self) -> Side { @parts.sum(part => part.across * part.down) }

// Draws the next tiles, given their blocks.
fn Canvas.draw(edit self, blocks: [Block]) {
  per_tile = @blocks_per_tile()
  var rest = blocks
  while not rest.is_empty() {
    column = @tiles_done % @columns
    tiles = min(rest.size / per_tile, @columns - column)
    var first = 0
    for i, part in @parts {
      edit samples = @samples[i]

      // The last block may be drawn twice, and a row may be read for a group past its end.
      stride = (8 * part.across * @columns + group).round_up(group)
      for down in 0..part.down {
        if column == 0 { samples.open.push(List.filled(strip_height * stride, u8(0))) }
        edit out = samples.open[down][8 * part.across * column..]
        draw_strip(rest[first..], per_tile, tiles, part, edit out, stride)
        first += part.across
      }

      if column + tiles == @columns {
        for strip in take samples.open.take() { samples.done.push(Frozen.of(strip)) }
      }
    }

    @tiles_done += tiles
    rest = rest[tiles * per_tile..]
  }
}

// Draws the first `part.across` blocks of each tile side by side.
simd fn draw_strip(
  blocks: [Block],
  per_tile: Side,
  tiles: Size,
  part: Part,
  edit out: [u8],
  stride: Side,
) {
  simd512.enable()

  count = tiles * part.across
  var tile = 0, within = 0
  for column in 0..count by 2 {
    left = tile + within
    (tile, within) = if within + 1 < part.across {
      (tile, within + 1)
    } else {
      (tile + per_tile, 0)
    }

    right = if column + 1 < count { tile + within } else { left }
    (tile, within) = if within + 1 < part.across {
      (tile, within + 1)
    } else {
      (tile + per_tile, 0)
    }

    cosines.put_samples(blocks[left], blocks[right], part.steps, edit out[8 * column..], stride)
  }
}
