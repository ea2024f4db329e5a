// Decodes one of a JPEG's scans, which has the blocks of one or more components.
import cpu/simd512
import /src/plane { Side }
import ./cosines { Steps }
import ./jpeg_blocks { block_size }
import ./jpeg_coded { Coded }
import ./jpeg_guesses { Guesses, Ring, lanes, ring_blocks }
import ./jpeg_steps { Codes }
import ./reading { Problem }

// Guesses are from this many bits apart to that many, and take about this many to fall into step.
const least_spacing = 1000
const most_spacing = 40_000
const overlap = 3000

// They have to do that again after each restart marker, which doesn't pay for fewer tiles.
const least_interval = 16

pub type Sampling = Int where 1 <= it <= 4

// One component's part in a scan. Each of the scan's tiles has `across` by `down` of its blocks.
// Its samples go in strips of `strip_height` rows, which are `stride` apart.
pub data Part {
  id: u8,
  across: Sampling,
  down: Sampling,
  codes: Codes,
  steps: Steps,
  stride: Side,
  strip_height: Side,
}

// What has been decoded of a part. `previous` is the last block's first coefficient.
data Samples { strips: List<List<u8>> = [], previous: i16 = 0 }

// The samples grow with the data, so a header alone can't use up memory.
pub type Canvas {
  parts: List<Part>,
  columns: Side,
  rows: Side,
  samples: List<Samples>,
  tiles_per_interval: Side,
  tiles_done: Size = 0,
  position: Size = 0,  // in bits
}

pub type Scan { canvas: Canvas, coded: Coded, guesses: Guesses? = none }

// A scan without restart markers has a `restart_interval` of 0.
pub fn Scan.new(
  take parts: List<Part>,
  columns: Side,
  rows: Side,
  take coded: Coded,
  restart_interval: Size,
) -> Scan {
  tiles_per_interval = if restart_interval == 0 { columns * rows } else { restart_interval }
  samples = List.filled(parts.size, Samples {})
  Scan { canvas: Canvas { parts, columns, rows, samples, tiles_per_interval }, coded }
}

pub fn Scan.is_done(self) -> Bool { @canvas.tiles_left() == 0 }

pub fn Scan.bytes_left(self) -> Size { @coded.size - @canvas.position / 8 }

// Returns each component's id and strips.
pub fn Scan.finish(take self) -> List<(u8, List<List<u8>>)> {
  @coded.skip_padding(@canvas.position, @coded.size)
  List.filled_by(@canvas.parts.size, i => (@canvas.parts[i].id, @canvas.samples[i].strips.take()))
}

// Decodes one tile or more.
pub fn Scan.advance(edit self) {
  var ring = [i16(0); ring_blocks * block_size]
  (skipped, first_bit) = (@canvas.position / 8, @canvas.position % 8)
  ahead = min(@coded.size - skipped, (lanes + 1) * most_spacing / 8)
  spacing = min((8 * ahead - jpeg_guesses.margin - first_bit) / lanes, most_spacing)
  if spacing < least_spacing
      or @canvas.tiles_per_interval < least_interval
      or @canvas.blocks_per_tile() > jpeg_guesses.most_blocks {
    for _ in 0..min(@canvas.tiles_left(), 4000) { @canvas.read_tile(edit @coded, edit ring) }
    return
  }

  if @guesses is none {
    @guesses = Guesses(@canvas.parts.map(part => (part.codes, part.across * part.down)))
  }

  edit guesses = @guesses else panic("it was just made")
  @coded.reach(skipped, ahead + @canvas.most_tile_size())
  guesses.make(@coded.from(skipped)[..ahead], first_bit, spacing, overlap)

  // The tiles that no lane got right are read one by one, and any damage is among those.
  @canvas.read_tile(edit @coded, edit ring)
  for lane in 0..lanes {
    while @canvas.tiles_left() > 0 and guesses.goes_past(lane, @canvas.position - 8 * skipped) {
      if not @canvas.take_run(guesses, lane, @coded, 8 * skipped, edit ring) {
        @canvas.read_tile(edit @coded, edit ring)
      }
    }
  }
}

fn Canvas.tiles_left(self) -> Size { @columns * @rows - @tiles_done }

// Draws the next tiles from a lane, if it has them. Its positions count from `origin`.
fn Canvas.take_run(
  edit self,
  guesses: Guesses,
  lane: Size,
  coded: Coded,
  origin: Size,
  edit ring: Ring,
) -> Bool {
  // An interval's first tile is never taken, since it doesn't start where the last one ended.
  tiles = min(@tiles_done.round_up(@tiles_per_interval) - @tiles_done, @tiles_left())
  if tiles == 0 { return false }
  limit = 8 * coded.ends[@tiles_done / @tiles_per_interval]
  run = guesses.run_from(lane, @position - origin, tiles, limit - origin) else return false

  at_once = jpeg_guesses.unpacked_blocks.round_down(2 * @blocks_per_tile())
  var burst = run.burst
  for first in run.first..run.last by at_once {
    last = min(first + at_once, run.last)
    burst = guesses.unpack(lane, burst, first, last, edit ring)
    @add_differences(edit ring, first, last)
    @draw(ring, first, last)
  }

  @position = origin + run.end
  true
}

fn Canvas.read_tile(edit self, edit coded: Coded, edit ring: Ring) {
  interval = @tiles_done / @tiles_per_interval
  end = coded.ends.get(interval) else fail Problem.truncated
  if @tiles_done % @tiles_per_interval == 0 {
    last_end = coded.ends.get(interval - 1) else 0
    coded.skip_padding(@position, last_end)
    @position = 8 * last_end
    for edit samples in @samples { samples.previous = 0 }
  }

  start = @position / 8
  coded.reach(start, @most_tile_size())
  bytes = coded.from(start).first_items(end - start)
  var position = @position - 8 * start, blocks = 0
  for i, part in @parts {
    Codes { dc, ac } = part.codes
    for _ in 0..part.across * part.down {
      block = jpeg_blocks.read_block(bytes, edit position, dc, ac, edit @samples[i].previous)
      ring.chunk(blocks, block_size).copy_from(block)
      blocks += 1
    }
  }

  @position = 8 * start + position
  @draw(ring, 0, blocks)
}

// Turns the first coefficient of each block from a difference into its value.
fn Canvas.add_differences(edit self, edit ring: Ring, first: Size, last: Size) {
  per_tile = @blocks_per_tile()
  var start: Size = first
  for i, part in @parts {
    var previous = @samples[i].previous
    for tile in start..last by per_tile {
      for block in tile..tile + part.across * part.down {
        edit coefficient = ring[block.floor_mod(ring_blocks) * block_size]
        previous = jpeg_blocks.add_difference(previous, coefficient)
        coefficient = previous
      }
    }

    @samples[i].previous = previous
    start += part.across * part.down
  }
}

fn Canvas.blocks_per_tile(self) -> Side { @parts.sum(part => part.across * part.down) }

// A coefficient takes at most 31 bits, which leaves room to look at the code after the last.
fn Canvas.most_tile_size(self) -> Size { 4 * block_size * @blocks_per_tile() }

// Draws the next tiles, which are the ring's blocks from `first` up to `last`.
fn Canvas.draw(edit self, ring: Ring, first: Size, last: Size) {
  per_tile = @blocks_per_tile()
  var next = first
  while next < last {
    column = @tiles_done % @columns
    tiles = min((last - next) / per_tile, @columns - column)
    var start = next
    for i, part in @parts {
      edit samples = @samples[i]
      for down in 0..part.down {
        top = 8 * (@tiles_done / @columns * part.down + down)
        (number, y) = (top / part.strip_height, top % part.strip_height)
        if number == samples.strips.size {
          samples.strips.push(List.filled(part.strip_height * part.stride, u8(0)))
        }

        edit out = samples.strips[number][y * part.stride + 8 * part.across * column..]
        draw_strip(ring, start, per_tile, tiles, part, edit out)
        start += part.across
      }
    }

    @tiles_done += tiles
    next += tiles * per_tile
  }
}

// Draws `part.across` blocks of each tile side by side, from the block `start` on. An odd one out
// is drawn with a spare, which the next covers.
simd fn draw_strip(
  ring: Ring,
  start: Size,
  per_tile: Side,
  tiles: Size,
  part: Part,
  edit out: [u8],
) {
  simd512.enable()

  count = tiles * part.across
  var tile: Size = start, within: Size = 0, batch = [[[F32(0); 16]; 8]; 4]
  for first in 0..count by 2 * batch.size {
    edit pairs = batch.first_items((count - first).ceil_div(2))
    for edit pair in pairs {
      left = ring.chunk(next_block(edit tile, edit within, per_tile, part.across), block_size)
      right = ring.chunk(next_block(edit tile, edit within, per_tile, part.across), block_size)
      cosines.scale(left, right, part.steps, edit pair)
    }

    for edit pair in pairs { cosines.transform_across(edit pair) }
    for i, pair in pairs {
      cosines.transform_down(pair, edit out[8 * first + 16 * i..], part.stride)
    }
  }
}

// Returns a block's place in the ring, and moves on to the one on its right.
inline fn next_block(edit tile: Size, edit within: Size, per_tile: Side, across: Sampling) -> Size {
  block = (tile + within) % ring_blocks
  (tile, within) = if within + 1 < across { (tile, within + 1) } else { (tile + per_tile, 0) }
  block
}
