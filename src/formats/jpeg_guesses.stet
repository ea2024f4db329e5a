// Decodes a scan from many places at once, in the lanes of vectors.
//
// Each lane guesses that a tile starts at its first bit. That's usually wrong, but Huffman codes
// soon fall into step, and from then on it has the real tiles. The scan only takes a lane's tiles
// from one that starts at just the bit that it has reached, so a wrong guess only costs time.
import masks
import cpu/simd
import cpu/simd512
import ./jpeg_blocks { block_size }
import ./jpeg_steps { Codes, Step, step_bits }

const vectors = 4
pub const lanes = 16 * vectors

// The lanes take this many steps at a time. One that meets a symbol that has no step waits there.
const burst = 8

// A burst reads fewer bits than this.
pub const margin = 256

// The standard allows 10 blocks in a tile.
pub const most_blocks = 16

// Blocks are unpacked into a ring, which is small enough to stay in the nearest cache.
pub const ring_blocks = 128
const ring_size = ring_blocks * block_size
pub type Ring = [i16; ring_size]

// This many can be unpacked at once, since the bursts at each end write to blocks beyond them.
pub const unpacked_blocks = ring_blocks - 2 * burst

type Lanes = [u32; 16]

// What a lane read in a burst: each step's two coefficients, and then their places in the ring.
type Notes = [i16; 4 * burst]

// A `position` counts bits, and an `at` counts coefficients from the lane's start.
data Vector { position: Lanes, at: Lanes, at_in_tile: Lanes, tile_position: Lanes }

// How far each lane had got after a burst, and where its latest tile had started.
data Marks { at: [u32; lanes], tile_position: [u32; lanes] }

pub type Guesses {
  codes: List<Codes>,
  tile: List<Size>,  // which of the codes each block of a tile has
  steps: List<Step>,
  bursts: Size = 0,
  notes: List<[Notes; lanes + 1]> = [],  // The spare one spreads a lane's notes over the cache.
  marks: List<Marks> = [],
  faults: List<List<Size>> = [],  // for each lane, the `at` of each symbol that made no sense
}

// Each part of a tile is given as its codes and its number of blocks.
pub fn Guesses.new(parts: [(Codes, Size)]) -> Guesses {
  var codes = List<Codes>(), tile = List<Size>(), steps = List<Step>()
  for (own, blocks) in parts {
    tile.grow_by(blocks, codes.find(own) else codes.size)
    codes.push_unique(own)
  }

  for own in codes { own.add_steps(edit steps) }
  steps.grow_to(8 << step_bits, 0)
  Guesses { codes, tile, steps }
}

// Starts the first lane at a bit of the first byte, and each other one `spacing` bits later. Each
// reads on for `overlap` bits, while the next is falling into step.
pub simd fn Guesses.make(edit self, coded: [u8], first_bit: Size, spacing: Size, overlap: Size) {
  require first_bit + lanes * spacing <= 8 * coded.size - margin, coded.size < 1 << 28

  simd.enable_gathers()
  simd512.enable()

  tile_size = u32(@tile.size * block_size)
  var tables = [u32(0); most_blocks]
  for block, which in @tile { tables[block] = u32(which) }

  var state = [Vector {
    position: [0; 16],
    at: [0; 16],
    at_in_tile: [0; 16],
    tile_position: [0; 16],
  }; vectors]

  var goals = [[u32(0); 16]; vectors]
  last = u32(8 * coded.size - margin)
  for lane in 0..lanes {
    start = first_bit + lane * spacing
    state[lane / 16].position[lane % 16] = u32(start)
    state[lane / 16].tile_position[lane % 16] = u32(start)
    goals[lane / 16][lane % 16] = min(u32(start + spacing + overlap), last)
  }

  // A step takes about 8 bits. What a much slower lane doesn't reach is left to the scan.
  most_bursts = (spacing + overlap) / (5 * burst)
  @notes.reserve_exact(max(most_bursts - @notes.size, 0))
  @marks.grow_to(most_bursts, Marks { at: [0; lanes], tile_position: [0; lanes] })
  @faults = List.filled(lanes, [])
  @bursts = 0

  var is_behind = true, taken = [[[u32(0); 16]; 2 * burst]; vectors], waiting = [u16(0); vectors]
  while is_behind and @bursts < most_bursts {
    for half in 0..2 {
      var high = [[u32(0); 16]; vectors], low = [[u32(0); 16]; vectors]
      for v in 0..vectors { (high[v], low[v]) = next_bits(coded, state[v].position) }
      for turn in 4 * half..4 * half + 4 {
        for v in 0..vectors {
          (steps, places) = state[v].step(
            @steps[..8 << step_bits],
            tables,
            tile_size,
            last,
            edit high[v],
            edit low[v],
          )
          for k in 0..16 { taken[v][turn][k] = jpeg_steps.coefficients(steps[k]) }
          taken[v][burst + turn] = places
          waiting[v] = masks.bitmask_x16(k => steps[k] == 0)
        }
      }
    }

    if @notes.size == @bursts { @notes.push([[0; 4 * burst]; lanes + 1]) }
    edit notes = @notes[@bursts]
    var singles: u64 = 0
    for v in 0..vectors {
      by_lane = transposed(taken[v])
      for lane in 0..16 {
        var halves = [i16(0); 32]
        for k in 0..16 {
          (halves[2 * k], halves[2 * k + 1]) =
            (i16.wrap(by_lane[lane][k]), i16.wrap(by_lane[lane][k] >> 16))
        }

        notes[16 * v + lane] = halves
      }

      has_room = masks.bitmask_x16(k => state[v].position[k] < last)
      singles |= u64(waiting[v] & has_room) << (16 * v)
    }

    if singles != 0 { state = @read_singles(state, singles, coded) }

    is_behind = false
    edit marks = @marks[@bursts]
    for v in 0..vectors {
      for k in 0..16 {
        marks.at[16 * v + k] = state[v].at[k]
        marks.tile_position[16 * v + k] = state[v].tile_position[k]
      }

      is_behind |= masks.bitmask_x16(k => state[v].position[k] < goals[v][k]) != 0
    }

    @bursts += 1
  }
}

// Returns the 57 bits or more that follow each position, which is enough for four steps.
inline fn next_bits(coded: [u8], positions: Lanes) -> (Lanes, Lanes) {
  var words = [u64(0); 16], high = [u32(0); 16], low = [u32(0); 16]
  for k in 0..16 {
    words[k] = coded.load_be64(positions[k] >> 3) <<% Int(positions[k] & 7)
  }

  for k in 0..16 {
    (high[k], low[k]) = (u32(words[k] >> 32), u32.wrap(words[k]))
  }

  (high, low)
}

// Returns the step that each lane took, and the places of its two coefficients.
inline fn Vector.step(
  edit self,
  table: [Step],
  tables: Lanes,
  tile_size: u32,
  last: u32,
  edit high: Lanes,
  edit low: Lanes,
) -> (Lanes, Lanes) {
  require table.size == 8 << step_bits

  var keys = [u32(0); 16], steps = [u32(0); 16], places = [u32(0); 16]
  for k in 0..16 {
    own = (tables[(@at_in_tile[k] >> 6) & 15] & 3) << (step_bits + 1)
    key = own | (high[k] >> (32 - step_bits))
    keys[k] = if (@at[k] & 63) == 0 { key } else { key | (1 << step_bits) }
  }

  for k in 0..16 { steps[k] = table[keys[k]] }
  for k in 0..16 {
    room = block_size - (@at[k] & 63)
    fits = (steps[k] != 0) & (jpeg_steps.second_at(steps[k]) < room) & (@position[k] < last)
    passed = if fits { min(jpeg_steps.reach(steps[k]), room) } else { 0 }
    steps[k] = if fits { steps[k] } else { 0 }
    first = u16.wrap(@at[k] + jpeg_steps.first_at(steps[k]))
    places[k] = u32(first) | ((@at[k] + jpeg_steps.second_at(steps[k])) <<% 16)

    length = jpeg_steps.length(steps[k])
    high[k] = (high[k] <<% Int(length)) | ((low[k] >> 16) >> Int(16 - length))
    low[k] = low[k] <<% Int(length)
    @pass(k, length, passed, tile_size)
  }

  (steps, places)
}

inline fn Vector.pass(edit self, lane: Size, bits: u32, coefficients: u32, tile_size: u32) {
  @position[lane] += bits
  @at[lane] += coefficients
  in_tile = @at_in_tile[lane] + coefficients
  @at_in_tile[lane] = if in_tile == tile_size { 0 } else { in_tile }
  @tile_position[lane] = if in_tile == tile_size { @position[lane] } else { @tile_position[lane] }
}

// Reads one symbol in each of these lanes, in place of its last step. What makes no sense ends its
// block.
simd fn Guesses.read_singles(
  edit self,
  start: [Vector; vectors],
  waiting: u64,
  coded: [u8],
) -> [Vector; vectors] {
  simd512.enable()

  var state = start, rest = waiting
  while rest != 0 {
    lane = masks.first_set_bit(rest)
    rest = masks.clear_first_set_bit(rest)
    edit own = state[lane / 16]
    (position, at) = (own.position[lane % 16], Int(own.at[lane % 16]))
    next = coded.load_be64(position >> 3) <<% Int(position & 7)
    room = block_size - at % block_size
    found = @codes[@tile[own.at_in_tile[lane % 16] >> 6]].symbol_at(room == block_size, next)

    var passed = room
    if found is some(symbol) and symbol.ends_block() and room < block_size {
      // The rest are zeros.
    } else if found is some(symbol) and symbol.zeros < room {
      passed = symbol.zeros + 1
      edit notes = @notes[@bursts][lane]
      (notes[2 * burst - 2], notes[4 * burst - 2]) =
        (symbol.number, i16((at + symbol.zeros) % ring_size))
    } else {
      @faults[lane].push(at)
    }

    own.pass(lane % 16, u32(found?.length else 1), u32(passed), u32(@tile.size * block_size))
  }

  state
}

inline fn transposed(rows: [Lanes; 16]) -> [Lanes; 16] {
  swap_bit(swap_bit(swap_bit(swap_bit(rows, 1), 2), 4), 8)
}

inline fn swap_bit(rows: [Lanes; 16], bit: Int) -> [Lanes; 16] {
  var swapped = [[u32(0); 16]; 16]
  for i in 0..16 {
    for k in 0..16 {
      swapped[i][k] = if (i & bit) == (k & bit) { rows[i][k] } else { rows[i ^ bit][k ^ bit] }
    }
  }

  swapped
}

// Whether a lane has a whole tile that ends beyond this position.
pub fn Guesses.goes_past(self, lane: Size, position: Size) -> Bool {
  @marks[@bursts - 1].tile_position[lane] > position
}

// A lane's blocks from `first` up to `last`, and the position after them. The first is in
// the burst of this number, or the next.
pub data Run { burst: Size, first: Size, last: Size, end: Size }

// Returns a lane's whole tiles from this position on, if it started one there. It stops at a fault,
// after this many tiles, or before the position `limit` is passed.
pub fn Guesses.run_from(self, lane: Size, position: Size, tiles: Size, limit: Size) -> Run? {
  (all, tile_size) = (@marks[..@bursts], @tile.size * block_size)
  number = all.partition_point(marks => marks.tile_position[lane] < position)
  start = try all.get(number)
  if start.tile_position[lane] != position { return none }

  first = Int(start.at[lane]).round_down(tile_size)
  fault = @faults[lane].first_where(at => at >= first) else Int.max_value()
  most = min(first + tiles * tile_size, fault.round_down(tile_size))
  end = try all.get(
    all.partition_point(marks => {
      marks.at[lane] < most + tile_size and marks.tile_position[lane] <= limit
    }) - 1
  )

  last = Int(end.at[lane]).round_down(tile_size)
  if last <= first { return none }
  Run {
    burst: number,
    first: first / block_size,
    last: last / block_size,
    end: end.tile_position[lane],
  }
}

// Puts a lane's blocks from `first` up to `last` in the ring. The first coefficient of each is its
// difference from the one before. It starts at the burst `from`, and returns where to start next.
pub simd fn Guesses.unpack(
  self,
  lane: Size,
  from: Size,
  first: Size,
  last: Size,
  edit ring: Ring,
) -> Size {
  require lane < lanes, last - first <= unpacked_blocks

  simd512.enable()
  for block in first..last {
    ring.chunk(block.floor_mod(ring_blocks), block_size).copy_from([0; block_size])
  }

  all = @notes[..@bursts]
  for number in from..all.size {
    if all.get(number + 24) is some(later) { later.prefetch(lane) }
    notes = all[number][lane][..]
    for step in 0..burst {
      for k in [2 * step + 1, 2 * step] {
        ring[u16.wrap(notes[2 * burst + k]) % ring_size] = notes[k]
      }
    }

    beyond = (Int(notes[4 * burst - 1]) - last * block_size) & (ring_size - 1)
    if beyond < burst * block_size { return number }
  }

  all.size
}
