// JPEG's cosine transform, and its inverse on two blocks at once.
//
// Each sum is added up in order of frequency. A quicker factoring would round differently, and so
// change a level here and there.
import math { pi }
import ./jpeg_blocks { block_size, zigzag }

// What each coefficient is multiplied by, for each column of two blocks.
pub type Steps = [Pair; 8]

// A row or a column of the first block, and then the same of the second.
type Pair = [F32; 16]

// The steps are given in the order of the coefficients.
pub fn steps_of(listed: [u16]) -> Steps {
  var steps = [[F32(0); 16]; 8]
  for at, place in zigzag {
    for block in 0..2 { steps[place % 8][8 * block + place / 8] = F32(listed[at]) }
  }

  steps
}

// Where each coefficient is in a block, column by column.
const by_column = find_columns()

fn find_columns() -> [u8; block_size] {
  var places = [u8(0); block_size]
  for at, place in zigzag { places[8 * (place % 8) + place / 8] = u8(at) }
  places
}

// waves[u][x] is what a coefficient of frequency u adds to sample x. The other half mirrors it.
const waves = find_waves()

fn find_waves() -> [[F32; 4]; 8] {
  var all = [[F32(0); 4]; 8]
  for u in 0..8 {
    scale = if u == 0 { 0.125.sqrt() } else { 0.5 }
    for x in 0..4 {
      all[u][x] = F32(scale * (F64(u * (2 * x + 1)) * pi / 16.0).cos())
    }
  }

  all
}

// Two blocks, part of the way from coefficients to samples. Each of the three stages is quickest
// if it's done for several of these before the next.
pub type Blocks = [Pair; 8]

// Puts two blocks in columns, multiplied by their steps.
pub inline fn scale(left: [i16], right: [i16], steps: Steps, edit columns: Blocks) {
  require left.size == block_size, right.size == block_size

  for half in 0..2 {
    (first, second) = (four_columns(left, half), four_columns(right, half))
    for i in 0..4 {
      var both = [i16(0); 16]
      for k in 0..16 {
        both[k] = if k < 8 { first[8 * i + k] } else { second[8 * i + k - 8] }
      }

      for k in 0..16 {
        columns[4 * half + i][k] = F32(both[k]) * steps[4 * half + i][k]
      }
    }
  }
}

pub inline fn transform_across(edit blocks: Blocks) {
  rows = transposed(add_waves(blocks, none))
  for v in 0..8 {
    for k in 0..16 { blocks[v][k] = rows[v][k] }
  }
}

// Writes the samples of the two blocks side by side, in 8 rows that are `stride` apart.
pub inline fn transform_down(across: Blocks, edit out: [u8], stride: Size) {
  require 7 * stride + 16 <= out.size

  rows = add_waves(across, 128.5)
  for y in 0..8 {
    var samples = [u8(0); 16]
    for k in 0..16 { samples[k] = u8(rows[y][k].to_int_clamped(0, 255)) }
    for k in 0..16 { out[y * stride + k] = samples[k] }
  }
}

inline fn four_columns(block: [i16], half: Int) -> [i16; 32] {
  var all = [i16(0); block_size], picked = [i16(0); 32]
  for k in 0..block_size { all[k] = block[k] }
  for k in 0..32 { picked[k] = all[by_column[32 * half + k]] }
  picked
}

inline fn add_waves(amounts: [Pair; 8], start: F32?) -> [Pair; 8] {
  var sums = [[F32(0); 16]; 8]
  for x in 0..4 {
    for k in 0..16 {
      flat = amounts[0][k] * waves[0][x]
      sums[x][k] = if start is some(level) { level + flat } else { flat }
      sums[7 - x][k] = sums[x][k]
    }
  }

  for u in 1..8 {
    for x in 0..4 {
      // Taking the sign apart lets the compiler share the products.
      is_up = waves[u][x] > 0.0
      for k in 0..16 {
        part = amounts[u][k] * waves[u][x].abs()
        sums[x][k] = if is_up { sums[x][k] + part } else { sums[x][k] - part }
        sums[7 - x][k] = if is_up == (u % 2 == 0) {
          sums[7 - x][k] + part
        } else {
          sums[7 - x][k] - part
        }
      }
    }
  }

  sums
}

// Swaps each block's rows and columns, one bit of their numbers at a time.
inline fn transposed(pairs: [Pair; 8]) -> [Pair; 8] { swap_bit(swap_bit(swap_bit(pairs, 1), 2), 4) }

inline fn swap_bit(pairs: [Pair; 8], bit: Int) -> [Pair; 8] {
  var swapped = [[F32(0); 16]; 8]
  for i in 0..8 {
    for k in 0..16 {
      swapped[i][k] = if (i & bit) == (k & bit) { pairs[i][k] } else { pairs[i ^ bit][k ^ bit] }
    }
  }

  swapped
}

// One block's samples or coefficients, row by row.
pub type Square = [[F32; 8]; 8]

// These have the whole of each wave, in rows and in columns.
const wave_rows = square_of((u, x) => wave_at(u, x))
const wave_columns = square_of((x, u) => wave_at(u, x))

fn wave_at(u: Int, x: Int) -> F32 {
  if x < 4 { waves[u][x] } else if u % 2 == 0 { waves[u][7 - x] } else { -waves[u][7 - x] }
}

fn square_of(entry: fn(Int, Int) -> F32) -> Square {
  var square = [[F32(0); 8]; 8]
  for row in 0..8 {
    for column in 0..8 { square[row][column] = entry(row, column) }
  }

  square
}

// Returns the coefficients of a block's samples.
pub inline fn analyze(samples: Square) -> Square {
  product(wave_rows, product(samples, wave_columns))
}

inline fn product(left: Square, right: Square) -> Square {
  var sums = [[F32(0); 8]; 8]
  for row in 0..8 {
    for i in 0..8 {
      for k in 0..8 { sums[row][k] += left[row][i] * right[i][k] }
    }
  }

  sums
}
