// Halves and doubles rows, with the binomial blur 1 4 6 4 1 in each direction.
//
// Sample i of a half-size layer lies on sample 2i of the full one, and a layer's edge is repeated
// beyond it. Each result is rounded once, so it's never outside the range of its inputs.
import cpu/simd512
import ./plane { Side }
import ./pyramid { at_or_edge, doubled_in, halved_in }
import ./score { Score }
import ./weights { Weight }

// Layers hold brightness in eighths, so that their roundings don't add up to a visible step.
pub const fraction_bits = 3
pub const white = 255 << fraction_bits
pub type Level = i16 where 0 <= it <= white

// A row of levels or sums has this many spare ones at each end, which keeps its vectors aligned.
pub const spare = 32

// Sums of samples whose factors add up to 16 and to 8. Their ranges keep guards out of the loops.
pub type LevelSum = i16 where 0 <= it <= 16 * white
pub type SumOf8 = i32 where -32_768 * 8 <= it <= 32_767 * 8

pub fn half_side(side: Side) -> Side { (side + 1) / 2 }

// Returns the five rows of a layer that make row y of its half.
pub fn rows_under(y: Int, height: Side) -> [Int; 5] {
  last = height - 1
  [max(2 * y - 2, 0), max(2 * y - 1, 0), 2 * y, min(2 * y + 1, last), min(2 * y + 2, last)]
}

// A row of levels without its spare ones.
pub spec fn own_part(row: [Level], width: Int) -> [Int] {
  if 0 <= width <= row.size - spare { row[spare..spare + width] } else { [] }
}

// Whether a row's first and last levels are repeated beside it.
pub spec fn has_edges(row: [Level], width: Int) -> Bool {
  1 <= width < row.size - spare
    and row[spare - 1] == row[spare]
    and row[spare + width] == row[spare + width - 1]
}

// These three blur five rows into one of half their size. The rows may go on past the layer's
// `width`, and the sums are scratch space.
pub simd fn halve_bytes(rows: [[u8]; 5], width: Side, edit sums: [LevelSum], edit half: [Level]) {
  require rows[0].size % 64 == 0,
    width <= rows[0].size,
    every row in rows { row.size >= rows[0].size }
  require sums.size >= rows[0].size + 2 * spare,
    half.size >= spare + max(rows[0].size / 2, (width + 1) / 2 + 2)
  claim never panics
  claim has_edges(half, half_side(width))
  claim every x in 0..half_side(width) {
    half[spare + x] == halved_in(
      widened(rows[0], width),
      widened(rows[1], width),
      widened(rows[2], width),
      widened(rows[3], width),
      widened(rows[4], width),
      x,
    )
  }

  simd512.enable()

  size = rows[0].size
  (a, b, c, d, e) = (rows[0], rows[1][..size], rows[2][..size], rows[3][..size], rows[4][..size])
  edit own = sums[spare..spare + size]
  for x in 0..size {
    own[x] = binomial(a[x], b[x], c[x], d[x], e[x]) << fraction_bits
  }

  blur_across(edit sums[..size + 2 * spare], width, edit half)
}

// The levels that a row of a shot stands for.
pub spec fn widened(row: [u8], width: Int) -> [Int] {
  row[..max(0, min(width, row.size))].map(byte => 8 * Int(byte))
}

pub simd fn halve_levels(
  rows: [[Level]; 5],
  width: Side,
  edit sums: [LevelSum],
  edit half: [Level],
) {
  require rows[0].size % 64 == 0,
    width <= rows[0].size - 2 * spare,
    every row in rows { row.size >= rows[0].size }
  require sums.size >= rows[0].size, half.size >= max(rows[0].size / 2, spare + (width + 1) / 2 + 2)
  claim never panics
  claim has_edges(half, half_side(width))
  claim every x in 0..half_side(width) {
    half[spare + x] == halved_in(
      own_part(rows[0], width),
      own_part(rows[1], width),
      own_part(rows[2], width),
      own_part(rows[3], width),
      own_part(rows[4], width),
      x,
    )
  }

  simd512.enable()

  size = rows[0].size
  (a, b, c, d, e) = (rows[0], rows[1][..size], rows[2][..size], rows[3][..size], rows[4][..size])
  edit own = sums[..size]
  for x in spare..size - spare { own[x] = binomial(a[x], b[x], c[x], d[x], e[x]) }
  blur_across(edit own, width, edit half)
}

// A whole sum wouldn't fit 16 bits, so it's kept as what counts once and what counts four times.
pub simd fn halve_weights(
  rows: [[Weight]; 5],
  width: Side,
  edit ones: [LevelSum],
  edit fours: [LevelSum],
  edit half: [Score],
) {
  require ones.size == rows[0].size + 2 * spare, fours.size == ones.size

  simd512.enable()
  size = rows[0].size
  (a, b, c, d, e) = (rows[0], rows[1][..size], rows[2][..size], rows[3][..size], rows[4][..size])
  for x in 0..size {
    (ones[spare + x], fours[spare + x]) = (a[x] + 2 * c[x] + e[x], b[x] + c[x] + d[x])
  }

  repeat_edges(edit ones, width)
  repeat_edges(edit fours, width)
  for left in 0..size / 2 by 32 {
    edit own = half[left..left + 32]
    for part in 0..2 {
      (once, four_times) = (blur_16(ones, left + 16 * part), blur_16(fours, left + 16 * part))
      for k in 0..16 {
        own[16 * part + k] = u32((once[k] + 4 * four_times[k] + 128) >> 8)
      }
    }
  }
}

inline fn binomial(a: i16, b: i16, c: i16, d: i16, e: i16) -> i16 { a + e + 4 * (b + d) + 6 * c }

inline fn blur_across(edit sums: [LevelSum], width: Side, edit half: [Level]) {
  require sums.size % 64 == 0,
    width <= sums.size - 2 * spare,
    half.size >= max(sums.size / 2, spare + (width + 1) / 2 + 2)
  claim never panics
  claim has_edges(half, half_side(width))
  claim every x in 0..half_side(width) {
    half[spare + x] == (blur_at((old sums)[spare..spare + width], 2 * x) + 128) / 256
  }

  repeat_edges(edit sums, width)
  for left in 0..sums.size / 2 - spare by 32 {
    invariant every x in 0..left {
      half[spare + x] == (blur_at(sums, spare + 2 * x) + 128) / 256
    }

    (first, second) = (blur_16(sums, left), blur_16(sums, left + 16))
    edit own = half[spare + left..spare + left + 32]
    for k in 0..32 {
      blur = if k < 16 { first[k] } else { second[k - 16] }
      own[k] = i16((blur + 128) >> 8)
    }
  }

  repeat_edges(edit half, half_side(width))
}

spec fn blur_at(row: [Int], x: Int) -> Int {
  at_or_edge(row, x - 2)
    + 4 * at_or_edge(row, x - 1)
    + 6 * at_or_edge(row, x)
    + 4 * at_or_edge(row, x + 1)
    + at_or_edge(row, x + 2)
}

type Blur = i32 where 0 <= it <= 256 * white

// Returns 16 of the half's samples from `left` on, times 256. It takes the sums in pairs, as the
// processor multiplies them.
inline fn blur_16(sums: [LevelSum], left: Size) -> [Blur; 16] {
  claim every k in 0..16 { result[k] == blur_at(sums, spare + 2 * (left + k)) }

  near = sums[spare + 2 * left - 2..spare + 2 * left + 34]
  var a: [LevelSum; 32] = [0; 32], b: [LevelSum; 32] = [0; 32], c: [LevelSum; 32] = [0; 32]
  var blurs: [Blur; 16] = [0; 16]
  for k in 0..32 { (a[k], b[k], c[k]) = (near[k], near[k + 2], near[k + 4]) }
  for k in 0..16 {
    blurs[k] = (i32(a[2 * k]) + 4 * i32(a[2 * k + 1]))
      + (6 * i32(b[2 * k]) + 4 * i32(b[2 * k + 1]))
      + i32(u16(c[2 * k]))
  }

  blurs
}

pub inline fn repeat_edges<T: Plain>(edit row: [T], width: Side) {
  for beyond in 1..=2 {
    row[spare - beyond] = row[spare]
    row[spare + width - 1 + beyond] = row[spare + width - 1]
  }
}

// Returns the four samples that a layer's sample `at` stands for when it's doubled: the upper two,
// and then the lower two. One that lies on a coarse sample takes 1 6 1 of it and its neighbors, and
// one that lies between two takes 4 4.
pub inline fn doubled(above: [Level], near: [Level], below: [Level], at: Int) -> [Level; 4] {
  claim every k in 0..4 {
    result[k] == doubled_in(above, near, below, 2 * at + k % 2, k >= 2)
  }

  (left, lower_left) = column_at(above, near, below, at - 1)
  (middle, lower) = column_at(above, near, below, at)
  (right, lower_right) = column_at(above, near, below, at + 1)

  // The first is (left + 6 * middle + right + 32) >> 6, within 16 bits.
  [
    i16((((left + right) >> 1) + 3 * middle + 16) >> 5),
    i16((middle + right + 8) >> 4),
    i16((lower_left + 6 * lower + lower_right + 8) >> 4),
    i16((lower + lower_right + 2) >> 2),
  ]
}

inline fn column_at(above: [Level], near: [Level], below: [Level], at: Int) -> (u16, u16) {
  lower = u16(near[at]) + u16(below[at])
  (u16(above[at]) + 5 * u16(near[at]) + lower, lower)
}
