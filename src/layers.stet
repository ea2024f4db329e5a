// Splits rows into a half and the detail that it lacks (a Laplacian pyramid), and rebuilds them.
import cpu/simd512
import ./plane { Side }
import ./resample { Level, SumOf8, fraction_bits, spare }
import ./weights { Sample }

// Each detail of a shot is within 255 * 8 of zero, so this many and a base always add up to an
// i16, however they were blended. It's only reached if both sides are over 65,000 pixels.
const max_details = 15

// The base is the first layer with a side this short.
const base_side = 2

// Returns how many details a picture of this size is split into.
pub fn depth_for(width: Side, height: Side) -> Size {
  var side: Side = min(width, height), depth = 0
  while side > base_side and depth < max_details {
    side = resample.half_side(side)
    depth += 1
  }

  depth
}

// These two find the detail in two rows from an even column on, given the half's row that lies on
// the first, and those above and below it.
pub simd fn split_bytes(
  fine: [[u8]; 2],
  half: [[Level]; 3],
  start: Size,
  edit upper: [Sample],
  edit lower: [Sample],
) {
  simd512.enable()
  split(
    fine[0][start..],
    fine[1][start..],
    byte => i16(byte) << fraction_bits,
    half,
    start,
    edit upper,
    edit lower,
  )
}

pub simd fn split_levels(
  fine: [[Level]; 2],
  half: [[Level]; 3],
  start: Size,
  edit upper: [Sample],
  edit lower: [Sample],
) {
  simd512.enable()
  split(
    fine[0][spare + start..],
    fine[1][spare + start..],
    level => level,
    half,
    start,
    edit upper,
    edit lower,
  )
}

inline fn split<T: Plain>(
  first: [T],
  second: [T],
  level_of: fn(T) -> Level,
  half: [[Level]; 3],
  start: Size,
  edit upper: [Sample],
  edit lower: [Sample],
) {
  require lower.size == upper.size, first.size >= upper.size, second.size >= upper.size

  (from, pairs) = (spare + start / 2 - 1, upper.size / 2)
  to = from + pairs + 2
  (above, near, below) = (half[0][from..to], half[1][from..to], half[2][from..to])
  for x in 0..pairs {
    [a, b, c, d] = resample.doubled(above, near, below, x + 1)
    (upper[2 * x], upper[2 * x + 1]) = (level_of(first[2 * x]) - a, level_of(first[2 * x + 1]) - b)
    (lower[2 * x], lower[2 * x + 1]) =
      (level_of(second[2 * x]) - c, level_of(second[2 * x + 1]) - d)
  }
}

// A blended layer's rows, each with its red, green and blue. Blending keeps each shot's contrast,
// so they may go beyond black and white.
pub type Colors = [List<i16>; 3]
pub type Layer = List<Colors>

// Adds up details and a base, which are given with the finest first.
pub fn rebuild(take layers: List<Layer>) -> Layer {
  var rebuilt = layers.pop() else []
  while layers.pop() is some(next) {
    var detail = next
    detail.parallel_chunks(16, (top, edit rows) => {
      var sums = List<SumOf8>()
      for i, edit row in rows { add_doubled(edit row, top + i, rebuilt, edit sums) }
    })

    rebuilt = detail
  }

  rebuilt
}

// Adds the next coarser layer to row y of a detail. A base has none. `sums` is scratch space.
pub fn add_doubled(edit row: Colors, y: Size, half: Layer, edit sums: List<SumOf8>) {
  if half.is_empty() { return }

  // An even row lies on a coarse one, and takes 1 6 1 of it and its neighbors. An odd row lies
  // between two, and takes 4 4, which is 1 6 1 with the middle split as 3 and 3.
  near = y / 2
  below = min(near + 1, half.size - 1)
  (above, middle) = if y % 2 == 0 { (max(near - 1, 0), near) } else { (near, below) }
  size = half[0][0].size + 2 * spare
  sums.grow_to(size, 0)
  for c, edit own in row {
    add_rows(
      half[above][c],
      half[near][c],
      half[middle][c],
      half[below][c],
      edit sums[..size],
      edit own,
    )
  }
}

// Mixes four rows as 1 3 3 1, and adds them to one of twice their width.
simd fn add_rows(a: [i16], b: [i16], c: [i16], d: [i16], edit sums: [SumOf8], edit row: [i16]) {
  require row.size >= 1, a.size == (row.size + 1) / 2, sums.size == a.size + 2 * spare
  require b.size == a.size, c.size == a.size, d.size == a.size

  simd512.enable()
  for x in 0..a.size {
    sums[spare + x] = i32(a[x]) + i32(d[x]) + 3 * (i32(b[x]) + i32(c[x]))
  }

  resample.repeat_edges(edit sums, a.size)
  for x in 0..row.size / 2 {
    row[2 * x] += on_sample(sums, spare + x)
    row[2 * x + 1] += i16((sums[spare + x] + sums[spare + x + 1] + 8) >> 4)
  }

  if row.size % 2 == 1 { row[row.size - 1] += on_sample(sums, spare + a.size - 1) }
}

inline fn on_sample(sums: [SumOf8], at: Int) -> i16 {
  i16((sums[at - 1] + 6 * sums[at] + sums[at + 1] + 32) >> 6)
}
