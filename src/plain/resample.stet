// Halves and doubles planes, with the binomial blur 1 4 6 4 1 in each direction.
//
// Sample i of a half-size plane lies on sample 2i of the full one, and a plane's edge is repeated
// beyond it. Each result is rounded once, so it's never outside the range of its inputs.
import /src/plane { Plane, Side }

// Sums of samples whose factors add up to 16 and to 8. Their ranges keep guards out of the loops.
type SumOf16 = i32 where -32_768 * 16 <= it <= 32_767 * 16
type SumOf8 = i32 where -32_768 * 8 <= it <= 32_767 * 8

pub fn half_side(side: Side) -> Side { (side + 1) / 2 }

pub fn is_within(own: Plane<i16>, low: Int, high: Int) -> Bool {
  own.rows.all(row => is_row_within(row, low, high))
}

fn is_row_within(row: [i16], low: Int, high: Int) -> Bool {
  row.all(sample => low <= sample <= high)
}

// Blurs a plane, and keeps every second row and column.
pub fn halve(fine: Plane<i16>) -> Plane<i16> {
  claim never panics
  claim result.width == half_side(fine.width) and result.height == half_side(fine.height)
  claim every low: Int, high: Int {
    if is_within(fine, low, high) { is_within(result, low, high) }
  }

  plane.from_rows(half_side(fine.width), half_side(fine.height), y => {
    [a, b, c, d, e] = rows_under(y, fine.height)
    halve_rows(fine.rows[a], fine.rows[b], fine.rows[c], fine.rows[d], fine.rows[e])
  })
}

// Returns the five rows of a plane that make row y of its half.
pub fn rows_under(y: Int, height: Side) -> [Int; 5] {
  last = height - 1
  [max(2 * y - 2, 0), max(2 * y - 1, 0), 2 * y, min(2 * y + 1, last), min(2 * y + 2, last)]
}

// Blurs five rows into one of half their width.
pub simd fn halve_rows(a: [i16], b: [i16], c: [i16], d: [i16], e: [i16]) -> List<i16> {
  require c.size >= 1, a.size == c.size, b.size == c.size, d.size == c.size, e.size == c.size
  claim result.size == (c.size + 1) / 2
  claim every low: Int, high: Int {
    if is_row_within(a, low, high)
        and is_row_within(b, low, high)
        and is_row_within(c, low, high)
        and is_row_within(d, low, high)
        and is_row_within(e, low, high) {
      is_row_within(result, low, high)
    }
  }

  // The sums have two more columns on each side, so that the second loop has no edge cases.
  width = c.size
  var sums = List<SumOf16>.filled(width + 4, 0)
  for x in 0..width {
    sums[x + 2] = i32(a[x]) + 4 * i32(b[x]) + 6 * i32(c[x]) + 4 * i32(d[x]) + i32(e[x])
  }

  for pad in 0..2 {
    sums[pad] = sums[2]
    sums[width + 2 + pad] = sums[width + 1]
  }

  var half = List.filled((width + 1) / 2, i16(0))
  for x in 0..half.size {
    at = 2 * x
    sum: i32 = sums[at] + 4 * sums[at + 1] + 6 * sums[at + 2] + 4 * sums[at + 3] + sums[at + 4]
    half[x] = i16((sum + 128) >> 8)
  }

  half
}

// Returns row y of a plane that's been enlarged to twice its size, and cut to this width.
pub fn doubled_row(coarse: Plane<i16>, y: Int, width: Side) -> List<i16> {
  require half_side(width) == coarse.width, 0 <= y < 2 * coarse.height
  claim never panics
  claim terminates
  claim result.size == width
  claim every low: Int, high: Int {
    if is_within(coarse, low, high) { is_row_within(result, low, high) }
  }

  // An even row lies on a coarse one, and takes 1 6 1 of it and its neighbors. An odd row lies
  // between two, and takes 4 4, which is 1 6 1 with the middle split as 3 and 3.
  near = y / 2
  below = min(near + 1, coarse.height - 1)
  (above, middle) = if y % 2 == 0 { (max(near - 1, 0), near) } else { (near, below) }
  var row =
    double_rows(coarse.rows[above], coarse.rows[near], coarse.rows[middle], coarse.rows[below])
  row.truncate(width)
  row
}

// Mixes four rows as 1 3 3 1, into one of twice their width.
simd fn double_rows(a: [i16], b: [i16], c: [i16], d: [i16]) -> List<i16> {
  require a.size >= 1, b.size == a.size, c.size == a.size, d.size == a.size
  claim result.size == 2 * a.size
  claim every low: Int, high: Int {
    if is_row_within(a, low, high)
        and is_row_within(b, low, high)
        and is_row_within(c, low, high)
        and is_row_within(d, low, high) {
      is_row_within(result, low, high)
    }
  }

  width = a.size
  var sums = List<SumOf8>.filled(width + 2, 0)
  for x in 0..width {
    sums[x + 1] = i32(a[x]) + 3 * i32(b[x]) + 3 * i32(c[x]) + i32(d[x])
  }

  sums[0] = sums[1]
  sums[width + 1] = sums[width]

  var doubled = List.filled(2 * width, i16(0))
  for x in 0..width {
    doubled[2 * x] = i16((sums[x] + 6 * sums[x + 1] + sums[x + 2] + 32) >> 6)
    doubled[2 * x + 1] = i16((4 * sums[x + 1] + 4 * sums[x + 2] + 32) >> 6)
  }

  doubled
}
