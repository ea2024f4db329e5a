// Splits rows into a half and the detail that it lacks (a Laplacian pyramid), and rebuilds them.
import cpu/simd512
import ./plane { Side }
import ./resample { Level, SumOf8, fraction_bits, has_edges, own_part, spare }
import ./sheet { Sheet }
import ./shot { group }
import ./weights { Sample }

// Each detail of a shot is within 255 * 8 of zero, so this many and a base always add up to an
// i16, however they were blended. It's only reached if both sides are over 65,000 pixels.
const max_details = 15

// The base is the first layer with a side this short.
const base_side = 2

// Returns how many details a picture of this size is split into.
pub fn depth_for(width: Side, height: Side) -> Size {
  var side: Side = min(width, height), depth = 0
  while side > base_side and depth < max_details {
    side = resample.half_side(side)
    depth += 1
  }

  depth
}

// These two find the detail in two rows from an even column on, given the half's row that lies on
// the first, and those above and below it.
pub simd fn split_bytes(
  fine: [[u8]; 2],
  half: [[Level]; 3],
  start: Size,
  edit upper: [Sample],
  edit lower: [Sample],
) {
  require start % 2 == 0, lower.size == upper.size, upper.size % 2 == 0
  require every row in fine { row.size >= start + upper.size }
  require every row in half { row.size > spare + (start + upper.size) / 2 }
  claim never panics
  claim every width: Side {
    if every row in half { has_edges(row, width) } {
      every x in 0..min(upper.size, 2 * width - start) {
        upper[x] + doubled_from(half, width, start + x, false) == 8 * fine[0][start + x]
          and lower[x] + doubled_from(half, width, start + x, true) == 8 * fine[1][start + x]
      }
    }
  }

  simd512.enable()
  split(
    fine[0][start..],
    fine[1][start..],
    byte => i16(byte) << fraction_bits,
    half,
    start,
    edit upper,
    edit lower,
  )
}

pub simd fn split_levels(
  fine: [[Level]; 2],
  half: [[Level]; 3],
  start: Size,
  edit upper: [Sample],
  edit lower: [Sample],
) {
  require start % 2 == 0, lower.size == upper.size, upper.size % 2 == 0
  require every row in fine { row.size >= spare + start + upper.size }
  require every row in half { row.size > spare + (start + upper.size) / 2 }
  claim never panics
  claim every width: Side {
    if every row in half { has_edges(row, width) } {
      every x in 0..min(upper.size, 2 * width - start) {
        upper[x] + doubled_from(half, width, start + x, false) == fine[0][spare + start + x]
          and lower[x] + doubled_from(half, width, start + x, true) == fine[1][spare + start + x]
      }
    }
  }

  simd512.enable()
  split(
    fine[0][spare + start..],
    fine[1][spare + start..],
    level => level,
    half,
    start,
    edit upper,
    edit lower,
  )
}

spec fn doubled_from(half: [[Level]; 3], width: Int, x: Int, is_lower: Bool) -> Int {
  resample.doubled_in(
    own_part(half[0], width),
    own_part(half[1], width),
    own_part(half[2], width),
    x,
    is_lower,
  )
}

inline fn split<T: Plain>(
  first: [T],
  second: [T],
  level_of: fn(T) -> Level,
  half: [[Level]; 3],
  start: Size,
  edit upper: [Sample],
  edit lower: [Sample],
) {
  require lower.size == upper.size, first.size >= upper.size, second.size >= upper.size
  proved require start % 2 == 0, upper.size % 2 == 0
  claim every width: Side {
    if every row in half { has_edges(row, width) } {
      every x in 0..min(upper.size, 2 * width - start) {
        upper[x] + doubled_from(half, width, start + x, false) == level_of(first[x])
          and lower[x] + doubled_from(half, width, start + x, true) == level_of(second[x])
      }
    }
  }

  (from, pairs) = (spare + start / 2 - 1, upper.size / 2)
  to = from + pairs + 2
  (above, near, below) = (half[0][from..to], half[1][from..to], half[2][from..to])
  for x in 0..pairs {
    invariant every done in 0..2 * x {
      upper[done] + resample.doubled_in(above, near, below, done + 2, false)
          == level_of(first[done])
        and lower[done] + resample.doubled_in(above, near, below, done + 2, true)
          == level_of(second[done])
    }

    [a, b, c, d] = resample.doubled(above, near, below, x + 1)
    (upper[2 * x], upper[2 * x + 1]) = (level_of(first[2 * x]) - a, level_of(first[2 * x + 1]) - b)
    (lower[2 * x], lower[2 * x + 1]) =
      (level_of(second[2 * x]) - c, level_of(second[2 * x + 1]) - d)
  }
}

// A blended layer's red, green and blue. Blending keeps each shot's contrast, so they may go beyond
// black and white.
pub type Layer = List<Sheet>

// Adds up details and a base, which are given with the finest first. None make an empty layer.
pub fn rebuild(take layers: List<Layer>) -> Layer {
  var rebuilt = layers.pop() else []
  while layers.pop() is some(next) {
    var detail = next
    detail.parallel_each((c, edit own) => {
      (width, stride, strip_height) = (own.width, own.stride, own.strip_height)
      height = own.height
      own.strips.parallel_each((number, edit strip) => {
        var doubler = Doubler(width)
        for i in 0..min(strip_height, height - number * strip_height) {
          doubler.add(strip.chunk(i, stride), number * strip_height + i, rebuilt, c)
          strip.chunk(i, stride)[..width].copy_from(doubler.rows[c][..width])
        }
      })
    })

    rebuilt = detail
  }

  rebuilt
}

// Rebuilds a row of each color. They go on past the layer's width, to a whole group.
pub type Doubler { pub readonly rows: List<List<i16>>, sums: List<SumOf8> }

pub fn Doubler.new(width: Side) -> Doubler {
  size = width.round_up(group)
  Doubler {
    rows: List.filled_by(3, _ => List.filled(size, i16(0))),
    sums: List<SumOf8>.filled(size / 2 + 2 * spare, 0),
  }
}

// Adds up row y of a detail's color c and the next coarser layer. A base has none.
pub fn Doubler.add(edit self, detail: [i16], y: Size, coarser: Layer, c: Size) {
  own = detail[..@rows[c].size]
  half = coarser.get(c) else return @rows[c].copy_from(own)

  // An even row lies on a coarse one, and takes 1 6 1 of it and its neighbors. An odd row lies
  // between two, and takes 4 4, which is 1 6 1 with the middle split as 3 and 3.
  near = y / 2
  below = min(near + 1, half.height - 1)
  (above, middle) = if y % 2 == 0 { (max(near - 1, 0), near) } else { (near, below) }
  mix_rows(half.row(above), half.row(near), half.row(middle), half.row(below), own, edit @sums)
  resample.repeat_edges(edit @sums, half.width)
  add_across(@sums, own, edit @rows[c])
}

// Mixes four rows as 1 3 3 1, while the detail is fetched.
simd fn mix_rows(a: [i16], b: [i16], c: [i16], d: [i16], detail: [i16], edit sums: [SumOf8]) {
  simd512.enable()

  size = sums.size - 2 * spare
  (first, second, third, fourth) = (a[..size], b[..size], c[..size], d[..size])
  for number in 0..size / 16 {
    detail.prefetch(32 * number)
    for x in 16 * number..16 * number + 16 {
      sums[spare + x] = i32(first[x]) + i32(fourth[x]) + 3 * (i32(second[x]) + i32(third[x]))
    }
  }
}

simd fn add_across(sums: [SumOf8], detail: [i16], edit row: [i16]) {
  require detail.size == row.size, sums.size == row.size / 2 + 2 * spare

  simd512.enable()
  for number in 0..row.size / 32 {
    var doubled = [i16(0); 32]
    for k in 0..16 {
      at = spare + 16 * number + k
      doubled[2 * k] = i16((sums[at - 1] + 6 * sums[at] + sums[at + 1] + 32) >> 6)
      doubled[2 * k + 1] = i16((sums[at] + sums[at + 1] + 8) >> 4)
    }

    for k in 0..32 { row[32 * number + k] = detail[32 * number + k] + doubled[k] }
  }
}
