// Splits rows into a half and the detail that it lacks (a Laplacian pyramid), and rebuilds them.
import cpu/simd512
import ./plane { Side }
import ./pyramid { Image, doubled_in }
import ./resample { Level, SumOf8, fraction_bits, has_edges, own_part, spare, white }
import ./sheet { Sheet, is_sum_of }
import ./shot { group }
import ./weights { Sample }

// Each detail of a shot is within 255 * 8 of zero, so this many and a base always add up to an
// i16, however they were blended. It's only reached if both sides are over 65,000 pixels.
pub const max_details = 15

// The base is the first layer with a side this short.
const base_side = 2

// Returns how many details a picture of this size is split into.
pub fn depth_for(width: Side, height: Side) -> Size {
  claim result <= max_details

  var side: Side = min(width, height), depth = 0
  while side > base_side and depth < max_details {
    side = resample.half_side(side)
    depth += 1
  }

  depth
}

// These two find the detail in two rows from an even column on, given the half's row that lies on
// the first, and those above and below it.
pub simd fn split_bytes(
  fine: [[u8]; 2],
  half: [[Level]; 3],
  start: Size,
  edit upper: [Sample],
  edit lower: [Sample],
) {
  require start % 2 == 0, lower.size == upper.size, upper.size % 2 == 0
  require min(fine[0].size, fine[1].size) >= start + upper.size
  require min(half[0].size, min(half[1].size, half[2].size)) > spare + (start + upper.size) / 2
  claim never panics
  claim every width: Side {
    if every row in half { has_edges(row, width) } {
      every x in 0..min(upper.size, 2 * width - start) {
        upper[x] + doubled_from(half, width, start + x, false) == 8 * fine[0][start + x]
          and lower[x] + doubled_from(half, width, start + x, true) == 8 * fine[1][start + x]
      }
    }
  }

  simd512.enable()
  split(
    fine[0][start..],
    fine[1][start..],
    byte => i16(byte) << fraction_bits,
    half,
    start,
    edit upper,
    edit lower,
  )
}

pub simd fn split_levels(
  fine: [[Level]; 2],
  half: [[Level]; 3],
  start: Size,
  edit upper: [Sample],
  edit lower: [Sample],
) {
  require start % 2 == 0, lower.size == upper.size, upper.size % 2 == 0
  require min(fine[0].size, fine[1].size) >= spare + start + upper.size
  require min(half[0].size, min(half[1].size, half[2].size)) > spare + (start + upper.size) / 2
  claim never panics
  claim every width: Side {
    if every row in half { has_edges(row, width) } {
      every x in 0..min(upper.size, 2 * width - start) {
        upper[x] + doubled_from(half, width, start + x, false) == fine[0][spare + start + x]
          and lower[x] + doubled_from(half, width, start + x, true) == fine[1][spare + start + x]
      }
    }
  }

  simd512.enable()
  split(
    fine[0][spare + start..],
    fine[1][spare + start..],
    level => level,
    half,
    start,
    edit upper,
    edit lower,
  )
}

spec fn doubled_from(half: [[Level]; 3], width: Int, x: Int, is_lower: Bool) -> Int {
  doubled_in(
    own_part(half[0], width),
    own_part(half[1], width),
    own_part(half[2], width),
    x,
    is_lower,
  )
}

inline fn split<T: Plain>(
  first: [T],
  second: [T],
  level_of: fn(T) -> Level,
  half: [[Level]; 3],
  start: Size,
  edit upper: [Sample],
  edit lower: [Sample],
) {
  require lower.size == upper.size, first.size >= upper.size, second.size >= upper.size
  proved require start % 2 == 0, upper.size % 2 == 0
  claim every width: Side {
    if every row in half { has_edges(row, width) } {
      every x in 0..min(upper.size, 2 * width - start) {
        upper[x] + doubled_from(half, width, start + x, false) == level_of(first[x])
          and lower[x] + doubled_from(half, width, start + x, true) == level_of(second[x])
      }
    }
  }

  (from, pairs) = (spare + start / 2 - 1, upper.size / 2)
  to = from + pairs + 2
  (above, near, below) = (half[0][from..to], half[1][from..to], half[2][from..to])
  for x in 0..pairs {
    invariant every done in 0..2 * x {
      upper[done] + doubled_in(above, near, below, done + 2, false) == level_of(first[done])
        and lower[done] + doubled_in(above, near, below, done + 2, true) == level_of(second[done])
    }

    [a, b, c, d] = resample.doubled(above, near, below, x + 1)
    (upper[2 * x], upper[2 * x + 1]) = (level_of(first[2 * x]) - a, level_of(first[2 * x + 1]) - b)
    (lower[2 * x], lower[2 * x + 1]) =
      (level_of(second[2 * x]) - c, level_of(second[2 * x + 1]) - d)
  }
}

// A blended layer's red, green and blue. Blending keeps each shot's contrast, so they may go beyond
// black and white.
pub type Layer = List<Sheet>

// Whether these are the layers of a picture's color c, from the finest detail to the base.
pub spec fn are_layers_of(layers: [Layer], c: Int, image: Image) -> Bool {
  layers.size >= 1 and every level, layer in layers {
    0 <= c < layer.size and layer[c].is_layer_of(image.shrunk(level), level == layers.size - 1)
  }
}

// Adds up details and a base, which are given with the finest first. None make an empty layer.
pub fn rebuild(take layers: List<Layer>) -> Layer {
  require layers.size <= max_details + 1, are_stacked(layers)

  // However the layers were blended, they don't overflow. A picture's own give it back exactly.
  claim never panics
  claim terminates
  claim result.size == if layers.is_empty() { 0 } else { 3 }
  claim every c in 0..3 {
    every image: Image {
      if are_layers_of(layers, c, image) { result[c].shows(image) }
    }
  }

  spec all = layers
  var rebuilt = layers.pop() else return []
  while layers.pop() is some(next) {
    invariant layers.size < all.size and layers == all[..layers.size] and rebuilt.size == 3
    invariant every c in 0..3 {
      rebuilt[c].width == all[layers.size][c].width
        and rebuilt[c].height == all[layers.size][c].height
        and rebuilt[c].layers == all.size - layers.size
    }

    invariant every c in 0..3 {
      every image: Image {
        if are_layers_of(all, c, image) { rebuilt[c].shows(image.shrunk(layers.size)) }
      }
    }

    var detail = next
    detail.parallel_each((c, edit own) => own.add(rebuilt[c]))
    prove every c in 0..3 {
      every image: Image {
        if are_layers_of(all, c, image) { detail[c].shows(image.shrunk(layers.size)) }
      }
    } by {
      prove all[layers.size][c].is_layer_of(image.shrunk(layers.size), false)
      prove rebuilt[c].shows(image.shrunk(layers.size).half())
    }

    rebuilt = detail
  }

  rebuilt
}

// Returns the finest layer, and the rest rebuilt. A `Doubler` adds those up a row at a time.
pub fn rebuild_half(take layers: List<Layer>) -> (Layer, Layer) {
  claim every c in 0..3 {
    every image: Image {
      if are_layers_of(layers, c, image) { add_up_to(result.0[c], result.1, c, image) }
    }
  }

  detail = layers.remove(0)
  prove every image: Image, level: Size {
    image.half().shrunk(level) == image.shrunk(level + 1)
  } by {
    pyramid.half_shrinks(image, level)
  }

  (detail, rebuild(layers))
}

// Whether these are an image's finest detail and its half, or just its base.
spec fn add_up_to(detail: Sheet, coarser: Layer, c: Size, image: Image) -> Bool {
  detail.is_layer_of(image, c >= coarser.size)
    and (c >= coarser.size or coarser[c].shows(image.half()))
}

// Whether each is a single layer in three colors, and half the size of the one before.
fn are_stacked(layers: [Layer]) -> Bool {
  layers.all(layer => layer.size == 3 and layer.all(own => own.layers == 1))
    and every level in 1..layers.size {
      every c in 0..3 { layers[level - 1][c].takes(layers[level][c]) }
    }
}

// Rebuilds a row of each color. They go on past the layer's width, to a whole group.
pub type Doubler {
  pub readonly width: Side,
  pub readonly rows: List<List<i16>>,
  sums: List<SumOf8>,
}
  claim @rows.size == 3 and every row in @rows { row.size == (@width + group - 1) / group * group }
  claim @sums.size == @rows[0].size / 2 + 2 * spare and are_small(@sums)

// Whether there's room to add one more layer to any average of these.
spec fn are_small(sums: [SumOf8]) -> Bool {
  every sum in sums { -8 * white * max_details <= sum <= 8 * white * max_details }
}

pub fn Doubler.new(width: Side) -> Doubler {
  size = width.round_up(group)
  Doubler {
    width,
    rows: List.filled_by(3, _ => List.filled(size, i16(0))),
    sums: List<SumOf8>.filled(size / 2 + 2 * spare, 0),
  }
}

// Adds up row y of a detail's color c and the next coarser layer. A base has none.
pub fn Doubler.add(edit self, detail: Sheet, y: Size, coarser: Layer, c: Size) {
  require c < 3, y < detail.height, detail.width == @width
  require c >= coarser.size or detail.takes(coarser[c])
  claim never panics
  claim @width == old @width
    and every other in 0..3 { other == c or @rows[other] == (old @rows)[other] }
  claim every image: Image {
    if add_up_to(detail, coarser, c, image) { @rows[c][..@width] == image.rows[y] }
  }

  half = coarser.get(c) else return @rows[c].copy_from(detail.row(y)[..@rows[c].size])
  @add_row(detail.row(y), y, half, c)
}

pub fn Doubler.add_row(edit self, detail: [i16], y: Size, half: Sheet, c: Size) {
  require c < 3, detail.size >= @rows[c].size, half.width == (@width + 1) / 2, y / 2 < half.height
  proved require is_sum_of(detail, 1), half.layers <= max_details
  claim never panics
  claim @width == old @width and is_sum_of(@rows[c][..@width], half.layers + 1)
  claim every other in 0..3 { other == c or @rows[other] == (old @rows)[other] }
  claim every image: Image {
    if half.shows(image) {
      every x in 0..@width { @rows[c][x] == detail[x] + image.doubled_at(x, y) }
    }
  }

  // An even row lies on a coarse one, and takes 1 6 1 of it and its neighbors. An odd row lies
  // between two, and takes 4 4, which is 1 6 1 with the middle split as 3 and 3.
  (own, near) = (detail[..@rows[c].size], y / 2)
  below = min(near + 1, half.height - 1)
  (above, middle) = if y % 2 == 0 { (max(near - 1, 0), near) } else { (near, below) }
  mix_rows(half.row(above), half.row(near), half.row(middle), half.row(below), own, edit @sums)
  resample.repeat_edges(edit @sums, half.width)
  prove every x in -1..=half.width {
    -8 * white * half.layers <= @sums[spare + x] <= 8 * white * half.layers
  }

  prove every image: Image {
    if half.shows(image) {
      every x in -1..=half.width {
        @sums[spare + x] == pyramid.doubled_down(
          image.row(near - 1),
          image.row(near),
          image.row(near + 1),
          x,
          y % 2 == 1,
        )
      }
    }
  }

  add_across(@sums, own, edit @rows[c])
}

// Mixes four rows as 1 3 3 1, while the detail is fetched.
simd fn mix_rows(a: [i16], b: [i16], c: [i16], d: [i16], detail: [i16], edit sums: [SumOf8]) {
  proved require sums.size % 16 == 0, sums.size >= 2 * spare
  claim every x in 0..sums.size {
    sums[x]
      == if spare <= x < sums.size - spare {
        a[x - spare] + 3 * b[x - spare] + 3 * c[x - spare] + d[x - spare]
      } else {
        (old sums)[x]
      }
  }

  simd512.enable()

  size = sums.size - 2 * spare
  (first, second, third, fourth) = (a[..size], b[..size], c[..size], d[..size])
  for number in 0..size / 16 {
    detail.prefetch(32 * number)
    for x in 16 * number..16 * number + 16 {
      sums[spare + x] = i32(first[x]) + i32(fourth[x]) + 3 * (i32(second[x]) + i32(third[x]))
    }
  }
}

simd fn add_across(sums: [SumOf8], detail: [i16], edit row: [i16]) {
  require detail.size == row.size, sums.size == row.size / 2 + 2 * spare
  proved require row.size % 32 == 0, are_small(sums), is_sum_of(detail, 1)
  claim never panics
  claim every x in 0..row.size { row[x] == detail[x] + doubled_across(sums, x) }

  simd512.enable()
  for number in 0..row.size / 32 {
    var doubled = [i16(0); 32]
    for k in 0..16 {
      invariant every x in 0..2 * k { doubled[x] == doubled_across(sums, 32 * number + x) }

      at = spare + 16 * number + k
      doubled[2 * k] = i16((sums[at - 1] + 6 * sums[at] + sums[at + 1] + 32) >> 6)
      doubled[2 * k + 1] = i16((sums[at] + sums[at + 1] + 8) >> 4)
    }

    for k in 0..32 { row[32 * number + k] = detail[32 * number + k] + doubled[k] }
  }
}

spec fn doubled_across(sums: [SumOf8], x: Int) -> Int {
  at = spare + x / 2
  (
    pyramid.between(
      sums.get(at - 1) else 0,
      sums.get(at) else 0,
      sums.get(at + 1) else 0,
      x % 2 == 1,
    ) + 32
  ).floor_div(64)
}
