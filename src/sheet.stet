// One color of a blended layer, in strips.
//
// The two finest layers' strips take as many bytes as a shot's. The allocator then gives them the
// memory of the shots' rows that have been used. It would return that to the system if the sizes
// differed, and fresh memory is slow.
import ./layers { Doubler, max_details }
import ./plane { Side }
import ./pyramid { Image }
import ./resample { white }
import ./shot
import ./weights { Sample, is_average }

// How many layers have been added up. More might not fit in 16 bits.
pub type LayerCount = Int where 1 <= it <= max_details + 1

pub type RowCount = Int where 0 <= it < 1 << 31

// Each row has room for `stride` samples, which is a whole number of groups.
pub type Sheet {
  pub readonly width: Side,
  pub readonly height: RowCount,
  pub readonly stride: Side,
  pub readonly strip_height: Side,
  pub readonly layers: LayerCount = 1,
  strips: List<List<i16>>,
}
  claim @width <= @stride and @stride % shot.group == 0
  claim @strips.size == @height.ceil_div(@strip_height)
  claim every strip in @strips {
    strip.size == @strip_height * @stride and is_sum_of(strip, @layers)
  }

// Whether these samples are small enough to be sums of this many layers'.
pub spec fn is_sum_of(samples: [i16], layers: Int) -> Bool {
  every sample in samples { -white * layers <= sample <= white * layers }
}

// Returns this many rows of zeros, of a picture that has been halved `level` times.
pub fn Sheet.new(full_width: Side, level: Size, height: RowCount) -> Sheet {
  claim result.width == pyramid.shrunk(full_width, level)
    and result.height == height
    and result.layers == 1

  proof pyramid.shrunk_by_shift(full_width, level)
  stride = shot.stride_for(full_width).ceil_div(1 << level).round_up(shot.group)
  strip_height = if level == 1 { shot.strip_height } else { shot.strip_height / 2 }
  strips =
    List.filled_by(height.ceil_div(strip_height), _ => List.filled(strip_height * stride, i16(0)))
  Sheet { width: full_width.ceil_div(1 << level), height, stride, strip_height, strips }
}

pub spec fn Sheet.at(self, x: Int, y: Int) -> Int {
  @strips.get(y / @strip_height)?.get(y % @strip_height * @stride + x) else 0
}

pub spec fn Sheet.shows(self, image: Image) -> Bool {
  @width == image.width and @height == image.height and every y in 0..@height {
    every x in 0..@width { @at(x, y) == image.rows[y][x] }
  }
}

pub spec fn Sheet.is_layer_of(self, image: Image, is_base: Bool) -> Bool {
  @width == image.width and @height == image.height and every y in 0..@height {
    every x in 0..@width { @at(x, y) == image.layer_at(is_base, x, y) }
  }
}

// Whether only the rows from `top` up to `bottom` have changed, from column `left` on.
pub spec fn Sheet.differs_only_in(self, before: Sheet, left: Int, top: Int, bottom: Int) -> Bool {
  @width == before.width and @height == before.height and every y in 0..@height {
    every x in 0..@width {
      (x >= left and top <= y < bottom) or @at(x, y) == before.at(x, y)
    }
  }
}

pub inline fn Sheet.row(self, y: Size) -> [i16] {
  require y < @height
  claim never panics
  claim result.size == @stride and is_sum_of(result, @layers)
  claim every x in 0..@stride { result[x] == @at(x, y) }

  @strips[y / @strip_height].chunk(y % @strip_height, @stride)
}

// Mixes the shots' samples into the columns of row y from `left` on. Their weights are from
// `start`.
pub fn Sheet.mix(
  edit self,
  y: Size,
  left: Size,
  parts: weights.Row,
  start: Size,
  samples: [List<Sample>],
) {
  require y < @height, samples.size == parts.by_shot.size, left + samples[0].size <= @stride
  claim @differs_only_in(old self, left, y, y + 1)
  claim every x in 0..samples[0].size {
    is_average(@at(left + x, y), samples.map(own => Int(own.get(x) else 0)))
  }

  edit row = @strips[y / @strip_height].chunk(y % @strip_height, @stride)
  parts.mix(start, 0, samples, edit row[left..left + samples[0].size])
}

pub spec fn Sheet.is_joined(self, above: Sheet, below: Sheet) -> Bool {
  @width == above.width and @height == above.height + below.height and every y in 0..@height {
    every x in 0..@width {
      @at(x, y) == if y < above.height { above.at(x, y) } else { below.at(x, y - above.height) }
    }
  }
}

// Adds the rows that come next.
pub fn Sheet.append(edit self, take below: Sheet) {
  require @height % @strip_height == 0
  require below.stride == @stride, below.strip_height == @strip_height, below.layers == @layers
  claim @is_joined(old self, below)

  @height += below.height
  @strips.append(below.strips)
}

// Adds the next coarser layer to this detail, once that has been doubled.
pub fn Sheet.add(edit self, coarser: Sheet) {
  require @takes(coarser)
  claim never panics
  claim @width == old @width and @height == old @height and @layers == coarser.layers + 1
  claim every half: Image {
    if coarser.shows(half) {
      every y in 0..@height {
        every x in 0..@width { @at(x, y) == (old self).at(x, y) + half.doubled_at(x, y) }
      }
    }
  }

  (width, height, stride, strip_height) = (@width, @height, @stride, @strip_height)
  @strips.parallel_each((number, edit strip) => {
    top = number * strip_height
    add_to_strip(edit strip, width, stride, top, min(strip_height, height - top), coarser)
  })

  @layers = coarser.layers + 1
}

// The strip starts with this many rows, from `top` down.
fn add_to_strip(edit strip: [i16], width: Side, stride: Side, top: Size, rows: Size, half: Sheet) {
  require width <= stride, stride % shot.group == 0, rows * stride <= strip.size
  require half.width == (width + 1) / 2, top + rows <= 2 * half.height, half.layers <= max_details
  proved require is_sum_of(strip, 1)
  claim never panics
  claim is_sum_of(strip, half.layers + 1)
  claim are_added(strip, old strip, width, stride, top, rows, half)

  var doubler = Doubler(width)
  for i in 0..rows {
    invariant doubler.width == width and is_sum_of(strip, half.layers + 1)
    invariant every at in i * stride..strip.size { strip[at] == (old strip)[at] }
    invariant are_added(strip, old strip, width, stride, top, i, half)

    doubler.add_row(strip.chunk(i, stride), top + i, half, 0)
    strip.chunk(i, stride)[..width].copy_from(doubler.rows[0][..width])
  }
}

spec fn are_added(
  sums: [i16],
  details: [i16],
  width: Int,
  stride: Int,
  top: Int,
  rows: Int,
  half: Sheet,
) -> Bool {
  every image: Image {
    if half.shows(image) {
      every i in 0..rows {
        every x in 0..width {
          (sums.get(i * stride + x) else 0)
            == (details.get(i * stride + x) else 0) + image.doubled_at(x, top + i)
        }
      }
    }
  }
}

// Whether this is a detail that goes on top of that half.
pub fn Sheet.takes(self, half: Sheet) -> Bool {
  half.width == (@width + 1) / 2
    and half.height == (@height + 1) / 2
    and @layers == 1
    and half.layers <= max_details
}
