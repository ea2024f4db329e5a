// Compares shots by the range of levels in each small patch. Single pixels differ along every
// window frame, because of JPEG's ripples and imperfect alignment.
import masks
import cpu/simd512
import ./plane { Side }
import ./response { Range, Response, usual_tolerance }
import ./shot { Shot, group }
import ./tables { Table }

pub const patch_side = 4

// The range of each color in a patch.
pub type Patch = [Range; 3]

// The ranges of one color in a group of patches, which is `span` pixels wide.
data Ranges { lows: [u8; group] = [0; group], highs: [u8; group] = [0; group] }
const span = group * patch_side

// This many pixels of each row are read at a time.
const piece = 6 * span

// For each level in one shot, the range that it could have in another.
data Bounds { lows: Table, highs: Table }

// `bounds[k][channel]` goes from shot k to the next, and back. Those two have the most that's
// visible in both.
pub type Screen { bounds: List<List<(Bounds, Bounds)>> }

pub fn Screen.new(responses: [List<Response>], tolerance: Int = usual_tolerance) -> Screen {
  Screen {
    bounds: responses.map(colors => colors.map(color => {
      limits = color.limits(tolerance)
      (bounds_of(limits.forward), bounds_of(limits.backward))
    })),
  }
}

fn bounds_of(ranges: [Range]) -> Bounds {
  Bounds {
    lows: tables.of(level => ranges[level].low),
    highs: tables.of(level => ranges[level].high),
  }
}

// `ranges[k]` has the latest row of shot k's patches, and `lights[k]` adds up all that was read.
pub type Scanner {
  pub readonly lights: List<Int>,
  ranges: List<List<[Ranges; 3]>>,
  pixels: [[[u8; piece]; patch_side]; 3] = [[[0; piece]; patch_side]; 3],
}

pub fn Scanner.new(width: Side, shots: Size) -> Scanner {
  Scanner {
    lights: List.filled(shots, 0),
    ranges: List.filled(shots, List.filled(width.ceil_div(span), [Ranges {}; 3])),
  }
}

// Reads the row of patches from `top` down, and returns those that a still room couldn't have.
pub simd fn Scanner.find_misfits(
  edit self,
  shots: [Shot],
  screen: Screen,
  top: Size,
) -> List<Size> {
  simd512.enable()
  for k, own in shots { @read(k, own, top) }

  var misfits = List<Size>()
  for at in 0..@ranges[0].size {
    var apart: u64 = 0
    for k, colors in screen.bounds {
      for channel, (forward, backward) in colors {
        (first, second) = (@ranges[k][at][channel], @ranges[k + 1][at][channel])
        apart |= forward.rule_out(first, second) | backward.rule_out(second, first)
      }
    }

    while apart != 0 {
      number = group * at + masks.first_set_bit(apart)
      if number * patch_side < shots[0].width { misfits.push(number) }
      apart = masks.clear_first_set_bit(apart)
    }
  }

  misfits
}

// Returns a patch of the latest row, as shot k shows it.
pub fn Scanner.patch(self, k: Size, number: Size) -> Patch {
  var patch = [Range { low: 0, high: 0 }; 3]
  for channel, ranges in @ranges[k][number / group] {
    patch[channel] = Range { low: ranges.lows[number % group], high: ranges.highs[number % group] }
  }

  patch
}

inline fn Bounds.rule_out(self, from: Ranges, to: Ranges) -> u64 {
  (lows, highs) = (tables.look_up(@lows, from.lows), tables.look_up(@highs, from.highs))
  masks.bitmask_x64(k => lows[k] > to.highs[k]) | masks.bitmask_x64(k => to.lows[k] > highs[k])
}

simd fn Scanner.read(edit self, k: Size, own: Shot, top: Size) {
  simd512.enable()

  rows = min(own.height - top, patch_side)
  for left in 0..own.width by piece {
    size = min(own.width - left, piece)
    padded = size.round_up(group)

    // A patch at an edge is filled out with its last row and column.
    for i in 0..patch_side {
      y = top + min(i, rows - 1)
      own.prefetch(min(y + patch_side, own.height - 1), left, left + size)
      own.read(
        y,
        left,
        edit @pixels[0][i][..padded],
        edit @pixels[1][i][..padded],
        edit @pixels[2][i][..padded],
      )
      for edit color in @pixels {
        for x in size..size.round_up(patch_side) { color[i][x] = color[i][size - 1] }
      }
    }

    for channel, color in @pixels {
      for row in color[..rows] { @lights[k] += light_of(row[..size]) }
      for at in 0..size.ceil_div(span) {
        find_ranges(color, at * span, edit @ranges[k][left / span + at][channel])
      }
    }
  }
}

inline fn light_of(samples: [u8]) -> Int {
  var sum = 0
  for sample in samples { sum += sample }
  sum
}

inline fn find_ranges(rows: [[u8; piece]; patch_side], left: Size, edit ranges: Ranges) {
  require left + span <= piece

  var lows = [[u8(0); group]; patch_side], highs = [[u8(0); group]; patch_side]
  for i in 0..patch_side {
    for k in 0..group {
      x = left + i * group + k
      lows[i][k] = min(min(rows[0][x], rows[1][x]), min(rows[2][x], rows[3][x]))
      highs[i][k] = max(max(rows[0][x], rows[1][x]), max(rows[2][x], rows[3][x]))
    }
  }

  ranges.lows = best_of_fours(lows, (a, b) => min(a, b))
  ranges.highs = best_of_fours(highs, (a, b) => max(a, b))
}

inline fn best_of_fours(levels: [[u8; group]; 4], best: fn(u8, u8) -> u8) -> [u8; group] {
  best_of_twos(
    best_of_twos(levels[0], levels[1], best),
    best_of_twos(levels[2], levels[3], best),
    best,
  )
}

inline fn best_of_twos(
  left: [u8; group],
  right: [u8; group],
  best: fn(u8, u8) -> u8,
) -> [u8; group] {
  var evens = [u8(0); group], odds = [u8(0); group]
  for k in 0..group {
    evens[k] = if 2 * k < group { left[2 * k] } else { right[2 * k - group] }
  }

  for k in 0..group {
    odds[k] = if 2 * k < group { left[2 * k + 1] } else { right[2 * k + 1 - group] }
  }

  for k in 0..group { evens[k] = best(evens[k], odds[k]) }
  evens
}
