// Turns blended rows back into a picture's.
//
// Blending keeps each shot's local contrast, so a window can come out brighter than white, and a
// corner darker than black. Cutting those off would blank the view again, so they're eased in.
import parallel
import cpu/simd512
import ./layers { Colors, Layer }
import ./ratios
import ./resample { SumOf8, fraction_bits, white }
import ./tally

const middle = white / 2

// One sample in this many may be cut off at each end, so that a glint doesn't dull the picture.
const outliers = 500

// The counts here have an entry for each i16.
const lowest = -32_768
const levels = 1 << 16

// How far the darkest and the brightest samples are from middle gray, if they're beyond black or
// white. Those are brought in to black and white.
type Reach = u32 where middle <= it <= middle - lowest
pub data Tone { below: Reach, above: Reach }

// Goes by 500 rows or so of the blend, given its finest detail and its rebuilt half.
pub fn Tone.new(detail: Layer, half: Layer) -> Tone {
  step = tally.row_step(detail.size)
  rows = detail.size.ceil_div(step)
  counts = parallel.fold(
    rows,
    rows.ceil_div(125),
    List.filled(levels, 0),
    (edit own, i) => {
      var row = copy detail[i * step], sums = List<SumOf8>()
      layers.add_doubled(edit row, i * step, half, edit sums)
      count(row, edit own)
    },
    (edit own, take more) => {
      for at, added in more { own[at] += added }
    },
  )

  allowed = counts.sum() / outliers
  darkest = lowest + first_beyond(counts, allowed)
  brightest = lowest + levels - 1 - first_beyond(counts.reversed(), allowed)
  Tone { below: u32(max(middle - darkest, middle)), above: u32(max(brightest - middle, middle)) }
}

fn count(row: Colors, edit counts: [Int]) {
  require counts.size == levels, row[1].size == row[0].size, row[2].size == row[0].size

  for x in 0..row[0].size {
    for c in 0..3 { counts[Int(row[c][x]) - lowest] += 1 }
  }
}

// Returns the position at which the running total first exceeds `allowed`.
fn first_beyond(counts: [Int], allowed: Int) -> Int {
  var seen = 0
  for at, more in counts {
    seen += more
    if seen > allowed { return at }
  }

  panic("fewer samples are allowed than were counted")
}

// Moves a pixel's three colors together, as far as its brightest has to come down and its darkest
// has to come up. Easing each by itself would turn a blue sky gray.
pub simd fn Tone.apply(self, row: Colors, edit out: [u8]) {
  require row[1].size == row[0].size, row[2].size == row[0].size, out.size == 3 * row[0].size

  simd512.enable()
  match (@below > middle, @above > middle) {
    (false, false) => @shift(row, edit out, false, false)
    (false, true) => @shift(row, edit out, false, true)
    else => @shift(row, edit out, true, true)
  }
}

inline fn Tone.shift(self, row: Colors, edit out: [u8], lifts: Bool, lowers: Bool) {
  (width, red, green, blue) = (row[0].size, row[0][..], row[1][..], row[2][..])
  for x in 0..width {
    (r, g, b) = (red[x], green[x], blue[x])
    up = if lifts {
      pull(u16(middle - i32(min(min(r, g), min(b, middle)))), @below)
    } else {
      0
    }

    down = if lowers {
      pull(u16(i32(max(max(r, g), max(b, middle))) - middle), @above)
    } else {
      0
    }

    (out[x], out[width + x], out[2 * width + x]) =
      (to_byte(r, up - down), to_byte(g, up - down), to_byte(b, up - down))
  }
}

// Returns how far a sample is drawn toward middle gray. It follows a curve that starts with a
// slope of 1, and takes `reach` to `middle`.
inline fn pull(distance: u16, reach: Reach) -> i32 {
  part = middle * reach
  i32(distance) - ratios.part_of(distance, part, part + u32(distance) * (reach - middle))
}

inline fn to_byte(sample: i16, moved: i32) -> u8 {
  u8(((i32(sample) + moved + (1 << fraction_bits) / 2) >> fraction_bits).clamp(0, 255))
}
