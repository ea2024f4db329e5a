// Turns blended rows back into a picture's.
//
// Blending keeps each shot's local contrast, so a window can come out brighter than white, and a
// corner darker than black. Cutting those off would blank the view again, so they're eased in.
import parallel
import cpu/simd512
import ./layers { Doubler, Layer }
import ./ratios
import ./resample { fraction_bits, white }
import ./sheet { Sheet }
import ./shot { Row }
import ./tally

const middle = white / 2

// One sample in this many may be cut off at each end, so that a glint doesn't dull the picture.
const outliers = 500

// The counts here have an entry for each i16.
const lowest = -32_768
const levels = 1 << 16

// How far the darkest and the brightest samples are from middle gray, if they're beyond black or
// white. Those are brought in to black and white.
type Reach = u32 where middle <= it <= middle - lowest
pub data Tone { below: Reach, above: Reach }

// Goes by 500 rows or so of the blend, given its finest detail and its rebuilt half.
pub fn Tone.new(detail: Layer, half: Layer) -> Tone {
  Sheet { width, height, .. } = detail[0]
  step = tally.row_step(height)
  parts = parallel.filled_by(height.ceil_div(125 * step), part => {
    var doubler = Doubler(width), own = List.filled(levels, 0)
    for y in 125 * step * part..min(125 * step * (part + 1), height) by step {
      for c, color in detail { doubler.add(color, y, half, c) }
      count(doubler.rows[0][..width], doubler.rows[1][..width], doubler.rows[2][..width], edit own)
    }

    own
  })

  Tone.from_counts(List.filled_by(levels, at => parts.sum(own => own[at])))
}

fn Tone.from_counts(counts: [Int]) -> Tone {
  allowed = counts.sum() / outliers
  darkest = lowest + first_beyond(counts, allowed)
  brightest = lowest + levels - 1 - first_beyond(counts.reversed(), allowed)
  Tone { below: u32(max(middle - darkest, middle)), above: u32(max(brightest - middle, middle)) }
}

fn count(red: [i16], green: [i16], blue: [i16], edit counts: [Int]) {
  require counts.size == levels, green.size == red.size, blue.size == red.size

  for x in 0..red.size {
    for sample in [red[x], green[x], blue[x]] { counts[Int(sample) - lowest] += 1 }
  }
}

// Returns the position at which the running total first exceeds `allowed`.
fn first_beyond(counts: [Int], allowed: Int) -> Int {
  var seen = 0
  for at, more in counts {
    seen += more
    if seen > allowed { return at }
  }

  panic("fewer samples are allowed than were counted")
}

// Moves a pixel's three colors together, as far as its brightest has to come down and its darkest
// has to come up. Easing each by itself would turn a blue sky gray.
pub simd fn Tone.apply(self, rows: [List<i16>], edit out: Row) {
  simd512.enable()
  match (@below > middle, @above > middle) {
    (false, false) => @shift(rows, edit out, false, false)
    (false, true) => @shift(rows, edit out, false, true)
    else => @shift(rows, edit out, true, true)
  }
}

inline fn Tone.shift(self, rows: [List<i16>], edit out: Row, lifts: Bool, lowers: Bool) {
  for left in 0..rows[0].size by 32 {
    var colors: [[Wide; 32]; 3] = [[0; 32]; 3], moves: [Move; 32] = [0; 32]
    for c in 0..3 {
      row = rows[c][left..left + 32]
      for k in 0..32 { colors[c][k] = row[k] }
    }

    for k in 0..32 {
      (r, g, b) = (colors[0][k], colors[1][k], colors[2][k])
      up = if lifts { pull(u32(middle - min(min(r, g), min(b, middle))), @below) } else { 0 }
      down = if lowers { pull(u32(max(max(r, g), max(b, middle)) - middle), @above) } else { 0 }
      moves[k] = up - down
    }

    for c in 0..3 {
      edit bytes = out.colors[c][left..left + 32]
      for k in 0..32 { bytes[k] = to_byte(colors[c][k], moves[k]) }
    }
  }
}

type Wide = i32 where lowest <= it < lowest + levels
type Move = i32 where -levels <= it <= levels

// Returns how far a sample is drawn toward middle gray. It follows a curve that starts with a
// slope of 1, and takes `reach` to `middle`.
inline fn pull(distance: ratios.Amount, reach: Reach) -> i32 {
  part = middle * reach
  i32(distance - ratios.part_of(distance, part, part + distance * (reach - middle)))
}

inline fn to_byte(sample: Wide, moved: i32) -> u8 {
  u8(((sample + moved + (1 << fraction_bits) / 2) >> fraction_bits).clamp(0, 255))
}
