// Turns blended planes back into a picture.
//
// Blending keeps each shot's local contrast, so a window can come out brighter than white, and a
// corner darker than black. Cutting those off would blank the view again, so they're eased in.
import ./layers { fraction_bits }
import /src/picture { Picture }
import /src/plane { Plane }

const white = 255 << fraction_bits
const middle = white / 2

// One sample in this many may be cut off at each end, so that a glint doesn't dull the picture.
const outliers = 500

// The tables here have an entry for each i16.
const lowest = -32_768
const levels = 1 << 16

// How far a sample is moved. It's always toward middle gray.
type Shift = i32 where -levels <= it <= levels

// Leaves the brightness alone if the planes are already between black and white.
pub fn to_picture(channels: [Plane<i16>]) -> Picture {
  require channels.size == 3

  (darkest, brightest) = extremes(channels)
  shifts =
    List<Shift>.filled_by(levels, i => i32(ease(lowest + i, darkest, brightest) - (lowest + i)))
  picture.from_rows(channels[0].width, channels[0].height, y => {
    shift_row(channels[0].rows[y], channels[1].rows[y], channels[2].rows[y], shifts)
  })
}

// Moves a pixel's three colors together, as far as its brightest has to come down and its darkest
// has to come up. Easing each by itself would turn a blue sky gray.
fn shift_row(red: [i16], green: [i16], blue: [i16], shifts: [Shift]) -> List<u8> {
  require shifts.size == levels, green.size == red.size, blue.size == red.size

  width = red.size
  var moves = List<Shift>.filled(width, 0)
  for x in 0..width {
    down = min(shifts[Int(max(red[x], max(green[x], blue[x]))) - lowest], 0)
    up = max(shifts[Int(min(red[x], min(green[x], blue[x]))) - lowest], 0)
    moves[x] = down + up
  }

  concat([to_bytes(red, moves), to_bytes(green, moves), to_bytes(blue, moves)])
}

simd fn to_bytes(samples: [i16], moves: [Shift]) -> List<u8> {
  require moves.size == samples.size

  var bytes = List.filled(samples.size, u8(0))
  for x in 0..samples.size {
    moved = i32(samples[x]) + moves[x]
    bytes[x] = u8(((moved + (1 << fraction_bits) / 2) >> fraction_bits).clamp(0, 255))
  }

  bytes
}

// Returns the darkest and brightest samples apart from outliers, going by 500 rows or so.
fn extremes(channels: [Plane<i16>]) -> (Int, Int) {
  var counts = List.filled(levels, 0)
  for channel in channels {
    for y in 0..channel.height by max(channel.height / 500, 1) {
      for sample in channel.rows[y] { counts[Int(sample) - lowest] += 1 }
    }
  }

  allowed = counts.sum() / outliers
  (
    lowest + first_beyond(counts, allowed),
    lowest + levels - 1 - first_beyond(counts.reversed(), allowed),
  )
}

// Returns the position at which the running total first exceeds `allowed`.
fn first_beyond(counts: [Int], allowed: Int) -> Int {
  var seen = 0
  for at, count in counts {
    seen += count
    if seen > allowed { return at }
  }

  panic("fewer samples are allowed than were counted")
}

// Keeps middle gray where it is, and bends each half of the range just enough to fit.
fn ease(sample: Int, darkest: Int, brightest: Int) -> Int {
  if sample >= middle {
    middle + bend(sample - middle, brightest - middle)
  } else {
    middle - bend(middle - sample, middle - darkest)
  }
}

// A curve that starts with a slope of 1, and takes `farthest` to `middle`.
fn bend(distance: Int, farthest: Int) -> Int {
  if farthest <= middle { return distance }
  distance * middle * farthest / (middle * farthest + distance * (farthest - middle))
}
