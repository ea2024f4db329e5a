// Turns blended planes back into a picture.
//
// Blending keeps each shot's local contrast, so a window can come out brighter than white, and a
// corner darker than black. Cutting those off would blank the view again, so they're eased in.
import ./layers { fraction_bits }
import ./picture { Picture }
import ./plane { Plane }

const white = 255 << fraction_bits
const middle = white / 2

// One sample in this many may be cut off at each end, so that a glint doesn't dull the picture.
const outliers = 500

// The tables here have an entry for each i16.
const lowest = -32_768
const levels = 1 << 16

// Leaves the brightness alone if the planes are already between black and white.
pub fn to_picture(channels: [Plane<i16>]) -> Picture {
  require channels.size == 3

  (darkest, brightest) = extremes(channels)
  curve = List.filled_by(levels, i => ease(lowest + i, darkest, brightest))
  (width, height) = (channels[0].width, channels[0].height)
  picture.from_rows(width, height, y => {
    var row = List.filled(3 * width, u8(0))
    for c, channel in channels { look_up(channel.rows[y], curve, edit row.chunk(c, width)) }
    row
  })
}

fn look_up(samples: [i16], curve: [u8], edit out: [u8]) {
  require curve.size == levels, out.size == samples.size

  for x, sample in samples { out[x] = curve[Int(sample) - lowest] }
}

// Returns the darkest and brightest samples apart from outliers, going by 500 rows or so.
fn extremes(channels: [Plane<i16>]) -> (Int, Int) {
  var counts = List.filled(levels, 0)
  for channel in channels {
    for y in 0..channel.height by max(channel.height / 500, 1) {
      for sample in channel.rows[y] { counts[Int(sample) - lowest] += 1 }
    }
  }

  allowed = counts.sum() / outliers
  (
    lowest + first_beyond(counts, allowed),
    lowest + levels - 1 - first_beyond(counts.reversed(), allowed),
  )
}

// Returns the position at which the running total first exceeds `allowed`.
fn first_beyond(counts: [Int], allowed: Int) -> Int {
  var seen = 0
  for at, count in counts {
    seen += count
    if seen > allowed { return at }
  }

  panic("fewer samples are allowed than were counted")
}

// Keeps middle gray where it is, and bends each half of the range just enough to fit.
fn ease(sample: Int, darkest: Int, brightest: Int) -> u8 {
  eased = if sample >= middle {
    middle + bend(sample - middle, brightest - middle)
  } else {
    middle - bend(middle - sample, middle - darkest)
  }

  u8(((eased + (1 << fraction_bits) / 2) >> fraction_bits).clamp(0, 255))
}

// A curve that starts with a slope of 1, and takes `farthest` to `middle`.
fn bend(distance: Int, farthest: Int) -> Int {
  if farthest <= middle { return distance }
  distance * middle * farthest / (middle * farthest + distance * (farthest - middle))
}
