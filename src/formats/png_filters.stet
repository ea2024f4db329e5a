// PNG stores each byte of a row as its difference from a guess, which a filter makes from the
// bytes to its left and above it.
import cpu/simd512
import ./reading { Problem }

const left_filter = 1
const average_filter = 3
const paeth_filter = 4

// The size of a pixel in the rows that are written.
const pixel = 3

// Writes a row as it's stored, with the filter's number first, going by that row alone.
pub fn apply_alone(row: [u8], edit stored: [u8]) {
  require stored.size == 1 + row.size, pixel <= row.size

  stored[0] = left_filter
  for i in 0..pixel { stored[1 + i] = row[i] }
  for i in pixel..row.size { stored[1 + i] = row[i] -% row[i - pixel] }
}

// The same, given the row above. An average suits grain, and Paeth's guess suits a drawing.
pub simd fn apply(row: [u8], above: [u8], edit stored: [u8]) {
  require above.size == row.size, stored.size == 1 + row.size, pixel <= row.size

  simd512.enable()
  if is_grainy(row, above) {
    stored[0] = average_filter
    for i in 0..pixel { stored[1 + i] = row[i] -% above[i] / 2 }
    for i in pixel..row.size { stored[1 + i] = row[i] -% average(row[i - pixel], above[i]) }
  } else {
    stored[0] = paeth_filter
    for i in 0..pixel { stored[1 + i] = row[i] -% above[i] }
    for i in pixel..row.size {
      stored[1 + i] = row[i] -% paeth(row[i - pixel], above[i], above[i - pixel])
    }
  }
}

// Whether most of a sample of a row's bytes differ from those above them.
fn is_grainy(row: [u8], above: [u8]) -> Bool {
  require above.size == row.size

  var lead = 0
  for i in 0..row.size by row.size / 32 + 1 { lead += 2 * Int(row[i] != above[i]) - 1 }
  lead > 0
}

inline fn average(left: u8, above: u8) -> u8 { u8((u16(left) + u16(above)) >> 1) }

// Restores a stored row in place, given the restored row above it.
pub fn undo(filter: u8, edit row: [u8], above: [u8], step: Size) {
  require above.size == row.size, step <= row.size

  match filter {
    0 => {}
    1 => for i in step..row.size { row[i] +%= row[i - step] }
    2 => for i in 0..row.size { row[i] +%= above[i] }
    3 => {
      for i in 0..step { row[i] +%= above[i] / 2 }
      for i in step..row.size { row[i] +%= average(row[i - step], above[i]) }
    }
    4 => {
      for i in 0..step { row[i] +%= above[i] }
      for i in step..row.size { row[i] +%= paeth(row[i - step], above[i], above[i - step]) }
    }
    else => fail Problem.damaged("a row has an unknown filter")
  }
}

// Returns whichever neighbor is nearest to left + above - corner.
inline fn paeth(left: u8, above: u8, corner: u8) -> u8 {
  from_left = (i16(above) - i16(corner)).abs()
  from_above = (i16(left) - i16(corner)).abs()
  from_corner = (i16(left) + i16(above) - 2 * i16(corner)).abs()
  other = if from_above <= from_corner { above } else { corner }
  if from_left <= min(from_above, from_corner) { left } else { other }
}
