// PNG stores each byte of a row as its difference from a guess, which a filter makes from the
// bytes to its left and above it.
import ./reading { Problem }

const paeth_filter = 4

// Returns a row as it's stored, with the filter's number first. Paeth suits photographs, and
// choosing a filter for each row gains little on them. `step` is the size of a pixel.
pub simd fn apply(row: [u8], above: [u8], step: Size) -> List<u8> {
  require above.size == row.size, step <= row.size

  var stored = List.filled(1 + row.size, u8(paeth_filter))
  for i in 0..step { stored[1 + i] = row[i] -% above[i] }
  for i in step..row.size {
    stored[1 + i] = row[i] -% paeth(row[i - step], above[i], above[i - step])
  }

  stored
}

// Restores a stored row in place, given the restored row above it.
pub fn undo(filter: u8, edit row: [u8], above: [u8], step: Size) {
  require above.size == row.size, step <= row.size

  match filter {
    0 => {}
    1 => for i in step..row.size { row[i] +%= row[i - step] }
    2 => for i in 0..row.size { row[i] +%= above[i] }
    3 => {
      for i in 0..step { row[i] +%= above[i] / 2 }
      for i in step..row.size { row[i] +%= u8((u16(row[i - step]) + u16(above[i])) / 2) }
    }
    4 => {
      for i in 0..step { row[i] +%= above[i] }
      for i in step..row.size { row[i] +%= paeth(row[i - step], above[i], above[i - step]) }
    }
    else => fail Problem.damaged("a row has an unknown filter")
  }
}

// Returns whichever neighbor is nearest to left + above - corner.
inline fn paeth(left: u8, above: u8, corner: u8) -> u8 {
  from_left = (i16(above) - i16(corner)).abs()
  from_above = (i16(left) - i16(corner)).abs()
  from_corner = (i16(left) + i16(above) - 2 * i16(corner)).abs()
  other = if from_above <= from_corner { above } else { corner }
  if from_left <= min(from_above, from_corner) { left } else { other }
}
