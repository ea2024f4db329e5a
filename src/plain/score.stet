// Scores each pixel of a shot for detail and good exposure. A score only matters beside the other
// shots' scores for the same pixel.
import /src/picture { Picture }

// Every pixel gets this much credit for detail, so that noise doesn't decide a blank wall.
const least_detail = 16
const most_detail = 63

// Returns the scores of row y. None is zero, so a pixel that's bad in every shot is their average.
pub fn score_row(shot: Picture, y: Int) -> List<u32> {
  above = brightness(shot, max(y - 1, 0))
  below = brightness(shot, min(y + 1, shot.height - 1))
  details = detail_row(above, brightness(shot, y), below)
  combine(shot.channel(y, 0), shot.channel(y, 1), shot.channel(y, 2), details)
}

// Returns the brightness of each pixel in a row.
fn brightness(shot: Picture, y: Int) -> List<u8> {
  to_gray(shot.channel(y, 0), shot.channel(y, 1), shot.channel(y, 2))
}

simd fn to_gray(red: [u8], green: [u8], blue: [u8]) -> List<u8> {
  require green.size == red.size, blue.size == red.size

  var gray = List.filled(red.size, u8(0))
  for x in 0..red.size {
    gray[x] = u8((77 * u16(red[x]) + 150 * u16(green[x]) + 29 * u16(blue[x]) + 128) >> 8)
  }

  gray
}

// Returns how far each pixel stands out from its four neighbors, up to `most_detail`.
simd fn detail_row(above: [u8], row: [u8], below: [u8]) -> List<u8> {
  require row.size >= 1, above.size == row.size, below.size == row.size

  padded = concat([row[..1], row, row[row.size - 1..]])
  var details = List.filled(row.size, u8(0))
  for x in 0..row.size {
    around = i16(above[x]) + i16(below[x]) + i16(padded[x]) + i16(padded[x + 2])
    details[x] = u8(min((4 * i16(row[x]) - around).abs(), most_detail))
  }

  details
}

simd fn combine(red: [u8], green: [u8], blue: [u8], details: [u8]) -> List<u32> {
  require green.size == red.size, blue.size == red.size, details.size == red.size

  var scores = List.filled(red.size, u32(0))
  for x in 0..red.size {
    scores[x] = exposure(red[x], green[x], blue[x]) * (least_detail + u32(details[x]))
  }

  scores
}

// Is highest at middle gray, and lowest if any color is black or burnt out. The square favors the
// best shot strongly, and the plain term still ranks shots that are all poor.
inline fn exposure(red: u8, green: u8, blue: u8) -> u32 {
  product = headroom(red) * headroom(green) * headroom(blue)
  (((product >> 12) * (product >> 12)) >> 1) + (product >> 8) + 1
}

// An arch that's 0 at both ends of the range, and 254 in the middle.
inline fn headroom(sample: u8) -> u32 { u32(u8((u16(sample) * u16(255 - sample)) >> 6)) }
