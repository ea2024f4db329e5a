// Scores each pixel of a shot for detail and good exposure. A score only matters beside the other
// shots' scores for the same pixel.
import cpu/simd512

// Every pixel gets this much credit for detail, so that noise doesn't decide a blank wall.
const least_detail = 16
const most_detail = 63

pub type Gray = i16 where 0 <= it <= 255

pub inline fn gray_of(red: u8, green: u8, blue: u8) -> Gray {
  i16((77 * u16(red) + 150 * u16(green) + 29 * u16(blue) + 128) >> 8)
}

// A row of grays has this many spare ones at each end, which keeps its vectors aligned.
pub const spare = 32

// Finds the brightness of a row's pixels, and repeats that of the first and the last beside them.
pub simd fn find_grays(red: [u8], green: [u8], blue: [u8], width: Size, edit grays: [Gray]) {
  require green.size == red.size, blue.size == red.size, grays.size == red.size + 2 * spare
  require 1 <= width <= red.size

  simd512.enable()
  for x in 0..red.size { grays[spare + x] = gray_of(red[x], green[x], blue[x]) }
  grays[spare - 1] = gray_of(red[0], green[0], blue[0])
  grays[spare + width] = gray_of(red[width - 1], green[width - 1], blue[width - 1])
}

// Scores a row, given its own grays and those of the rows above and below it.
pub simd fn score_row(
  red: [u8],
  green: [u8],
  blue: [u8],
  above: [Gray],
  grays: [Gray],
  below: [Gray],
  edit scores: [u32],
) {
  require green.size == red.size, blue.size == red.size, scores.size == red.size
  require grays.size == red.size + 2 * spare, above.size == grays.size, below.size == grays.size

  simd512.enable()
  for x in 0..red.size {
    at = spare + x
    around = above[at] + below[at] + grays[at - 1] + grays[at + 1]
    scores[x] = score_of(red[x], green[x], blue[x], 4 * grays[at] - around)
  }
}

// `contrast` is how far the pixel stands out from its four neighbors. No score is zero, so a pixel
// that's bad in every shot is their average.
pub inline fn score_of(red: u8, green: u8, blue: u8, contrast: i16) -> u32 {
  exposure(red, green, blue) * u32(least_detail + min(contrast.abs(), most_detail))
}

// Is highest at middle gray, and lowest if any color is black or burnt out. The square favors the
// best shot strongly, and the plain term still ranks shots that are all poor.
inline fn exposure(red: u8, green: u8, blue: u8) -> u32 {
  (first_two, third) = (headroom(red) * headroom(green), headroom(blue) << 8)
  product = u16((u32(first_two) * u32(third)) >> 16)
  (((u32(product) >> 4) * (u32(product) >> 4)) >> 1) + u32(product) + 1
}

// An arch that's 0 at both ends of the range, and 254 in the middle.
inline fn headroom(sample: u8) -> u16 { (u16(sample) * (255 - u16(sample))) >> 6 }
