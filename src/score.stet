// Scores each pixel of a shot for detail and good exposure. A score only matters beside the other
// shots' scores for the same pixel.
import cpu/simd512

// Every pixel gets this much credit for detail, so that noise doesn't decide a blank wall.
const least_detail = 16
const most_detail = 63

// Six of these can be added up and divided in 32 bits.
pub const highest = 670_000_000
pub type Score = u32 where it <= highest

pub type Gray = i16 where 0 <= it <= 255

pub inline fn gray_of(red: u8, green: u8, blue: u8) -> Gray {
  i16((77 * u16(red) + 150 * u16(green) + 29 * u16(blue) + 128) >> 8)
}

// A row of grays has this many spare ones at each end, which keeps its vectors aligned.
pub const spare = 32

// Finds the brightness of a row's pixels, and repeats that of the first and the last beside them.
pub simd fn find_grays(red: [u8], green: [u8], blue: [u8], width: Size, edit grays: [Gray]) {
  require green.size == red.size, blue.size == red.size, grays.size == red.size + 2 * spare
  require 1 <= width <= red.size

  simd512.enable()
  for x in 0..red.size { grays[spare + x] = gray_of(red[x], green[x], blue[x]) }
  grays[spare - 1] = gray_of(red[0], green[0], blue[0])
  grays[spare + width] = gray_of(red[width - 1], green[width - 1], blue[width - 1])
}

// Scores a row, given its own grays and those of the rows above and below it.
pub simd fn score_row(
  red: [u8],
  green: [u8],
  blue: [u8],
  above: [Gray],
  grays: [Gray],
  below: [Gray],
  edit scores: [Score],
) {
  require green.size == red.size, blue.size == red.size, scores.size == red.size, red.size % 32 == 0
  require grays.size == red.size + 2 * spare, above.size == grays.size, below.size == grays.size

  simd512.enable()
  for left in 0..red.size by 32 {
    var products = [u16(0); 32], credits: [Credit; 32] = [0; 32], thirds = [u16(0); 32]
    for k in 0..32 {
      products[k] = headroom(red[left + k]) * headroom(green[left + k])
    }

    for k in 0..32 { thirds[k] = headroom(blue[left + k]) << 8 }
    for k in 0..32 { products[k] = high_half(products[k], thirds[k]) }
    for k in 0..32 {
      at = spare + left + k
      around = above[at] + below[at] + grays[at - 1] + grays[at + 1]
      credits[k] = credit_for(4 * grays[at] - around)
    }

    for k in 0..32 { scores[left + k] = exposure(products[k]) * u32(credits[k]) }
  }
}

// `contrast` is how far the pixel stands out from its four neighbors. No score is zero, so a pixel
// that's bad in every shot is their average.
pub fn score_of(red: u8, green: u8, blue: u8, contrast: i16) -> Score {
  product = high_half(headroom(red) * headroom(green), headroom(blue) << 8)
  exposure(product) * u32(credit_for(contrast))
}

type Credit = u16 where it <= least_detail + most_detail

inline fn credit_for(contrast: i16) -> Credit { least_detail + min(contrast.abs(), most_detail) }

// `product` is that of the three headrooms, over 256. It's highest at middle gray, and lowest if
// any color is black or burnt out. The square favors the best shot strongly, and the plain term
// still ranks shots that are all poor.
inline fn exposure(product: u16) -> u32 {
  (((u32(product) >> 4) * (u32(product) >> 4)) >> 1) + u32(product) + 1
}

inline fn high_half(a: u16, b: u16) -> u16 { u16((u32(a) * u32(b)) >> 16) }

// An arch that's 0 at both ends of the range, and 254 in the middle.
inline fn headroom(sample: u8) -> u16 { (u16(sample) * (255 - u16(sample))) >> 6 }
