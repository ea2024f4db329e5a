// What the readers of the picture formats have in common.
import /src/plane { Side }

pub const most_pixels = 250_000_000

// Why a file can't be read as a picture.
pub type Problem =
  | unknown_format
  | truncated
  | damaged(Text)
  | unsupported(Text)
  | too_large(width: Int, height: Int)

pub fn Problem.message(self) -> Text {
  match self {
    :unknown_format => "it isn't a JPEG, PNG or binary PPM picture"
    :truncated => "the picture is cut short"
    :damaged(why) => "the picture is damaged: {why}"
    :unsupported(what) => "{what} isn't supported"
    :too_large(width, height) =>
      "the picture is too large: {width}x{height} is over {most_pixels.with_commas()} pixels"
  }
}

// A file with more data than its pixels take has been misread from somewhere on.
pub fn left_over() -> Problem { :damaged("data is left over") }

pub fn side(pixels: Int) -> Side {
  Side.of(pixels) else fail Problem.damaged("its size is impossible")
}

// Scales a sample from 0..=most to the nearest of 0..=255.
pub inline fn to_8_bits(sample: Int, most: Int) -> u8 {
  require 0 <= sample <= most, 1 <= most <= 65_535

  if most == 255 { u8(sample) } else { u8((sample * 255 + most / 2) / most) }
}
