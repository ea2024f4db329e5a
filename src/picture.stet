// A color picture with 8 bits for each of red, green and blue.
import parallel
import ./plane { Side }

pub type Channel = Int where 0 <= it < 3

// A row has all of its red samples, then its green ones and then its blue ones, so that vector
// code can load each color by itself.
pub data Picture { width: Side, height: Side, rows: List<List<u8>> }
  where rows.size == height and every row in rows { row.size == 3 * width }

// Makes a picture from its rows, on all cores.
pub inline fn from_rows<E>(
  width: Side,
  height: Side,
  row: pure fn(Int) -> List<u8> fails E,
) -> Picture fails E {
  // allow(slow-guard): it looks once at the size of each row, which took far longer to make.
  Picture { width, height, rows: parallel.filled_by(height, y => row(y)) }
}

pub fn Picture.channel(self, y: Int, channel: Channel) -> [u8] { @rows[y].chunk(channel, @width) }

// Makes a picture's row from an interleaved one.
pub simd fn separate_colors(pixels: [u8]) -> List<u8> {
  width = pixels.size / 3
  var row = List.filled(3 * width, u8(0))
  for channel in 0..3 {
    edit samples = row.chunk(channel, width)
    for x in 0..width { samples[x] = pixels[3 * x + channel] }
  }

  row
}
