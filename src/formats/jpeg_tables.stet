// The usual tables for writing a JPEG, from Annex K of its standard.
import ./jpeg_blocks { block_size, zigzag }

pub type Quality = Int where 1 <= it <= 100

// `steps` are those for a quality of 50, row by row. `first` codes a block's first coefficient, and
// `rest` the others.
pub data Tables { steps: [u8; block_size], first: Listing, rest: Listing }

// How many codes have each length from 1 to 16, and their symbols.
pub data Listing { counts: [u8; 16], symbols: List<u8> }

pub const for_luma = Tables {
  steps: [
    16, 11, 10, 16, 24, 40, 51, 61,
    12, 12, 14, 19, 26, 58, 60, 55,
    14, 13, 16, 24, 40, 57, 69, 56,
    14, 17, 22, 29, 51, 87, 80, 62,
    18, 22, 37, 56, 68, 109, 103, 77,
    24, 35, 55, 64, 81, 104, 113, 92,
    49, 64, 78, 87, 103, 121, 120, 101,
    72, 92, 95, 98, 112, 100, 103, 99,
  ],
  first: of_sizes([0, 1, 5, 1, 1, 1, 1, 1, 1, 0, 0, 0, 0, 0, 0, 0]),
  rest: of_runs(
    [0, 2, 1, 3, 3, 2, 4, 3, 5, 5, 4, 4, 0, 0, 1, 125],
    [
      0x01, 0x02, 0x03, 0x00, 0x04, 0x11, 0x05, 0x12, 0x21, 0x31, 0x41, 0x06, 0x13, 0x51, 0x61,
      0x07, 0x22, 0x71, 0x14, 0x32, 0x81, 0x91, 0xa1, 0x08, 0x23, 0x42, 0xb1, 0xc1, 0x15, 0x52,
      0xd1, 0xf0, 0x24, 0x33, 0x62, 0x72, 0x82,
    ],
  ),
}

pub const for_color = Tables {
  steps: [
    17, 18, 24, 47, 99, 99, 99, 99,
    18, 21, 26, 66, 99, 99, 99, 99,
    24, 26, 56, 99, 99, 99, 99, 99,
    47, 66, 99, 99, 99, 99, 99, 99,
    99, 99, 99, 99, 99, 99, 99, 99,
    99, 99, 99, 99, 99, 99, 99, 99,
    99, 99, 99, 99, 99, 99, 99, 99,
    99, 99, 99, 99, 99, 99, 99, 99,
  ],
  first: of_sizes([0, 3, 1, 1, 1, 1, 1, 1, 1, 1, 1, 0, 0, 0, 0, 0]),
  rest: of_runs(
    [0, 2, 1, 2, 4, 4, 3, 4, 7, 5, 4, 4, 0, 1, 2, 119],
    [
      0x00, 0x01, 0x02, 0x03, 0x11, 0x04, 0x05, 0x21, 0x31, 0x06, 0x12, 0x41, 0x51, 0x07, 0x61,
      0x71, 0x13, 0x22, 0x32, 0x81, 0x08, 0x14, 0x42, 0x91, 0xa1, 0xb1, 0xc1, 0x09, 0x23, 0x33,
      0x52, 0xf0, 0x15, 0x62, 0x72, 0xd1, 0x0a, 0x16, 0x24, 0x34, 0xe1, 0x25, 0xf1,
    ],
  ),
}

fn of_sizes(counts: [u8; 16]) -> Listing {
  Listing { counts, symbols: List.filled_by(12, size => u8(size)) }
}

// A symbol has a count of zeros and a number's size. Those that aren't `common` follow in order.
fn of_runs(counts: [u8; 16], common: [u8]) -> Listing {
  all = List.filled_by(160, at => u8(16 * (at / 10) + at % 10 + 1))
  Listing { counts, symbols: common + all.filter(symbol => not common.has(symbol)) }
}

// Scales the steps as libjpeg does, and puts them in the order of the coefficients.
pub fn Tables.steps_at(self, quality: Quality) -> List<u8> {
  percent = if quality < 50 { 5000 / quality } else { 200 - 2 * quality }
  zigzag.map(place => u8(((Int(@steps[place]) * percent + 50) / 100).clamp(1, 255)))
}

pub data Code { bits: u16, length: u8 }

// Returns each symbol's code.
pub fn Listing.codes(self) -> [Code; 256] {
  var codes = [Code { bits: 0, length: 0 }; 256], next = 0, used = 0
  for i, count in @counts {
    for symbol in @symbols[used..used + count] {
      codes[symbol] = Code { bits: u16(next), length: u8(i + 1) }
      next += 1
    }

    used += count
    next *= 2
  }

  codes
}
