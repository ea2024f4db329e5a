// Binary PPM (P6), which raw converters write: a header in text, and then uncompressed pixels.
import /src/picture { Picture }
import /src/plane { Side }
import ./reading { Problem }

pub const signature = "P6"

const spaces = ascii_set(" \t\r\n")
const digits = ascii_set("0123456789")

// One of a file's pictures. No sample is above `most`, and `header_end` is the space before them.
data Stored { width: Side, height: Side, most: Int, header_end: u8, samples: [u8] }

// Returns the file's first picture. Only more pictures may follow it, or a newline.
pub fn decode(file: [u8]) -> Picture {
  if not file.starts_with(signature) { fail Problem.unknown_format }
  var at = 0
  Stored { width, height, most, header_end, samples } = read_stored(file, edit at)
  while file[at..].starts_with(signature) { _ = read_stored(file, edit at) }

  // After a header that ends in CR LF, what looks like a newline is the last sample.
  is_newline = file[at..] == "\n".bytes and header_end == '\n'
  if at < file.size and not is_newline { fail reading.left_over() }

  row_size = samples.size / height
  picture.from_rows(width, height, y => decode_row(samples.chunk(y, row_size), width, most))
}

// Returns the width and height that the start of a file gives.
pub fn stated_size(opening: [u8]) -> (Int, Int) {
  var at = signature.size
  width = header_number(opening, edit at)
  (width, header_number(opening, edit at))
}

fn read_stored(file: [u8], edit at: Int) -> Stored {
  at += signature.size
  width = reading.side(header_number(file, edit at))
  height = reading.side(header_number(file, edit at))
  most = header_number(file, edit at)
  if most < 1 or most > 65_535 { fail Problem.damaged("its largest sample is impossible") }

  start = at
  row_size = 3 * width * if most > 255 { 2 } else { 1 }
  if (file.size - start) / row_size < height { fail Problem.truncated }
  at += height * row_size
  Stored { width, height, most, header_end: file[start - 1], samples: file[start..at] }
}

// Reads a number with the spaces and comments before it, and the one space after it.
fn header_number(file: [u8], edit at: Int) -> Int {
  at = file.skip(at, spaces)
  while file.get(at) == '#' { at = file.skip(skip_comment(file, at), spaces) }

  end = file.skip(at, digits)
  space_at = skip_comment(file, end)
  after = file.get(space_at) else fail Problem.truncated
  if file[at..end].parse_digits(10) is some(number) and spaces.has(after) {
    at = space_at + 1
    return number
  }

  fail Problem.damaged("its header isn't three numbers")
}

// If a comment starts here, returns where the newline is that it counts as.
fn skip_comment(file: [u8], at: Int) -> Int {
  if file.get(at) != '#' { return at }
  at + (file[at..].find_where(byte => byte is '\n' | '\r') else fail Problem.truncated)
}

fn decode_row(samples: [u8], width: Side, most: Int) -> List<u8> {
  if most == 255 { return picture.separate_colors(samples) }
  picture.separate_colors(List.filled_by(3 * width, i => {
    sample = if most > 255 { Int(samples.load_be16(2 * i)) } else { Int(samples[i]) }
    if sample > most {
      fail Problem.damaged("a sample is larger than its header allows")
    }

    reading.to_8_bits(sample, most)
  }))
}

// Returns what comes before a picture's rows.
pub fn opening(width: Side, height: Side) -> List<u8> {
  "{own_start}{width} {height}\n255\n".into_bytes()
}

const own_start = "{signature}\n# Made by roomblend\n"

pub fn is_own(file: [u8]) -> Bool { file.starts_with(own_start) }
