// Says what a picture's layers are, for the claims on the code that makes them. None of it runs.

// One color of a picture, or of one of its layers.
pub spec data Image { width: Int, height: Int, rows: List<List<Int>> }
  where width >= 1
    and height >= 1
    and rows.size == height
    and every row in rows { row.size == width }

// The first and last rows are repeated beyond the edges.
pub spec fn Image.row(self, y: Int) -> [Int] { @rows[max(0, min(y, @height - 1))] }

pub spec fn Image.half(self) -> Image {
  opaque

  claim result.width == (@width + 1) / 2 and result.height == (@height + 1) / 2
  claim every y in 0..result.height {
    every x in 0..result.width { result.rows[y][x] == @halved_at(x, y) }
  }

  (width, height) = ((@width + 1) / 2, (@height + 1) / 2)
  rows = range_list(0, height).map(y => range_list(0, width).map(x => @halved_at(x, y)))
  Image { width, height, rows }
}

pub spec fn Image.halved_at(self, x: Int, y: Int) -> Int {
  halved_in(@row(2 * y - 2), @row(2 * y - 1), @row(2 * y), @row(2 * y + 1), @row(2 * y + 2), x)
}

pub spec fn Image.doubled_at(self, x: Int, y: Int) -> Int {
  doubled_in(@row(y / 2 - 1), @row(y / 2), @row(y / 2 + 1), x, y % 2 == 1)
}

// The image once it has been halved this many times.
pub spec fn Image.shrunk(self, level: Int) -> Image {
  if level <= 0 { self } else { @shrunk(level - 1).half() }
}

pub proof fn half_shrinks(image: Image, level: Size) {
  claim image.half().shrunk(level) == image.shrunk(level + 1)
}

// A sample of an image's layer. A detail is what the image has that its half lacks, and a base is
// the image itself.
pub spec fn Image.layer_at(self, is_base: Bool, x: Int, y: Int) -> Int {
  at_or_edge(@row(y), x) - if is_base { 0 } else { @half().doubled_at(x, y) }
}

pub spec fn at_or_edge(row: [Int], x: Int) -> Int { row.get(max(0, min(x, row.size - 1))) else 0 }

// Sample x of the row that these five make when they're halved.
pub spec fn halved_in(a: [Int], b: [Int], c: [Int], d: [Int], e: [Int], x: Int) -> Int {
  opaque

  (
    blurred_down(a, b, c, d, e, 2 * x - 2)
      + 4 * blurred_down(a, b, c, d, e, 2 * x - 1)
      + 6 * blurred_down(a, b, c, d, e, 2 * x)
      + 4 * blurred_down(a, b, c, d, e, 2 * x + 1)
      + blurred_down(a, b, c, d, e, 2 * x + 2)
      + 128
  ).floor_div(256)
}

spec fn blurred_down(a: [Int], b: [Int], c: [Int], d: [Int], e: [Int], x: Int) -> Int {
  at_or_edge(a, x)
    + 4 * at_or_edge(b, x)
    + 6 * at_or_edge(c, x)
    + 4 * at_or_edge(d, x)
    + at_or_edge(e, x)
}

// Sample x of the row that lies on `near` when it's doubled, or of the lower row that follows it.
pub spec fn doubled_in(above: [Int], near: [Int], below: [Int], x: Int, is_lower: Bool) -> Int {
  opaque

  left = doubled_down(above, near, below, x / 2 - 1, is_lower)
  middle = doubled_down(above, near, below, x / 2, is_lower)
  right = doubled_down(above, near, below, x / 2 + 1, is_lower)
  (between(left, middle, right, x % 2 == 1) + 32).floor_div(64)
}

pub spec fn doubled_down(above: [Int], near: [Int], below: [Int], x: Int, is_lower: Bool) -> Int {
  between(at_or_edge(above, x), at_or_edge(near, x), at_or_edge(below, x), is_lower)
}

pub spec fn between(before: Int, on: Int, after: Int, is_past: Bool) -> Int {
  if is_past { 4 * on + 4 * after } else { before + 6 * on + after }
}

// A side or a position, once it has been halved this many times.
pub spec fn shrunk(side: Int, level: Int) -> Int {
  if level <= 0 { side } else { (shrunk(side, level - 1) + 1) / 2 }
}

pub proof fn shrunk_by_shift(side: Size, level: Size) {
  claim shrunk(side, level) == (side + (1 << level) - 1) / (1 << level)

  if level > 0 { shrunk_by_shift(side, level - 1) }
}
