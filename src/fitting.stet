// Shrinks a picture to fit a box.
import ./picture { Picture }
import ./plane { Side }
import ./ratios

pub type BoundsSide = Int where 1 <= it <= 1_000_000
pub data Bounds { width: BoundsSide, height: BoundsSide }

pub Bounds is Shown {
  fn text(self) -> Text { "{@width}x{@height}" }
}

pub Bounds is FromText {
  misfit = "must be WxH, each from 1 to 1,000,000"

  fn read(text: Str) -> Bounds? {
    (across, down) = text.cut('x')
    Bounds { width: try read_side(across), height: try read_side(try down) }
  }
}

fn read_side(digits: Str) -> BoundsSide? { BoundsSide.of(try digits.parse_digits(10)) }

// Returns the size that a picture has once it's fitted.
pub fn Bounds.size_for(self, width: Side, height: Side) -> (Side, Side) {
  // It fits, and is never enlarged.
  claim result.0 <= min(width, @width) and result.1 <= min(height, @height)

  // If it has to shrink, one side just fits and the other is in proportion.
  claim if width <= @width and height <= @height {
    result == (width, height)
  } else {
    (result.0 == @width and is_scaled(result.1, height, @width, width))
      or (result.1 == @height and is_scaled(result.0, width, @height, height))
  }

  if width <= @width and height <= @height { return (width, height) }
  if @width * height <= @height * width {
    (@width, max(ratios.rounded(height * @width, width), 1))
  } else {
    (max(ratios.rounded(width * @height, height), 1), @height)
  }
}

spec fn is_scaled(shrunk: Int, side: Int, part: Int, whole: Int) -> Bool {
  ratios.is_rounded(shrunk, side * part, whole) or (shrunk == 1 and side * part < whole)
}

// Each color of a new pixel is the rounded average of the area that it covers.
pub fn fit(take source: Picture, bounds: Bounds) -> Picture {
  claim (result.width, result.height) == bounds.size_for(source.width, source.height)

  (width, height) = bounds.size_for(source.width, source.height)
  if (width, height) == (source.width, source.height) { return source }

  columns = List.filled_by(width, x => Cover(x, source.width, width))
  area = source.width * source.height
  picture.from_rows(width, height, y => {
    down = Cover(y, source.height, height)
    var sums = List.filled(source.width, 0), row = List.filled(3 * width, u8(0))
    for c in 0..3 {
      sums.fill(0)
      for at in down.first..=down.last {
        add_row(edit sums, source.channel(at, c), u32(down.share_of(at)))
      }

      edit samples = row.chunk(c, width)
      for x, across in columns { samples[x] = u8(ratios.rounded(across.total_of(sums), area)) }
    }

    row
  })
}

// What a new pixel covers along one side, which is part or all of the old pixels from `first` to
// `last`. It goes from `start` up to `end`, in units of which an old pixel has `unit`.
data Cover { first: Size, last: Size, start: Size, end: Size, unit: Side }

fn Cover.new(at: Size, old_side: Side, new_side: Side) -> Cover {
  (start, end) = (at * old_side, (at + 1) * old_side)
  Cover { first: start / new_side, last: (end - 1) / new_side, start, end, unit: new_side }
}

inline fn Cover.share_of(self, at: Size) -> Int {
  min(@end, (at + 1) * @unit) - max(@start, at * @unit)
}

inline fn Cover.total_of(self, sums: [Int]) -> Int {
  var total = 0
  for at in @first..=@last { total += @share_of(at) * sums[at] }
  total
}

simd fn add_row(edit sums: [Int], samples: [u8], share: u32) {
  require sums.size == samples.size

  for x in 0..samples.size { sums[x] += Int(samples[x]) * Int(share) }
}
