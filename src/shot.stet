// A shot as its file had it. A camera's JPEG takes half the memory of its red, green and blue, and
// those are quicker to work out again than to fetch.
import parallel
import cpu/simd512
import ./picture { Picture }
import ./plane { Side }

// Rows are read in whole groups of this many pixels, so each is stored with room to spare.
pub const group = 64

// A strip has this many rows, or twice as many of half the width.
pub const strip_height = 8

pub fn stride_for(width: Side) -> Size { (width + group).round_up(2 * group) }

// What the three components hold. With `ycc_halved`, two pixels share their blueness and redness.
pub type Coloring = gray | rgb | ycc | ycc_halved

// A component has `down` rows for every `most_down` of the shot. Its strips are shared, so that a
// band of the shot can be handed out, and freed when it has been used.
pub data Component {
  down: Side = 1,
  most_down: Side = 1,
  is_halved: Bool = false,
  first_strip: Size = 0,
  strips: List<Frozen<List<u8>>>,
}

pub data Shot { width: Side, height: Side, coloring: Coloring, components: List<Component> }

pub fn Shot.of(source: Picture) -> Shot {
  stride = stride_for(source.width)
  components = List.filled_by(3, channel => Component {
    strips: parallel.filled_by(source.height.ceil_div(strip_height), number => {
      var strip = List.filled(strip_height * stride, u8(0))
      for y, row in source.rows.chunk_up_to(number, strip_height) {
        strip.chunk(y, stride)[..source.width].copy_from(row.chunk(channel, source.width))
      }

      Frozen.of(strip)
    }),
  })

  Shot { width: source.width, height: source.height, coloring: :rgb, components }
}

pub fn Shot.to_picture(self) -> Picture {
  picture.from_rows(@width, @height, y => {
    var row = Row(@width)
    @read_row(y, 0, @width, edit row)
    row.joined(@width)
  })
}

// Whether each of these has some of the rows of the shot in its position.
pub spec fn are_parts_of(parts: [Shot], shots: [Shot]) -> Bool {
  parts.size == shots.size and every k in 0..parts.size { parts[k].is_part_of(shots[k]) }
}

spec fn Shot.is_part_of(self, whole: Shot) -> Bool {
  @width == whole.width
    and @height == whole.height
    and @coloring == whole.coloring
    and @components.size == whole.components.size
    and every at, own in @components { own.is_part_of(whole.components[at]) }
}

spec fn Component.is_part_of(self, whole: Component) -> Bool {
  @down == whole.down
    and @most_down == whole.most_down
    and @is_halved == whole.is_halved
    and every at, strip in @strips {
      strip.value.size == 0 or whole.strips.get(@first_strip + at - whole.first_strip) == strip
    }
}

// Any pixel that a part has is the whole shot's.
pub proof fn parts_agree(own: Shot, whole: Shot, x: Int, y: Int, c: Int) {
  require own.is_part_of(whole)
  claim own.sample(x, y, c) is none or own.sample(x, y, c) == whole.sample(x, y, c)

  prove every at: Int, column: Int {
    own.stored(at, column, y) is none or own.stored(at, column, y) == whole.stored(at, column, y)
  }
}

// Returns a shot that shares just the strips with these rows.
pub fn Shot.rows_between(self, top: Size, bottom: Side) -> Shot {
  claim result.is_part_of(self)

  components = @components.map(own => {
    (first, last) = (own.place_of(top).0, own.place_of(bottom - 1).0)
    strips = copy own.strips[first - own.first_strip..last + 1 - own.first_strip]
    Component {
      down: own.down,
      most_down: own.most_down,
      is_halved: own.is_halved,
      first_strip: first,
      strips,
    }
  })

  Shot { width: @width, height: @height, coloring: @coloring, components }
}

// Lets go of the strips above row y, which can't be read after that.
pub fn Shot.free_above(edit self, y: Size) {
  claim @is_part_of(old self)

  for edit own in @components { own.free_above(y) }
}

fn Component.free_above(edit self, y: Size) {
  claim @is_part_of(old self)

  for at in reverse 0..@place_of(y).0 - @first_strip {
    if @strips[at].value.is_empty() { break }
    @strips[at] = Frozen.of(List<u8>())
  }
}

// Room for the red, green and blue of a whole row.
pub data Row { colors: [List<u8>; 3] }

pub fn Row.new(width: Side) -> Row {
  blank = List.filled(width.round_up(group), u8(0))
  Row { colors: [blank, blank, blank] }
}

// Returns it as a row of a Picture.
pub fn Row.joined(self, width: Side) -> List<u8> {
  concat([@colors[0][..width], @colors[1][..width], @colors[2][..width]])
}

pub inline fn Row.color_at(self, x: Size) -> [u8; 3] {
  [@colors[0][x], @colors[1][x], @colors[2][x]]
}

// One color of a pixel, as JFIF defines it. It's none if the shot doesn't hold that row.
pub spec fn Shot.sample(self, x: Int, y: Int, c: Int) -> Int? {
  opaque

  match @coloring {
    :gray => @stored(0, x, y)
    :rgb => @stored(c, x, y)
    :ycc => from_ycc(try @stored(0, x, y), try @stored(1, x, y), try @stored(2, x, y), c)
    :ycc_halved =>
      from_ycc(try @stored(0, x, y), try @stored(1, x / 2, y), try @stored(2, x / 2, y), c)
  }
}

spec fn Shot.stored(self, component: Int, x: Int, y: Int) -> Int? {
  Int(try @components.get(component)?.stored_row(y)?.get(x))
}

spec fn Component.stored_row(self, y: Int) -> [u8]? {
  opaque

  (own, rows) = (y * @down / @most_down, if @is_halved { 2 * strip_height } else { strip_height })
  strip = try @strips.get(own / rows - @first_strip)
  stride = strip.value.size / rows
  if y < 0 { return none }
  strip.value[own % rows * stride..(own % rows + 1) * stride]
}

spec fn from_ycc(luma: Int, blueness: Int, redness: Int, c: Int) -> Int {
  (blue, red) = (blueness - 128, redness - 128)
  tint = if c == 0 {
    91_881 * red
  } else if c == 1 {
    -22_554 * blue - 46_802 * red
  } else {
    116_130 * blue
  }

  max(0, min(luma + (tint + 32_768).floor_div(65_536), 255))
}

// Whether a row starts with the shot's pixels from `start` up to `end`.
pub spec fn Row.shows(self, own: Shot, y: Int, start: Int, end: Int) -> Bool {
  every c in 0..3 {
    end - start <= @colors[c].size
      and every x in 0..end - start { own.sample(start + x, y, c) == Int(@colors[c][x]) }
  }
}

// Puts the pixels from an even column up to `end` at the start of `row`.
pub fn Shot.read_row(self, y: Size, start: Size, end: Size, edit row: Row) {
  claim row.shows(self, y, start, end)

  size = (end - start).round_up(group)
  @read(
    y,
    start,
    edit row.colors[0][..size],
    edit row.colors[1][..size],
    edit row.colors[2][..size],
  )
}

// Reads whole groups of pixels from an even column on. Those past the edge may be anything.
pub fn Shot.read(self, y: Size, left: Size, edit red: [u8], edit green: [u8], edit blue: [u8]) {
  require left % 2 == 0, red.size % group == 0, green.size == red.size, blue.size == red.size
  claim every x in 0..red.size { @sample(left + x, y, 0) == Int(red[x]) }
  claim every x in 0..red.size { @sample(left + x, y, 1) == Int(green[x]) }
  claim every x in 0..red.size { @sample(left + x, y, 2) == Int(blue[x]) }

  right = left + red.size
  first = @components[0].row(y)[left..right]
  if @coloring is :gray {
    red.copy_from(first)
    green.copy_from(first)
    blue.copy_from(first)
    return
  }

  (second, third) = (@components[1].row(y), @components[2].row(y))
  match @coloring {
    :gray | :rgb => {
      red.copy_from(first)
      green.copy_from(second[left..right])
      blue.copy_from(third[left..right])
    }
    :ycc => to_rgb(first, second[left..], third[left..], edit red, edit green, edit blue)
    :ycc_halved =>
      halved_to_rgb(first, second[left / 2..], third[left / 2..], edit red, edit green, edit blue)
  }
}

// Returns which strip has the shot's row y, and which of its rows that is.
inline fn Component.place_of(self, y: Size) -> (Size, Size) {
  own = if @down == @most_down {
    y
  } else if 2 * @down == @most_down {
    y / 2
  } else {
    y * @down / @most_down
  }

  (own >> @strip_bits(), own & ((1 << @strip_bits()) - 1))
}

inline fn Component.strip_bits(self) -> Int { strip_height.trailing_zeros() + Int(@is_halved) }

inline fn Component.row(self, y: Size) -> [u8] {
  claim @stored_row(y) == result

  (number, within) = @place_of(y)
  strip = @strips[number - @first_strip].value[..]
  strip.chunk(within, strip.size >> @strip_bits())
}

// Starts to fetch some pixels of row y. The processor can't foresee such short stretches.
pub fn Shot.prefetch(self, y: Size, start: Size, end: Size) {
  for own in @components {
    row = own.row(y)
    for x in start >> Int(own.is_halved)..(end >> Int(own.is_halved)) + 32 by 64 { row.prefetch(x) }
  }
}

// Returns how far red, green and blue are from the luma. These give exactly what JFIF's factors do,
// when they're taken times 65,536, but in narrower numbers.
inline fn tints(blueness: u8, redness: u8) -> (i16, i16, i16) {
  claim every luma: u8 {
    tinted(luma, result.0) == from_ycc(luma, blueness, redness, 0)
      and tinted(luma, result.1) == from_ycc(luma, blueness, redness, 1)
      and tinted(luma, result.2) == from_ycc(luma, blueness, redness, 2)
  }

  (blue, red) = (i16(blueness) - 128, i16(redness) - 128)
  (
    red + i16((i32(red) * 13_173 + 16_384) >> 15),
    i16((i32(blue) * -22_554 + i32(red) * 18_734 + 32_768) >> 16) - red,
    blue + i16((i32(blue) * 25_297 + 16_384) >> 15),
  )
}

inline fn tinted(luma: u8, tint: i16) -> u8 { u8((i16(luma) + tint).clamp(0, 255)) }

simd fn to_rgb(
  luma: [u8],
  blueness: [u8],
  redness: [u8],
  edit red: [u8],
  edit green: [u8],
  edit blue: [u8],
) {
  require blueness.size >= luma.size, redness.size >= luma.size
  require red.size == luma.size, green.size == luma.size, blue.size == luma.size
  claim every x in 0..luma.size {
    red[x] == from_ycc(luma[x], blueness[x], redness[x], 0)
      and green[x] == from_ycc(luma[x], blueness[x], redness[x], 1)
      and blue[x] == from_ycc(luma[x], blueness[x], redness[x], 2)
  }

  simd512.enable()
  for x in 0..luma.size {
    (r, g, b) = tints(blueness[x], redness[x])
    (red[x], green[x], blue[x]) = (tinted(luma[x], r), tinted(luma[x], g), tinted(luma[x], b))
  }
}

simd fn halved_to_rgb(
  luma: [u8],
  blueness: [u8],
  redness: [u8],
  edit red: [u8],
  edit green: [u8],
  edit blue: [u8],
) {
  require blueness.size >= luma.size / 2, redness.size >= luma.size / 2
  require red.size == luma.size, green.size == luma.size, blue.size == luma.size
  proved require luma.size % 2 == 0
  claim every x in 0..luma.size {
    red[x] == from_ycc(luma[x], blueness[x / 2], redness[x / 2], 0)
      and green[x] == from_ycc(luma[x], blueness[x / 2], redness[x / 2], 1)
      and blue[x] == from_ycc(luma[x], blueness[x / 2], redness[x / 2], 2)
  }

  simd512.enable()
  for pair in 0..luma.size / 2 {
    (r, g, b) = tints(blueness[pair], redness[pair])
    (x, even, odd) = (2 * pair, luma[2 * pair], luma[2 * pair + 1])
    (red[x], red[x + 1]) = (tinted(even, r), tinted(odd, r))
    (green[x], green[x + 1]) = (tinted(even, g), tinted(odd, g))
    (blue[x], blue[x + 1]) = (tinted(even, b), tinted(odd, b))
  }
}
