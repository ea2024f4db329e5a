// Inputs that several modules' tests share.
import random
import ./bracket { Bracket }
import ./changes
import ./picture { Picture }
import ./plane { Plane, Side }
import ./shot { Shot }
import ./study { Study }

// These sides cover odd and even sizes, and rows that fill several vectors.
pub type SmallSide = Int where 1 <= it <= 40

pub fn plane_of<T>(width: Side, height: Side, sample: fn(Int, Int) -> T) -> Plane<T> {
  rows = List.filled_by(height, y => List.filled_by(width, x => sample(x, y)))
  Plane { width, height, rows }
}

// Returns random samples from low to high. Half of them are at the ends, where overflows hide.
pub fn noise(width: Side, height: Side, low: Int, high: Int, seed: Int) -> Plane<i16> {
  var rng = random.new(seed)
  plane_of(width, height, (_, _) => match rng.below(4) {
    0 => i16(low)
    1 => i16(high)
    else => i16(low + rng.below(high - low + 1))
  })
}

pub fn picture_of(width: Side, height: Side, pixel: fn(Int, Int) -> [Int; 3]) -> Picture {
  rows = List.filled_by(height, y => {
    pixels = List.filled_by(width, x => pixel(x, y))
    List.filled_by(3 * width, at => u8(pixels[at % width][at / width]))
  })

  Picture { width, height, rows }
}

pub fn pixel_of(shown: Picture, x: Int, y: Int) -> [Int; 3] {
  [shown.channel(y, 0)[x], shown.channel(y, 1)[x], shown.channel(y, 2)[x]]
}

pub fn gray_picture(width: Side, height: Side, level: fn(Int, Int) -> Int) -> Picture {
  picture_of(width, height, (x, y) => [level(x, y); 3])
}

pub fn random_picture(width: Side, height: Side, seed: Int) -> Picture {
  var rng = random.new(seed)
  picture_of(width, height, (_, _) => [rng.below(256), rng.below(256), rng.below(256)])
}

pub fn study_of(
  pictures: [Picture],
  most_cells: Side = changes.cells_on_short_side,
  preferred: Size? = none,
) -> Study {
  study.of(pictures.map(own => Shot.of(own)), most_cells, preferred)
}

pub fn bracket_of(pictures: [Picture]) -> Bracket { study_of(pictures).bracket }

// A small room, 96 by 64, with a window that's about 25 times as bright as the wall.
pub const room_width = 96
pub const room_height = 64

// The dark shot shows only the view, and the bright one only the wall.
pub const exposures = [0.03, 0.2, 1.3]

pub fn is_window(x: Int, y: Int) -> Bool { 56 <= x < 88 and 8 <= y < 36 }

// The wall has upright stripes and darkens to the left. The view has level stripes.
pub fn room_light(x: Int, y: Int) -> F64 {
  if is_window(x, y) {
    return if y % 4 < 2 { 6.0 } else { 12.0 }
  }

  (0.1 + F64(x) / 400.0) * if x % 4 < 2 { 1.0 } else { 1.6 }
}

// Photographs a scene the size of the room.
pub fn photograph(exposure: F64, light: fn(Int, Int) -> F64) -> Picture {
  gray_picture(room_width, room_height, (x, y) => {
    (255.0 * (light(x, y) * exposure).pow(1.0 / 2.2)).to_int_clamped(0, 255)
  })
}

pub fn room_shots() -> List<Picture> { shots_with([]) }

// A square thing, 8 pixels wide, that's in the room for just one shot.
pub data Visitor { shot: Int, left: Int, top: Int, light: F64 }

pub fn Visitor.covers(self, x: Int, y: Int) -> Bool {
  @left <= x < @left + 8 and @top <= y < @top + 8
}

pub fn shots_with(visitors: [Visitor]) -> List<Picture> {
  List.filled_by(3, shot => photograph(exposures[shot], (x, y) => {
    visitors.first_where(visitor => visitor.shot == shot and visitor.covers(x, y))?.light
      else room_light(x, y)
  }))
}

pub fn row_of(source: Picture, y: Size) -> shot.Row {
  var row = shot.Row(source.width)
  for c, edit samples in row.colors { samples[..source.width].copy_from(source.channel(y, c)) }
  row
}
