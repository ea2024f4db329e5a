// Inputs that several modules' tests share.
import random
import ./picture { Picture }
import ./plane { Plane, Side }

// These sides cover odd and even sizes, and rows that fill several vectors.
pub type SmallSide = Int where 1 <= it <= 40

pub fn plane_of<T>(width: Side, height: Side, sample: fn(Int, Int) -> T) -> Plane<T> {
  rows = List.filled_by(height, y => List.filled_by(width, x => sample(x, y)))
  Plane { width, height, rows }
}

// Returns random samples from low to high. Half of them are at the ends, where overflows hide.
pub fn noise(width: Side, height: Side, low: Int, high: Int, seed: Int) -> Plane<i16> {
  var rng = random.new(seed)
  plane_of(width, height, (_, _) => match rng.below(4) {
    0 => i16(low)
    1 => i16(high)
    else => i16(low + rng.below(high - low + 1))
  })
}

pub fn picture_of(width: Side, height: Side, pixel: fn(Int, Int) -> [Int; 3]) -> Picture {
  rows = List.filled_by(height, y => {
    pixels = List.filled_by(width, x => pixel(x, y))
    List.filled_by(3 * width, at => u8(pixels[at % width][at / width]))
  })

  Picture { width, height, rows }
}

pub fn gray_picture(width: Side, height: Side, level: fn(Int, Int) -> Int) -> Picture {
  picture_of(width, height, (x, y) => [level(x, y); 3])
}

pub fn random_picture(width: Side, height: Side, seed: Int) -> Picture {
  var rng = random.new(seed)
  picture_of(width, height, (_, _) => [rng.below(256), rng.below(256), rng.below(256)])
}
