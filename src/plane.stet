// A rectangle of numbers, such as one color of a picture or one of its layers.
import parallel

// PNG allows the longest sides of the formats that we read.
pub type Side = Int where 1 <= it < 1 << 31

// Each row is a list of its own, so that the cores can make rows side by side.
pub data Plane<T> { width: Side, height: Side, rows: List<List<T>> }
  where rows.size == height and every row in rows { row.size == width }

// Makes a plane from its rows, on all cores.
pub inline fn from_rows<T>(width: Side, height: Side, row: pure fn(Int) -> List<T>) -> Plane<T> {
  // allow(slow-guard): it looks once at the size of each row, which took far longer to make.
  Plane { width, height, rows: parallel.filled_by(height, y => row(y)) }
}
