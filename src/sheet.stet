// One color of a blended layer, in strips.
//
// The two finest layers' strips take as many bytes as a shot's. The allocator then gives them the
// memory of the shots' rows that have been used. It would return that to the system if the sizes
// differed, and fresh memory is slow.
import ./plane { Side }
import ./shot

// Each row has room for `stride` samples, which is a whole number of groups.
pub data Sheet {
  width: Side,
  height: Size,
  stride: Side,
  strip_height: Side,
  strips: List<List<i16>>,
}

// Returns this many rows of zeros, of a picture that has been halved `level` times.
pub fn Sheet.new(full_width: Side, level: Size, height: Size) -> Sheet {
  stride = shot.stride_for(full_width).ceil_div(1 << level).round_up(shot.group)
  strip_height = if level == 1 { shot.strip_height } else { shot.strip_height / 2 }
  strips =
    List.filled_by(height.ceil_div(strip_height), _ => List.filled(strip_height * stride, i16(0)))
  Sheet { width: full_width.ceil_div(1 << level), height, stride, strip_height, strips }
}

pub inline fn Sheet.row(self, y: Size) -> edit [i16] {
  @strips[y / @strip_height].chunk(y % @strip_height, @stride)
}

// Adds the rows that come next.
pub fn Sheet.append(edit self, take below: Sheet) {
  require @height % @strip_height == 0

  @height += below.height
  @strips.append(below.strips)
}
