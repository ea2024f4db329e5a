// The memory that a blend takes goes by the number of pixels, whatever the shots show.
import tasks
import ./fixtures { gray_picture, study_of }
import ./in_memory
import ./plane { Side }

// Blends two shots that differ in a speck every `gap` pixels, and returns the number of places. It
// fails if that takes more than 64 MB.
fn places_among_specks(width: Side, height: Side, gap: Int) -> Int {
  tasks.isolated(limits: tasks.Limits { memory: 64 << 20 }, () => {
    dark = gray_picture(width, height, (_, _) => 60)
    bright =
      gray_picture(width, height, (x, y) => if x % gap < 4 and y % gap < 4 { 20 } else { 120 })
    in_memory.fuse(study_of([dark, bright])).motion.places.size
  })
}

test "a strip of a panorama with many small places fits in memory" {
  expect places_among_specks(12_000, 48, 24) == 1000
}

test "half a megapixel fits in memory in any shape, with few places or many" {
  set_time_limit(120s)
  (height, gap) = (each(24, 96, 384, 1536, 24_576), each(24, 96, 960))
  width = (1 << 19) / height
  expect places_among_specks(width, height, gap) == width.ceil_div(gap) * height.ceil_div(gap)
}
