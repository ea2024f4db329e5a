// What brightening does, and why that never washes out the view.
part of brightening

spec fn has_pixel(own: Picture, x: Int, y: Int) -> Bool {
  0 <= x < own.width and 0 <= y < own.height
}

spec fn gap(own: Picture, low: (Int, Int), high: (Int, Int)) -> Int {
  level_at(own, high.0, high.1) - level_at(own, low.0, low.1)
}

spec fn level_at(own: Picture, x: Int, y: Int) -> Int {
  max(color_at(own, x, y, 0), max(color_at(own, x, y, 1), color_at(own, x, y, 2)))
}

spec fn color_at(own: Picture, x: Int, y: Int, c: Int) -> Int {
  own.rows.get(y)?.get(c * own.width + x) else 0
}

spec fn is_brightened(after: Picture, before: Picture, median: Int, wanted: Int) -> Bool {
  after.width == before.width and after.height == before.height and every y in 0..before.height {
    every x in 0..before.width {
      is_raised(after, before, x, y, spread(level_at(before, x, y), median, wanted))
    }
  }
}

spec fn is_raised(after: Picture, before: Picture, x: Int, y: Int, raised: Int) -> Bool {
  level = level_at(before, x, y)
  color_at(after, x, y, 0) == times(color_at(before, x, y, 0), raised, level)
    and color_at(after, x, y, 1) == times(color_at(before, x, y, 1), raised, level)
    and color_at(after, x, y, 2) == times(color_at(before, x, y, 2), raised, level)
}

spec fn spread(level: Int, median: Int, wanted: Int) -> Int {
  goal = min(min(wanted, 3 * median), (median + 249) / 2)
  if median >= goal or level >= 250 {
    level
  } else if level <= median {
    times(level, goal, median)
  } else {
    goal + times(level - median, 249 - goal, 249 - median)
  }
}

// A number times part / whole, rounded with halves up.
spec fn times(number: Int, part: Int, whole: Int) -> Int {
  if whole <= 0 { 0 } else { (2 * number * part + whole) / (2 * whole) }
}

spec fn is_looked_up(out: [u8], row: [u8], width: Int, x: Int, colors: [List<u8>]) -> Bool {
  (red, green, blue) = (row.get(x) else 0, row.get(width + x) else 0, row.get(2 * width + x) else 0)
  own = colors.get(max(red, max(green, blue))) else return false
  out.get(x) == own.get(red)
    and out.get(width + x) == own.get(green)
    and out.get(2 * width + x) == own.get(blue)
}

proof fn pixel_follows(
  after: Picture,
  before: Picture,
  median: Level,
  wanted: Brightness,
  x: Int,
  y: Int,
) {
  require is_brightened(after, before, median, wanted), has_pixel(before, x, y)
  claim level_at(after, x, y) == spread(level_at(before, x, y), median, wanted)
  claim every c in 0..3 { color_at(after, x, y, c) >= color_at(before, x, y, c) }
  claim if level_at(before, x, y) < 250 { level_at(after, x, y) < 250 }

  level = level_at(before, x, y)
  raised = spread(level, median, wanted)
  level_rises(level, median, wanted)
  color_rises(color_at(before, x, y, 0), raised, level)
  color_rises(color_at(before, x, y, 1), raised, level)
  color_rises(color_at(before, x, y, 2), raised, level)
}

proof fn pixels_stay_apart(
  after: Picture,
  before: Picture,
  median: Level,
  wanted: Brightness,
  low: (Int, Int),
  high: (Int, Int),
) {
  require is_brightened(after, before, median, wanted)
  require has_pixel(before, low.0, low.1),
    has_pixel(before, high.0, high.1),
    gap(before, low, high) >= 0
  claim gap(after, low, high) >= gap(before, low, high) / 2

  pixel_follows(after, before, median, wanted, low.0, low.1)
  pixel_follows(after, before, median, wanted, high.0, high.1)
  levels_stay_apart(
    level_at(before, low.0, low.1),
    level_at(before, high.0, high.1),
    median,
    wanted,
  )
}

proof fn level_rises(level: Int, median: Level, wanted: Brightness) {
  require 0 <= level <= 255
  claim spread(level, median, wanted) >= level
  claim if level < 250 { spread(level, median, wanted) < 250 }
  claim if level == 0 { spread(level, median, wanted) == 0 }
}

proof fn color_rises(color: Int, raised: Int, level: Int) {
  require 0 <= color <= level <= raised, level > 0 or raised == 0
  claim color <= times(color, raised, level) <= raised
  claim if color == level { times(color, raised, level) == raised }
}

proof fn levels_stay_apart(low: Int, high: Int, median: Level, wanted: Brightness) {
  require 0 <= low <= high <= 255
  claim spread(high, median, wanted) - spread(low, median, wanted) >= (high - low) / 2

  goal = min(min(wanted, 3 * median), (median + 249) / 2)
  if median < goal {
    steep_stretch(min(low, median), min(high, median), goal, median)
    gentle_stretch(
      low.clamp(median, 249) - median,
      high.clamp(median, 249) - median,
      249 - goal,
      249 - median,
    )
    prove times(median, goal, median) == goal and times(0, 249 - goal, 249 - median) == 0
    prove times(249 - median, 249 - goal, 249 - median) == 249 - goal
  }
}

// Below the picture's level, no step is lost.
proof fn steep_stretch(low: Int, high: Int, part: Int, whole: Int) {
  require 0 <= low <= high, 1 <= whole <= part
  claim times(high, part, whole) - times(low, part, whole) >= high - low
}

// Above it, at most half of them are.
proof fn gentle_stretch(low: Int, high: Int, part: Int, whole: Int) {
  require 0 <= low <= high, 1 <= whole <= 2 * part
  claim times(high, part, whole) - times(low, part, whole) >= (high - low) / 2
}
