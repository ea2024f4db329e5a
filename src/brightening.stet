// Brings a picture to a given brightness, without washing out the view.
part proofs/brightening

import parallel
import ./picture { Picture }
import ./ratios { rounded }

// A pixel's level is its highest color, and a picture's is the median of its pixels'.
pub type Level = Int where 0 <= it <= 255
pub type Brightness = Int where 1 <= it <= 200
pub data Levels { before: Level, after: Level }

// The highest level that isn't burnt out.
const ceiling = 249

pub fn brighten(take source: Picture, wanted: Brightness) -> (Picture, Levels) {
  // The colors keep their proportions, and go up as far as the pixel's level does.
  claim is_brightened(result.0, source, result.1.before, wanted)

  // No pixel gets darker, and none newly reaches 250.
  claim every x: Int, y: Int {
    if has_pixel(source, x, y) {
      (level_at(result.0, x, y) < 250 or level_at(source, x, y) >= 250)
        and every c in 0..3 { color_at(result.0, x, y, c) >= color_at(source, x, y, c) }
    }
  } by {
    pixel_follows(result.0, source, result.1.before, wanted, x, y)
  }

  // Two pixels' levels stay in order, and at least half as far apart, rounded down.
  claim every low: (Int, Int), high: (Int, Int) {
    if has_pixel(source, low.0, low.1)
        and has_pixel(source, high.0, high.1)
        and gap(source, low, high) >= 0 {
      gap(result.0, low, high) >= gap(source, low, high) / 2
    }
  } by {
    pixels_stay_apart(result.0, source, result.1.before, wanted, low, high)
  }

  before = level_of(source)
  after = max(goal_for(before, wanted), before)
  if after == before { return (source, Levels { before, after }) }

  colors = List.filled_by(256, level => colors_at(level, new_level(level, before, wanted)))
  brightened = picture.from_rows(source.width, source.height, y => {
    brighten_row(source.rows[y], source.width, colors)
  })

  (brightened, Levels { before, after })
}

fn level_of(source: Picture) -> Level {
  counts = parallel.fold(
    source.height,
    16,
    [0; 256],
    (edit own, y) => count_levels(
      source.channel(y, 0),
      source.channel(y, 1),
      source.channel(y, 2),
      edit own,
    ),
    (edit own, take later) => {
      for level, count in later { own[level] += count }
    },
  )

  var seen = 0
  for level, count in counts {
    seen += count
    if 2 * seen >= source.width * source.height { return level }
  }

  panic("every pixel was counted")
}

fn count_levels(red: [u8], green: [u8], blue: [u8], edit counts: [Int; 256]) {
  require green.size == red.size, blue.size == red.size

  for x in 0..red.size { counts[max(red[x], max(green[x], blue[x]))] += 1 }
}

fn goal_for(median: Level, wanted: Brightness) -> Level {
  min(wanted, min(3 * median, (median + ceiling) / 2))
}

// Returns what a level becomes, in a picture whose own level is `median`.
fn new_level(level: Level, median: Level, wanted: Brightness) -> Level {
  claim result == spread(level, median, wanted)

  goal = goal_for(median, wanted)
  if median >= goal or level > ceiling { return level }
  if level <= median { return rounded(level * goal, median) }
  goal + rounded((level - median) * (ceiling - goal), ceiling - median)
}

// Returns what each color becomes, in a pixel whose level is raised.
fn colors_at(level: Level, raised: Level) -> List<u8> {
  claim result.size == level + 1
  claim every color in 0..level + 1 { result[color] == times(color, raised, level) }

  List.filled_by(level + 1, color => if level == 0 {
    0
  } else {
    u8(rounded(color * raised, level))
  })
}

// `colors` has the new colors for each level.
fn brighten_row(row: [u8], width: Size, colors: [List<u8>]) -> List<u8> {
  require row.size == 3 * width, colors.size == 256
  claim result.size == row.size
  claim every x in 0..width { is_looked_up(result, row, width, x, colors) }

  var out = List.filled(row.size, u8(0))
  for x in 0..width {
    (red, green, blue) = (row[x], row[width + x], row[2 * width + x])
    own = colors[max(red, max(green, blue))][..]
    (out[x], out[width + x], out[2 * width + x]) = (own[red], own[green], own[blue])
  }

  out
}
