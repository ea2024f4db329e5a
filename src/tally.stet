// Counts how often each level in one shot goes with each level in the next, in 500 rows or so.
import parallel
import ./plane { Side }
import ./response { nearly_white, usual_tolerance }
import ./shot { Shot }

// Some of the pixels of row y.
pub data Stretch { y: Size, start: Size, end: Size }

// `counts[k][channel][256 * a + b]` is how many pixels are at a in shot k, and at b in the next.
pub data Tally { counts: List<List<List<Int>>> }

// With `unfaded`, a color that may have faded is counted as white in both shots, which says nothing
// of the other levels. That's any color of a pixel that's near white in the brighter shot, apart
// from its strongest in the darker one.
pub type Colors = all | unfaded

const pairs_of_levels = 1 << 16

// Each core counts a part of the pixels at a time, into tables of its own. Within these sizes,
// there are enough parts for four cores.
const smallest_part = 100_000
const largest_part = 750_000

pub fn row_step(height: Side) -> Side { max(height / 500, 1) }

pub fn Tally.of_all(shots: [Shot], colors: Colors = :all) -> Tally {
  (width, height) = (shots[0].width, shots[0].height)
  step = row_step(height)
  rows = List.filled_by(height.ceil_div(step), i => Stretch { y: i * step, start: 0, end: width })
  Tally.of(shots, rows, colors)
}

// The stretches start at even columns.
pub fn Tally.of(shots: [Shot], stretches: [Stretch], colors: Colors = :all) -> Tally {
  pixels = stretches.sum(stretch => stretch.end - stretch.start)
  part_size = (pixels * (shots.size - 1) / 4).clamp(smallest_part, largest_part)
  parts = stretches.chunks(max(stretches.size * part_size / max(pixels, 1), 1)).list()
  Tally {
    counts: parallel.filled_by(shots.size - 1, k => {
      counted = parallel.map(parts, part => count_part(shots[k], shots[k + 1], part, colors))
      parallel.filled_by(3, channel => {
        var sums = List.filled(pairs_of_levels, 0)
        for part in counted { add_counts(part.chunk(channel, pairs_of_levels), edit sums) }
        sums
      })
    }),
  }
}

simd fn add_counts(counts: [u32], edit sums: [Int]) {
  require counts.size == sums.size

  for at in 0..sums.size { sums[at] += counts[at] }
}

simd fn count_part(first: Shot, second: Shot, stretches: [Stretch], colors: Colors) -> List<u32> {
  var counts = List.filled(3 * pairs_of_levels, u32(0))
  var pairs = List.filled(3 * first.width, u16(0))
  var ones = shot.Row(first.width), others = shot.Row(first.width)
  for stretch in stretches {
    first.read_row(stretch.y, stretch.start, stretch.end, edit ones)
    second.read_row(stretch.y, stretch.start, stretch.end, edit others)
    size = stretch.end - stretch.start
    for channel in 0..3 {
      (a, b) = (ones.colors[channel][..size], others.colors[channel][..size])
      edit of_color = pairs.chunk(channel, size)
      for x in 0..size { of_color[x] = 256 * u16(a[x]) + b[x] }
    }

    if colors is :unfaded {
      whiten_faded(edit pairs[..size], edit pairs[size..2 * size], edit pairs[2 * size..3 * size])
    }

    count_pairs(pairs.chunk(0, size), pairs.chunk(1, size), pairs.chunk(2, size), edit counts)
  }

  counts
}

inline fn whiten_faded(edit red: [u16], edit green: [u16], edit blue: [u16]) {
  require green.size == red.size, blue.size == red.size

  for x in 0..red.size {
    (r, g, b) = (red[x], green[x], blue[x])
    is_near_white = max(r & 255, max(g & 255, b & 255)) >= nearly_white
    least = if is_near_white { max(r, max(g, b)) & 0xff00 } else { 0 }
    red[x] = if r < least { 0xffff } else { r }
    green[x] = if g < least { 0xffff } else { g }
    blue[x] = if b < least { 0xffff } else { b }
  }
}

// Neighbors often add to the same count. Taking the colors in turn gives each sum time to be
// stored.
fn count_pairs(red: [u16], green: [u16], blue: [u16], edit counts: [u32]) {
  require green.size == red.size, blue.size == red.size, counts.size == 3 * pairs_of_levels

  for x in 0..red.size {
    counts[red[x]] += 1
    counts[pairs_of_levels + Int(green[x])] += 1
    counts[2 * pairs_of_levels + Int(blue[x])] += 1
  }
}

// Returns this tally less the pixels of another, which were counted in this one.
pub fn Tally.without(self, take other: Tally) -> Tally {
  other.counts.parallel_each((k, edit colors) => colors.parallel_each((channel, edit counts) => {
    for at, count in @counts[k][channel] { counts[at] = count - counts[at] }
  }))

  other
}

// Returns the first shot that the next is plainly darker than: in more samples than a coat covers,
// and in a third more than it's brighter in.
pub simd fn Tally.first_out_of_order(self) -> Size? {
  for k, colors in @counts {
    var darker = 0, brighter = 0, all = 0
    for counts in colors {
      for level in 0..256 {
        in_next = counts.chunk(level, 256)
        darker += in_next[..max(level - usual_tolerance, 0)].sum()
        brighter += in_next[min(level + usual_tolerance + 1, 256)..].sum()
        all += in_next.sum()
      }
    }

    if 3 * darker > max(all, 4 * brighter) { return k }
  }

  none
}

// Counts one more pixel, given its color in each shot.
pub fn Tally.add(edit self, by_shot: [[u8; 3]]) {
  for k, edit colors in @counts {
    for channel in 0..3 {
      colors[channel][256 * Int(by_shot[k][channel]) + by_shot[k + 1][channel]] += 1
    }
  }
}

// Returns whether any pixel that was counted has each level, in one color of a shot.
pub simd fn Tally.levels_seen(self, k: Size, channel: Size) -> [Bool; 256] {
  var is_seen = [false; 256]
  for a in 0..256 {
    if k < @counts.size {
      is_seen[a] = @counts[k][channel].chunk(a, 256).any(count => count > 0)
    } else {
      for b, count in @counts[k - 1][channel].chunk(a, 256) { is_seen[b] |= count > 0 }
    }
  }

  is_seen
}
