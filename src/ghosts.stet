// Paints a place's source over the same pixels of the other shots.
//
// The shots then show a still room, and however they're blended, nothing that the others showed
// there can leave a ghost.
import cpu/simd512
import ./blend { Pixels, View, kept_pixel_rows }
import ./changes { Span }
import ./motion { Motion }
import ./plane { Side }
import ./reexposure { Reexposure }
import ./score
import ./shot { Row, Shot, group }
import ./tables

pub data Ghosts { height: Side, motion: Motion, rough: Reexposure, exact: Reexposure }

// Whether each row has these columns of its shot's row y, as `copy_at` gives them.
pub spec fn Ghosts.are_copies(self, by_shot: [Row], shots: [Shot], columns: Span, y: Int) -> Bool {
  opaque

  by_shot.size == shots.size and every k in 0..shots.size {
    every c in 0..3 {
      every x in 0..columns.end - columns.start {
        @copy_at(shots, k, c, columns.start + x, y) is some(level)
          and by_shot[k].colors[c].get(x) == level
      }
    }
  }
}

// Color c of a pixel of shot k, in a room that stands still. Where something moved, that's the
// source's own, re-exposed, and nothing of any other shot.
pub spec fn Ghosts.copy_at(self, shots: [Shot], k: Int, c: Int, x: Int, y: Int) -> u8? {
  source = @motion.source(x, y) else k
  @exact.as_in(source, k, c, try u8.of(try shots.get(source)?.sample(x, y, c)))
}

// Whether a view's images are one color of those copies, in all the rows that the shots hold.
pub spec fn Ghosts.shows(self, shots: [Shot], view: View) -> Bool {
  shots.size == view.images.size >= 1
    and shots[0].width == view.width
    and shots[0].height == view.height
    and every k, image in view.images {
      every y in 0..view.height {
        every x in 0..view.width {
          if @copy_at(shots, k, view.c, x, y) is some(level) { image.rows[y][x] == 8 * Int(level) }
        }
      }
    }
}

// Reads these columns of each shot's row y, and covers what moved. Row `soon` is fetched meanwhile.
pub fn Ghosts.read_copies(
  self,
  shots: [Shot],
  columns: Span,
  y: Size,
  soon: Size,
  edit by_shot: [Row],
) {
  require by_shot.size == shots.size
  claim @are_copies(by_shot, shots, columns, y)

  for k, edit row in by_shot {
    shots[k].prefetch(soon, columns.start, columns.end)
    shots[k].read_row(y, columns.start, columns.end, edit row)
  }

  @cover(edit by_shot, columns, y)
}

// Covers the places in these columns of each shot's row y, each at its own exposure.
fn Ghosts.cover(self, edit by_shot: [Row], columns: Span, y: Size) {
  claim @is_cover_of(by_shot, old by_shot, columns, y)

  runs = @motion.runs_within(columns, y)
  for at, (across, source) in runs {
    invariant every k in 0..by_shot.size {
      every c in 0..3 {
        every x in 0..by_shot[k].colors[c].size {
          by_shot[k].colors[c][x]
            == if any (run, _) in runs[..at] { run.start <= x < run.end } {
              @covered_sample(old by_shot, columns, y, k, c, x)
            } else {
              (old by_shot)[k].colors[c][x]
            }
        }
      }
    }

    @cover_run(edit by_shot, across, source)
  }
}

// Whether `covered` is what these rows of the shots should become.
spec fn Ghosts.is_cover_of(self, covered: [Row], shots: [Row], columns: Span, y: Int) -> Bool {
  have_same_sizes(covered, shots) and every k in 0..covered.size {
    every c in 0..3 {
      every x in 0..covered[k].colors[c].size {
        covered[k].colors[c][x] == @covered_sample(shots, columns, y, k, c, x)
      }
    }
  }
}

// Where something moved, a sample is the source's own, re-exposed. Any other is left as it was.
spec fn Ghosts.covered_sample(
  self,
  shots: [Row],
  columns: Span,
  y: Int,
  k: Int,
  c: Int,
  x: Int,
) -> u8? {
  source = if x < columns.end - columns.start {
    @motion.source(columns.start + x, y) else k
  } else {
    k
  }

  @exact.as_in(source, k, c, try shots.get(source)?.colors.get(c)?.get(x))
}

spec fn have_same_sizes(a: [Row], b: [Row]) -> Bool {
  a.size == b.size and every k in 0..a.size {
    every c in 0..3 { a[k].colors[c].size == b[k].colors[c].size }
  }
}

fn Ghosts.cover_run(self, edit by_shot: [Row], across: Span, source: Size) {
  require source < by_shot.size
  claim have_same_sizes(by_shot, old by_shot)
  claim every k in 0..by_shot.size { @is_painted(by_shot[k], old by_shot, across, source, k) }

  for target in 0..by_shot.size {
    invariant have_same_sizes(by_shot, old by_shot)
    invariant every k in 0..target { @is_painted(by_shot[k], old by_shot, across, source, k) }
    invariant every k in 0..by_shot.size {
      if k >= target or k == source { by_shot[k] == (old by_shot)[k] }
    }

    if target == source { continue }
    by_shot.edit_two(source, target, (edit from, edit to) => {
      for c in 0..3 {
        paint(from.colors[c], @exact.table(source, target, c), across, edit to.colors[c])
      }
    })
  }
}

spec fn Ghosts.is_painted(self, row: Row, shots: [Row], across: Span, source: Int, k: Int) -> Bool {
  every c in 0..3 {
    every x in 0..row.colors[c].size {
      from = if across.start <= x < across.end { source } else { k }
      shots.get(from)?.colors.get(c)?.get(x) is some(level)
        and row.colors[c][x] == @exact.as_in(from, k, c, level)
    }
  }
}

simd fn paint(source: [u8], levels: [u8], across: Span, edit target: [u8]) {
  require levels.size == 256, source.size == target.size, source.size % group == 0
  require 0 <= across.start <= across.end <= source.size
  claim every x in 0..target.size {
    target[x] == if across.has(x) { levels[source[x]] } else { (old target)[x] }
  }

  simd512.enable()
  table = tables.of(level => levels[level])
  for number in across.start / group..across.end.ceil_div(group) {
    invariant every x in 0..target.size {
      target[x]
        == if across.has(x) and x < number * group { levels[source[x]] } else { (old target)[x] }
    }

    left = number * group
    (from, to) = (u8(max(across.start - left, 0)), u8(min(across.end - left, group)))
    var own = [u8(0); group]
    for k in 0..group { own[k] = source[left + k] }
    painted = tables.look_up(table, own)
    for k in 0..group {
      own[k] = if (from <= u8(k)) & (u8(k) < to) { painted[k] } else { target[left + k] }
    }

    for k in 0..group { target[left + k] = own[k] }
  }
}

// Returns shot k's score for a pixel that's just outside a place. `x` counts from the first of
// the columns.
pub fn Ghosts.score_beside(self, pixels: Pixels, columns: Span, k: Size, x: Size, y: Size) -> u32 {
  around = @rough_gray(pixels, columns, k, max(x - 1, 0), y)
    + @rough_gray(pixels, columns, k, min(x + 1, columns.size() - 1), y)
    + @rough_gray(pixels, columns, k, x, max(y - 1, 0))
    + @rough_gray(pixels, columns, k, x, min(y + 1, @height - 1))
  [red, green, blue] = pixels[y % kept_pixel_rows][k].color_at(x)
  score.score_of(red, green, blue, 4 * score.gray_of(red, green, blue) - around)
}

inline fn Ghosts.rough_gray(self, pixels: Pixels, columns: Span, k: Size, x: Size, y: Size) -> i16 {
  source = @motion.source_at(columns.start + x, y) else k
  var color = pixels[y % kept_pixel_rows][source].color_at(x)
  if source != k {
    for c, edit level in color { level = @rough.translate(source, k, c, level) }
  }

  score.gray_of(color[0], color[1], color[2])
}
