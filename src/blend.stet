// Blends shots one layer at a time. A fine layer switches between shots within a few pixels, and a
// coarse one does so gradually, so that a window frame has neither a seam nor a halo.
//
// Rows go in from the top down. Each layer only keeps its last few, so that they stay in the cache.
import ./changes { Span }
import ./layers { Layer }
import ./plane { Side }
import ./resample { Level, LevelSum, half_side, spare }
import ./score { Score }
import ./sheet { Sheet }
import ./shot { group }
import ./weights { Sample }

// A blur needs five rows, and the scores of the last of those need one more of the shots'.
const kept_rows = 5
pub const kept_pixel_rows = kept_rows + 1

// The latest rows of the shots. Shot k's row y is at `[y % kept_pixel_rows][k]`.
pub type Pixels = List<List<shot.Row>>

// One row of all the shots, at less than full size. `levels[3 * k + c]` is color c of shot k.
pub data Blurred { levels: List<List<Level>>, scores: List<List<Score>> }

// The part of a layer that's blended, and the rows whose colors and whose weights that takes.
pub data Extent {
  width: Side,
  height: Side,
  across: Span,
  down: Span,
  colored: Span,
  weighed: Span,
}

// Rows go on past the width, so that they're worked on in whole vectors.
pub fn Extent.row_size(self) -> Side {
  max(@width, @across.start + @across.size().round_up(32)).round_up(group)
}

// The shots at one size. Row y is at `y % kept_rows`, and the rest is scratch space.
data Stage {
  extent: Extent,
  levels: List<List<List<Level>>>,
  weights: List<weights.Row>,
  scores: List<List<Score>>,
  level_sums: List<LevelSum>,
  weight_sums: [List<LevelSum>; 2],
  details: [List<List<Sample>>; 2],
}

// What blenders add their columns to, from left to right. If they stop short of the base, `rest`
// has the rows that another has to go on with. The next column is `left`.
pub data Output { layers: List<Layer>, rest: List<Blurred>, left: Size = 0 }

// One that starts at full size has `pixels` in place of its first stage's levels. It's given the
// rows from `first_row` on.
pub type Blender { pub pixels: Pixels, pub readonly first_row: Int, stages: List<Stage> }

// Returns the extents of this many details and their last half, given the finest one's. Its spans
// have to start at multiples of 2 to that power.
pub fn extents(width: Side, height: Side, across: Span, down: Span, details: Size) -> List<Extent> {
  if details == 0 {
    colored = Span { start: max(down.start - 1, 0), end: min(down.end + 1, height) }
    return [Extent { width, height, across, down, colored, weighed: down }]
  }

  rest = extents(half_side(width), half_side(height), halved(across), halved(down), details - 1)
  (colored, weighed) = (under(rest[0].colored, height), under(rest[0].weighed, height))
  [Extent { width, height, across, down, colored, weighed }] + rest
}

fn halved(span: Span) -> Span { Span { start: span.start / 2, end: span.end.ceil_div(2) } }

fn under(rows: Span, height: Side) -> Span {
  Span { start: max(2 * rows.start - 2, 0), end: min(2 * rows.end + 1, height) }
}

// Makes room for all the columns of these extents. The first is of a picture of this width that has
// been halved `level` times.
pub fn Output.new(
  full_width: Side,
  level: Size,
  all: [Extent],
  shots: Side,
  ends_in_base: Bool,
) -> Output {
  layers = List.filled_by(all.size - Int(not ends_in_base), at => {
    List.filled_by(3, _ => Sheet(full_width, level + at, all[at].down.size()))
  })

  if ends_in_base { return Output { layers, rest: [] } }

  Extent { width, down, .. } = all[all.size - 1]
  rest = List.filled_by(down.size(), _ => Blurred {
    levels: List.filled_by(3 * shots, _ => room_for<Level>(width)),
    scores: List.filled_by(shots, _ => room_for<Score>(width)),
  })

  Output { layers, rest }
}

fn room_for<T>(size: Size) -> List<T> {
  var list = List<T>()
  list.reserve_exact(size)
  list
}

pub fn Blender.new(all: [Extent], shots: Side, is_full_size: Bool) -> Blender {
  pixels = List.filled_by(if is_full_size { kept_pixel_rows } else { 0 }, _ => {
    List.filled_by(shots, _ => shot.Row(all[0].row_size()))
  })

  Blender {
    pixels,
    first_row: all.first()?.colored.start else 0,
    stages: List.filled_by(all.size, at => Stage(all[at], shots, at > 0 or not is_full_size)),
  }
}

fn Stage.new(extent: Extent, shots: Side, has_levels: Bool) -> Stage {
  (size, own) = (extent.row_size(), extent.across.size().round_up(32))
  padded = size + 2 * spare
  Stage {
    extent,
    levels: List.filled_by(
      if has_levels { kept_rows } else { 0 },
      _ => blank<Level>(3 * shots, padded, 0),
    ),
    weights: List.filled_by(kept_rows, _ => weights.Row(size, shots)),
    scores: blank<Score>(shots, size, 0),
    level_sums: List<LevelSum>.filled(padded, 0),
    weight_sums: [List<LevelSum>.filled(padded, 0), List<LevelSum>.filled(padded, 0)],
    details: [blank<Sample>(shots, own, 0), blank<Sample>(shots, own, 0)],
  }
}

pub inline fn blank<T: Copy>(rows: Size, size: Size, zero: T) -> List<List<T>> {
  List.filled_by(rows, _ => List.filled(size, zero))
}

// Finds the weights of row y, once `score` has filled in each shot's scores.
pub inline fn Blender.weigh(edit self, y: Size, score: fn(Pixels, Size, edit [Score])) {
  for k, edit scores in @stages[0].scores { score(@pixels, k, edit scores) }
  @stages[0].weigh(y)
}

pub fn Blender.weights(self, y: Size) -> read weights.Row { @stages[0].weights[y % kept_rows] }

fn Stage.weigh(edit self, y: Size) { @weights[y % kept_rows].divide(@scores) }

// Goes on with row y of what other blenders left.
pub fn Blender.add_blurred(edit self, y: Size, row: Blurred, edit out: Output) {
  edit first = @stages[0]
  for i, edit levels in first.levels[y % kept_rows] {
    levels[spare..spare + first.extent.width].copy_from(row.levels[i])
  }

  @weigh(y, (_, k, edit scores) => scores[..row.scores[k].size].copy_from(row.scores[k]))
  @pass_on(y, edit out)
}

// Does all that can be done once the first stage has row y, and the four rows above it.
pub fn Blender.pass_on(edit self, y: Size, edit out: Output) { @pass_on_from(0, y, edit out) }

fn Blender.pass_on_from(edit self, at: Size, y: Size, edit out: Output) {
  if at == @stages.size - 1 { return @stages[at].hand_over(@pixels, y, at, edit out) }

  (height, half) = (@stages[at].extent.height, @stages[at + 1].extent)
  for row in max(y - 1, 0) / 2..=y / 2 {
    if resample.rows_under(row, height)[4] != y or not half.colored.has(row) { continue }

    @stages[at].halve(@pixels, row, edit @stages[at + 1])
    for near in row - 1..row + Int(row == half.height - 1) {
      if half.down.has(near) {
        @stages[at].blend_details(
          @pixels,
          near,
          @stages[at + 1],
          edit out.layers[at],
          out.left >> at,
        )
      }
    }

    @pass_on_from(at + 1, row, edit out)
  }
}

fn Stage.halve(edit self, pixels: Pixels, row: Size, edit half: Stage) {
  ys = resample.rows_under(row, @extent.height)
  var pixel_slots = [0; 5], slots = [0; 5]
  for at, y in ys {
    (pixel_slots[at], slots[at]) = (y % kept_pixel_rows, y % kept_rows)
  }

  for i, edit levels in half.levels[row % kept_rows] {
    if @levels.is_empty() {
      rows = five(pixel_slots, slot => pixels[slot][i / 3].colors[i % 3][..])
      resample.halve_bytes(rows, @extent.width, edit @level_sums, edit levels)
    } else {
      rows = five(slots, slot => @levels[slot][i][..])
      resample.halve_levels(rows, @extent.width, edit @level_sums, edit levels)
    }
  }

  // Blurring rounds each shot's weights separately, so the total is divided afresh.
  if not half.extent.weighed.has(row) { return }
  for k, edit scores in half.scores {
    rows = five(slots, slot => @weights[slot].by_shot[k][..])
    resample.halve_weights(
      rows,
      @extent.width,
      edit @weight_sums[0],
      edit @weight_sums[1],
      edit scores,
    )
  }

  half.weigh(row)
}

inline fn five<T>(slots: [Int; 5], row: fn(Int) -> [T]) -> [[T]; 5] {
  [row(slots[0]), row(slots[1]), row(slots[2]), row(slots[3]), row(slots[4])]
}

// Blends the details of the two rows that the half's row `near` stands for.
fn Stage.blend_details(
  edit self,
  pixels: Pixels,
  near: Size,
  half: Stage,
  edit layer: Layer,
  left: Size,
) {
  (upper, lower, across) = (2 * near, min(2 * near + 1, @extent.height - 1), @extent.across)
  above = half.levels[max(near - 1, 0) % kept_rows][..]
  below = half.levels[min(near + 1, half.extent.height - 1) % kept_rows][..]
  for c in 0..3 {
    for k in 0..@scores.size {
      i = 3 * k + c
      coarse = [above[i][..], half.levels[near % kept_rows][i][..], below[i][..]]
      if @levels.is_empty() {
        fine = [
          pixels[upper % kept_pixel_rows][k].colors[c][..],
          pixels[lower % kept_pixel_rows][k].colors[c][..],
        ]
        layers.split_bytes(fine, coarse, across.start, edit @details[0][k], edit @details[1][k])
      } else {
        fine = [@levels[upper % kept_rows][i][..], @levels[lower % kept_rows][i][..]]
        layers.split_levels(fine, coarse, across.start, edit @details[0][k], edit @details[1][k])
      }
    }

    for y in upper..=lower {
      layer[c].mix(
        y - @extent.down.start,
        left,
        @weights[y % kept_rows],
        across.start,
        @details[y - upper],
      )
    }
  }
}

// Blends a row of the last stage if that's the base, and otherwise leaves it for another blender.
fn Stage.hand_over(self, pixels: Pixels, y: Size, at: Size, edit out: Output) {
  Extent { across, down, .. } = @extent
  if not down.has(y) { return }

  if at == out.layers.size {
    edit row = out.rest[y - down.start]
    for i, levels in @levels[y % kept_rows] {
      row.levels[i].extend(levels[spare + across.start..spare + across.end])
    }

    for k, scores in @scores { row.scores[k].extend(scores[across.start..across.end]) }
    return
  }

  (left, size) = (out.left >> at, across.size().round_up(32))
  for c, edit mixed in out.layers[at] {
    samples = List.filled_by(@scores.size, k => List<Sample>.filled_by(size, x => {
      if @levels.is_empty() {
        i16(pixels[y % kept_pixel_rows][k].colors[c][across.start + x]) << resample.fraction_bits
      } else {
        @levels[y % kept_rows][3 * k + c][spare + across.start + x]
      }
    }))

    mixed.mix(y - down.start, left, @weights[y % kept_rows], across.start, samples)
  }
}
