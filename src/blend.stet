// Blends shots one layer at a time. A fine layer switches between shots within a few pixels, and a
// coarse one does so gradually, so that a window frame has neither a seam nor a halo.
//
// Rows go in from the top down. Each layer only keeps its last few, so that they stay in the cache.
part proofs/blend, proofs/tiles

import ./changes { Span }
import ./layers { Layer }
import ./plane { Side }
import ./pyramid { Image, doubled_in, halved_in, shrunk }
import ./resample { Level, LevelSum, half_side, own_part, spare }
import ./score { Score }
import ./sheet { Sheet }
import ./shot { group }
import ./weights { Sample, is_average }

// A blur needs five rows, and the scores of the last of those need one more of the shots'.
const kept_rows = 5
pub const kept_pixel_rows = kept_rows + 1

// The latest rows of the shots. Shot k's row y is at `[y % kept_pixel_rows][k]`.
pub type Pixels = List<List<shot.Row>>

// One row of all the shots, at less than full size. `levels[3 * k + c]` is color c of shot k.
pub data Blurred { levels: List<List<Level>>, scores: List<List<Score>> }

// The part of a layer that's blended, and the rows whose colors and whose weights that takes.
pub data Extent {
  width: Side,
  height: Side,
  across: Span,
  down: Span,
  colored: Span,
  weighed: Span,
}

// Rows go on past the width, so that they're worked on in whole vectors.
pub fn Extent.row_size(self) -> Side {
  max(@width, @across.start + @across.size().round_up(32)).round_up(group)
}

// The shots at one size. Row y is at `y % kept_rows`, and the rest is scratch space.
type Stage {
  extent: Extent,
  levels: List<List<List<Level>>>,
  weights: List<weights.Row>,
  scores: List<List<Score>>,
  level_sums: List<LevelSum>,
  weight_sums: [List<LevelSum>; 2],
  details: [List<List<Sample>>; 2],
}
  claim @levels.size == 0 or @levels.size == kept_rows
  claim every rows in @levels { rows.size == 3 * @scores.size }
  claim every rows in @details {
    rows.size == @scores.size
      and every row in rows { row.size >= @extent.across.end - @extent.across.start }
  }

// What blenders add their columns to, from left to right. If they stop short of the base, `rest`
// has the rows that another has to go on with. The next column is `left`.
pub data Output { layers: List<Layer>, rest: List<Blurred>, left: Size = 0 }

// One that starts at full size has `pixels` in place of its first stage's levels.
pub type Blender { pub pixels: Pixels, stages: List<Stage> }

// Returns the extents of this many details and their last half, given the finest one's. Its spans
// have to start at multiples of 2 to that power.
pub fn extents(width: Side, height: Side, across: Span, down: Span, details: Size) -> List<Extent> {
  claim result.size == details + 1
  claim result[0].width == width
    and result[0].height == height
    and result[0].across == across
    and result[0].down == down
  claim if is_aligned(across.start, details)
      and is_aligned(down.start, details)
      and across.start < across.end
      and down.start < down.end <= height {
    are_chained(result)
  }

  if details == 0 {
    colored = Span { start: max(down.start - 1, 0), end: min(down.end + 1, height) }
    return [Extent { width, height, across, down, colored, weighed: down }]
  }

  rest = extents(half_side(width), half_side(height), halved(across), halved(down), details - 1)
  (colored, weighed) = (under(rest[0].colored, height), under(rest[0].weighed, height))
  [Extent { width, height, across, down, colored, weighed }] + rest
}

fn halved(span: Span) -> Span { Span { start: span.start / 2, end: span.end.ceil_div(2) } }

fn under(rows: Span, height: Side) -> Span {
  Span { start: max(2 * rows.start - 2, 0), end: min(2 * rows.end + 1, height) }
}

// Makes room for all the columns of these extents. The first is of a picture of this width that has
// been halved `level` times.
pub fn Output.new(
  full_width: Side,
  level: Size,
  all: [Extent],
  shots: Side,
  ends_in_base: Bool,
) -> Output {
  claim result.left == 0 and result.layers.size == all.size - if ends_in_base { 0 } else { 1 }
  claim every view: View {
    if all.size > 0
        and are_chained(all)
        and view.width == shrunk(full_width, level)
        and view.images.size == shots {
      result.is_filled(view, all.size - 1, all[0].down, 0)
    }
  } by {
    if are_chained(all) { chain_shrinks(all) }
    shrinks_twice(full_width, level, all.size)
  }

  layers = List.filled_by(all.size - Int(not ends_in_base), at => {
    List.filled_by(3, _ => Sheet(full_width, level + at, all[at].down.size()))
  })

  if ends_in_base { return Output { layers, rest: [] } }

  Extent { width, down, .. } = all[all.size - 1]
  rest = List.filled_by(down.size(), _ => Blurred {
    levels: List.filled_by(3 * shots, _ => room_for<Level>(width)),
    scores: List.filled_by(shots, _ => room_for<Score>(width)),
  })

  Output { layers, rest }
}

fn room_for<T>(size: Size) -> List<T> {
  var list = List<T>()
  list.reserve_exact(size)
  list
}

pub fn Blender.new(all: [Extent], shots: Side, is_full_size: Bool) -> Blender {
  claim result.is_for(all, shots, is_full_size)

  pixels = List.filled_by(if is_full_size { kept_pixel_rows } else { 0 }, _ => {
    List.filled_by(shots, _ => shot.Row(all[0].row_size()))
  })

  Blender {
    pixels,
    stages: List.filled_by(all.size, at => Stage(all[at], shots, at > 0 or not is_full_size)),
  }
}

fn Stage.new(extent: Extent, shots: Side, has_levels: Bool) -> Stage {
  claim result.extent == extent
    and result.scores.size == shots
    and (result.levels.size > 0) == has_levels

  (size, own) = (extent.row_size(), extent.across.size().round_up(32))
  padded = size + 2 * spare
  Stage {
    extent,
    levels: List.filled_by(
      if has_levels { kept_rows } else { 0 },
      _ => blank<Level>(3 * shots, padded, 0),
    ),
    weights: List.filled_by(kept_rows, _ => weights.Row(size, shots)),
    scores: blank<Score>(shots, size, 0),
    level_sums: List<LevelSum>.filled(padded, 0),
    weight_sums: [List<LevelSum>.filled(padded, 0), List<LevelSum>.filled(padded, 0)],
    details: [blank<Sample>(shots, own, 0), blank<Sample>(shots, own, 0)],
  }
}

pub inline fn blank<T: Copy>(rows: Size, size: Size, zero: T) -> List<List<T>> {
  List.filled_by(rows, _ => List.filled(size, zero))
}

// Finds the weights of row y, once `score` has filled in each shot's scores.
pub inline fn Blender.weigh(edit self, y: Size, score: fn(Pixels, Size, edit [Score])) {
  claim @pixels == old @pixels and @has_same_rows(old self)

  for k, edit scores in @stages[0].scores { score(@pixels, k, edit scores) }
  @stages[0].weigh(y)
}

pub fn Blender.weights(self, y: Size) -> read weights.Row { @stages[0].weights[y % kept_rows] }

fn Stage.weigh(edit self, y: Size) { @weights[y % kept_rows].divide(@scores) }

// Goes on with row y of what other blenders left.
pub fn Blender.add_blurred(edit self, y: Size, row: Blurred, edit out: Output) {
  claim out.is_like(old out, 0)
  claim every view: View, details: Int {
    if (old self).awaits(old out, view, details, y)
        and y < view.height
        and starts_rows(row, view, y, view.width) {
      @awaits(out, view, details, y + 1)
    }
  }

  @stages[0].load(y, row)
  @weigh(y, (_, k, edit scores) => scores[..row.scores[k].size].copy_from(row.scores[k]))
  prove every view: View, details: Int {
    if (old self).awaits(out, view, details, y)
        and y < view.height
        and starts_rows(row, view, y, view.width) {
      @is_ready(0, out, view, y)
    }
  } by {
    written_alike(old self, out, self, out, 0, view, y)
    prove every held in max(y - 4, 0)..y + 1 { @stages[0].has_row(@pixels, view, held) }
  }

  @pass_on(y, edit out)
  prove @extents() == (old self).extents()
}

fn Stage.load(edit self, y: Size, row: Blurred) {
  claim @is_like(old self) and @levels.size == kept_rows == old @levels.size
  claim every slot in 0..kept_rows {
    slot == y % kept_rows or @levels[slot] == (old @levels)[slot]
  }

  claim every i in 0..3 * @scores.size {
    row.levels.get(i) is some(own)
      and own_part(@levels[y % kept_rows][i], @extent.width) == own.map(level => Int(level))
  }

  width = @extent.width
  for i, edit levels in @levels[y % kept_rows] {
    levels[spare..spare + width].copy_from(row.levels[i])
  }
}

// Does all that can be done once the first stage has row y, and the four rows above it.
pub fn Blender.pass_on(edit self, y: Size, edit out: Output) {
  claim @pixels == old @pixels and @is_like(old self, 0)
  claim out.is_like(old out, 0)
  claim every view: View {
    if (old self).is_ready(0, old out, view, y) { @has_written(0, out, view, y + 1) }
  }

  @pass_on_from(0, y, edit out)
}

fn Blender.pass_on_from(edit self, at: Size, y: Size, edit out: Output) {
  claim @pixels == old @pixels and @is_like(old self, at)
  claim out.is_like(old out, at)
  claim every view: View {
    if (old self).is_ready(at, old out, view, y) { @has_written(at, out, view, y + 1) }
  }

  if at == @stages.size - 1 {
    down = @stages[at].extent.down
    if not down.has(y) { return }
    if at == out.layers.size {
      return @stages[at].hand_over(y, edit out.rest[y - down.start])
    }

    return @stages[at].blend_base(@pixels, y, edit out.layers[at], out.left >> at)
  }

  (height, half) = (@stages[at].extent.height, @stages[at + 1].extent)
  for row in half.rows_made(y, height)..half.rows_made(y + 1, height) {
    invariant @pixels == old @pixels and @is_like(old self, at)
    invariant out.is_like(old out, at)
    invariant every view: View {
      if (old self).is_ready(at, old out, view, y) {
        @has_halved(at, out, view, row) and @has_written(at + 1, out, view.half(), row)
      }
    }

    spec (blender, written) = (self, out)
    @stages[at].go_down(@pixels, row, edit @stages[at + 1], edit out.layers[at], out.left >> at)
    prove every view: View {
      if (old self).is_ready(at, old out, view, y) {
        @has_halved(at, out, view, row + 1) and @is_ready(at + 1, out, view.half(), row)
      }
    } by {
      written_alike(blender, written, self, out, at + 1, view.half(), row)
    }

    @pass_on_from(at + 1, row, edit out)
  }
}

// Returns the row that a half has come to, once the layer above it has come to `fine_row`.
fn Extent.rows_made(self, fine_row: Int, fine_height: Side) -> Int {
  claim result == rows_made(self, fine_row, fine_height)

  made = if fine_row >= fine_height { @height } else { max(fine_row - 1, 0) / 2 }
  max(@colored.start, min(made, @colored.end))
}

// Makes a row of the half, and blends the details that were waiting for it.
fn Stage.go_down(
  edit self,
  pixels: Pixels,
  row: Size,
  edit half: Stage,
  edit layer: Layer,
  left: Size,
) {
  claim @is_like(old self) and @levels == old @levels and half.is_like(old half)
  claim every view: View {
    if (old self).can_go_down(pixels, old half, old layer, left, view, row) {
      has_halved(@extent, half, layer, view, row + 1)
    }
  }

  @halve(pixels, row, edit half)
  spec start = Descent { stage: old self, pixels, half: old half, layer: old layer, left, row }
  prove start.has_made(half)
  for near in row - 1..row + Int(row == half.extent.height - 1) {
    invariant @is_like(old self) and @levels == old @levels and start.has_blended(layer, 2 * near)

    if not half.extent.down.has(near) { continue }
    proof can_split_at(start, self, half, near)
    spec before = layer
    @blend_details(pixels, near, half, edit layer, left)
    proof blend_goes_on(start, before, layer, near)
  }
}

fn Stage.halve(edit self, pixels: Pixels, row: Size, edit half: Stage) {
  claim @is_like(old self) and @levels == old @levels and half.is_like(old half)
  claim half.levels.size == old half.levels.size and every slot in 0..kept_rows {
    slot == row % kept_rows or half.levels.get(slot) == (old half).levels.get(slot)
  }

  claim every view: View {
    if @extent.halves_to(half.extent)
        and half.scores.size == @scores.size
        and @has_rows_under(pixels, view, row) {
      half.has_half_row(view.half(), row)
    }
  }

  ys = resample.rows_under(row, @extent.height)
  for i in 0..3 * half.scores.size {
    invariant @is_like(old self) and @levels == old @levels and half.is_like(old half)
    invariant half.levels.size == (old half).levels.size and every slot in 0..half.levels.size {
      half.levels[slot].size == 3 * half.scores.size
        and (slot == row % kept_rows or half.levels[slot] == (old half).levels[slot])
    }

    invariant every done in 0..i {
      half.levels.get(row % kept_rows)?.get(done) is some(levels)
        and @is_halved(pixels, row, done, levels)
    }

    @halve_color(pixels, row, i, edit half.levels[row % kept_rows][i])
  }

  if half.extent.weighed.has(row) { @halve_weights(ys, row, edit half) }
}

fn Stage.halve_color(edit self, pixels: Pixels, row: Size, i: Size, edit levels: [Level]) {
  claim @is_like(old self) and @levels == old @levels
  claim @is_halved(pixels, row, i, levels)

  ys = resample.rows_under(row, @extent.height)
  if @levels.is_empty() {
    rows = five(ys, y => pixels[y % kept_pixel_rows][i / 3].colors[i % 3][..])
    resample.halve_bytes(rows, @extent.width, edit @level_sums, edit levels)
  } else {
    rows = five(ys, y => @levels[y % kept_rows][i][..])
    resample.halve_levels(rows, @extent.width, edit @level_sums, edit levels)
  }

  proof formula_halves(self, pixels, row, i, levels)
}

// Blurring rounds each shot's weights separately, so the total is divided afresh.
fn Stage.halve_weights(edit self, ys: [Int; 5], row: Size, edit half: Stage) {
  claim @is_like(old self)
    and @levels == old @levels
    and half.is_like(old half)
    and half.levels == old half.levels

  for k, edit scores in half.scores {
    rows = five(ys, y => @weights[y % kept_rows].by_shot[k][..])
    resample.halve_weights(
      rows,
      @extent.width,
      edit @weight_sums[0],
      edit @weight_sums[1],
      edit scores,
    )
  }

  half.weigh(row)
}

inline fn five<T>(ys: [Int; 5], row: fn(Int) -> [T]) -> [[T]; 5] {
  [row(ys[0]), row(ys[1]), row(ys[2]), row(ys[3]), row(ys[4])]
}

// Blends the details of the two rows that the half's row `near` stands for.
fn Stage.blend_details(
  edit self,
  pixels: Pixels,
  near: Size,
  half: Stage,
  edit layer: Layer,
  left: Size,
) {
  claim @is_like(old self) and @levels == old @levels
  claim layer.size >= 3
    and differ_only_in(
      layer,
      old layer,
      left,
      2 * near - @extent.down.start,
      2 * near + 2 - @extent.down.start,
    )
  claim every view: View {
    if @can_split(pixels, near, half, view) and left == view.offset + @extent.across.start {
      every y in 2 * near..min(2 * near + 2, @extent.height) {
        is_row_blended(layer[view.c], view, @extent, false, y)
      }
    }
  }

  for c in 0..3 {
    invariant @is_like(old self) and @levels == old @levels
    invariant layer.size >= c
      and differ_only_in(
        layer,
        old layer,
        left,
        2 * near - @extent.down.start,
        2 * near + 2 - @extent.down.start,
      )
    invariant every view: View {
      if view.c < c
          and (old self).can_split(pixels, near, half, view)
          and left == view.offset + @extent.across.start {
        every y in 2 * near..min(2 * near + 2, @extent.height) {
          is_row_blended(layer[view.c], view, @extent, false, y)
        }
      }
    }

    @split(pixels, near, half, c)
    @mix(2 * near, @details[0], left, edit layer[c])
    if 2 * near + 1 < @extent.height { @mix(2 * near + 1, @details[1], left, edit layer[c]) }
  }
}

// Finds each shot's details of color c in those two rows.
fn Stage.split(edit self, pixels: Pixels, near: Size, half: Stage, c: Size) {
  require c < 3
  claim @is_like(old self) and @levels == old @levels
  claim (old self).are_details(@details, pixels, near, half, c, @scores.size)

  (upper, lower, start) = (2 * near, min(2 * near + 1, @extent.height - 1), @extent.across.start)
  above = half.levels[max(near - 1, 0) % kept_rows][..]
  below = half.levels[min(near + 1, half.extent.height - 1) % kept_rows][..]
  for k in 0..@scores.size {
    invariant (old self).are_details(@details, pixels, near, half, c, k)

    i = 3 * k + c
    coarse = [above[i][..], half.levels[near % kept_rows][i][..], below[i][..]]
    if @levels.is_empty() {
      fine = [
        pixels[upper % kept_pixel_rows][k].colors[c][..],
        pixels[lower % kept_pixel_rows][k].colors[c][..],
      ]
      layers.split_bytes(fine, coarse, start, edit @details[0][k], edit @details[1][k])
    } else {
      fine = [@levels[upper % kept_rows][i][..], @levels[lower % kept_rows][i][..]]
      layers.split_levels(fine, coarse, start, edit @details[0][k], edit @details[1][k])
    }

    proof details_of_rows(old self, pixels, near, half, k, c)
  }
}

// Mixes the shots' samples of row y into a sheet.
inline fn Stage.mix(self, y: Size, samples: [List<Sample>], left: Size, edit sheet: Sheet) {
  claim sheet.differs_only_in(old sheet, left, y - @extent.down.start, y + 1 - @extent.down.start)
  claim every view: View, is_base: Bool {
    if are_samples(samples, view, @extent, is_base, y)
        and left == view.offset + @extent.across.start {
      is_row_blended(sheet, view, @extent, is_base, y)
    }
  }

  sheet.mix(y - @extent.down.start, left, @weights[y % kept_rows], @extent.across.start, samples)
  prove every view: View, is_base: Bool {
    if are_samples(samples, view, @extent, is_base, y) {
      every x in 0..@extent.across.end - @extent.across.start {
        samples.map(own => Int(own.get(x) else 0))
          == view.samples_at(is_base, view.offset + @extent.across.start + x, y)
      }
    }
  }
}

// Leaves a row of the last stage for another blender.
fn Stage.hand_over(self, y: Size, edit row: Blurred) {
  claim every view: View {
    if @has_row([], view, y)
        and view.fits(@extent)
        and starts_rows(old row, view, y, view.offset + @extent.across.start) {
      starts_rows(row, view, y, view.offset + @extent.across.end)
    }
  }

  across = @extent.across
  for i, levels in @levels[y % kept_rows] {
    invariant row.levels.size == old row.levels.size and i <= row.levels.size
    invariant every at in 0..row.levels.size {
      if at < i {
        row.levels[at]
          == (old row).levels[at]
            + @levels[y % kept_rows][at][spare + across.start..spare + across.end]
      } else {
        row.levels[at] == (old row).levels[at]
      }
    }

    row.levels[i].extend(levels[spare + across.start..spare + across.end])
  }

  for k, scores in @scores { row.scores[k].extend(scores[across.start..across.end]) }
}

// Blends a row of the last stage, when that's the base.
fn Stage.blend_base(self, pixels: Pixels, y: Size, edit layer: Layer, left: Size) {
  claim layer.size >= 3
    and differ_only_in(layer, old layer, left, y - @extent.down.start, y + 1 - @extent.down.start)
  claim every view: View {
    if @has_row(pixels, view, y)
        and view.fits(@extent)
        and left == view.offset + @extent.across.start {
      is_row_blended(layer[view.c], view, @extent, true, y)
    }
  }

  for c in 0..3 { @mix(y, @base_samples(pixels, y, c), left, edit layer[c]) }
}

fn Stage.base_samples(self, pixels: Pixels, y: Size, c: Size) -> List<List<Sample>> {
  claim every view: View {
    if view.c == c and @has_row(pixels, view, y) and view.fits(@extent) {
      are_samples(result, view, @extent, true, y)
    }
  }

  across = @extent.across
  List.filled_by(@scores.size, k => List<Sample>.filled_by(across.size().round_up(32), x => {
    if @levels.is_empty() {
      i16(pixels[y % kept_pixel_rows][k].colors[c][across.start + x]) << resample.fraction_bits
    } else {
      @levels[y % kept_rows][3 * k + c][spare + across.start + x]
    }
  }))
}
