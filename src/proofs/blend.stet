// What a blender holds and has written, in terms of the images that it's given.
part of blend

// One color of each shot, at one size. A tile sees it from column `offset` on, and `is_cut` if it
// stops short of the right edge.
pub spec data View {
  c: Int,
  width: Int,
  height: Int,
  images: List<Image>,
  offset: Int,
  is_cut: Bool,
}
  where 0 <= c < 3
    and offset >= 0
    and every image in images { image.width == width and image.height == height }

pub spec fn View.half(self) -> View {
  claim result.images.size == @images.size
    and every k in 0..@images.size { result.images[k] == @images[k].half() }

  View {
    ..self,
    width: (@width + 1) / 2,
    height: (@height + 1) / 2,
    images: @images.map(image => image.half()),
    offset: @offset / 2,
  }
}

// Where a tile is cut off, it spoils this many columns of each half.
const spoiled = 2

// Whether a tile's row is the image's row y, apart from the spoiled columns.
spec fn View.has_row(self, row: [Int], k: Int, y: Int) -> Bool {
  0 <= k < @images.size
    and 1 <= row.size <= @width - @offset
    and (@is_cut or row.size == @width - @offset)
    and every x in 0..row.size {
      if (@offset == 0 or x >= spoiled) and (not @is_cut or x < row.size - spoiled) {
        row[x] == @images[k].row(y)[@offset + x]
      }
    }
}

// Whether the columns that are blended, and one more on each side, are clear of the spoiled ones.
spec fn View.fits(self, extent: Extent) -> Bool {
  extent.height == @height
    and 0 <= extent.across.start < extent.across.end <= extent.width
    and (@offset == 0 or extent.across.start > spoiled)
    and (not @is_cut or extent.across.end < extent.width - spoiled)
}

proof fn half_of_rows(
  view: View,
  k: Int,
  y: Int,
  a: [Int],
  b: [Int],
  c: [Int],
  d: [Int],
  e: [Int],
  half: [Int],
) {
  require view.offset % 2 == 0, 0 <= y < (view.height + 1) / 2
  require a.size == c.size, b.size == c.size, d.size == c.size, e.size == c.size
  require view.has_row(a, k, 2 * y - 2), view.has_row(b, k, 2 * y - 1), view.has_row(c, k, 2 * y)
  require view.has_row(d, k, 2 * y + 1), view.has_row(e, k, 2 * y + 2)
  require half.size == (c.size + 1) / 2,
    every x in 0..half.size { half[x] == halved_in(a, b, c, d, e, x) }
  claim view.half().has_row(half, k, y)

  prove every x in 0..half.size {
    if (view.offset == 0 or x >= spoiled) and (not view.is_cut or x < half.size - spoiled) {
      half[x] == view.images[k].halved_at(view.offset / 2 + x, y)
    }
  } by {
    unfold halved_in(a, b, c, d, e, x)
  }
}

proof fn double_of_rows(
  view: View,
  k: Int,
  y: Int,
  above: [Int],
  near: [Int],
  below: [Int],
  x: Int,
) {
  require view.offset % 2 == 0, 0 <= y, 0 <= x < 2 * near.size
  require above.size == near.size, below.size == near.size
  require view.half().has_row(above, k, y / 2 - 1),
    view.half().has_row(near, k, y / 2),
    view.half().has_row(below, k, y / 2 + 1)
  require view.offset == 0 or x / 2 > spoiled, not view.is_cut or x / 2 + 1 < near.size - spoiled
  claim doubled_in(above, near, below, x, y % 2 == 1)
    == view.images[k].half().doubled_at(view.offset + x, y)
}

// Each shot's sample of a layer, at the picture's column x.
pub spec fn View.samples_at(self, is_base: Bool, x: Int, y: Int) -> [Int] {
  @images.map(image => image.layer_at(is_base, x, y))
}

// The latest row y of color c of shot k.
spec fn Stage.row(self, pixels: Pixels, y: Int, k: Int, c: Int) -> [Int] {
  if @levels.size == 0 {
    bytes = pixels.get(y % kept_pixel_rows)?.get(k)?.colors.get(c) else return []
    resample.widened(bytes, @extent.width)
  } else {
    levels = @levels.get(y % kept_rows)?.get(3 * k + c) else return []
    own_part(levels, @extent.width)
  }
}

spec fn Stage.has_row(self, pixels: Pixels, view: View, y: Int) -> Bool {
  0 <= y < @extent.height and view.images.size == @scores.size and every k in 0..view.images.size {
    @row(pixels, y, k, view.c).size == @extent.width
      and view.has_row(@row(pixels, y, k, view.c), k, y)
  }
}

// The same for a row that was made by halving, whose edges are repeated.
spec fn Stage.has_half_row(self, view: View, y: Int) -> Bool {
  @has_row([], view, y) and every k in 0..view.images.size {
    @levels.get(y % kept_rows)?.get(3 * k + view.c) is some(levels)
      and resample.has_edges(levels, @extent.width)
  }
}

spec fn Stage.is_like(self, other: Stage) -> Bool {
  @extent == other.extent and @scores.size == other.scores.size
}

// Whether only some rows have changed, from column `left` on.
spec fn differ_only_in(layer: Layer, before: Layer, left: Int, top: Int, bottom: Int) -> Bool {
  layer.size == before.size
    and every c in 0..layer.size { layer[c].differs_only_in(before[c], left, top, bottom) }
}

// Whether row y of a layer has the blend in the extent's columns.
spec fn is_row_blended(sheet: Sheet, view: View, extent: Extent, is_base: Bool, y: Int) -> Bool {
  0 <= y - extent.down.start < sheet.height
    and every x in view.offset + extent.across.start
        ..min(view.offset + extent.across.end, sheet.width) {
          is_average(sheet.at(x, y - extent.down.start), view.samples_at(is_base, x, y))
        }
}

spec fn Extent.halves_to(self, half: Extent) -> Bool {
  half.width == (@width + 1) / 2
    and half.height == (@height + 1) / 2
    and 2 * half.across.start == @across.start
    and half.across.end == (@across.end + 1) / 2
    and 2 * half.down.start == @down.start
    and half.down.end == (@down.end + 1) / 2
    and @colored.start == max(2 * half.colored.start - 2, 0)
    and @colored.end == min(2 * half.colored.end + 1, @height)
}

spec fn Stage.has_rows_under(self, pixels: Pixels, view: View, row: Int) -> Bool {
  view.offset % 2 == 0
    and view.height == @extent.height
    and 0 <= 2 * row < @extent.height
    and every y in max(2 * row - 2, 0)..min(2 * row + 3, @extent.height) {
      @has_row(pixels, view, y)
    }
}

// Whether these levels are a row of the half of color `i % 3` of shot `i / 3`.
spec fn Stage.is_halved(self, pixels: Pixels, row: Int, i: Int, levels: [Level]) -> Bool {
  resample.has_edges(levels, (@extent.width + 1) / 2) and every view: View {
    if view.c == i % 3 and @has_rows_under(pixels, view, row) and i / 3 < view.images.size {
      view.half().has_row(own_part(levels, (@extent.width + 1) / 2), i / 3, row)
    }
  }
}

// Whether the two stages hold the rows that the details of the half's row `near` come from.
spec fn Stage.can_split(self, pixels: Pixels, near: Int, half: Stage, view: View) -> Bool {
  @extent.halves_to(half.extent)
    and view.offset % 2 == 0
    and view.fits(@extent)
    and view.half().fits(half.extent)
    and 0 <= near < half.extent.height
    and @has_row(pixels, view, 2 * near)
    and @has_row(pixels, view, min(2 * near + 1, @extent.height - 1))
    and half.has_half_row(view.half(), max(near - 1, 0))
    and half.has_half_row(view.half(), near)
    and half.has_half_row(view.half(), min(near + 1, half.extent.height - 1))
}

// Whether these are the samples of row y of a layer, for the first few shots.
spec fn start_samples(
  samples: [List<Sample>],
  view: View,
  extent: Extent,
  is_base: Bool,
  y: Int,
  shots: Int,
) -> Bool {
  shots <= samples.size == view.images.size and every k in 0..shots {
    every x in 0..extent.across.end - extent.across.start {
      samples[k].get(x)
        == view.images[k].layer_at(is_base, view.offset + extent.across.start + x, y)
    }
  }
}

spec fn are_samples(
  samples: [List<Sample>],
  view: View,
  extent: Extent,
  is_base: Bool,
  y: Int,
) -> Bool {
  start_samples(samples, view, extent, is_base, y, samples.size)
}

spec fn Stage.are_details(
  self,
  details: [List<List<Sample>>; 2],
  pixels: Pixels,
  near: Int,
  half: Stage,
  c: Int,
  shots: Int,
) -> Bool {
  every view: View {
    if view.c == c and @can_split(pixels, near, half, view) {
      start_samples(details[0], view, @extent, false, 2 * near, shots)
        and (2 * near + 1 == @extent.height
          or start_samples(details[1], view, @extent, false, 2 * near + 1, shots))
    }
  }
}

// Whether a row has each image's row y, up to column `end`.
pub spec fn starts_rows(row: Blurred, view: View, y: Int, end: Int) -> Bool {
  every k, image in view.images {
    row.levels.get(3 * k + view.c) is some(levels)
      and levels.size == end
      and every x in 0..end { image.row(y).get(x) == Int(levels[x]) }
  }
}

// A sample of row y, less the half's rows around it once they're doubled.
spec fn Stage.detail_at(self, pixels: Pixels, half: Stage, k: Int, c: Int, x: Int, y: Int) -> Int {
  (above, below) = (max(y / 2 - 1, 0), min(y / 2 + 1, half.extent.height - 1))
  (@row(pixels, y, k, c).get(x) else 0) - doubled_in(
    half.row([], above, k, c),
    half.row([], y / 2, k, c),
    half.row([], below, k, c),
    x,
    y % 2 == 1,
  )
}

proof fn detail_of_rows(
  stage: Stage,
  pixels: Pixels,
  half: Stage,
  view: View,
  k: Int,
  x: Int,
  y: Int,
) {
  require stage.can_split(pixels, y / 2, half, view), 0 <= k < view.images.size
  require 0 <= y < stage.extent.height, stage.extent.across.start <= x < stage.extent.across.end
  claim stage.detail_at(pixels, half, k, view.c, x, y)
    == view.images[k].layer_at(false, view.offset + x, y)

  (above, below) = (max(y / 2 - 1, 0), min(y / 2 + 1, half.extent.height - 1))
  double_of_rows(
    view,
    k,
    y,
    half.row([], above, k, view.c),
    half.row([], y / 2, k, view.c),
    half.row([], below, k, view.c),
    x,
  )
}

proof fn details_of_rows(stage: Stage, pixels: Pixels, near: Int, half: Stage, k: Int, c: Int) {
  claim every view: View, x: Int, y: Int {
    if view.c == c
        and stage.can_split(pixels, near, half, view)
        and 0 <= k < view.images.size
        and 2 * near <= y < min(2 * near + 2, stage.extent.height)
        and stage.extent.across.start <= x < stage.extent.across.end {
      stage.detail_at(pixels, half, k, c, x, y)
        == view.images[k].layer_at(false, view.offset + x, y)
    }
  } by {
    detail_of_rows(stage, pixels, half, view, k, x, y)
  }
}

// How far the work has come. It's at column `right` in the rows above `bottom`, and at `left` in
// the rest.
pub spec data Front { left: Int, right: Int, bottom: Int }

spec fn Front.end_of(self, y: Int) -> Int {
  if y < @bottom { @right } else { @left }
}

spec fn View.front(self, extent: Extent, bottom: Int) -> Front {
  Front { left: @offset + extent.across.start, right: @offset + extent.across.end, bottom }
}

// Whether a layer holds these rows of the blend, as far as the front.
pub spec fn has_blend(
  layer: Layer,
  view: View,
  top: Int,
  bottom: Int,
  is_base: Bool,
  front: Front,
) -> Bool {
  layer.size == 3
    and layer[view.c].width == view.width
    and layer[view.c].height == bottom - top
    and every y in top..bottom {
      every x in 0..min(front.end_of(y), view.width) {
        is_average(layer[view.c].at(x, y - top), view.samples_at(is_base, x, y))
      }
    }
}

// The same for the rows that are left to another blender.
spec fn has_rest(rest: [Blurred], view: View, top: Int, bottom: Int, front: Front) -> Bool {
  rest.size == bottom - top
    and every y in top..bottom { starts_rows(rest[y - top], view, y, front.end_of(y)) }
}

// Whether the colored rows take in those that are blended, and one more on each side.
spec fn Extent.is_sound(self) -> Bool {
  0 <= @down.start < @down.end <= @height
    and 0 <= @colored.start <= max(@down.start - 1, 0)
    and min(@down.end + 1, @height) <= @colored.end <= @height
}

spec fn rows_made(half: Extent, fine_row: Int, fine_height: Int) -> Int {
  made = if fine_row >= fine_height { half.height } else { max(fine_row - 1, 0) / 2 }
  max(half.colored.start, min(made, half.colored.end))
}

// Whether a half holds its last few rows above `next`, and the details that they allow are blended.
spec fn has_halved(extent: Extent, half: Stage, layer: Layer, view: View, next: Int) -> Bool {
  bottom = if next == half.extent.height { 2 * next } else { 2 * (next - 1) }
  extent.halves_to(half.extent)
    and view.offset % 2 == 0
    and half.scores.size == view.images.size
    and has_blend(
      layer,
      view,
      extent.down.start,
      extent.down.end,
      false,
      view.front(extent, bottom),
    )
    and every y in max(next - kept_rows, half.extent.colored.start)..next {
      half.has_half_row(view.half(), y)
    }
}

spec fn Stage.can_go_down(
  self,
  pixels: Pixels,
  half: Stage,
  layer: Layer,
  left: Int,
  view: View,
  row: Int,
) -> Bool {
  has_halved(@extent, half, layer, view, row)
    and @has_rows_under(pixels, view, row)
    and @extent.is_sound()
    and half.extent.is_sound()
    and half.extent.colored.start <= row < half.extent.colored.end
    and view.fits(@extent)
    and view.half().fits(half.extent)
    and left == view.offset + @extent.across.start
}

spec fn Blender.has_halved(self, at: Int, out: Output, view: View, next: Int) -> Bool {
  0 <= at < min(@stages.size - 1, out.layers.size)
    and has_halved(@stages[at].extent, @stages[at + 1], out.layers[at], view, next)
}

// Whether all has been done that stage `at` allows, when it has passed on the rows above `next`.
pub spec fn Blender.has_written(self, at: Int, out: Output, view: View, next: Int) -> Bool {
  decreases @stages.size - at

  if not 0 <= at < min(@stages.size, out.layers.size + 1) { return false }
  extent = @stages[at].extent
  if not (extent.is_sound()
      and view.fits(extent)
      and out.left >> min(at, 63) == view.offset + extent.across.start) {
    return false
  }

  if at < @stages.size - 1 {
    made = rows_made(@stages[at + 1].extent, next, extent.height)
    return @has_halved(at, out, view, made) and @has_written(at + 1, out, view.half(), made)
  }

  if at == out.layers.size {
    return has_rest(out.rest, view, extent.down.start, extent.down.end, view.front(extent, next))
  }

  has_blend(
    out.layers[at],
    view,
    extent.down.start,
    extent.down.end,
    true,
    view.front(extent, next),
  )
}

// Whether stage `at` holds row y and the four above it, and has passed on all but that one.
pub spec fn Blender.is_ready(self, at: Int, out: Output, view: View, y: Int) -> Bool {
  0 <= at < @stages.size
    and @has_written(at, out, view, y)
    and @stages[at].extent.colored.start <= y < @stages[at].extent.colored.end
    and every row in max(y - 4, @stages[at].extent.colored.start)..y + 1 {
      @stages[at].has_row(@pixels, view, row)
    }
}

// Whether the stages have their sizes still, and those up to `at` have their levels too.
pub spec fn Blender.is_like(self, before: Blender, at: Int) -> Bool {
  @stages.size == before.stages.size and every s in 0..@stages.size {
    @stages[s].is_like(before.stages[s])
      and (s > at or @stages[s].levels == before.stages[s].levels)
  }
}

// Whether nothing has changed before layer `at`.
pub spec fn Output.is_like(self, before: Output, at: Int) -> Bool {
  @left == before.left
    and @layers.size == before.layers.size
    and every level in 0..min(at, @layers.size) { @layers[level] == before.layers[level] }
}

// What has been written doesn't depend on the earlier stages or layers.
proof fn written_alike(
  a: Blender,
  written: Output,
  b: Blender,
  out: Output,
  at: Int,
  view: View,
  next: Int,
) {
  require a.has_written(at, written, view, next)
  require a.stages.size == b.stages.size,
    every s in at..a.stages.size {
      a.stages[s].extent == b.stages[s].extent and (s == at or a.stages[s] == b.stages[s])
    }

  require out.left == written.left, out.rest == written.rest, out.layers.size == written.layers.size
  require every level in at..out.layers.size { out.layers[level] == written.layers[level] }
  decreases a.stages.size - at
  claim b.has_written(at, out, view, next)

  if at < a.stages.size - 1 {
    written_alike(
      a,
      written,
      b,
      out,
      at + 1,
      view.half(),
      rows_made(a.stages[at + 1].extent, next, a.stages[at].extent.height),
    )
  }
}

// What a call of `go_down` was given.
spec data Descent { stage: Stage, pixels: Pixels, half: Stage, layer: Layer, left: Int, row: Int }

spec fn Descent.suits(self, view: View) -> Bool {
  @stage.can_go_down(@pixels, @half, @layer, @left, view, @row)
}

spec fn Descent.has_made(self, half: Stage) -> Bool {
  half.is_like(@half) and every view: View {
    if @suits(view) {
      every y in max(@row + 1 - kept_rows, half.extent.colored.start)..@row + 1 {
        half.has_half_row(view.half(), y)
      }
    }
  }
}

spec fn Descent.has_blended(self, layer: Layer, bottom: Int) -> Bool {
  (extent, down) = (@stage.extent, @stage.extent.down)
  every view: View {
    if @suits(view) {
      has_blend(layer, view, down.start, down.end, false, view.front(extent, bottom))
    }
  }
}

proof fn can_split_at(start: Descent, stage: Stage, half: Stage, near: Int) {
  require stage.is_like(start.stage), stage.levels == start.stage.levels, start.has_made(half)
  require half.extent.down.start <= near < half.extent.down.end
  require near == start.row - 1 or near == start.row == half.extent.height - 1
  claim every view: View {
    if start.suits(view) { stage.can_split(start.pixels, near, half, view) }
  } by {
    prove start.stage.has_row(start.pixels, view, 2 * near)
  }
}

proof fn blend_goes_on(start: Descent, before: Layer, layer: Layer, near: Int) {
  spec extent = start.stage.extent
  spec top = 2 * near - extent.down.start

  require start.has_blended(before, 2 * near),
    differ_only_in(layer, before, start.left, top, top + 2)
  require every view: View {
    if start.suits(view) {
      every y in 2 * near..min(2 * near + 2, extent.height) {
        is_row_blended(layer[view.c], view, extent, false, y)
      }
    }
  }

  claim start.has_blended(layer, 2 * near + 2)
}

// The kernels' formula gives a row of the half.
proof fn formula_halves(stage: Stage, pixels: Pixels, row: Size, i: Size, levels: [Level]) {
  spec (k, c, width) = (i / 3, i % 3, (stage.extent.width + 1) / 2)
  spec a = stage.row(pixels, max(2 * row - 2, 0), k, c)
  spec b = stage.row(pixels, max(2 * row - 1, 0), k, c)
  spec on = stage.row(pixels, 2 * row, k, c)
  spec d = stage.row(pixels, min(2 * row + 1, stage.extent.height - 1), k, c)
  spec e = stage.row(pixels, min(2 * row + 2, stage.extent.height - 1), k, c)

  require resample.has_edges(levels, width)
  require every x in 0..width { levels[spare + x] == halved_in(a, b, on, d, e, x) }

  claim stage.is_halved(pixels, row, i, levels)

  prove every view: View {
    if view.c == c and stage.has_rows_under(pixels, view, row) and k < view.images.size {
      view.half().has_row(own_part(levels, width), k, row)
    }
  } by {
    half_of_rows(view, k, row, a, b, on, d, e, own_part(levels, width))
  }
}
