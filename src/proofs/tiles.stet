// What a blender adds to its output, from its first row to its last.
part of blend

pub spec fn View.shrunk(self, level: Int) -> View {
  claim result.c == @c
    and result.width == shrunk(@width, level)
    and result.height == shrunk(@height, level)
  claim result.images.size == @images.size
    and every k in 0..@images.size { result.images[k] == @images[k].shrunk(level) }

  if level <= 0 { self } else { @shrunk(level - 1).half() }
}

// Whether each layer holds the blend of these rows of a picture, up to column `end`. The one that
// comes after this many details is the base.
pub spec fn have_blend(
  layers: [Layer],
  view: View,
  details: Int,
  top: Int,
  bottom: Int,
  end: Int,
) -> Bool {
  every level in 0..layers.size {
    has_level(layers[level], view, level, details, top, bottom, end)
  }
}

pub spec fn has_level(
  layer: Layer,
  view: View,
  level: Int,
  details: Int,
  top: Int,
  bottom: Int,
  end: Int,
) -> Bool {
  front = Front { left: shrunk(end, level), right: shrunk(end, level), bottom: 0 }
  has_blend(
    layer,
    view.shrunk(level),
    shrunk(top, level),
    shrunk(bottom, level),
    level == details,
    front,
  )
}

// The same for an output, which may have the shots' rows in place of the base.
pub spec fn Output.is_filled(self, view: View, details: Int, down: Span, end: Int) -> Bool {
  @is_filled_from(0, view, details, down, end)
}

spec fn Output.is_filled_from(
  self,
  first: Int,
  view: View,
  details: Int,
  down: Span,
  end: Int,
) -> Bool {
  front = Front { left: shrunk(end, details), right: shrunk(end, details), bottom: 0 }
  0 <= first
    and details <= @layers.size <= details + 1
    and (every level in first..@layers.size {
      has_level(@layers[level], view, level, details, down.start, down.end, end)
    })
    and (@layers.size > details
      or has_rest(
        @rest,
        view.shrunk(details),
        shrunk(down.start, details),
        shrunk(down.end, details),
        front,
      ))
}

// Whether a position can be halved this many times, with nothing left over.
pub spec fn is_aligned(position: Int, times: Int) -> Bool {
  decreases max(times, 0)
  claim if position == 0 { result }

  position >= 0 and (times <= 0 or (position % 2 == 0 and is_aligned(position / 2, times - 1)))
}

pub spec fn are_chained(all: [Extent]) -> Bool {
  (every extent in all { extent.is_sound() })
    and every at in 1..all.size { all[at - 1].halves_to(all[at]) }
}

proof fn chain_shrinks(all: [Extent]) {
  require are_chained(all)
  claim every at in 0..all.size {
    all[at].down.start == shrunk(all[0].down.start, at)
      and all[at].down.end == shrunk(all[0].down.end, at)
  }
}

pub proof fn shrinks_twice(side: Int, level: Int, most: Int) {
  require level >= 0
  claim every more in 0..most {
    shrunk(shrunk(side, level), more) == shrunk(side, level + more) and shrunk(0, more) == 0
  }
}

pub spec fn Blender.is_for(self, all: [Extent], shots: Int, is_full_size: Bool) -> Bool {
  @stages.size == all.size and every at, stage in @stages {
    stage.extent == all[at]
      and stage.scores.size == shots
      and (stage.levels.size > 0) == (at > 0 or not is_full_size)
  }
}

// Whether a tile's extents are far enough from its edges in every layer, and start at column
// `left`.
pub spec fn View.fits_all(self, all: [Extent], left: Int) -> Bool {
  are_chained(all) and every at, extent in all {
    own = @shrunk(at)
    own.fits(extent)
      and left >> min(at, 63) == own.offset + extent.across.start
      and (at == all.size - 1 or own.offset % 2 == 0)
  }
}

pub spec fn View.within(self, columns: Span) -> View {
  View { ..self, offset: max(columns.start, 0), is_cut: columns.end < @width }
}

// Whether two views differ only in the tile that they're seen from.
pub spec fn View.is_like(self, other: View) -> Bool {
  @c == other.c and @width == other.width and @height == other.height and @images == other.images
}

proof fn chain_of_tile(tile: View, all: [Extent], left: Int) {
  require tile.fits_all(all, left)
  claim every at in 0..all.size {
    tile.shrunk(at).offset + all[at].across.start == shrunk(tile.offset + all[0].across.start, at)
      and tile.shrunk(at).offset + all[at].across.end == shrunk(tile.offset + all[0].across.end, at)
  }
}

// A new blender goes on from the columns that are filled.
pub proof fn starts_written(
  blender: Blender,
  all: [Extent],
  is_full_size: Bool,
  out: Output,
  view: View,
  tile: View,
  at: Int,
) {
  require 0 <= at < all.size,
    blender.is_for(all, view.images.size, is_full_size),
    tile.is_like(view),
    tile.fits_all(all, out.left)
  require out.is_filled(view, all.size - 1, all[0].down, tile.offset + all[0].across.start)
  decreases all.size - at
  claim blender.has_written(at, out, tile.shrunk(at), all[at].colored.start)

  chain_shrinks(all)
  chain_of_tile(tile, all, out.left)
  prove tile.shrunk(at).is_like(view.shrunk(at))
  if at < all.size - 1 {
    starts_written(blender, all, is_full_size, out, view, tile, at + 1)
    prove rows_made(all[at + 1], all[at].colored.start, all[at].height) == all[at + 1].colored.start
    prove blender.has_halved(at, out, tile.shrunk(at), all[at + 1].colored.start)
  }
}

// Once it has passed on its last row, its own columns are filled too.
pub proof fn ends_filled(
  blender: Blender,
  all: [Extent],
  is_full_size: Bool,
  out: Output,
  view: View,
  tile: View,
  at: Int,
) {
  require 0 <= at < all.size,
    blender.is_for(all, view.images.size, is_full_size),
    tile.is_like(view),
    tile.fits_all(all, out.left)
  require out.layers.size <= all.size,
    blender.has_written(at, out, tile.shrunk(at), all[at].colored.end)
  decreases all.size - at
  claim out.is_filled_from(at, view, all.size - 1, all[0].down, tile.offset + all[0].across.end)

  chain_shrinks(all)
  chain_of_tile(tile, all, out.left)
  prove tile.shrunk(at).is_like(view.shrunk(at))
  if at < all.size - 1 {
    prove rows_made(all[at + 1], all[at].colored.end, all[at].height) == all[at + 1].colored.end
    ends_filled(blender, all, is_full_size, out, view, tile, at + 1)
  }

  if at < out.layers.size {
    prove has_level(
      out.layers[at],
      view,
      at,
      all.size - 1,
      all[0].down.start,
      all[0].down.end,
      tile.offset + all[0].across.end,
    )
  }
}

// Whether nothing has changed but the shots' own rows, and the first stage's weights.
pub spec fn Blender.has_same_rows(self, before: Blender) -> Bool {
  @is_like(before, 0) and every at in 1..@stages.size { @stages[at] == before.stages[at] }
}

pub proof fn stays_written(before: Blender, blender: Blender, out: Output, tile: View, next: Int) {
  require before.has_written(0, out, tile, next), blender.has_same_rows(before)
  claim blender.has_written(0, out, tile, next)

  written_alike(before, out, blender, out, 0, tile, next)
}

// Whether each of the latest rows of the shots is the tile's part of its image's row y.
pub spec fn View.is_in(self, pixels: Pixels, width: Int, y: Int) -> Bool {
  every k, image in @images {
    pixels.get(y % kept_pixel_rows)?.get(k)?.colors.get(@c) is some(bytes)
      and width <= bytes.size
      and every x in 0..width { image.row(y).get(@offset + x) == 8 * Int(bytes[x]) }
  }
}

pub proof fn becomes_ready(blender: Blender, all: [Extent], out: Output, tile: View, y: Int) {
  require all.size > 0,
    blender.is_for(all, tile.images.size, true),
    blender.has_written(0, out, tile, y)
  require all[0].width <= tile.width - tile.offset,
    tile.is_cut or all[0].width == tile.width - tile.offset
  require all[0].colored.start <= y < all[0].colored.end
  require every row in max(y - 4, all[0].colored.start)..y + 1 {
    tile.is_in(blender.pixels, all[0].width, row)
  }

  claim blender.is_ready(0, out, tile, y)
}

pub spec fn View.is_whole(self, width: Int, height: Int, shots: Int) -> Bool {
  @offset == 0 and not @is_cut and @width == width and @height == height and @images.size == shots
}

spec fn Blender.extents(self) -> [Extent] { @stages.map(stage => stage.extent) }

spec fn Extent.is_all_of(self, view: View) -> Bool {
  view.offset == 0
    and not view.is_cut
    and @width == view.width
    and @height == view.height
    and @across.start == 0
    and @across.end == @width
    and @down.start == 0
    and @down.end == @height
}

// Whether a blender of whole images, with this many details, has been given the rows above `next`.
pub spec fn Blender.awaits(self, out: Output, view: View, details: Int, next: Int) -> Bool {
  all = @extents()
  details >= 0
    and all.size == details + 1 == out.layers.size
    and out.left == 0
    and all[0].is_all_of(view)
    and view.fits_all(all, 0)
    and @is_for(all, view.images.size, false)
    and @has_written(0, out, view, next)
    and every y in max(next - 4, 0)..next { @stages[0].has_row([], view, y) }
}

pub proof fn starts_awaiting(blender: Blender, all: [Extent], out: Output, view: View) {
  require all.size >= 1,
    are_chained(all),
    all[0].is_all_of(view),
    blender.is_for(all, view.images.size, false)
  require out.left == 0,
    out.layers.size == all.size,
    out.is_filled(view, all.size - 1, all[0].down, 0)
  claim blender.awaits(out, view, all.size - 1, 0)

  prove every at in 0..all.size { all[at].is_all_of(view.shrunk(at)) }

  starts_written(blender, all, false, out, view, view, 0)
}

pub proof fn ends_awaiting(blender: Blender, out: Output, view: View, details: Int) {
  require blender.awaits(out, view, details, view.height)
  claim have_blend(out.layers, view, details, 0, view.height, view.width)

  ends_filled(blender, blender.extents(), false, out, view, view, 0)
}

pub proof fn view_shrinks_twice(view: View, level: Int, more: Int) {
  require level >= 0, more >= 0
  claim view.shrunk(level).shrunk(more) == view.shrunk(level + more)
}
