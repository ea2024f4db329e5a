// What a band's tiles are given, and where they lie.
part of bands

// Whether a tile is next in line, with its margins.
spec fn Band.is_next(
  self,
  view: View,
  across: Span,
  columns: Span,
  depth: Int,
  out: Output,
) -> Bool {
  out.left == across.start
    and across.start % (32 << fine_details) == 0
    and across.start < across.end <= view.width
    and columns.start == max(across.start - margin, 0)
    and columns.end == min(across.end + margin, view.width)
    and out.is_filled(view, min(depth, fine_details), @down, across.start)
}

proof fn copies_are_in(
  band: Band,
  ghosts: Ghosts,
  view: View,
  pixels: blend.Pixels,
  columns: Span,
  y: Int,
) {
  require band.shows(ghosts, view),
    0 <= columns.start < columns.end <= view.width,
    0 <= y < view.height
  require pixels.get(y % blend.kept_pixel_rows) is some(by_shot)
    and ghosts.are_copies(by_shot, band.shots, columns, y)
  claim view.within(columns).is_in(pixels, columns.end - columns.start, y)
}

// What a call of `blend_tile` was given, and the extents of its layers.
spec data Tile {
  band: Band,
  ghosts: Ghosts,
  across: Span,
  columns: Span,
  depth: Int,
  all: List<blend.Extent>,
  out: Output,
}

spec fn Tile.suits(self, view: View) -> Bool {
  @band.shows(@ghosts, view) and @band.is_next(view, @across, @columns, @depth, @out)
}

// Whether a blender has this tile's extents, which are far enough from its edges.
spec fn Tile.is_laid_out(self, blender: Blender) -> Bool {
  @all.size >= 1
    and @all.size == min(@depth, fine_details) + 1
    and blender.is_for(@all, @band.shots.size, true)
    and @all[0].width == @columns.end - @columns.start
    and @all[0].down == @band.down
    and @all[0].across.start == @across.start - @columns.start
    and @all[0].across.end == @across.end - @columns.start
    and every view: View {
      if @suits(view) { view.within(@columns).fits_all(@all, @out.left) }
    }
}

spec fn Tile.has_written(self, blender: Blender, out: Output, next: Int) -> Bool {
  every view: View {
    if @suits(view) { blender.has_written(0, out, view.within(@columns), next) }
  }
}

spec fn Tile.holds_copies(self, blender: Blender, top: Int, bottom: Int) -> Bool {
  every y in top..bottom {
    blender.pixels.get(y % blend.kept_pixel_rows) is some(by_shot)
      and @ghosts.are_copies(by_shot, @band.shots, @columns, y)
  }
}

proof fn tile_starts(tile: Tile, blender: Blender) {
  require tile.is_laid_out(blender)
  claim tile.has_written(blender, tile.out, tile.all[0].colored.start)

  prove every view: View {
    if tile.suits(view) {
      blender.has_written(0, tile.out, view.within(tile.columns), tile.all[0].colored.start)
    }
  } by {
    blend.starts_written(blender, tile.all, true, tile.out, view, view.within(tile.columns), 0)
  }
}

// Reading and weighing a row undoes nothing, and then row y can be passed on.
proof fn tile_goes_on(tile: Tile, before: Blender, blender: Blender, out: Output, y: Int) {
  require tile.is_laid_out(blender), blender.has_same_rows(before), y < tile.all[0].colored.end
  require tile.has_written(before, out, max(y, tile.all[0].colored.start))
  require tile.holds_copies(blender, max(y - 4, tile.all[0].colored.start), y + 1)
  claim every view: View {
    if tile.suits(view) {
      blender.has_written(0, out, view.within(tile.columns), max(y, tile.all[0].colored.start))
        and (y < tile.all[0].colored.start
          or blender.is_ready(0, out, view.within(tile.columns), y))
    }
  } by {
    (own, first) = (view.within(tile.columns), tile.all[0].colored.start)
    blend.stays_written(before, blender, out, own, max(y, first))
    if y >= first {
      // The covered rows are those of the images.
      prove every row in max(y - 4, first)..y + 1 {
        own.is_in(blender.pixels, tile.all[0].width, row)
      } by {
        copies_are_in(tile.band, tile.ghosts, view, blender.pixels, tile.columns, row)
      }

      blend.becomes_ready(blender, tile.all, out, own, y)
    }
  }
}

proof fn tile_ends(tile: Tile, blender: Blender, out: Output) {
  require tile.is_laid_out(blender), out.is_like(tile.out, 0)
  require tile.has_written(blender, out, max(tile.all[0].colored.start, tile.all[0].colored.end))
  claim every view: View {
    if tile.suits(view) {
      out.is_filled(view, tile.all.size - 1, tile.band.down, tile.across.end)
    }
  } by {
    blend.ends_filled(blender, tile.all, true, out, view, view.within(tile.columns), 0)
  }
}
