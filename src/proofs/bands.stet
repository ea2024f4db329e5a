// What a band's tiles are given, and where they lie.
part of bands

spec fn holds_copies(
  blender: Blender,
  ghosts: Ghosts,
  shots: [Shot],
  columns: Span,
  top: Int,
  bottom: Int,
) -> Bool {
  every y in top..bottom {
    blender.pixels.get(y % blend.kept_pixel_rows) is some(by_shot)
      and ghosts.are_copies(by_shot, shots, columns, y)
  }
}

// Whether a tile is next in line, with its margins.
spec fn Band.is_next(
  self,
  view: View,
  across: Span,
  columns: Span,
  depth: Int,
  out: Output,
) -> Bool {
  out.left == across.start
    and across.start % (32 << fine_details) == 0
    and across.start < across.end <= view.width
    and columns.start == max(across.start - margin, 0)
    and columns.end == min(across.end + margin, view.width)
    and out.is_filled(view, min(depth, fine_details), @down, across.start)
}

proof fn copies_are_in(
  band: Band,
  ghosts: Ghosts,
  view: View,
  pixels: blend.Pixels,
  columns: Span,
  y: Int,
) {
  require band.shows(ghosts, view),
    0 <= columns.start < columns.end <= view.width,
    0 <= y < view.height
  require pixels.get(y % blend.kept_pixel_rows) is some(by_shot)
    and ghosts.are_copies(by_shot, band.shots, columns, y)
  claim view.within(columns).is_in(pixels, columns.end - columns.start, y)
}
