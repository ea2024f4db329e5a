// Blends the finest layers of a band of rows, one tile at a time.
part proofs/bands

import ./blend { Blender, Output, View }
import ./changes { Span }
import ./ghosts { Ghosts }
import ./plane { Side }
import ./score { Gray }
import ./shot { Shot, group }
import ./source_map
import ./view_colors { ViewColors }

// A band has this many of the details. Each one more would double the rows that it shares with its
// neighbors.
pub const fine_details = 2

// A tile is blended as if it were a picture by itself, with this many more columns on each side.
// Their own edges only spoil the nearest 10.
const margin = 32

// Any sizes give the same picture. With these, a tile's rows stay in a core's own cache.
pub data Tiling { width: TileWidth = 2048, height: BandHeight = 64, least_pixels: Side = 4096 }
pub type TileWidth = Side where it % (32 << fine_details) == 0
pub type BandHeight = Side where it % (2 * shot.strip_height) == 0

// A very narrow picture has taller bands, so that each is worth setting up.
pub fn Tiling.band_height(self, width: Side) -> Side {
  claim result % (2 * shot.strip_height) == 0

  @least_pixels.ceil_div(width).round_up(@height)
}

// The shots only have the strips that the band needs.
pub data Band { down: Span, shots: List<Shot> }

pub fn extents(
  width: Side,
  height: Side,
  across: Span,
  down: Span,
  depth: Size,
) -> List<blend.Extent> {
  blend.extents(width, height, across, down, min(depth, fine_details))
}

pub spec fn Band.shows(self, ghosts: Ghosts, view: View) -> Bool {
  ghosts.shows(@shots, view)
    and @down.start % (1 << fine_details) == 0
    and 0 <= @down.start < @down.end <= view.height
}

pub fn Band.blend(
  self,
  ghosts: Ghosts,
  depth: Size,
  tile_width: TileWidth,
) -> (Output, source_map.MapRows, ViewColors) {
  claim result.0.layers.size == if depth <= fine_details { depth + 1 } else { fine_details }

  // Whatever the tiles, each sample is an average of the covered shots' own samples of that layer.
  claim every view: View {
    if @shows(ghosts, view) {
      result.0.is_filled(view, min(depth, fine_details), @down, view.width)
    }
  }

  Shot { width, height, .. } = @shots[0]
  whole = extents(width, height, Span { start: 0, end: width }, @down, depth)
  var out = Output(width, 0, whole, @shots.size, depth <= fine_details)
  var map = source_map.MapRows(width, @down, @shots.size, tile_width)
  var colors = ViewColors(@down.size()), start: Size = 0
  while start < width {
    invariant out.layers.size == if depth <= fine_details { depth + 1 } else { fine_details }
    invariant start == width or (start < width and start % (32 << fine_details) == 0)
    invariant every view: View {
      if @shows(ghosts, view) { out.is_filled(view, min(depth, fine_details), @down, start) }
    }

    out.left = start
    across = Span { start, end: min(start + tile_width, width) }
    columns = Span { start: max(start - margin, 0), end: min(across.end + margin, width) }
    @blend_tile(ghosts, across, columns, depth, edit out, edit map, edit colors)
    start = across.end
  }

  (out, map, colors)
}

// Blends the pixels `across`, which `columns` has with their margins.
fn Band.blend_tile(
  self,
  ghosts: Ghosts,
  across: Span,
  columns: Span,
  depth: Size,
  edit out: Output,
  edit map: source_map.MapRows,
  edit colors: ViewColors,
) {
  claim out.layers.size == old out.layers.size

  claim every view: View {
    if @shows(ghosts, view) and @is_next(view, across, columns, depth, old out) {
      out.is_filled(view, min(depth, fine_details), @down, across.end)
    }
  }

  own = Span { start: across.start - columns.start, end: across.end - columns.start }
  all = extents(columns.size(), @shots[0].height, own, @down, depth)
  (colored, weighed) = (all[0].colored, all[0].weighed)

  var blender = Blender(all, @shots.size, true)
  var grays =
    List.filled_by(3, _ => blend.blank<Gray>(@shots.size, all[0].row_size() + 2 * score.spare, 0))
  spec tile = Tile { band: self, ghosts, across, columns, depth, all, out }
  proof tile_starts(tile, blender)
  for y in colored.start - 1..colored.end {
    // The output has all that the rows above y allow.
    invariant tile.has_written(blender, out, max(y, colored.start))

    // The blender holds the last few rows of the shots, with what moved covered.
    invariant tile.holds_copies(blender, max(y - 4, colored.start), min(y + 1, colored.end))

    spec before = blender

    // A row's scores depend on the next one.
    if colored.has(y + 1) {
      edit by_shot = blender.pixels[(y + 1) % blend.kept_pixel_rows]
      ghosts.read_copies(@shots, columns, y + 1, min(y + 3, colored.end - 1), edit by_shot)
      if weighed.start - 1 <= y + 1 <= weighed.end {
        for k, row in by_shot {
          score.find_grays(
            row.colors[0],
            row.colors[1],
            row.colors[2],
            columns.size(),
            edit grays[(y + 1) % 3][k],
          )
        }
      }
    }

    if weighed.has(y) { weigh(edit blender, grays, ghosts, columns, y) }
    if @down.has(y) {
      map.draw(blender.weights(y), columns.start, across, y, ghosts.motion)
      covered = blender.pixels[y % blend.kept_pixel_rows][..]
      colors.note(covered, columns.start, across, y - @down.start)
    }

    proof tile_goes_on(tile, before, blender, out, y)
    if colored.has(y) { blender.pass_on(y, edit out) }
  }

  proof tile_ends(tile, blender, out)
}

fn weigh(edit blender: Blender, grays: [List<List<Gray>>], ghosts: Ghosts, columns: Span, y: Size) {
  claim blender.pixels == old blender.pixels
  claim blender.has_same_rows(old blender)

  (above, below) = (grays[max(y - 1, 0) % 3][..], grays[min(y + 1, ghosts.height - 1) % 3][..])
  beside = ghosts.motion.border_within(columns, y)
  blender.weigh(y, (pixels, k, edit scores) => {
    colors = pixels[y % blend.kept_pixel_rows][k].colors[..]
    score.score_row(
      colors[0],
      colors[1],
      colors[2],
      above[k],
      grays[y % 3][k],
      below[k],
      edit scores,
    )
    for x in beside {
      scores[x - columns.start] = ghosts.score_beside(pixels, columns, k, x - columns.start, y)
    }
  })
}
