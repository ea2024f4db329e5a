// The whole blend, on all cores. The map is written on the way down to the coarsest layer, and the
// picture on the way back up.
part proofs/fusion

import cores
import ./bands { Band, Tiling, fine_details }
import ./blend { Blender, Output, View }
import ./changes { Span }
import ./formats/writing { BandWriter, EncodedRows, File, Format, Sink }
import ./ghosts { Ghosts }
import ./layers { Doubler, Layer }
import ./motion { Motion }
import ./picture { Picture }
import ./plane { Side }
import ./pyramid { shrunk }
import ./sheet { Sheet }
import ./shot { Row, Shot }
import ./study { Study }
import ./tone { Tone }
import ./view_colors { ViewColors }
import ./weights

// All that the picture is rebuilt from.
pub data Blended { layers: List<Layer>, view_colors: ViewColors }

// `totals` has all of each shot's weight, from dark to bright. A re-exposed copy of a shot counts
// as that shot.
pub data Fusion { blended: Blended, totals: List<Int>, motion: Motion }

// Hands out bands from the top down, and lets go of the strips that no later one needs.
data Cutter { shots: List<Shot>, depth: Size, band_height: Side, top: Size = 0 }

fn Cutter.next(edit self) -> Band? {
  // Each band starts where the last one ended, and has nothing but the shots' own pixels.
  claim (result is none) == (old @top == (old @shots)[0].height)
    and shot.are_parts_of(@shots, old @shots)
  claim if result is some(band) {
    band.down.start == old @top
      and band.down.end == @top
      and shot.are_parts_of(band.shots, old @shots)
  }

  (width, height) = (@shots[0].width, @shots[0].height)
  if @top == height { return none }

  down = Span { start: @top, end: min(@top + @band_height, height) }
  rows = bands.extents(width, height, Span { start: 0, end: width }, down, @depth)[0].colored
  @top = down.end
  for edit own in @shots { own.free_above(rows.start) }
  Band { down, shots: @shots.map(own => own.rows_between(rows.start, rows.end)) }
}

// Gathers the bands' layers in order, and blends the coarser ones from what they leave.
data Collector {
  fine: List<Layer>,
  totals: List<Int>,
  blender: Blender,
  coarse: Output,
  next_row: Size = 0,
}

fn Collector.new(width: Side, height: Side, shots: Side, depth: Size) -> Collector {
  claim every view: View {
    if view.is_whole(width, height, shots) { result.has_gathered(view, depth, 0) }
  }

  all = blend.extents(
    width,
    height,
    Span { start: 0, end: width },
    Span { start: 0, end: height },
    depth,
  )
  fine = if depth <= fine_details { all.size } else { fine_details }
  (blender, coarse) =
    (Blender(all[fine..], shots, false), Output(width, fine, all[fine..], shots, true))
  prove every view: View {
    if view.is_whole(width, height, shots) and depth > fine_details {
      blender.awaits(coarse, view.shrunk(fine_details), depth - fine_details, 0)
    }
  } by {
    prove all[2].width == shrunk(width, 2) and all[2].height == shrunk(height, 2)
    blend.starts_awaiting(blender, all[fine..], coarse, view.shrunk(fine_details))
  }

  Collector {
    fine: List.filled_by(fine, level => List.filled(3, Sheet(width, level, 0))),
    totals: List.filled(shots, 0),
    blender,
    coarse,
  }
}

fn Collector.add(edit self, take band: Output, totals: [Int]) {
  claim every view: View, depth: Size, down: Span {
    if (old self).is_due(band, view, depth, down) { @has_gathered(view, depth, down.end) }
  }

  for k, total in totals { @totals[k] += total }
  for done, row in band.rest {
    invariant @next_row == old @next_row + done and @coarse.is_like(old @coarse, 0)
    invariant every view: View, depth: Size, down: Span {
      if (old self).is_due(old band, view, depth, down) and depth > fine_details {
        @blender.awaits(@coarse, view.shrunk(fine_details), depth - fine_details, @next_row)
      }
    }

    prove every view: View, depth: Size, down: Span {
      if (old self).is_due(old band, view, depth, down) and depth > fine_details {
        own = view.shrunk(fine_details)
        @next_row < own.height and blend.starts_rows(row, own, @next_row, own.width)
      }
    }

    @blender.add_blurred(@next_row, row, edit @coarse)
    @next_row += 1
  }

  append(edit @fine, take band.layers)
  proof bands_join(old self, old band, @fine)
}

fn append(edit layers: [Layer], take below: List<Layer>) {
  require below.size == layers.size
  claim every at in 0..layers.size { is_joined(layers[at], (old layers)[at], below[at]) }

  for at, layer in take below { append_colors(edit layers[at], layer) }
}

fn append_colors(edit layer: Layer, take below: Layer) {
  require below.size == layer.size
  claim is_joined(layer, old layer, below)

  for c, rows in take below { layer[c].append(rows) }
}

// Returns the layers and each shot's weight, once all of the bands have been added.
fn Collector.finish(take self) -> (List<Layer>, List<Int>) {
  claim every view: View, depth: Size {
    if @has_gathered(view, depth, view.height) { are_blend_of(result.0, view) }
  } by {
    if @has_gathered(view, depth, view.height) { gathered_all(self, view, depth) }
  }

  Collector { fine, totals, coarse, .. } = take self
  (fine + coarse.layers, totals)
}

// Whether each sample of each layer is an average of the images' own samples of that layer.
spec fn are_blend_of(layers: [Layer], view: View) -> Bool {
  layers.size >= 1 and blend.have_blend(layers, view, layers.size - 1, 0, view.height, view.width)
}

// The blend of one picture, or of copies of it, is that picture's layers, which `layers.rebuild`
// turns back into it.
pub proof fn copies_are_only_split(all: [Layer], view: View, original: pyramid.Image) {
  require are_blend_of(all, view),
    view.images.size >= 1,
    every image in view.images { image == original }
  claim layers.are_layers_of(all, view.c, original)

  prove every level in 0..all.size {
    all[level].size == 3
      and all[level][view.c].is_layer_of(original.shrunk(level), level == all.size - 1)
  } by {
    level_of_copies(all[level], view, original, level, all.size - 1)
  }
}

pub fn fuse<S: Sink + Owned>(
  take room: Study,
  take map: File<S>?,
  tiling: Tiling = Tiling {},
) -> (Fusion, S?) {
  // Shots only get into the blend by way of a tile, which covers what moved.
  claim never uses Blender.pass_on except [Band.blend_tile, Blender.add_blurred]

  (bracket, motion, rough, exact) = room.into_parts()
  (width, height, map_format) = (bracket.width, bracket.height, map?.format)
  (ghosts, depth) = (Ghosts { height, motion, rough, exact }, layers.depth_for(width, height))
  empty = Collector(width, height, bracket.shots.size, depth)
  (gathered, _) = cores.fold_stream(
    Cutter { shots: bracket.into_shots(), depth, band_height: tiling.band_height(width) },
    Cutter.next,
    :in_order,
    Gathered { collector: empty, map, view_colors: ViewColors(0) },
    band => {
      (layers, drawn, view_colors) = band.blend(ghosts, depth, tiling.width)
      map_rows = map_format.map(format => encode(drawn.rows, format, width))
      BlendedBand { layers, totals: drawn.totals, map_rows, view_colors }
    },
    (edit so_far, take blended) => so_far.add(blended),
  )

  gathered.finish(ghosts.motion)
}

// What one core makes of a band.
data BlendedBand {
  layers: Output,
  totals: List<Int>,
  map_rows: EncodedRows?,
  view_colors: ViewColors,
}

fn encode(rows: [Row], format: Format, width: Side) -> EncodedRows {
  var writer = BandWriter(format, width)
  for row in rows { writer.add(row) }
  writer.finish()
}

// The bands so far, from the top down. The map's rows go straight to its file.
data Gathered<S> { collector: Collector, map: File<S>?, view_colors: ViewColors }

fn Gathered.add<S: Sink>(edit self, take band: BlendedBand) {
  BlendedBand { layers, totals, map_rows, view_colors } = take band
  @collector.add(layers, totals)
  if edit @map is some(file) and map_rows is some(rows) { file.add(rows) }
  @view_colors.append(view_colors)
}

fn Gathered.finish<S: Sink>(take self, take motion: Motion) -> (Fusion, S?) {
  Gathered { collector, map, view_colors } = take self
  (layers, totals) = collector.finish()
  sink = if take map is some(file) { file.finish() } else { none }
  (Fusion { blended: Blended { layers, view_colors }, totals, motion }, sink)
}

// The same steps as `fuse` takes, in a plain loop. A proof can't follow a fold on several cores, so
// this shows that their claims fit together, and a test that the two agree.
pub fn blend_in_turn(shots: [Shot], ghosts: Ghosts, tiling: Tiling) -> List<Layer> {
  require shots.size >= 1
  claim every view: View {
    if view.offset == 0 and not view.is_cut and ghosts.shows(shots, view) {
      are_blend_of(result, view)
    }
  }

  (width, height) = (shots[0].width, shots[0].height)
  depth = layers.depth_for(width, height)
  var cutter = Cutter { shots: copy shots, depth, band_height: tiling.band_height(width) }
  var all = Collector(width, height, shots.size, depth)
  loop {
    invariant shot.are_parts_of(cutter.shots, shots) and cutter.band_height % 16 == 0
    invariant cutter.top == height or (cutter.top < height and cutter.top % 16 == 0)
    invariant every view: View {
      if view.is_whole(width, height, shots.size) and ghosts.shows(shots, view) {
        all.has_gathered(view, depth, cutter.top)
      }
    }

    band = cutter.next() else break
    prove shot.are_parts_of(band.shots, shots)
    (out, drawn, _) = band.blend(ghosts, depth, tiling.width)
    prove every view: View {
      if view.is_whole(width, height, shots.size) and ghosts.shows(shots, view) {
        all.is_due(out, view, depth, band.down)
      }
    } by {
      parts_show(ghosts, band.shots, shots, view)
    }

    all.add(out, drawn.totals)
  }

  all.finish().0
}

// A blend that's rebuilt up to its finest layer. That one is added as each row is needed.
data Rebuilt {
  width: Side,
  height: Side,
  detail: Layer,
  half: Layer,
  tone: Tone,
  view_colors: ViewColors,
}

fn Rebuilt.new(take blended: Blended) -> Rebuilt {
  (detail, half) = layers.rebuild_half(take blended.layers)
  (width, height, tone) = (detail[0].width, detail[0].height, Tone(detail, half))
  Rebuilt { width, height, detail, half, tone, view_colors: take blended.view_colors }
}

// Each core finishes this many rows at a time.
fn Rebuilt.band_height(self) -> Side { Tiling { height: 32 }.band_height(@width) }

// Calls `visit` with each finished row of the band that starts at `top`, and with its y.
fn Rebuilt.each_row(self, top: Size, visit: fn(Size, Row)) {
  var doubler = Doubler(@width), row = Row(@width)
  for y in top..min(top + @band_height(), @height) {
    for c, color in @detail { doubler.add(color, y, @half, c) }
    @tone.apply(doubler.rows, edit row)
    @view_colors.restore(y, edit row)
    visit(y, row)
  }
}

pub fn write_picture<S: Sink + Owned>(take blended: Blended, take file: File<S>) -> S {
  (rebuilt, format) = (Rebuilt(blended), file.format)
  band_height = rebuilt.band_height()
  written = cores.fold(
    List.filled_by(rebuilt.height.ceil_div(band_height), band => band * band_height),
    :in_order,
    file,
    top => {
      var writer = BandWriter(format, rebuilt.width)
      rebuilt.each_row(top, (_, row) => writer.add(row))
      writer.finish()
    },
    (edit so_far, take encoded) => so_far.add(encoded),
  )

  written.finish()
}

// Returns the picture that `write_picture` writes.
pub fn to_picture(take blended: Blended) -> Picture {
  rebuilt = Rebuilt(blended)
  Rebuilt { width, height, .. } = rebuilt
  var rows = List.filled(height, List<u8>())
  rows.parallel_chunks(rebuilt.band_height(), (top, edit band) => {
    rebuilt.each_row(top, (y, row) => { band[y - top] = row.joined(width) })
  })

  Picture { width, height, rows }
}
