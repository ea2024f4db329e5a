// The whole blend, on all cores. The map is written on the way down to the coarsest layer, and the
// picture on the way back up.
import cores
import ./bands { Band, Tiling, fine_details }
import ./blend { Blender, Output }
import ./changes { Span }
import ./formats/writing { BandWriter, File, Sink }
import ./ghosts { Ghosts }
import ./layers { Doubler, Layer }
import ./motion { Motion }
import ./plane { Side }
import ./sheet { Sheet }
import ./shot { Row, Shot }
import ./study { Study }
import ./tone { Tone }

// `totals` has all of each shot's weight, from dark to bright. A re-exposed copy of a shot counts
// as that shot.
pub data Fusion { layers: List<Layer>, totals: List<Int>, motion: Motion }

// Hands out bands from the top down, and lets go of the strips that no later one needs.
data Cutter { shots: List<Shot>, depth: Size, band_height: Side, top: Size = 0 }

fn Cutter.next(edit self) -> Band? {
  (width, height) = (@shots[0].width, @shots[0].height)
  if @top == height { return none }

  down = Span { start: @top, end: min(@top + @band_height, height) }
  rows = bands.extents(width, height, Span { start: 0, end: width }, down, @depth)[0].colored
  @top = down.end
  for edit own in @shots { own.free_above(rows.start) }
  Band { down, shots: @shots.map(own => own.rows_between(rows.start, rows.end)) }
}

// Gathers the bands' layers in order, and blends the coarser ones from what they leave.
data Collector {
  fine: List<Layer>,
  totals: List<Int>,
  blender: Blender,
  coarse: Output,
  next_row: Size = 0,
}

fn Collector.new(width: Side, height: Side, shots: Side, depth: Size) -> Collector {
  all = blend.extents(
    width,
    height,
    Span { start: 0, end: width },
    Span { start: 0, end: height },
    depth,
  )
  fine = if depth <= fine_details { all.size } else { fine_details }
  Collector {
    fine: List.filled_by(fine, level => List.filled(3, Sheet(width, level, 0))),
    totals: List.filled(shots, 0),
    blender: Blender(all[fine..], shots, false),
    coarse: Output(width, fine, all[fine..], shots, true),
  }
}

fn Collector.add(edit self, take band: Output, totals: [Int]) {
  for k, total in totals { @totals[k] += total }
  for row in band.rest {
    @blender.add_blurred(@next_row, row, edit @coarse)
    @next_row += 1
  }

  for at, layer in take band.layers {
    for c, rows in take layer { @fine[at][c].append(rows) }
  }
}

pub fn fuse<S: Sink + Owned>(
  take room: Study,
  take map: File<S>,
  tiling: Tiling = Tiling {},
) -> (Fusion, S) {
  // Shots only get into the blend by way of a tile, which covers what moved.
  claim never uses Blender.pass_on except [Band.blend_tile, Blender.add_blurred]

  (bracket, motion, rough, exact) = room.into_parts()
  (width, height, format) = (bracket.width, bracket.height, map.format)
  (ghosts, depth) = (Ghosts { height, motion, rough, exact }, layers.depth_for(width, height))
  empty = Collector(width, height, bracket.shots.size, depth)
  ((all, written), _) = cores.fold_stream(
    Cutter { shots: bracket.into_shots(), depth, band_height: tiling.band_height(width) },
    Cutter.next,
    :in_order,
    (empty, map),
    band => {
      (out, drawn) = band.blend(ghosts, depth, tiling.width)
      var writer = BandWriter(format, width)
      for row in drawn.rows { writer.add(row) }
      (out, drawn.totals, writer.finish())
    },
    (edit so_far, take blended) => {
      (out, totals, encoded) = take blended
      so_far.0.add(out, totals)
      so_far.1.add(encoded)
    },
  )

  Collector { fine, totals, coarse, .. } = take all
  (Fusion { layers: fine + coarse.layers, totals, motion: ghosts.motion }, written.finish())
}

pub fn write_picture<S: Sink + Owned>(take all: List<Layer>, take file: File<S>) -> S {
  detail = all.remove(0)
  half = layers.rebuild(all)
  (tone, format) = (Tone(detail, half), file.format)
  Sheet { width, height, .. } = detail[0]
  band_height = Tiling { height: 32 }.band_height(width)
  tops = List.filled_by(height.ceil_div(band_height), band => band * band_height)
  written = cores.fold(
    tops,
    :in_order,
    file,
    top => {
      var writer = BandWriter(format, width), doubler = Doubler(width), row = Row(width)
      for y in top..min(top + band_height, height) {
        for c, color in detail { doubler.add(color, y, half, c) }
        tone.apply(doubler.rows, edit row)
        writer.add(row)
      }

      writer.finish()
    },
    (edit so_far, take encoded) => so_far.add(encoded),
  )

  written.finish()
}
