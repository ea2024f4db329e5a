// Shows where each part of the picture came from.
import codec
import cpu/simd512
import ./changes { Span }
import ./motion { Motion, Place }
import ./plane { Side }
import ./shot { Row }
import ./weights { Sample }

// The colors run from blue for the darkest shot, through green, to red for the brightest. With
// three shots, each color of the map is the weight of one shot.
pub fn color_of(shot: Int, shots: Int) -> [u8; 3] {
  require 0 <= shot < shots, shots >= 2

  along = 510 * shot / (shots - 1) - 255
  [u8(max(along, 0)), u8(255 - along.abs()), u8(max(-along, 0))]
}

// One color of the map. It has a row of that color for each shot that has any, from `first` on.
data Paint { first: Size, rows: List<List<Sample>> }

// Some rows of the map, and all of each shot's weight in them.
pub type MapRows {
  pub readonly rows: List<Row>,
  pub readonly totals: List<Int>,
  top: Size,
  paints: List<Paint>,
  mixed: List<i16>,
}

// It will be drawn at most `at_once` pixels at a time.
pub fn MapRows.new(width: Side, down: Span, shots: Side, at_once: Side) -> MapRows {
  MapRows {
    rows: List.filled_by(down.size(), _ => Row(width)),
    totals: List.filled(shots, 0),
    top: down.start,
    paints: List.filled_by(3, c => {
      levels = List.filled_by(shots, k => i16(color_of(k, shots)[c]))
      rows = levels.filter(level => level > 0).map(level => List<Sample>.filled(at_once, level))
      Paint { first: levels.find_where(level => level > 0) else 0, rows }
    }),
    mixed: List.filled(at_once, i16(0)),
  }
}

// Draws the pixels `across` of row y, given the blend's weights for the columns from `left` on.
// The blend shares a place's weight among copies of its source, which count as the source.
pub fn MapRows.draw(
  edit self,
  blended: weights.Row,
  left: Size,
  across: Span,
  y: Size,
  motion: Motion,
) {
  // What's drawn and counted has a place's weight on its source alone, and the blend's
  // weights everywhere else.
  claim MapRows.mix.calls.size == 1
  claim before MapRows.mix(_, shown, from, drawn, drawn_y) {
    from == across.start - left
      and drawn == across
      and drawn_y == y
      and every x in across.start..across.end {
        match motion.source(x, y) {
          some(source) => weights.is_only_from(shown, x - left, source)
          none => weights.are_alike_at(shown, blended, x - left)
        }
      }
  }

  (runs, skipped) = (motion.runs_within(across, y), across.start - left)
  if runs.is_empty() { return @mix(blended, skipped, across, y) }

  var own = copy blended
  for at, (run, source) in runs {
    invariant every x in across.start..across.end {
      if any (done, _) in runs[..at] { done.start <= x - across.start < done.end } {
        motion.source(x, y) is some(shot) and weights.is_only_from(own, x - left, shot)
      } else {
        weights.are_alike_at(own, blended, x - left)
      }
    }

    own.give_all_to(source, skipped + run.start, skipped + run.end)
  }

  @mix(own, skipped, across, y)

  edit row = @rows[y - @top]
  for x in motion.outline_within(across, y) {
    for c in 0..3 { row.colors[c][x] = 255 }
  }
}

simd fn MapRows.mix(edit self, row: weights.Row, skipped: Size, across: Span, y: Size) {
  simd512.enable()
  for c, paint in @paints {
    row.mix(skipped, paint.first, paint.rows, edit @mixed[..across.size().round_up(32)])
    edit out = @rows[y - @top].colors[c][across.start..across.end]
    for x, level in @mixed[..out.size] { out[x] = u8(level) }
  }

  for k, of_shot in row.by_shot {
    @totals[k] += of_shot[skipped..skipped + across.size()].sum(weight => Int(weight))
  }
}

// Returns the map's key: a line for each shot and each place. Names go from dark to bright.
pub fn key(totals: [Int], motion: Motion, names: [Str]) -> List<Text> {
  pixels = F64(totals.sum() / weights.total)
  var lines = List<Text>()
  for shot, name in names {
    percent = 100.0 * F64(totals[shot]) / F64(weights.total) / pixels
    lines.push(
      "#{codec.hex(color_of(shot, names.size))} {percent.to_fixed(1).pad_start(5)}% {name}"
    )
  }

  for Place { across, down, shot } in motion.places {
    size = "{across.size()}x{down.size()}"
    lines.push("moved: {size} at {across.start},{down.start}, taken from {names[shot]}")
  }

  lines
}
