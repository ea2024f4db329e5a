// Gives the view its own colors back.
//
// The coarse layers are wider than a window, so they add the walls' color to it. In the view, the
// blend therefore only says how bright a pixel is, and its color comes from that pixel of the
// shots. The room keeps the blend's colors, which are richer than the shots' own.
import cpu/simd512
import ./changes { Span }
import ./plane { Side }
import ./ratios
import ./response { burnt_out }
import ./shot { Row }

const lanes = 32

const whole_share = 64
type Share = u8 where it <= whole_share

// A pixel is in the view if a bright shot burns it out, and partly so from this many levels below.
const view_fade = 32

// From this level up, a camera may have faded a color too far for the view to take it.
const too_faded = 240

// The pixels from `left` on, in the shots' own colors, and how far each is in the view.
data Piece { left: Size, shares: [Share; lanes], colors: [[u8; lanes]; 3] }

// Some rows of a picture. Each has only the pieces that are at least partly in the view.
pub type ViewColors { rows: List<List<Piece>> }

pub fn ViewColors.new(height: Size) -> ViewColors {
  ViewColors { rows: List.filled(height, List<Piece>()) }
}

// Adds the rows that come next.
pub fn ViewColors.append(edit self, take below: ViewColors) { @rows.append(below.rows) }

// The brightest of five or more shots often burns out the room as well.
fn bright_shot(shots: Side) -> Size { (3 * (shots - 1)).ceil_div(4) }

// Notes the pixels `across` of row y, given the shots from column `left` on.
pub simd fn ViewColors.note(edit self, by_shot: [Row], left: Size, across: Span, y: Size) {
  simd512.enable()
  bright = bright_shot(by_shot.size)
  for start in across.start - left..across.end - left by lanes {
    (shares, has_view) = shares_at(by_shot[bright], start)
    if not has_view { continue }

    var colors = colors_at(by_shot[0], start)
    for shot in 1..bright {
      lean_toward(edit colors, colors_at(by_shot[shot], start), too_faded)
    }

    // The bright shot only counts on the way into the view, where the darker ones may be grainy.
    lean_toward(edit colors, colors_at(by_shot[bright], start), burnt_out)
    @rows[y].push(Piece { left: left + start, shares, colors })
  }
}

inline fn lanes_at(row: Row, c: Size, start: Size) -> [u8; lanes] {
  samples = row.colors[c][start..start + lanes]
  var own = [u8(0); lanes]
  for k in 0..lanes { own[k] = samples[k] }
  own
}

inline fn colors_at(row: Row, start: Size) -> [[u8; lanes]; 3] {
  [lanes_at(row, 0, start), lanes_at(row, 1, start), lanes_at(row, 2, start)]
}

inline fn highest(colors: [[u8; lanes]; 3]) -> [u8; lanes] {
  var tops = [u8(0); lanes]
  for k in 0..lanes { tops[k] = max(colors[0][k], max(colors[1][k], colors[2][k])) }
  tops
}

// Also returns whether any is above 0.
inline fn shares_at(bright: Row, start: Size) -> ([Share; lanes], Bool) {
  levels = highest(colors_at(bright, start))
  var shares: [Share; lanes] = [0; lanes], largest = u8(0)
  for k in 0..lanes {
    above = levels[k].clamp(burnt_out - view_fade, burnt_out) - (burnt_out - view_fade)
    shares[k] = above * (whole_share / view_fade)
  }

  for k in 0..lanes { largest = max(largest, shares[k]) }
  (shares, largest > 0)
}

// A brighter shot's colors have less grain, so they gain a share for each level that they're below
// the limit. The blend's weights won't do for this, since near white one level can swing them.
inline fn lean_toward(edit colors: [[u8; lanes]; 3], brighter: [[u8; lanes]; 3], limit: u8) {
  levels = highest(brighter)
  var says: [Share; lanes] = [0; lanes]
  for k in 0..lanes { says[k] = min(limit - min(levels[k], limit), whole_share) }
  for c in 0..3 {
    for k in 0..lanes { colors[c][k] = toward(colors[c][k], brighter[c][k], says[k]) }
  }
}

// Recolors the view in row y of the blend.
pub simd fn ViewColors.restore(self, y: Size, edit row: Row) {
  // No pixel's highest color rises, so nothing newly burns out.
  claim is_no_brighter(row, old row)

  simd512.enable()
  for piece in @rows[y] {
    invariant is_no_brighter(row, old row)

    piece.restore(edit row)
  }
}

spec fn is_no_brighter(row: Row, before: Row) -> Bool {
  every x: Int { highest_at(row, x) <= highest_at(before, x) }
}

spec fn highest_at(row: Row, x: Int) -> Int {
  max(row.colors[0].get(x) else 0, max(row.colors[1].get(x) else 0, row.colors[2].get(x) else 0))
}

const gain_bits = 7

// The blend brightens the view. Keeping a pixel's colors as far apart as they were would pale it,
// and keeping them in proportion would be more vivid than the room, so this goes 5/8 of the way.
inline fn Piece.restore(self, edit row: Row) {
  claim is_no_brighter(row, old row)

  blend = colors_at(row, @left)
  (tops, own_tops) = (highest(blend), highest(@colors))
  var gains = [u16(0); lanes]
  for k in 0..lanes {
    between = (5 * u32(tops[k]) + 3 * u32(own_tops[k])) << (gain_bits - 3)
    gains[k] = u16(ratios.part_of(between, 1, max(u32(own_tops[k]), 1)))
  }

  for c in 0..3 {
    var wanted = [u8(0); lanes]
    for k in 0..lanes {
      gap = (u16(own_tops[k] - @colors[c][k]) * gains[k] + (1 << gain_bits) / 2) >> gain_bits
      wanted[k] = tops[k] - u8(min(gap, u16(tops[k])))
    }

    edit out = row.colors[c][@left..@left + lanes]
    for k in 0..lanes { out[k] = toward(blend[c][k], wanted[k], @shares[k]) }
  }
}

inline fn toward(level: u8, wanted: u8, share: Share) -> u8 {
  claim result <= max(level, wanted)

  sum = u16(level) * u16(whole_share - share) + u16(wanted) * u16(share)
  u8((sum + whole_share / 2) / whole_share)
}
