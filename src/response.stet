// Learns from two shots how a level in one shows in the other. That depends on the exposures and
// on the camera, and we know neither.
import parallel
import cpu/simd512
import ./ratios
import ./tally { Tally }

const levels = 256

// Noise and compression may move a level this far, in either shot.
pub const usual_tolerance = 8

// Two shots match closely if their levels fit within this much, in either shot.
pub const close_tolerance = 2

// Near white, cameras bend colors and JPEG scatters burnt-out pixels, so a higher level than this
// isn't trusted to say any more.
pub const nearly_white = 224

pub const burnt_out = 250

// A point on the curve from one shot's levels to the other's.
data Point { from: Int, to: Int }

// The points rise from left to right. Levels that the first shot lacks have none.
pub type Curve { points: List<Point> }

// `forward` goes from the first shot to the second.
pub data Response { forward: Curve, backward: Curve }

// Compares one color of two shots, given a tally's counts.
fn learn(counts: [Int]) -> Response {
  require counts.size == levels * levels

  var turned = List.filled(levels * levels, 0)
  for first in 0..levels by 8 {
    for to in 0..levels {
      for from in first..first + 8 { turned[to * levels + from] = counts[from * levels + to] }
    }
  }

  Response { forward: fit(counts), backward: fit(turned) }
}

// Finds the rising curve that has the most evidence along it. More light never gives a lower
// level, so a moving object can't pull the curve far without losing the rest of the room.
simd fn fit(counts: [Int]) -> Curve {
  simd512.enable()

  // best[from + 1][to] is the most evidence that a curve can have gathered on reaching that point,
  // or one below it.
  var best = List.filled(levels + 1, [u32(0); levels])
  for from in 0..levels {
    evidence = evidence_for(counts.chunk(from, levels))
    var most = u32(0)
    for to in 0..levels {
      most = max(most, best[from][to] + evidence[to])
      best[from + 1][to] = most
    }
  }

  var points = List<Point>(), to = levels - 1
  for from in reverse 0..levels {
    most = best[from + 1][to]
    to = best[from + 1].partition_point(gathered => gathered < most)
    if most > best[from][to] { points.push(Point { from, to }) }
  }

  Curve { points: points.reversed() }
}

// With the root, a ridge across many levels outweighs the single lump that a plain object makes.
// These whole numbers are far too small for an F64 to round them.
inline fn evidence_for(counts: [Int]) -> [u32; levels] {
  require counts.size == levels

  var padded = [0.0; levels + 4], evidence = [u32(0); levels]
  for to in 0..levels { padded[to + 2] = F64(counts[to]) }
  for to in 0..levels {
    nearby =
      padded[to] + padded[to + 4] + 2.0 * (padded[to + 1] + padded[to + 3]) + 3.0 * padded[to + 2]
    evidence[to] = u32((16.0 * nearby).sqrt().to_int_clamped(0, i32.max_value()))
  }

  evidence
}

// The nearest points on each side of a level. Past the last one, that's black or white.
fn Curve.at_or_below(self, level: Int) -> Point {
  @points.get(@points.partition_point(point => point.from <= level) - 1)
    else Point { from: 0, to: 0 }
}

fn Curve.at_or_above(self, level: Int) -> Point {
  @points.get(@points.partition_point(point => point.from < level))
    else Point { from: 255, to: 255 }
}

// Returns what each level most likely is in the other shot.
pub fn Curve.predictions(self) -> List<u8> {
  List.filled_by(levels, level => {
    (low, high) = (@at_or_below(level), @at_or_above(level))
    if low.from == high.from {
      return u8(if level == 0 { high.to } else { low.to })
    }

    u8(low.to + (high.to - low.to) * (level - low.from) / (high.from - low.from))
  })
}

// Given the response from the second shot to a third, returns the one from the first to the third.
pub fn Response.then(self, next: Response) -> Response {
  Response { forward: @forward.then(next.forward), backward: next.backward.then(@backward) }
}

fn Curve.then(self, next: Curve) -> Curve {
  predictions = next.predictions()
  Curve { points: @points.map(point => Point { from: point.from, to: predictions[point.to] }) }
}

// A burnt-out point only says that something was too bright to measure, such as the view.
fn Curve.last_measured(self) -> Point? {
  @points.last_where(point => 0 < point.from < burnt_out and point.to < burnt_out)
}

fn Response.completed(self) -> Response {
  Response { forward: @forward.completed(), backward: @backward.completed() }
}

// Gives every level a point, and carries on in proportion beyond the last that was measured.
// Otherwise a pale face would be darkened to the colors of the view, as what's usually burnt out.
fn Curve.completed(self) -> Curve {
  last = @last_measured() else return self
  points = List.filled_by(levels, from => {
    if from <= last.from {
      return Point { from, to: on_line(@at_or_below(from), @at_or_above(from), from) }
    }

    // A level that was seen to burn out still does, as do those above it.
    at_least = @at_or_below(min(from, burnt_out - 1)).to
    Point { from, to: on_line(Point { from: 0, to: 0 }, last, from).clamp(at_least, 255) }
  })

  Curve { points }
}

// This rounds to the nearest level, since rounding down would add up from shot to shot.
fn on_line(low: Point, high: Point, from: Int) -> Int {
  span = high.from - low.from
  if span == 0 { return low.to }
  low.to + ((high.to - low.to) * (from - low.from) + span / 2) / span
}

// The lowest and highest level in a patch of pixels.
pub data Range { low: u8, high: u8 }

// For each level in either shot, the range that it could have in the other.
pub type Limits { pub readonly forward: List<Range>, pub readonly backward: List<Range> }

pub fn Response.limits(self, tolerance: Int = usual_tolerance) -> Limits {
  Limits { forward: @forward.ranges(tolerance), backward: @backward.ranges(tolerance) }
}

fn Curve.ranges(self, tolerance: Int) -> List<Range> {
  predictions = @predictions()

  // A burnt-out pixel is only known to be as bright as the brightest that isn't.
  burnt_out_low = @at_or_below(nearly_white - tolerance).to
  List.filled_by(levels, level => {
    if level >= nearly_white { return widened(burnt_out_low, 255, tolerance) }
    widened(predictions[max(level - tolerance, 0)], predictions[level + tolerance], tolerance)
  })
}

fn widened(low: Int, high: Int, tolerance: Int) -> Range {
  Range {
    low: u8(max(min(low, nearly_white) - tolerance, 0)),
    high: if high >= nearly_white { 255 } else { u8(high + tolerance) },
  }
}

// Whether a still patch could have these ranges in the two shots. Both directions are asked, since
// an object may have levels that the room lacks.
pub inline fn Limits.allow(self, first: Range, second: Range) -> Bool {
  overlaps(@forward, first, second) and overlaps(@backward, second, first)
}

inline fn overlaps(ranges: [Range], from: Range, to: Range) -> Bool {
  ranges[from.low].low <= to.high and to.low <= ranges[from.high].high
}

// Returns the response of each color, from each shot to the next.
pub fn learn_all(seen: Tally) -> List<List<Response>> {
  parallel.map(seen.counts, colors => parallel.map(colors, counts => learn(counts)))
}

// Returns responses that even a coat over a third of a shot can hardly bend, but that are only a
// guess: all three colors get one curve, which carries on in proportion from the dimmer samples.
// The brightest are left out because a coat can hide all that has their levels, such as the view.
pub fn guess_all(seen: Tally) -> List<List<Response>> {
  parallel.map(seen.counts, colors => {
    var counts = List.filled_by(levels * levels, at => colors.sum(color => color[at]))
    var wanted = 3 * counts[..counts.size - 1].sum() / 4
    for from in 0..levels {
      if wanted < 0 { counts.chunk(from, levels).fill(0) }
      wanted -= counts.chunk(from, levels).sum()
    }

    points = rising_chain(counts)
    backward = Curve { points: points.map(point => Point { from: point.to, to: point.from }) }
    List.filled(3, Response { forward: Curve { points }, backward }.completed())
  })
}

// Like `fit`, but no level of either shot is used twice. A plain coat has the same few levels
// whatever is behind it, so it can only give a few of the points.
fn rising_chain(counts: [Int]) -> List<Point> {
  // best[from][to] is the most evidence that a chain can gather below those two levels.
  var best = List.filled(levels + 1, List.filled(levels + 1, 0))
  for from in 0..levels {
    for to, evidence in evidence_for(counts.chunk(from, levels)) {
      best[from + 1][to + 1] =
        max(best[from][to] + evidence, max(best[from][to + 1], best[from + 1][to]))
    }
  }

  var points = List<Point>(), from = levels, to = levels
  while from > 0 and to > 0 {
    if best[from][to] == best[from - 1][to] {
      from -= 1
    } else if best[from][to] == best[from][to - 1] {
      to -= 1
    } else {
      (from, to) = (from - 1, to - 1)
      points.push(Point { from, to })
    }
  }

  points.reversed()
}

// How much of the room is hidden. If it's much, a color may have levels that are only seen in the
// others, and a step in a curve would show across a whole wall.
pub type Hidden = little | much

// Learns again from just some of the pixels. If those have nothing that two shots both show, the
// earlier response stands.
pub fn relearn_all(
  seen: Tally,
  earlier: [List<Response>],
  hidden: Hidden = :little,
) -> List<List<Response>> {
  parallel.filled_by(earlier.size, k => parallel.filled_by(3, channel => {
    colors = seen.counts[k]
    learned = if hidden is :much {
      learn(with_others(colors, channel))
    } else {
      learn(colors[channel])
    }

    var whole = if learned.forward.last_measured() is none {
      earlier[k][channel].completed()
    } else {
      learned.completed()
    }

    if hidden is :much { whole.forward = whole.forward.smoothed() }
    whole
  }))
}

// Adds the other colors' counts to this one's, which count four times as much.
fn with_others(colors: [List<Int>], channel: Size) -> List<Int> {
  List.filled_by(levels * levels, at => 3 * colors[channel][at] + colors.sum(color => color[at]))
}

// Averages each level's prediction with those of four on each side, the nearer counting for more.
fn Curve.smoothed(self) -> Curve {
  predictions = @predictions()
  points = List.filled_by(levels, from => {
    reach = min(4, min(from, levels - 1 - from))
    var sum = 0
    for step in -reach..=reach { sum += (reach + 1 - step.abs()) * predictions[from + step] }
    Point { from, to: ratios.rounded(sum, (reach + 1) * (reach + 1)) }
  })

  Curve { points }
}

// Takes the faded colors out of a tally, given the same pixels' unfaded ones. A camera that doesn't
// fade loses next to nothing, and so keeps the levels that only its bright colors have.
pub fn remove_faded(edit seen: Tally, unfaded: Tally) {
  seen.counts.parallel_each((k, edit colors) => colors.parallel_each((channel, edit counts) => {
    sure = unfaded.counts[k][channel]
    for from, range in fit(sure).completed().ranges(close_tolerance) {
      too_bright = Int(range.high) + 1
      counts.chunk(from, levels)[too_bright..].copy_from(sure.chunk(from, levels)[too_bright..])
    }
  }))
}
