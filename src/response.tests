import ./fixtures { gray_picture }
import ./picture { Picture }
import ./shot { Shot }

fn learn_red(first: Picture, second: Picture) -> Response {
  learn(Tally.of_all([Shot.of(first), Shot.of(second)]).counts[0][0])
}

fn counts_of(pairs: [(u8, u8)]) -> List<Int> {
  var counts = List.filled(levels * levels, 0)
  for (from, to) in pairs { counts[Int(from) * levels + to] += 1 }
  counts
}

// A ramp, and the same at twice the level, which burns out from 128 on.
fn ramp() -> Picture { gray_picture(256, 8, (x, _) => x) }
fn doubled_ramp() -> Picture { gray_picture(256, 8, (x, _) => min(2 * x, 255)) }

fn is_conflict(limits: Limits, a: Int, b: Int) -> Bool {
  not limits.allow(Range { low: u8(a), high: u8(a) }, Range { low: u8(b), high: u8(b) })
}

test "the curve is learned in both directions" {
  response = learn_red(ramp(), doubled_ramp())
  expect response.forward.predictions() == List.filled_by(256, level => u8(min(2 * level, 255)))

  // The brighter shot has no odd levels, so those are filled in.
  expect response.backward.predictions()[..255] == List.filled_by(255, level => u8(level / 2))
}

test "two responses in a row give the one across both" {
  shots = [1, 2, 4].map(gain => gray_picture(64, 1, (x, _) => gain * x))
  across = learn_red(shots[0], shots[1]).then(learn_red(shots[1], shots[2]))
  for level in 0..64 {
    expect across.forward.predictions()[level] == 4 * level
    expect across.backward.predictions()[4 * level] == level
  }
}

test "an object in one shot doesn't bend the curve" {
  // It hides three quarters of the pixels that are at 40 to 59.
  with_object =
    gray_picture(256, 8, (x, y) => if 40 <= x < 60 and y < 6 { 230 } else { min(2 * x, 255) })
  response = learn_red(ramp(), with_object)
  expect response.forward.predictions()[40..60] == List.filled_by(20, i => u8(80 + 2 * i))
  expect is_conflict(response.limits(), 50, 230)
}

test "noise and burnt-out pixels aren't conflicts, but real changes are" {
  limits = learn_red(ramp(), doubled_ramp()).limits()
  for level in 5..250 {
    expect not is_conflict(limits, level - 5, min(2 * level + 5, 255))
    expect not is_conflict(limits, level + 5, min(2 * level, 255) - 5)
  }

  expect is_conflict(limits, 60, 160)
  expect is_conflict(limits, 60, 80)
  expect is_conflict(limits, 90, 255)
  expect is_conflict(limits, 200, 200)
}

test "a patch is allowed if any of its levels fit" {
  limits = learn_red(ramp(), doubled_ramp()).limits()
  expect limits.allow(Range { low: 20, high: 60 }, Range { low: 120, high: 200 })
  expect not limits.allow(Range { low: 20, high: 40 }, Range { low: 120, high: 200 })
}

test "a gap between the room and a burnt-out window isn't guessed at" {
  dark = gray_picture(64, 1, (x, _) => if x < 32 { 20 } else { max(6 * x - 130, 100) })
  bright = gray_picture(64, 1, (x, _) => if x < 32 { 150 } else { 255 })
  limits = learn_red(dark, bright).limits()
  for level in 100..250 { expect not is_conflict(limits, level, 255) }
}

test "predictions never fall" (pairs: List<(u8, u8)>) {
  predictions = fit(counts_of(pairs)).predictions()
  expect predictions.is_sorted()
}

test "a curve is completed in proportion, and not toward the view" {
  dark = gray_picture(2, 1, (x, _) => [20, 200][x])
  bright = gray_picture(2, 1, (x, _) => [100, 255][x])
  response = learn_red(dark, bright).completed()
  expect response.forward.predictions() == List.filled_by(256, level => u8(min(5 * level, 255)))
  expect response.backward.predictions() == List.filled_by(256, level => u8((level + 2) / 5))
}

test "completed predictions never fall" (pairs: List<(u8, u8)>) {
  curve = fit(counts_of(pairs))
  expect curve.completed().predictions().is_sorted()
}

fn plain_fit(count: fn(Int, Int) -> Int) -> Curve {
  evidence = List.filled_by(levels, from => List.filled_by(levels, to => {
    var nearby = 0
    for near in max(to - 2, 0)..min(to + 3, levels) {
      nearby += (3 - (near - to).abs()) * count(from, near)
    }

    (16 * nearby).isqrt()
  }))

  var best = copy evidence
  for from in 1..levels {
    var before = 0
    for to in 0..levels {
      before = max(before, best[from - 1][to])
      best[from][to] += before
    }
  }

  var points = List<Point>(), to = levels - 1
  for from in reverse 0..levels {
    to = best[from][..to + 1].find_max_by(gathered => gathered) else panic("level 0 is in reach")
    if evidence[from][to] > 0 { points.push(Point { from, to }) }
  }

  Curve { points: points.reversed() }
}

test "the curves are those of a plain search" (pairs: List<(u8, u8)>, scale: u32) {
  counts = counts_of(pairs).map(count => count * scale)
  expect learn(counts) == Response {
    forward: plain_fit((from, to) => counts[from * levels + to]),
    backward: plain_fit((from, to) => counts[to * levels + from]),
  }
}

test "faded colors are taken out of a tally, and other bright ones stay" {
  // The unfaded colors double, apart from one stray. The last two are near white, and one has
  // faded.
  sure: List<(u8, u8)> = [(20, 40), (30, 90), (40, 80), (50, 100)]
  var seen = Tally { counts: [[counts_of(sure + [(90, 180), (45, 170)])]] }
  remove_faded(edit seen, Tally { counts: [[counts_of(sure)]] })
  expect seen.counts[0][0] == counts_of(sure + [(90, 180)])
}
