import ./fixtures { gray_picture }

// A ramp, and the same at twice the level, which burns out from 128 on.
fn ramp() -> Picture { gray_picture(256, 8, (x, _) => x) }
fn doubled_ramp() -> Picture { gray_picture(256, 8, (x, _) => min(2 * x, 255)) }

fn is_conflict(limits: Limits, a: Int, b: Int) -> Bool {
  not limits.allow(Range { low: u8(a), high: u8(a) }, Range { low: u8(b), high: u8(b) })
}

test "the curve is learned in both directions" {
  response = learn(ramp(), doubled_ramp(), 0)
  expect response.forward.predictions() == List.filled_by(256, level => u8(min(2 * level, 255)))

  // The brighter shot has no odd levels, so those are filled in.
  expect response.backward.predictions()[..255] == List.filled_by(255, level => u8(level / 2))
}

test "two responses in a row give the one across both" {
  shots = [1, 2, 4].map(gain => gray_picture(64, 1, (x, _) => gain * x))
  across = learn(shots[0], shots[1], 0).then(learn(shots[1], shots[2], 0))
  for level in 0..64 {
    expect across.forward.predictions()[level] == 4 * level
    expect across.backward.predictions()[4 * level] == level
  }
}

test "an object in one shot doesn't bend the curve" {
  // It hides three quarters of the pixels that are at 40 to 59.
  with_object =
    gray_picture(256, 8, (x, y) => if 40 <= x < 60 and y < 6 { 230 } else { min(2 * x, 255) })
  response = learn(ramp(), with_object, 0)
  expect response.forward.predictions()[40..60] == List.filled_by(20, i => u8(80 + 2 * i))
  expect is_conflict(response.limits(), 50, 230)
}

test "noise and burnt-out pixels aren't conflicts, but real changes are" {
  limits = learn(ramp(), doubled_ramp(), 0).limits()
  for level in 5..250 {
    expect not is_conflict(limits, level - 5, min(2 * level + 5, 255))
    expect not is_conflict(limits, level + 5, min(2 * level, 255) - 5)
  }

  expect is_conflict(limits, 60, 160)
  expect is_conflict(limits, 60, 80)
  expect is_conflict(limits, 90, 255)
  expect is_conflict(limits, 200, 200)
}

test "a patch is allowed if any of its levels fit" {
  limits = learn(ramp(), doubled_ramp(), 0).limits()
  expect limits.allow(Range { low: 20, high: 60 }, Range { low: 120, high: 200 })
  expect not limits.allow(Range { low: 20, high: 40 }, Range { low: 120, high: 200 })
}

test "a gap between the room and a burnt-out window isn't guessed at" {
  dark = gray_picture(64, 1, (x, _) => if x < 32 { 20 } else { max(6 * x - 130, 100) })
  bright = gray_picture(64, 1, (x, _) => if x < 32 { 150 } else { 255 })
  limits = learn(dark, bright, 0).limits()
  for level in 100..250 { expect not is_conflict(limits, level, 255) }
}

test "predictions never fall" (pairs: List<(u8, u8)>) {
  predictions = fit((from, to) => pairs.count(pair => pair == (u8(from), u8(to)))).predictions()
  expect predictions.is_sorted()
}

test "a curve is completed in proportion, and not toward the view" {
  dark = gray_picture(2, 1, (x, _) => [20, 200][x])
  bright = gray_picture(2, 1, (x, _) => [100, 255][x])
  response = learn(dark, bright, 0).completed()
  expect response.forward.predictions() == List.filled_by(256, level => u8(min(5 * level, 255)))
  expect response.backward.predictions() == List.filled_by(256, level => u8((level + 2) / 5))
}

test "completed predictions never fall" (pairs: List<(u8, u8)>) {
  curve = fit((from, to) => pairs.count(pair => pair == (u8(from), u8(to))))
  expect curve.completed().predictions().is_sorted()
}
