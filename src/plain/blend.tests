import random
import /src/fixtures { SmallSide, gray_picture, random_picture }
import /src/plane { Side }

fn weights_of(
  width: Side,
  height: Side,
  shots: Size,
  score: fn(Int, Int) -> Int,
) -> List<weights.Row> {
  List.filled_by(height, _ => {
    scores = List.filled_by(shots, shot => List.filled_by(width, x => u32(score(shot, x))))
    weights.Row.from_scores(width, scores, List.filled(width, none))
  })
}

test "copies of a picture blend to that picture, whatever their weights" (
  width: SmallSide,
  height: SmallSide,
  seed: Int,
) {
  var rng = random.new(seed)
  shot = random_picture(width, height, seed)
  expect blend([shot, shot, shot], weights_of(width, height, 3, (_, _) => rng.below(99))) == shot
}

test "a shot with all of the weight comes out unchanged, but for the view's colors" (
  width: SmallSide,
  height: SmallSide,
  seed: i32,
) {
  shots = List.filled_by(3, k => random_picture(width, height, Int(seed) + k))
  chosen = each(0..3)
  rows = weights_of(width, height, 3, (k, _) => Int(k == chosen))
  expect tone.to_picture(blend_colors(shots, rows)) == shots[chosen]
  expect blend(shots, rows) == view_colors.restore(shots[chosen], shots)
}

test "flat shots blend to their weighted average" {
  shots = [gray_picture(9, 5, (_, _) => 40), gray_picture(9, 5, (_, _) => 200)]
  expect blend(shots, weights_of(9, 5, 2, (k, _) => 1 + 2 * k)) == gray_picture(9, 5, (_, _) => 160)
}

test "a sharp change of weights leaves no seam" {
  shots = [gray_picture(128, 64, (_, _) => 60), gray_picture(128, 64, (_, _) => 180)]
  blended = blend(shots, weights_of(128, 64, 2, (k, x) => Int(k == x / 64)))
  row = blended.channel(32, 0)
  expect row[0] < 80 and row[127] > 160
  for x in 1..128 { expect 0 <= Int(row[x]) - row[x - 1] <= 2 }
}
