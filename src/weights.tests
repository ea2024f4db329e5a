import random
import ./plain/weights as plain
import ./score { highest }

type ShotCount = Int where 1 <= it <= 9

fn divided(scores: [List<Score>]) -> Row {
  var row = Row(scores[0].size, scores.size)
  row.divide(scores)
  row
}

fn expect_plain_weights(scores: [List<Score>]) {
  (width, numbers) = (scores[0].size, scores.map(row => row.map(score => u32(score))))
  expect divided(scores).by_shot.map(row => row.map(weight => i16(weight)))
    == plain.Row.from_scores(width, numbers, List.filled(width, none)).by_shot
}

test "the weights are the plain ones, for scores of any size" (shots: ShotCount, seed: Int) {
  var rng = random.new(seed)
  for (low, high) in [
    (0, 1),
    (0, 7),
    (0, total),
    (0, 1 << 24),
    (0, highest),
    (highest - 1, highest),
  ] {
    expect_plain_weights(List.filled_by(shots, _ => {
      List<Score>.filled_by(96, _ => u32(low + rng.below(high + 1 - low)))
    }))
  }
}

test "a part that's just beside a whole number is rounded down" {
  (unit, nudge) = (each(1, 4099, 150_001, highest / total - 1), each(-1, 0, 1))
  first = List<Score>.filled_by(total, i => u32(max(i, 1) * unit + nudge))
  expect_plain_weights([first, List<Score>.filled_by(total, i => u32(total * unit) - first[i])])
}

test "one shot can be given all of the weight" {
  var row = divided([List<Score>.filled(32, 1), List<Score>.filled(32, 3)])
  row.give_all_to(0, 1, 2)
  expect row.by_shot[0][..3] == [1024, 4096, 1024]
  expect row.by_shot[1][..3] == [3072, 0, 3072]
}

test "a mix is the nearest to the weighted average" (shots: ShotCount, seed: Int) {
  var rng = random.new(seed), mixed = List.filled(64, i16(0))
  row = divided(List.filled_by(shots, _ => List<Score>.filled_by(96, _ => u32(rng.below(9)))))
  first = each(0, rng.below(shots))
  samples = List.filled_by(shots - first, _ => {
    List<Sample>.filled_by(64, _ => i16(rng.below(4081) - 2040))
  })

  row.mix(2, first, samples, edit mixed)
  expect mixed == List.filled_by(64, x => {
    products = List.filled_by(samples.size, k => Int(samples[k][x]) * row.by_shot[first + k][2 + x])
    i16((products.sum() + 2048).floor_div(4096))
  })
}
