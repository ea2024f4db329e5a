import random
import ./fixtures { SmallSide }
import ./plain/weights as plain

type ShotCount = Int where 1 <= it <= 9

fn divided(scores: [List<u32>]) -> Row {
  var row = Row(scores[0].size, scores.size), sums = copy scores
  row.divide(scores, edit sums)
  row
}

fn expect_plain_weights(scores: [List<u32>]) {
  width = scores[0].size
  expect divided(scores).by_shot.map(row => row.map(weight => i16(weight)))
    == plain.Row.from_scores(width, scores, List.filled(width, none)).by_shot
}

test "the weights are the plain ones, for scores of any size" (shots: ShotCount, seed: Int) {
  var rng = random.new(seed)
  for bits in [1, 3, 12, 24, 29, 30, 31, 32] {
    expect_plain_weights(
      List.filled_by(shots, _ => List.filled_by(70, _ => u32(rng.below(1 << bits))))
    )
  }
}

test "a part that's just beside a whole number is rounded down" {
  (unit, nudge) = (each(1, 4099, 900_001, 983_039), each(-1, 0, 1))
  first = List.filled_by(total - 1, i => u32((i + 1) * unit + nudge))
  expect_plain_weights([first, first.map(score => u32(total * unit) - score)])
}

test "one shot can be given all of the weight" {
  var row = divided([[1, 1, 1], [3, 3, 3]])
  row.give_all_to(0, 1, 2)
  expect row.by_shot == [[1024, 4096, 1024], [3072, 0, 3072]]
}

test "a mix is the nearest to the weighted average" (
  width: SmallSide,
  shots: ShotCount,
  seed: Int,
) {
  var rng = random.new(seed), mixed = List<i16>()
  row = divided(List.filled_by(shots, _ => List.filled_by(width + 2, _ => u32(rng.below(9)))))
  samples =
    List.filled_by(shots, _ => List<Sample>.filled_by(width, _ => i16(rng.below(4081) - 2040)))
  row.mix(2, width, samples, edit mixed)
  expect mixed == List.filled_by(width, x => {
    sum = List.filled_by(shots, k => Int(samples[k][x]) * row.by_shot[k][2 + x]).sum()
    i16((sum + 2048).floor_div(4096))
  })
}
