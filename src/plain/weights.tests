import random
import /src/fixtures { SmallSide }

type ShotCount = Int where 1 <= it <= 9

fn weights_for(scores: [u32]) -> List<Int> {
  Row.from_scores(1, scores.map(score => [score]), [none]).by_shot.map(weights => Int(weights[0]))
}

expect weights_for([7]) == [4096]
expect weights_for([1, 2, 1]) == [1024, 2048, 1024]
expect weights_for([5, 5, 5]) == [1365, 1365, 1366]
expect weights_for([0, 9, 0]) == [0, 4096, 0]
expect weights_for([0, 0]) == [0, 4096]
expect weights_for([u32.max_value(), u32.max_value(), 1]) == [2047, 2048, 1]

test "a weight is near its score's part of the total" (first: u32, others: List<u32>) {
  scores = [max(first, 1)] + others
  sum = scores.sum(score => Int(score))
  for k, weight in weights_for(scores) {
    // Each shot before this one may have left it less than one unit.
    expect (weight - total * Int(scores[k]) / sum).abs() <= k + 1
  }
}

test "the weights add up in every layer" (
  width: SmallSide,
  height: SmallSide,
  shots: ShotCount,
  seed: Int,
) {
  var rng = random.new(seed)
  var rows = List.filled_by(height, _ => {
    scores = List.filled_by(shots, _ => List.filled_by(width, _ => u32(rng.below(4).pow(9))))
    Row.from_scores(width, scores, List.filled_by(width, _ => Size.of(rng.below(shots + 20) - 20)))
  })

  for _ in 0..4 {
    for row in rows {
      for x in 0..row.width { expect row.by_shot.sum(weights => Int(weights[x])) == total }
    }

    rows = halve(rows)
  }
}

test "halving softens a step between two shots" {
  step =
    Row.from_scores(8, [[1, 1, 1, 1, 0, 0, 0, 0], [0, 0, 0, 0, 1, 1, 1, 1]], List.filled(8, none))
  expect halve([step, step]).map(row => row.by_shot)
    == [[[4096, 3840, 1280, 0], [0, 256, 2816, 4096]]]
}

test "a pixel that has a source ignores its scores" {
  row = Row.from_scores(3, [[1, 0, 9], [3, 3, 0]], [none, 0, 1])
  expect row.by_shot == [[1024, 4096, 0], [3072, 0, 4096]]
}
