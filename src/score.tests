import random
import ./fixtures { SmallSide, picture_of, row_of }
import ./plain/score as plain
import ./shot

test "the scores are the plain ones" (width: SmallSide, seed: Int) {
  var rng = random.new(seed)
  spread = 1 + rng.below(256)
  low = rng.below(257 - spread)
  own = picture_of(width, 3, (_, _) => [
    low + rng.below(spread),
    low + rng.below(spread),
    rng.below(256),
  ])
  size = width.round_up(shot.group)
  rows = List.filled_by(3, y => row_of(own, y))
  grays = rows.map(row => {
    var found = List<Gray>.filled(size + 2 * spare, 0)
    find_grays(row.colors[0], row.colors[1], row.colors[2], width, edit found)
    found
  })

  var scores = List<Score>.filled(size, 0)
  [red, green, blue] = rows[1].colors
  score_row(red, green, blue, grays[0], grays[1], grays[2], edit scores)
  expect scores[..width].map(score => u32(score)) == plain.score_row(own, 1)
}
