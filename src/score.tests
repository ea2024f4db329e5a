import random
import ./fixtures { SmallSide, picture_of }
import ./plain/score as plain

test "the scores are the plain ones" (width: SmallSide, seed: Int) {
  var rng = random.new(seed)
  spread = 1 + rng.below(256)
  low = rng.below(257 - spread)
  own = picture_of(width, 3, (_, _) => [
    low + rng.below(spread),
    low + rng.below(spread),
    rng.below(256),
  ])
  grays = List.filled_by(3, y => {
    var row = List<Gray>.filled(width + 2 * spare, 0)
    find_grays(own.channel(y, 0), own.channel(y, 1), own.channel(y, 2), width, edit row)
    row
  })

  var scores = List.filled(width, u32(0))
  (red, green, blue) = (own.channel(1, 0), own.channel(1, 1), own.channel(1, 2))
  score_row(red, green, blue, grays[0], grays[1], grays[2], edit scores)
  expect scores == plain.score_row(own, 1)
}
