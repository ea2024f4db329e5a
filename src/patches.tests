import random
import ./fixtures { SmallSide, picture_of }
import ./picture { Picture }
import ./tally { Tally }

fn plain_patch(own: Picture, left: Int, top: Int) -> Patch {
  var ranges = [Range { low: 255, high: 0 }; 3]
  for channel, edit range in ranges {
    for y in top..min(top + patch_side, own.height) {
      for level in own.channel(y, channel)[left..min(left + patch_side, own.width)] {
        range = Range { low: min(range.low, level), high: max(range.high, level) }
      }
    }
  }

  ranges
}

type Height = Int where 1 <= it <= 4

test "the patches, the misfits and the light are those of a plain look" (
  across: SmallSide,
  height: Height,
  seed: Int,
) {
  var rng = random.new(seed)
  width = across * across + rng.below(4)
  pictures = List.filled_by(3, k => picture_of(width, height, (x, _) => {
    level = if x / 9 % 7 == k { 200 } else { x / 5 % 80 * (k + 1) }
    [level + rng.below(9), level / 2 + rng.below(60), rng.below(256)]
  }))

  shots = pictures.map(own => Shot.of(own))
  responses = response.learn_all(Tally.of_all(shots))
  limits = responses.map(colors => colors.map(color => color.limits()))
  var scanner = Scanner(width, 3)
  misfits = scanner.find_misfits(shots, Screen(responses), 0)
  expect scanner.lights == pictures.map(own => own.rows.flatten().sum(sample => Int(sample)))
  expect misfits.all(number => number * patch_side < width)
  for number in 0..width.ceil_div(patch_side) {
    plain = pictures.map(own => plain_patch(own, number * patch_side, 0))
    expect List.filled_by(3, k => scanner.patch(k, number)) == plain
    fits = [0, 1].all(k => [0, 1, 2].all(c => limits[k][c].allow(plain[k][c], plain[k + 1][c])))
    expect misfits.has(number) == not fits
  }
}
