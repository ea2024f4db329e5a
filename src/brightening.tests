import random
import ./fixtures { SmallSide, picture_of }

fn pixel_at(own: Picture, x: Int, y: Int) -> List<Int> {
  List.filled_by(3, c => Int(own.channel(y, c)[x]))
}

fn highest(colors: [Int]) -> Int { colors.max() else panic("a pixel has colors") }

fn plain_level(own: Picture) -> Int {
  count = own.width * own.height
  levels = List.filled_by(count, at => highest(pixel_at(own, at % own.width, at / own.width)))
  levels.sorted()[(count - 1) / 2]
}

fn times(number: Int, part: Int, whole: Int) -> Int {
  number.mul_div(part, whole, :half_up) else panic("the whole isn't 0")
}

// Follows the ticket's words, a pixel at a time.
fn plainly_brightened(source: Picture, wanted: Int) -> Picture {
  own = plain_level(source)
  goal = min(min(wanted, 3 * own), own + (249 - own).floor_div(2))
  picture_of(source.width, source.height, (x, y) => {
    colors = pixel_at(source, x, y)
    level = highest(colors)
    if own >= goal or level is 0 | 250..=255 { return [colors[0], colors[1], colors[2]] }

    raised = if level <= own {
      times(level, goal, own)
    } else {
      goal + times(level - own, 249 - goal, 249 - own)
    }

    [
      times(colors[0], raised, level),
      times(colors[1], raised, level),
      times(colors[2], raised, level),
    ]
  })
}

test "a picture is brightened as the plain rule says, and its levels are its medians" (
  width: SmallSide,
  height: SmallSide,
  wanted: Brightness,
  dimness: u8,
  seed: Int,
) {
  // Most of it is the room, and the rest is the view.
  var rng = random.new(seed)
  source = picture_of(width, height, (_, _) => {
    most = if rng.below(4) == 0 { 256 } else { Int(dimness) + 1 }
    [rng.below(most), rng.below(most), rng.below(most)]
  })

  (brightened, levels) = brighten(source, wanted)
  expect brightened == plainly_brightened(source, wanted)
  expect levels == Levels { before: plain_level(source), after: plain_level(brightened) }
}

test "a black or a white picture stays as it is" {
  level = each(0, 249, 255)
  source = fixtures.gray_picture(3, 2, (_, _) => level)
  expect brighten(source, 200) == (source, Levels { before: level, after: level })
}
