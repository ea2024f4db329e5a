// The shots of one room, in order from dark to bright.
import ./plane { Side }
import ./shot { Shot }

// `given_as[k]` is the position that shot k had among those that were given.
pub type Bracket {
  pub readonly width: Side,
  pub readonly height: Side,
  pub readonly shots: List<Shot>,
  pub readonly given_as: List<Int>,
}
  where shots.size >= 1
    and given_as.size == shots.size
    and every own in shots { own.width == width and own.height == height }

// Orders shots of one size by how much light each has. Equal ones stay as given.
pub fn of(given: [Shot], lights: [Int]) -> Bracket {
  require given.size >= 1, lights.size == given.size

  given_as = lights.sorted_indexes((a, b) => a < b)
  shots = given_as.map(position => given[position])

  // allow(slow-guard): it only looks at the size of each shot.
  Bracket { width: given[0].width, height: given[0].height, shots, given_as }
}

// Returns this bracket with shot k and the next the other way around.
pub fn Bracket.swapped(self, k: Size) -> Bracket {
  claim result.width == @width and result.height == @height

  var shots = copy @shots, given_as = copy @given_as
  shots.swap(k, k + 1)
  given_as.swap(k, k + 1)

  // allow(slow-guard): it only looks at the size of each shot.
  Bracket { width: @width, height: @height, shots, given_as }
}

// Returns where the shot that was given at this position comes, from dark to bright.
pub fn Bracket.rank_of(self, position: Size) -> Size {
  @given_as.find(position) else panic("a bracket has every shot that was given")
}

pub fn Bracket.into_shots(take self) -> List<Shot> { take @shots }
