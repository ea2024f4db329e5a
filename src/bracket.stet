// The shots of one room, in order from dark to bright.
import parallel
import ./picture { Picture }
import ./plane { Side }

// `given_as[k]` is the position that shot k had among the pictures that were given.
pub type Bracket {
  pub readonly width: Side,
  pub readonly height: Side,
  pub readonly shots: List<Picture>,
  pub readonly given_as: List<Int>,
}
  where shots.size >= 1
    and given_as.size == shots.size
    and every shot in shots { shot.width == width and shot.height == height }

// The pictures have to be of one size.
pub fn of(take pictures: List<Picture>) -> Bracket {
  require pictures.size >= 1

  (width, height) = (pictures[0].width, pictures[0].height)
  var ranked = List<(Int, Int, Picture)>()
  for position, shot in take pictures { ranked.push((total_light(shot), position, shot)) }
  ranked.sort_by(((light, _, _)) => light)
  var shots = List<Picture>(), given_as = List<Int>()
  for (_, position, shot) in take ranked {
    given_as.push(position)
    shots.push(shot)
  }

  // allow(slow-guard): it only looks at the size of each shot.
  Bracket { width, height, shots, given_as }
}

fn total_light(shot: Picture) -> Int {
  parallel.map(shot.rows, row => row.sum(sample => Int(sample))).sum()
}

test "shots are put in order from dark to bright, and equal ones stay as given" {
  bracket = of([200, 10, 90, 10].map(level => Picture {
    width: 1,
    height: 1,
    rows: [List.filled(3, u8(level))],
  }))

  expect bracket.given_as == [1, 3, 2, 0]
  expect bracket.shots.map(shot => Int(shot.rows[0][0])) == [10, 10, 90, 200]
}
