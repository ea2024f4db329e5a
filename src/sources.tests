import ./fixtures { picture_of }

// This is burnt out in each of three shots from `burnt_from` on.
fn place(odd_shot: Size?, burnt_from: Int) -> PlaceFacts {
  burns = List<Burn>.filled_by(3, shot => if shot >= burnt_from { :burnt_out } else { :slight })
  PlaceFacts { odd_shot, burns }
}

test "a place with an odd shot takes the brightest of the rest that doesn't burn it out" {
  expect choose([place(0, 3), place(2, 3), place(0, 2), place(1, 2)], 3) == [2, 1, 1, 0]
}

test "other places share the brightest shot that burns out none of them, or else the darkest" {
  expect choose([place(none, 3), place(2, 1)], 3) == [2, 0]
  expect choose([place(none, 3), place(none, 2)], 3) == [1, 1]
  expect choose([place(none, 3), place(none, 0)], 3) == [0, 0]
}

test "a place that all of the rest burn out shares too" {
  expect choose([place(none, 3), place(0, 1), place(1, 3)], 3) == [0, 0, 2]
}

test "the preferred shot comes first, even if it's darker or is the one that differs" {
  preferred = each(0..3)
  places = [place(0, 3), place(1, 3), place(2, 3), place(none, 3)]
  expect choose(places, 3, preferred) == [preferred; 4]
  expect choose([], 3, preferred).is_empty()
}

test "a place that the preferred shot burns out stays as usual, unless that's the darkest" {
  expect choose([place(0, 2), place(2, 3), place(none, 3)], 3, preferred: 2) == [1, 2, 2]
  expect choose([place(1, 0), place(0, 3)], 3, preferred: 0) == [0, 0]
}

test "if such a place may show a passer-by, the preferred shot only goes where it can't" {
  kept = each(place(0, 1), place(none, 1))
  places = [kept, place(1, 3), place(none, 3), place(0, 3)]
  expect choose(places, 3) == [0, 2, 0, 2]
  expect choose(places, 3, preferred: 1) == [0, 2, 0, 1]
}

test "so it does if that place comes from the darkest shot, and that's in doubt" {
  doubtful = PlaceFacts { ..place(2, 1), is_darkest_in_doubt: true }
  expect choose([place(2, 1), place(1, 3)], 3, preferred: 1) == [0, 1]
  expect choose([doubtful, place(1, 3), place(0, 3)], 3, preferred: 1) == [0, 2, 1]
}

test "a place that every shot burns out doesn't hold the others back, if it shows nobody" {
  expect choose([place(2, 0), place(1, 3), place(none, 3)], 3, preferred: 1) == [0, 1, 1]
}

fn large(odd_shot: Size?, take burns: List<Burn>) -> PlaceFacts {
  PlaceFacts { odd_shot, burns, is_large: true }
}

test "a spot only counts in a large place where the darkest shot can stand in" {
  expect choose([large(2, [:slight, :spot, :slight])], 3) == [0]
  expect choose([large(each(0, none), [:slight, :spot, :spot])], 3) == [2]
  expect choose([PlaceFacts { odd_shot: 2, burns: [:slight, :spot, :slight] }], 3) == [1]
}

test "the darkest shot stands in there even if it's burnt out, and holds no other place back" {
  expect choose([large(2, [:burnt_out, :burnt_out, :slight]), place(none, 3)], 3) == [0, 2]
}

test "a spot doesn't count against the preferred shot" {
  expect choose([large(2, [:slight, :spot, :slight])], 3, preferred: 1) == [1]
  expect choose([large(2, [:slight, :burnt_out, :slight])], 3, preferred: 1) == [0]
}

test "a shot burns a place out by any color at 250, in over 1 in 50 of the place's own pixels" {
  // The place is an L of 112 pixels, and the rest of its box is white.
  cells = [(0, 0), (0, 1), (0, 2), (0, 3), (1, 3), (2, 3), (3, 3)].map(((column, row)) => Cell {
    column,
    row,
  })

  channel = each(0..3)
  shots = [(2, 255), (3, 249), (3, 250)].map(((pixels, level)) => picture_of(16, 16, (x, y) => {
    var color = [if x >= 4 and y < 12 { 255 } else { 0 }; 3]
    if x == 0 and y < pixels { color[channel] = level }
    color
  }))

  expect PlaceFacts(
    shots.map(own => Shot.of(own)),
    changes.grid_for(16, 16),
    cells,
    Verdict {},
  ).burns == [:slight, :slight, :burnt_out]
}
