// Puts the shots in order from dark to bright, and takes a first look at what differs between them.
// Those go together, since the look needs an order, and shows whether it was right.
import ./bracket { Bracket }
import ./changes { Grid, Survey }
import ./plane { Side }
import ./response { Response }
import ./shot { Shot }
import ./tally { Tally }

// `seen` counts all of the frame, and so the responses were learned with anything that moved in
// view. The survey has the patches that don't fit them.
pub data FirstLook {
  room: Bracket,
  grid: Grid,
  seen: Tally,
  responses: List<List<Response>>,
  survey: Survey,
} where grid.width == room.width and grid.height == room.height

pub fn at(given: [Shot], most_cells: Side) -> FirstLook {
  require given.size >= 1

  // A dark coat close to the camera can leave a bright shot with less light than a medium one, so
  // a shot goes before a neighbor that it's plainly darker than. This ends because that depends on
  // those two shots alone, and can't hold both ways. So no two are swapped twice.
  var look = in_order_of_light(given, most_cells)
  while look.seen.first_out_of_order() is some(k) {
    look = FirstLook(look.room.swapped(k), most_cells)
  }

  look
}

// The order is guessed from a few rows. The survey adds up all of them, and a shot's sum is the
// same in any order, so one correction is enough.
fn in_order_of_light(given: [Shot], most_cells: Side) -> FirstLook {
  require given.size >= 1

  guess = FirstLook(bracket.of(given, given.map(own => sampled_light(own))), most_cells)
  var lights = List.filled(given.size, 0)
  for k, position in guess.room.given_as { lights[position] = guess.survey.lights[k] }

  sorted = bracket.of(given, lights)
  if sorted.given_as == guess.room.given_as { guess } else { FirstLook(sorted, most_cells) }
}

fn FirstLook.new(take room: Bracket, most_cells: Side) -> FirstLook {
  grid = changes.grid_for(room.width, room.height, most_cells)
  seen = Tally.of_all(room.shots)
  responses = response.learn_all(seen)
  survey = changes.survey(room.shots, responses, grid)
  FirstLook { room, grid, seen, responses, survey }
}

simd fn sampled_light(own: Shot) -> Int {
  var row = shot.Row(own.width), light = 0
  for y in own.height / 16..own.height by own.height.ceil_div(8) {
    own.read_row(y, 0, own.width, edit row)
    for color in row.colors { light += color[..own.width].sum(sample => Int(sample)) }
  }

  light
}
