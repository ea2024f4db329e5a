// All that has to be known about a room before it's blended.
import ./bracket { Bracket }
import ./changes
import ./first_look { FirstLook }
import ./motion { Motion }
import ./plane { Side }
import ./reexposure { Reexposure }
import ./search { Found, StillRoom }
import ./shot { Shot }
import ./tally { Stretch }

// There are two sets of tables for re-exposing a place. `exact` is learned from the still room, and
// paints the place. `rough` is learned from all of the frame, so a coat can bend it and leave a
// smear. It's only for scoring the pixels just outside a place, whose neighbors are inside. Scoring
// those by `exact` would change the weights there, and the map, whenever the painting was improved.
pub type Study {
  pub readonly bracket: Bracket,
  pub readonly motion: Motion,
  pub readonly rough: Reexposure,
  pub readonly exact: Reexposure,
  pub readonly is_mostly_changed: Bool = false,
}
  // What moved is known for every pixel, and each place's source is one of the shots.
  claim @motion.grid.width == @bracket.width and @motion.grid.height == @bracket.height
  claim every place in @motion.places { place.shot < @bracket.shots.size }

pub fn Study.into_parts(take self) -> (Bracket, Motion, Reexposure, Reexposure) {
  Study { bracket, motion, rough, exact, .. } = take self
  (bracket, motion, rough, exact)
}

// The shots have to be of one size, and may be in any order. Their short side is cut into at most
// `most_cells`, which tests lower to give a small picture large cells. `preferred` is the position
// of the one that's the first choice for what moved.
pub fn of(
  take given: List<Shot>,
  most_cells: Side = changes.cells_on_short_side,
  preferred: Size? = none,
) -> Study {
  require given.size >= 1, if preferred is some(position) { position < given.size }

  FirstLook { room, grid, seen, responses, survey } = first_look.at(given, most_cells)
  rough = reexposure.of(responses)
  found = search.find_places(room.shots, grid, seen, responses, survey)
    else return Study { bracket: room, motion: motion.nowhere(grid), rough, exact: rough }

  rank = preferred.map(position => room.rank_of(position))
  moved =
    motion.in_places(room.shots, found.survey, found.still.responses, grid, found.places, rank)
  is_mostly_changed = found.is_mostly_changed
  exact = exact_tables(room.shots, moved, found)
  Study { bracket: room, motion: moved, rough, exact, is_mostly_changed }
}

fn exact_tables(shots: [Shot], moved: Motion, take found: Found) -> Reexposure {
  var inside = List<(Stretch, Size)>()
  for at, place in moved.places {
    for stretch in moved.grid.stretches(found.places[at]) { inside.push((stretch, place.shot)) }
  }

  StillRoom { seen, responses } = take found.still
  reexposure.from_still_room(shots, seen, responses, inside, found.hidden)
}
