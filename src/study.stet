// All that has to be known about a room before it's blended.
import ./bracket { Bracket }
import ./changes { Cell, Grid, Survey }
import ./comparison { Comparison }
import ./faint_parts
import ./first_look { FirstLook }
import ./motion { Motion }
import ./plane { Side }
import ./reexposure { Reexposure }
import ./response { Hidden, Response, close_tolerance, usual_tolerance }
import ./shot { Shot }
import ./tally { Tally }

// The blend re-exposes a place by `exact`. A score depends on the pixel's neighbors, and
// one that's just outside the place sees it as re-exposed by `rough`.
pub type Study {
  pub readonly bracket: Bracket,
  pub readonly motion: Motion,
  pub readonly rough: Reexposure,
  pub readonly exact: Reexposure,
  pub readonly hidden: Hidden = :little,
  pub readonly is_mostly_changed: Bool = false,
}
  // What moved is known for every pixel, and each place's source is one of the shots.
  claim @motion.grid.width == @bracket.width and @motion.grid.height == @bracket.height
  claim every place in @motion.places { place.shot < @bracket.shots.size }

pub fn Study.into_parts(take self) -> (Bracket, Motion, Reexposure, Reexposure) {
  Study { bracket, motion, rough, exact, .. } = take self
  (bracket, motion, rough, exact)
}

// The shots have to be of one size, and may be in any order. Their short side is cut into at most
// `most_cells`, which tests lower to give a small picture large cells. `preferred` is the position
// of the one that's the first choice for what moved.
pub fn of(
  take given: List<Shot>,
  most_cells: Side = changes.cells_on_short_side,
  preferred: Size? = none,
) -> Study {
  require given.size >= 1, if preferred is some(position) { position < given.size }

  FirstLook { room, grid, seen, responses, survey } = first_look.at(given, most_cells)
  with_motion(
    room,
    seen,
    responses,
    survey,
    grid,
    preferred.map(position => room.rank_of(position)),
  )
}

fn with_motion(
  take room: Bracket,
  seen: Tally,
  responses: [List<Response>],
  take survey: Survey,
  grid: Grid,
  preferred: Size?,
) -> Study {
  proved require grid.width == room.width and grid.height == room.height

  if survey.changed_cells(grid).is_empty() { return standing_still(room, survey, responses, grid) }

  // Fading makes misfits of its own, and more by bending the responses. So a patch only counts if
  // it fails a second look too, which allows for both.
  unfaded = Tally.of_all(room.shots, :unfaded)
  survey.excuse(Comparison(response.learn_all(unfaded)))
  hidden: Hidden = if grid.is_much(survey.changed_cells(grid).size) { :much } else { :little }
  whole = Whole { shots: room.shots, grid, seen, unfaded, responses, hidden }
  if hidden is :much { survey = whole.survey_afresh() }

  clear = survey.changed_cells(grid)
  if clear.is_empty() { return standing_still(room, survey, responses, grid) }

  var rest = whole.without(clear)
  changed = faint_parts.added_to(clear, room.shots, rest.outside, grid)
  if changed.size > clear.size {
    rest = whole.without(changed)
    faint_parts.add_misfits(edit survey, changed[clear.size..], room.shots, rest.outside, grid)
  }

  Rest { places, still, outside } = take rest
  moved = motion.in_places(room.shots, survey, outside, grid, places, preferred)

  var inside = List<(tally.Stretch, Size)>()
  for at, place in moved.places {
    for stretch in grid.stretches(places[at]) { inside.push((stretch, place.shot)) }
  }

  exact = reexposure.from_still_room(room.shots, still, outside, inside, hidden)
  is_mostly_changed = 2 * clear.size > grid.columns * grid.rows
  Study {
    bracket: room,
    motion: moved,
    rough: reexposure.of(responses),
    exact,
    hidden,
    is_mostly_changed,
  }
}

// What was counted and learned in all of the frame.
data Whole {
  shots: [Shot],
  grid: Grid,
  seen: read Tally,
  unfaded: read Tally,
  responses: [List<Response>],
  hidden: Hidden,
}

// The places, and what was counted and learned outside them.
data Rest { places: List<List<Cell>>, still: Tally, outside: List<List<Response>> }

fn Whole.without(self, changed: [Cell]) -> Rest {
  claim changes.are_apart(result.places)

  places = changes.places_around(changed, @grid)
  stretches = @grid.stretches(places.flatten())
  var still = @seen.without(Tally.of(@shots, stretches))
  response.remove_faded(edit still, @unfaded.without(Tally.of(@shots, stretches, :unfaded)))
  outside = response.relearn_all(still, @responses, @hidden)
  Rest { places, still, outside }
}

// Someone close to the camera can bend the first responses so far that the room seems to have
// moved, and not they. So this learns from just the parts that closely fit a sturdier guess.
fn Whole.survey_afresh(self) -> Survey {
  doubtful = @survey(response.guess_all(@unfaded), close_tolerance).changed_cells(@grid)
  @survey(@without(doubtful).outside, usual_tolerance)
}

fn Whole.survey(self, responses: [List<Response>], tolerance: Int) -> Survey {
  var found = changes.survey(@shots, responses, @grid, tolerance)
  found.excuse(Comparison(responses, tolerance))
  found
}

fn standing_still(
  take room: Bracket,
  survey: Survey,
  responses: [List<Response>],
  grid: Grid,
) -> Study {
  proved require grid.width == room.width and grid.height == room.height

  still = motion.in_places(room.shots, survey, responses, grid, [], none)
  rough = reexposure.of(responses)
  Study { bracket: room, motion: still, rough, exact: rough }
}
