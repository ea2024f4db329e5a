// Finds the places where something moved, starting from the misfits of a first look.
import ./changes { Cell, Grid, Survey }
import ./comparison { Comparison }
import ./faint_parts
import ./response { Hidden, Response, close_tolerance, usual_tolerance }
import ./shot { Shot }
import ./tally { Tally }

// If more than one cell in this many has changed, that's more than someone across the room would
// cover, and they may have hidden some of its levels altogether.
const much_part = 12

// `places` has the cells of each place, and `survey` the patches that differ in them.
pub data Found {
  places: List<List<Cell>>,
  survey: Survey,
  still: StillRoom,
  hidden: Hidden,
  is_mostly_changed: Bool,
}

// The pixels that are outside the places, apart from their faded colors, and what they show of how
// each shot's levels go with the next one's.
pub data StillRoom { seen: Tally, responses: List<List<Response>> }

// The shots, and all of their pixels as they were counted with and without the faded colors. A
// still room is worked out from those counts, by taking its places away.
data CountedFrame {
  shots: [Shot],
  grid: Grid,
  seen: read Tally,
  unfaded: read Tally,
  first_responses: [List<Response>],
  hidden: Hidden,
}

// Returns none if nothing moved.
pub fn find_places(
  shots: [Shot],
  grid: Grid,
  seen: Tally,
  first_responses: [List<Response>],
  take survey: Survey,
) -> Found? {
  claim if result is some(found) { changes.are_apart(found.places) }

  if survey.changed_cells(grid).is_empty() { return none }

  // Fading makes misfits of its own, and more by bending the responses. So a patch only counts if
  // it fails a second look too, which allows for both.
  unfaded = Tally.of_all(shots, :unfaded)
  survey.excuse(Comparison(response.learn_all(unfaded)))

  hidden = hidden_by(survey.changed_cells(grid), grid)
  frame = CountedFrame { shots, grid, seen, unfaded, first_responses, hidden }
  frame.places_in(if hidden is :much { frame.survey_afresh() } else { survey })
}

fn hidden_by(changed: [Cell], grid: Grid) -> Hidden {
  if much_part * changed.size > grid.cell_count() { :much } else { :little }
}

// Someone close to the camera can bend the first responses so far that the room seems to have
// moved, and not they. So this learns from just the parts that closely fit a sturdier guess.
fn CountedFrame.survey_afresh(self) -> Survey {
  doubtful = @survey(response.guess_all(@unfaded), close_tolerance).changed_cells(@grid)
  still = @still_outside(changes.places_around(doubtful, @grid))
  @survey(still.responses, usual_tolerance)
}

fn CountedFrame.survey(self, responses: [List<Response>], tolerance: Int) -> Survey {
  var found = changes.survey(@shots, responses, @grid, tolerance)
  found.excuse(Comparison(responses, tolerance))
  found
}

// Returns the places around what clearly changed, with the faint parts that adjoin them.
fn CountedFrame.places_in(self, take survey: Survey) -> Found? {
  claim if result is some(found) { changes.are_apart(found.places) }

  clear = survey.changed_cells(@grid)
  if clear.is_empty() { return none }

  var places = changes.places_around(clear, @grid), still = @still_outside(places)
  changed = faint_parts.added_to(clear, @shots, still.responses, @grid)
  if changed.size > clear.size {
    places = changes.places_around(changed, @grid)
    still = @still_outside(places)
    faint_parts.add_misfits(edit survey, changed[clear.size..], @shots, still.responses, @grid)
  }

  is_mostly_changed = 2 * clear.size > @grid.cell_count()
  Found { places, survey, still, hidden: @hidden, is_mostly_changed }
}

fn CountedFrame.still_outside(self, places: [List<Cell>]) -> StillRoom {
  stretches = @grid.stretches(places.flatten())
  var seen = @seen.without(Tally.of(@shots, stretches))
  response.remove_faded(edit seen, @unfaded.without(Tally.of(@shots, stretches, :unfaded)))
  responses = response.relearn_all(seen, @first_responses, @hidden)
  StillRoom { seen, responses }
}
