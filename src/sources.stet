// The rule for which shot a place is taken from, when something moved there.
import parallel
import ./changes { Cell, Grid, Run }
import ./odd_shot { Verdict }
import ./response { burnt_out }
import ./shot { Row, Shot }

// A shot burns a place out if more than one in this many of its pixels have a burnt-out color.
const burnt_part = 50

// A place is large if it has more than one in this many of the cells.
const large_part = 12

// A burnt spot is more than this many pixels, and than one in this many of the frame's.
const least_spot = 100
const spot_part = 15_000

const darkest = 0

// How much of a place one shot has lost to white.
pub type Burn = slight | spot | burnt_out

// What the shots show at a place, whichever is preferred.
pub data PlaceFacts {
  // This shot differs while the rest agree.
  odd_shot: Size?,
  // There's one of these for each shot.
  burns: List<Burn>,
  is_large: Bool = false,
  // The darkest shot may have someone in a part that no other shot shows. That only matters to
  // `--prefer`, which mustn't show them again elsewhere. The usual shot doesn't depend on it.
  is_darkest_in_doubt: Bool = false,
}

pub fn PlaceFacts.new(shots: [Shot], grid: Grid, cells: [Cell], verdict: Verdict) -> PlaceFacts {
  area = cells.sum(cell => grid.area(cell))
  runs = grid.runs(cells)
  PlaceFacts {
    odd_shot: verdict.odd_shot,
    burns: parallel.map(shots, own => burn_of(burnt_pixels(own, grid, runs), area, grid)),
    is_large: large_part * cells.size > grid.cell_count(),
    is_darkest_in_doubt: verdict.is_darkest_in_doubt,
  }
}

fn burn_of(burnt: Int, area: Int, grid: Grid) -> Burn {
  if burnt * burnt_part > area { return :burnt_out }
  if burnt > max(least_spot, grid.width * grid.height / spot_part) { :spot } else { :slight }
}

simd fn burnt_pixels(own: Shot, grid: Grid, runs: [Run]) -> Int {
  var count = 0, pixels = Row(runs.map(run => run.across.size()).max() else 1)
  for Run { row, across } in runs {
    size = across.size()
    for y in grid.down(row).start..grid.down(row).end {
      own.read_row(y, across.start, across.end, edit pixels)
      (red, green, blue) =
        (pixels.colors[0][..size], pixels.colors[1][..size], pixels.colors[2][..size])
      var burnt = 0
      for x in 0..size {
        burnt += Int(max(red[x], max(green[x], blue[x])) >= burnt_out)
      }

      count += burnt
    }
  }

  count
}

// Returns the shot for each place, out of this many from dark to bright.
pub fn choose(places: [PlaceFacts], shots: Size, preferred: Size? = none) -> List<Size> {
  require shots >= 1, every place in places { place.burns.size == shots }
  require if preferred is some(first) { first < shots }
  claim result.size == places.size

  // Whichever shot is preferred, no place is burnt out needlessly, and nobody is seen twice.
  claim every at, place in places { result[at] < shots and not is_barred(place, result[at]) }
  claim show_one_moment(places, result)

  // Only the preferred shot is let off for a burnt spot in a large place.
  claim every at, place in places {
    result[at] == darkest or result[at] == preferred or is_clear_enough(place, result[at])
  }

  // Each place takes the preferred shot unless that would do one of those harms, and otherwise its
  // usual one.
  claim if usual_shots(places, shots) returns usual {
    every at, place in places {
      if preferred is some(first) and is_harmless(place, first, places, usual) {
        result[at] == first
      } else {
        result[at] == usual[at]
      }
    }
  }

  usual = usual_shots(places, shots)
  first = preferred else return usual
  is_someone_kept = any at, place in places {
    is_in_doubt = usual[at] == darkest and place.is_darkest_in_doubt
    not place.can_take(first) and (is_in_doubt or not place.agrees(usual[at]))
  }

  List.filled_by(places.size, at => {
    could_repeat = is_someone_kept and not places[at].agrees(first)
    if places[at].can_take(first) and not could_repeat { first } else { usual[at] }
  })
}

// Whether a place may come from the preferred shot. A spot doesn't count against that.
fn PlaceFacts.can_take(self, preferred: Size) -> Bool {
  preferred == darkest or @burns[preferred] is not :burnt_out
}

// Whether the usual rule passes over a shot. One pixel in 50 of a large place could be a whole
// lamp. So where the darkest shot can stand in, it always may, and a spot counts against any other.
fn PlaceFacts.is_too_burnt(self, shot: Size) -> Bool {
  if @is_large and @agrees(darkest) { return shot != darkest and @burns[shot] is not :slight }
  @burns[shot] is :burnt_out
}

// Whether a shot is one of the rest, at a place where one differs.
fn PlaceFacts.agrees(self, shot: Size) -> Bool { @odd_shot is some(odd) and shot != odd }

spec fn is_barred(place: PlaceFacts, shot: Int) -> Bool {
  shot != darkest and place.burns.get(shot) is none | some(:burnt_out)
}

// A shot is clear enough if it doesn't burn the place out. But in a large place where the darkest
// is one of the shots that agree, that one always is, and any other mustn't even have a spot.
spec fn is_clear_enough(place: PlaceFacts, shot: Int) -> Bool {
  minds_spots = place.is_large and not may_show_passer_by(place, darkest)
  match place.burns.get(shot) {
    none => false
    some(:slight) => true
    some(:spot) => not minds_spots or shot == darkest
    some(:burnt_out) => minds_spots and shot == darkest
  }
}

spec fn show_one_moment(places: [PlaceFacts], chosen: [Size]) -> Bool {
  chosen.size == places.size and every a in 0..places.size {
    every b in 0..places.size {
      if may_show_passer_by(places[a], chosen[a]) and may_show_passer_by(places[b], chosen[b]) {
        chosen[a] == chosen[b]
      }
    }
  }
}

// A place that the preferred shot is barred from stays as usual, with any passer-by that it shows.
spec fn is_harmless(
  place: PlaceFacts,
  preferred: Int,
  places: [PlaceFacts],
  usual: [Size],
) -> Bool {
  is_seen_elsewhere = any at, other in places {
    is_barred(other, preferred)
      and usual.get(at) is some(shot)
      and (may_show_passer_by(other, shot) or (shot == darkest and other.is_darkest_in_doubt))
  }

  not is_barred(place, preferred)
    and not (may_show_passer_by(place, preferred) and is_seen_elsewhere)
}

// Returns the shot for each place when none is preferred.
fn usual_shots(places: [PlaceFacts], shots: Size) -> List<Size> {
  require shots >= 1, every place in places { place.burns.size == shots }
  claim result.size == places.size

  // No place is taken from a shot that burns it out, unless that's the darkest.
  claim every at, place in places { result[at] < shots and not is_barred(place, result[at]) }
  claim every at, place in places { result[at] == darkest or is_clear_enough(place, result[at]) }

  // All the places that may show a passer-by show the same moment, so nobody is seen twice.
  claim show_one_moment(places, result)

  // A passer-by is left out wherever one of the rest is clear enough, and the brightest
  // of those is taken.
  claim every at, place in places {
    every shot in 0..shots {
      if shows_room(place, shot) { shows_room(place, result[at]) and result[at] >= shot }
    }
  }

  // All other places share one shot, which is the brightest that burns out none of them.
  claim every a in 0..places.size {
    every b in 0..places.size {
      if must_share(places[a]) and must_share(places[b]) { result[a] == result[b] }
    }
  }

  claim every shot in 0..shots {
    if not burns_shared_place(places, shot) {
      every at, place in places {
        if must_share(place) { result[at] >= shot }
      }
    }
  }

  common = shared_shot(places, shots)
  places.map(place => place.own_shot() else common)
}

// Only the shots that agree are known to show the room itself.
spec fn may_show_passer_by(place: PlaceFacts, shot: Int) -> Bool {
  place.odd_shot is none or place.odd_shot == shot
}

spec fn shows_room(place: PlaceFacts, shot: Int) -> Bool {
  not may_show_passer_by(place, shot) and is_clear_enough(place, shot)
}

spec fn must_share(place: PlaceFacts) -> Bool {
  every shot in 0..place.burns.size { not shows_room(place, shot) }
}

spec fn burns_shared_place(places: [PlaceFacts], shot: Int) -> Bool {
  any place in places { must_share(place) and place.burns.get(shot) == :burnt_out }
}

// Returns the brightest of the shots that agree, among those that aren't too burnt.
fn PlaceFacts.own_shot(self) -> Size? {
  claim (result is none) == must_share(self)
  claim if result is some(own) {
    shows_room(self, own) and every shot in own + 1..@burns.size { not shows_room(self, shot) }
  }

  odd = try @odd_shot
  for shot in reverse 0..@burns.size {
    if shot != odd and not @is_too_burnt(shot) { return shot }
  }

  none
}

// Returns the shot for all the places that have none of their own.
fn shared_shot(places: [PlaceFacts], shots: Size) -> Size {
  claim every shot in result + 1..shots { burns_shared_place(places, shot) }

  for shot in reverse 0..shots {
    if not places.any(place => place.own_shot() is none and place.is_too_burnt(shot)) {
      return shot
    }
  }

  darkest
}
