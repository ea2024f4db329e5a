// Finds the one shot that differs at a place, by leaving out each in turn and comparing the rest.
import parallel
import ./changes { Cell, Grid, Survey }
import ./comparison { Comparison }
import ./patches { Patch }
import ./response { Response, close_tolerance, nearly_white, usual_tolerance }

// A cell that differs is a stray if at most this many do within `stray_reach`, itself included.
const most_strays = 3
const stray_reach = 2

// Leaving out any shot but the odd one has to leave over this many times as many cells differing.
const clear_lead = 4

// The responses that found the places were learned with the moving things in view, so they may take
// a coat for what's behind it. These comparisons are learned from outside the places.
data Judge { shots: Size, usual: Comparison, close: Comparison }

// `odd_shot` differs at a place while the rest agree. It's none if several differ, or if the shots
// can't tell which one does. Even if it's another shot, the darkest may be in doubt.
pub data Verdict { odd_shot: Size? = none, is_darkest_in_doubt: Bool = false }

pub fn find_each(
  survey: Survey,
  outside: [List<Response>],
  grid: Grid,
  places: [List<Cell>],
) -> List<Verdict> {
  shots = outside.size + 1
  if shots < 3 or places.is_empty() { return List.filled(places.size, Verdict {}) }

  judge = Judge {
    shots,
    usual: Comparison(outside, usual_tolerance),
    close: Comparison(outside, close_tolerance),
  }

  parallel.map(places, place => Verdict {
    odd_shot: judge.odd_shot(survey, grid, place),
    is_darkest_in_doubt: judge.doubts_darkest(survey, grid, place),
  })
}

fn Judge.odd_shot(self, survey: Survey, grid: Grid, place: [Cell]) -> Size? {
  // These are the cells where the rest differ, when each shot is left out.
  var differing = List.filled(@shots, Set<Cell>())
  for at, by_shot in parallel.map(place, cell => @differs_without(survey, grid, cell)) {
    for shot, edit cells in differing {
      if by_shot[shot] { cells.add(place[at]) }
    }
  }

  odd = differing.find_min_by(cells => cells.size) else panic("a bracket has shots")
  is_clear = differing.count(cells => cells.size <= clear_lead * differing[odd].size) == 1
  if is_clear and are_strays(differing[odd], grid) { odd } else { none }
}

// Whether the darkest shot may be what changed, in a part of a place where all the others are near
// white. Those can agree with almost anything once the shot next to it is left out.
fn Judge.doubts_darkest(self, survey: Survey, grid: Grid, place: [Cell]) -> Bool {
  cells = place.filter(cell => {
    var count = 0
    for by_shot in survey.misfits[cell.row][cell.column].chunks(@shots) {
      are_white = by_shot[1..].all(patch => patch.any(range => range.low >= nearly_white))
      count += Int(are_white and @usual.allows(by_shot, left_out: 0) and not @usual.allows(by_shot))
    }

    count > 0 and grid.changes_cell(count, cell)
  })

  not are_strays(Set.of(cells), grid)
}

// Returns whether the rest differ in a cell, when each shot is left out.
fn Judge.differs_without(self, survey: Survey, grid: Grid, cell: Cell) -> List<Bool> {
  var counts = List.filled(@shots, 0)
  for by_shot in survey.misfits[cell.row][cell.column].chunks(@shots) {
    comparison = @comparison_for(by_shot)
    for shot, edit count in counts { count += Int(not comparison.allows(by_shot, shot)) }
  }

  counts.map(count => count > 0 and grid.changes_cell(count, cell))
}

// A dark shot has so little contrast that it often fits both of two shots that differ. So the close
// comparison decides, whenever it singles out one shot.
fn Judge.comparison_for(self, by_shot: [Patch]) -> read Comparison {
  var suspects = 0
  for shot in 0..by_shot.size { suspects += Int(@close.allows(by_shot, shot)) }
  if suspects == 1 { @close } else { @usual }
}

fn are_strays(cells: Set<Cell>, grid: Grid) -> Bool {
  cells.all(cell => {
    var nearby = 0
    grid.each_near(cell, stray_reach, near => { nearby += Int(cells.has(near)) })
    nearby <= most_strays
  })
}
