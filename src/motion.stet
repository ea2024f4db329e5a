// The places where something moved between shots, and the one shot that each is taken from.
import parallel
import ./changes { Cell, Grid, Span, Survey }
import ./odd_shot
import ./response { Response }
import ./shot { Shot }
import ./sources { PlaceFacts }

// A part of the frame where something moved, with a margin. The spans are a box around its cells,
// and `shot` is its source.
pub data Place { across: Span, down: Span, shot: Size }

// A cell holds the position of its place, and not a shot, so a place can't have two sources.
// `runs` has the same for each stretch of a row of cells.
pub type Motion {
  pub readonly places: List<Place>,
  pub readonly grid: Grid,
  cells: List<List<Int?>>,
  runs: List<List<(Span, Int)>>,
}
  claim @cells.size == @grid.rows and @runs.size == @grid.rows
  claim every row in @cells {
    row.size == @grid.columns and every cell in row {
      if cell is some(position) { 0 <= position < @places.size }
    }
  }
  // The runs and the cells give each pixel the same place.
  claim every row in 0..@grid.rows { are_runs_of(@runs[row], @cells[row], @grid, @grid.width) }

// Whether the runs have just the places that a row of cells has, in the pixels up to `end`.
spec fn are_runs_of(runs: [(Span, Int)], cells: [Int?], grid: Grid, end: Int) -> Bool {
  (every (across, position) in runs {
    0 <= across.start < across.end <= end
      and every x in across.start..across.end { position_at(cells, grid, x) == position }
  })
    and every x in 0..end {
      position_at(cells, grid, x) is none
        or any (across, _) in runs { across.start <= x < across.end }
    }
}

spec fn position_at(cells: [Int?], grid: Grid, x: Int) -> Int? {
  if 0 <= x / grid.cell_side < cells.size { cells[x / grid.cell_side] } else { none }
}

// This is `source_at` for claims, in which a pixel may be beyond the picture.
pub spec fn Motion.source(self, x: Int, y: Int) -> Size? {
  if not @grid.has_pixel(x, y) { return none }
  @places.get(try position_at(try @cells.get(y / @grid.cell_side), @grid, x))?.shot
}

// Returns the shot that a pixel has to come from, or none if nothing moved there.
pub inline fn Motion.source_at(self, x: Int, y: Int) -> Size? {
  claim if @grid.has_pixel(x, y) { result == @source(x, y) }

  @places[try @cells[y / @grid.cell_side][x / @grid.cell_side]].shot
}

// Returns what each place has of these columns of row y, counted from the first, and its shot.
pub fn Motion.runs_within(self, columns: Span, y: Size) -> List<(Span, Size)> {
  require y < @grid.height
  claim every (run, source) in result {
    0 <= run.start < run.end <= columns.end - columns.start
      and every x in run.start..run.end { @source(columns.start + x, y) == source }
  }

  claim every x in 0..columns.end - columns.start {
    @source(columns.start + x, y) is none or any (run, _) in result { run.start <= x < run.end }
  }

  @runs[y / @grid.cell_side].filter_map(((across, position)) => {
    (start, end) = (max(across.start, columns.start), min(across.end, columns.end))
    if start >= end { return none }
    (Span { start: start - columns.start, end: end - columns.start }, @places[position].shot)
  })
}

// Returns those of these columns where row y is on a place's edge. The outline is on the place's
// own pixels, so it hides no weights that differ from those inside.
pub fn Motion.outline_within(self, columns: Span, y: Size) -> List<Int> {
  var found = List<Int>()
  for (across, _) in @runs[y / @grid.cell_side] { found.extend([across.start, across.end - 1]) }
  for other in [y - 1, y + 1] { @add_ends(edit found, columns, y, other) }
  found.into_filtered(x => columns.has(x))
}

// The same for the pixels that are just outside a place.
pub fn Motion.border_within(self, columns: Span, y: Size) -> List<Int> {
  var found = List<Int>()
  for (across, _) in @runs[y / @grid.cell_side] { found.extend([across.start - 1, across.end]) }
  for other in [y - 1, y + 1] {
    if 0 <= other < @grid.height { @add_ends(edit found, columns, other, y) }
  }

  found.into_filtered(x => columns.has(x))
}

// Adds the columns where a place is in the row `inside`, but not in the row `outside`.
fn Motion.add_ends(self, edit found: List<Int>, columns: Span, inside: Size, outside: Int) {
  is_beyond = not 0 <= outside < @grid.height
  if not is_beyond and inside / @grid.cell_side == outside / @grid.cell_side { return }

  for (across, _) in @runs[inside / @grid.cell_side] {
    for x in max(across.start, columns.start)..min(across.end, columns.end) {
      if is_beyond or @source_at(x, outside) is none { found.push(x) }
    }
  }
}

// Returns the motion of a still room.
pub fn nowhere(grid: Grid) -> Motion {
  claim result.grid == grid and result.places.is_empty()

  Motion(grid, [], [])
}

// Chooses a shot for each place, given the responses that were learned outside them.
pub fn in_places(
  shots: [Shot],
  survey: Survey,
  outside: [List<Response>],
  grid: Grid,
  places: [List<Cell>],
  preferred: Size?,
) -> Motion {
  proved require changes.are_apart(places)
  claim result.grid == grid and every place in result.places { place.shot < shots.size }

  // Each place gets the shot that the rule chooses for it.
  claim if facts_of(shots, survey, outside, grid, places) returns facts
      and sources.choose(facts, shots.size, preferred) returns chosen {
    result.takes(places, chosen)
  }

  facts = facts_of(shots, survey, outside, grid, places)
  Motion(grid, places, sources.choose(facts, shots.size, preferred))
}

fn facts_of(
  shots: [Shot],
  survey: Survey,
  outside: [List<Response>],
  grid: Grid,
  places: [List<Cell>],
) -> List<PlaceFacts> {
  verdicts = odd_shot.find_each(survey, outside, grid, places)
  parallel.filled_by(places.size, at => PlaceFacts(shots, grid, places[at], verdicts[at]))
}

// Whether all of each place's pixels come from its chosen shot, and no other pixel has a source.
spec fn Motion.takes(self, places: [List<Cell>], chosen: [Size]) -> Bool {
  @places.size == places.size
    and chosen.size == places.size
    and (every at, place in @places { place.shot == chosen[at] })
    and every y in 0..@grid.height {
      every x in 0..@grid.width {
        cell = Cell { column: x / @grid.cell_side, row: y / @grid.cell_side }
        (@source(x, y) is none or any place in places { place.has(cell) })
          and every at, place in places {
            if place.has(cell) { @source(x, y) == chosen[at] }
          }
      }
    }
}

fn Motion.new(grid: Grid, places: [List<Cell>], chosen: [Size]) -> Motion {
  require chosen.size == places.size
  proved require changes.are_apart(places)
  claim result.grid == grid and result.takes(places, chosen)

  boxes = List.filled_by(places.size, at => Place(grid, places[at], chosen[at]))
  cells = grid.positions(places)
  Motion { places: boxes, grid, cells, runs: cells.map(row => runs_in(row, grid)) }
}

fn Place.new(grid: Grid, cells: [Cell], shot: Size) -> Place {
  var across = grid.across(cells[0].column), down = grid.down(cells[0].row)
  for cell in cells {
    across = around(across, grid.across(cell.column))
    down = around(down, grid.down(cell.row))
  }

  Place { across, down, shot }
}

fn runs_in(cells: [Int?], grid: Grid) -> List<(Span, Int)> {
  require cells.size == grid.columns
  claim are_runs_of(result, cells, grid, grid.width)

  var runs = List<(Span, Int)>()
  for column, cell in cells {
    across = grid.across(column)
    position = cell else continue
    if edit runs.last() is some(run) and run.1 == position and run.0.end == across.start {
      run.0.end = across.end
    } else {
      runs.push((across, position))
    }
  }

  runs
}

fn around(a: Span, b: Span) -> Span {
  Span { start: min(a.start, b.start), end: max(a.end, b.end) }
}
