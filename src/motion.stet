// The things that moved between shots, and the one shot that each is taken from.
import parallel
import ./changes { Cell, Grid, Span, Survey }
import ./odd_shot
import ./response { Response }
import ./shot { Shot }
import ./sources { Place }

// The spans are a box around the object and its margin.
pub data Object { across: Span, down: Span, shot: Size }

// A cell holds the position of its object, and not a shot, so an object can't have two sources.
// `runs` has the same for each stretch of a row of cells.
pub type Motion {
  pub readonly objects: List<Object>,
  grid: Grid,
  cells: List<List<Int?>>,
  runs: List<List<(Span, Int)>>,
}

// Returns the shot that a pixel has to come from, or none if nothing moved there.
pub inline fn Motion.source_at(self, x: Int, y: Int) -> Size? {
  @objects[try @cells[y / @grid.cell_side][x / @grid.cell_side]].shot
}

// Returns what each object has of these columns of row y, counted from the first, and its shot.
pub fn Motion.runs_within(self, columns: Span, y: Size) -> List<(Span, Size)> {
  @runs[y / @grid.cell_side].filter_map(((across, position)) => {
    (start, end) = (max(across.start, columns.start), min(across.end, columns.end))
    if start >= end { return none }
    (Span { start: start - columns.start, end: end - columns.start }, @objects[position].shot)
  })
}

// Returns those of these columns where row y is on an object's edge. The outline is on the object's
// own pixels, so it hides no weights that differ from those inside.
pub fn Motion.outline_within(self, columns: Span, y: Size) -> List<Int> {
  var found = List<Int>()
  for (across, _) in @runs[y / @grid.cell_side] { found.extend([across.start, across.end - 1]) }
  for other in [y - 1, y + 1] { @add_ends(edit found, columns, y, other) }
  found.into_filtered(x => columns.has(x))
}

// The same for the pixels that are just outside an object.
pub fn Motion.border_within(self, columns: Span, y: Size) -> List<Int> {
  var found = List<Int>()
  for (across, _) in @runs[y / @grid.cell_side] { found.extend([across.start - 1, across.end]) }
  for other in [y - 1, y + 1] {
    if 0 <= other < @grid.height { @add_ends(edit found, columns, other, y) }
  }

  found.into_filtered(x => columns.has(x))
}

// Adds the columns where an object is in the row `inside`, but not in the row `outside`.
fn Motion.add_ends(self, edit found: List<Int>, columns: Span, inside: Size, outside: Int) {
  is_beyond = not 0 <= outside < @grid.height
  if not is_beyond and inside / @grid.cell_side == outside / @grid.cell_side { return }

  for (across, _) in @runs[inside / @grid.cell_side] {
    for x in max(across.start, columns.start)..min(across.end, columns.end) {
      if is_beyond or @source_at(x, outside) is none { found.push(x) }
    }
  }
}

// Chooses a shot for each region, given the responses that were learned outside them.
pub fn in_regions(
  shots: [Shot],
  survey: Survey,
  outside: [List<Response>],
  grid: Grid,
  regions: [List<Cell>],
) -> Motion {
  odd_shots = odd_shot.find_each(survey, outside, grid, regions)
  places = parallel.filled_by(regions.size, at => Place(shots, grid, regions[at], odd_shots[at]))
  chosen = sources.choose(places, shots.size)

  var objects = List<Object>(), runs = List.filled(grid.rows, List<(Span, Int)>())
  for position, region in regions {
    var across = grid.across(region[0].column), down = grid.down(region[0].row)
    for cell in region {
      across = around(across, grid.across(cell.column))
      down = around(down, grid.down(cell.row))
    }

    for run in grid.runs(region) { runs[run.row].push((run.across, position)) }
    objects.push(Object { across, down, shot: chosen[position] })
  }

  Motion { objects, grid, cells: grid.positions(regions), runs }
}

fn around(a: Span, b: Span) -> Span {
  Span { start: min(a.start, b.start), end: max(a.end, b.end) }
}
