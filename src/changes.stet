// Finds the parts of the room that changed between shots, on a grid of square cells.
import parallel
import ./comparison { Comparison }
import ./patches { Patch, Screen, patch_side }
import ./plane { Side }
import ./response { Response, usual_tolerance }
import ./shot { Shot }
import ./tally { Stretch }

// A cell is a square of patches. It grows with the picture, so that a scene gives much the same
// places at any resolution.
pub const cells_on_short_side = 256

// A cell has changed if one in this many of its patches has.
const changed_part = 3

// A place reaches this many cells beyond what changed, to take in soft edges and shadows.
pub const margin = 2

// The cells in the last column and row may be smaller than the rest.
pub data Grid { width: Side, height: Side, cell_side: Side, columns: Side, rows: Side }
  where columns == width.ceil_div(cell_side) and rows == height.ceil_div(cell_side)

pub data Cell { column: Int, row: Int }

// The pixels from `start` up to `end`, in either direction.
pub data Span { start: Int, end: Int }

pub fn Span.size(self) -> Size { @end - @start }
pub fn Span.has(self, at: Int) -> Bool { @start <= at < @end }

// Cells that are side by side in one row of the grid.
pub data Run { row: Int, across: Span }

pub fn grid_for(width: Side, height: Side, most_cells: Side = cells_on_short_side) -> Grid {
  cell_side = min(width, height).ceil_div(most_cells).round_up(patch_side)
  Grid {
    width,
    height,
    cell_side,
    columns: width.ceil_div(cell_side),
    rows: height.ceil_div(cell_side),
  }
}

pub spec fn Grid.has_pixel(self, x: Int, y: Int) -> Bool { 0 <= x < @width and 0 <= y < @height }

pub fn Grid.across(self, column: Int) -> Span {
  Span { start: column * @cell_side, end: min((column + 1) * @cell_side, @width) }
}

pub fn Grid.down(self, row: Int) -> Span {
  Span { start: row * @cell_side, end: min((row + 1) * @cell_side, @height) }
}

pub fn Grid.area(self, cell: Cell) -> Int { @across(cell.column).size() * @down(cell.row).size() }

pub fn Grid.cell_count(self) -> Int { @columns * @rows }

// Returns the position of the place that each cell is in, row by row.
pub fn Grid.positions(self, places: [List<Cell>]) -> List<List<Int?>> {
  claim result.size == @rows and every row in result { row.size == @columns }
  claim are_within(result, places)
  claim every place in places { are_placed(place, result) }

  var positions = List.filled(@rows, List<Int?>.filled(@columns, none))
  for position, place in places {
    invariant are_within(positions, places)

    for cell in place { positions[cell.row][cell.column] = position }
  }

  positions
}

// Whether each cell that has a position is in that place.
spec fn are_within(positions: [List<Int?>], places: [List<Cell>]) -> Bool {
  every row, by_column in positions {
    every column, found in by_column {
      if found is some(at) {
        0 <= at < places.size and places[at].has(Cell { column, row })
      }
    }
  }
}

spec fn are_placed(cells: [Cell], positions: [List<Int?>]) -> Bool {
  every cell in cells {
    0 <= cell.row < positions.size
      and 0 <= cell.column < positions[cell.row].size
      and positions[cell.row][cell.column] is not none
  }
}

// Calls `visit` with each cell that's within `reach` of this one, itself included.
pub fn Grid.each_near(self, cell: Cell, reach: Int, visit: fn(Cell)) {
  for row in max(cell.row - reach, 0)..min(cell.row + reach + 1, @rows) {
    for column in max(cell.column - reach, 0)..min(cell.column + reach + 1, @columns) {
      visit(Cell { column, row })
    }
  }
}

// Returns the longest runs that these cells make, in reading order.
pub fn Grid.runs(self, cells: [Cell]) -> List<Run> {
  var numbers = cells.map(cell => cell.row * @columns + cell.column), runs = List<Run>()
  numbers.sort_by_int(number => number)
  for number in numbers {
    (row, across) = (number / @columns, @across(number % @columns))
    if edit runs.last() is some(run) and run.row == row and run.across.end == across.start {
      run.across.end = across.end
    } else {
      runs.push(Run { row, across })
    }
  }

  runs
}

// Returns the pixels of these cells that are in the rows which a tally counts.
pub fn Grid.stretches(self, cells: [Cell]) -> List<Stretch> {
  step = tally.row_step(@height)
  var stretches = List<Stretch>()
  for Run { row, across } in @runs(cells) {
    for y in @down(row).start.round_up(step)..@down(row).end by step {
      stretches.push(Stretch { y, start: across.start, end: across.end })
    }
  }

  stretches
}

// `misfits[row][column]` has each patch of a cell that doesn't fit a still room, as each shot shows
// it in turn. `lights` has the sum of each shot's samples.
pub data Survey { misfits: List<List<List<Patch>>>, lights: List<Int> }

pub fn survey(
  shots: [Shot],
  responses: [List<Response>],
  grid: Grid,
  tolerance: Int = usual_tolerance,
) -> Survey {
  screen = Screen(responses, tolerance)
  bands = parallel.filled_by(grid.rows.ceil_div(4), band => {
    var scanner = patches.Scanner(grid.width, shots.size), misfits = List<List<List<Patch>>>()
    for row in 4 * band..min(4 * band + 4, grid.rows) {
      var by_column = List.filled(grid.columns, List<Patch>())
      for top in grid.down(row).start..grid.down(row).end by patch_side {
        for number in scanner.find_misfits(shots, screen, top) {
          edit of_cell = by_column[number * patch_side / grid.cell_side]
          for k in 0..shots.size { of_cell.push(scanner.patch(k, number)) }
        }
      }

      misfits.push(by_column)
    }

    Survey { misfits, lights: scanner.lights }
  })

  lights = List.filled_by(shots.size, k => bands.sum(band => band.lights[k]))
  var misfits = List<List<List<Patch>>>()
  for band in take bands { misfits.append(band.misfits) }
  Survey { misfits, lights }
}

// Drops the misfits that a still room could have after all.
pub fn Survey.excuse(edit self, comparison: Comparison) {
  shots = @lights.size
  @misfits.parallel_each((_, edit by_column) => {
    for edit of_cell in by_column {
      if of_cell.is_empty() { continue }
      var kept = List<Patch>()
      for by_shot in of_cell.chunks(shots) {
        if not comparison.allows(by_shot) { kept.extend(by_shot) }
      }

      of_cell = kept
    }
  })
}

// Returns the cells that have enough misfits to count as changed.
pub fn Survey.changed_cells(self, grid: Grid) -> List<Cell> {
  var changed = List<Cell>()
  for row, by_column in @misfits {
    for column, of_cell in by_column {
      cell = Cell { column, row }
      if not of_cell.is_empty() and grid.changes_cell(of_cell.size / @lights.size, cell) {
        changed.push(cell)
      }
    }
  }

  changed
}

// Returns the cells of each place around those that changed, in reading order of the places'
// first cells. No two touch.
pub fn places_around(changed: [Cell], grid: Grid) -> List<List<Cell>> {
  claim are_apart(result)

  var is_marked = List.filled(grid.rows, List.filled(grid.columns, false))
  for cell in changed {
    grid.each_near(cell, margin, near => { is_marked[near.row][near.column] = true })
  }

  var places = List<List<Cell>>()
  for row in 0..grid.rows {
    invariant are_apart(places) and every place in places { are_unmarked(place, is_marked) }

    for column in 0..grid.columns {
      if is_marked[row][column] {
        places.push(take_place(edit is_marked, grid, Cell { column, row }))
      }
    }
  }

  places
}

// Whether no cell is in two places.
pub spec fn are_apart(places: [List<Cell>]) -> Bool {
  every b in 0..places.size {
    every a in 0..b {
      every cell in places[a] { not places[b].has(cell) }
    }
  }
}

spec fn has_mark(is_marked: [List<Bool>], cell: Cell) -> Bool {
  0 <= cell.row < is_marked.size
    and 0 <= cell.column < is_marked[cell.row].size
    and is_marked[cell.row][cell.column]
}

spec fn are_unmarked(cells: [Cell], is_marked: [List<Bool>]) -> Bool {
  every cell in cells { not has_mark(is_marked, cell) }
}

// Whether these cells have lost their marks, and no cell has gained one.
spec fn were_taken(cells: [Cell], before: [List<Bool>], after: [List<Bool>]) -> Bool {
  (every cell in cells { has_mark(before, cell) })
    and are_unmarked(cells, after)
    and every cell: Cell { has_mark(before, cell) or not has_mark(after, cell) }
}

// Whether this many changed patches are enough to change a cell.
pub fn Grid.changes_cell(self, changed: Int, cell: Cell) -> Bool {
  (across, down) = (@across(cell.column), @down(cell.row))
  all = across.size().ceil_div(patch_side) * down.size().ceil_div(patch_side)
  changed * changed_part >= all
}

// Unmarks and returns the marked cells that are connected to this one.
fn take_place(edit is_marked: List<List<Bool>>, grid: Grid, first: Cell) -> List<Cell> {
  proved require has_mark(is_marked, first)
  claim were_taken(result, old is_marked, is_marked)

  var place: List<Cell> = [first], visited = 0
  is_marked[first.row][first.column] = false
  while visited < place.size {
    cell = place[visited]
    grid.each_near(cell, 1, near => {
      if replace(edit is_marked[near.row][near.column], false) { place.push(near) }
    })

    visited += 1
  }

  place
}
