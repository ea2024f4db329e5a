// Finds the parts of the room that changed between shots, on a grid of square cells.
import parallel
import ./bracket { Bracket }
import ./plane { Side }
import ./response { Response }

// Cells grow with the picture, so that a scene gives the same regions at any resolution.
const cells_on_short_side = 256
const smallest_cell = 4

// A cell has changed if one in this many of its pixels has. Specks of noise and the fringe of an
// edge stay below that.
const changed_part = 3

// A region reaches this many cells beyond what changed, to take in soft edges and shadows.
const margin = 2

// The cells in the last column and row may be smaller than the rest.
pub data Grid { width: Side, height: Side, cell_side: Side, columns: Side, rows: Side }
pub data Cell { column: Int, row: Int }

// The pixels from `start` up to `end`, in either direction.
pub data Span { start: Int, end: Int }

pub fn grid_for(width: Side, height: Side) -> Grid {
  cell_side = max(min(width, height) / cells_on_short_side, smallest_cell)
  Grid {
    width,
    height,
    cell_side,
    columns: width.ceil_div(cell_side),
    rows: height.ceil_div(cell_side),
  }
}

pub fn Grid.across(self, column: Int) -> Span {
  Span { start: column * @cell_side, end: min((column + 1) * @cell_side, @width) }
}

pub fn Grid.down(self, row: Int) -> Span {
  Span { start: row * @cell_side, end: min((row + 1) * @cell_side, @height) }
}

pub fn Grid.area(self, cell: Cell) -> Int {
  (across, down) = (@across(cell.column), @down(cell.row))
  (across.end - across.start) * (down.end - down.start)
}

// Calls `visit` with each cell that's within `reach` of this one, itself included.
fn Grid.each_near(self, cell: Cell, reach: Int, visit: fn(Cell)) {
  for row in max(cell.row - reach, 0)..min(cell.row + reach + 1, @rows) {
    for column in max(cell.column - reach, 0)..min(cell.column + reach + 1, @columns) {
      visit(Cell { column, row })
    }
  }
}

// Returns the cells of each region, in reading order of the regions' first cells. No two touch.
pub fn find_regions(bracket: Bracket, responses: [List<Response>], grid: Grid) -> List<List<Cell>> {
  conflicts = responses.map(colors => colors.map(response => response.conflicts()))
  changed = parallel.filled_by(grid.rows, row => changed_cells(bracket, conflicts, grid, row))

  var is_marked = List.filled(grid.rows, List.filled(grid.columns, false))
  for cell in changed.flatten() {
    grid.each_near(cell, margin, near => { is_marked[near.row][near.column] = true })
  }

  var regions = List<List<Cell>>()
  for row in 0..grid.rows {
    for column in 0..grid.columns {
      if is_marked[row][column] {
        regions.push(take_region(edit is_marked, grid, Cell { column, row }))
      }
    }
  }

  regions
}

// Compares each shot with the next, since those two have the most that's visible in both.
fn changed_cells(
  bracket: Bracket,
  conflicts: [List<List<u8>>],
  grid: Grid,
  row: Int,
) -> List<Cell> {
  var counts = List.filled(grid.columns, 0)
  down = grid.down(row)
  for y in down.start..down.end {
    var differs = List.filled(grid.width, u8(0))
    for k, colors in conflicts {
      for channel in 0..3 {
        (darker, brighter) =
          (bracket.shots[k].channel(y, channel), bracket.shots[k + 1].channel(y, channel))
        mark_conflicts(darker, brighter, colors[channel], edit differs)
      }
    }

    for column, edit count in counts {
      count += differs.chunk_up_to(column, grid.cell_side).sum(flag => Int(flag))
    }
  }

  List
    .filled_by(grid.columns, column => Cell { column, row })
    .filter(cell => counts[cell.column] * changed_part >= grid.area(cell))
}

fn mark_conflicts(darker: [u8], brighter: [u8], conflicts: [u8], edit differs: [u8]) {
  require conflicts.size == 1 << 16, darker.size == differs.size, brighter.size == differs.size

  for x in 0..differs.size { differs[x] |= conflicts[256 * Int(darker[x]) + brighter[x]] }
}

// Unmarks and returns the marked cells that are connected to this one.
fn take_region(edit is_marked: List<List<Bool>>, grid: Grid, first: Cell) -> List<Cell> {
  var region: List<Cell> = [first], visited = 0
  is_marked[first.row][first.column] = false
  while visited < region.size {
    cell = region[visited]
    grid.each_near(cell, 1, near => {
      if replace(edit is_marked[near.row][near.column], false) { region.push(near) }
    })

    visited += 1
  }

  region
}
