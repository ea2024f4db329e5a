// Finds the parts of the room that changed between shots, on a grid of square cells.
import parallel
import ./bracket { Bracket }
import ./picture { Channel, Picture }
import ./plane { Side }
import ./response { Limits, Range, Response }

// Shots are compared by the range of levels in each patch of this many pixels a side. Single
// pixels differ along every window frame, because of JPEG's ripples and imperfect alignment.
const patch_side = 4

// A cell is a square of patches. It grows with the picture, so that a scene gives much the same
// regions at any resolution.
const cells_on_short_side = 256

// A cell has changed if one in this many of its patches has.
const changed_part = 3

// A region reaches this many cells beyond what changed, to take in soft edges and shadows.
const margin = 2

// The cells in the last column and row may be smaller than the rest.
pub data Grid { width: Side, height: Side, cell_side: Side, columns: Side, rows: Side }
pub data Cell { column: Int, row: Int }

// The pixels from `start` up to `end`, in either direction.
pub data Span { start: Int, end: Int }

// The range of each color in a patch.
pub type Patch = [Range; 3]

pub fn grid_for(width: Side, height: Side) -> Grid {
  cell_side = min(width, height).ceil_div(cells_on_short_side).round_up(patch_side)
  Grid {
    width,
    height,
    cell_side,
    columns: width.ceil_div(cell_side),
    rows: height.ceil_div(cell_side),
  }
}

pub fn Grid.across(self, column: Int) -> Span {
  Span { start: column * @cell_side, end: min((column + 1) * @cell_side, @width) }
}

pub fn Grid.down(self, row: Int) -> Span {
  Span { start: row * @cell_side, end: min((row + 1) * @cell_side, @height) }
}

pub fn Grid.area(self, cell: Cell) -> Int {
  (across, down) = (@across(cell.column), @down(cell.row))
  (across.end - across.start) * (down.end - down.start)
}

// Returns the position of the region that each cell is in, row by row.
pub fn Grid.positions(self, regions: [List<Cell>]) -> List<List<Int?>> {
  var positions = List.filled(@rows, List<Int?>.filled(@columns, none))
  for position, region in regions {
    for cell in region { positions[cell.row][cell.column] = position }
  }

  positions
}

// Calls `visit` with each cell that's within `reach` of this one, itself included.
pub fn Grid.each_near(self, cell: Cell, reach: Int, visit: fn(Cell)) {
  for row in max(cell.row - reach, 0)..min(cell.row + reach + 1, @rows) {
    for column in max(cell.column - reach, 0)..min(cell.column + reach + 1, @columns) {
      visit(Cell { column, row })
    }
  }
}

// Returns the cells of each region, in reading order of the regions' first cells. No two touch.
pub fn find_regions(bracket: Bracket, responses: [List<Response>], grid: Grid) -> List<List<Cell>> {
  limits = responses.map(colors => colors.map(response => response.limits()))
  changed = parallel.filled_by(grid.rows, row => changed_cells(bracket, limits, grid, row))

  var is_marked = List.filled(grid.rows, List.filled(grid.columns, false))
  for cell in changed.flatten() {
    grid.each_near(cell, margin, near => { is_marked[near.row][near.column] = true })
  }

  var regions = List<List<Cell>>()
  for row in 0..grid.rows {
    for column in 0..grid.columns {
      if is_marked[row][column] {
        regions.push(take_region(edit is_marked, grid, Cell { column, row }))
      }
    }
  }

  regions
}

fn changed_cells(bracket: Bracket, limits: [List<Limits>], grid: Grid, row: Int) -> List<Cell> {
  var patches = List.filled(grid.columns, 0), changed = List.filled(grid.columns, 0)
  down = grid.down(row)
  for top in down.start..down.end by patch_side {
    for patch, has_changed in changed_patches(bracket, limits, top) {
      column = patch * patch_side / grid.cell_side
      patches[column] += 1
      changed[column] += Int(has_changed)
    }
  }

  List
    .filled_by(grid.columns, column => Cell { column, row })
    .filter(cell => changes_cell(changed[cell.column], patches[cell.column]))
}

// Whether this many changed patches are enough, in a cell that has this many in all.
pub fn changes_cell(changed: Int, patches: Int) -> Bool { changed * changed_part >= patches }

// Returns each patch of a cell, as each shot shows it.
pub fn patches_in(shots: [Picture], grid: Grid, cell: Cell) -> List<List<Patch>> {
  (across, down) = (grid.across(cell.column), grid.down(cell.row))
  var patches = List<List<Patch>>()
  for top in down.start..down.end by patch_side {
    for left in across.start..across.end by patch_side {
      patches.push(shots.map(shot => patch_at(shot, left, top)))
    }
  }

  patches
}

fn patch_at(shot: Picture, left: Int, top: Int) -> Patch {
  var ranges = [Range { low: 255, high: 0 }; 3]
  for channel, edit range in ranges {
    for y in top..min(top + patch_side, shot.height) {
      for level in shot.channel(y, channel)[left..min(left + patch_side, shot.width)] {
        range = Range { low: min(range.low, level), high: max(range.high, level) }
      }
    }
  }

  ranges
}

// Compares each shot with the next, since those two have the most that's visible in both.
fn changed_patches(bracket: Bracket, limits: [List<Limits>], top: Int) -> List<Bool> {
  var has_changed = List.filled(bracket.width.ceil_div(patch_side), false)
  for channel in 0..3 {
    ranges = bracket.shots.map(shot => patch_ranges(shot, channel, top))
    for k, colors in limits {
      for patch, edit flag in has_changed {
        if not colors[channel].allow(ranges[k][patch], ranges[k + 1][patch]) { flag = true }
      }
    }
  }

  has_changed
}

simd fn patch_ranges(shot: Picture, channel: Channel, top: Int) -> List<Range> {
  // The columns that pad the last patch can't be its lowest or its highest.
  padded = shot.width.round_up(patch_side)
  var lows = List.filled(padded, u8(255)), highs = List.filled(padded, u8(0))
  for y in top..min(top + patch_side, shot.height) {
    row = shot.channel(y, channel)
    for x in 0..row.size {
      (lows[x], highs[x]) = (min(lows[x], row[x]), max(highs[x], row[x]))
    }
  }

  List.filled_by(padded / patch_side, patch => {
    var range = Range { low: 255, high: 0 }
    for i in 0..patch_side {
      range.low = min(range.low, lows[patch * patch_side + i])
      range.high = max(range.high, highs[patch * patch_side + i])
    }

    range
  })
}

// Unmarks and returns the marked cells that are connected to this one.
fn take_region(edit is_marked: List<List<Bool>>, grid: Grid, first: Cell) -> List<Cell> {
  var region: List<Cell> = [first], visited = 0
  is_marked[first.row][first.column] = false
  while visited < region.size {
    cell = region[visited]
    grid.each_near(cell, 1, near => {
      if replace(edit is_marked[near.row][near.column], false) { region.push(near) }
    })

    visited += 1
  }

  region
}
