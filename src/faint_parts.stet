// Follows a moving thing into its parts that differ only faintly from what's behind them. Grain can
// differ as much, so such a part only counts where it adjoins a place.
import parallel
import ./changes { Cell, Grid, Survey }
import ./comparison { Comparison }
import ./patches { Patch, patch_side }
import ./response { Range, Response, close_tolerance }
import ./shot { Row, Shot }

// Returns the cells that changed and then the faint ones that they lead to, given the responses
// that were learned outside their places.
pub fn added_to(
  take cells: List<Cell>,
  shots: [Shot],
  outside: [List<Response>],
  grid: Grid,
) -> List<Cell> {
  close = Comparison(outside, close_tolerance)
  var was_seen = List.filled(grid.rows, List.filled(grid.columns, false)), followed = 0

  // A margin may have levels that the responses weren't learned from, so it needn't fit closely.
  for cell in cells {
    grid.each_near(cell, changes.margin, near => { was_seen[near.row][near.column] = true })
  }

  while followed < cells.size {
    var adjoining = List<Cell>()
    for cell in cells[followed..] {
      grid.each_near(cell, changes.margin + 1, near => {
        if not replace(edit was_seen[near.row][near.column], true) { adjoining.push(near) }
      })
    }

    followed = cells.size
    for at, is_faint in parallel.map(adjoining, cell => differs(shots, close, grid, cell)) {
      if is_faint { cells.push(adjoining[at]) }
    }
  }

  cells
}

// A part may only have seemed faint because it bent the first responses. This adds the patches that
// clearly don't fit those learned without it, so that they have a say in which shot differs.
pub fn add_misfits(
  edit survey: Survey,
  faint: [Cell],
  shots: [Shot],
  outside: [List<Response>],
  grid: Grid,
) {
  usual = Comparison(outside)
  found = parallel.map(faint, cell => {
    patches_in(shots, grid, cell).filter(by_shot => not usual.allows(by_shot)).flatten()
  })

  for at, misfits in take found { survey.misfits[faint[at].row][faint[at].column] = misfits }
}

fn differs(shots: [Shot], close: Comparison, grid: Grid, cell: Cell) -> Bool {
  misfits = patches_in(shots, grid, cell).count(by_shot => not close.allows(by_shot))
  grid.changes_cell(misfits, cell)
}

// Returns each patch of a cell, as each shot shows it.
fn patches_in(shots: [Shot], grid: Grid, cell: Cell) -> List<List<Patch>> {
  (across, down) = (grid.across(cell.column), grid.down(cell.row))
  (columns, rows) = (across.size().ceil_div(patch_side), down.size().ceil_div(patch_side))
  var found = List.filled(columns * rows, List.filled(shots.size, [Range { low: 255, high: 0 }; 3]))
  var pixels = Row(across.size())
  for k, own in shots {
    for y in 0..down.size() {
      own.read_row(down.start + y, across.start, across.end, edit pixels)
      for x in 0..across.size() {
        edit patch = found[y / patch_side * columns + x / patch_side][k]
        for c, level in pixels.color_at(x) {
          patch[c] = Range { low: min(patch[c].low, level), high: max(patch[c].high, level) }
        }
      }
    }
  }

  found
}
