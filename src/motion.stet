// The things that moved between shots, and the one shot that each is taken from.
import parallel
import ./changes { Cell, Grid, Span, Survey }
import ./odd_shot
import ./plane { Side }
import ./response { Response }
import ./shot { Shot }
import ./sources { Place }

// The spans are a box around the object and its margin.
pub data Object { across: Span, down: Span, shot: Size }

// A cell holds the position of its object, and not a shot, so an object can't have two sources.
pub type Motion { pub readonly objects: List<Object>, cell_side: Side, cells: List<List<Int?>> }

// Returns the shot that a pixel has to come from, or none if nothing moved there.
pub inline fn Motion.source_at(self, x: Int, y: Int) -> Size? {
  @objects[try @cells[y / @cell_side][x / @cell_side]].shot
}

// Chooses a shot for each region, given the responses that were learned outside them.
pub fn in_regions(
  shots: [Shot],
  survey: Survey,
  outside: [List<Response>],
  grid: Grid,
  regions: [List<Cell>],
) -> Motion {
  odd_shots = odd_shot.find_each(survey, outside, grid, regions)
  places = parallel.filled_by(regions.size, at => Place(shots, grid, regions[at], odd_shots[at]))
  chosen = sources.choose(places, shots.size)

  var objects = List<Object>()
  for position, region in regions {
    var across = grid.across(region[0].column), down = grid.down(region[0].row)
    for cell in region {
      across = around(across, grid.across(cell.column))
      down = around(down, grid.down(cell.row))
    }

    objects.push(Object { across, down, shot: chosen[position] })
  }

  Motion { objects, cell_side: grid.cell_side, cells: grid.positions(regions) }
}

fn around(a: Span, b: Span) -> Span {
  Span { start: min(a.start, b.start), end: max(a.end, b.end) }
}
