// The things that moved between shots, and the one shot that each is taken from.
import parallel
import ./bracket { Bracket }
import ./changes { Cell, Grid, Span }
import ./picture { Picture }
import ./plane { Side }
import ./response { Response, burnt_out }

// A shot shows an object well if it's within this much merit a pixel of the best shot.
const merit_slack = 48

// The spans are a box around the object and its margin.
pub data Object { across: Span, down: Span, shot: Size }

// A cell holds the position of its object, and not a shot, so an object can't have two sources.
pub type Motion { pub readonly objects: List<Object>, cell_side: Side, cells: List<List<Int?>> }

// Returns the shot that a pixel has to come from, or none if nothing moved there.
pub inline fn Motion.source_at(self, x: Int, y: Int) -> Size? {
  @objects[try @cells[y / @cell_side][x / @cell_side]].shot
}

pub fn detect(bracket: Bracket, responses: [List<Response>]) -> Motion {
  grid = changes.grid_for(bracket.width, bracket.height)
  regions = changes.find_regions(bracket, responses, grid)
  sources = choose_sources(parallel.map(regions, region => judge(bracket, grid, region)))

  var objects = List<Object>()
  var cells = List.filled(grid.rows, List<Int?>.filled(grid.columns, none))
  for position, region in regions {
    var across = grid.across(region[0].column), down = grid.down(region[0].row)
    for cell in region {
      cells[cell.row][cell.column] = position
      across = around(across, grid.across(cell.column))
      down = around(down, grid.down(cell.row))
    }

    objects.push(Object { across, down, shot: sources[position] })
  }

  Motion { objects, cell_side: grid.cell_side, cells }
}

fn around(a: Span, b: Span) -> Span {
  Span { start: min(a.start, b.start), end: max(a.end, b.end) }
}

// How well each shot shows a region of this many pixels.
data Merits { area: Int, by_shot: List<Int> }

fn judge(bracket: Bracket, grid: Grid, region: [Cell]) -> Merits {
  Merits {
    area: region.sum(cell => grid.area(cell)),
    by_shot: parallel.map(bracket.shots, shot => region.sum(cell => cell_merit(shot, grid, cell))),
  }
}

// Adds up a cell's pixels, each as the average of its three colors.
fn cell_merit(shot: Picture, grid: Grid, cell: Cell) -> Int {
  (across, down) = (grid.across(cell.column), grid.down(cell.row))
  var sum = 0
  for y in down.start..down.end {
    for channel in 0..3 {
      sum += shot.channel(y, channel)[across.start..across.end].sum(level => merit(level))
    }
  }

  sum / 3
}

// This is an arch with its top at middle gray. A burnt-out sample counts against a shot, or a
// person in front of a window would be taken with a white rim.
inline fn merit(level: u8) -> Int {
  if level >= burnt_out { -255 } else { Int(level) * (255 - level) / 64 }
}

fn Merits.suits(self, shot: Int) -> Bool {
  @by_shot.all(other => @by_shot[shot] >= other - merit_slack * @area)
}

// Something that crosses the room leaves a region in each place where it was. If each took its own
// best shot, it could appear several times. So the shot that suits the most takes all that it
// suits.
fn choose_sources(regions: [Merits]) -> List<Size> {
  var sources = List<Size>.filled(regions.size, 0)
  var undecided = List.filled_by(regions.size, position => position)
  while undecided.first() is some(first) {
    ranks = List.filled_by(regions[first].by_shot.size, shot => {
      suited = undecided.filter(position => regions[position].suits(shot))
      area = suited.sum(position => regions[position].area)
      (area, suited.sum(position => regions[position].by_shot[shot]))
    })

    // Every region is suited by its best shot, so each round decides at least one.
    shot = ranks.find_max_by(rank => rank) else panic("a bracket has shots")
    for position in undecided { sources[position] = shot }
    undecided.retain(position => not regions[position].suits(shot))
  }

  sources
}
