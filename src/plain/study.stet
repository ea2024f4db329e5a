// Finds what moved plainly, a pixel at a time. It shares only the work on curves with the command,
// which response.tests checks, and the rule in `sources.choose`, which is proved.
import parallel
import /src/changes { Span }
import /src/motion { Place }
import /src/picture { Picture }
import /src/reexposure { Reexposure }
import /src/response { Hidden, Limits, Range, Response }
import /src/sources { Burn, PlaceFacts }
import /src/study { Study }
import /src/tally { Tally }

// `positions[row][column]` is the position of the place that a cell is in.
pub data Findings {
  given_as: List<Int>,
  cell_side: Int,
  positions: List<List<Int?>>,
  places: List<Place>,
  hidden: Hidden,
  rough: Reexposure,
  exact: Reexposure,
}

// Returns the first thing that the command's study has otherwise, if there's any.
pub fn Findings.difference_from(self, room: Study) -> Text? {
  if room.bracket.given_as != @given_as { return "the order of the shots" }
  if room.motion.places != @places { return "the places" }
  for y in 0..room.bracket.height {
    for x in 0..room.bracket.width {
      source = @positions[y / @cell_side][x / @cell_side].map(position => @places[position].shot)
      if room.motion.source_at(x, y) != source { return "the source at {x},{y}" }
    }
  }

  if room.rough != @rough { return "the rough tables" }
  if room.exact != @exact { "the exact tables" } else { none }
}

// The shots from dark to bright, and the side of their cells.
data Room { shots: List<Picture>, width: Int, height: Int, side: Int }

pub fn of(given: [Picture], most_cells: Int = 256, preferred: Size? = none) -> Findings {
  lights = given.map(own => own.rows.sum(row => row.sum(sample => Int(sample))))
  var given_as = List.filled_by(given.size, k => k).sorted_by(k => lights[k]), next = 1
  while next < given.size {
    if is_plainly_darker(given[given_as[next]], given[given_as[next - 1]]) {
      given_as.swap(next - 1, next)
      next = 1
    } else {
      next += 1
    }
  }

  (width, height) = (given[0].width, given[0].height)
  var side = 4
  while side * most_cells < min(width, height) { side += 4 }

  room = Room { shots: given_as.map(k => given[k]), width, height, side }
  responses = response.learn_all(room.tally((_, _) => true))
  unfaded = room.tally((_, _) => true, is_unfaded: true)
  var misfits = room.survey(responses, response.learn_all(unfaded), 8)
  hidden: Hidden = if 12 * room.changed(misfits).size > room.cells().size { :much } else { :little }
  if hidden is :much {
    sturdy = response.guess_all(unfaded)
    better = response.relearn_all(
      room.still(room.marks(room.survey(sturdy, sturdy, 2))),
      responses,
      hidden,
    )
    misfits = room.survey(better, better, 8)
  }

  rough = reexposure.of(responses)
  var marks = room.marks(misfits)
  close = limits_between(response.relearn_all(room.still(marks), responses, hidden), 2, none)
  var faint = room.changed(room.misfits(by_shot => is_still_or_faded(by_shot, close)))
  faint.retain(cell => not marks[cell.1][cell.0])
  spread(edit marks, faint)
  (positions, count) = number_places(marks)
  if count == 0 {
    return Findings {
      given_as,
      cell_side: side,
      positions,
      places: [],
      hidden,
      rough,
      exact: rough,
    }
  }

  still = room.still(marks)
  outside = response.relearn_all(still, responses, hidden)
  usual = limits_between(outside, 8, none)
  later = room.misfits(by_shot => is_still_or_faded(by_shot, usual))
  for (column, row) in faint {
    if marks[row][column] { misfits[row][column] = later[row][column] }
  }

  cells_by_place = List.filled_by(
    count,
    position => room.cells().filter(cell => positions[cell.1][cell.0] == position),
  )
  first = given_as.find_where(k => k == preferred)
  facts = cells_by_place.map(cells => {
    odd_shot = room.odd_shot(cells, misfits, outside)

    // `choose` isn't told that a place is large. That rule is applied here instead, in a way of its
    // own, to check the command's.
    is_close = 12 * cells.size > room.cells().size and odd_shot is some(odd) and odd > 0
    burns = List<Burn>.filled_by(given.size, k => {
      minds_spots = is_close and k != first
      is_burnt = not (minds_spots and k == 0) and room.burns_out(room.shots[k], cells, minds_spots)
      if is_burnt { :burnt_out } else { :slight }
    })

    PlaceFacts {
      odd_shot,
      burns,
      is_darkest_in_doubt: room.doubts_darkest(cells, misfits, outside),
    }
  })

  chosen = sources.choose(facts, given.size, first)
  (guess, leeways) = (reexposure.of(outside), List.filled_by(given.size, k => leeways_of(still, k)))
  var fitting = room.tally((x, y) => {
    position = positions[y / side][x / side] else return false
    room.fits(x, y, chosen[position], guess, leeways)
  })

  for k, edit colors in fitting.counts {
    for c, edit pairs in colors {
      for at, edit pixels in pairs { pixels += still.counts[k][c][at] }
    }
  }

  Findings {
    given_as,
    cell_side: side,
    positions,
    places: List.filled_by(
      count,
      position => room.place(cells_by_place[position], chosen[position]),
    ),
    hidden,
    rough,
    exact: reexposure.of(response.relearn_all(fitting, outside, hidden)),
  }
}

fn is_plainly_darker(own: Picture, other: Picture) -> Bool {
  var darker = 0, brighter = 0
  for y, row in own.rows {
    for at, level in row {
      darker += Int(Int(level) + 8 < other.rows[y][at])
      brighter += Int(Int(level) - 8 > other.rows[y][at])
    }
  }

  darker > own.width * own.height and 3 * darker > 4 * brighter
}

// A column and a row.
type Cell = (Int, Int)

fn Room.cells(self) -> List<Cell> {
  columns = @width.ceil_div(@side)
  List.filled_by(columns * @height.ceil_div(@side), at => (at % columns, at / columns))
}

// Returns every `step`th pixel of a cell, in both directions.
fn Room.pixels(self, cell: Cell, step: Int = 1) -> List<(Int, Int)> {
  var pixels = List<(Int, Int)>()
  for y in cell.1 * @side..min((cell.1 + 1) * @side, @height) by step {
    for x in cell.0 * @side..min((cell.0 + 1) * @side, @width) by step { pixels.push((x, y)) }
  }

  pixels
}

fn distance(a: Cell, b: Cell) -> Int { max((a.0 - b.0).abs(), (a.1 - b.1).abs()) }

// Calls `visit` with each pixel of the 500 rows or so that curves are learned from.
fn Room.each_sampled(self, visit: fn(Int, Int)) {
  for y in 0..@height by max(@height / 500, 1) {
    for x in 0..@width { visit(x, y) }
  }
}

// If `is_unfaded`, the weaker colors of a pixel that's near white count as white in both shots.
fn Room.tally(self, is_counted: fn(Int, Int) -> Bool, is_unfaded: Bool = false) -> Tally {
  var counts = List.filled(@shots.size - 1, List.filled(3, List.filled(256 * 256, 0)))
  @each_sampled((x, y) => {
    if not is_counted(x, y) { return }
    for k, edit colors in counts {
      (darker, brighter) = (color_at(@shots[k], x, y), color_at(@shots[k + 1], x, y))
      for c, edit pairs in colors {
        is_in_doubt = is_unfaded
          and brighter.any(level => level >= 224)
          and darker.any(level => level > darker[c])
        pairs[if is_in_doubt { 256 * 255 + 255 } else { 256 * darker[c] + brighter[c] }] += 1
      }
    }
  })

  Tally { counts }
}

// Counts the pixels of the cells that aren't marked, apart from their faded colors.
fn Room.still(self, marks: [List<Bool>]) -> Tally {
  var still = @tally((x, y) => not marks[y / @side][x / @side])
  unfaded = @tally((x, y) => not marks[y / @side][x / @side], is_unfaded: true)
  response.remove_faded(edit still, unfaded)
  still
}

fn color_at(own: Picture, x: Int, y: Int) -> [Int; 3] {
  [own.channel(y, 0)[x], own.channel(y, 1)[x], own.channel(y, 2)[x]]
}

// The range of each color in a patch, by shot.
type Patches = List<List<Range>>

fn Room.survey(
  self,
  responses: [List<Response>],
  unfaded: [List<Response>],
  tolerance: Int,
) -> List<List<List<Patches>>> {
  (first, second) =
    (limits_between(responses, tolerance, none), limits_between(unfaded, tolerance, none))
  @misfits(by_shot => is_still(by_shot, first) or is_still_or_faded(by_shot, second))
}

// Returns each cell's patches that a still room couldn't have, by row and column.
fn Room.misfits(self, is_allowed: pure fn(Patches) -> Bool) -> List<List<List<Patches>>> {
  parallel.filled_by(
    @height.ceil_div(@side),
    row => List.filled_by(@width.ceil_div(@side), column => {
      patches = @pixels((column, row), 4).map(((x, y)) => @shots.map(own => ranges_at(own, x, y)))
      patches.filter(by_shot => not is_allowed(by_shot))
    }),
  )
}

fn ranges_at(own: Picture, left: Int, top: Int) -> List<Range> {
  List.filled_by(3, c => {
    var range = Range { low: 255, high: 0 }
    for y in top..min(top + 4, own.height) {
      for level in own.channel(y, c)[left..min(left + 4, own.width)] {
        range = Range { low: min(range.low, level), high: max(range.high, level) }
      }
    }

    range
  })
}

// Two shots that are compared, and the limits of each color.
data Link { from: Int, to: Int, limits: List<Limits> }

// Links each shot to the next, passing over one that's left out.
fn limits_between(responses: [List<Response>], tolerance: Int, left_out: Int?) -> List<Link> {
  kept = List.filled_by(responses.size + 1, k => k).filter(k => k != left_out)
  List.filled_by(kept.size - 1, at => {
    (from, to) = (kept[at], kept[at + 1])
    limits = List.filled_by(3, c => {
      if to == from + 1 { return responses[from][c].limits(tolerance) }
      responses[from][c].then(responses[from + 1][c]).limits(tolerance)
    })

    Link { from, to, limits }
  })
}

fn is_still(by_shot: Patches, links: [Link]) -> Bool {
  links.all(link => every c in 0..3 {
    link.limits[c].allow(by_shot[link.from][c], by_shot[link.to][c])
  })
}

// Where a color is near white, and should be, the others may be brighter than the darker shot says.
// None may be far darker than that shot shows it, or than the last one that can't have faded says.
fn is_still_or_faded(by_shot: Patches, links: [Link]) -> Bool {
  first = by_shot[links[0].from]
  var lowest =
    first.map(range => if first.any(other => other.high >= 224) { u8(0) } else { range.low })
  for Link { from, to, limits } in links {
    (darker, brighter) = (by_shot[from], by_shot[to])
    has_faded = any c in 0..3 {
      brighter[c].high >= 224 and not is_too_bright(224, darker[c].high, limits[c])
    }

    for c, Range { low, high } in brighter {
      if not has_faded and is_too_bright(low, darker[c].high, limits[c]) { return false }
      if is_too_dark(high, lowest[c], limits[c]) { return false }
      if is_too_dark(high, darker[c].low, limits[c]) and high < min(Int(darker[c].low), 224) - 8 {
        return false
      }

      lowest[c] = if has_faded { min(low, limits[c].forward[lowest[c]].low) } else { low }
    }
  }

  true
}

fn is_too_bright(level: u8, darker: u8, limits: Limits) -> Bool {
  level > limits.forward[darker].high or darker < limits.backward[level].low
}

fn is_too_dark(level: u8, darker: u8, limits: Limits) -> Bool {
  level < limits.forward[darker].low or darker > limits.backward[level].high
}

fn Room.is_changed(self, cell: Cell, misfits: Int) -> Bool { 3 * misfits >= @pixels(cell, 4).size }

fn Room.changed(self, misfits: [List<List<Patches>>]) -> List<Cell> {
  @cells().filter(cell => @is_changed(cell, misfits[cell.1][cell.0].size))
}

fn Room.marks(self, misfits: [List<List<Patches>>]) -> List<List<Bool>> {
  var marks = misfits.map(row => row.map(_ => false))
  for cell in @changed(misfits) { mark_around(cell, edit marks) }
  marks
}

// Marks each cell that's within two of this one.
fn mark_around(cell: Cell, edit marks: List<List<Bool>>) {
  (column, row) = cell
  for y in max(row - 2, 0)..min(row + 3, marks.size) {
    for x in max(column - 2, 0)..min(column + 3, marks[y].size) { marks[y][x] = true }
  }
}

// Marks around each faint cell that touches a marked one, until no more do.
fn spread(edit marks: List<List<Bool>>, take faint: List<Cell>) {
  loop {
    touching = faint.filter(cell => touches(cell, marks))
    if touching.is_empty() { return }
    faint.retain(cell => not touches(cell, marks))
    for cell in touching { mark_around(cell, edit marks) }
  }
}

fn touches(cell: Cell, marks: [List<Bool>]) -> Bool {
  any near in 0..9 {
    marks.get(cell.1 + near / 3 - 1)?.get(cell.0 + near % 3 - 1) == true
  }
}

// Gives marked cells that touch the same number, in reading order, and returns how many there are.
fn number_places(marks: [List<Bool>]) -> (List<List<Int?>>, Int) {
  var positions = marks.map(row => List<Int?>.filled(row.size, none)), count = 0
  for row, by_column in marks {
    for column, is_marked in by_column {
      if not is_marked or positions[row][column] is not none { continue }
      var waiting: List<Cell> = [(column, row)]
      while waiting.pop() is some((x, y)) {
        if marks.get(y)?.get(x) != true or positions[y][x] is not none { continue }
        positions[y][x] = count
        for near in 0..9 { waiting.push((x + near % 3 - 1, y + near / 3 - 1)) }
      }

      count += 1
    }
  }

  (positions, count)
}

// Returns the shot without which only a few strays differ, if leaving out any other is far worse.
fn Room.odd_shot(
  self,
  cells: [Cell],
  misfits: [List<List<Patches>>],
  outside: [List<Response>],
) -> Size? {
  if @shots.size < 3 { return none }

  usual = List.filled_by(@shots.size, k => limits_between(outside, 8, k))
  close = List.filled_by(@shots.size, k => limits_between(outside, 2, k))
  differing = List.filled_by(@shots.size, k => cells.filter(cell => {
    @is_changed(cell, misfits[cell.1][cell.0].count(by_shot => {
      is_singled_out = close.count(links => is_still_or_faded(by_shot, links)) == 1
      not is_still_or_faded(by_shot, if is_singled_out { close[k] } else { usual[k] })
    }))
  }))

  for k, own in differing {
    is_clear = every other in 0..@shots.size { other == k or differing[other].size > 4 * own.size }
    if is_clear and own.all(cell => own.count(near => distance(cell, near) <= 2) <= 3) { return k }
  }

  none
}

// Whether more than a few strays changed where the other shots are near white, and agree.
fn Room.doubts_darkest(
  self,
  cells: [Cell],
  misfits: [List<List<Patches>>],
  outside: [List<Response>],
) -> Bool {
  if @shots.size < 3 { return false }

  (all, others) = (limits_between(outside, 8, none), limits_between(outside, 8, 0))
  found = cells.filter(cell => {
    @is_changed(cell, misfits[cell.1][cell.0].count(by_shot => {
      not is_still_or_faded(by_shot, all)
        and is_still_or_faded(by_shot, others)
        and every k in 1..@shots.size { by_shot[k].any(range => range.low >= 224) }
    }))
  })

  found.any(cell => found.count(near => distance(cell, near) <= 2) > 3)
}

fn Room.burns_out(self, own: Picture, cells: [Cell], minds_spots: Bool) -> Bool {
  pixels = cells.flat_map(cell => @pixels(cell))
  burnt = pixels.count(((x, y)) => any c in 0..3 { own.channel(y, c)[x] >= 250 })
  50 * burnt > pixels.size or (minds_spots and burnt > 100 and 15_000 * burnt > @width * @height)
}

fn Room.place(self, cells: [Cell], shot: Size) -> Place {
  pixels = cells.flat_map(cell => @pixels(cell))
  Place {
    across: span_of(pixels.map(pixel => pixel.0)),
    down: span_of(pixels.map(pixel => pixel.1)),
    shot,
  }
}

fn span_of(numbers: [Int]) -> Span {
  sorted = numbers.sorted()
  Span { start: sorted[0], end: sorted[sorted.size - 1] + 1 }
}

// Returns how far off a guess may be, for each color and level. That grows with the distance from
// the levels that the still room has.
fn leeways_of(still: Tally, k: Int) -> List<List<Int>> {
  List.filled_by(3, c => {
    var is_seen = [false; 256]
    is_brightest = k == still.counts.size
    for at, count in still.counts[if is_brightest { k - 1 } else { k }][c] {
      if count > 0 {
        is_seen[if is_brightest { at % 256 } else { at / 256 }] = true
      }
    }

    List.filled_by(256, level => {
      var nearest = level
      for known in 0..250 {
        if is_seen[known] { nearest = min(nearest, (level - known).abs()) }
      }

      8 + nearest / 8
    })
  })
}

// Whether every shot shows a pixel much as the re-exposed source does.
fn Room.fits(
  self,
  x: Int,
  y: Int,
  source: Int,
  guess: Reexposure,
  leeways: [List<List<Int>>],
) -> Bool {
  every k, own in @shots {
    every c in 0..3 {
      expected = Int(guess.translate(source, k, c, @shots[source].channel(y, c)[x]))
      (expected - own.channel(y, c)[x]).abs() <= leeways[k][c][expected]
    }
  }
}
