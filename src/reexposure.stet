// Brightens or darkens one shot's levels to what another shot would have shown.
import parallel
import ./picture { Channel }
import ./response { Hidden, Response, burnt_out, usual_tolerance }
import ./shot { Shot }
import ./tally { Stretch, Tally }

// `tables[target][channel][source]` has an entry for each level.
pub type Reexposure { tables: List<List<List<List<u8>>>> }
  // A shot's own levels stay as they are.
  claim every target, colors in @tables {
    every by_source in colors { keeps_levels(by_source, target) }
  }

spec fn keeps_levels(by_source: [List<u8>], shot: Int) -> Bool {
  by_source.get(shot) is some(levels) and every level, entry in levels { entry == level }
}

// What a level of the source is in the target.
pub spec fn Reexposure.as_in(self, source: Int, target: Int, channel: Int, level: u8) -> u8? {
  if source == target { return level }
  @tables.get(target)?.get(channel)?.get(source)?.get(level)
}

pub inline fn Reexposure.translate(
  self,
  source: Int,
  target: Int,
  channel: Channel,
  level: u8,
) -> u8 {
  claim result == @as_in(source, target, channel, level)

  @tables[target][channel][source][level]
}

pub fn Reexposure.table(self, source: Int, target: Int, channel: Channel) -> [u8] {
  @tables[target][channel][source]
}

pub fn of(responses: [List<Response>]) -> Reexposure {
  Reexposure {
    tables: List.filled_by(responses.size + 1, target => {
      List.filled_by(3, channel => translations_to(target, responses, channel))
    }),
  }
}

// The responses that found the places were learned with whatever moved in view, so they can
// take the levels of what's behind someone to the colors of their coat. This learns from outside
// the places, and then adds the pixels inside that fit, since a margin may hold all that's seen of
// something. Each stretch inside is given with its source.
pub fn from_still_room(
  shots: [Shot],
  take seen_outside: Tally,
  outside: [List<Response>],
  inside: [(Stretch, Size)],
  hidden: Hidden,
) -> Reexposure {
  guess = of(outside)
  leeways = parallel.filled_by(shots.size, k => leeways_for(seen_outside, k))
  fitting = parallel.map(
    inside,
    ((stretch, source)) => guess.fitting_pixels(shots, leeways, stretch, source),
  )
  for pixels in fitting {
    for by_shot in pixels.chunks(shots.size) { seen_outside.add(by_shot) }
  }

  of(response.relearn_all(seen_outside, outside, hidden))
}

// Returns each pixel that fits, as each shot shows it in turn.
fn Reexposure.fitting_pixels(
  self,
  shots: [Shot],
  leeways: [Leeways],
  stretch: Stretch,
  source: Size,
) -> List<[u8; 3]> {
  rows = shots.map(own => {
    var row = shot.Row(stretch.end - stretch.start)
    own.read_row(stretch.y, stretch.start, stretch.end, edit row)
    row
  })

  var fitting = List<[u8; 3]>(), by_shot = List.filled(shots.size, [u8(0); 3])
  for x in 0..stretch.end - stretch.start {
    for k, row in rows { by_shot[k] = row.color_at(x) }

    if @fits(by_shot, leeways, source) { fitting.extend(by_shot) }
  }

  fitting
}

// Whether every shot shows a pixel much as the re-exposed source does.
inline fn Reexposure.fits(self, by_shot: [[u8; 3]], leeways: [Leeways], source: Int) -> Bool {
  for target, color in by_shot {
    if target == source { continue }
    for channel in 0..3 {
      expected = Int(@translate(source, target, channel, by_shot[source][channel]))
      if (expected - color[channel]).abs() > leeways[target][channel][expected] { return false }
    }
  }

  true
}

// How far off a guess may be, for each color and level of a shot.
type Leeways = List<List<Int>>

// This allows for noise, and for a camera whose levels aren't quite in proportion. That matters
// less near a level that the still room has, where more leeway would only let in a coat.
fn leeways_for(seen: Tally, k: Size) -> Leeways {
  List.filled_by(3, channel => {
    is_seen = seen.levels_seen(k, channel)
    var distances = List.filled(256, 0)
    for level in 1..256 {
      if level >= burnt_out or not is_seen[level] { distances[level] = distances[level - 1] + 1 }
    }

    for level in reverse 0..255 {
      distances[level] = min(distances[level], distances[level + 1] + 1)
    }

    distances.map(distance => usual_tolerance + distance / 8)
  })
}

// Returns a table for each shot, of what its levels would be in the target. It goes by way of the
// shots between them.
fn translations_to(target: Int, responses: [List<Response>], channel: Channel) -> List<List<u8>> {
  require 0 <= target <= responses.size
  claim keeps_levels(result, target)

  var tables = List.filled(responses.size + 1, List.filled_by(256, level => u8(level)))
  for source in reverse 0..target {
    tables[source] =
      responses[source][channel].forward.predictions().map(level => tables[source + 1][level])
  }

  for source in target + 1..tables.size {
    tables[source] =
      responses[source - 1][channel].backward.predictions().map(level => tables[source - 1][level])
  }

  tables
}
