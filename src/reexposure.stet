// Brightens or darkens one shot's levels to what another shot would have shown.
import parallel
import ./motion { Motion }
import ./picture { Channel, Picture }
import ./response { Response, burnt_out, usual_tolerance }

// `tables[target][channel][source]` has an entry for each level.
pub type Reexposure { tables: List<List<List<List<u8>>>> }

pub inline fn Reexposure.translate(
  self,
  source: Int,
  target: Int,
  channel: Channel,
  level: u8,
) -> u8 {
  @tables[target][channel][source][level]
}

pub fn of(responses: [List<Response>]) -> Reexposure {
  Reexposure {
    tables: List.filled_by(responses.size + 1, target => {
      List.filled_by(3, channel => translations_to(target, responses, channel))
    }),
  }
}

// The responses that found the moving objects were learned with those objects in view, so they can
// take the levels of what's behind someone to the colors of their coat. This learns from outside
// the objects, and then adds the pixels inside that fit, since a margin may hold all that's seen of
// something.
pub fn from_still_room(
  shots: [Picture],
  motion: Motion,
  responses: [List<Response>],
) -> Reexposure {
  outside = response.relearn_all(shots, responses, (x, y) => motion.source_at(x, y) is none)
  guess = of(outside)
  leeways = parallel.map(shots, shot => leeways_for(shot, motion))
  of(response.relearn_all(shots, outside, (x, y) => {
    source = motion.source_at(x, y) else return true
    guess.fits(shots, leeways, source, x, y)
  }))
}

// Whether every shot shows a pixel much as the re-exposed source does.
fn Reexposure.fits(
  self,
  shots: [Picture],
  leeways: [Leeways],
  source: Int,
  x: Int,
  y: Int,
) -> Bool {
  for target, shot in shots {
    for channel in 0..3 {
      expected = Int(@translate(source, target, channel, shots[source].channel(y, channel)[x]))
      leeway = leeways[target][channel][expected]
      if (expected - shot.channel(y, channel)[x]).abs() > leeway { return false }
    }
  }

  true
}

// How far off a guess may be, for each color and level of a shot.
type Leeways = List<List<Int>>

// This allows for noise, and for a camera whose levels aren't quite in proportion. That matters
// less near a level that the still room has, where more leeway would only let in a coat.
fn leeways_for(shot: Picture, motion: Motion) -> Leeways {
  var is_seen = [[false; 256]; 3]
  for y in 0..shot.height by max(shot.height / 500, 1) {
    for x in 0..shot.width {
      if motion.source_at(x, y) is not none { continue }
      for channel in 0..3 { is_seen[channel][shot.channel(y, channel)[x]] = true }
    }
  }

  is_seen.map(seen => List.filled_by(256, level => {
    var distance = level
    for known in 0..burnt_out {
      if seen[known] { distance = min(distance, (level - known).abs()) }
    }

    usual_tolerance + distance / 8
  }))
}

// Returns a table for each shot, of what its levels would be in the target. It goes by way of the
// shots between them.
fn translations_to(target: Int, responses: [List<Response>], channel: Channel) -> List<List<u8>> {
  var tables = List.filled(responses.size + 1, List.filled_by(256, level => u8(level)))
  for source in reverse 0..target {
    tables[source] =
      responses[source][channel].forward.predictions().map(level => tables[source + 1][level])
  }

  for source in target + 1..tables.size {
    tables[source] =
      responses[source - 1][channel].backward.predictions().map(level => tables[source - 1][level])
  }

  tables
}
