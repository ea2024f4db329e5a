// Brightens or darkens one shot's levels to what another shot would have shown.
import ./picture { Channel }
import ./response { Response }

// `tables[target][channel][source]` has an entry for each level.
pub type Reexposure { tables: List<List<List<List<u8>>>> }

pub inline fn Reexposure.translate(
  self,
  source: Int,
  target: Int,
  channel: Channel,
  level: u8,
) -> u8 {
  @tables[target][channel][source][level]
}

pub fn of(responses: [List<Response>]) -> Reexposure {
  Reexposure {
    tables: List.filled_by(responses.size + 1, target => {
      List.filled_by(3, channel => translations_to(target, responses, channel))
    }),
  }
}

// Returns a table for each shot, of what its levels would be in the target. It goes by way of the
// shots between them.
fn translations_to(target: Int, responses: [List<Response>], channel: Channel) -> List<List<u8>> {
  var tables = List.filled(responses.size + 1, List.filled_by(256, level => u8(level)))
  for source in reverse 0..target {
    tables[source] =
      responses[source][channel].forward.predictions().map(level => tables[source + 1][level])
  }

  for source in target + 1..tables.size {
    tables[source] =
      responses[source - 1][channel].backward.predictions().map(level => tables[source - 1][level])
  }

  tables
}
