// Paints a moving object's source over the same place in the other shots.
//
// The shots then show a still room, and however they're blended, nothing that the others showed
// there can leave a ghost.
import ./motion { Motion }
import ./picture { Channel, Picture }
import ./response { Response }

// Returns the shots with their moving objects covered, each at its own exposure.
pub fn cover(shots: [Picture], motion: Motion, responses: [List<Response>]) -> List<Picture> {
  List.filled_by(shots.size, target => {
    tables = List.filled_by(3, channel => translations_to(target, responses, channel))
    width = shots[target].width
    picture.from_rows(width, shots[target].height, y => {
      var row = copy shots[target].rows[y]
      for x in 0..width {
        source = motion.source_at(x, y) else continue
        for channel in 0..3 {
          at = channel * width + x
          row[at] = tables[channel][source][shots[source].rows[y][at]]
        }
      }

      row
    })
  })
}

// Returns a table for each shot, of what its levels would be in the target. It goes by way of the
// shots between them.
fn translations_to(target: Int, responses: [List<Response>], channel: Channel) -> List<List<u8>> {
  var tables = List.filled(responses.size + 1, List.filled_by(256, level => u8(level)))
  for source in reverse 0..target {
    tables[source] =
      responses[source][channel].forward.predictions().map(level => tables[source + 1][level])
  }

  for source in target + 1..tables.size {
    tables[source] =
      responses[source - 1][channel].backward.predictions().map(level => tables[source - 1][level])
  }

  tables
}
