// Paints a moving object's source over the same place in the other shots.
//
// The shots then show a still room, and however they're blended, nothing that the others showed
// there can leave a ghost.
import ./motion { Motion }
import ./picture { Picture }
import ./reexposure { Reexposure }

// Returns the shots with their moving objects covered, each at its own exposure.
pub fn cover(shots: [Picture], motion: Motion, tables: Reexposure) -> List<Picture> {
  List.filled_by(shots.size, target => {
    width = shots[target].width
    picture.from_rows(width, shots[target].height, y => {
      var row = copy shots[target].rows[y]
      for x in 0..width {
        source = motion.source_at(x, y) else continue
        for channel in 0..3 {
          at = channel * width + x
          row[at] = tables.translate(source, target, channel, shots[source].rows[y][at])
        }
      }

      row
    })
  })
}
