// Paints a moving object's source over the same place in the other shots.
//
// The shots then show a still room, and however they're blended, nothing that the others showed
// there can leave a ghost.
import /src/motion { Motion }
import /src/picture { Picture }
import /src/reexposure { Reexposure }

// Returns the shots with their moving objects covered, each at its own exposure.
pub fn cover(shots: [Picture], motion: Motion, tables: Reexposure) -> List<Picture> {
  claim result.size == shots.size
  claim every target in 0..result.size {
    every y in 0..result[target].height {
      every x in 0..result[target].width {
        is_covered(result[target].rows[y], shots, motion, tables, target, x, y)
      }
    }
  }

  List.filled_by(shots.size, target => {
    width = shots[target].width
    picture.from_rows(width, shots[target].height, y => {
      var row = copy shots[target].rows[y]
      for x in 0..width {
        invariant every done in 0..x { is_covered(row, shots, motion, tables, target, done, y) }

        source = motion.source_at(x, y) else continue
        for channel in 0..3 {
          at = channel * width + x
          row[at] = tables.translate(source, target, channel, shots[source].rows[y][at])
        }
      }

      row
    })
  })
}

// If something moved at this pixel, each of its samples is the source's own, re-exposed.
spec fn is_covered(
  row: [u8],
  shots: [Picture],
  motion: Motion,
  tables: Reexposure,
  target: Int,
  x: Int,
  y: Int,
) -> Bool {
  every channel in 0..3 {
    at = channel * (row.size / 3) + x
    if motion.source_at(x, y) returns some(source)
        and shots.get(source)?.rows.get(y)?.get(at) is some(own)
        and tables.translate(source, target, channel, own) returns level {
      row.get(at) == level
    }
  }
}
