// Paints a place's source over the same pixels of the other shots.
//
// The shots then show a still room, and however they're blended, nothing that the others showed
// there can leave a ghost.
import /src/motion { Motion }
import /src/picture { Picture }
import /src/reexposure { Reexposure }

// Returns the shots with their places covered, each at its own exposure.
pub fn cover(shots: [Picture], motion: Motion, tables: Reexposure) -> List<Picture> {
  require every own in shots {
    own.width == motion.grid.width and own.height == motion.grid.height
  }

  claim are_covered(result, shots, motion, tables)

  List.filled_by(shots.size, target => {
    width = shots[target].width
    picture.from_rows(width, shots[target].height, y => cover_row(shots, motion, tables, target, y))
  })
}

fn cover_row(
  shots: [Picture],
  motion: Motion,
  tables: Reexposure,
  target: Size,
  y: Size,
) -> List<u8> {
  proved require target < shots.size, y < motion.grid.height
  proved require every own in shots {
    own.width == motion.grid.width and own.height == motion.grid.height
  }

  claim result.size == 3 * motion.grid.width
  claim every x in 0..motion.grid.width { is_covered(result, shots, motion, tables, target, x, y) }

  width = shots[target].width
  var row = copy shots[target].rows[y]
  for x in 0..width {
    invariant every done in 0..x { is_covered(row, shots, motion, tables, target, done, y) }
    invariant every channel in 0..3 {
      every at in channel * width + x..(channel + 1) * width {
        row[at] == shots[target].rows[y][at]
      }
    }

    source = motion.source_at(x, y) else continue
    for channel in 0..3 {
      at = channel * width + x
      row[at] = tables.translate(source, target, channel, shots[source].rows[y][at])
    }
  }

  row
}

pub spec fn are_covered(
  covered: [Picture],
  shots: [Picture],
  motion: Motion,
  tables: Reexposure,
) -> Bool {
  covered.size == shots.size and every target, own in covered {
    own.width == shots[target].width
      and own.height == shots[target].height
      and every y, row in own.rows {
        every x in 0..own.width { is_covered(row, shots, motion, tables, target, x, y) }
      }
  }
}

// If something moved at this pixel, each of its samples is the source's own, re-exposed. Otherwise
// it's the target's, as it was.
spec fn is_covered(
  row: [u8],
  shots: [Picture],
  motion: Motion,
  tables: Reexposure,
  target: Int,
  x: Int,
  y: Int,
) -> Bool {
  source = motion.source(x, y) else target
  every channel in 0..3 {
    at = channel * motion.grid.width + x
    shots.get(source)?.rows.get(y)?.get(at) is some(own)
      and row.get(at) is some(level)
      and level == tables.as_in(source, target, channel, own)
  }
}
