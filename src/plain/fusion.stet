// The whole blend, done plainly. This folder is the model that the tests compare the command with,
// and isn't part of it.
import parallel
import ./blend
import ./ghosts
import /src/motion { Motion }
import /src/picture { Picture }
import ./score
import /src/study { Study }
import ./weights

// `weights` has the weights of each row, for the shots from dark to bright. A re-exposed copy of a
// shot counts as that shot.
pub data Fusion { picture: Picture, weights: List<weights.Row>, motion: Motion }

pub fn fuse(room: Study) -> Fusion {
  // Every pixel has weights, and where something moved they're all on its source.
  claim result.weights.size == room.bracket.height
  claim every row in result.weights {
    row.width == room.bracket.width and row.by_shot.size == room.bracket.shots.size
  }

  claim every y in 0..result.weights.size {
    every x in 0..result.weights[y].width {
      if room.motion.source(x, y) is some(shot) { weights.is_only_from(result.weights[y], x, shot) }
    }
  }

  // The picture is a blend of the covered copies.
  claim blend.blend returned result.picture
  claim before blend.blend(copies, _) {
    ghosts.are_covered(copies, pictures_of(room), room.motion, room.exact)
  }

  (shots, rows, motion) = hold_still(room)
  blended = if motion.places.is_empty() {
    blend.blend(shots, rows)
  } else {
    blend.blend(shots, share_among_copies(rows, shots, motion))
  }

  Fusion { picture: blended, weights: rows, motion }
}

fn pictures_of(room: Study) -> List<Picture> { room.bracket.shots.map(own => own.to_picture()) }

fn hold_still(room: Study) -> (List<Picture>, List<weights.Row>, Motion) {
  (shots, motion) = (pictures_of(room), room.motion)

  // A score depends on the pixel's neighbors, so weighing the final copies in place of these would
  // change the map just outside each place.
  rough = ghosts.cover(shots, motion, room.rough)
  rows = weigh(rough, motion)
  (ghosts.cover(shots, motion, room.exact), rows, motion)
}

fn weigh(shots: [Picture], motion: Motion) -> List<weights.Row> {
  claim result.size == shots[0].height
  claim every row in result {
    row.width == shots[0].width and row.by_shot.size == shots.size
  }

  claim every y, row in result {
    every x in 0..row.width {
      if motion.source(x, y) is some(shot) and shot < shots.size {
        weights.is_only_from(row, x, shot)
      }
    }
  }

  width = shots[0].width
  parallel.filled_by(shots[0].height, y => {
    scores = shots.map(shot => score.score_row(shot, y))
    weights.Row.from_scores(width, scores, List.filled_by(width, x => motion.source_at(x, y)))
  })
}

// Where something moved, every covered shot is a copy of the source, and this divides the source's
// weight among them by their scores. At its own exposure alone, a dark source would leave a gray
// smear, since it has far less color and contrast than the shots that show the room around it.
fn share_among_copies(
  rows: [weights.Row],
  covered: [Picture],
  motion: Motion,
) -> List<weights.Row> {
  parallel.filled_by(rows.size, y => {
    row = rows[y]
    if not motion.places.any(place => place.down.start <= y < place.down.end) { return row }

    // Weights already add up to the total, so as scores they come out unchanged.
    var scores = covered.map(shot => score.score_row(shot, y))
    for x in 0..row.width {
      if motion.source_at(x, y) is not none { continue }
      for shot, of_shot in row.by_shot { scores[shot][x] = u32(of_shot[x]) }
    }

    weights.Row.from_scores(row.width, scores, List<Size?>.filled(row.width, none))
  })
}
