// The whole job, from shots to one picture.
import parallel
import ./blend
import ./bracket { Bracket }
import ./ghosts
import ./motion { Motion }
import ./picture { Picture }
import ./response
import ./score
import ./weights

// `weights` has the weights of each row, for the shots from dark to bright.
pub data Fusion { picture: Picture, weights: List<weights.Row>, motion: Motion }

pub fn fuse(take bracket: Bracket) -> Fusion {
  // Every pixel has weights, and where something moved they're all on its source.
  claim result.weights.size == (old bracket).height
  claim every row in result.weights {
    row.width == (old bracket).width and row.by_shot.size == (old bracket).shots.size
  }

  claim every y in 0..result.weights.size {
    every x in 0..result.weights[y].width {
      if result.motion.source_at(x, y) is some(shot) and shot < (old bracket).shots.size {
        weights.is_only_from(result.weights[y], x, shot)
      }
    }
  }

  (shots, motion) = hold_still(bracket)
  rows = weigh(shots, motion)
  Fusion { picture: blend.blend(shots, rows), weights: rows, motion }
}

// This takes the bracket so that its memory is free again before the layers need theirs.
fn hold_still(take bracket: Bracket) -> (List<Picture>, Motion) {
  responses = response.learn_all(bracket.shots)
  motion = motion.detect(bracket, responses)
  (ghosts.cover(bracket.shots, motion, responses), motion)
}

fn weigh(shots: [Picture], motion: Motion) -> List<weights.Row> {
  width = shots[0].width
  parallel.filled_by(shots[0].height, y => {
    scores = shots.map(shot => score.score_row(shot, y))
    weights.Row.from_scores(width, scores, List.filled_by(width, x => motion.source_at(x, y)))
  })
}
