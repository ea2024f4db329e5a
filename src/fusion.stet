// The whole job, from shots to one picture.
import parallel
import ./blend
import ./bracket { Bracket }
import ./motion { Motion }
import ./picture { Picture }
import ./response
import ./score
import ./weights

// `weights` has the weights of each row, for the shots from dark to bright.
pub data Fusion { picture: Picture, weights: List<weights.Row>, motion: Motion }

pub fn fuse(bracket: Bracket) -> Fusion {
  motion = motion.detect(bracket, response.learn_all(bracket.shots))
  rows = weigh(bracket.shots, motion)
  Fusion { picture: blend.blend(bracket.shots, rows), weights: rows, motion }
}

fn weigh(shots: [Picture], motion: Motion) -> List<weights.Row> {
  claim every y in 0..result.size {
    every x in 0..result[y].width {
      if motion.source_at(x, y) is some(shot) and shot < shots.size {
        weights.is_only_from(result[y], x, shot)
      }
    }
  }

  width = shots[0].width
  parallel.filled_by(shots[0].height, y => {
    scores = shots.map(shot => score.score_row(shot, y))
    weights.Row.from_scores(width, scores, List.filled_by(width, x => motion.source_at(x, y)))
  })
}
