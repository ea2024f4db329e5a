// The whole job, from shots to one picture.
import parallel
import ./blend
import ./bracket { Bracket }
import ./picture { Picture }
import ./score
import ./weights

pub fn fuse(bracket: Bracket) -> Picture { blend.blend(bracket.shots, weigh(bracket)) }

fn weigh(bracket: Bracket) -> List<weights.Row> {
  parallel.filled_by(bracket.height, y => {
    weights.Row.from_scores(bracket.width, bracket.shots.map(shot => score.score_row(shot, y)))
  })
}
