// How much each shot counts at each pixel. The weights are integers, and always add up to `total`.
import parallel
import ./plane { Side }
import ./resample

pub const total_bits = 12
pub const total = 1 << total_bits

// The weights of one row of pixels. Pixel x takes `by_shot[k][x]` from shot k.
pub type Row { pub readonly width: Side, pub readonly by_shot: List<List<i16>> }
  claim every weights in @by_shot { weights.size == @width }
  claim every weights in @by_shot {
    every weight in weights { weight >= 0 }
  }
  claim every x in 0..@width { @by_shot.sum(weights => Int(weights[x])) == total }

// Divides the total among the shots at each pixel, in proportion to their scores.
//
// Each shot in turn takes its part of what's left, and the last takes the rest, so rounding
// never loses any.
pub fn Row.from_scores(width: Side, scores: [List<u32>]) -> Row {
  require scores.size >= 1
  claim result.width == width and result.by_shot.size == scores.size

  var scores_left = List.filled(width, 0)
  for shot in scores {
    for x in 0..width { scores_left[x] += shot[x] }
  }

  var left = List.filled(width, i16(total)), by_shot = List<List<i16>>()
  for k in 0..scores.size - 1 {
    invariant by_shot.size == k and left.size == width
    invariant every weights in by_shot { weights.size == width }
    invariant every weights in by_shot {
      every weight in weights { weight >= 0 }
    }

    invariant every x in 0..width {
      left[x] >= 0 and by_shot.sum(weights => Int(weights[x])) + left[x] == total
    }

    by_shot.push(take_part(scores[k], edit scores_left, edit left))
  }

  by_shot.push(left)
  Row { width, by_shot }
}

fn take_part(scores: [u32], edit scores_left: [Int], edit left: [i16]) -> List<i16> {
  require scores.size == left.size, scores_left.size == left.size
  proved require every weight in left { weight >= 0 }
  claim result.size == left.size
  claim every x in 0..left.size { result[x] >= 0 and left[x] >= 0 }
  claim every x in 0..left.size { result[x] + left[x] == (old left)[x] }

  var weights = List.filled(left.size, i16(0))
  for x in 0..left.size {
    weights[x] = part_of(left[x], scores[x], scores_left[x])
    left[x] -= weights[x]
    scores_left[x] -= scores[x]
  }

  weights
}

inline fn part_of(amount: i16, score: u32, all_scores: Int) -> i16 {
  require amount >= 0, score <= all_scores
  claim 0 <= result <= amount

  if score == 0 { 0 } else { i16(Int(amount) * score / all_scores) }
}

// Returns the weights for the next coarser layer. Blurring rounds each shot's weights separately,
// so the total is divided afresh.
pub fn halve(rows: [Row]) -> List<Row> {
  height: Side = rows.size
  parallel.filled_by(resample.half_side(height), y => {
    [a, b, c, d, e] = resample.rows_under(y, height)
    blurred = List.filled_by(rows[c].by_shot.size, k => {
      resample.halve_rows(
        rows[a].by_shot[k],
        rows[b].by_shot[k],
        rows[c].by_shot[k],
        rows[d].by_shot[k],
        rows[e].by_shot[k],
      ).map(weight => u32(weight))
    })

    Row.from_scores(resample.half_side(rows[c].width), blurred)
  })
}
