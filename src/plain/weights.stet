// How much each shot counts at each pixel. The weights are integers, and always add up to `total`.
import parallel
import /src/plane { Side }
import ./resample

pub const total_bits = 12
pub const total = 1 << total_bits

// The weights of one row of pixels. Pixel x takes `by_shot[k][x]` from shot k.
pub type Row { pub readonly width: Side, pub readonly by_shot: List<List<i16>> }
  claim every weights in @by_shot { weights.size == @width }
  claim every weights in @by_shot {
    every weight in weights { weight >= 0 }
  }
  claim every x in 0..@width { @by_shot.sum(weights => Int(weights[x])) == total }

pub spec fn is_only_from(row: Row, x: Int, shot: Int) -> Bool {
  0 <= x < row.width and 0 <= shot < row.by_shot.size and every k in 0..row.by_shot.size {
    row.by_shot[k][x] == if k == shot { total } else { 0 }
  }
}

// Divides the total among the shots at each pixel, in proportion to their scores. A pixel that has
// a source takes all of it from that shot instead.
//
// Each shot in turn takes its part of what's left, and the last takes the rest, so rounding
// never loses any.
pub fn Row.from_scores(width: Side, scores: [List<u32>], sources: [Size?]) -> Row {
  require scores.size >= 1, sources.size == width
  claim result.width == width and result.by_shot.size == scores.size
  claim every x in 0..width {
    if sources[x] is some(shot) and shot < scores.size { is_only_from(result, x, shot) }
  }

  var scores_left = List.filled(width, 0)
  for shot in scores {
    for x in 0..width { scores_left[x] += shot[x] }
  }

  var left = List.filled(width, i16(total)), by_shot = List<List<i16>>()
  for k in 0..scores.size - 1 {
    invariant every x in 0..width {
      left[x] >= 0 and by_shot.sum(weights => Int(weights[x])) + left[x] == total
    }

    invariant every x in 0..width {
      if sources[x] is some(shot) {
        left[x] == if shot < k { 0 } else { total } and every j in 0..k {
          by_shot[j][x] == if j == shot { total } else { 0 }
        }
      }
    }

    by_shot.push(take_part(k, scores[k], sources, edit scores_left, edit left))
  }

  by_shot.push(left)
  Row { width, by_shot }
}

// Returns one shot's weights, and takes them out of what's left.
fn take_part(
  shot: Int,
  scores: [u32],
  sources: [Size?],
  edit scores_left: [Int],
  edit left: [i16],
) -> List<i16> {
  require scores.size == left.size, sources.size == left.size, scores_left.size == left.size
  proved require every weight in left { weight >= 0 }
  claim result.size == left.size
  claim every x in 0..left.size { result[x] >= 0 and left[x] >= 0 }
  claim every x in 0..left.size { result[x] + left[x] == (old left)[x] }
  claim every x in 0..left.size {
    if sources[x] is some(source) {
      result[x] == if source == shot { (old left)[x] } else { 0 }
    }
  }

  var weights = List.filled(left.size, i16(0))
  for x in 0..left.size {
    weights[x] = match sources[x] {
      some(source) => if source == shot { left[x] } else { 0 }
      none => part_of(left[x], scores[x], scores_left[x])
    }

    left[x] -= weights[x]
    scores_left[x] -= scores[x]
  }

  weights
}

inline fn part_of(amount: i16, score: u32, all_scores: Int) -> i16 {
  require amount >= 0, score <= all_scores
  claim 0 <= result <= amount

  if score == 0 { 0 } else { i16(Int(amount) * score / all_scores) }
}

// Returns the weights for the next coarser layer. Blurring rounds each shot's weights separately,
// so the total is divided afresh.
pub fn halve(rows: [Row]) -> List<Row> {
  height: Side = rows.size
  width = resample.half_side(rows[0].width)
  no_sources = List<Size?>.filled(width, none)
  parallel.filled_by(resample.half_side(height), y => {
    [a, b, c, d, e] = resample.rows_under(y, height)
    blurred = List.filled_by(rows[c].by_shot.size, k => {
      resample.halve_rows(
        rows[a].by_shot[k],
        rows[b].by_shot[k],
        rows[c].by_shot[k],
        rows[d].by_shot[k],
        rows[e].by_shot[k],
      ).map(weight => u32(weight))
    })

    Row.from_scores(width, blurred, no_sources)
  })
}
