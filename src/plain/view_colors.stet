// Gives the view its own colors back, a pixel at a time.
import /src/picture { Picture }
import ./weights

pub fn restore(blend: Picture, shots: [Picture], rows: [weights.Row]) -> Picture {
  bright = shots[shots.size - 1 - (shots.size - 1) / 4]
  picture.from_rows(blend.width, blend.height, y => {
    var row = copy blend.rows[y]
    for x in 0..blend.width {
      share = min(highest_at(bright, x, y), 250) - 218
      if share <= 0 { continue }

      own = List.filled_by(3, c => {
        var sum = weights.total / 2
        for k, shot in shots { sum += Int(shot.channel(y, c)[x]) * rows[y].by_shot[k][x] }
        sum / weights.total
      })

      // The gain is in 128ths, and is halfway from 1 to how much brighter the blend is.
      (top, own_top) = (highest_at(blend, x, y), max(own[0], max(own[1], own[2])))
      gain = 64 * (top + own_top) / max(own_top, 1)
      for c in 0..3 {
        wanted = max(top - ((own_top - own[c]) * gain + 64) / 128, 0)
        edit level = row[c * blend.width + x]
        level = u8((Int(level) * (32 - share) + wanted * share + 16) / 32)
      }
    }

    row
  })
}

fn highest_at(own: Picture, x: Int, y: Int) -> Int {
  max(own.channel(y, 0)[x], max(own.channel(y, 1)[x], own.channel(y, 2)[x]))
}
