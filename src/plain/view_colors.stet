// Gives the view its own colors back, a pixel at a time.
import /src/picture { Picture }

pub fn restore(blend: Picture, shots: [Picture]) -> Picture {
  bright = shots.size - 1 - (shots.size - 1) / 4
  picture.from_rows(blend.width, blend.height, y => {
    var row = copy blend.rows[y]
    for x in 0..blend.width {
      share = min(highest_at(shots[bright], x, y), 250) - 218
      if share <= 0 { continue }

      // From the darkest shot up, each has a say of 1 in 64 for each level below its limit.
      own = List.filled_by(3, c => {
        var level = Int(shots[0].channel(y, c)[x])
        for k in 1..=bright {
          limit = if k == bright { 250 } else { 240 }
          say = (limit - highest_at(shots[k], x, y)).clamp(0, 64)
          level = (level * (64 - say) + Int(shots[k].channel(y, c)[x]) * say + 32) / 64
        }

        level
      })

      // The gain is in 128ths, and is 5/8 of the way from 1 to how much brighter the blend is.
      (top, own_top) = (highest_at(blend, x, y), max(own[0], max(own[1], own[2])))
      gain = 16 * (5 * top + 3 * own_top) / max(own_top, 1)
      for c in 0..3 {
        wanted = max(top - ((own_top - own[c]) * gain + 64) / 128, 0)
        edit level = row[c * blend.width + x]
        level = u8((Int(level) * (32 - share) + wanted * share + 16) / 32)
      }
    }

    row
  })
}

fn highest_at(own: Picture, x: Int, y: Int) -> Int {
  max(own.channel(y, 0)[x], max(own.channel(y, 1)[x], own.channel(y, 2)[x]))
}
