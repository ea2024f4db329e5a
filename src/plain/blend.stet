// Blends shots one layer at a time. A fine layer switches between shots within a few pixels, and a
// coarse one does so gradually, so that a window frame has neither a seam nor a halo.
import ./layers { Layers }
import /src/picture { Channel, Picture }
import /src/plane { Plane }
import ./tone
import ./view_colors
import ./weights

// Blends shots of one size, given the weights for each of their rows.
pub fn blend(shots: [Picture], finest: [weights.Row]) -> Picture {
  view_colors.restore(tone.to_picture(blend_colors(shots, finest)), shots)
}

pub fn blend_colors(shots: [Picture], finest: [weights.Row]) -> List<Plane<i16>> {
  require shots.size >= 1, finest.size == shots[0].height

  var coarser = List<List<weights.Row>>()
  for level in 0..layers.depth_for(shots[0].width, shots[0].height) {
    coarser.push(weights.halve(if level == 0 { finest } else { coarser[level - 1] }))
  }

  // Only one color's layers are in memory at a time.
  List.filled_by(3, channel => {
    split = shots.map(shot => layers.split(widen(shot, channel)))
    layers.rebuild(mix_layers(split, [finest] + coarser.map(rows => rows[..])))
  })
}

fn widen(shot: Picture, channel: Channel) -> Plane<i16> {
  plane.from_rows(shot.width, shot.height, y => widen_row(shot.channel(y, channel)))
}

simd fn widen_row(samples: [u8]) -> List<i16> {
  var wide = List.filled(samples.size, i16(0))
  for x in 0..samples.size { wide[x] = i16(samples[x]) << layers.fraction_bits }
  wide
}

fn mix_layers(split: [Layers], by_level: [[weights.Row]]) -> Layers {
  depth = by_level.size - 1
  Layers {
    details: List.filled_by(depth, level => {
      mix(by_level[level], (shot, y) => split[shot].details[level].rows[y][..])
    }),
    base: mix(by_level[depth], (shot, y) => split[shot].base.rows[y][..]),
  }
}

inline fn mix(rows: [weights.Row], samples: pure fn(Int, Int) -> [i16]) -> Plane<i16> {
  plane.from_rows(rows[0].width, rows.size, y => {
    var sums = List.filled(rows[y].width, i32(0))
    for shot, factors in rows[y].by_shot { add_products(samples(shot, y), factors, edit sums) }
    divide_by_total(sums)
  })
}

simd fn add_products(samples: [i16], factors: [i16], edit sums: [i32]) {
  require samples.size == sums.size, factors.size == sums.size

  for x in 0..sums.size { sums[x] += i32(samples[x]) * i32(factors[x]) }
}

simd fn divide_by_total(sums: [i32]) -> List<i16> {
  var mixed = List.filled(sums.size, i16(0))
  for x in 0..sums.size {
    mixed[x] = i16((sums[x] + weights.total / 2) >> weights.total_bits)
  }

  mixed
}
