// How much each shot counts at each pixel. The weights are integers, and always add up to `total`.
part proofs/weights

import cpu/simd512
import ./plane { Side }
import ./ratios
import ./score { Score }

pub const total_bits = 12
pub const total = 1 << total_bits

pub type Weight = i16 where 0 <= it <= total

// The weights of one row of pixels. Pixel x takes `by_shot[k][x]` from shot k.
pub type Row { pub readonly width: Side, pub readonly by_shot: List<List<Weight>> }
  claim @by_shot.size >= 1 and every weights in @by_shot { weights.size == @width }
  claim every x in 0..@width { sum_at(@by_shot, x) == total }
  // `Weight` says this too, but could be widened without a word.
  claim every weights in @by_shot {
    every weight in weights { weight >= 0 }
  }

spec fn sum_at(by_shot: [List<Weight>], x: Int) -> Int {
  by_shot.sum(weights => Int(weights.get(x) else 0))
}

// Starts with all of the weight on the last shot.
pub fn Row.new(width: Side, shots: Side) -> Row {
  var by_shot = List.filled(shots - 1, List<Weight>.filled(width, 0))
  by_shot.push(List<Weight>.filled(width, total))
  Row { width, by_shot }
}

// Divides the total among the shots at each pixel, in proportion to their scores.
//
// Each shot in turn takes its part of what's left, and the last keeps the rest, so rounding never
// loses any.
pub simd fn Row.divide(edit self, scores: [List<Score>]) {
  require scores.size == @by_shot.size, @width % 32 == 0
  claim @width == old @width and @by_shot.size == old @by_shot.size

  simd512.enable()
  match scores.size {
    2 => divide_few<2>(scores, @width, edit @by_shot)
    3 => divide_few<3>(scores, @width, edit @by_shot)
    4 => divide_few<4>(scores, @width, edit @by_shot)
    5 => divide_few<5>(scores, @width, edit @by_shot)
    6 => divide_few<6>(scores, @width, edit @by_shot)
    else => divide_many(scores, @width, edit @by_shot)
  }
}

inline fn divide_few<n>(scores: [List<Score>], width: Side, edit by_shot: [List<Weight>]) {
  require scores.size == n, by_shot.size == n
  proved require width % 32 == 0, every weights in by_shot { weights.size == width }
  claim every weights in by_shot { weights.size == width }
  claim every x in 0..width { sum_at(by_shot, x) == total }

  for start in 0..width by 32 { divide_32<n>(scores, start, edit by_shot) }
}

inline fn divide_32<n>(scores: [List<Score>], start: Size, edit by_shot: [List<Weight>]) {
  require scores.size == n, by_shot.size == n
  claim agree_in(old by_shot, by_shot, 0, start)
  claim every x in start..start + 32 { sum_at(by_shot, x) == total }

  var own: [[Score; 32]; n] = [[0; 32]; n], sums = [u32(0); 32], left: [Part; 32] = [total; 32]
  for shot in 0..n {
    row = scores[shot][start..start + 32]
    for k in 0..32 { own[shot][k] = row[k] }
  }

  for k in 0..32 {
    var sum = u32(0)
    for shot in 0..n { sum += own[shot][k] }
    sums[k] = sum
  }

  for shot in 0..n - 1 {
    invariant every k in 0..32 { sum_at(by_shot[..shot], start + k) + left[k] == total }

    take_parts(own[shot], edit sums, edit left, start, edit by_shot[shot])
  }

  take_rest(left, start, edit by_shot[n - 1])
}

// Gives one shot its parts of what's left. `sums` has its scores and those of the later shots.
inline fn take_parts(
  scores: [Score; 32],
  edit sums: [u32; 32],
  edit left: [Part; 32],
  start: Size,
  edit weights: [Weight],
) {
  claim every x in 0..start { weights[x] == (old weights)[x] }
  claim start + 32 <= weights.size
  claim every k in 0..32 { weights[start + k] + left[k] == (old left)[k] }

  edit row = weights[start..start + 32]
  for k in 0..32 {
    part = ratios.part_of(left[k], scores[k], sums[k])
    (left[k], sums[k], row[k]) = (left[k] - part, sums[k] - scores[k], i16(part))
  }
}

inline fn take_rest(left: [Part; 32], start: Size, edit weights: [Weight]) {
  claim every x in 0..start { weights[x] == (old weights)[x] }
  claim start + 32 <= weights.size
  claim every k in 0..32 { weights[start + k] == left[k] }

  edit row = weights[start..start + 32]
  for k in 0..32 { row[k] = i16(left[k]) }
}

type Part = u32 where it <= total

fn divide_many(scores: [List<Score>], width: Side, edit by_shot: [List<Weight>]) {
  require scores.size == by_shot.size, scores.size >= 1
  proved require every weights in by_shot { weights.size == width }
  claim every weights in by_shot { weights.size == width }
  claim every x in 0..width { sum_at(by_shot, x) == total }

  for x in 0..width {
    var sum = scores.sum(row => Int(row[x])), left: Weight = total
    for shot in 0..scores.size - 1 {
      invariant sum_at(by_shot[..shot], x) + left == total

      part = i16(Int(left) * scores[shot][x] / max(sum, 1))
      (by_shot[shot][x], left, sum) = (part, left - part, sum - scores[shot][x])
    }

    by_shot[scores.size - 1][x] = left
  }
}

pub spec fn is_only_from(row: Row, x: Int, shot: Int) -> Bool {
  0 <= shot < row.by_shot.size and every k in 0..row.by_shot.size {
    row.by_shot[k].get(x) == if k == shot { total } else { 0 }
  }
}

pub spec fn are_alike_at(a: Row, b: Row, x: Int) -> Bool {
  a.by_shot.size == b.by_shot.size
    and every k in 0..a.by_shot.size { a.by_shot[k].get(x) == b.by_shot[k].get(x) }
}

// Gives one shot all of the weight at the pixels from `start` up to `end`.
pub simd fn Row.give_all_to(edit self, shot: Size, start: Size, end: Size) {
  require shot < @by_shot.size, start <= end <= @width
  claim @width == old @width and @by_shot.size == old @by_shot.size
  claim every x in start..end { is_only_from(self, x, shot) }
  claim every k in 0..@by_shot.size {
    every x in 0..@width {
      if not start <= x < end { @by_shot[k][x] == (old @by_shot)[k][x] }
    }
  }

  for k, edit weights in @by_shot {
    weights[start..end].fill(if k == shot { total } else { 0 })
  }

  prove every x in start..end { sum_at(@by_shot, x) == total } by { sum_of_one(@by_shot, x, shot) }
}

// A layer's sample, or a color of the map.
pub type Sample = i16 where -2040 <= it <= 2040

// Finds the weighted averages of the pixels from `start` on. The samples are those of the shots
// from `first` on, and any other shots count as 0.
pub simd fn Row.mix(self, start: Size, first: Size, samples: [List<Sample>], edit out: [i16]) {
  require out.size % 32 == 0, first + samples.size <= @by_shot.size, start + out.size <= @width
  require every own in samples { own.size >= out.size }
  claim never panics
  claim every x in 0..out.size {
    out[x] == mixed_at(@by_shot[first..first + samples.size], start, samples, x)
  }

  claim every x in 0..out.size {
    if samples.size == @by_shot.size {
      is_average(out[x], samples.map(own => Int(own.get(x) else 0)))
    }
  }

  // A mix is a sample too. Where all of the shots have the same one, it comes out exactly.
  claim every x in 0..out.size { -2040 <= out[x] <= 2040 }
  claim every x in 0..out.size {
    every sample: Sample {
      if samples.size == @by_shot.size and every own in samples { own.get(x) == sample } {
        out[x] == sample
      }
    }
  }

  simd512.enable()
  weights = @by_shot[first..first + samples.size]
  prove every x in 0..out.size { fits_at(weights, start, samples, x) } by {
    products_fit(@by_shot, first, start, samples, x)
  }

  match samples.size {
    1 => mix_few<1>(weights, start, samples, edit out)
    2 => mix_few<2>(weights, start, samples, edit out)
    3 => mix_few<3>(weights, start, samples, edit out)
    4 => mix_few<4>(weights, start, samples, edit out)
    5 => mix_few<5>(weights, start, samples, edit out)
    else => mix_many(weights, start, samples, edit out)
  }

  prove every x in 0..out.size {
    if samples.size == @by_shot.size {
      is_average(out[x], samples.map(own => Int(own.get(x) else 0)))
    }
  } by {
    mix_is_average(@by_shot, start, samples, x)
  }

  prove every x in 0..out.size {
    every sample: Sample {
      if samples.size == @by_shot.size and every own in samples { own.get(x) == sample } {
        out[x] == sample
      }
    }
  } by {
    products_between(weights, start, samples, x, sample, sample)
  }
}

// Whether some weights that add up to the total mix the shots' samples to this value.
pub spec fn is_average(value: Int, samples: [Int]) -> Bool {
  opaque

  any parts: Parts {
    parts.by_shot.size == samples.size
      and parts.by_shot.sum() == total
      and (every part in parts.by_shot { part >= 0 })
      and value == (weighted(parts.by_shot, samples, samples.size) + total / 2).floor_div(total)
  }
}

spec data Parts { by_shot: List<Int> }

spec fn weighted(parts: [Int], samples: [Int], shots: Int) -> Int {
  if shots <= 0 { return 0 }
  weighted(parts, samples, shots - 1)
    + (samples.get(shots - 1) else 0) * (parts.get(shots - 1) else 0)
}

// The weighted average, to the nearest whole number.
spec fn mixed_at(weights: [List<Weight>], start: Int, samples: [List<Sample>], x: Int) -> Int {
  (products_at(weights, start, samples, x, samples.size) + total / 2).floor_div(total)
}

// Adds up the samples of the first few shots, times their weights.
spec fn products_at(
  weights: [List<Weight>],
  start: Int,
  samples: [List<Sample>],
  x: Int,
  shots: Int,
) -> Int {
  if shots <= 0 { return 0 }
  products_at(weights, start, samples, x, shots - 1)
    + Int(samples.get(shots - 1)?.get(x) else 0) * Int(
      weights.get(shots - 1)?.get(start + x) else 0
    )
}

inline fn mix_many(weights: [List<Weight>], start: Size, samples: [List<Sample>], edit out: [i16]) {
  proved require out.size % 32 == 0, can_mix(weights, start, samples, out.size)
  claim never panics
  claim every x in 0..out.size { out[x] == mixed_at(weights, start, samples, x) }

  for left in 0..out.size by 32 {
    var sums = [i32(total / 2); 32]
    for shot, of_shot in samples {
      invariant every k in 0..32 {
        sums[k] == total / 2 + products_at(weights, start, samples, left + k, shot)
      }

      more = products_of(of_shot[left..], weights[shot][start + left..])
      for k in 0..32 { sums[k] += more[k] }
    }

    edit mixed = out[left..left + 32]
    for k in 0..32 { mixed[k] = i16(sums[k] >> total_bits) }
  }
}

// With the number of shots known, the sums need no guards.
inline fn mix_few<n>(
  weights: [List<Weight>],
  start: Size,
  samples: [List<Sample>],
  edit out: [i16],
) {
  proved require out.size % 32 == 0, samples.size == n, can_mix(weights, start, samples, out.size)
  claim never panics
  claim every x in 0..out.size { out[x] == mixed_at(weights, start, samples, x) }

  for left in 0..out.size by 32 {
    var products: [[Product; 32]; n] = [[0; 32]; n]
    for shot in 0..n {
      invariant every done in 0..shot {
        every k in 0..32 {
          products[done][k]
            == products_at(weights, start, samples, left + k, done + 1)
              - products_at(weights, start, samples, left + k, done)
        }
      }

      products[shot] = products_of(samples[shot][left..], weights[shot][start + left..])
    }

    edit mixed = out[left..left + 32]
    for k in 0..32 {
      invariant every done in 0..k {
        mixed[done] == mixed_at(weights, start, samples, left + done)
      }

      var sum = i32(total / 2)
      for shot in 0..n {
        invariant sum == total / 2 + products_at(weights, start, samples, left + k, shot)

        sum += products[shot][k]
      }

      mixed[k] = i16(sum >> total_bits)
    }
  }
}

type Product = i32 where -2040 * total <= it <= 2040 * total

inline fn products_of(samples: [Sample], weights: [Weight]) -> [Product; 32] {
  claim samples.size >= 32 and weights.size >= 32
  claim every k in 0..32 { result[k] == Int(samples[k]) * Int(weights[k]) }

  (own, factors) = (samples[..32], weights[..32])
  var products: [Product; 32] = [0; 32]
  for k in 0..32 { products[k] = i32(own[k]) * i32(factors[k]) }
  products
}
