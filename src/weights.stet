// How much each shot counts at each pixel. The weights are integers, and always add up to `total`.
import cpu/simd512
import ./plane { Side }
import ./ratios

pub const total_bits = 12
pub const total = 1 << total_bits

pub type Weight = i16 where 0 <= it <= total

// The weights of one row of pixels. Pixel x takes `by_shot[k][x]` from shot k.
pub type Row { pub readonly width: Side, pub readonly by_shot: List<List<Weight>> }
  tested claim @by_shot.size >= 1 and every weights in @by_shot { weights.size == @width }
  tested claim every x in 0..@width { @by_shot.sum(weights => Int(weights[x])) == total }

// Starts with all of the weight on the last shot.
pub fn Row.new(width: Side, shots: Side) -> Row {
  var by_shot = List.filled(shots - 1, List<Weight>.filled(width, 0))
  by_shot.push(List<Weight>.filled(width, total))
  Row { width, by_shot }
}

// Divides the total among the shots at each pixel, in proportion to their scores. `sums` is scratch
// space.
//
// Each shot in turn takes its part of what's left, and the last keeps the rest, so rounding never
// loses any.
pub simd fn Row.divide(edit self, scores: [List<u32>], edit sums: [List<u32>]) {
  require scores.size == @by_shot.size, sums.size == scores.size

  simd512.enable()
  last = scores.size - 1
  fits = add_up(scores, edit sums)
  @by_shot.edit_split(last, (edit firsts, edit rest) => {
    rest[0].fill(total)
    for k in 0..last {
      if fits {
        take_part(scores[k], sums[k], edit firsts[k], edit rest[0])
      } else {
        take_part_slowly(scores[k..], edit firsts[k], edit rest[0])
      }
    }
  })
}

// Adds up the scores from each shot on, apart from the last. Returns whether the sums are all small
// enough for `part_of`.
inline fn add_up(scores: [List<u32>], edit sums: [List<u32>]) -> Bool {
  var largest = u32(0)
  for k in reverse 0..scores.size - 1 {
    largest = if k == scores.size - 2 {
      add_rows(scores[k], scores[k + 1], edit sums[k])
    } else {
      add_rows(scores[k], sums[k + 1], edit sums[k])
    }
  }

  largest <= ratios.largest_whole
}

// Returns the largest sum. One that doesn't fit is the largest u32.
inline fn add_rows(first: [u32], second: [u32], edit sums: [u32]) -> u32 {
  require first.size == sums.size, second.size == sums.size

  var largest = u32(0)
  for x in 0..sums.size {
    sums[x] = first[x].saturating_add(second[x])
    largest = max(largest, sums[x])
  }

  largest
}

inline fn take_part(scores: [u32], sums: [u32], edit weights: [Weight], edit left: [Weight]) {
  require scores.size == left.size, sums.size == left.size, weights.size == left.size

  for x in 0..left.size {
    weights[x] = i16(ratios.part_of(u16(left[x]), scores[x], sums[x]))
    left[x] -= weights[x]
  }
}

fn take_part_slowly(scores: [List<u32>], edit weights: [Weight], edit left: [Weight]) {
  for x in 0..left.size {
    weights[x] = i16(Int(left[x]) * scores[0][x] / max(scores.sum(row => Int(row[x])), 1))
    left[x] -= weights[x]
  }
}

pub spec fn is_only_from(row: Row, x: Int, shot: Int) -> Bool {
  every k in 0..row.by_shot.size {
    row.by_shot[k].get(x) == if k == shot { total } else { 0 }
  }
}

// Gives one shot all of the weight at the pixels from `start` up to `end`.
pub simd fn Row.give_all_to(edit self, shot: Size, start: Size, end: Size) {
  require shot < @by_shot.size, start <= end <= @width
  tested claim every x in start..end { is_only_from(self, x, shot) }

  for k, edit weights in @by_shot {
    weights[start..end].fill(if k == shot { total } else { 0 })
  }
}

// A layer's sample, or a color of the map.
pub type Sample = i16 where -2040 <= it <= 2040

// Appends the weighted averages of the shots' samples, which are those of the pixels from `start`.
pub simd fn Row.mix(self, start: Size, size: Size, samples: [List<Sample>], edit out: List<i16>) {
  require samples.size == @by_shot.size

  simd512.enable()
  match samples.size {
    2 => @mix_few<2>(start, size, samples, edit out)
    3 => @mix_few<3>(start, size, samples, edit out)
    4 => @mix_few<4>(start, size, samples, edit out)
    5 => @mix_few<5>(start, size, samples, edit out)
    else => {
      var sums = List.filled(size, i32(total / 2))
      for k, of_shot in samples {
        (own, weights) = (of_shot[..size], @by_shot[k][start..start + size])
        for x in 0..size { sums[x] += i32(own[x]) * i32(weights[x]) }
      }

      for sum in sums { out.push(i16(sum >> total_bits)) }
    }
  }
}

// With the number of shots known, the sums stay in registers.
inline fn Row.mix_few<n>(
  self,
  start: Size,
  size: Size,
  samples: [List<Sample>],
  edit out: List<i16>,
) {
  var own = [samples[0][..size]; n], weights = [@by_shot[0][start..start + size]; n]
  for k in 1..n {
    (own[k], weights[k]) = (samples[k][..size], @by_shot[k][start..start + size])
  }

  for x in 0..size {
    var sum = i32(total / 2)
    for k in 0..n { sum += i32(own[k][x]) * i32(weights[k][x]) }
    out.push(i16(sum >> total_bits))
  }
}
