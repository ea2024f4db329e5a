// Facts about sums of weights.
part of weights

// Whether two rows have the same sizes, and the same weights from `start` up to `end`.
spec fn agree_in(a: [List<Weight>], b: [List<Weight>], start: Int, end: Int) -> Bool {
  a.size == b.size and every k in 0..a.size {
    a[k].size == b[k].size and every x in start..end { a[k].get(x) == b[k].get(x) }
  }
}

proof fn sum_of_one(by_shot: [List<Weight>], x: Int, shot: Size) {
  require every k in 0..by_shot.size {
    by_shot[k].get(x) == if k == shot { total } else { 0 }
  }

  claim sum_at(by_shot, x) == if shot < by_shot.size { total } else { 0 }

  if by_shot.size > 0 { sum_of_one(by_shot[..by_shot.size - 1], x, shot) }
}

proof fn products_between(
  weights: [List<Weight>],
  start: Int,
  samples: [List<Sample>],
  x: Int,
  low: Int,
  high: Int,
) {
  require weights.size == samples.size, every own in samples { low <= (own.get(x) else 0) <= high }
  claim every shots in 0..=samples.size {
    low * sum_at(weights[..shots], start + x)
      <= products_at(weights, start, samples, x, shots)
      <= high * sum_at(weights[..shots], start + x)
  }
}

proof fn mix_is_average(weights: [List<Weight>], start: Int, samples: [List<Sample>], x: Int) {
  require weights.size == samples.size, sum_at(weights, start + x) == total
  claim is_average(mixed_at(weights, start, samples, x), samples.map(own => Int(own.get(x) else 0)))

  parts = Parts { by_shot: weights.map(own => Int(own.get(start + x) else 0)) }
  column = samples.map(own => Int(own.get(x) else 0))
  prove parts.by_shot.sum() == total
  prove every shots in 0..samples.size + 1 {
    weighted(parts.by_shot, column, shots) == products_at(weights, start, samples, x, shots)
  }

  unfold is_average(mixed_at(weights, start, samples, x), column)
}

// Copies of one sample mix to that sample.
pub proof fn average_of_copies(value: Int, samples: [Int], sample: Int) {
  require is_average(value, samples), every own in samples { own == sample }
  claim value == sample

  prove every parts: Parts {
    if parts.by_shot.size == samples.size {
      weighted(parts.by_shot, samples, samples.size) == sample * parts.by_shot.sum()
    }
  } by {
    prove every shots in 0..samples.size + 1 {
      weighted(parts.by_shot, samples, shots) == sample * parts.by_shot[..shots].sum()
    }
  }
}

// Whether each sum on the way to a mix is small enough.
spec fn fits_at(weights: [List<Weight>], start: Int, samples: [List<Sample>], x: Int) -> Bool {
  every shots in 0..samples.size + 1 {
    -2040 * total <= products_at(weights, start, samples, x, shots) <= 2040 * total
  }
}

spec fn can_mix(weights: [List<Weight>], start: Int, samples: [List<Sample>], size: Int) -> Bool {
  weights.size == samples.size
    and (every own in weights { own.size >= start + size })
    and (every own in samples { own.size >= size })
    and every x in 0..size { fits_at(weights, start, samples, x) }
}

proof fn products_fit(
  by_shot: [List<Weight>],
  first: Size,
  start: Int,
  samples: [List<Sample>],
  x: Int,
) {
  require first + samples.size <= by_shot.size, sum_at(by_shot, start + x) == total
  claim fits_at(by_shot[first..first + samples.size], start, samples, x)

  weights = by_shot[first..first + samples.size]
  products_between(weights, start, samples, x, -2040, 2040)
}
