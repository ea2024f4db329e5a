import random

// The inverse transform, as the standard writes it.
fn plain_sample(block: [i16], step: F64, x: Int, y: Int) -> F64 {
  var sum = 0.0
  for at, coefficient in block {
    var term = F64(coefficient) * step / 4.0
    for (frequency, place) in [(zigzag[at] % 8, x), (zigzag[at] / 8, y)] {
      term *= if frequency == 0 {
        0.5.sqrt()
      } else {
        (F64((2 * place + 1) * frequency) * pi / 16.0).cos()
      }
    }

    sum += term
  }

  (sum + 128.0).clamp(0.0, 255.0)
}

test "the transform matches the standard's formula" (seed: Int) {
  var rng = random.new(seed)
  blocks = List.filled_by(2, _ => List.filled_by(64, _ => i16(rng.below(101) - 50)))
  var samples = [u8(0); 128]
  var pair = [[F32(0); 16]; 8]
  scale(blocks[0], blocks[1], steps_of([3; 64]), edit pair)
  transform_across(edit pair)
  transform_down(pair, edit samples, 16)
  for at, sample in samples {
    exact = plain_sample(blocks[at % 16 / 8], 3.0, at % 8, at / 16)
    expect (F64(sample) - exact).abs() < 0.501
  }
}
