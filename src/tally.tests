import ./fixtures { SmallSide, random_picture }

test "each pixel of the sampled rows is counted once" (width: SmallSide, seed: i32, is_tall: Bool) {
  (height, step) = if is_tall { (1001, 2) } else { (9, 1) }
  pictures = List.filled_by(3, k => random_picture(width, height, Int(seed) + k))
  shots = pictures.map(each_one => Shot.of(each_one))
  var expected = Tally.of(shots, [])
  for y in 0..height by step {
    for x in 0..width {
      expected.add(pictures.map(own => [
        own.channel(y, 0)[x],
        own.channel(y, 1)[x],
        own.channel(y, 2)[x],
      ]))
    }
  }

  expect Tally.of_all(shots) == expected
}

test "the levels that are seen are those of the pixels that are left" (seed: i32) {
  pictures = List.filled_by(3, k => random_picture(90, 1, Int(seed) + k))
  shots = pictures.map(each_one => Shot.of(each_one))
  var rest = Tally.of_all(shots)
  rest = rest.without(Tally.of(shots, [Stretch { y: 0, start: 70, end: 90 }]))
  for k, own in pictures {
    expect rest.levels_seen(k, 1).list()
      == List.filled_by(256, level => own.channel(0, 1)[..70].has(u8(level)))
  }
}
