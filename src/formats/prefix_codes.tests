expect for_counts([1, 0, 9, 1, 3]).map(code => (length_of(code), bits_of(code)))
  == [(3, 0b011), (0, 0), (1, 0b0), (3, 0b111), (2, 0b01)]

test "the codes use up all strings of bits, however uneven the counts" (powers: List<u8>) {
  counts = [1, 1] + powers.first_items(300).map(power => (1 << (Int(power) % 40)) - 1)
  var share = 0
  for symbol, code in for_counts(counts) {
    expect (code == 0) == (counts[symbol] == 0)
    if code != 0 { share += 1 << (longest - Int(length_of(code))) }
  }

  expect share == 1 << longest
}
