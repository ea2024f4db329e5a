// The codes are 00, 01, 10 and 110.
fn table_of(symbols: [u8; 4]) -> Huffman {
  Huffman.new([0, 3, 1, 0, 0, 0, 0, 0, 0, 0, 0, 0, 0, 0, 0, 0], symbols)
}

// Reads a block from 0s and 1s, and returns the places and values of its nonzero coefficients.
fn block_from(text: Str, first: i16 = 0) -> List<(Int, Int)> {
  var writer = bits.Writer.new()
  for digit in text.replace(" ", "").bytes { writer.put(Int(digit == '1'), 1) }

  var position = 0, previous = first
  (dc, ac) = (table_of([0, 3, 15, 0x10]), table_of([0x00, 0x02, 0x11, 0xf0]))
  block = read_block(writer.finish(), edit position, dc, ac, edit previous)
  List.filled_by(64, at => (zigzag[at], Int(block[at]))).filter(((_, value)) => value != 0)
}

expect zigzag[..10] == [0, 1, 8, 16, 9, 2, 3, 10, 17, 24]
expect zigzag[58..] == [61, 54, 47, 55, 62, 63]

expect block_from("01 101 00", first: 10) == [(0, 15)]
expect block_from("01 010  01 11  10 0  110  01 00  00") == [(0, -5), (1, 3), (16, -1), (40, -3)]
expect block_from("111") fails :damaged("a Huffman code is unknown")
expect block_from("110") fails :damaged("a coefficient is too large")
expect block_from("01 111 00", first: 32_767) fails :damaged("a coefficient is too large")
expect block_from("00 110 110 110 110") fails :damaged("a block has too many coefficients")
expect block_from("10 111111") fails :truncated
expect Huffman.new([u8(3)] + List.filled(15, u8(0)), "abc") fails :damaged(_)
