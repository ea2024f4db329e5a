// JPEG's blocks of 8 by 8 samples, and their Huffman coding.
import cursor/bits
import ./reading { Problem }

pub const block_size = 64

// A block's coefficients, in the order that they're stored in.
pub type Block = [i16; block_size]

// Coefficients are stored along the diagonals, in alternate directions. This gives their places.
pub const zigzag: List<Int> = List.filled_by(block_size, at => at).sorted_by(at => {
  (row, column) = (at / 8, at % 8)
  (row + column, if (row + column) % 2 == 1 { row } else { column })
})

// For each 16 bits that may come next, this has 256 times the length of the code that they start
// with, plus its symbol. It has 0 if they start with no code.
pub type Huffman { entries: List<u16> } where entries.size == 1 << 16

// `counts` says how many of the symbols have a code of each length from 1 to 16.
pub fn Huffman.new(counts: [u8], symbols: [u8]) -> Huffman {
  require counts.size == 16, symbols.size == counts.sum(count => Int(count))

  var entries = List.filled(1 << 16, u16(0)), filled = 0, used = 0
  for i, count in counts {
    length = i + 1
    for symbol in symbols[used..used + count] {
      end = filled + (1 << (16 - length))
      if end > entries.size { fail Problem.damaged("a Huffman table has too many codes") }
      entries[filled..end].fill(u16(256 * length + symbol))
      filled = end
    }

    used += count
  }

  Huffman { entries }
}

// Reads a symbol, whose low half is the size of the number after it. Returns its high half, which
// counts the zeros before that number, and the number.
inline fn Huffman.read(self, coded: [u8], edit position: Int) -> (Int, Int) {
  next = bits.peek_at(coded, position)
  entry = Int(@entries[Int(next >> 48)])
  if entry == 0 { fail Problem.damaged("a Huffman code is unknown") }
  (length, zeros, size) = (entry >> 8, (entry >> 4) & 15, entry & 15)
  position += length + size

  // A number that starts with a 0 bit stands for a negative one.
  number = Int(((next <<% length) >> 48) >> (16 - size))
  (zeros, if 2 * number < 1 << size { number - (1 << size) + 1 } else { number })
}

// Reads one block's coefficients. The first is coded as its difference from `previous`, which is
// that of the block before.
pub fn read_block(
  coded: [u8],
  edit position: Int,
  dc: Huffman,
  ac: Huffman,
  edit previous: i16,
) -> Block {
  var block = [i16(0); block_size]
  (high_half, difference) = dc.read(coded, edit position)
  if high_half != 0 { fail Problem.damaged("a coefficient is too large") }
  previous =
    i16.of(Int(previous) + difference) else fail Problem.damaged("a coefficient is too large")
  block[0] = previous

  var at = 1
  while at < block_size {
    (zeros, number) = ac.read(coded, edit position)
    if number == 0 and zeros < 15 { break }  // The rest are zeros.
    at += zeros
    if at >= block_size { fail Problem.damaged("a block has too many coefficients") }
    block[at] = i16(number)
    at += 1
  }

  if position > 8 * coded.size { fail Problem.truncated }
  block
}
