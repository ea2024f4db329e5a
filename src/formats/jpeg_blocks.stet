// JPEG's blocks of 8 by 8 samples, and their Huffman coding.
import cursor/bits
import ./reading { Problem }

pub const block_size = 64

// A block's coefficients, in the order that they're stored in.
pub type Block = [i16; block_size]

// Coefficients are stored along the diagonals, in alternate directions. This gives their places.
pub const zigzag: List<Int> = List.filled_by(block_size, at => at).sorted_by(at => {
  (row, column) = (at / 8, at % 8)
  (row + column, if (row + column) % 2 == 1 { row } else { column })
})

// For each 16 bits that may come next, this has 256 times the length of the code that they start
// with, plus its symbol. It has 0 if they start with no code.
pub type Huffman { entries: List<u16> } where entries.size == 1 << 16

// `counts` says how many of the symbols have a code of each length from 1 to 16.
pub fn Huffman.new(counts: [u8], symbols: [u8]) -> Huffman {
  require counts.size == 16, symbols.size == counts.sum(count => Int(count))

  var entries = List.filled(1 << 16, u16(0)), filled = 0, used = 0
  for i, count in counts {
    length = i + 1
    for symbol in symbols[used..used + count] {
      end = filled + (1 << (16 - length))
      if end > entries.size { fail Problem.damaged("a Huffman table has too many codes") }
      entries[filled..end].fill(u16(256 * length + symbol))
      filled = end
    }

    used += count
  }

  Huffman { entries }
}

pub Huffman is Equal

// A number, how many zeros come before it, and how many bits it takes with its code.
pub data Symbol { zeros: Size, number: i16, length: Size }

pub inline fn Symbol.ends_block(self) -> Bool { @number == 0 and @zeros < 15 }

// Returns what these bits start with. The low half of a code's symbol is the size of the number
// after it, and the high half counts the zeros.
pub inline fn Huffman.symbol_at(self, next: u64) -> Symbol? {
  entry = Int(@entries[Int(next >> 48)])
  if entry == 0 { return none }
  (length, zeros, size) = (entry >> 8, (entry >> 4) & 15, entry & 15)

  // A number that starts with a 0 bit stands for a negative one.
  digits = Int(((next <<% length) >> 48) >> (16 - size))
  number = digits - Int(2 * digits < 1 << size) * ((1 << size) - 1)
  Symbol { zeros, number: i16(number), length: length + size }
}

inline fn Huffman.read(self, coded: [u8], edit position: Int) -> Symbol {
  symbol =
    @symbol_at(bits.peek_at(coded, position)) else fail Problem.damaged("a Huffman code is unknown")
  position += symbol.length
  symbol
}

// Reads one block's coefficients. The first is coded as its difference from `previous`, which is
// that of the block before.
pub fn read_block(
  coded: [u8],
  edit position: Int,
  dc: Huffman,
  ac: Huffman,
  edit previous: i16,
) -> Block {
  var block = [i16(0); block_size]
  first = dc.read(coded, edit position)
  if first.zeros != 0 { fail Problem.damaged("a coefficient is too large") }
  previous = add_difference(previous, first.number)
  block[0] = previous

  var at = 1
  while at < block_size {
    symbol = ac.read(coded, edit position)
    if symbol.ends_block() { break }
    at += symbol.zeros
    if at >= block_size { fail Problem.damaged("a block has too many coefficients") }
    block[at] = symbol.number
    at += 1
  }

  if position > 8 * coded.size { fail Problem.truncated }
  block
}

pub inline fn add_difference(previous: i16, difference: i16) -> i16 {
  previous.checked_add(difference) else fail Problem.damaged("a coefficient is too large")
}
