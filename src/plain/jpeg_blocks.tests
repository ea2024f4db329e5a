// JPEG's blocks of 8 by 8 samples: their Huffman coding, and their cosine transform.
import math { pi }
import cursor/bits
import /src/formats/reading { Problem }

pub const block_size = 64

// Coefficients are stored along the diagonals, in alternate directions. This gives their places.
pub const zigzag: List<Int> = List.filled_by(block_size, at => at).sorted_by(at => {
  (row, column) = (at / 8, at % 8)
  (row + column, if (row + column) % 2 == 1 { row } else { column })
})

// For each 16 bits that may come next, this has 256 times the length of the code that they start
// with, plus its symbol. It has 0 if they start with no code.
pub type Huffman { entries: List<u16> } where entries.size == 1 << 16

// `counts` says how many of the symbols have a code of each length from 1 to 16.
pub fn Huffman.new(counts: [u8], symbols: [u8]) -> Huffman {
  require counts.size == 16, symbols.size == counts.sum(count => Int(count))

  var entries = List.filled(1 << 16, u16(0)), filled = 0, used = 0
  for i, count in counts {
    length = i + 1
    for symbol in symbols[used..used + count] {
      end = filled + (1 << (16 - length))
      if end > entries.size { fail Problem.damaged("a Huffman table has too many codes") }
      entries[filled..end].fill(u16(256 * length + symbol))
      filled = end
    }

    used += count
  }

  Huffman { entries }
}

// Reads a symbol, whose low half is the size of the number after it. Returns its high half, which
// counts the zeros before that number, and the number.
inline fn Huffman.read(self, coded: [u8], edit position: Int) -> (Int, Int) {
  next = bits.peek_at(coded, position)
  entry = Int(@entries[Int(next >> 48)])
  if entry == 0 { fail Problem.damaged("a Huffman code is unknown") }
  (length, zeros, size) = (entry >> 8, (entry >> 4) & 15, entry & 15)
  position += length + size

  // A number that starts with a 0 bit stands for a negative one.
  number = Int(((next <<% length) >> 48) >> (16 - size))
  (zeros, if 2 * number < 1 << size { number - (1 << size) + 1 } else { number })
}

// Reads one block's coefficients into `block`, which is all zeros. The first coefficient is coded
// as its difference from `previous`, which is that of the block before.
pub fn read_block(
  coded: [u8],
  edit position: Int,
  dc: Huffman,
  ac: Huffman,
  edit previous: i16,
  edit block: [i16],
) {
  require block.size == block_size

  (high_half, difference) = dc.read(coded, edit position)
  if high_half != 0 { fail Problem.damaged("a coefficient is too large") }
  previous =
    i16.of(Int(previous) + difference) else fail Problem.damaged("a coefficient is too large")
  block[0] = previous

  var at = 1
  while at < block_size {
    (zeros, number) = ac.read(coded, edit position)
    if number == 0 and zeros < 15 { break }  // The rest are zeros.
    at += zeros
    if at >= block_size { fail Problem.damaged("a block has too many coefficients") }
    block[zigzag[at]] = i16(number)
    at += 1
  }

  if position > 8 * coded.size { fail Problem.truncated }
}

// waves[u][x] is what a coefficient of frequency u adds to sample x.
const waves = cosine_waves()

fn cosine_waves() -> [[F32; 8]; 8] {
  var rows = [[F32(0); 8]; 8]
  for u in 0..8 {
    scale = if u == 0 { 0.125.sqrt() } else { 0.5 }
    for x in 0..8 {
      rows[u][x] = F32(scale * (F64(u * (2 * x + 1)) * pi / 16.0).cos())
    }
  }

  rows
}

// Turns a row of blocks into 8 rows of samples. Each coefficient is first multiplied by its step.
pub simd fn to_samples(blocks: [i16], steps: [F32; block_size]) -> List<u8> {
  count = blocks.size / block_size
  var samples = List.filled(count * block_size, u8(0))
  for number in 0..count {
    block = blocks.chunk(number, block_size)
    var scaled = [F32(0); block_size], across = [[F32(0); 8]; 8]
    for at in 0..block_size { scaled[at] = F32(block[at]) * steps[at] }
    for v in 0..8 {
      for u in 0..8 {
        for x in 0..8 { across[v][x] += scaled[8 * v + u] * waves[u][x] }
      }
    }

    for y in 0..8 {
      var row = [F32(128.5); 8]
      for v in 0..8 {
        for x in 0..8 { row[x] += waves[v][y] * across[v][x] }
      }

      edit out = samples.chunk(y * count + number, 8)
      for x in 0..8 { out[x] = u8(row[x].to_int_clamped(0, 255)) }
    }
  }

  samples
}
