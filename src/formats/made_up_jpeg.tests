// Writes JPEGs of random coefficients, with codes of every length.
import random
import cursor/bits
import /src/plain/jpeg as plain
import ./jpeg

// Expects the plain reader's pixels, or its reason for refusing the file.
pub fn expect_as_plain(file: [u8]) {
  ours = (jpeg.decode(file).to_picture().rows) catch problem { [problem.message().into_bytes()] }
  expect ours == ((plain.decode(file).rows) catch problem { [problem.message().into_bytes()] })
}

pub fn segment_of(marker: u8, contents: [u8]) -> List<u8> {
  concat([[0xff, marker], u16(contents.size + 2).be_bytes(), contents])
}

// How many codes have each length. Some strings of bits have none.
pub const code_counts: [u8; 16] = [0, 2, 1, 3, 2, 2, 2, 2, 2, 2, 2, 2, 2, 2, 2, 2]

// Each of the three components has its own order of symbols.
pub fn symbols_of(component: Int, starts_block: Bool) -> List<u8> {
  var symbols = if starts_block {
    List.filled_by(30, i => u8(i % 12))
  } else {
    concat([
      [1, 2, 0x11, 0, 3, 0x21, 4, 0x12, 0x31, 0x41, 5, 0x51, 0xf0, 6, 0x22, 7, 8, 0x71, 9, 0x13],
      [0xa1, 10, 0x30, 0xf1, 0x18, 0xe2, 0x45, 15, 0x92, 0xfa],
    ])
  }

  symbols[..10].rotate_left(component)
  symbols
}

// Returns each code and its length.
fn all_codes() -> List<(Int, Int)> {
  var made = List<(Int, Int)>(), next = 0
  for i, count in code_counts {
    for k in 0..Int(count) { made.push((next + k, i + 1)) }
    next = 2 * (next + count)
  }

  made
}

const codes = all_codes()

// Each difference heads back toward 0, so that the first coefficient never overflows.
pub fn put_block(edit writer: bits.Writer, component: Int, edit first: Int, edit rng: random.Rng) {
  which = rng.below(1 + rng.below(codes.size))
  size = Int(symbols_of(component, true)[which])
  step = (1 << size) / 2 + rng.below(((1 << size) + 1) / 2)
  writer.put(codes[which].0, codes[which].1)
  writer.put(if first > 0 { (1 << size) - 1 - step } else { step }, size)
  first += if first > 0 { -step } else { step }

  symbols = symbols_of(component, false)
  var at = 1
  while at < 64 {
    next = rng.below(if rng.below(12) == 0 { codes.size } else { 13 })
    (zeros, digits) = (Int(symbols[next]) >> 4, Int(symbols[next]) & 15)
    if at + zeros >= 64 { continue }
    writer.put(codes[next].0, codes[next].1)
    writer.put(rng.below(1 << digits), digits)
    at = if digits == 0 and zeros < 15 { 64 } else { at + zeros + 1 }
  }
}

// Returns a file of about this many blocks, in any layout.
pub fn any_file(blocks: Int, edit rng: random.Rng) -> List<u8> {
  layouts: List<List<(Int, Int)>> = [
    [(2, 2), (1, 1), (1, 1)],
    [(2, 1), (1, 1), (1, 1)],
    [(1, 1), (1, 1), (1, 1)],
    [(1, 1)],
    List.filled_by(3, _ => (1 + rng.below(4), 1 + rng.below(3))),
  ]

  samplings = layouts[rng.below(layouts.size)]
  columns = 1 + rng.below(20)
  rows = blocks.ceil_div(columns * samplings.sum(((across, down)) => across * down))
  width = 8 * columns * (samplings.map(both => both.0).max() else 1) - rng.below(8)
  height = 8 * rows * (samplings.map(both => both.1).max() else 1) - rng.below(8)
  restart = if rng.below(2) == 0 { 0 } else { 1 + rng.below(60) }

  var frame = concat([[8], u16(height).be_bytes(), u16(width).be_bytes(), [u8(samplings.size)]])
  var file = jpeg.signature.list(), scan: List<u8> = [u8(samplings.size)]
  for id, (across, down) in samplings {
    frame.extend([u8(id), u8(16 * across + down), u8(id)])
    scan.extend([u8(id), u8(17 * id)])
    file.append(segment_of(0xdb, [u8(id)] + List.filled_by(64, _ => u8(1 + rng.below(4)))))
    file.append(segment_of(0xc4, concat([[u8(id)], code_counts, symbols_of(id, true)])))
    file.append(segment_of(0xc4, concat([[u8(16 + id)], code_counts, symbols_of(id, false)])))
  }

  file.append(segment_of(0xc0, frame) + segment_of(0xdd, [0, u8(restart)]))
  file.append(segment_of(0xda, scan + [0, 63, 0]))
  interval = if restart == 0 { columns * rows } else { restart }
  for start in 0..columns * rows by interval {
    if start > 0 { file.extend([0xff, u8(0xd0 + (start / interval - 1) % 8)]) }
    var writer = bits.Writer.new(), firsts = [0; 3]
    for _ in start..min(start + interval, columns * rows) {
      for id, (across, down) in samplings {
        for _ in 0..across * down { put_block(edit writer, id, edit firsts[id], edit rng) }
      }
    }

    file.append(writer.finish().replace([0xff], [0xff, 0]))
  }

  file + [0xff, 0xd9]
}

// Puts more bytes in one of those files, just before a restart marker or the end.
pub fn with_more(file: [u8], more: [u8], edit rng: random.Rng) -> List<u8> {
  ends = List
    .filled_by(file.size - 1, at => at)
    .filter(at => file[at] == 0xff and file[at + 1] is 0xd0..=0xd7 | 0xd9)
  end = ends[rng.below(ends.size)]
  concat([file[..end], more, file[end..]])
}
