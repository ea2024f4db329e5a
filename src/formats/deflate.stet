// Compresses a picture's filtered rows as zlib does, but in parts that can be made side by side.
//
// A photograph's grain never repeats, so the only repeats that this looks for are runs of zeros.
import masks
import cpu/simd512
import /src/tables
import ./prefix_codes { Code, bits_of, length_of }

pub const opening: [u8; 2] = [0x78, 1]

// Returns what follows the last part.
pub fn closing(checksum: Checksum) -> List<u8> {
  concat([[1, 0, 0, 0xff, 0xff], checksum.adler().be_bytes()])
}

// Bytes are coded in groups of this many, and a run is one to four groups.
const group = 64
const end_of_block = 256

// For a run of each size, its symbol, and the value and the number of the bits after that.
const runs: [(Int, Int, Int); 4] = [(276, 5, 3), (280, 13, 4), (282, 29, 5), (284, 29, 5)]

// Writes bits to a buffer, lowest first. `word` has those that don't yet fill the byte `at`.
data Pen { at: Size, word: u64, count: Int where 0 <= it < 8 }

// Adds a part to `out`. It ends on a whole byte, and doesn't refer to the parts before it.
// `scratch` is any list, which saves time if it's used again.
pub fn add_part(edit out: List<u8>, bytes: [u8], edit scratch: List<u8>) {
  codes = codes_for(bytes)
  scratch.grow_to(bytes.size * prefix_codes.longest / 8 + 4096, 0)
  var pen = Pen { at: 0, word: 0, count: 0 }
  pen.put_header(edit scratch, codes)
  pen = put_bytes(pen, edit scratch, bytes, codes)
  pen.put_code(edit scratch, codes[end_of_block])

  // An empty stored block pads the part to a whole byte.
  pen.put(edit scratch, 0, 3)
  size = pen.at + Int(pen.count > 0)
  out.reserve_exact(size + 8)
  out.extend(scratch[..size])
  out.extend([0, 0, 0xff, 0xff])
}

// This goes by a sample of the bytes, so it gives a code to those that it didn't see too.
fn codes_for(bytes: [u8]) -> List<Code> {
  step = if bytes.size < 50_000 { 1 } else { 97 }
  var counts = List.filled(end_of_block + 1, 1)
  counts.grow_to(runs[3].0 + 1, 0)
  for (symbol, _, _) in runs { counts[symbol] = 1 }
  for at in 0..bytes.size by step {
    if at + 8 <= bytes.size and bytes.load_le64(at) == 0 and is_run(bytes, at - at % group) {
      counts[runs[3].0] += 1
    } else {
      counts[bytes[at]] += 2 * group
    }
  }

  prefix_codes.for_counts(counts)
}

// Whether the group here is all zeros, as is the byte before it, which it can then repeat.
inline fn is_run(bytes: [u8], at: Size) -> Bool {
  0 < at <= bytes.size - group
    and masks.bitmask_x64(k => bytes[at + k] != 0) == 0
    and bytes[at - 1] == 0
}

inline fn Pen.put(edit self, edit out: [u8], bits: u64, length: Int) {
  require 0 <= length <= 56

  total = @count + length
  word = @word | (bits <<% @count)
  out.store_le64(@at, word)
  (@at, @word, @count) = (@at + (total >> 3), word >> (total & 56), total & 7)
}

inline fn Pen.put_code(edit self, edit out: [u8], code: Code) {
  @put(edit out, bits_of(code), length_of(code))
}

fn Pen.put_header(edit self, edit out: [u8], codes: [Code]) {
  @put(edit out, 0b100, 3)  // The block has its own codes, and isn't the last.
  @put(edit out, u64(codes.size - 257), 5)
  @put(edit out, 2 - 1, 5)  // A complete code needs two distances, though only the first is used.

  // Each length is written in 4 bits, without the three symbols that repeat one.
  @put(edit out, 19 - 4, 4)
  for i in 0..19 {
    @put(edit out, if i < 3 { 0 } else { 4 }, 3)
  }

  of_length = prefix_codes.with_lengths([4; 16])
  for code in codes { @put_code(edit out, of_length[length_of(code)]) }
  for _ in 0..2 { @put_code(edit out, of_length[1]) }
}

simd fn put_bytes(start: Pen, edit out: [u8], bytes: [u8], codes: [Code]) -> Pen {
  require codes.size > runs[3].0

  simd512.enable()

  lows = tables.of(symbol => codes[symbol].le_bytes()[0])
  highs = tables.of(symbol => codes[symbol].le_bytes()[1])
  var pen = start, at: Size = 0, coded = Batch {}
  while at + group <= bytes.size {
    if is_run(bytes, at) {
      var groups = 1
      while groups < runs.size and is_run(bytes, at + groups * group) { groups += 1 }
      (symbol, extra, extra_bits) = runs[groups - 1]
      pen.put_code(edit out, codes[symbol])
      pen.put(edit out, u64(extra), extra_bits + 1)  // The last bit is the distance's code.
      at += groups * group
      continue
    }

    var groups = 0
    while groups < batch and at + group <= bytes.size and not is_run(bytes, at) {
      var symbols = [u8(0); group]
      for k in 0..group { symbols[k] = bytes[at + k] }
      coded.join(groups, tables.look_up(lows, symbols), tables.look_up(highs, symbols))
      groups += 1
      at += group
    }

    pen = coded.write(groups, pen, edit out)
  }

  for byte in bytes[at..] { pen.put_code(edit out, codes[byte]) }
  pen
}

// Each step is taken for this many groups before the next, so that few vectors wait for others.
const batch = 16

// The codes of each eight bytes, as two fours. `eights` has them joined, and moved to the bit at
// which they start in the byte `starts`.
data Batch {
  firsts: [u64; 8 * batch] = [0; 8 * batch],
  seconds: [u64; 8 * batch] = [0; 8 * batch],
  lengths: [u32; 16 * batch] = [0; 16 * batch],
  eights: [u8; 128 * batch] = [0; 128 * batch],
  starts: [u64; 8 * batch] = [0; 8 * batch],
}

// Joins a group's codes into fours, given the low and the high byte of each. They're kept as a low
// and a high half, so that nothing has to change lanes.
inline fn Batch.join(edit self, number: Int, low: [u8; 64], high: [u8; 64]) {
  var low_2 = [u16(0); 32], high_2 = [u16(0); 32], length_2 = [u16(0); 32]
  for k in 0..32 {
    first = u16(low[2 * k]) | (u16(high[2 * k]) << 8)
    second = u16(low[2 * k + 1]) | (u16(high[2 * k + 1]) << 8)
    low_2[k] = (first & 0xfff) | ((second & 0xfff) <<% Int(first >> 12))
    high_2[k] = ((second & 0xfff) >> 1) >> Int(15 - (first >> 12))
    length_2[k] = (first >> 12) + (second >> 12)
  }

  var low_4 = [u32(0); 16], high_4 = [u32(0); 16], length_4 = [u32(0); 16]
  for k in 0..16 {
    first = u32(low_2[2 * k]) | (u32(high_2[2 * k]) << 16)
    second = u32(low_2[2 * k + 1]) | (u32(high_2[2 * k + 1]) << 16)
    length = u32(length_2[2 * k]) & 31
    low_4[k] = first | (second <<% Int(length))
    high_4[k] = (second >> 1) >> Int(31 - length)
    length_4[k] = length + u32(length_2[2 * k + 1])
  }

  for k in 0..16 { @lengths[16 * number + k] = length_4[k] }
  for k in 0..8 {
    @firsts[8 * number + k] = u64(low_4[2 * k]) | (u64(high_4[2 * k]) << 32)
    @seconds[8 * number + k] = u64(low_4[2 * k + 1]) | (u64(high_4[2 * k + 1]) << 32)
  }
}

// An eight has at least 8 bits, so it only shares its first byte with the eight before it.
inline fn Batch.write(edit self, groups: Int, pen: Pen, edit out: [u8]) -> Pen {
  require 0 <= groups <= batch

  var ends = [u64(pen.count); 8], last_bits = [pen.word <<% (8 - pen.count); 8]
  for number in 0..groups {
    var low = [u64(0); 8], high = [u64(0); 8], lengths = [u64(0); 8], tails = [u64(0); 8]
    var halves = [u32(0); 16]
    for k in 0..16 { halves[k] = @lengths[16 * number + k] }
    for k in 0..8 {
      (first, second) = (@firsts[8 * number + k], @seconds[8 * number + k])
      (split, rest) = (u64(halves[2 * k]) & 63, u64(halves[2 * k + 1]) & 63)
      low[k] = first | (second <<% Int(split))
      high[k] = (second >> 1) >> Int(63 - split)
      lengths[k] = split + rest
      tails[k] = (((second <<% 4) | ((first <<% 4) >> Int(split))) <<% 4) >> Int(rest)
    }

    sums = add_earlier(add_earlier(add_earlier(lengths, 1), 2), 4)
    var before = [u64(0); 8], shared = [u64(0); 8]
    for k in 0..8 { before[k] = ends[7] }
    for k in 0..8 {
      shared[k] = if k == 0 { last_bits[7] } else { tails[k - 1] }
    }

    last_bits = tails
    for k in 0..8 {
      ends[k] = before[k] + sums[k]
      start = ends[k] - lengths[k]
      @starts[8 * number + k] = start >> 3
      high[k] = (high[k] <<% Int(start & 7)) | ((low[k] >> 56) >> Int(8 - (start & 7)))
      low[k] = (low[k] <<% Int(start & 7)) | (shared[k] >> Int(8 - (start & 7)))
    }

    for half in 0..2 {
      var four = [u64(0); 8]
      for k in 0..8 {
        four[k] = if k % 2 == 0 { low[4 * half + k / 2] } else { high[4 * half + k / 2] }
      }

      for k in 0..8 {
        @eights.store_le64(128 * number + 64 * half + 8 * k, four[k])
      }
    }
  }

  edit room = out[pen.at..pen.at + @eights.size]
  for number in 0..groups {
    for k in 8 * number..8 * number + 8 {
      start = Int(@starts[k])
      room[start..start + 16].copy_from(@eights[16 * k..16 * k + 16])
    }
  }

  count = Int(ends[7] & 7)
  Pen { at: pen.at + Int(ends[7] >> 3), word: last_bits[7] >> (8 - count), count }
}

inline fn add_earlier(numbers: [u64; 8], distance: Int) -> [u64; 8] {
  var earlier = [u64(0); 8], sums = [u64(0); 8]
  for k in 0..8 {
    earlier[k] = if k >= distance { numbers[k - distance] } else { 0 }
  }

  for k in 0..8 { sums[k] = numbers[k] + earlier[k] }
  sums
}

// Adler-32's two sums over some bytes, without the 1 that it starts from.
pub data Checksum { size: Int = 0, sum: Int = 0, sum_of_sums: Int = 0 }

const modulus = 65_521

// Returns the checksum of these bytes and then the next ones.
pub fn Checksum.then(self, next: Checksum) -> Checksum {
  Checksum {
    size: (@size + next.size) % modulus,
    sum: (@sum + next.sum) % modulus,
    sum_of_sums: (@sum_of_sums + @sum * next.size + next.sum_of_sums) % modulus,
  }
}

fn Checksum.adler(self) -> u32 {
  u32((((@sum_of_sums + @size) % modulus) << 16) + (@sum + 1) % modulus)
}

pub simd fn Checksum.of(bytes: [u8]) -> Checksum {
  simd512.enable()

  var checksum = Checksum {}, at: Size = 0
  while at + stretch <= bytes.size {
    checksum = checksum.then(checksum_of_stretch(bytes[at..at + stretch]))
    at += stretch
  }

  checksum.then(checksum_of_stretch(bytes[at..]))
}

// This many bytes can be summed in 32 bits.
const stretch = 2048
type Distance = i16 where 0 <= it <= stretch
const distances_from_end = List<Distance>.filled_by(stretch, at => i16(stretch - at))

inline fn checksum_of_stretch(bytes: [u8]) -> Checksum {
  require bytes.size <= stretch

  distances = distances_from_end[stretch - bytes.size..]
  var sum = i32(0), sum_of_sums = i32(0)
  for at in 0..bytes.size {
    sum += i32(bytes[at])
    sum_of_sums += i32(bytes[at]) * i32(distances[at])
  }

  Checksum { size: bytes.size, sum, sum_of_sums }
}
