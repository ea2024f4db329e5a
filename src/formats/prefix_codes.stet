// Makes Huffman codes, as deflate uses them.

pub const longest = 12

// A code's bits, with the first one lowest, plus its length times 4,096.
pub type Code = u16 where it < (longest + 1) << longest

pub inline fn length_of(code: Code) -> u16 { code >> longest }
pub inline fn bits_of(code: Code) -> u16 { code & ((1 << longest) - 1) }

// Returns a code for each symbol, given how often each is expected. One with a count of 0 has none.
pub fn for_counts(counts: [Int]) -> List<Code> {
  require 2 <= counts.count(count => count > 0) <= 1 << (longest - 1)

  // The rarest symbols are made likelier until their codes are short enough.
  var least = max(counts.sum() >> longest, 1)
  loop {
    lengths = best_lengths(counts.map(count => if count > 0 { max(count, least) } else { 0 }))
    if lengths.all(length => length <= longest) { return with_lengths(lengths) }
    least += least.ceil_div(2)
  }
}

fn best_lengths(counts: [Int]) -> List<Int> {
  var symbols = List.filled_by(counts.size, symbol => symbol).filter(symbol => counts[symbol] > 0)
  symbols.sort_by_int(symbol => counts[symbol])

  // The leaves are in order of weight, and so are the branches that are added after them.
  var weights = symbols.map(symbol => counts[symbol])
  var parents = List.filled(2 * symbols.size - 1, 0)
  var leaf = 0, branch = symbols.size
  for parent in symbols.size..parents.size {
    var weight = 0
    for _ in 0..2 {
      is_leaf = leaf < symbols.size and (branch == parent or weights[leaf] <= weights[branch])
      lightest = if is_leaf { leaf } else { branch }
      if is_leaf { leaf += 1 } else { branch += 1 }
      parents[lightest] = parent
      weight += weights[lightest]
    }

    weights.push(weight)
  }

  var depths = List.filled(parents.size, 0), lengths = List.filled(counts.size, 0)
  for node in reverse 0..parents.size - 1 { depths[node] = depths[parents[node]] + 1 }
  for node, symbol in symbols { lengths[symbol] = depths[node] }
  lengths
}

// Codes are numbered in order of length, and then of symbol.
pub fn with_lengths(lengths: [Int]) -> List<Code> {
  var codes = List<Code>.filled(lengths.size, 0), next = 0
  for length in 1..=longest {
    for symbol, wanted in lengths {
      if wanted != length { continue }
      codes[symbol] = u16(length << longest) + u16(next << (16 - length)).reverse_bits()
      next += 1
    }

    next *= 2
  }

  codes
}
