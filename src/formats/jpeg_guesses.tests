import random
import cursor/bits
import ./jpeg
import ./jpeg_blocks { Huffman }
import ./made_up_jpeg { any_file, code_counts, expect_as_plain, put_block, symbols_of }

test "a file that's long enough for guesses is read as the plain reader does" (seed: Int) {
  var rng = random.new(seed)
  file = any_file(900, edit rng)
  expect jpeg.decode(file).width > 0
  expect_as_plain(file)
}

test "a damaged one is read or refused as the plain reader does" (seed: Int) {
  var rng = random.new(seed), file = any_file(900, edit rng)
  at = rng.below(file.size - 40)
  if rng.below(2) == 0 { file[at] = u8(rng.below(256)) } else { file.remove_range(at, at + 30) }
  expect_as_plain(file)
}

test "the lanes fall into step, and get nearly all of the blocks" {
  var rng = random.new(1), writer = bits.Writer.new(), first = 0
  for _ in 0..6000 { put_block(edit writer, 0, edit first, edit rng) }
  (dc, ac) = (Huffman(code_counts, symbols_of(0, true)), Huffman(code_counts, symbols_of(0, false)))
  var guesses = Guesses([(Codes { dc, ac }, 1)]), position = 0
  coded = writer.finish()
  spacing = (8 * coded.size - margin) / lanes
  guesses.make(coded, 0, spacing, 3000)

  var taken = 0, previous = i16(0)
  for lane in 0..lanes {
    while guesses.goes_past(lane, position) {
      if guesses.run_from(lane, position, 6000, 8 * coded.size) is some(run) {
        (taken, position) = (taken + run.last - run.first, run.end)
      } else {
        _ = jpeg_blocks.read_block(coded, edit position, dc, ac, edit previous)
      }
    }
  }

  expect 5950 < taken <= 6000
}
