import gzip
import random

// A stretch of bytes that are each below 2 to this power, so 0 makes a run.
data Stretch { size: Int where 0 <= it <= 700, bits: Int where 0 <= it <= 8 }

// The library's reader also checks the checksum.
fn expect_read_back(parts: [List<u8>]) {
  var stream = opening.list(), checksum = Checksum {}, scratch = List<u8>()
  for part in parts {
    add_part(edit stream, part, edit scratch)
    checksum = checksum.then(Checksum.of(part))
  }

  expect gzip.decompress(stream + closing(checksum), 1 << 30, :zlib) == parts.flatten()
}

test "any parts make a stream that zlib reads" (parts: List<List<Stretch>>, seed: Int) {
  var rng = random.new(seed)
  expect_read_back(parts.first_items(4).map(part => part.flat_map(each_one => {
    List.filled_by(each_one.size, _ => u8(rng.below(1 << each_one.bits)))
  })))
}

test "runs of each size are read back" {
  expect_read_back([List.filled(each(0..12) * group + each(0, 1, 63), u8(each(0, 255)))])
}

test "bytes that the sample misses take the longest codes" {
  var rng = random.new(1)
  expect_read_back([
    List.filled_by(60_000, at => if at % 97 == 0 { 0 } else { u8(rng.below(256)) }),
  ])
}
