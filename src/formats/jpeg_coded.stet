// The coded data after a scan's header, without its markers or the zero that follows each 0xff.
//
// It's kept in pieces, which are freed as they're decoded. If they're the size of a shot's strips,
// those get their memory.
import cursor
import ./reading { Problem }

// `ends` has the end of each interval between restart markers. The `window` has the bytes from
// `skipped` on, and then come the pieces, from the last to the first.
pub type Coded {
  pub readonly ends: List<Size>,
  pub readonly size: Size,
  skipped: Size = 0,
  window: List<u8> = [],
  pieces: List<List<u8>>,
}

pub fn Coded.read(edit input: cursor.Cursor, piece_size: Size) -> Coded {
  require piece_size >= 1

  var ends = List<Size>(), pieces = List<List<u8>>(), size = 0
  loop {
    var piece = List<u8>()
    piece.reserve_exact(piece_size)
    while piece.size < piece_size {
      ahead = input.rest.first_items(piece_size - piece.size)
      piece.extend(input.bytes(ahead.find_or_end(0xff)))
      if piece.size == piece_size { break }

      marker = input.rest.get(1) else fail Problem.truncated
      match marker {
        0 => piece.push(0xff)
        0xff => {}  // Any number of these may come before a marker.
        0xd0..=0xd7 if marker - 0xd0 == ends.size % 8 => ends.push(size + piece.size)
        0xd0..=0xd7 => fail Problem.damaged("a restart marker is out of order")
        else => break
      }

      _ = input.bytes(if marker == 0xff { 1 } else { 2 })
    }

    size += piece.size
    is_last = piece.size < piece_size
    pieces.push(piece)
    if is_last { break }
  }

  ends.push(size)
  pieces.reverse()
  Coded { ends, size, pieces }
}

// Moves the window so that it has `count` bytes from `start` on, or all that there are. No earlier
// ones can be read after that.
pub fn Coded.reach(edit self, start: Size, count: Size) {
  if start + count <= @skipped + @window.size or @pieces.is_empty() { return }

  passed = min(start - @skipped, @window.size)
  @window.remove_range(0, passed)
  @skipped += passed
  while @skipped + @window.size < start + count { @window.extend(@pieces.pop() else return) }
}

// Passes the rest of an interval, from the bit after its last tile up to the byte `end`. Some
// cameras pad it with bytes of zeros or of ones.
pub fn Coded.skip_padding(edit self, position: Size, end: Size) {
  start = position.ceil_div(8)
  @reach(start, end - start)
  if @from(start)[..end - start].any(byte => byte is not 0 | 0xff) { fail reading.left_over() }
}

// Returns the window's bytes from `start` on.
pub inline fn Coded.from(self, start: Size) -> [u8] { @window[start - @skipped..] }

test "the bytes are the same in pieces of any size" (bytes: List<u8>, size: u8, step: u8) {
  file = bytes.replace([0xff], [0xff, 0]) + [0xff, 0xff, 0xd0, 7, 0xff, 0xd9]
  var input = cursor.new(file)
  var coded = Coded.read(edit input, Int(size % 9) + 1)
  expect coded.ends == [bytes.size, bytes.size + 1] and input.rest == [0xff, 0xd9]

  expected = bytes + [7]
  for start in 0..expected.size by Int(step % 9) + 1 {
    coded.reach(start, 4)
    expect coded.from(start).first_items(4) == expected[start..].first_items(4)
  }
}
