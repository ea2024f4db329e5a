// Keeps an output from replacing a file that this command didn't write.
import io
import ./formats/any_format
import ./formats/jpeg_writer

// This much of a file has our note, in any format.
const opening_size = 4096

// The file that's there has to be kept.
pub data Original { name: Text }

pub fn check_replaceable(path: Path) {
  claim if succeeds { may_replace(path) returned true }

  if not may_replace(path) { fail Original { name: path.display() } }
}

fn may_replace(path: Path) -> Bool {
  stat = io.stat(path) else return true
  if stat.kind is :folder { return false }

  // That takes in devices and pipes, which mustn't be read.
  if stat.size == 0 or stat.kind is not :file { return true }

  var input = io.reader(path)
  _ = input.fill(opening_size)
  if input.buffered().starts_with(jpeg_writer.opening) { return jpeg_writer.is_own(io.read(path)) }
  any_format.is_own(input.buffered())
}
