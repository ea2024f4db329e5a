// Tells this command's files from anyone else's, and keeps an output from replacing theirs.
import io
import ./formats/jpeg_writer
import ./formats/png
import ./formats/ppm

// This much of a file has our note, in any format.
const opening_size = 4096

pub type Maker = this_command | someone_else

// Goes by the note that each format's writer leaves.
pub fn maker_of(file: [u8]) -> Maker {
  is_own = jpeg_writer.is_own(file) or png.is_own(file) or ppm.is_own(file)
  if is_own { :this_command } else { :someone_else }
}

// Returns as much of a file as `maker_of` needs. A JPEG's note has a checksum of all the rest.
fn read_enough(path: Path) -> List<u8> {
  var input = io.reader(path)
  _ = input.fill(opening_size)
  if input.buffered().starts_with(jpeg_writer.opening) { return io.read(path) }
  copy input.buffered()
}

// The file that's there has to be kept.
pub data Original { name: Text }

pub fn check_replaceable(path: Path) {
  claim if succeeds { may_replace(path) returned true }

  if not may_replace(path) { fail Original { name: path.display() } }
}

fn may_replace(path: Path) -> Bool {
  stat = io.stat(path) else return true
  if stat.kind is :folder { return false }

  // That takes in devices and pipes, which mustn't be read.
  if stat.size == 0 or stat.kind is not :file { return true }

  maker_of(read_enough(path)) is :this_command
}
