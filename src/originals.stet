// Keeps an output from replacing a JPEG that this command didn't write.
import file_details
import io
import ./formats/jpeg
import ./formats/jpeg_writer

// The file that's there has to be kept.
pub data Original { name: Text }

pub fn check_replaceable(path: Path) {
  claim if succeeds { may_replace(path) returned true }

  if not may_replace(path) { fail Original { name: path.display() } }
}

fn may_replace(path: Path) -> Bool {
  stat = io.stat(path) else return true
  if stat.kind is :folder { return not has_jpeg_name(path) }

  // That takes in devices and pipes, which mustn't be read.
  if stat.size == 0 or stat.kind is not :file { return true }

  var input = io.reader(path)
  _ = input.fill(jpeg_writer.opening.size)
  if input.buffered().starts_with(jpeg_writer.opening) { return jpeg_writer.is_own(io.read(path)) }
  not input.buffered().starts_with(jpeg.signature) and not has_jpeg_name(path)
}

fn has_jpeg_name(path: Path) -> Bool {
  is_link = file_details.metadata(path, follow: false)?.kind == :link
  jpeg_writer.is_name(path.display()) or (is_link and jpeg_writer.is_name(io.real_path(path)))
}
