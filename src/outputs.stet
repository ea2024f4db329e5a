// Works out where and how the picture and the map are saved, and refuses what mustn't be.
import cli
import io
import ./failure { Failure }
import ./finishing { Encoding }
import ./formats/jpeg_tables { Quality }
import ./formats/jpeg_writer
import ./formats/writing
import ./options { Options }
import ./originals { Original }
import ./plane { Side }
import ./saving { Target }

const usual_quality = 90

pub data Outputs { picture: Path, encoding: Encoding, map: Target? }

pub fn checked(options: Options) -> Outputs {
  claim if succeeds {
    was_checked(result.picture, options.shots)
      and if result.map is some(map) { was_checked(map.path, options.shots) }
  }

  picture = options.out.path()
  encoding = encoding_for(options.out.text(), options.quality)
  check_output(picture, options.shots)

  file = options.map else return Outputs { picture, encoding, map: none }
  path = file.path()
  format = writing.format_for(file.text())
    else fail Failure(:bad_request, "{file.text()}: the map has to end in .png or .ppm")
  check_output(path, options.shots)
  check_separate(path, picture)
  Outputs { picture, encoding, map: Target { path, format } }
}

spec fn was_checked(path: Path, shots: [cli.File]) -> Bool {
  originals.check_replaceable(path) returned _
    and every shot in shots { io.is_same_file(path, shot.path()) returned false }
}

fn encoding_for(name: Str, quality: Quality?) -> Encoding {
  if jpeg_writer.is_name(name) { return :jpeg(quality else usual_quality) }

  format = writing.format_for(name)
    else fail Failure(:bad_request, "{name}: the picture has to end in .jpg, .jpeg, .png or .ppm")
  if quality is not none {
    fail Failure(:bad_request, "{name}: --quality is only for a JPEG")
  }

  :lossless(format)
}

// Refuses an output that would replace a shot or an original.
fn check_output(path: Path, shots: [cli.File]) {
  claim if succeeds { was_checked(path, shots) }

  for shot in shots {
    is_same = io.is_same_file(path, shot.path()) catch e { fail failure.unreadable(e) }
    if is_same {
      fail Failure(:bad_request, "{shot.text()}: a shot can't be an output too")
    }
  }

  originals.check_replaceable(path) catch e {
    fail match e {
      Original(kept) => not_replaced(kept)
      io.Error(why) => failure.unreadable(why)
    }
  }
}

fn check_separate(map: Path, picture: Path) {
  // Unlike `is_same_file`, `is_within` works before the files exist, if they're spelled alike.
  is_one_file = (io.is_same_file(map, picture) or io.is_within(map, picture)) catch e {
    fail failure.unreadable(e)
  }

  if is_one_file { fail one_file() }
}

// Refuses a picture that's too large for its format.
pub fn check_size(name: Str, encoding: Encoding, width: Side, height: Side) {
  if encoding is :jpeg(_) and max(width, height) > jpeg_writer.longest_side {
    longest = jpeg_writer.longest_side.with_commas()
    fail Failure(:bad_request, "{name}: {width}x{height} has a side over a JPEG's {longest} pixels")
  }
}

// These two can also come up while the files are saved.
pub fn one_file() -> Failure {
  Failure(:bad_request, "the picture and its map need separate files")
}

pub fn not_replaced(original: Original) -> Failure {
  why = "it's already there, and isn't a file that this command wrote"
  Failure(:bad_request, "{original.name}: {why}")
}
