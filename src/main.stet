// roomblend SHOT... --out FILE [--map FILE] [--prefer SHOT]
//   [--fit WxH] [--brighten N] [--quality Q]
//
// Only this, shot_files.stet, originals.stet and saving.stet touch files.
// The work is in study.stet and fusion.stet.
import cli
import cores
import io
import system
import ./brightening { Brightness }
import ./failure { Failure }
import ./finishing { Encoding, Finish }
import ./fitting { Bounds }
import ./formats/jpeg_tables { Quality }
import ./formats/jpeg_writer
import ./formats/writing
import ./originals { Original }
import ./saving { Target }
import ./shot_files { Given }
import ./source_map
import ./study

// Blends aligned dark, medium and bright shots of a room, so that both the interior and the view
// through its windows are visible.
data Options {
  shots: List<cli.File>,  // two or more, in any order
  out: cli.File,          // where to write the picture, as .jpg, .png or .ppm
  map: cli.File?,         // where to write the map of which shot each part came from
  prefer: cli.File?,      // the shot that's the first choice wherever something moved
  fit: Bounds?,           // shrink the picture until it fits this box
  brighten: Brightness?,  // bring a dim picture up toward this level
  quality: Quality?,      // a JPEG's quality, which is otherwise 90
} where shots.size >= 2, "give at least two shots"

Options is cli.Cli {
  shots as "SHOT",
  out as "-o --out FILE",
  map as "-m --map FILE",
  prefer as "--prefer SHOT",
  fit as "--fit WxH",
  brighten as "--brighten N",
  quality as "--quality Q"
}

const usual_quality = 90

fn one_file() -> Failure {
  Failure(:bad_request, "the picture and its map need separate files")
}

fn not_replaced(original: Original) -> Failure {
  Failure(
    :bad_request,
    "{original.name}: it's already there, and isn't a file that this command wrote",
  )
}

// Only `blend_into` writes files.
claim never uses files except [files.read, saving.blend_into]

fn run(options: Options) {
  // Neither is written until it's known not to be a shot, and every shot has been read.
  claim before saving.blend_into(_, to_map, to_picture, _) {
    shot_files.read_all returned _ and every shot in options.shots {
      io.is_same_file(to_picture, shot.path()) returned false
        and if to_map is some(wanted) { io.is_same_file(wanted.path, shot.path()) returned false }
    }
  }

  // Nor is either written until both are known not to be someone else's file.
  claim before saving.blend_into(_, to_map, to_picture, _) {
    originals.check_replaceable(to_picture) returned _
      and if to_map is some(wanted) { originals.check_replaceable(wanted.path) returned _ }
  }

  out = options.out.path()
  encoding = encoding_for(options.out.text(), options.quality)
  check_output(out, options.shots)

  var map: Target? = none
  if options.map is some(file) {
    path = file.path()
    format = writing.format_for(file.text())
      else fail Failure(:bad_request, "{file.text()}: the map has to end in .png or .ppm")
    check_output(path, options.shots)
    check_separate(path, out)
    map = Target { path, format }
  }

  preferred = options.prefer.map(file => shot_files.position_among(options.shots, file))
  Given { shots, maker } = shot_files.read_all(options.shots)
  room = study.of(shots, preferred: preferred)
  if room.is_mostly_changed and options.shots.size > 2 and maker is :someone_else {
    fail Failure(:bad_shot, "the shots don't match: over half of the room differs between them")
  }

  finish = Finish { encoding, bounds: options.fit, brightness: options.brighten }
  (width, height) = finish.size_for(room.bracket.width, room.bracket.height)
  if encoding is :jpeg(_) and max(width, height) > jpeg_writer.longest_side {
    why =
      "{width}x{height} has a side over a JPEG's {jpeg_writer.longest_side.with_commas()} pixels"
    fail Failure(:bad_request, "{options.out.text()}: {why}")
  }

  names = room.bracket.given_as.map(position => options.shots[position].text())
  report = saving.blend_into(room, map, out, finish) catch e {
    fail match e {
      saving.OneFile(_) => one_file()
      Original(kept) => not_replaced(kept)
      io.Error(why) => Failure(:not_written, "{why.unquoted()}")
    }
  }

  Console.print(source_map.key(report.totals, report.motion, names).join("\n"))
  if options.fit is not none { Console.print("size: {width}x{height}") }
  if report.levels is some(levels) { Console.print("level: {levels.before} to {levels.after}") }
}

fn encoding_for(name: Str, quality: Quality?) -> Encoding {
  if jpeg_writer.is_name(name) { return :jpeg(quality else usual_quality) }

  format = writing.format_for(name)
    else fail Failure(:bad_request, "{name}: the picture has to end in .jpg, .jpeg, .png or .ppm")
  if quality is not none {
    fail Failure(:bad_request, "{name}: --quality is only for a JPEG")
  }

  :lossless(format)
}

fn check_separate(map: Path, out: Path) {
  // Unlike `is_same_file`, `is_within` works before the files exist, if they're spelled alike.
  is_one_file = (io.is_same_file(map, out) or io.is_within(map, out)) catch e {
    fail failure.unreadable(e)
  }

  if is_one_file { fail one_file() }
}

// Refuses an output that would replace a shot or an original.
fn check_output(path: Path, shots: [cli.File]) {
  claim if succeeds {
    originals.check_replaceable(path) returned _
      and every shot in shots { io.is_same_file(path, shot.path()) returned false }
  }

  for shot in shots {
    is_same = io.is_same_file(path, shot.path()) catch e { fail failure.unreadable(e) }

    if is_same {
      fail Failure(:bad_request, "{shot.text()}: a shot can't be an output too")
    }
  }

  originals.check_replaceable(path) catch e {
    fail match e {
      Original(kept) => not_replaced(kept)
      io.Error(why) => failure.unreadable(why)
    }
  }
}

fn main() -> u8 {
  cores.use_huge_pages()
  options = cli.read<Options>("roomblend") catch e { return cli.report(e) }
  run(options) catch e {
    return io.report(e.trouble.exit_code, "roomblend: {system.unquoted_line(e.message)}")
  }

  0
}
