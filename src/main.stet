// roomblend SHOT... --out FILE [--map FILE] [--prefer SHOT]
//   [--fit WxH] [--brighten N] [--quality Q]
//
// This checks the outputs, reads and studies the shots, saves their blend and prints its key. The
// work is in study.stet and fusion.stet.
import cli
import cores
import io
import system
import ./failure { Failure }
import ./finishing { Finish }
import ./options { Options }
import ./originals { Original }
import ./outputs { Outputs }
import ./plane { Side }
import ./saving { Report }
import ./shot_files { Given }
import ./source_map
import ./study { Study }

// Only `blend_into` writes files.
claim never uses files except [files.read, saving.blend_into]

fn run(options: Options) {
  // Neither is written until it's known not to be a shot, and every shot has been read.
  claim before saving.blend_into(_, to_map, to_picture, _) {
    shot_files.read_all returned _ and every shot in options.shots {
      io.is_same_file(to_picture, shot.path()) returned false
        and if to_map is some(wanted) { io.is_same_file(wanted.path, shot.path()) returned false }
    }
  }

  // Nor is either written until both are known not to be someone else's file.
  claim before saving.blend_into(_, to_map, to_picture, _) {
    originals.check_replaceable(to_picture) returned _
      and if to_map is some(wanted) { originals.check_replaceable(wanted.path) returned _ }
  }

  Outputs { picture, encoding, map } = outputs.checked(options)
  room = study_shots(options)
  finish = Finish { encoding, bounds: options.fit, brightness: options.brighten }
  (width, height) = finish.size_for(room.bracket.width, room.bracket.height)
  outputs.check_size(options.out.text(), encoding, width, height)

  names = room.bracket.given_as.map(position => options.shots[position].text())
  report = saving.blend_into(room, map, picture, finish) catch e {
    fail match e {
      saving.OneFile(_) => outputs.one_file()
      Original(kept) => outputs.not_replaced(kept)
      io.Error(why) => Failure(:not_written, "{why.unquoted()}")
    }
  }

  print_report(report, names, options.fit.map(_ => (width, height)))
}

fn study_shots(options: Options) -> Study {
  claim if succeeds { shot_files.read_all returned _ }

  preferred = options.prefer.map(file => shot_files.position_among(options.shots, file))
  Given { shots, maker } = shot_files.read_all(options.shots)
  room = study.of(shots, preferred: preferred)
  if room.is_mostly_changed and options.shots.size > 2 and maker is :someone_else {
    fail Failure(:bad_shot, "the shots don't match: over half of the room differs between them")
  }

  room
}

// The shots' names go from dark to bright.
fn print_report(report: Report, names: [Str], fitted: (Side, Side)?) {
  Console.print(source_map.key(report.totals, report.motion, names).join("\n"))
  if fitted is some((width, height)) { Console.print("size: {width}x{height}") }
  if report.levels is some(levels) { Console.print("level: {levels.before} to {levels.after}") }
}

fn main() -> u8 {
  cores.use_huge_pages()
  options = cli.read<Options>("roomblend") catch e { return cli.report(e) }
  run(options) catch e {
    return io.report(e.trouble.exit_code, "roomblend: {system.unquoted_line(e.message)}")
  }

  0
}
