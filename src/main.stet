// roomblend SHOT... --out FILE
//
// This is the only module that touches files. The work is in fusion.stet.
import cli
import cores
import io
import system
import ./bracket { Bracket }
import ./formats/any_format { OutputFormat }
import ./fusion
import ./picture { Picture }

// Blends aligned dark, medium and bright shots of a room, so that both the interior and the view
// through its windows are visible.
data Options {
  shots: List<cli.File>,  // two or more, in any order
  out: cli.File,          // where to write the picture, as .png or .ppm
} where shots.size >= 2, "give at least two shots"

Options is cli.Cli { shots as "SHOT", out as "-o --out FILE" }

table Trouble | exit_code: u8 {
  bad_shot    | 1
  bad_request | 2
  not_written | 3
}

type Failure { trouble: Trouble, message: Text }

fn failure(trouble: Trouble, take message: Text) -> Failure { Failure { trouble, message } }

fn run(options: Options) {
  format = check_output(options.out.path(), options.out.text(), options.shots)
  save(
    options.out.path(),
    any_format.encode(fusion.fuse(read_bracket(options.shots)).picture, format),
  )
}

// Refuses an output that would replace a shot, and returns the format that its name asks for.
fn check_output(path: Path, name: Str, shots: [cli.File]) -> OutputFormat {
  for shot in shots {
    is_same = io.is_same_file(path, shot.path()) catch e {
      fail failure(:bad_request, "{e.unquoted()}")
    }

    if is_same {
      fail failure(:bad_request, "{shot.text()}: a shot can't be an output too")
    }
  }

  any_format.output_format(name)
    else fail failure(:bad_request, "{name}: an output has to end in .png or .ppm")
}

fn read_bracket(files: [cli.File]) -> Bracket {
  shots = cores.map(files, file => read_shot(file))
  sizes = shots.map(shot => "{shot.width}x{shot.height}")
  if sizes.find_where(size => size != sizes[0]) is some(odd) {
    fail failure(
      :bad_shot,
      "{files[odd].text()} is {sizes[odd]}, but {files[0].text()} is {sizes[0]}",
    )
  }

  bracket.of(shots)
}

fn read_shot(file: cli.File) -> Picture {
  bytes = io.read(file.path()) catch e { fail failure(:bad_request, "{e.unquoted()}") }
  any_format.decode(bytes) catch problem {
    fail failure(:bad_shot, "{file.text()}: {problem.message()}")
  }
}

fn save(path: Path, bytes: [u8]) {
  io.save(path, bytes) catch e { fail failure(:not_written, "{e.unquoted()}") }
}

fn main() -> u8 {
  options = cli.read<Options>("roomblend") catch e { return cli.report(e) }
  run(options) catch e {
    return io.report(e.trouble.exit_code, "roomblend: {system.unquoted_line(e.message)}")
  }

  0
}
