// roomblend SHOT... --out FILE --map FILE
//
// This is the only module that touches files. The work is in fusion.stet.
import cli
import cores
import file_changes { Writer }
import io
import system
import ./formats/any_format
import ./formats/writing { Format, Sink }
import ./fusion
import ./shot { Shot }
import ./source_map
import ./study

// Blends aligned dark, medium and bright shots of a room, so that both the interior and the view
// through its windows are visible.
data Options {
  shots: List<cli.File>,  // two or more, in any order
  out: cli.File,          // where to write the picture, as .png or .ppm
  map: cli.File,          // where to write the map of which shot each part came from
} where shots.size >= 2, "give at least two shots"

Options is cli.Cli {
  shots as "SHOT", out as "-o --out FILE", map as "-m --map FILE"
}

table Trouble | exit_code: u8 {
  bad_shot    | 1
  bad_request | 2
  not_written | 3
}

type Failure { trouble: Trouble, message: Text }

fn failure(trouble: Trouble, take message: Text) -> Failure { Failure { trouble, message } }

fn run(options: Options) {
  (out, map) = (options.out.path(), options.map.path())
  out_format = check_output(out, options.out.text(), options.shots)
  map_format = check_output(map, options.map.text(), options.shots)

  // Unlike `is_same_file`, this works before the files exist.
  is_one_file = io.is_within(map, out) catch e { fail failure(:bad_request, "{e.unquoted()}") }
  if is_one_file {
    fail failure(:bad_request, "the picture and its map need separate files")
  }

  room = study.of(read_shots(options.shots))
  names = room.bracket.given_as.map(position => options.shots[position].text())
  (width, height) = (room.bracket.width, room.bracket.height)

  // The picture comes last, so that a new picture always has its map.
  fused = save(
    map,
    room,
    (take own, take file) => fusion.fuse(own, writing.start(file, map_format, width, height)),
  )
  key = source_map.key(fused.totals, fused.motion, names)
  save(out, take fused.layers, (take all, take file) => {
    ((), fusion.write_picture(all, writing.start(file, out_format, width, height)))
  })

  Console.print(key.join("\n"))
}

// Refuses an output that would replace a shot, and returns the format that its name asks for.
fn check_output(path: Path, name: Str, shots: [cli.File]) -> Format {
  for shot in shots {
    is_same = io.is_same_file(path, shot.path()) catch e {
      fail failure(:bad_request, "{e.unquoted()}")
    }

    if is_same {
      fail failure(:bad_request, "{shot.text()}: a shot can't be an output too")
    }
  }

  writing.format_for(name)
    else fail failure(:bad_request, "{name}: an output has to end in .png or .ppm")
}

fn read_shots(files: [cli.File]) -> List<Shot> {
  outcomes = any_format.finish_all(cores.map(files, start_reading), min(cores.count(), files.size))
  shots = List.filled_by(files.size, at => match outcomes[at] {
    :read(shot) => shot
    :failed(:unreadable(why)) => fail failure(:bad_request, why)
    :failed(problem) => fail failure(:bad_shot, "{files[at].text()}: {problem.message()}")
  })

  sizes = shots.map(shot => "{shot.width}x{shot.height}")
  if sizes.find_where(size => size != sizes[0]) is some(odd) {
    fail failure(
      :bad_shot,
      "{files[odd].text()} is {sizes[odd]}, but {files[0].text()} is {sizes[0]}",
    )
  }

  shots
}

fn start_reading(file: cli.File) -> any_format.Reading {
  bytes = io.read(file.path()) catch e { return :over(:failed(:unreadable("{e.unquoted()}"))) }
  any_format.start(bytes)
}

type Output = file(Writer) | memory(List<u8>)

Output is Sink {
  fn write(edit self, bytes: [u8]) {
    match edit self {
      :file(writer) => writer.add(bytes)
      :memory(held) => held.extend(bytes)
    }
  }
}

// Saves all that `fill` writes, or nothing. It's given `source` to use up, so as to free its
// memory.
fn save<T: Owned, R: Owned>(
  path: Path,
  take source: T,
  fill: fn(take T, take Output) -> (R, Output) fails io.Error,
) -> R {
  var waiting: T? = source, made: R? = none
  file_changes.save_by_writer(path, (edit writer) => {
    (answer, output) =
      fill(waiting.take() else panic("a file is filled once"), :file(writer.take()))
    made = answer
    if take output is :file(used) { writer = used }
  }) catch e {
    // A device, such as /dev/null behind a link, can only be saved to all at once.
    unused = waiting.take() else fail failure(:not_written, "{e.unquoted()}")
    (answer, output) = fill(unused, :memory([])) catch _ { panic("memory takes any bytes") }
    if output is :memory(held) {
      io.save(path, held) catch again { fail failure(:not_written, "{again.unquoted()}") }
    }

    made = answer
  }

  made.take() else panic("the file was filled")
}

fn main() -> u8 {
  cores.use_huge_pages()
  options = cli.read<Options>("roomblend") catch e { return cli.report(e) }
  run(options) catch e {
    return io.report(e.trouble.exit_code, "roomblend: {system.unquoted_line(e.message)}")
  }

  0
}
