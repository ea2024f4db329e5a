// Reads the shots that the command line names, and refuses those that can't be blended together.
import cli
import cores
import io
import ./failure { Failure }
import ./formats/any_format { Reading }
import ./originals { Maker }
import ./shot { Shot }

// The shots are of one size, in the order that they were given, and all have the same maker.
pub data Given { shots: List<Shot>, maker: Maker }

pub fn read_all(files: [cli.File]) -> Given {
  var readings = List<Reading>(), makers = List<Maker>()
  for start in take cores.map(files, start_reading) {
    match take start {
      :started(reading, maker) => {
        readings.push(reading)
        makers.push(maker)
      }
      :unreadable(why) => {
        // The first file that has anything wrong is the one to name, and that may be an earlier
        // one.
        _ = finish_reading(readings, files)
        fail failure.unreadable(why)
      }
    }
  }

  shots = finish_reading(readings, files)
  check_one_maker(makers, files)
  check_one_size(shots, files)
  Given { shots, maker: makers[0] }
}

type Start = started(Reading, Maker) | unreadable(io.Error)

fn start_reading(file: cli.File) -> Start {
  bytes = read_enough(file.path()) catch e { return :unreadable(e) }
  :started(any_format.start(bytes), originals.maker_of(bytes))
}

// Returns a shot's file, or just its start if that's enough to refuse it.
fn read_enough(path: Path) -> List<u8> {
  var input = io.reader(path), wanted = 4096
  while input.fill(wanted) >= wanted {
    match any_format.look_at(input.buffered()) {
      :incomplete => wanted *= 2
      :readable => break
      :refused(_) => return copy input.buffered()
    }
  }

  // A pipe can't be read again from its start.
  if input.size() is none { input.read_all() } else { io.read(path) }
}

fn finish_reading(take readings: List<Reading>, files: [cli.File]) -> List<Shot> {
  outcomes = any_format.finish_all(readings, min(cores.count(), files.size))
  List.filled_by(outcomes.size, at => match outcomes[at] {
    :read(shot) => shot
    :failed(problem) => fail Failure(:bad_shot, "{files[at].text()}: {problem.message()}")
  })
}

// A blend isn't an exposure, so beside real ones it would seem to have moved everywhere.
fn check_one_maker(makers: [Maker], files: [cli.File]) {
  if makers.find(:this_command) is some(own) and makers.has(:someone_else) {
    why = "this command wrote it, so it can't be blended with a camera's shots"
    fail Failure(:bad_shot, "{files[own].text()}: {why}")
  }
}

fn check_one_size(shots: [Shot], files: [cli.File]) {
  sizes = shots.map(shot => "{shot.width}x{shot.height}")
  if sizes.find_where(size => size != sizes[0]) is some(odd) {
    why = "{files[odd].text()} is {sizes[odd]}, but {files[0].text()} is {sizes[0]}"
    fail Failure(:bad_shot, why)
  }
}

// Returns the position of the preferred file among the shots, however its path is spelled.
pub fn position_among(shots: [cli.File], preferred: cli.File) -> Size {
  for position, shot in shots {
    is_same = io.is_same_file(preferred.path(), shot.path()) catch e { fail failure.unreadable(e) }
    if is_same { return position }
  }

  fail Failure(:bad_request, "{preferred.text()}: --prefer needs one of this run's shots")
}
