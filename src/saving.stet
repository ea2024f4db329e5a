// Saves the map and the picture as they're made. Each file is replaced whole or not at all.
import file_changes { Writer }
import io
import tasks
import ./brightening { Levels }
import ./finishing { Finish }
import ./formats/writing { Format, Sink }
import ./fusion { Fusion }
import ./motion { Motion }
import ./originals
import ./study { Study }

// The map and the picture turned out to be one file, which now has the map.
pub data OneFile {}

pub data Target { path: Path, format: Format }

// `totals` has all of each shot's weight.
pub data Report { totals: List<Int>, motion: Motion, levels: Levels? }

// The map's save is inside the picture's and so ends first. A new picture always has its map, if
// one was asked for.
pub fn blend_into(take room: Study, map: Target?, out: Path, finish: Finish) -> Report {
  save(out, room, (take own, take out_file) => {
    wanted = map else return fill_picture(fusion.fuse<Output>(own, none).0, out_file, finish)
    made = save(wanted.path, (own, out_file), (take both, take map_file) => {
      (study, file) = take both
      fill_both(study, map_file, wanted.format, file, finish)
    })

    // A link to a new file, or other capitals, can't be told from another file until it's there.
    if io.is_same_file(wanted.path, out) { fail OneFile {} }

    match take made {
      :written(report, file) => (report, file)
      :failed(e) => fail e
    }
  })
}

// The map is saved even if the picture can't be.
type Attempt = written(Report, Output) | failed(io.Error)

fn fill_both(
  take room: Study,
  take map: Output,
  map_format: Format,
  take out: Output,
  finish: Finish,
) -> (Attempt, Output) {
  (width, height) = (room.bracket.width, room.bracket.height)
  (fused, drawn) = fusion.fuse(room, writing.start(map, map_format, width, height))
  var waiting: (Fusion, Output)? = (fused, out)
  while_syncing(take drawn else panic("a map was asked for"), () => {
    (blend, empty) = waiting.take() else panic("the picture is written once")
    (report, file) = fill_picture(blend, empty, finish) catch e { return Attempt.failed(e) }
    Attempt.written(report, file)
  })
}

fn fill_picture(take fused: Fusion, take out: Output, finish: Finish) -> (Report, Output) {
  Fusion { blended, totals, motion } = take fused
  (file, levels) = finish.write(blended, out)
  (Report { totals, motion, levels }, file)
}

shared port Shelf = Shelved { exchange }

type Shelved { file: Output }

fn Shelved.exchange(edit self, take file: Output) -> Output {
  swap(edit file, edit @file)
  file
}

// Keeps the cores at work while the disk takes a file.
fn while_syncing(take file: Output, work: fn() -> Attempt) -> (Attempt, Output) {
  with Shelf = Shelved { file } {
    (answer, _) = tasks.all(
      () => {
        // The other task only starts when this one waits.
        _ = tasks.sleep(1us)
        work()
      },
      () => {
        var own = Shelf.exchange(:memory([]))
        if edit own is :file(writer) { writer.sync() }
        _ = Shelf.exchange(own)
      },
    )

    (answer, Shelf.exchange(:memory([])))
  }
}

type Output = file(Writer) | memory(List<u8>)

Output is Sink {
  fn write(edit self, bytes: [u8]) {
    match edit self {
      :file(writer) => writer.add(bytes)
      :memory(held) => held.extend(bytes)
    }
  }
}

// Saves all that `fill` writes, or nothing. It's given `source` to use up, so as to free its
// memory.
fn save<T: Owned, R: Owned, E>(
  path: Path,
  take source: T,
  fill: fn(take T, take Output) -> (R, Output) fails E,
) -> R {
  var waiting: T? = source, made: R? = none
  file_changes.save_by_writer(path, (edit writer) => {
    (answer, output) =
      fill(waiting.take() else panic("a file is filled once"), :file(writer.take()))
    made = answer
    if take output is :file(used) { writer = used }

    // An original may have arrived since the run began. Syncing first leaves little time for one to
    // arrive after this last look.
    writer.sync()
    originals.check_replaceable(path)
  }) catch e {
    // A device, such as /dev/null behind a link, can only be saved to all at once.
    unused = waiting.take() else fail e
    (answer, output) = fill(unused, :memory([]))
    originals.check_replaceable(path)
    if output is :memory(held) { io.save(path, held) }

    made = answer
  }

  made.take() else panic("the file was filled")
}
