// Saves the map and the picture as they're made. Each file is replaced whole or not at all.
import file_changes { Writer }
import io
import tasks
import ./formats/writing { Format, Sink }
import ./fusion
import ./motion { Motion }
import ./study { Study }

// The map and the picture turned out to be one file, which now has the map.
pub data OneFile {}

// Returns all of each shot's weight, and what moved.
//
// The map's save is inside the picture's and so ends first. A new picture always has its map.
pub fn blend_into(
  take room: Study,
  map: Path,
  map_format: Format,
  out: Path,
  out_format: Format,
) -> (List<Int>, Motion) {
  save(out, room, (take own, take out_file) => {
    made = save(map, (own, out_file), (take both, take map_file) => {
      (study, file) = take both
      fill_both(study, map_file, map_format, file, out_format)
    })

    // A link to a new file, or other capitals, can't be told from another file until it's there.
    if io.is_same_file(map, out) { fail OneFile {} }

    Made { totals, motion, picture } = take made
    match take picture {
      :written(file) => ((totals, motion), file)
      :failed(e) => fail e
    }
  })
}

// The map is saved even if the picture can't be.
data Made { totals: List<Int>, motion: Motion, picture: Attempt }
type Attempt = written(Output) | failed(io.Error)

fn fill_both(
  take room: Study,
  take map: Output,
  map_format: Format,
  take out: Output,
  out_format: Format,
) -> (Made, Output) {
  (width, height) = (room.bracket.width, room.bracket.height)
  (fused, drawn) = fusion.fuse(room, writing.start(map, map_format, width, height))
  var all = take fused.layers, empty = out
  (picture, synced) = while_syncing(drawn, () => {
    var file = Output.memory([])
    swap(edit file, edit empty)
    Attempt.written(
      fusion.write_picture(all.take(), writing.start(file, out_format, width, height))
    ) catch e {
      Attempt.failed(e)
    }
  })

  (Made { totals: fused.totals, motion: fused.motion, picture }, synced)
}

shared port Shelf = Shelved { exchange }

type Shelved { file: Output }

fn Shelved.exchange(edit self, take file: Output) -> Output {
  swap(edit file, edit @file)
  file
}

// Keeps the cores at work while the disk takes a file.
fn while_syncing(take file: Output, work: fn() -> Attempt) -> (Attempt, Output) {
  with Shelf = Shelved { file } {
    (answer, _) = tasks.all(
      () => {
        // The other task only starts when this one waits.
        _ = tasks.sleep(1us)
        work()
      },
      () => {
        var own = Shelf.exchange(:memory([]))
        if edit own is :file(writer) { writer.sync() }
        _ = Shelf.exchange(own)
      },
    )

    (answer, Shelf.exchange(:memory([])))
  }
}

type Output = file(Writer) | memory(List<u8>)

Output is Sink {
  fn write(edit self, bytes: [u8]) {
    match edit self {
      :file(writer) => writer.add(bytes)
      :memory(held) => held.extend(bytes)
    }
  }
}

// Saves all that `fill` writes, or nothing. It's given `source` to use up, so as to free its
// memory.
fn save<T: Owned, R: Owned, E>(
  path: Path,
  take source: T,
  fill: fn(take T, take Output) -> (R, Output) fails E,
) -> R {
  var waiting: T? = source, made: R? = none
  file_changes.save_by_writer(path, (edit writer) => {
    (answer, output) =
      fill(waiting.take() else panic("a file is filled once"), :file(writer.take()))
    made = answer
    if take output is :file(used) { writer = used }
  }) catch e {
    // A device, such as /dev/null behind a link, can only be saved to all at once.
    unused = waiting.take() else fail e
    (answer, output) = fill(unused, :memory([]))
    if output is :memory(held) { io.save(path, held) }

    made = answer
  }

  made.take() else panic("the file was filled")
}
