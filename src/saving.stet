// Saves the map and the picture as they're made. Each file is replaced whole or not at all, since
// it's filled under a hidden name. With a map, the order is:
//
// 1. The blend fills the map.
// 2. The picture is filled while the map is synced.
// 3. The map's name is checked for an original, and the map is put in place.
// 4. The run stops if the two names lead to one file, or if the picture couldn't be filled.
// 5. The picture is synced, its name is checked, and it's put in place.
//
// So a new picture always has its map, if one was asked for.
import file_changes { Writer }
import io
import tasks
import ./brightening { Levels }
import ./finishing { Finish }
import ./formats/writing { Format, Sink }
import ./fusion { Fusion }
import ./motion { Motion }
import ./originals
import ./study { Study }

// The map and the picture turned out to be one file, which now has the map.
pub data OneFile {}

pub data Target { path: Path, format: Format }

// `totals` has all of each shot's weight.
pub data Report { totals: List<Int>, motion: Motion, levels: Levels? }

pub fn blend_into(take room: Study, map: Target?, out: Path, finish: Finish) -> Report {
  // Step 5 follows this closure.
  save(out, room, (take own, take picture) => {
    target = map else return fill_picture(fusion.fuse<Output>(own, none).0, picture, finish)
    attempt = save_map_and_fill_picture(own, target, picture, finish)

    // A link to a new file, or other capitals, can't be told from another file until it's there.
    if io.is_same_file(target.path, out) { fail OneFile {} }

    match take attempt {
      :filled(report, file) => (report, file)
      :failed(e) => fail e
    }
  })
}

// How filling the picture went. A failure is held back as a value, so that the map is still saved.
type Attempt = filled(Report, Output) | failed(io.Error)

// Takes steps 1 to 3.
fn save_map_and_fill_picture(
  take room: Study,
  target: Target,
  take picture: Output,
  finish: Finish,
) -> Attempt {
  save(target.path, (room, picture), (take both, take map) => {
    (own, empty) = take both
    (fused, drawn) = fill_map(own, map, target.format)
    fill_picture_and_sync_map(fused, empty, drawn, finish)
  })
}

fn fill_map(take room: Study, take map: Output, format: Format) -> (Fusion, Output) {
  file = writing.start(map, format, room.bracket.width, room.bracket.height)
  (fused, drawn) = fusion.fuse(room, file)
  (fused, take drawn else panic("a map was asked for"))
}

fn fill_picture(take fused: Fusion, take picture: Output, finish: Finish) -> (Report, Output) {
  Fusion { blended, totals, motion } = take fused
  (file, levels) = finish.write(blended, picture)
  (Report { totals, motion, levels }, file)
}

// Keeps the cores at work while the disk takes the map, which it returns.
fn fill_picture_and_sync_map(
  take fused: Fusion,
  take picture: Output,
  take map: Output,
  finish: Finish,
) -> (Attempt, Output) {
  var unused: (Fusion, Output)? = (fused, picture)
  with Shelf = Shelved { file: map } {
    (attempt, _) = tasks.all(
      () => {
        // The other task only starts when this one waits.
        _ = tasks.sleep(1us)
        (blend, empty) = unused.take() else panic("the picture is filled once")
        (report, file) = fill_picture(blend, empty, finish) catch e { return Attempt.failed(e) }
        Attempt.filled(report, file)
      },
      () => {
        var own = Shelf.take_off()
        if edit own is :file(writer) { writer.sync() }
        Shelf.put_back(own)
      },
    )

    (attempt, Shelf.take_off())
  }
}

// Lends a file to a second task, which can't edit what its closure captures. The file can't be
// synced where it lies, because a shared port's methods can't wait.
shared port Shelf = Shelved { take_off, put_back }

type Shelved { file: Output? }

fn Shelved.take_off(edit self) -> Output { @file.take() else panic("the file was put back") }
fn Shelved.put_back(edit self, take file: Output) { @file = file }

type Output = file(Writer) | memory(List<u8>)

Output is Sink {
  fn write(edit self, bytes: [u8]) {
    match edit self {
      :file(writer) => writer.add(bytes)
      :memory(held) => held.extend(bytes)
    }
  }
}

// Has `fill` write a file, and then syncs it, checks its name for an original and puts it in place.
// `fill` is given `source` to use up, so as to free its memory.
fn save<T: Owned, R: Owned, E>(
  path: Path,
  take source: T,
  fill: fn(take T, take Output) -> (R, Output) fails E,
) -> R {
  var unused: T? = source, made: R? = none
  file_changes.save_by_writer(path, (edit writer) => {
    (answer, output) = fill(unused.take() else panic("a file is filled once"), :file(writer.take()))
    made = answer
    if take output is :file(used) { writer = used }

    // An original may have arrived since the run began. Syncing first leaves little time for one to
    // arrive after this last look.
    writer.sync()
    originals.check_replaceable(path)
  }) catch e {
    // Once the filling has begun, a failure is final. Any that comes before it gets a second try.
    return save_from_memory(path, unused.take() else fail e, fill)
  }

  made.take() else panic("the file was filled")
}

// This is for a path that couldn't be opened to be filled, whatever the reason. A device, such as
// /dev/null behind a link, can be saved to this way. A missing folder fails again, but only after
// `fill` has run, and so a picture that can't be saved still gets its map saved.
fn save_from_memory<T: Owned, R: Owned, E>(
  path: Path,
  take source: T,
  fill: fn(take T, take Output) -> (R, Output) fails E,
) -> R {
  (answer, output) = fill(source, :memory([]))
  originals.check_replaceable(path)
  if output is :memory(held) { io.save(path, held) }
  answer
}
