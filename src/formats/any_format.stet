// Reads a picture in the format that its contents show.
import cursor
import parallel
import /src/picture { Picture }
import /src/plane { Side }
import /src/shot { Shot }
import ./jpeg
import ./png
import ./ppm
import ./reading { Problem }

pub type Outcome = read(Shot) | failed(Problem)
pub type Reading = over(Outcome) | under_way(jpeg.Decoder)

// What the start of a file shows. A file with a damaged header is left for its decoder to refuse.
pub type Opening = incomplete | readable | refused(Problem)

pub fn look_at(opening: [u8]) -> Opening {
  (width, height) = stated_size(opening) catch e {
    return if e is cursor.Error(_) | Problem(:truncated) { :incomplete } else { :readable }
  }

  if i128(width) * i128(height) <= reading.most_pixels { return :readable }
  :refused(:too_large(width, height))
}

fn stated_size(opening: [u8]) -> (Int, Int) {
  if opening.starts_with(jpeg.signature) { return jpeg.stated_size(opening) }
  if opening.starts_with(png.signature) { return png.stated_size(opening) }
  if opening.starts_with(ppm.signature) { return ppm.stated_size(opening) }
  fail Problem.unknown_format
}

pub fn start(file: [u8]) -> Reading {
  if look_at(file) is :refused(problem) { return :over(:failed(problem)) }
  if file.starts_with(jpeg.signature) { return :under_way(jpeg.Decoder(file)) }
  :over(:read(Shot.of(decode_whole(file) catch problem { return :over(:failed(problem)) })))
}

fn decode_whole(file: [u8]) -> Picture {
  if file.starts_with(png.signature) { return png.decode(file) }
  if file.starts_with(ppm.signature) { return ppm.decode(file) }
  fail Problem.unknown_format
}

// `outcomes` are in the order of the files, and each waiting decoder has its file's position.
data Agenda { waiting: List<(Size, jpeg.Decoder)> = [], outcomes: List<Outcome?> }

// The files take turns, longest first, so that five of them can keep four cores busy to the end.
pub fn finish_all(take readings: List<Reading>, at_once: Side) -> List<Outcome> {
  is_crowded = readings.size > at_once
  var agenda = Agenda { outcomes: List.filled(readings.size, none) }
  for position, reading in take readings { agenda.add((position, reading)) }
  finished = parallel.work_through(
    agenda,
    at_once: at_once,
    next: Agenda.take_longest,
    run: (take job) => (job.0, take_turn(take job.1, is_crowded)),
    finish: Agenda.add,
  )

  finished.outcomes.filter_map(outcome => outcome)
}

fn Agenda.add(edit self, take entry: (Size, Reading)) {
  (position, reading) = take entry
  match take reading {
    :over(outcome) => @outcomes[position] = outcome
    :under_way(decoder) => @waiting.push((position, decoder))
  }
}

fn Agenda.take_longest(edit self) -> (Size, jpeg.Decoder)? {
  @waiting.sort_by(job => job.1.bytes_left())
  @waiting.pop()
}

fn take_turn(take decoder: jpeg.Decoder, is_crowded: Bool) -> Reading {
  if is_crowded and decoder.bytes_left() > 0 {
    for _ in 0..2 {
      decoder.advance() catch problem { return :over(:failed(problem)) }
    }

    return :under_way(decoder)
  }

  :over(:read(decoder.finish() catch problem { return :over(:failed(problem)) }))
}
