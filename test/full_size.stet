// Runs the built program on shots of a camera's size, and expects just what the plain code gives.
import error
import exec
import io
import random
import /src/formats/ppm
import /src/picture { Picture }
import /src/plain/fusion as plain
import /src/plain/source_map as plain_map
import /src/plain/study as plain_study
import /src/shot { Shot }
import /src/study
import ./exposures { bright, dark, five_shots, medium, three_shots }

// A person in one of the shots. Their place and size are in thousandths of the picture.
data Person { shot: Int, left: Int, top: Int, width: Int, height: Int }

// The first two stand across the edges of tiles, the third hides the view, and the last is in a
// corner.
const people = [
  Person { shot: 0, left: 320, top: 560, width: 45, height: 400 },
  Person { shot: 1, left: 660, top: 640, width: 45, height: 300 },
  Person { shot: 2, left: 500, top: 200, width: 45, height: 500 },
  Person { shot: 2, left: 960, top: 850, width: 40, height: 150 },
]

// Returns the color of the room in the darkest shot.
fn room_color(x: Int, y: Int) -> [Int; 3] {
  if 400 <= x < 900 and 100 <= y < 500 {
    return if (x + 3 * y) % 90 < 40 { [104, 144, 204] } else { [204, 200, 196] }
  }

  if y < 700 { return [30 + x / 50, 29 + x / 55, 26 + y / 50] }
  if x % 40 < 20 { [36, 26, 18] } else { [26, 18, 12] }
}

fn shoot(width: Int, height: Int, shot: Int, percent: Int) -> Picture {
  picture.from_rows(width, height, row => {
    var rng = random.new(shot * height + row), samples = List.filled(3 * width, u8(0))
    for column in 0..width {
      (x, y) = (1000 * column / width, 1000 * row / height)
      is_coat = people.any(
        one => one.shot == shot and 0 <= x - one.left < one.width and 0 <= y - one.top < one.height
      )
      for c, level in if is_coat { [4, 30, 56] } else { room_color(x, y) } {
        samples[c * width + column] = u8(min(level * percent / 100 + rng.below(6), 255))
      }
    }

    samples
  })
}

fn check(holds: Bool, problem: LogLine) {
  if not holds { fail error.other(problem) }
}

fn save(name: Str, own: Picture) {
  var file = ppm.opening(own.width, own.height)
  for row in own.rows {
    for at in 0..row.size { file.push(row[at % 3 * own.width + at / 3]) }
  }

  io.save("./{name}", file, durable: false)
}

// Returns the picture, the map and its key.
fn run(shots: [Picture], preferred: Size? = none) -> (Picture, Picture, Text) {
  names = List.filled_by(shots.size, k => "{k}.ppm")
  for k, own in shots { save(names[k], own) }

  program = Env.get("PROGRAM") else fail error.other("PROGRAM isn't set")
  key = if preferred is some(k) {
    exec.output(
      "{program} {exec.any_argument(names)} -o out.ppm -m map.ppm --prefer {exec.any_argument(names[k])}",
      timeout: 120s,
    )
  } else {
    exec.output("{program} {exec.any_argument(names)} -o out.ppm -m map.ppm", timeout: 120s)
  }

  (ppm.decode(io.read("out.ppm")), ppm.decode(io.read("map.ppm")), key)
}

fn check_room(width: Int, height: Int, cell_side: Int, percents: [Int], preferred: Size? = none) {
  shots = List.filled_by(percents.size, k => shoot(width, height, k, percents[k]))
  (blend, map, key) = run(shots, preferred)

  room = study.of(shots.map(own => Shot.of(own)), preferred: preferred)
  if plain_study.of(shots, preferred: preferred).difference_from(room) is some(what) {
    fail error.other("the plain search differs in {what}")
  }

  check(
    room.motion.grid.cell_side == cell_side and room.motion.places.size == people.size,
    "the people weren't found: {key}",
  )

  expected = plain.fuse(room)
  names = room.bracket.given_as.map(k => "{k}.ppm")
  check(blend == expected.picture, "the picture isn't the plain one")
  check(map == plain_map.draw(expected.weights, expected.motion), "the map isn't the plain one")
  check(
    key.trim()
      == plain_map.key(expected.weights, expected.motion, names.map(name => name[..])).join("\n"),
    "the key isn't the plain one",
  )
}

// Most of its samples are black or white, in blocks of many sizes, so that every layer is harsh.
fn check_rebuilt(width: Int, height: Int) {
  original = picture.from_rows(width, height, y => {
    var rng = random.new(y)
    List.filled_by(3 * width, at => {
      block = 1 << (at / width * 4 + y / 1000)
      u8(
        if rng.below(8) == 0 {
          rng.below(256)
        } else {
          255 * ((at % width / block + y / block) % 2)
        }
      )
    })
  })

  check(run([original, original]).0 == original, "copies of a shot don't blend to that shot")
}

fn main() {
  check_room(6000, 4000, 16, [2, 4, 0, 3, 1].map(k => five_shots[k]))
  check_room(2303, 3455, 12, three_shots)
  check_room(3000, 2000, 8, [medium, bright, dark], preferred: 0)
  check_rebuilt(6000, 4000)
}
