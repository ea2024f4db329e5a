// The rules again, on three to five shots in color, and with the large cells of a camera's shots.
import random
import ./drawn_room {
  Surface, Thing, any_walk, between, enlarged, largest_difference, ordinary_percents, purple_pixels,
  shoot_painted, usual_paints,
}
import ./fixtures { room_height, room_width, study_of }
import ./in_memory { Fused }
import ./picture { Picture }
import ./source_map

// The room is drawn this many times its size, and its cells grow with it, to 8, 12 or 16 pixels.
type Scale = Int where 2 <= it <= 4

fn fuse(shots: [Picture], scale: Scale, grain: Int, edit rng: random.Rng) -> Fused {
  var given =
    shots.map(own => enlarged(own, scale * room_width, scale * room_height, grain, edit rng))
  rng.shuffle(edit given)
  room = study_of(given, most_cells: room_height / 4)
  expect room.motion.grid.cell_side == 4 * scale
  in_memory.fuse(room)
}

// Returns the average color of one of the room's own pixels.
fn color_at(shown: Picture, x: Int, y: Int) -> List<Int> {
  scale = shown.width / room_width
  List.filled_by(3, c => {
    rows = List.filled_by(scale, row => shown.channel(scale * y + row, c).chunk(x, scale))
    rows.sum(row => row.sum(level => Int(level))) / (scale * scale)
  })
}

// The sky is blue, and the clouds stand out from it without burning out.
fn shows_view(shown: Picture) -> Bool {
  (sky, cloud) = (color_at(shown, 56, 18), color_at(shown, 56, 22))
  sky[0] + 20 <= sky[1] and sky[1] + 20 <= sky[2] and sky[0] + 40 <= cloud[0] <= 250
}

// Neither the wall nor the floor is murky, and the boards are brown and can be told apart.
fn shows_room(shown: Picture) -> Bool {
  (pale, dark) = (color_at(shown, 50, 56), color_at(shown, 54, 56))
  color_at(shown, 8, 20).all(level => level >= 60)
    and pale[0] >= max(60, max(pale[2] + 30, dark[0] + 20))
}

test "the picture shows the room and the view in color, and grain doesn't move" (
  scale: Scale,
  seed: Int,
) {
  var rng = random.new(seed)
  shots = ordinary_percents(edit rng).map(percent => shoot_painted(usual_paints(), percent, []))
  expect not shots.any(own => shows_room(own) and shows_view(own))

  fused = fuse(shots, scale, 2, edit rng)
  expect fused.motion.places.is_empty()
  expect shows_room(fused.picture)
  expect shows_view(fused.picture)
}

test "someone on the floor is found, has one source, and leaves no trace" (
  scale: Scale,
  seed: Int,
) {
  var rng = random.new(seed)
  (left, top) = (rng.below(room_width - 12), between(edit rng, 48, 52))
  person = Thing { surface: :coat, left, top, width: 12, height: 12 }
  percents = ordinary_percents(edit rng)
  (visited, brightest) = (rng.below(percents.size), percents.size - 1)
  empty = percents.map(percent => shoot_painted(usual_paints(), percent, []))
  var shots = copy empty
  shots[visited] = shoot_painted(usual_paints(), percents[visited], [person])

  busy = fuse(shots, scale, 0, edit rng)
  source = if visited == brightest { brightest - 1 } else { brightest }
  expect busy.motion.places.map(place => place.shot) == [source]

  // The place reaches at least one cell beyond them, and at most three.
  for y in 0..room_height {
    for x in 0..room_width {
      away = max(max(left - x, x - left - 11), max(top - y, y - top - 11))
      if away <= 4 { expect busy.motion.source_at(scale * x, scale * y) == source }
      if away > 12 { expect busy.motion.source_at(scale * x, scale * y) is none }
    }
  }

  expect color_at(busy.map, left + 6, top + 6)
    == source_map.color_of(source, shots.size).map(level => Int(level))
  expect largest_difference(busy.picture, fuse(empty, scale, 0, edit rng).picture) <= 4
}

test "wherever someone walks, they're seen once at most" (scale: Scale, seed: Int) {
  var rng = random.new(seed), paints = usual_paints()
  paints[Int(Surface.coat)] = [44, 12, 44]
  percents = ordinary_percents(edit rng)
  walk = any_walk(edit rng, percents.size)
  shots = List.filled_by(walk.size, k => shoot_painted(paints, percents[k], [walk[k]]))

  coat = purple_pixels(fuse(shots, scale, 0, edit rng).picture)
  expect walk.any(person => coat.all(((x, y)) => person.covers(x / scale, y / scale)))
}
