// Compares a room that someone walks through with the same room standing still.
import random
import ./drawn_room {
  Exposure, Surface, Thing, any_color, any_paints, any_percents, between, expect_as_if_still,
  largest_difference, shoot, shoot_painted, usual_paints,
}
import ./fixtures { room_height, room_width, study_of }
import ./in_memory { fuse }
import ./motion { Motion }
import ./picture { Picture }
import /test/exposures { three_shots }

fn person_at(left: Int) -> Thing {
  Thing { surface: :coat, left, top: 8, width: 16, height: 48 }
}

fn expect_no_smear(visits: [(Exposure, List<Thing>)]) -> Text { expect_as_if_still(visits, []) }

test "nothing moves in the empty room" {
  expect expect_no_smear([(:dark, []), (:medium, []), (:bright, [])]) == """
    #0000ff  35.0% dark
    #00ff00  31.3% medium
    #ff0000  33.8% bright
    """
}

test "someone in one shot leaves no smear" {
  var visits: List<(Exposure, List<Thing>)> = [(:dark, []), (:medium, []), (:bright, [])]
  visits[each(1, 2)].1.push(person_at(48))
  expect expect_no_smear(visits) == """
    #0000ff  51.3% dark
    #00ff00  25.4% medium
    #ff0000  23.3% bright
    moved: 32x64 at 40,0, taken from dark
    """
}

test "someone who crosses the whole window leaves no smear" {
  expect expect_no_smear([(:dark, []), (:medium, [person_at(32)]), (:bright, [person_at(64)])])
    == """
      #0000ff  67.7% dark
      #00ff00  19.5% medium
      #ff0000  12.8% bright
      moved: 64x64 at 24,0, taken from dark
      """
}

test "someone in one of just two shots leaves no smear" {
  expect expect_no_smear([(:dark, []), (:bright, [person_at(48)])]) == """
    #0000ff  57.3% dark
    #ff0000  42.7% bright
    moved: 32x64 at 40,0, taken from dark
    """
}

fn any_person(edit rng: random.Rng) -> Thing {
  (width, height) = (between(edit rng, 10, 24), between(edit rng, 16, 52))
  (left, top) = (rng.below(room_width - width + 1), rng.below(room_height - height + 1))
  Thing { surface: :coat, left, top, width, height }
}

// Returns the shot that a person's place is taken from, unless part of them wasn't detected, or
// that shot is burnt out there. README.md gives both of those limits.
fn clear_source(shots: [Picture], motion: Motion, person: Thing) -> Size? {
  source = try motion.source_at(person.left, person.top)
  for y in 0..room_height {
    for x in 0..room_width {
      taken_from = motion.source_at(x, y)
      if person.covers(x, y) and taken_from != source { return none }
      if taken_from is some(shot)
          and [0, 1, 2].any(color => shots[shot].channel(y, color)[x] >= 250) {
        return none
      }
    }
  }

  source
}

test "whoever is left out, wherever they stood, the picture is the empty room's" (seed: Int) {
  var rng = random.new(seed), exposures = copy Exposure.all[..]
  if rng.below(2) == 0 { _ = exposures.remove(rng.below(3)) }
  (person, visited) = (any_person(edit rng), rng.below(exposures.size))
  empty = exposures.map(exposure => shoot(exposure, []))
  var shots = copy empty
  shots[visited] = shoot(exposures[visited], [person])

  busy = fuse(study_of(shots))
  if clear_source(shots, busy.motion, person) is some(source) and source != visited {
    expect largest_difference(busy.picture, fuse(study_of(empty)).picture) <= 4
  }
}

test "what was behind someone doesn't take the color of their coat" {
  paints = usual_paints()
  stool = Thing { surface: :stool, left: 50, top: 42, width: 12, height: 12 }
  empty = three_shots.map(percent => shoot_painted(paints, percent, [stool]))
  busy = fuse(study_of([
    empty[0],
    empty[1],
    shoot_painted(paints, exposures.bright, [person_at(48), stool]),
  ]))
  expect busy.motion.places.map(place => place.shot) == [0]
  expect largest_difference(busy.picture, fuse(study_of(empty)).picture) <= 4
}

test "people whose margins take in the whole room leave no smear" {
  crowd = [8, 40, 72].map(left => person_at(left))
  key = expect_no_smear([(:dark, []), (:medium, [crowd[0], crowd[2]]), (:bright, [crowd[1]])])
  expect key.ends_with("moved: 96x64 at 0,0, taken from dark")
}

// Expects someone who is only in the bright shot to look as if they had stood there for all three.
// They're kept because the medium shot has something else in their place, so no two shots agree.
fn expect_kept_as_if_still(face_paint: [Int; 3]) {
  var paints = usual_paints()
  paints[Int(Surface.face)] = face_paint
  paints[Int(Surface.coat)] = [30, 30, 30]
  face = Thing { surface: :face, left: 4, top: 44, width: 4, height: 4 }
  person = Thing { surface: :coat, left: 0, top: 32, width: 12, height: 32 }

  standing = three_shots.map(percent => shoot_painted(paints, percent, [face, person]))
  medium = shoot_painted(paints, exposures.medium, [Thing { ..person, surface: :stool }])
  busy = fuse(study_of([shoot_painted(paints, exposures.dark, []), medium, standing[2]]))
  expect busy.motion.places.map(place => place.shot) == [2]
  expect largest_difference(busy.picture, fuse(study_of(standing)).picture) <= 4
}

test "a burnt-out patch on someone who is kept doesn't take the colors of the view" {
  expect_kept_as_if_still([60, 40, 30])
}

fn expect_hidden_stool_restored(seed: Int) {
  var rng = random.new(seed)
  (paints, percents) = (any_paints(edit rng), any_percents(edit rng))
  (person, visited) = (any_person(edit rng), rng.below(percents.size))

  // The person hides most or all of the stool, so no other pixel may have its levels.
  stool = Thing {
    surface: :stool,
    left: person.left + between(edit rng, -2, 2),
    top: person.top + 4,
    width: 8,
    height: 10,
  }

  empty = percents.map(percent => shoot_painted(paints, percent, [stool]))
  var shots = copy empty
  shots[visited] = shoot_painted(paints, percents[visited], [person, stool])

  busy = fuse(study_of(shots))
  if clear_source(shots, busy.motion, person) is some(source) and source != visited {
    expect largest_difference(busy.picture, fuse(study_of(empty)).picture) <= 10
  }
}

test "whatever the colors, what was behind someone comes out as in the empty room" (seed: Int) {
  expect_hidden_stool_restored(seed)
}

test "a stool isn't tinted by a coat of nearly its color" {
  expect_hidden_stool_restored(-112_639_394_417_559)
}

test "whatever their color, someone who is kept looks as if they had stood still" (seed: Int) {
  var rng = random.new(seed)
  expect_kept_as_if_still(any_color(edit rng, 0, 60))
}
