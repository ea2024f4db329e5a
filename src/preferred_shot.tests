// What the picture shows when one shot is preferred for what moved.
import random
import ./drawn_room {
  Exposure, Surface, Thing, any_paints, any_percents, between, busy_shots, expect_as_if_still,
  largest_difference, purple_pixels, shoot_painted, usual_paints,
}
import ./fixtures { room_height, room_width, study_of }
import ./in_memory { fuse }
import ./plain/study as plain
import /test/exposures { three_shots }

const agent = Thing { surface: :coat, left: 4, top: 12, width: 8, height: 40 }
const at_window = Thing { surface: :coat, left: 56, top: 8, width: 16, height: 40 }

// Expects the picture to show just those who are kept, and returns the shot for each place.
fn sources_for(
  visits: [(Exposure, List<Thing>)],
  preferred: Exposure,
  kept: [Thing],
) -> List<Text> {
  key = expect_as_if_still(visits, kept, preferred)
  key.lines().filter_map(line => Text(try line.cut_text("taken from ").1))
}

test "someone who stood still for two shots is left out if the third is preferred" {
  preferred = each(Exposure.all)
  var visits = Exposure.all.map(exposure => (exposure, List.filled(1, agent)))
  visits[Int(preferred)].1.clear()
  expect sources_for(visits, preferred, kept: []) == [preferred.name]
}

test "someone who is only in the preferred shot is kept" {
  preferred = each(Exposure.all)
  var visits = Exposure.all.map(exposure => (exposure, List<Thing>()))
  visits[Int(preferred)].1.push(agent)
  expect sources_for(visits, preferred, kept: [agent]) == [preferred.name]
}

test "the view isn't taken from a preferred shot that burns it out, but the rest is" {
  expect sources_for([(:dark, [agent]), (:medium, []), (:bright, [at_window])], :medium, kept: [])
    == ["dark", "medium"]
  expect sources_for([(:dark, []), (:medium, [agent]), (:bright, [at_window])], :medium, kept: [
    agent,
  ]) == ["dark", "medium"]
}

test "someone who has to be kept at the window isn't shown again from the preferred shot" {
  expect sources_for([(:dark, [at_window]), (:medium, []), (:bright, [agent])], :bright, kept: [
    at_window,
  ]) == ["dark", "medium"]
  expect sources_for([(:dark, [at_window]), (:bright, [agent])], :bright, kept: [at_window])
    == ["dark", "dark"]
}

test "nor are they if the bright shot's view is too burnt out to tell that the dark one has them" {
  var paints = usual_paints()
  paints[Int(Surface.coat)] = [50, 14, 41]
  walk = [(39, 13), (32, 44), (78, 41)].map(((left, top)) => Thing {
    surface: :coat,
    left,
    top,
    width: 16,
    height: 20,
  })

  shots = List.filled_by(3, k => shoot_painted(paints, three_shots[k], [walk[k]]))

  // The first two are in one place, where the medium shot passes for the odd one.
  room = study_of(shots, preferred: 2)
  expect room.motion.places.map(place => place.shot) == [0, 1]
  expect purple_pixels(fuse(room).picture).all(((x, y)) => walk[0].covers(x, y))
  expect plain.of(shots, preferred: 2).difference_from(room) is none
}

test "the same places are found, and the map only changes in and just beside them" (seed: Int) {
  var rng = random.new(seed)
  shots = busy_shots(edit rng)
  (usual, ours) = (fuse(study_of(shots)), fuse(study_of(shots, preferred: rng.below(shots.size))))
  expect ours.motion.places.map(place => (place.across, place.down))
    == usual.motion.places.map(place => (place.across, place.down))

  for y in 0..room_height {
    for x in 0..room_width {
      // A pixel's score depends on its neighbors.
      is_near = [(0, 0), (-1, 0), (1, 0), (0, -1), (0, 1)].any(((right, down)) => {
        0 <= x + right < room_width
          and 0 <= y + down < room_height
          and usual.motion.source_at(x + right, y + down) is not none
      })

      expect is_near or every c in 0..3 { ours.map.channel(y, c)[x] == usual.map.channel(y, c)[x] }
    }
  }
}

test "where nothing moved, preferring a shot changes nothing" (seed: Int) {
  var rng = random.new(seed)
  paints = any_paints(edit rng)
  shots = any_percents(edit rng).map(percent => shoot_painted(paints, percent, []))
  expect fuse(study_of(shots, preferred: rng.below(shots.size))) == fuse(study_of(shots))
}

test "whatever the colors, someone in all but the preferred shot leaves no smear" (seed: Int) {
  var rng = random.new(seed)
  (paints, percents) = (any_paints(edit rng), any_percents(edit rng))
  (preferred, top) = (rng.below(percents.size), between(edit rng, 0, 24))
  person = Thing { ..agent, left: between(edit rng, 0, 4), top }
  empty = percents.map(percent => shoot_painted(paints, percent, []))
  var shots = percents.map(percent => shoot_painted(paints, percent, [person]))
  shots[preferred] = empty[preferred]

  // Only the parts that were detected can be left out.
  busy = fuse(study_of(shots, preferred: preferred))
  is_detected = every y in top..top + person.height {
    every x in person.left..person.left + person.width { busy.motion.source_at(x, y) is not none }
  }

  if is_detected {
    expect largest_difference(busy.picture, fuse(study_of(empty)).picture) <= 4
  }
}
