import random
import ./drawn_room { Surface, Thing, any_paints, any_walk, grainy, shoot_painted, usual_paints }
import ./fixtures { SmallSide, bracket_of, gray_picture }
import ./picture { Picture }
import ./tally { Tally }
import /test/exposures { four_shots, three_shots }

const person = Thing { surface: :coat, left: 4, top: 8, width: 12, height: 24 }

fn odd_shots_in(shots: List<Picture>) -> List<Size?> {
  verdicts_in(shots).map(verdict => verdict.odd_shot)
}

fn verdicts_in(shots: List<Picture>) -> List<Verdict> {
  room = bracket_of(shots)
  var seen = Tally.of_all(room.shots)
  (responses, grid) = (response.learn_all(seen), changes.grid_for(room.width, room.height))
  survey = changes.survey(room.shots, responses, grid)
  places = changes.places_around(survey.changed_cells(grid), grid)
  seen = seen.without(Tally.of(room.shots, grid.stretches(places.flatten())))
  find_each(survey, response.relearn_all(seen, responses), grid, places)
}

// Returns the odd shot at the only place, given what's in each of three or four shots.
fn odd_one(by_shot: [List<Thing>], coat: [Int; 3] = [2, 2, 36]) -> Size? {
  var paints = usual_paints()
  paints[Int(Surface.coat)] = coat
  percents = if by_shot.size == 3 { three_shots } else { four_shots }
  shots = List.filled_by(by_shot.size, k => shoot_painted(paints, percents[k], by_shot[k]))
  found = odd_shots_in(shots)
  expect found.size == 1
  found[0]
}

// This is in the person's margin.
fn speck(top: Int, width: Int, height: Int) -> Thing {
  Thing { surface: :stool, left: 16, top, width, height }
}

test "the shot that has someone in it is the odd one" {
  expect odd_one([[person], [], []]) == 0
  expect odd_one([[], [person], []]) == 1
  expect odd_one([[], [], [person]]) == 2
}

test "a coat is found in the right shot, even if the dark shot nearly fits it" {
  expect odd_one([[], [person], []], coat: [40, 38, 34]) == 1
  expect odd_one([[], [], [person]], coat: [40, 38, 34]) == 2
}

test "no shot is odd where someone took a step between two shots" {
  coat = each([2, 2, 36], [40, 38, 34])
  expect odd_one([[], [person], [Thing { ..person, left: 8 }]], coat) is none
}

test "someone who stood still for most of the shots counts as the room" {
  expect odd_one([[], [person], [person]]) == 0
  expect odd_one([[], [], [person], [person]]) is none
}

test "no shot is odd if the third is too burnt out to side with either" {
  bird = Thing { surface: :coat, left: 48, top: 16, width: 16, height: 4 }
  expect odd_one([[bird], [], []], coat: [70, 144, 204]) is none
}

test "the darkest shot isn't in doubt just because someone hides the view in another" {
  (visited, coat) = (each(1, 2), each([2, 2, 36], [60, 40, 30]))
  var paints = usual_paints()
  paints[Int(Surface.coat)] = coat
  visitor = Thing { ..person, left: 48, height: 40 }
  shots = List.filled_by(
    3,
    k => shoot_painted(paints, three_shots[k], List.filled(Int(k == visited), visitor)),
  )
  expect verdicts_in(shots) == [Verdict { odd_shot: visited, is_darkest_in_doubt: false }]
}

test "nor is it if a coat only bent the first curves, so that the view seemed to change" {
  var rng = random.new(each(17, 115, 150))
  percents = if rng.below(2) == 0 { three_shots } else { four_shots }
  (paints, walk) = (any_paints(edit rng), any_walk(edit rng, percents.size))
  shots = List.filled_by(percents.size, k => {
    shoot_painted(paints, percents[k], List.filled(if k == 0 { 0 } else { rng.below(2) }, walk[k]))
  })

  expect not verdicts_in(shots).any(verdict => verdict.is_darkest_in_doubt)
}

test "a few stray patches don't count as differing, but four together do" {
  expect odd_one([[], [speck(8, 4, 12)], [person]]) == 2
  expect odd_one([[speck(8, 4, 8)], [speck(28, 8, 4)], [person]]) == 2
  expect odd_one([[], [speck(8, 8, 8)], [person]]) is none
}

test "a speck has an odd shot, unless there's another beside it" {
  expect odd_one([[], [], [speck(8, 4, 4)]]) == 2
  expect odd_one([[speck(16, 4, 8)], [], [speck(8, 4, 4)]]) is none
}

test "a place may reach the edge of a picture of any size" (across: SmallSide, down: SmallSide) {
  shots = [1, 2, 4].map(gain => gray_picture(160 + across, 160 + down, (x, y) => {
    if gain == 2 and x >= 160 and y >= 160 { 200 } else { 40 * gain }
  }))

  expect odd_shots_in(shots) == [1]
}

fn expect_lone_passer_by_found(seed: Int) {
  var rng = random.new(seed)
  percents = if rng.below(2) == 0 { three_shots } else { four_shots }
  (paints, walk, visited) = (any_paints(edit rng), any_walk(edit rng, 1), rng.below(percents.size))

  // No pixel outside the place has the stool's levels.
  stool = Thing { ..walk[0], surface: :stool, height: 12 }
  shots = List.filled_by(percents.size, shot => {
    things: List<Thing> = if shot == visited { walk + [stool] } else { [stool] }
    grainy(shoot_painted(paints, percents[shot], things), 4, edit rng)
  })

  for odd in odd_shots_in(shots) { expect odd == visited }
}

test "whatever the colors and the grain, a lone passer-by's shot is the odd one" (seed: Int) {
  expect_lone_passer_by_found(seed)
}

test "a view that's wholly inside a place needn't match closely" {
  // Here the coat bends the first curves, so that all of the clouds seem to have changed.
  expect_lone_passer_by_found(4_128_769)
}
