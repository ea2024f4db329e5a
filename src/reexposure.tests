import random
import ./drawn_room { any_paints, any_percents, any_walk, shoot_painted }
import ./fixtures { gray_picture, study_of }
import ./motion { Motion }
import ./picture { Picture }
import ./plain/study as plain

test "levels are translated through the shots between" {
  shots = [1, 2, 4].map(gain => Shot.of(gray_picture(64, 1, (x, _) => gain * x)))
  responses = response.learn_all(Tally.of_all(shots))
  expect translations_to(2, responses, 0).map(levels => Int(levels[40])) == [160, 80, 40]
  expect translations_to(0, responses, 0).map(levels => Int(levels[40])) == [40, 20, 10]
}

// The rest is the plain way to learn from the still room, a pixel at a time.
fn colors_at(shots: [Picture], x: Int, y: Int) -> List<[u8; 3]> {
  shots.map(own => [own.channel(y, 0)[x], own.channel(y, 1)[x], own.channel(y, 2)[x]])
}

fn add_pixels(edit seen: Tally, shots: [Picture], counts: fn(Int, Int) -> Bool) {
  for y in 0..shots[0].height {
    for x in 0..shots[0].width {
      if counts(x, y) { seen.add(colors_at(shots, x, y)) }
    }
  }
}

// Counts the pixels where nothing moved, apart from their faded colors.
fn plain_still_tally(shots: [Picture], moved: Motion) -> Tally {
  var still = List<Stretch>()
  for y in 0..shots[0].height {
    for x in 0..shots[0].width by 2 {
      if moved.source_at(x, y) is none { still.push(Stretch { y, start: x, end: x + 2 }) }
    }
  }

  given = shots.map(own => Shot.of(own))
  var seen = Tally.of(given, still)
  response.remove_faded(edit seen, Tally.of(given, still, :unfaded))
  seen
}

fn plain_leeways(still: Tally, k: Size) -> Leeways {
  List.filled_by(3, channel => {
    seen = still.levels_seen(k, channel)
    List.filled_by(256, level => {
      var distance = level
      for known in 0..burnt_out {
        if seen[known] { distance = min(distance, (level - known).abs()) }
      }

      usual_tolerance + distance / 8
    })
  })
}

fn plain_from_still_room(shots: [Picture], moved: Motion, hidden: Hidden) -> Reexposure {
  responses = response.learn_all(Tally.of_all(shots.map(own => Shot.of(own))))
  var seen = plain_still_tally(shots, moved)
  outside = response.relearn_all(seen, responses, hidden)
  (guess, leeways) = (of(outside), List.filled_by(shots.size, k => plain_leeways(seen, k)))
  add_pixels(edit seen, shots, (x, y) => {
    moved.source_at(x, y) is some(source) and guess.fits(colors_at(shots, x, y), leeways, source)
  })

  of(response.relearn_all(seen, outside, hidden))
}

test "the tables for a passer-by are the plain ones" (seed: Int) {
  var rng = random.new(seed)
  (paints, percents) = (any_paints(edit rng), any_percents(edit rng))
  walk = any_walk(edit rng, percents.size)
  given = List.filled_by(percents.size, k => shoot_painted(paints, percents[k], [walk[k]]))
  room = study_of(given)
  if room.motion.places.is_empty() { return }

  shots = room.bracket.shots.map(own => own.to_picture())
  hidden = plain.of(given).hidden
  expect room.exact.tables == plain_from_still_room(shots, room.motion, hidden).tables
}
