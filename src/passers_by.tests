// Who is left out of the picture, who is kept, and which shot each place comes from.
import random
import ./drawn_room {
  Surface, Thing, any_percents, any_walk, between, expect_as_if_still, is_view, purple_pixels,
  shoot_painted, usual_paints,
}
import ./fixtures { study_of }
import ./in_memory { fuse }

const at_window = Thing { surface: :coat, left: 64, top: 8, width: 12, height: 24 }
const in_corner = Thing { surface: :coat, left: 0, top: 40, width: 12, height: 24 }

test "someone who walks away from the window is only seen there" {
  key = expect_as_if_still(
    [(:dark, [at_window]), (:medium, []), (:bright, [in_corner])],
    [at_window],
  )
  expect key == """
    #0000ff  38.3% dark
    #00ff00  35.0% medium
    #ff0000  26.8% bright
    moved: 28x40 at 56,0, taken from dark
    moved: 20x32 at 0,32, taken from medium
    """
}

test "someone in the bright shot gives way to the medium one" {
  expect expect_as_if_still([(:dark, []), (:medium, []), (:bright, [in_corner])], []) == """
    #0000ff  34.8% dark
    #00ff00  38.0% medium
    #ff0000  27.3% bright
    moved: 20x32 at 0,32, taken from medium
    """
}

test "someone in the medium shot gives way to the bright one" {
  expect expect_as_if_still([(:dark, []), (:medium, [in_corner]), (:bright, [])], []) == """
    #0000ff  34.8% dark
    #00ff00  27.5% medium
    #ff0000  37.7% bright
    moved: 20x32 at 0,32, taken from bright
    """
}

test "with two shots, all the places come from one" {
  expect expect_as_if_still([(:dark, [at_window]), (:bright, [in_corner])], [at_window]) == """
    #0000ff  54.3% dark
    #ff0000  45.7% bright
    moved: 28x40 at 56,0, taken from dark
    moved: 20x32 at 0,32, taken from dark
    """
}

test "with two shots, the bright one is taken if it burns nothing out" {
  expect expect_as_if_still([(:dark, []), (:bright, [in_corner])], [in_corner]) == """
    #0000ff  41.2% dark
    #ff0000  58.8% bright
    moved: 20x32 at 0,32, taken from bright
    """
}

test "someone is kept if the other shots burn out the view beside them" {
  person = Thing { surface: :coat, left: 8, top: 8, width: 12, height: 44 }
  expect expect_as_if_still([(:dark, [person]), (:medium, []), (:bright, [])], [person]) == """
    #0000ff  59.4% dark
    #00ff00  16.0% medium
    #ff0000  24.6% bright
    moved: 28x60 at 0,0, taken from dark
    """
}

// The bright shot burns out these 24 pixels, which are in a place of 1,200.
const portrait = Thing { surface: :face, left: 16, top: 16, width: 4, height: 6 }

fn walk_past(things: List<Thing>) -> Text {
  person = Thing { surface: :coat, left: 0, top: 8, width: 12, height: 44 }
  expect_as_if_still([(:dark, things), (:medium, things + [person]), (:bright, things)], things)
}

test "1 pixel in 50 doesn't burn a place out" {
  expect walk_past([portrait]) == """
    #0000ff  34.3% dark
    #00ff00  19.1% medium
    #ff0000  46.6% bright
    moved: 20x60 at 0,0, taken from bright
    """
}

test "one pixel more than 1 in 50 burns a place out" {
  expect walk_past([portrait, Thing { ..portrait, top: 22, width: 1, height: 1 }]) == """
    #0000ff  53.8% dark
    #00ff00  19.1% medium
    #ff0000  27.0% bright
    moved: 20x60 at 0,0, taken from dark
    """
}

fn expect_seen_once_at_most(seed: Int, has_preferred: Bool) {
  var rng = random.new(seed), paints = usual_paints()
  paints[Int(Surface.coat)] = [
    between(edit rng, 36, 50),
    between(edit rng, 8, 18),
    between(edit rng, 36, 50),
  ]
  percents = any_percents(edit rng)
  walk = any_walk(edit rng, percents.size)
  shots = List.filled_by(walk.size, shot => shoot_painted(paints, percents[shot], [walk[shot]]))

  preferred: Size? = if has_preferred { rng.below(shots.size) } else { none }
  fused = fuse(study_of(shots, preferred: preferred))
  var coat = purple_pixels(fused.picture)

  // In the darkest shot, a coat against the view can pass for fading. It then stays in the picture
  // undetected, beside whoever is kept from another shot. README.md gives that limit.
  Thing { left, top, width, height, .. } = walk[0]
  is_missed = any y in top..top + height {
    any x in left..left + width { fused.motion.source_at(x, y) is none }
  }

  if has_preferred and is_missed { coat.retain(((x, y)) => not walk[0].covers(x, y)) }
  coat.retain(((x, y)) => {
    not (walk[0].covers(x, y) and is_view(x, y) and fused.motion.source_at(x, y) is none)
  })

  expect walk.any(person => coat.all(((x, y)) => person.covers(x, y)))
}

// About 1 walk in 6,000 fails this, as those of the seeds 1064, 4325, 11_389, 14_475 and 19_463 do.
// A sliver of the walker, under 4 pixels thick, stays undetected against the wall. README.md gives
// that limit. The owner has settled that places stay as they are, and that this test stays strict.
test "wherever someone walks, the picture shows them once at most" (seed: Int) {
  expect_seen_once_at_most(seed, has_preferred: false)
}

test "they're shown once at most whichever shot is preferred" (seed: Int) {
  expect_seen_once_at_most(seed, has_preferred: true)
}

test "a walker who is missed against the view is still shown once at most elsewhere" {
  expect_seen_once_at_most(each(53, 602, 1064, 1259, 11_990), has_preferred: true)
  expect_seen_once_at_most(10, has_preferred: false)
}
