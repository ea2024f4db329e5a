// Rooms from a camera that fades bright colors toward white.
import random
import ./drawn_room {
  Exposure, Fading, Surface, Thing, any_color, any_fading, any_paints, any_percents, between,
  grainy, ordinary_percents, painted, shoot, shoot_painted, usual_paints,
}
import ./fixtures { study_of }
import ./in_memory { fuse }
import ./picture { Picture }
import ./source_map
import /test/exposures { three_shots }

// The rug's red burns out in the bright shot, where its green and blue have faded.
fn shots_with_rug() -> List<Picture> {
  rug = Thing { surface: :stool, left: 8, top: 52, width: 16, height: 12 }
  colors = [[30, 20, 9], [64, 43, 19], [127, 108, 85]]
  Exposure.all.map(exposure => painted(shoot(exposure, []), rug, colors[Int(exposure)]))
}

fn key_of(shots: [Picture]) -> Text {
  fused = fuse(study_of(shots))
  names = Exposure.all.last_items(shots.size).map(exposure => exposure.name)
  source_map.key(fused.totals, fused.motion, names).join("\n")
}

// Returns the key when something of this color is in one shot of the room with the rug.
fn key_with(
  exposure: Exposure,
  left: Int,
  top: Int,
  width: Int,
  height: Int,
  color: [Int; 3],
) -> Text {
  var shots = shots_with_rug()
  box = Thing { surface: :coat, left, top, width, height }
  shots[Int(exposure)] = painted(shots[Int(exposure)], box, color)
  key_of(shots)
}

test "a rug that fades hasn't moved" {
  expect key_of(shots_with_rug()) == """
    #0000ff  35.1% dark
    #00ff00  34.0% medium
    #ff0000  30.9% bright
    """
  expect key_of(shots_with_rug()[1..]) == """
    #0000ff  54.5% medium
    #ff0000  45.5% bright
    """
}

test "someone on a rug that fades is found, and the shot that burns it out isn't taken" {
  expect key_with(:medium, 12, 40, 8, 24, [2, 2, 39]) == """
    #0000ff  47.0% dark
    #00ff00  27.1% medium
    #ff0000  25.9% bright
    moved: 24x32 at 4,32, taken from dark
    """
}

test "a color that's far too dark counts, even beside one that's near white" {
  expect key_with(:bright, 48, 12, 16, 16, [127, 40, 40]) == """
    #0000ff  35.1% dark
    #00ff00  34.0% medium
    #ff0000  30.9% bright
    moved: 32x32 at 40,4, taken from dark
    """
}

test "something white counts where no color should be near white" {
  expect key_with(:bright, 60, 52, 16, 12, [127, 127, 127]) == """
    #0000ff  35.1% dark
    #00ff00  43.7% medium
    #ff0000  21.2% bright
    moved: 32x20 at 52,44, taken from medium
    """
}

// Two things of any color, which stand on the floor and against the wall.
const furniture = [
  Thing { surface: :stool, left: 56, top: 40, width: 40, height: 24 },
  Thing { surface: :face, left: 0, top: 0, width: 20, height: 28 },
]

fn colorful_paints(edit rng: random.Rng) -> List<[Int; 3]> {
  var paints = any_paints(edit rng)
  for surface in [Surface.stool, :face, :sky] { paints[Int(surface)] = any_color(edit rng, 5, 130) }
  paints[Int(Surface.pale_board)] = any_color(edit rng, 10, 70)
  paints
}

test "whatever its colors and however they fade, nothing moves in a still room" (seed: Int) {
  var rng = random.new(seed)
  (paints, camera, grain) = (colorful_paints(edit rng), any_fading(edit rng), rng.below(3))
  shots = any_percents(edit rng).map(percent => {
    grainy(camera.shoot(paints, percent, furniture), grain, edit rng)
  })

  expect study_of(shots).motion.places.is_empty()
}

test "fading doesn't change where someone is found, or which shot replaces them" (seed: Int) {
  var rng = random.new(seed), paints = usual_paints()
  for thing in furniture { paints[Int(thing.surface)] = any_color(edit rng, 25, 70) }
  (percents, camera) = (ordinary_percents(edit rng), any_fading(edit rng))
  person = Thing { surface: :coat, left: 4 * rng.below(22), top: 44, width: 12, height: 20 }
  visited = percents[rng.below(percents.size)]
  scenes = percents.map(percent => {
    (percent, if percent == visited { [person] + furniture.list() } else { furniture.list() })
  })

  faded = study_of(scenes.map(((percent, things)) => camera.shoot(paints, percent, things)))
  vivid = study_of(scenes.map(((percent, things)) => shoot_painted(paints, percent, things)))
  expect faded.motion.places == vivid.motion.places
}

// Returns whether something in the brightest shot is found, in front of a stool of this color.
fn is_found(stool: [Int; 3], thing: [Int; 3], percents: [Int], camera: Fading) -> Bool {
  var paints = usual_paints()
  paints[Int(Surface.stool)] = stool
  var shots = percents.map(percent => camera.shoot(paints, percent, furniture[..1]))
  box = Thing { surface: :coat, left: 72, top: 48, width: 8, height: 8 }
  shots[shots.size - 1] = painted(shots[shots.size - 1], box, thing)
  study_of(shots).motion.source_at(box.left, box.top) is not none
}

test "whatever fades, a color that's no brighter for twice the light is found" (seed: Int) {
  var rng = random.new(seed), stool = any_color(edit rng, 110, 200), thing = [127; 3]

  // The medium shot is near white too, so only the dark one says how bright this color should be.
  weak = rng.below(3)
  stool[weak] = between(edit rng, 45, 48)
  thing[weak] = stool[weak]
  expect is_found(stool, thing, three_shots, any_fading(edit rng))
}

test "whatever fades, something near white is found in front of what's dim" (seed: Int) {
  var rng = random.new(seed), thing = any_color(edit rng, 90, 127)
  thing[rng.below(3)] = between(edit rng, 112, 127)
  expect is_found(any_color(edit rng, 5, 38), thing, any_percents(edit rng), any_fading(edit rng))
}
