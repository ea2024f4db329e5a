// Rooms from a camera that fades bright colors toward white.
import arrays
import ./drawn_room { Exposure, Surface, Thing, shoot }
import ./fixtures { picture_of, study_of }
import ./in_memory { fuse }
import ./picture { Picture }
import ./source_map

// Returns a shot with this box painted over, in a color from 0 to 127.
fn painted(shot: Picture, box: Thing, color: [Int; 3]) -> Picture {
  picture_of(shot.width, shot.height, (x, y) => arrays.map([0, 1, 2], c => {
    if box.covers(x, y) { (255 * color[c] + 63) / 127 } else { Int(shot.channel(y, c)[x]) }
  }))
}

// The rug's red burns out in the bright shot, where its green and blue have faded.
fn shots_with_rug() -> List<Picture> {
  rug = Thing { surface: :stool, left: 8, top: 52, width: 16, height: 12 }
  colors = [[30, 20, 9], [64, 43, 19], [127, 108, 85]]
  Exposure.all.map(exposure => painted(shoot(exposure, []), rug, colors[Int(exposure)]))
}

fn key_of(shots: [Picture]) -> Text {
  fused = fuse(study_of(shots))
  names = Exposure.all.last_items(shots.size).map(exposure => exposure.name)
  source_map.key(fused.totals, fused.motion, names).join("\n")
}

// Returns the key when something of this color is in one shot of the room with the rug.
fn key_with(
  exposure: Exposure,
  left: Int,
  top: Int,
  width: Int,
  height: Int,
  color: [Int; 3],
) -> Text {
  var shots = shots_with_rug()
  box = Thing { surface: :coat, left, top, width, height }
  shots[Int(exposure)] = painted(shots[Int(exposure)], box, color)
  key_of(shots)
}

test "a rug that fades hasn't moved" {
  expect key_of(shots_with_rug()) == """
    #0000ff  35.1% dark
    #00ff00  34.0% medium
    #ff0000  30.9% bright
    """
  expect key_of(shots_with_rug()[1..]) == """
    #0000ff  54.5% medium
    #ff0000  45.5% bright
    """
}

test "someone on a rug that fades is found, and the shot that burns it out isn't taken" {
  expect key_with(:medium, 12, 40, 8, 24, [2, 2, 39]) == """
    #0000ff  47.0% dark
    #00ff00  27.1% medium
    #ff0000  25.9% bright
    moved: 24x32 at 4,32, taken from dark
    """
}

test "a color that's far too dark counts, even beside one that's near white" {
  expect key_with(:bright, 48, 12, 16, 16, [127, 40, 40]) == """
    #0000ff  35.1% dark
    #00ff00  34.0% medium
    #ff0000  30.9% bright
    moved: 32x32 at 40,4, taken from dark
    """
}

test "something white counts where no color should be near white" {
  expect key_with(:bright, 60, 52, 16, 12, [127, 127, 127]) == """
    #0000ff  35.1% dark
    #00ff00  43.7% medium
    #ff0000  21.2% bright
    moved: 32x20 at 52,44, taken from medium
    """
}
