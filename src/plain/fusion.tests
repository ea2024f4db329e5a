import /src/fixtures { SmallSide, Visitor, random_picture, room_shots, shots_with, study_of }
import /src/in_memory

// What these tests find in the picture goes for the command's too.
fn fuse_both(shots: [Picture]) -> Fusion {
  room = study_of(shots)
  fused = fuse(room)
  expect in_memory.fuse(room).picture == fused.picture
  fused
}

// Whether two pixels are clearly different, and neither is murky or nearly white.
fn shows_stripe(shot: Picture, dim: (Int, Int), light: (Int, Int)) -> Bool {
  (low, high) = (Int(shot.channel(dim.1, 1)[dim.0]), Int(shot.channel(light.1, 1)[light.0]))
  60 <= low and low + 20 <= high and high <= 245
}

fn shows_room(shot: Picture) -> Bool { shows_stripe(shot, (21, 50), (22, 50)) }
fn shows_view(shot: Picture) -> Bool { shows_stripe(shot, (72, 21), (72, 22)) }

test "the picture shows both the room and the view, as no shot does" {
  shots = room_shots()
  expect not shots.any(shot => shows_room(shot) and shows_view(shot))
  fused = fuse_both(shots).picture
  expect shows_room(fused)
  expect shows_view(fused)
}

test "the order of the shots doesn't matter" {
  shots = room_shots()
  expect fuse_both([shots[2], shots[0], shots[1]]).picture == fuse_both(shots).picture
}

test "the same shot twice comes out unchanged" (width: SmallSide, height: SmallSide, seed: Int) {
  shot = random_picture(width, height, seed)
  expect fuse_both([shot, shot]).picture == shot
}

type Left = Int where 0 <= it <= 48
type Top = Int where 0 <= it <= 56
type Shot = Int where 0 <= it < 3

test "a visitor takes its weight from just one shot" (shot: Shot, left: Left, top: Top) {
  fused = fuse_both(shots_with([Visitor { shot, left, top, light: 2.0 }]))
  source = fused.motion.places[0].shot
  for row in fused.weights[top..top + 8] {
    for k, of_shot in row.by_shot {
      expect of_shot[left..left + 8] == [i16(if k == source { weights.total } else { 0 }); 8]
    }
  }
}

test "a visitor that's left out leaves no trace, however it looked" {
  (shot, left, top) = each((1, 20, 40), (2, 68, 16))
  pictures = [0.01, 0.04].map(light => {
    fuse_both(shots_with([Visitor { shot, left, top, light }])).picture
  })

  expect pictures[0] == pictures[1]
}

test "something that crosses the wall is left out everywhere" {
  visitors = List.filled_by(3, shot => Visitor { shot, left: 4 + 32 * shot, top: 52, light: 0.01 })
  fused = fuse_both(shots_with(visitors))
  expect fused.motion.places.size == 3
  expect visitors.map(visitor => fused.picture.channel(56, 1)[visitor.left + 4] < 70)
    == [false, false, false]
}

test "where nothing moved, the blend has the weights that the map shows" (
  shot: Shot,
  left: Left,
  top: Top,
) {
  shots = shots_with([Visitor { shot, left, top, light: 2.0 }])
  fused = fuse_both(shots)
  for y, row in share_among_copies(fused.weights, shots, fused.motion) {
    for k, of_shot in row.by_shot {
      for x, weight in of_shot {
        if fused.motion.source_at(x, y) is none { expect weight == fused.weights[y].by_shot[k][x] }
      }
    }
  }
}
