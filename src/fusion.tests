import ./fixtures { SmallSide, random_picture, room_shots }

// Whether two pixels are clearly different, and neither is murky or nearly white.
fn shows_stripe(shot: Picture, dim: (Int, Int), light: (Int, Int)) -> Bool {
  (low, high) = (Int(shot.channel(dim.1, 1)[dim.0]), Int(shot.channel(light.1, 1)[light.0]))
  60 <= low and low + 20 <= high and high <= 245
}

fn shows_room(shot: Picture) -> Bool { shows_stripe(shot, (21, 50), (22, 50)) }
fn shows_view(shot: Picture) -> Bool { shows_stripe(shot, (72, 21), (72, 22)) }

test "the picture shows both the room and the view, as no shot does" {
  shots = room_shots()
  expect not shots.any(shot => shows_room(shot) and shows_view(shot))
  fused = fuse(bracket.of(shots))
  expect shows_room(fused)
  expect shows_view(fused)
}

test "the order of the shots doesn't matter" {
  shots = room_shots()
  expect fuse(bracket.of([shots[2], shots[0], shots[1]])) == fuse(bracket.of(shots))
}

test "the same shot twice comes out unchanged" (width: SmallSide, height: SmallSide, seed: Int) {
  shot = random_picture(width, height, seed)
  expect fuse(bracket.of([shot, shot])) == shot
}
