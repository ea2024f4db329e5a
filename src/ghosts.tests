import ./bracket
import ./fixtures { Visitor, room_shots, shots_with }
import ./response

test "where nothing moved, the shots are left alone" {
  room = bracket.of(room_shots())
  responses = response.learn_all(room.shots)
  expect cover(room.shots, motion.detect(room, responses), reexposure.of(responses)) == room.shots
}

test "a visitor that isn't in the source gives way to the wall behind it" {
  room = bracket.of(shots_with([Visitor { shot: each(0, 1), left: 20, top: 40, light: 2.0 }]))
  responses = response.learn_all(room.shots)
  covered = cover(room.shots, motion.detect(room, responses), reexposure.of(responses))
  for k, empty in room_shots() {
    for y, row in empty.rows {
      for at, level in row { expect (Int(covered[k].rows[y][at]) - level).abs() <= 2 }
    }
  }
}
