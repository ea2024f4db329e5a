import ./bracket
import ./fixtures { Visitor, gray_picture, room_shots, shots_with }

test "where nothing moved, the shots are left alone" {
  room = bracket.of(room_shots())
  responses = response.learn_all(room.shots)
  expect cover(room.shots, motion.detect(room, responses), responses) == room.shots
}

test "a visitor that isn't in the source gives way to the wall behind it" {
  room = bracket.of(shots_with([Visitor { shot: each(0, 1), left: 20, top: 40, light: 2.0 }]))
  responses = response.learn_all(room.shots)
  covered = cover(room.shots, motion.detect(room, responses), responses)
  for k, empty in room_shots() {
    for y, row in empty.rows {
      for at, level in row { expect (Int(covered[k].rows[y][at]) - level).abs() <= 2 }
    }
  }
}

test "levels are translated through the shots between" {
  responses = response.learn_all([1, 2, 4].map(gain => gray_picture(64, 1, (x, _) => gain * x)))
  expect translations_to(2, responses, 0).map(levels => Int(levels[40])) == [160, 80, 40]
  expect translations_to(0, responses, 0).map(levels => Int(levels[40])) == [40, 20, 10]
}
