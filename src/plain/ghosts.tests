import /src/fixtures { Visitor, room_shots, shots_with, study_of }

test "where nothing moved, the shots are left alone" {
  room = study_of(room_shots())
  expect cover(room.bracket.shots.map(own => own.to_picture()), room.motion, room.rough)
    == room_shots()
}

test "a visitor that isn't in the source gives way to the wall behind it" {
  room = study_of(shots_with([Visitor { shot: each(0, 1), left: 20, top: 40, light: 2.0 }]))
  covered = cover(room.bracket.shots.map(own => own.to_picture()), room.motion, room.rough)
  for k, empty in room_shots() {
    for y, row in empty.rows {
      for at, level in row { expect (Int(covered[k].rows[y][at]) - level).abs() <= 2 }
    }
  }
}
