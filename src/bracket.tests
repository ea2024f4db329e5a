import ./fixtures { bracket_of, gray_picture }

test "shots are put in order from dark to bright, and equal ones stay as given" {
  room = bracket_of([200, 10, 90, 10].map(level => gray_picture(1, 1, (_, _) => level)))
  expect room.given_as == [1, 3, 2, 0]
  expect room.shots.map(own => Int(own.to_picture().rows[0][0])) == [10, 10, 90, 200]
}

test "the order goes by all of the rows, even if a few of them say otherwise" {
  lit_row = each(0..16)
  striped = gray_picture(3, 16, (_, y) => if y == lit_row { 17 } else { 0 })
  expect bracket_of([striped, gray_picture(3, 16, (_, _) => 1)]).given_as == [1, 0]
}
