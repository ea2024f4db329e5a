import ./fixtures { gray_picture }

test "levels are translated through the shots between" {
  shots = [1, 2, 4].map(gain => Shot.of(gray_picture(64, 1, (x, _) => gain * x)))
  responses = response.learn_all(Tally.of_all(shots))
  expect translations_to(2, responses, 0).map(levels => Int(levels[40])) == [160, 80, 40]
  expect translations_to(0, responses, 0).map(levels => Int(levels[40])) == [40, 20, 10]
}
