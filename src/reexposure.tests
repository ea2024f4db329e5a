import ./fixtures { gray_picture }

test "levels are translated through the shots between" {
  responses = response.learn_all([1, 2, 4].map(gain => gray_picture(64, 1, (x, _) => gain * x)))
  expect translations_to(2, responses, 0).map(levels => Int(levels[40])) == [160, 80, 40]
  expect translations_to(0, responses, 0).map(levels => Int(levels[40])) == [40, 20, 10]
}
