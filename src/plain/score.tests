import /src/fixtures { SmallSide, gray_picture, picture_of, random_picture }

fn flat_score(color: [Int; 3]) -> u32 { score_row(picture_of(3, 3, (_, _) => color), 1)[1] }

test "a pixel scores higher as it nears middle gray" {
  dark = [0, 8, 25, 60, 100, 128].map(level => flat_score([level; 3]))
  bright = [255, 247, 230, 195, 155, 128].map(level => flat_score([level; 3]))
  for i in 1..6 {
    expect dark[i - 1] < dark[i]
    expect bright[i - 1] < bright[i]
  }
}

test "one burnt-out color spoils a pixel" {
  expect flat_score([128, 128, 255]) < flat_score([20, 20, 20])
}

test "detail raises a pixel's score, from whichever side" {
  neighbor = each((0, 1), (2, 1), (1, 0), (1, 2))
  shot = gray_picture(3, 3, (x, y) => if (x, y) == neighbor { 116 } else { 100 })
  expect score_row(shot, 1)[1] == 2 * flat_score([100; 3])
}

test "a picture's edge isn't taken for detail" {
  expect score_row(gray_picture(2, 2, (_, _) => 90), each(0, 1)) == [flat_score([90; 3]); 2]
}

test "every pixel has a score above zero" (width: SmallSide, seed: Int) {
  scores = score_row(random_picture(width, 2, seed), 0)
  expect scores.size == width and scores.all(score => score > 0)
}
