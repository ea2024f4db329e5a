import random
import /src/fixtures { random_picture }
import /src/in_memory { encode }
import /src/plain/jpeg as plain
import ./made_up_jpeg

test "files of any kind are read side by side, each with its own outcome" (seed: Int) {
  var rng = random.new(seed)
  (drawn, photos) =
    (random_picture(9, 5, seed), List.filled_by(2, _ => made_up_jpeg.any_file(30, edit rng)))
  cut_short = copy photos[0][..photos[0].size - 9]
  files = [photos[0], encode(drawn, :png), cut_short, [1, 2], photos[1], encode(drawn, :ppm)]
  outcomes = finish_all(files.map(file => start(file)), each(1, 2, 6))

  expect outcomes.size == 6
  expect outcomes[2] is :failed(:truncated) and outcomes[3] is :failed(:unknown_format)
  for (at, expected) in [
    (0, plain.decode(photos[0])),
    (1, drawn),
    (4, plain.decode(photos[1])),
    (5, drawn),
  ] {
    expect outcomes[at] is :read(own) and own.to_picture() == expected
  }
}
