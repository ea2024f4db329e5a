import /src/fixtures { Visitor, shots_with, study_of }
import ./fusion { Fusion }

fn fused_room() -> Fusion {
  fusion.fuse(study_of(shots_with([Visitor { shot: 1, left: 16, top: 40, light: 0.01 }])))
}

fn color_at(map: Picture, x: Int, y: Int) -> List<u8> {
  List.filled_by(3, channel => map.channel(y, channel)[x])
}

expect List.filled_by(2, shot => codec.hex(color_of(shot, 2))) == ["0000ff", "ff0000"]

expect List.filled_by(5, shot => codec.hex(color_of(shot, 5)))
  == ["0000ff", "007f80", "00ff00", "7f8000", "ff0000"]

test "with three shots, each color is one shot's weight" {
  fused = fused_room()
  map = draw(fused.weights, fused.motion)
  for x in 0..map.width {
    expected = fused.weights[20].by_shot.reversed()
      .map(of_shot => (255.0 * F64(of_shot[x]) / 4096.0).round())
    expect color_at(map, x, 20).map(level => F64(level)) == expected
  }
}

test "a place is one shot's color, with a white outline" {
  fused = fused_room()
  map = draw(fused.weights, fused.motion)
  for y in 32..56 {
    for x in 8..32 {
      is_inside = 8 < x < 31 and 32 < y < 55
      expect codec.hex(color_at(map, x, y)) == if is_inside { "ff0000" } else { "ffffff" }
    }
  }
}

test "the key lists the shots and the places" {
  halves = weights.Row.from_scores(2, [[1, 0], [1, 1], [0, 3]], [none, none])
  expect key([halves], fused_room().motion, ["a.png", "b.png", "c.png"]).join("\n") == """
    #0000ff  25.0% a.png
    #00ff00  37.5% b.png
    #ff0000  37.5% c.png
    moved: 24x24 at 8,32, taken from c.png
    """
}
