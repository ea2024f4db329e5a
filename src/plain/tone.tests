import /src/fixtures { plane_of }

// Returns what becomes of a row of gray levels, which may be beyond black and white.
fn toned(grays: [Int]) -> List<u8> {
  gray = plane_of(grays.size, 1, (x, _) => i16(grays[x] * 8))
  copy to_picture([gray, gray, gray]).channel(0, 1)
}

test "levels that fit are left alone" {
  expect toned(List.filled_by(256, i => i)) == List.filled_by(256, i => u8(i))
}

test "levels beyond white stay apart" {
  expect toned([0, 60, 128, 200, 255, 300, 345]) == [0, 60, 128, 186, 218, 238, 255]
}

test "levels beyond black stay apart" {
  expect toned([-90, -45, 0, 55, 128, 255]) == [0, 17, 37, 69, 128, 255]
}

test "one glint doesn't dull the rest" {
  expect toned([2000] + List.filled(999, 240)) == [255] + List.filled(999, u8(240))
}

test "a brighter sample never comes out darker" (a: i16, b: i16, darkest: i16, brightest: i16) {
  expect ease(min(a, b), darkest, brightest) <= ease(max(a, b), darkest, brightest)
}

test "a sky beyond white stays as blue as it was" {
  sky = [220, 260, 330].map(level => plane_of(1, 1, (_, _) => i16(level * 8)))
  expect to_picture(sky).rows == [[145, 185, 255]]
}
