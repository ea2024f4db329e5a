import ./fixtures { SmallSide, noise }
import ./plain/tone as plain

test "any samples are toned as the plain code does" (width: SmallSide, a: i16, b: i16, seed: i32) {
  (low, high) =
    each((Int(min(a, b)), Int(max(a, b))), (0, 2040), (0, 2900), (-700, 2000), (-32_768, 32_767))
  var planes = List.filled_by(3, c => noise(width, 30, low, high, Int(seed) + c))
  detail: Layer = List.filled_by(30, y => [planes[0].rows[y], planes[1].rows[y], planes[2].rows[y]])
  tone = Tone(detail, [])
  for y, expected in plain.to_picture(planes).rows {
    var row = List.filled(3 * width, u8(0))
    tone.apply(detail[y], edit row)
    expect row == expected
  }
}
