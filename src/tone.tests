import ./fixtures { SmallSide, noise }
import ./plain/tone as plain

test "any samples are toned as the plain code does" (width: SmallSide, a: i16, b: i16, seed: i32) {
  (low, high) =
    each((Int(min(a, b)), Int(max(a, b))), (0, 2040), (0, 2900), (-700, 2000), (-32_768, 32_767))
  var planes = List.filled_by(3, c => noise(width, 30, low, high, Int(seed) + c))
  detail = planes.map(plane => {
    var color = Sheet(width, 0, 30)
    for y, row in plane.rows { color.row(y)[..width].copy_from(row) }
    color
  })

  (tone, expected) = (Tone(detail, []), plain.to_picture(planes))
  for y in 0..30 {
    var row = Row(width)
    tone.apply(detail.map(color => copy color.row(y)[..row.colors[0].size]), edit row)
    for c in 0..3 { expect row.colors[c][..width] == expected.channel(y, c) }
  }
}
