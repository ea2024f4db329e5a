import ./fixtures { SmallSide, noise }
import ./plain/tone as plain

test "any samples are toned as the plain code does" (width: SmallSide, a: i16, b: i16, seed: i32) {
  (low, high) =
    each((Int(min(a, b)), Int(max(a, b))), (0, 2040), (0, 2900), (-700, 2000), (-32_768, 32_767))
  planes = List.filled_by(3, c => noise(width, 30, low, high, Int(seed) + c))
  var counts = List.filled(levels, 0)
  for y in 0..30 {
    count(planes[0].rows[y], planes[1].rows[y], planes[2].rows[y], edit counts)
  }

  (tone, expected) = (Tone.from_counts(counts), plain.to_picture(planes))
  for y in 0..30 {
    var row = Row(width)
    padding = List.filled(row.colors[0].size - width, i16(0))
    tone.apply(planes.map(plane => plane.rows[y] + padding), edit row)
    for c in 0..3 { expect row.colors[c][..width] == expected.channel(y, c) }
  }
}
