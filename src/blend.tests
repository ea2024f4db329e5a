import random
import ./fixtures { SmallSide, picture_of }
import ./picture { Picture }
import ./plain/blend as plain
import ./plain/weights as plain_weights

// Returns the rows of each color. `scores[y][k]` has the scores of shot k in row y.
fn blended(shots: [Picture], scores: [List<List<u32>>]) -> List<List<List<i16>>> {
  (width, height) = (shots[0].width, shots[0].height)
  (across, down) = (Span { start: 0, end: width }, Span { start: 0, end: height })
  all = extents(width, height, across, down, layers.depth_for(width, height))
  var blender = Blender(all, shots.size, true), out = Output(width, 0, all, shots.size, true)
  for y in 0..height {
    for k, own in shots {
      for c, edit samples in blender.pixels[y % kept_pixel_rows][k].colors {
        samples[..width].copy_from(own.channel(y, c))
      }
    }

    blender.weigh(y, (_, k, edit own) => {
      for x, score in scores[y][k] { own[x] = score }
    })

    blender.pass_on(y, edit out)
  }

  layers.rebuild(out.layers).map(color => List.filled_by(height, y => copy color.row(y)[..width]))
}

// Half of the samples are black or white, where overflows hide.
fn harsh_picture(width: Side, height: Side, edit rng: random.Rng) -> Picture {
  picture_of(width, height, (x, y) => {
    [rng.below(256), 255 * rng.below(2), 255 * Int(x % 9 > 0 or y % 7 > 0)]
  })
}

test "splitting a picture and rebuilding it returns it exactly" (
  width: SmallSide,
  height: SmallSide,
  seed: Int,
) {
  var rng = random.new(seed)
  original = harsh_picture(width, height, edit rng)
  rebuilt = blended([original], List.filled(height, blank<u32>(1, width, 1)))
  for c, rows in rebuilt {
    expect rows
      == List.filled_by(height, y => original.channel(y, c).map(sample => 8 * i16(sample)))
  }
}

test "the blend is the plain one" (across: SmallSide, height: SmallSide, seed: Int) {
  var rng = random.new(seed)
  width = across + 40 * rng.below(2)
  shots = List.filled_by(2 + rng.below(6), _ => harsh_picture(width, height, edit rng))
  scores = List.filled_by(height, _ => List.filled_by(shots.size, k => {
    List.filled_by(width, x => u32(if x < 8 { Int(k == 0) } else { rng.below(4).pow(9) }))
  }))

  rows = scores.map(row => plain_weights.Row.from_scores(width, row, List.filled(width, none)))
  ours = blended(shots, scores)
  for c, expected in plain.blend_colors(shots, rows) { expect ours[c] == expected.rows }
}
