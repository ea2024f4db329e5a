// Shows where each part of the picture came from.
import codec
import parallel
import /src/motion { Motion }
import /src/picture { Picture }
import ./weights

// The colors run from blue for the darkest shot, through green, to red for the brightest. With
// three shots, each color of the map is the weight of one shot.
pub fn color_of(shot: Int, shots: Int) -> [u8; 3] {
  require 0 <= shot < shots, shots >= 2

  along = 510 * shot / (shots - 1) - 255
  [u8(max(along, 0)), u8(255 - along.abs()), u8(max(-along, 0))]
}

// Mixes the shots' colors by their weights, and outlines each place in white.
pub fn draw(rows: [weights.Row], motion: Motion) -> Picture {
  width = rows[0].width
  picture.from_rows(width, rows.size, y => {
    var sums = List.filled(3 * width, i32(0))
    for shot, of_shot in rows[y].by_shot {
      for channel, level in color_of(shot, rows[y].by_shot.size) {
        add_color(of_shot, level, edit sums.chunk(channel, width))
      }
    }

    var row = sums.map(sum => u8((sum + weights.total / 2) >> weights.total_bits))
    for x in 0..width {
      if is_outline(motion, x, y, width, rows.size) {
        for channel in 0..3 { row[channel * width + x] = 255 }
      }
    }

    row
  })
}

simd fn add_color(of_shot: [i16], level: u8, edit sums: [i32]) {
  require of_shot.size == sums.size

  for x in 0..sums.size { sums[x] += i32(of_shot[x]) * i32(level) }
}

// The outline is on the place's own pixels, so it hides no weights that differ from those inside.
inline fn is_outline(motion: Motion, x: Int, y: Int, width: Int, height: Int) -> Bool {
  if motion.source_at(x, y) is none { return false }
  x == 0
    or y == 0
    or x == width - 1
    or y == height - 1
    or motion.source_at(x - 1, y) is none
    or motion.source_at(x + 1, y) is none
    or motion.source_at(x, y - 1) is none
    or motion.source_at(x, y + 1) is none
}

// Returns the map's key: a line for each shot and each place. Names go from dark to bright.
pub fn key(rows: [weights.Row], motion: Motion, names: [Str]) -> List<Text> {
  pixels = F64(rows.size * rows[0].width)
  var lines = List<Text>()
  for shot, name in names {
    weight = parallel.map(rows, row => row.by_shot[shot].sum(part => Int(part))).sum()
    percent = 100.0 * F64(weight) / F64(weights.total) / pixels
    lines.push(
      "#{codec.hex(color_of(shot, names.size))} {percent.to_fixed(1).pad_start(5)}% {name}"
    )
  }

  for place in motion.places {
    (across, down) = (place.across, place.down)
    size = "{across.end - across.start}x{down.end - down.start}"
    lines.push("moved: {size} at {across.start},{down.start}, taken from {names[place.shot]}")
  }

  lines
}
