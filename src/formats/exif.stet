// A camera that's held on its side saves the pixels as it saw them, and notes which way is up.
import cursor
import /src/picture { Picture }

// The cases are in the order of Exif's numbers, from 1. To show a picture upright, swap its axes
// if the table says so, after reversing those of the stored picture that it names.
pub table Orientation | reverses_x: Bool | reverses_y: Bool | swaps_axes: Bool {
  upright             | false            | false            | false
  mirrored            | true             | false            | false
  upside_down         | true             | true             | false
  flipped             | false            | true             | false
  transposed          | false            | false            | true
  turned_left         | false            | true             | true
  transversed         | true             | true             | true
  turned_right        | true             | false            | true
}

const orientation_tag = 0x0112

// Returns the orientation in a JPEG's APP1 segment. Like a viewer, it ignores damaged notes.
pub fn orientation_in(segment: [u8]) -> Orientation? {
  notes = try segment.strip_prefix(concat(["Exif", [0, 0]]))
  number = find_orientation(notes) catch cursor.Error(_) { return none }
  Orientation.all.get((try number) - 1)
}

fn find_orientation(notes: [u8]) -> Int? {
  var input = cursor.new(notes)
  order: cursor.ByteOrder = if input.bytes(4).starts_with("II") { :little } else { :big }
  var entries = cursor.new(try notes.slice(input.u32(order), notes.size))
  for _ in 0..Int(entries.u16(order)) {
    var entry = cursor.new(entries.bytes(12))
    if entry.u16(order) == orientation_tag {
      _ = entry.bytes(6)  // Its type and its count are always the same.
      return Int(entry.u16(order))
    }
  }

  none
}

pub fn set_upright(take stored: Picture, orientation: Orientation) -> Picture {
  if orientation is :upright { return stored }
  (width, height) = if orientation.swaps_axes {
    (stored.height, stored.width)
  } else {
    (stored.width, stored.height)
  }

  picture.from_rows(width, height, y => {
    var row = List.filled(3 * width, u8(0))
    for x in 0..width {
      (across, down) = if orientation.swaps_axes { (y, x) } else { (x, y) }
      from_x = if orientation.reverses_x { stored.width - 1 - across } else { across }
      from_y = if orientation.reverses_y { stored.height - 1 - down } else { down }
      for channel in 0..3 {
        row[channel * width + x] = stored.channel(from_y, channel)[from_x]
      }
    }

    row
  })
}
