import /src/fixtures { gray_picture }

// The orientation is the second entry.
fn big_endian_notes(number: u8) -> List<u8> {
  concat([
    "Exif",
    [0, 0],
    "MM",
    [0, 42, 0, 0, 0, 8, 0, 2],
    [7; 12],
    [1, 0x12, 0, 3, 0, 0, 0, 1, 0, number, 0, 0],
  ])
}

// Returns the rows of "abc" over "def", as they're shown with this orientation.
fn shown(number: u8) -> Text {
  stored = gray_picture(3, 2, (x, y) => Int('a') + 3 * y + x)
  upright = set_upright(stored, orientation_in(big_endian_notes(number)) else panic("it's valid"))
  List.filled_by(upright.height, y => upright.channel(y, 2).utf8_lossy()).join(" ")
}

expect shown(1) == "abc def"
expect shown(2) == "cba fed"
expect shown(3) == "fed cba"
expect shown(4) == "def abc"
expect shown(5) == "ad be cf"
expect shown(6) == "da eb fc"
expect shown(7) == "fc eb da"
expect shown(8) == "cf be ad"

test "the notes may be little-endian" {
  notes = concat([
    "Exif",
    [0, 0],
    "II",
    [42, 0, 8, 0, 0, 0, 1, 0],
    [0x12, 1, 3, 0, 1, 0, 0, 0, 3, 0, 0, 0],
  ])
  expect orientation_in(notes) == :upside_down
}

test "damaged notes are ignored" {
  expect orientation_in(big_endian_notes(each(0, 9))) is none
  notes = big_endian_notes(6)
  for size in 0..notes.size { expect orientation_in(notes[..size]) is none }
}
