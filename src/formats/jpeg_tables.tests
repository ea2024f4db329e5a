// Other programs wrote these, with the usual tables.
const at_92: [u8] = embed "../../test/busy/dark.jpg"
const at_85: [u8] = embed "samples/balloon.jpg"

test "the tables are those that other programs write" {
  tables = each(for_luma, for_color)
  expect at_92.contains(tables.steps_at(92)) and at_85.contains(tables.steps_at(85))
  for listing in [tables.first, tables.rest] {
    expect at_92.contains(concat([listing.counts, listing.symbols]))
  }
}

expect for_luma.steps_at(100) == [1; 64]
expect for_luma.steps_at(25)[..3] == [32, 22, 24]
expect for_luma.steps_at(1) == [255; 64]
