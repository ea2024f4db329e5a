// Passes many bytes at once through a table of 256.

// A vector can look up 128 bytes at once, so a table is kept in halves.
pub type Table = [[u8; 128]; 2]

pub inline fn of(entry: fn(u8) -> u8) -> Table {
  claim every key: u8 { result[key / 128][key % 128] == entry(key) }

  var table = [[u8(0); 128]; 2]
  for half in 0..2 {
    for k in 0..128 { table[half][k] = entry(u8(128 * half + k)) }
  }

  table
}

pub inline fn look_up(table: Table, keys: [u8; 64]) -> [u8; 64] {
  claim every k in 0..64 { result[k] == table[keys[k] / 128][keys[k] % 128] }

  var low = [u8(0); 128], high = [u8(0); 128], found = [u8(0); 64]
  for k in 0..128 { (low[k], high[k]) = (table[0][k], table[1][k]) }
  for k in 0..64 {
    (first, second) = (low[keys[k] & 127], high[keys[k] & 127])
    found[k] = if keys[k] < 128 { first } else { second }
  }

  found
}

test "each key finds its entry" (keys: [u8; 64]) {
  expect look_up(of(key => key *% 7), keys).list() == keys.map(key => key *% 7)
}
