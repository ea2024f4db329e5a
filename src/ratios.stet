// Exact division.

// Returns the nearest whole number to amount / whole. Halves go up.
pub inline fn rounded(amount: Int, whole: Int) -> Int {
  require amount >= 0, whole >= 1
  claim is_rounded(result, amount, whole)

  (amount + whole / 2) / whole
}

pub spec fn is_rounded(nearest: Int, amount: Int, whole: Int) -> Bool {
  (2 * nearest - 1) * whole <= 2 * amount < (2 * nearest + 1) * whole
}

pub const largest_whole = 0xf000_0000
pub type Amount = u32 where it < 1 << 16

// Returns amount * part / whole, rounded down, or 0 if the whole is 0. The part can't be more than
// the whole, nor that more than `largest_whole`.
//
// It's for vectors, which can only divide floats. Those give the nearest whole number or so, which
// is the answer or one more. What that leaves over is within about half of the whole, so its low 32
// bits are enough to tell its sign.
pub inline fn part_of(amount: Amount, part: u32, whole: u32) -> u32 {
  nearest = u32((F32(amount) * (F32(part) / F32(whole)) + 0.5).to_int_clamped(0, 0xffff))
  over = amount *% part -% nearest *% whole
  nearest - (over >> 31)
}

test "a part is exact, even just beside a whole number" (amount: u16, answer: u16, size: u32) {
  whole = Int(size) % largest_whole + 1
  exact = whole * min(answer, amount) / max(amount, 1)
  for part in max(exact - 2, 0)..=min(exact + 2, whole) {
    expect part_of(amount, u32(part), u32(whole)) == Int(amount) * part / whole
  }
}

expect part_of(9, 0, 0) == 0
