// Tables that decode two of a block's coefficients in one step.
import ./jpeg_blocks { Huffman, Symbol }

pub const step_bits = 13

// From its lowest bit up, a step has:
// - 6 bits for how far ahead the second coefficient is, and 1 for whether that ends the block
// - 9 for the first coefficient
// - 4 for how many bits the step takes, and 4 for how far ahead the first coefficient is
// - 8 for the second coefficient
// A lone coefficient is the first, and hides a second in the same place. A step of 0 means that the
// next symbol has to be read by itself.
pub type Step = u32

pub inline fn second_at(step: Step) -> u32 { step & 63 }
pub inline fn length(step: Step) -> u32 { (step >> 16) & 15 }
pub inline fn first_at(step: Step) -> u32 { (step >> 20) & 15 }

// How many coefficients the step passes, unless the block ends sooner.
pub inline fn reach(step: Step) -> u32 { (step & 127) + 1 }

// Returns the first coefficient's 16 bits below the second's.
pub inline fn coefficients(step: Step) -> u32 {
  (u32.wrap(i32.wrap(step <<% 16) >> 23) & 0xffff) | (u32.wrap(i32.wrap(step) >> 24) <<% 16)
}

pub data Codes { dc: Huffman, ac: Huffman }

// Returns none if these bits can't come next in a block.
pub fn Codes.symbol_at(self, starts_block: Bool, next: u64) -> Symbol? {
  if not starts_block { return @ac.symbol_at(next) }
  symbol = try @dc.symbol_at(next)
  if symbol.zeros == 0 { symbol } else { none }
}

// Adds a step for all the bits that may start a block, and then for all that may come later.
pub fn Codes.add_steps(self, edit steps: List<Step>) {
  for starts_block in [true, false] {
    end = steps.size + (1 << step_bits)
    while steps.size < end {
      step = @step_for(starts_block, u64(steps.size) <<% (64 - step_bits))
      steps.push(step)
    }
  }
}

fn Codes.step_for(self, starts_block: Bool, next: u64) -> Step {
  one = @symbol_at(starts_block, next) else return 0
  if one.length > step_bits or one.number.abs() > 255 { return 0 }
  if not starts_block and one.ends_block() { return packed(one.length, 0, 0, 64, 0) }

  if @symbol_at(false, next <<% one.length) is some(two)
      and one.length + two.length <= step_bits
      and two.number.abs() <= 127 {
    at = one.zeros + 1 + if two.ends_block() { 64 } else { two.zeros }
    return packed(one.length + two.length, one.zeros, one.number, at, two.number)
  }

  packed(one.length, one.zeros, one.number, one.zeros, 0)
}

fn packed(bits: Int, first_ahead: Int, first: i16, second_ahead: Int, second: i16) -> Step {
  low = second_ahead + ((Int(first) & 511) << 7)
  high = bits + (first_ahead << 4) + ((Int(second) & 255) << 8)
  u32(low + (high << 16))
}
