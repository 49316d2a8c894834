// Value per cycle, kept as a fraction so that comparing two is exact.

part proofs/rank_order

import ./job { Cycles, Value }

pub data Rate { value: Value, cycles: Cycles }

pub fn Rate.is_below(self, other: Rate) -> Bool {
  claim result == (@value * other.cycles < other.value * @cycles)

  i128(@value) * other.cycles < i128(other.value) * @cycles
}

// A rate boiled down to 31 bits, so that a vector can compare many at once. It's the rate rounded
// down to a float of 24 significant bits, followed by a bit that's set if the rank is exact.
//
// Two rates are in the order of their ranks, unless the ranks are close and one isn't exact.
pub type Rank = Int where 0 <= it <= top_rank

// The rank of work that may not be given up.
pub const top_rank = (1 << 31) - 1

// That the tree's ranks are those of its jobs isn't proved, so what they pick is checked.
pub fn ranks_are_wrong() -> never { panic("the ranks lead to a refinement that can be given up") }

const fraction_bits = 23

// A float's fraction has this bit above it, which isn't stored.
const leading_bit = 1 << fraction_bits

// A float stands for its fraction and leading bit, times 2 to the power of its exponent less this.
// That makes every rate's exponent fit in 7 bits.
const exponent_bias = 64 + fraction_bits

// The bits that an F64's fraction has beyond a float's, and how much higher its exponent is.
const dropped_bits = 52 - fraction_bits
const exponent_offset = 1023 - 64

pub inline fn Rate.rank(self) -> Rank {
  claim @has_rank(result)

  if (@value | @cycles) >= 1 << 28 { return @rank_by_integers() }

  // The quotient of numbers this small can't be near enough to a 24-bit float to round up to it.
  // The prover can't follow an F64's bits, so that's checked, which is quicker than dividing.
  bits = Int((F64(@value) / F64(@cycles)).bits() >> dropped_bits)
  rounded = bits - exponent_offset * leading_bit
  if not @is_seen_to_round_to(rounded) { return @rank_by_integers() }

  // Two rates that pass this test and aren't equal differ by more than 1 part in 2^23.
  2 * rounded + Int(@value * @cycles < leading_bit)
}

inline fn Rate.is_seen_to_round_to(self, float: Int) -> Bool {
  require @value < 1 << 28, @cycles < 1 << 28
  claim if result { @value > 0 and @rounds_to(float) }

  shift = exponent_bias - (float >> fraction_bits)
  if not (0 <= shift < 63) { return false }

  mantissa = leading_bit + (float & (leading_bit - 1))
  below = mantissa * @cycles - 1
  is_right = (below >> shift < @value) & (@value <= (below + @cycles) >> shift)
  proof if is_right { shifts_bracket(self, float, mantissa, shift) }
  is_right
}

fn Rate.rank_by_integers(self) -> Rank {
  claim @has_rank(result)

  if @value == 0 { return 1 }

  (value_shift, cycles_shift) = (spare_bits(@value), spare_bits(@cycles))
  (value, cycles) = (@value << value_shift, @cycles << cycles_shift)
  shift = fraction_bits + Int(value < cycles)
  mantissa = quotient(value, shift, cycles)
  exponent = exponent_bias - shift - value_shift + cycles_shift
  proof quotient_rounds(self, value_shift, cycles_shift, shift, mantissa, exponent)
  2 * (exponent * leading_bit + mantissa - leading_bit)
}

// How far a number can be shifted left, and still be an Int.
inline fn spare_bits(number: Int) -> Int {
  require number > 0
  claim 0 <= result <= 62 and 1 << 62 <= number << result < 1 << 63

  63 - u64(number).bit_width()
}

// The first 24 bits of the quotient of two numbers that both have 63.
inline fn quotient(value: Int, shift: Int, cycles: Int) -> Int {
  require value >= 1 << 62, cycles >= 1 << 62, shift == fraction_bits + Int(value < cycles)
  claim leading_bit <= result < 2 * leading_bit
  claim result * cycles <= value << shift < (result + 1) * cycles

  Int((i128(value) << shift) / cycles)
}

// Whether every rate of this rank is the same.
pub fn is_exact(rank: Int) -> Bool { (rank & 1) == 1 }

// Whether two ranks differ only in being exact, if at all.
pub fn are_close(first: Int, second: Int) -> Bool { (first | 1) == (second | 1) }

// The lowest rank that's above this one and isn't close to it, which is the first that's higher in
// more than the bit for being exact. Any rate that's ranked so high is certainly the higher one.
pub fn clearly_above(rank: Int) -> Int {
  proved require rank <= top_rank
  claim rank < result <= top_rank + 1

  (rank | 1) + 1
}

pub proof fn ranks_keep_order(a: Rate, b: Rate) {
  spec (first, second) = (a.rank(), b.rank())

  claim first < top_rank and not are_close(first, top_rank)
  claim if not are_close(first, second) or (is_exact(first) and is_exact(second)) {
    (first < second) == a.is_below(b) and (second < first) == b.is_below(a)
  }

  ranks_compare(a, first, b, second)
  ranks_compare(b, second, a, first)
}
