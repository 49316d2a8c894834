// Value per cycle, kept as a fraction so that comparing two is exact.
import ./job { Cycles, Value }

pub data Rate { value: Value, cycles: Cycles }

pub fn Rate.is_below(self, other: Rate) -> Bool {
  i128(@value) * other.cycles < i128(other.value) * @cycles
}

// A rate boiled down to 31 bits, so that a vector can compare many at once. It's the rate rounded
// down to a float of 24 significant bits, followed by a bit that's set if the rank is exact.
//
// Two rates are in the order of their ranks, unless the ranks are close and one isn't exact.
pub type Rank = Int where 0 <= it <= top_rank

// The rank of work that may not be given up.
pub const top_rank = (1 << 31) - 1

const fraction_bits = 23

// The bits that an F64's fraction has beyond those, and what to take off its exponent so that
// every rate's fits in 7 bits.
const dropped_bits = 52 - fraction_bits
const exponent_offset = 1023 - 64

pub inline fn Rate.rank(self) -> Rank {
  if (@value | @cycles) >= 1 << 28 { return @large_rank() }

  // The quotient of numbers this small can't be near enough to a 24-bit float to round up to it.
  rounded = rounded_down(F64(@value) / F64(@cycles), 0)

  // Two rates that pass this test and aren't equal differ by more than 1 part in 2^23.
  2 * rounded + Int(@value * @cycles < 1 << fraction_bits)
}

fn Rate.large_rank(self) -> Rank {
  if @value == 0 { return 1 }
  shift = 25 + Int(u64(@cycles).bit_width()) - Int(u64(@value).bit_width())
  scaled = (i128(@value) << max(shift, 0)) / (i128(@cycles) << max(-shift, 0))
  2 * rounded_down(F64(Int(scaled)), shift)
}

// The exponent and fraction of `scaled` / 2^`shift`, or 0 for 0.
inline fn rounded_down(scaled: F64, shift: Int) -> Int {
  bits = Int(scaled.bits() >> dropped_bits)
  max(bits - (exponent_offset + shift) * (1 << fraction_bits), 0)
}

// Whether every rate of this rank is the same.
pub fn is_exact(rank: Int) -> Bool { (rank & 1) == 1 }

// Whether two ranks differ only in being exact, if at all.
pub fn are_close(first: Int, second: Int) -> Bool { (first | 1) == (second | 1) }
