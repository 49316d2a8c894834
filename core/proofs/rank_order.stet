// Why ranks are in the order of their rates.

part of rate

spec fn mantissa_of(float: Int) -> Int { leading_bit + float % leading_bit }

// 2 to the power of a float's exponent, before the bias is taken off.
spec fn scale_of(float: Int) -> Int { 1 << max(float / leading_bit, 0) }

// Whether a float is the greatest that's no more than the rate.
spec fn Rate.rounds_to(self, float: Int) -> Bool {
  (mantissa, unit) = (mantissa_of(float), scale_of(float) * @cycles)
  leading_bit <= float < 127 * leading_bit
    and mantissa * unit <= @value << exponent_bias < (mantissa + 1) * unit
}

pub spec fn Rate.has_rank(self, rank: Int) -> Bool {
  opaque

  claim if result { 0 < rank < top_rank - 1 }

  if @value == 0 { return rank == 1 }
  @rounds_to(rank / 2) and (rank % 2 == 0 or @value * @cycles < leading_bit)
}

// Multiplying both sides by a power of two.
proof fn scaling_brackets(mantissa: Int, unit: Int, number: Int, scale: Int) {
  require mantissa * unit <= number < (mantissa + 1) * unit, scale > 0
  claim mantissa * (scale * unit) <= number * scale < (mantissa + 1) * (scale * unit)
}

proof fn shifts_bracket(rate: Rate, float: Int, mantissa: Int, shift: Int) {
  spec below = mantissa * rate.cycles - 1

  require 0 <= shift < 63, float / leading_bit == exponent_bias - shift
  require mantissa == mantissa_of(float), rate.cycles < 1 << 28
  require below >> shift < rate.value <= (below + rate.cycles) >> shift

  claim rate.value > 0 and rate.rounds_to(float)

  number = rate.value * (1 << shift)
  scaling_brackets(mantissa, rate.cycles, number, scale_of(float))
  shift_of_sum(shift, exponent_bias - shift)
}

proof fn quotient_rounds(
  rate: Rate,
  value_shift: Int,
  cycles_shift: Int,
  shift: Int,
  mantissa: Int,
  exponent: Int,
) {
  spec (value, cycles) = (rate.value << value_shift, rate.cycles << cycles_shift)

  require 0 <= value_shift <= 62,
    0 <= cycles_shift <= 62,
    fraction_bits <= shift <= fraction_bits + 1
  require leading_bit <= mantissa < 2 * leading_bit
  require mantissa * cycles <= value << shift < (mantissa + 1) * cycles
  require exponent == exponent_bias - shift - value_shift + cycles_shift

  claim rate.rounds_to(exponent * leading_bit + mantissa - leading_bit)

  (float, rest) = (exponent * leading_bit + mantissa - leading_bit, exponent - cycles_shift)
  scaling_brackets(mantissa, cycles, value << shift, 1 << rest)
  prove (1 << rest) * cycles == scale_of(float) * rate.cycles by {
    shifts_add(rate.cycles, cycles_shift, rest)
  }

  prove (value << shift) * (1 << rest) == rate.value << exponent_bias
}

proof fn shifts_add(number: Int, first: Int, second: Int) {
  require first >= 0, second >= 0
  claim (number << first) << second == number << (first + second)
}

// The next float up is no more than any later one.
proof fn floats_rise(float: Int, later: Int) {
  require 0 <= float < later
  claim (mantissa_of(float) + 1) * scale_of(float) <= mantissa_of(later) * scale_of(later)

  (exponent, later_exponent) = (float / leading_bit, later / leading_bit)

  // A higher exponent at least doubles the scale, which outweighs any difference of mantissas.
  if exponent != later_exponent { prove 2 * scale_of(float) <= scale_of(later) }
}

// If x / a < high and low <= y / b, then x / a is below y / b by more than low - high.
proof fn fractions_compare(x: Int, a: Int, high: Int, y: Int, b: Int, low: Int) {
  require a > 0, b > 0, x < high * a, low * b <= y
  claim x * b < high * (a * b) and low * (a * b) <= y * a
}

proof fn lower_float_is_below(a: Rate, float: Int, b: Rate, later: Int) {
  require a.rounds_to(float), b.rounds_to(later), float < later
  claim a.value * b.cycles < b.value * a.cycles

  (high, low) = ((mantissa_of(float) + 1) * scale_of(float), mantissa_of(later) * scale_of(later))
  floats_rise(float, later)
  mul_monotonic(high, low, a.cycles * b.cycles)
}

// Rates of one float differ by less than 1 part in 2^23. If theirs were whole numbers below 2^23,
// they'd have to be equal.
proof fn same_float_is_near(a: Rate, b: Rate, float: Int) {
  spec (lesser, greater) = (a.value * b.cycles, b.value * a.cycles)

  require a.rounds_to(float), b.rounds_to(float)

  claim greater * leading_bit < lesser * (leading_bit + 1)

  (mantissa, scale) = (mantissa_of(float), scale_of(float))
  fractions_compare(
    b.value << exponent_bias,
    b.cycles,
    (mantissa + 1) * scale,
    a.value << exponent_bias,
    a.cycles,
    mantissa * scale,
  )
}

proof fn exact_floats_are_equal(a: Rate, b: Rate, float: Int) {
  spec (lesser, greater) = (a.value * b.cycles, b.value * a.cycles)

  require a.rounds_to(float), b.rounds_to(float)
  require a.value * a.cycles < leading_bit, b.value * b.cycles < leading_bit

  claim lesser >= greater

  same_float_is_near(a, b, float)

  // Whole numbers that are so near, and yet differ, are both above 2^23. But these two multiply to
  // less than 2^46.
  if lesser < greater {
    prove lesser > leading_bit
    mul_monotonic(leading_bit, lesser, greater)
    mul_monotonic(a.value * a.cycles, leading_bit, b.value * b.cycles)
    prove lesser * greater == (a.value * a.cycles) * (b.value * b.cycles)
  }
}

proof fn ranks_compare(a: Rate, first: Rank, b: Rate, second: Rank) {
  require a.has_rank(first), b.has_rank(second)
  claim if first / 2 < second / 2 { a.value * b.cycles < b.value * a.cycles }
  claim if first == second and first % 2 == 1 { a.value * b.cycles >= b.value * a.cycles }

  if a.value > 0 and b.value > 0 {
    if first / 2 < second / 2 { lower_float_is_below(a, first / 2, b, second / 2) }
    if first == second and first % 2 == 1 { exact_floats_are_equal(a, b, first / 2) }
  }
}
