import random

test "rates that a float couldn't tell apart are ordered" {
  most = Int.max_value()
  lower = Rate { value: most, cycles: most - 1 }
  higher = Rate { value: most - 1, cycles: most - 2 }
  expect lower.is_below(higher) and not higher.is_below(lower)
}

test "equal fractions tie" {
  (half, two_quarters) = (Rate { value: 1, cycles: 2 }, Rate { value: 2, cycles: 4 })
  expect not half.is_below(two_quarters) and not two_quarters.is_below(half)
}

test "every rate is clearly below the top rank" (rate: Rate) {
  expect rate.rank() < top_rank and not are_close(rate.rank(), top_rank)
}

test "the rank that's clearly above another is the first that isn't close to it" (rank: Rank) {
  above = clearly_above(rank)
  expect above > rank and not are_close(above, rank) and are_close(above - 1, rank)
}

fn expect_ranks_agree(a: Rate, b: Rate) {
  (first, second) = (a.rank(), b.rank())
  expect first < top_rank - 1
  if not are_close(first, second) or (is_exact(first) and is_exact(second)) {
    expect (first < second) == a.is_below(b) and (second < first) == b.is_below(a)
  }
}

test "the highest and lowest rates have ranks in order" {
  most = Int.max_value()
  first = Rate { value: each(0, 1, most), cycles: each(1, most) }
  expect_ranks_agree(first, Rate { value: each(0, 1, most), cycles: each(1, most) })
}

// The second rate is as near to the first as its cycles allow, on one side or the other.
test "ranks order rates that are nearly equal" (seed: u32) {
  var rng = random.new(seed)
  for _ in 0..200 {
    bits = rng.between(1, if rng.chance(0.5) { 14 } else { 62 })
    first = Rate { value: rng.below(1 << rng.between(1, bits)), cycles: 1 + rng.below(1 << bits) }
    cycles = 1 + rng.below(1 << rng.between(1, 62 - rng.below(2) * (62 - bits)))
    value = Int.of(i128(first.value) * cycles / first.cycles + rng.below(2)) else continue
    expect_ranks_agree(first, Rate { value, cycles })
  }
}

test "neighboring fractions on either side of the limit for exact ranks aren't confused" {
  for n in 2800..3000 {
    expect_ranks_agree(Rate { value: n + 1, cycles: n }, Rate { value: n + 2, cycles: n + 1 })
  }
}

test "a rate has the same rank whether it's written in small numbers or large" (
  value: u32,
  cycles: u32,
) {
  small = Rate { value: value >> 4, cycles: 1 + (cycles >> 5) }
  expect are_close(
    small.rank(),
    Rate { value: small.value << 30, cycles: small.cycles << 30 }.rank(),
  )
}

// The proof would still hold if the check turned down every float, but ranks would be slow to find,
// and none would be exact.
test "the float's rounding is accepted for small numbers" (value: u32, cycles: u32) {
  rate = Rate { value: 1 + (value >> each(9, 21)), cycles: 1 + (cycles >> each(5, 21)) }
  expect rate.is_seen_to_round_to(rate.rank_by_integers() / 2)
  expect rate.rank() == rate.rank_by_integers() + Int(rate.value * rate.cycles < 1 << 23)
}
