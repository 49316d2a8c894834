// What the tree does to a row of words, whose items are called lanes. A row is as long as four of
// the widest vectors. Each loop becomes a few vector instructions with no branches, as long as it's
// inlined into a `simd fn`.
import ./word { Word }

spec fn fits<W: Word>(number: Int) -> Bool { W.least <= number <= W.most }

// A mask has bit k set if lane k passed the test. It's quickest to make it a vector at a time.
inline fn mask_where<W: Word, n>(row: [W; n], passes: fn(W) -> Bool) -> u64 {
  require n <= 64, n % 4 == 0
  claim every k in 0..64 { has_bit(result, k) == (k < n and passes(row[k])) }

  var mask: u64 = 0
  for part in 0..4 {
    invariant every k in 0..64 { has_bit(mask, k) == (k < n / 4 * part and passes(row[k])) }

    var bits: u64 = 0
    for k in 0..n / 4 {
      invariant every j in 0..64 {
        has_bit(bits, j) == (j < k and passes(row[n / 4 * part + j]))
      }

      bits |= if passes(row[n / 4 * part + k]) { u64(1) << k } else { 0 }
    }

    mask |= bits << (n / 4 * part)
  }

  mask
}

internal inline fn mask_below<W: Word, n>(row: [W; n], limit: Int) -> u64 {
  proved require fits<W>(limit)
  claim every k in 0..64 { has_bit(result, k) == (k < n and row[k].int() < limit) }

  bound = W.from(limit)
  mask_where(row, word => word < bound)
}

internal inline fn mask_above<W: Word, n>(row: [W; n], limit: Int) -> u64 {
  proved require fits<W>(limit)
  claim every k in 0..64 { has_bit(result, k) == (k < n and row[k].int() > limit) }

  bound = W.from(limit)
  mask_where(row, word => word > bound)
}

// The first lane that isn't above `limit`, or n if they all are.
internal inline fn first_at_most<W: Word, n>(row: [W; n], limit: Int) -> Int {
  proved require fits<W>(limit)
  claim 0 <= result <= n and (result == n or row[result].int() <= limit)
  claim every k in 0..result { row[k].int() > limit }

  above = mask_above(row, limit)
  lowest_lane(~above)
}

internal inline fn mask_equal<W: Word, n>(row: [W; n], number: Int) -> u64 {
  proved require fits<W>(number)
  claim every k in 0..n { has_bit(result, k) == (row[k].int() == number) }

  wanted = W.from(number)
  mask_where(row, word => word == wanted)
}

internal fn lowest_lane(mask: u64) -> Int {
  claim 0 <= result <= 64 and (result == 64 or has_bit(mask, result))
  claim every k in 0..result { not has_bit(mask, k) }

  mask.trailing_zeros()
}

internal fn highest_lane(mask: u64) -> Int {
  claim mask == 0 or has_bit(mask, result)
  claim every k in result + 1..64 { not has_bit(mask, k) }

  Int(mask.bit_width()) - 1
}

// These keep only the lanes from this one on, or only those below it.
internal fn from_lane(mask: u64, lane: Int) -> u64 {
  proved require 0 <= lane < 64

  (mask >> lane) << lane
}

internal fn below_lane(mask: u64, lane: Int) -> u64 {
  proved require 0 <= lane < 64
  claim every k in 0..64 { has_bit(result, k) == (k < lane and has_bit(mask, k)) }

  mask & ((u64(1) << lane) - 1)
}

// The least of the lanes that count, or the largest word if none does.
inline fn least_where<W: Word, n>(row: [W; n], counts: fn(W) -> Bool) -> Int {
  claim fits<W>(result)
  claim every k in 0..n { not counts(W.from(k)) or result <= row[k].int() }
  claim result == W.most or any k in 0..n { counts(W.from(k)) and result == row[k].int() }

  var found = W.from(W.most)
  for k in 0..n {
    found = min(found, if counts(W.from(k)) { row[k] } else { W.from(W.most) })
  }

  found.int()
}

internal inline fn least<W: Word, n>(row: [W; n]) -> Int {
  claim every k in 0..n { result <= row[k].int() }
  claim any k in 0..n { result == row[k].int() }

  prove row[0].int() <= W.most
  least_where(row, _ => true)
}

internal inline fn least_below<W: Word, n>(row: [W; n], end: Int) -> Int {
  proved require 0 <= end <= n
  claim end > 0 or result == W.most
  claim every k in 0..n { k >= end or result <= row[k].int() }
  claim end <= 0 or any k in 0..n { k < end and result == row[k].int() }

  bound = W.from(end)
  least_where(row, k => k < bound)
}

internal inline fn least_from<W: Word, n>(row: [W; n], start: Int) -> Int {
  proved require 0 <= start <= n
  claim fits<W>(result)

  bound = W.from(start)
  least_where(row, k => k >= bound)
}

internal inline fn least_except<W: Word, n>(row: [W; n], lane: Int) -> Int {
  proved require 0 <= lane < n
  claim every k in 0..n { k == lane or result <= row[k].int() }
  claim result == W.most or any k in 0..n { k != lane and result == row[k].int() }

  skipped = W.from(lane)
  least_where(row, k => k != skipped)
}

// Adds to each lane below `end`.
internal inline fn raise<W: Word, n>(edit row: [W; n], end: Int, amount: Int) {
  proved require 0 <= end <= n and fits<W>(amount)
  proved require every k in 0..end { fits<W>(row[k].int() + amount) }
  claim every k in 0..n {
    row[k].int() == (old row)[k].int() + if k < end { amount } else { 0 }
  }

  (bound, change) = (W.from(end), W.from(amount))
  for k in 0..n {
    if W.from(k) < bound { row[k] += change }
  }
}

internal inline fn lower<W: Word, n>(edit row: [W; n], end: Int, amount: Int) {
  proved require 0 <= end <= n and fits<W>(amount)
  proved require every k in 0..end { fits<W>(row[k].int() - amount) }
  claim every k in 0..n {
    row[k].int() == (old row)[k].int() - if k < end { amount } else { 0 }
  }

  (bound, change) = (W.from(end), W.from(amount))
  for k in 0..n {
    if W.from(k) < bound { row[k] -= change }
  }
}

// Copies each lane from `start` on into the next, and drops the last.
internal inline fn make_gap<W: Word, n>(edit row: [W; n], start: Int) {
  proved require 0 <= start < n
  claim every k in 0..n {
    row[k] == (old row)[if k > start { max(k - 1, 0) } else { k }]
  }

  bound = W.from(start)
  before = row
  for k in 0..n {
    row[k] = if W.from(k) > bound { before[max(k - 1, 0)] } else { before[k] }
  }
}

// Moves the upper half of a row to the lower half of another, and leaves `filler` in its place.
internal inline fn move_half<W: Word, n>(edit from: [W; n], edit to: [W; n], filler: Int) {
  proved require fits<W>(filler)
  claim every k in 0..n {
    to[k] == if k < n / 2 { (old from)[n / 2 + k] } else { (old to)[k] }
  }

  claim every k in 0..n {
    from[k].int() == if k < n / 2 { (old from)[k].int() } else { filler }
  }

  for k in 0..n / 2 { to[k] = replace(edit from[n / 2 + k], W.from(filler)) }
}
