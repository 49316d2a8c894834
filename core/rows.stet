// What the tree does to a row of words, whose items are called lanes. A row is as long as four of
// the widest vectors. Each loop becomes a few vector instructions with no branches, as long as it's
// inlined into a `simd fn`.
import ./word { Word }

// A mask has bit k set if lane k passed the test. It's quickest to make it a vector at a time.
inline fn mask_where<W: Word, n>(row: [W; n], passes: fn(W) -> Bool) -> u64 {
  var mask: u64 = 0
  for part in 0..4 {
    var bits: u64 = 0
    for k in 0..n / 4 {
      bits |= if passes(row[n / 4 * part + k]) { u64(1) << k } else { 0 }
    }

    mask |= bits << (n / 4 * part)
  }

  mask
}

internal inline fn mask_below<W: Word, n>(row: [W; n], limit: Int) -> u64 {
  bound = W.from(limit)
  mask_where(row, word => word < bound)
}

internal inline fn mask_above<W: Word, n>(row: [W; n], limit: Int) -> u64 {
  bound = W.from(limit)
  mask_where(row, word => word > bound)
}

internal inline fn mask_equal<W: Word, n>(row: [W; n], number: Int) -> u64 {
  wanted = W.from(number)
  mask_where(row, word => word == wanted)
}

internal fn lowest_lane(mask: u64) -> Int { mask.trailing_zeros() }
internal fn highest_lane(mask: u64) -> Int { Int(mask.bit_width()) - 1 }

// These keep only the lanes from this one on, or only those below it.
internal fn from_lane(mask: u64, lane: Int) -> u64 { (mask >> lane) << lane }
internal fn below_lane(mask: u64, lane: Int) -> u64 { mask & ((u64(1) << lane) - 1) }

// The least of the lanes that count, or the largest word if none does.
inline fn least_where<W: Word, n>(row: [W; n], counts: fn(W) -> Bool) -> Int {
  var found = W.from(W.most)
  for k in 0..n {
    found = min(found, if counts(W.from(k)) { row[k] } else { W.from(W.most) })
  }

  found.int()
}

internal inline fn least<W: Word, n>(row: [W; n]) -> Int { least_where(row, _ => true) }

internal inline fn least_below<W: Word, n>(row: [W; n], end: Int) -> Int {
  bound = W.from(end)
  least_where(row, k => k < bound)
}

internal inline fn least_from<W: Word, n>(row: [W; n], start: Int) -> Int {
  bound = W.from(start)
  least_where(row, k => k >= bound)
}

internal inline fn least_except<W: Word, n>(row: [W; n], lane: Int) -> Int {
  skipped = W.from(lane)
  least_where(row, k => k != skipped)
}

// Adds to each lane below `end`.
internal inline fn raise<W: Word, n>(edit row: [W; n], end: Int, amount: Int) {
  (bound, change) = (W.from(end), W.from(amount))
  for k in 0..n {
    if W.from(k) < bound { row[k] += change }
  }
}

internal inline fn lower<W: Word, n>(edit row: [W; n], end: Int, amount: Int) {
  (bound, change) = (W.from(end), W.from(amount))
  for k in 0..n {
    if W.from(k) < bound { row[k] -= change }
  }
}

// Copies each lane from `start` on into the next, and drops the last.
internal inline fn make_gap<W: Word, n>(edit row: [W; n], start: Int) {
  bound = W.from(start)
  before = row
  for k in 0..n {
    row[k] = if W.from(k) > bound { before[max(k - 1, 0)] } else { before[k] }
  }
}
