// What the tree does to a row of words, whose items are called lanes. Each loop becomes a few
// vector instructions with no branches, as long as it's inlined into a `simd fn`.
import ./word { Word }

// A mask has bit k set if lane k passed the test.
pub inline fn mask_below<W: Word, n>(row: [W; n], limit: W) -> u64 {
  var mask: u64 = 0
  for k in 0..n {
    mask |= if row[k] < limit { u64(1) << k } else { 0 }
  }

  mask
}

pub inline fn mask_above<W: Word, n>(row: [W; n], limit: W) -> u64 {
  var mask: u64 = 0
  for k in 0..n {
    mask |= if row[k] > limit { u64(1) << k } else { 0 }
  }

  mask
}

pub inline fn mask_equal<W: Word, n>(row: [W; n], word: W) -> u64 {
  var mask: u64 = 0
  for k in 0..n {
    mask |= if row[k] == word { u64(1) << k } else { 0 }
  }

  mask
}

pub inline fn lowest_lane(mask: u64) -> Int { mask.trailing_zeros() }
pub inline fn highest_lane(mask: u64) -> Int { Int(mask.bit_width()) - 1 }

// Leaves out the lanes below this one.
pub inline fn from_lane(mask: u64, lane: Int) -> u64 { (mask >> lane) << lane }

pub inline fn below_lane(mask: u64, lane: Int) -> u64 { mask & ((u64(1) << lane) - 1) }

pub inline fn least<W: Word, n>(row: [W; n]) -> Int {
  var found = W.from(W.most)
  for k in 0..n { found = min(found, row[k]) }
  found.int()
}

// The least of the lanes below `end`, or the largest word if there are none.
pub inline fn least_below<W: Word, n>(row: [W; n], end: Int) -> Int {
  bound = W.from(end)
  var found = W.from(W.most)
  for k in 0..n {
    found = min(found, if W.from(k) < bound { row[k] } else { W.from(W.most) })
  }

  found.int()
}

pub inline fn least_from<W: Word, n>(row: [W; n], start: Int) -> Int {
  bound = W.from(start)
  var found = W.from(W.most)
  for k in 0..n {
    found = min(found, if W.from(k) < bound { W.from(W.most) } else { row[k] })
  }

  found.int()
}

// Adds to each lane below `end`.
pub inline fn raise<W: Word, n>(edit row: [W; n], end: Int, amount: Int) {
  (bound, change) = (W.from(end), W.from(amount))
  for k in 0..n {
    row[k] += if W.from(k) < bound { change } else { 0 }
  }
}

pub inline fn lower<W: Word, n>(edit row: [W; n], end: Int, amount: Int) {
  (bound, change) = (W.from(end), W.from(amount))
  for k in 0..n {
    row[k] -= if W.from(k) < bound { change } else { 0 }
  }
}

// Writes the whole row, since a vector that's read just after one lane was written has to wait.
pub inline fn put<W: Word, n>(edit row: [W; n], lane: Int, number: Int) {
  (at, word) = (W.from(lane), W.from(number))
  for k in 0..n {
    row[k] = if W.from(k) == at { word } else { row[k] }
  }
}

// Moves the lanes from this one on up by one, which drops the last, and fills the gap.
pub inline fn insert<W: Word, n>(edit row: [W; n], lane: Int, number: Int) {
  (at, word) = (W.from(lane), W.from(number))
  before = row
  for k in 0..n {
    row[k] = if W.from(k) < at {
      before[k]
    } else if W.from(k) == at {
      word
    } else {
      before[max(k - 1, 0)]
    }
  }
}
