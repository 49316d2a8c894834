// The integers that a plan is stored in. Most plans fit in 32 bits, which takes half the memory and
// half the vectors. The rest use Ints.

import ./job { end_of_time }

pub trait Word: Plain + Number {
  const least: Int
  const most: Int

  // How far a deadline may be from the time that the plan counts from. A plan is never more than
  // twice this long, even while it's overloaded.
  const horizon: Int

  // What's added to a time that may be negative, so that it can be stored.
  const bias: Int

  from(number: Int) -> Self uses nothing
    proved require Self.least <= number <= Self.most

  int(self) -> Int uses nothing
}

pub u32 is Word {
  least = 0
  most = (1 << 32) - 1
  horizon = 1 << 30
  bias = 1 << 31

  fn from(number: Int) -> u32 { u32(number) }
  fn int(self) -> Int { self }
}

pub Int is Word {
  least = Int.min_value()
  most = Int.max_value()
  horizon = end_of_time
  bias = 0

  fn from(number: Int) -> Int { number }
  fn int(self) -> Int { self }
}
