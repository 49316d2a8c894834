// Value per cycle, kept as a fraction so that comparing two is exact.
import ./job { Value }

pub data Rate { value: Value, cycles: Int } where cycles >= 0

// Higher than the rate of any real stage. It's the rate of work that may not be given up.
pub const priceless = Rate { value: 1, cycles: 0 }

pub fn Rate.is_below(self, other: Rate) -> Bool {
  i128(@value) * other.cycles < i128(other.value) * @cycles
}
