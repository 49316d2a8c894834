// What the tree of spare time stands for, which is a list of the open jobs in the order that
// they'll run. Only claims use it.

// The mandatory work alone, or all of the planned work, which includes it.
pub type Part = mandatory | planned

// A job, and when it would end if that much of each job's work ran in order from now.
pub spec data Booking { slot: Int, deadline: Int, mandatory_end: Int, planned_end: Int }

pub spec fn Booking.end(self, part: Part) -> Int {
  if part is :planned { @planned_end } else { @mandatory_end }
}

pub spec fn Booking.spare(self, part: Part) -> Int { @deadline - @end(part) }

pub spec fn Booking.delayed(self, mandatory: Int, planned: Int) -> Booking {
  Booking { ..self, mandatory_end: @mandatory_end + mandatory, planned_end: @planned_end + planned }
}

pub spec fn is_in_order(bookings: [Booking]) -> Bool {
  every later in 0..bookings.size {
    every earlier in 0..later { bookings[earlier].deadline <= bookings[later].deadline }
  }
}

// The bookings, once the job at `from` has more work, which those after it wait for.
pub spec fn delayed(bookings: [Booking], from: Int, mandatory: Int, planned: Int) -> [Booking] {
  opaque

  require 0 <= from <= bookings.size
  claim result.size == bookings.size
  claim every j in 0..result.size {
    result[j] == if j < from { bookings[j] } else { bookings[j].delayed(mandatory, planned) }
  }

  bookings[..from] + bookings[from..].map(booking => booking.delayed(mandatory, planned))
}

// The bookings with a new job, whose work those after it wait for.
pub spec fn inserted(
  bookings: [Booking],
  at: Int,
  new: Booking,
  mandatory: Int,
  planned: Int,
) -> [Booking] {
  opaque

  require 0 <= at <= bookings.size
  claim result.size == bookings.size + 1 and result[at] == new
  claim every j in 0..result.size {
    j == at
      or result[j] == if j < at { bookings[j] } else { bookings[j - 1].delayed(mandatory, planned) }
  }

  bookings[..at] + [new] + bookings[at..].map(booking => booking.delayed(mandatory, planned))
}
