// What the tree of spare time stands for, which is a list of the open jobs in the order that
// they'll run. Only claims use it.
import ./job { end_of_time }

// The mandatory work alone, or all of the planned work, which includes it.
pub type Part = mandatory | planned

// A job, and when it would end if that much of each job's work ran in order from now.
pub spec data Booking { slot: Int, deadline: Int, mandatory_end: Int, planned_end: Int }

pub spec fn Booking.end(self, part: Part) -> Int {
  if part is :planned { @planned_end } else { @mandatory_end }
}

pub spec fn Booking.spare(self, part: Part) -> Int { @deadline - @end(part) }

pub spec fn Booking.delayed(self, mandatory: Int, planned: Int) -> Booking {
  Booking { ..self, mandatory_end: @mandatory_end + mandatory, planned_end: @planned_end + planned }
}

pub spec fn is_in_order(bookings: [Booking]) -> Bool {
  every later in 0..bookings.size {
    every earlier in 0..later { bookings[earlier].deadline <= bookings[later].deadline }
  }
}

// The bookings, once the job at `from` has more work, which those after it wait for.
pub spec fn delayed(bookings: [Booking], from: Int, mandatory: Int, planned: Int) -> [Booking] {
  opaque

  require 0 <= from <= bookings.size
  claim result.size == bookings.size
  claim every j in 0..result.size {
    result[j] == if j < from { bookings[j] } else { bookings[j].delayed(mandatory, planned) }
  }

  bookings[..from] + bookings[from..].map(booking => booking.delayed(mandatory, planned))
}

// The bookings with a new job, whose work those after it wait for.
pub spec fn inserted(
  bookings: [Booking],
  at: Int,
  new: Booking,
  mandatory: Int,
  planned: Int,
) -> [Booking] {
  opaque

  require 0 <= at <= bookings.size
  claim result.size == bookings.size + 1 and result[at] == new
  claim every j in 0..result.size {
    j == at
      or result[j] == if j < at { bookings[j] } else { bookings[j - 1].delayed(mandatory, planned) }
  }

  bookings[..at] + [new] + bookings[at..].map(booking => booking.delayed(mandatory, planned))
}

// How much of the work up to the end of a job is optional.
pub spec fn Booking.optional(self) -> Int { @planned_end - @mandatory_end }

// Whether the mandatory work fits between now and the horizon, and the optional work is no longer
// than that. This is what keeps a tree's numbers inside its words.
pub spec fn are_in_range(bookings: [Booking], epoch: Int, now: Int, horizon: Int) -> Bool {
  opaque

  epoch <= now
    and (every j in 0..bookings.size {
      now <= bookings[j].mandatory_end <= bookings[j].deadline <= min(epoch + horizon, end_of_time)
        and 0 <= bookings[j].optional() <= horizon
    })
    and every later in 0..bookings.size {
      every earlier in 0..later {
        bookings[earlier].mandatory_end <= bookings[later].mandatory_end
          and bookings[earlier].optional() <= bookings[later].optional()
      }
    }
}

// How much optional work comes before a position.
pub spec fn optional_before(bookings: [Booking], position: Int) -> Int {
  if 0 < position <= bookings.size { bookings[position - 1].optional() } else { 0 }
}
