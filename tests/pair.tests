// A real scheduler and the plain one, which are given the same calls and have to answer alike.
import refine { Answer, Event, Job, JobId, Refused, Scheduler, Time }
import ./helpers { answers_from }
import ./plain { PlainScheduler }

// The calls that a pair compares. Each means what it does on a Scheduler.
pub trait Scheduling {
  clock(self) -> Time
  room_by(self, deadline: Time) -> Int
  submit(edit self, job: Job) -> JobId fails Refused
  step(edit self, until: Time) -> Event?
  run_until(edit self, until: Time) -> List<Answer>
}

pub Scheduler is Scheduling {
  fn clock(self) -> Time { @now }
  fn room_by(self, deadline: Time) -> Int { @room_by(deadline) }
  fn submit(edit self, job: Job) -> JobId fails Refused { @submit(job) }
  fn step(edit self, until: Time) -> Event? { @step(until) }
  fn run_until(edit self, until: Time) -> List<Answer> { @run_until(until) }
}

pub data Pair<Real: Scheduling + Owned> { real: Real, plain: PlainScheduler }

// `real` must have no jobs yet.
pub fn Pair.of(take real: Real) -> Pair<Real> {
  var plain = PlainScheduler.new()
  plain.now = real.clock()
  Pair { real, plain }
}

pub fn Pair.submit(edit self, job: Job) {
  room = @plain.room_by(job.deadline)
  expect @real.room_by(job.deadline) == room
  match @plain.submit(job) {
    some(id) => expect @real.submit(job) == id
    none => expect @real.submit(job) fails Refused { needed: job.mandatory.cycles, room }
  }
}

// Returns the event that they both gave.
pub fn Pair.step(edit self, until: Time) -> Event? {
  event = @real.step(until)
  expect event == @plain.step(until) and @real.clock() == @plain.now
  event
}

pub fn Pair.step_until(edit self, until: Time) {
  while @step(until) is not none {}
}

pub fn Pair.run_until(edit self, until: Time) {
  answers = answers_from(() => @plain.step(until))
  expect @real.run_until(until) == answers and @real.clock() == @plain.now
}
