// A plan starts with 32-bit words, and changes to Ints for good when a job's numbers need them.
//
// The generic code behind this is `internal`, so that it's only proved for these two shapes. If it
// were `pub`, it would be proved for several other sizes of row as well.
import ./job { Answer, Event, Job, JobId, Refused, Slice, Time }
import ./plan { Plan }

pub type AnyPlan = narrow(Plan<u32, 64>) | wide(Plan<Int, 32>)

pub fn AnyPlan.new() -> AnyPlan { :narrow(Plan.new()) }

pub fn AnyPlan.open_jobs(self) -> Int {
  match self {
    :narrow(plan) => plan.open_jobs()
    :wide(plan) => plan.open_jobs()
  }
}

pub fn AnyPlan.room_by(self, now: Time, deadline: Time) -> Int {
  match self {
    :narrow(plan) => plan.room_by(now, deadline)
    :wide(plan) => plan.room_by(now, deadline)
  }
}

pub fn AnyPlan.submit(edit self, now: Time, id: JobId, job: Job) fails Refused {
  is_stored = match edit self {
    :narrow(plan) => plan.submit(now, id, job)
    :wide(plan) => plan.submit(now, id, job)
  }

  if not is_stored {
    @store_after_all(now, id, job) catch _ { panic("there's as much room as before") }
  }
}

// Stores a job that there's time for, but whose numbers were too large for the narrow plan.
fn AnyPlan.store_after_all(edit self, now: Time, id: JobId, job: Job) {
  if edit self is :narrow(plan) {
    plan.move_epoch_for(now, job.deadline)
    if plan.submit(now, id, job) { return }
  }

  @widen(now)
  if edit self is :wide(plan) and plan.submit(now, id, job) { return }
  panic("a wide plan can store any job")
}

pub fn AnyPlan.widen(edit self, now: Time) {
  if self is :narrow(plan) { self = :wide(plan.widened(now)) }
}

pub fn AnyPlan.step(edit self, edit now: Time, until: Time) -> Event? {
  match edit self {
    :narrow(plan) => plan.step(edit now, until)
    :wide(plan) => plan.step(edit now, until)
  }
}

pub fn AnyPlan.run(edit self, edit now: Time, until: Time) -> List<Answer> {
  match edit self {
    :narrow(plan) => plan.run(edit now, until)
    :wide(plan) => plan.run(edit now, until)
  }
}

pub fn AnyPlan.reservations(self) -> List<Slice> {
  match self {
    :narrow(plan) => plan.reservations()
    :wide(plan) => plan.reservations()
  }
}
