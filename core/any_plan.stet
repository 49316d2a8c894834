// A plan starts with 32-bit words, and changes to Ints for good when a job's numbers need them.
//
// The generic code behind this is `internal`, so that it's only proved for these two shapes. If it
// were `pub`, it would be proved for several other sizes of row as well.
import ./backlog { Entry, can_follow, can_resume, have_own_ids, next_can_follow, opened, rooms }
import ./job { Answer, Cycles, Event, Job, JobId, Progress, Refused, Slice, Time }
import ./open_job {
  OpenJob, are_due_after, are_in_turn, has_added, has_id, is_look, have_run, have_stepped,
  is_on_time, is_right_refusal, owed_work, turn_start, would_overload,
}
import ./plan { Plan, valid_is_on_time }

pub type AnyPlan = narrow(Plan<u32, 64>) | wide(Plan<Int, 32>)

pub spec fn AnyPlan.open(self) -> [OpenJob] {
  match self {
    :narrow(plan) => plan.open
    :wide(plan) => plan.open
  }
}

pub spec fn AnyPlan.is_valid(self, now: Int) -> Bool {
  opaque

  match self {
    :narrow(plan) => plan.is_valid(now)
    :wide(plan) => plan.is_valid(now)
  }
}

pub proof fn plan_is_on_time(any_plan: AnyPlan, now: Time) {
  require any_plan.is_valid(now)
  claim is_on_time(owed_work(any_plan.open()), now)

  if any_plan is :narrow(plan) { valid_is_on_time(plan, now) }
  if any_plan is :wide(plan) { valid_is_on_time(plan, now) }
}

pub fn AnyPlan.new() -> AnyPlan {
  claim result.is_valid(0) and result.open().is_empty()

  :narrow(Plan.new())
}

pub fn AnyPlan.open_jobs(self, now: ProofOnly<Time>) -> Int {
  claim if @is_valid(now) { result == @open().size }

  match self {
    :narrow(plan) => plan.open_jobs()
    :wide(plan) => plan.open_jobs()
  }
}

pub fn AnyPlan.room_by(self, now: Time, deadline: Time) -> Int {
  proved require @is_valid(now)
  claim result >= 0
  claim every cycles: Cycles {
    would_overload(@open(), now, cycles, deadline) == (cycles > result)
  }

  match self {
    :narrow(plan) => plan.room_by(now, deadline)
    :wide(plan) => plan.room_by(now, deadline)
  }
}

pub fn AnyPlan.look(self, now: ProofOnly<Time>, id: JobId) -> Progress? {
  proved require @is_valid(now)
  claim is_look(@open(), id, result)

  match self {
    :narrow(plan) => plan.look(now, id)
    :wide(plan) => plan.look(now, id)
  }
}

pub fn AnyPlan.submit(edit self, now: Time, id: JobId, job: Job) fails Refused {
  spec was = (old self).open()

  proved require @is_valid(now) and id >= 0 and not has_id(@open(), id)
  claim @is_valid(now) and fails == would_overload(was, now, job.mandatory.cycles, job.deadline)
  claim if fails refusal { is_right_refusal(was, now, job, refusal) }
  claim if fails {
    identical(self, old self)
  } else {
    has_added(was, OpenJob { id, job, spent: 0 }, @open())
  }

  storage = match edit self {
    :narrow(plan) => plan.submit(now, id, job)
    :wide(plan) => plan.submit(now, id, job)
  }

  if storage is :too_large_for_words { @rebuild_and_submit(now, id, job) }
}

// Adds a job that there's time for, but whose numbers were too large for the narrow plan. Counting
// time from a later epoch may be enough, and otherwise the plan changes to Ints.
fn AnyPlan.rebuild_and_submit(edit self, now: Time, id: JobId, job: Job) fails Refused {
  spec was = (old self).open()

  proved require @is_valid(now) and id >= 0 and not has_id(@open(), id)
  proved require not would_overload(was, now, job.mandatory.cycles, job.deadline)
  claim succeeds and @is_valid(now) and has_added(was, OpenJob { id, job, spent: 0 }, @open())

  if edit self is :narrow(plan) {
    plan.move_epoch_for(now, job.deadline)
    if plan.submit(now, id, job) is :stored { return }
  }

  @widen(now)
  if edit self is :wide(plan) { _ = plan.submit(now, id, job) }
}

pub fn AnyPlan.backlog(self, now: ProofOnly<Time>) -> List<Entry> {
  proved require @is_valid(now)
  claim opened(result) == @open() and can_resume(@open(), now)

  match self {
    :narrow(plan) => plan.backlog(now)
    :wide(plan) => plan.backlog(now)
  }
}

// Starts again with just these jobs, so that all of their unfinished refinements compete.
pub fn AnyPlan.plan_afresh(edit self, now: Time, backlog: [Entry]) {
  spec jobs = opened(backlog)

  proved require can_resume(jobs, now) and are_in_turn(jobs) and have_own_ids(jobs)
  claim @is_valid(now) and @open() == jobs

  self = if self is :narrow(_) { :narrow(Plan.new()) } else { :wide(Plan.new()) }
  for at, room in rooms(backlog, now) {
    invariant @is_valid(now) and @open() == jobs[..at]

    proof next_can_follow(jobs, now, at, room)
    @resume(now, backlog[at], room)
  }
}

fn AnyPlan.resume(edit self, now: Time, entry: Entry, room: Int) {
  proved require @is_valid(now) and can_follow(@open(), now, entry.open(), room)
  claim @is_valid(now) and @open() == (old self).open() + [entry.open()]

  if edit self is :narrow(plan) {
    if plan.resume(now, entry, room) is :stored { return }
  }

  @widen(now)
  if edit self is :wide(plan) { _ = plan.resume(now, entry, room) }
}

pub fn AnyPlan.widen(edit self, now: Time) {
  proved require @is_valid(now)
  claim @is_valid(now) and identical(@open(), (old self).open()) and self is :wide(_)

  if self is :narrow(plan) { self = :wide(plan.widened(now)) }
}

pub fn AnyPlan.step(edit self, edit now: Time, until: Time) -> Event? {
  proved require @is_valid(now)
  claim @is_valid(now) and have_stepped((old self).open(), old now, until, result, now, @open())

  match edit self {
    :narrow(plan) => plan.step(edit now, until)
    :wide(plan) => plan.step(edit now, until)
  }
}

pub fn AnyPlan.run(edit self, edit now: Time, until: Time) -> List<Answer> {
  proved require @is_valid(now)
  claim @is_valid(now) and have_run((old self).open(), old now, result, now, @open())
  claim are_due_after(@open(), until) and now <= max(old now, until)
  claim if @open().is_empty() {
    now == turn_start(result, old now, result.size)
  } else {
    now >= until
  }

  match edit self {
    :narrow(plan) => plan.run(edit now, until)
    :wide(plan) => plan.run(edit now, until)
  }
}

pub fn AnyPlan.reservations(self, now: ProofOnly<Time>) -> List<Slice> {
  proved require @is_valid(now)

  match self {
    :narrow(plan) => plan.reservations(now)
    :wide(plan) => plan.reservations(now)
  }
}
