// A real-time scheduler for jobs that have a mandatory stage and optional refinements.
//
// It keeps a plan, which is all of the mandatory work and the best refinements that fit around it,
// and runs that in order of deadline. It simulates one processor, which can switch jobs at any
// cycle, at no cost. Time only passes in `step`, `run_until`, `run_all` and `quiet`.

pub module

must only panic explicitly

import ./core/any_plan { AnyPlan, plan_is_on_time }
import ./core/backlog {
  add_entry, first_late, latest_start, newest_keeps_turns, removing_keeps_turns, take_entry,
  turn_of,
}
import ./core/job as jobs { totals_rise, totals_start }
import ./core/open_job {
  OpenJob, are_due_after, are_in_turn, can_wait, has_added, has_id, has_moved, is_room,
  have_answered, have_run, have_stepped, is_first_late, is_latest_start, is_on_time,
  is_right_refusal, owed_work, turn_start, would_overload,
}

pub const end_of_time = jobs.end_of_time

pub type Time = jobs.Time
pub type Cycles = jobs.Cycles
pub type Value = jobs.Value
pub type Stage = jobs.Stage
pub type Job = jobs.Job
pub type JobId = jobs.JobId
pub type Slice = jobs.Slice
pub type Answer = jobs.Answer
pub type Event = jobs.Event
pub type Progress = jobs.Progress
pub type Stopped = jobs.Stopped
pub type NotOpen = jobs.NotOpen
pub type TooSoon = jobs.TooSoon
pub type TooLong = jobs.TooLong
pub type Refused = jobs.Refused

// The claims are in the words of core/open_job.stet.
pub type Scheduler { pub readonly now: Time, next_id: JobId = 0, plan: AnyPlan }
  claim @plan.is_valid(@now) and @next_id >= 0

  // The mandatory work that's still owed can always meet its deadlines.
  claim is_on_time(owed_work(@open()), @now)

  // Jobs that are due together run in the order that they were first accepted.
  claim are_in_turn(@open())

  // No id is used twice. A job stops being open when it answers or is stopped, so it can't answer
  // after that.
  claim every open in @open() { 0 <= open.id < @next_id }
  claim @open().all_distinct(open => open.id)
  claim every method { @next_id >= old @next_id }

// The jobs that have been accepted and haven't answered or been stopped, in the order that they'll
// run.
spec fn Scheduler.open(self) -> [OpenJob] { @plan.open() }

pub fn Scheduler.new(now: Time = 0) -> Scheduler {
  claim result.now == now and result.open().is_empty()

  Scheduler { now, plan: AnyPlan.new() }
}

// The number of jobs that have been accepted, and haven't returned or been stopped yet.
pub fn Scheduler.open_jobs(self) -> Int {
  claim result == @open().size

  @plan.open_jobs(proof_only(@now))
}

// The longest mandatory stage that would be accepted now with this deadline.
pub fn Scheduler.room_by(self, deadline: Time) -> Int {
  claim result >= 0
  claim every cycles: Cycles {
    would_overload(@open(), @now, cycles, deadline) == (cycles > result)
  }

  @plan.room_by(@now, deadline)
}

// Accepts a job if all of the mandatory work still fits with it included. It may start at once.
pub fn Scheduler.submit(edit self, job: Job) -> JobId fails Refused {
  spec was = (old self).open()

  claim fails == would_overload(was, @now, job.mandatory.cycles, job.deadline)
  claim fails == (job.mandatory.cycles > (old self).room_by(job.deadline))
  claim if fails { identical(self, old self) }
  claim if fails refusal { is_right_refusal(was, @now, job, refusal) }
  claim if succeeds {
    has_added(was, OpenJob { id: result, job, spent: 0 }, @open())
  }

  claim if succeeds {
    result == old @next_id and @next_id == result + 1 and @now == old @now
  }

  proof newest_keeps_turns(was, OpenJob { id: @next_id, job, spent: 0 })
  @plan.submit(@now, @next_id, job)
  proof plan_is_on_time(@plan, @now)
  @next_id += 1
  @next_id - 1
}

// How far an open job has got.
pub fn Scheduler.look(self, id: JobId) -> Progress fails NotOpen {
  claim fails == not has_id(@open(), id)
  claim if succeeds {
    every open in @open() {
      if open.id == id { open.has_progress(result) }
    }
  }

  @plan.look(proof_only(@now), id) else fail NotOpen { job: id }
}

// Closes a job at once, and gives its one answer if it has finished its mandatory stage. Every
// other job's unfinished refinements then compete again.
pub fn Scheduler.stop(edit self, id: JobId) -> Stopped fails NotOpen {
  spec was = (old self).open()

  claim fails == not has_id(was, id)
  claim if fails { identical(self, old self) }
  claim @now == old @now and @next_id == old @next_id
  claim if succeeds {
    every turn, open in was {
      if open.id == id {
        open.is_stopped_as(result, @now) and @open() == was.without(turn)
      }
    }
  }

  progress = @look(id)
  var backlog = @plan.backlog(proof_only(@now))
  turn = turn_of(backlog, id)
  _ = take_entry(edit backlog, proof_only(@now), turn)
  proof removing_keeps_turns(was, turn)
  @plan.plan_afresh(@now, backlog)
  proof plan_is_on_time(@plan, @now)
  proof totals_start(was[turn].job)
  if progress.finished_stages == 0 { return :withdrawn }

  best_stage = progress.finished_stages - 1
  proof totals_rise(was[turn].job, 0, best_stage)
  :returned(Answer { job: id, best_stage, value: progress.value, returned_at: @now })
}

// Gives a job a new deadline, if all of the mandatory work still fits. It keeps its id and the
// cycles that it has had. Every job's unfinished refinements then compete again.
pub fn Scheduler.move(edit self, id: JobId, deadline: Time) fails NotOpen | TooSoon | Refused {
  spec was = (old self).open()

  claim (fails NotOpen) == not has_id(was, id)
  claim (fails TooSoon) == (has_id(was, id) and deadline <= @now)
  claim if fails { identical(self, old self) }
  claim @now == old @now and @next_id == old @next_id
  claim every turn, open in was {
    if open.id == id and deadline > @now {
      succeeds == not open.cannot_join(was.without(turn), @now, deadline)
    }
  }

  claim if fails Refused { needed, room } {
    every turn, open in was {
      if open.id == id {
        needed == open.mandatory_left() and is_room(was.without(turn), @now, deadline, room)
      }
    }
  }

  claim if succeeds {
    every turn, open in was {
      if open.id == id { has_moved(was.without(turn), open, deadline, @open()) }
    }
  }

  _ = @look(id)
  if deadline <= @now { fail TooSoon { deadline, now: @now } }

  var backlog = @plan.backlog(proof_only(@now))
  turn = turn_of(backlog, id)
  var entry = take_entry(edit backlog, proof_only(@now), turn)
  proof removing_keeps_turns(was, turn)
  entry.job.deadline = deadline
  new_turn = add_entry(edit backlog, @now, entry)
  @plan.plan_afresh(@now, backlog)
  proof plan_is_on_time(@plan, @now)
  prove @open()[new_turn].is_moved(was[turn], deadline)
    and @open().without(new_turn) == was.without(turn)
}

// Moves the clock on to `until` without running any job, unless that would make one late, and
// returns how many cycles passed. If any did, every job's unfinished refinements compete again.
pub fn Scheduler.quiet(edit self, until: Time) -> Int fails TooLong {
  spec was = (old self).open()

  // No job gains or loses a cycle, or changes in any other way.
  claim @open() == was and @next_id == old @next_id
  claim if succeeds { @now == max(old @now, until) and result == @now - old @now }
  claim fails == (until > old @now and not can_wait(was, until))
  claim if fails or until <= old @now { identical(self, old self) }
  claim if fails refusal {
    refusal.until == until and is_latest_start(was, refusal.latest)
  }

  claim if fails refusal { is_first_late(was, until, refusal.job) }

  if until <= @now { return 0 }

  backlog = @plan.backlog(proof_only(@now))
  latest = latest_start(backlog, @now)
  if until > latest {
    fail TooLong { until, latest, job: first_late(backlog, proof_only(@now), until) }
  }

  cycles = until - @now
  @now = until
  @plan.plan_afresh(@now, backlog)
  proof plan_is_on_time(@plan, @now)
  cycles
}

// Returns the next thing that happens by `until`. If nothing more does, it moves the clock on to
// `until` and returns none. The clock never goes back, and a past time counts as now.
pub fn Scheduler.step(edit self, until: Time) -> Event? {
  claim have_stepped((old self).open(), old @now, until, result, @now, @open())

  event = @plan.step(edit @now, until)
  proof plan_is_on_time(@plan, @now)
  event
}

// Moves the clock on to `until`, and returns the answers that come by then, in order. A past time
// counts as now.
pub fn Scheduler.run_until(edit self, until: Time) -> List<Answer> {
  claim have_run((old self).open(), old @now, result, @now, @open())
  claim @now == max(old @now, until) and are_due_after(@open(), until)

  answers = @plan.run(edit @now, until)
  @now = max(@now, until)
  proof plan_is_on_time(@plan, @now)
  answers
}

// Runs until every open job has returned, and leaves the clock there.
pub fn Scheduler.run_all(edit self) -> List<Answer> {
  claim have_answered((old self).open(), old @now, result) and result.size == (old self).open().size
  claim @open().is_empty() and @now == turn_start(result, old @now, result.size)

  @plan.run(edit @now, end_of_time)
}

// The time that's reserved for each unfinished mandatory stage, in order, and as late as possible.
// A stage runs sooner than this unless refinements need the time.
pub fn Scheduler.reservations(self) -> List<Slice> { @plan.reservations(proof_only(@now)) }
