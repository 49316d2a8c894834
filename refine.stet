// A real-time scheduler for jobs that have a mandatory stage and optional refinements.
//
// It keeps a plan, which is all of the mandatory work and the best refinements that fit around it,
// and runs that in order of deadline. It simulates one processor, which can switch jobs at any
// cycle, at no cost. Time only passes in `step`, `run_until` and `run_all`.

pub module

import ./core/any_plan { AnyPlan }
import ./core/job as jobs

pub const end_of_time = jobs.end_of_time

pub type Time = jobs.Time
pub type Cycles = jobs.Cycles
pub type Value = jobs.Value
pub type Stage = jobs.Stage
pub type Job = jobs.Job
pub type JobId = jobs.JobId
pub type Slice = jobs.Slice
pub type Answer = jobs.Answer
pub type Event = jobs.Event
pub type Refused = jobs.Refused

pub type Scheduler { pub readonly now: Time, next_id: JobId = 0, plan: AnyPlan }

pub fn Scheduler.new(now: Time = 0) -> Scheduler { Scheduler { now, plan: AnyPlan.new() } }

// The number of jobs that have been accepted and haven't returned yet.
pub fn Scheduler.open_jobs(self) -> Int { @plan.open_jobs() }

// The longest mandatory stage that would be accepted now with this deadline.
pub fn Scheduler.room_by(self, deadline: Time) -> Int { @plan.room_by(@now, deadline) }

// Accepts a job if all of the mandatory work still fits with it included. It may start at once.
pub fn Scheduler.submit(edit self, job: Job) -> JobId fails Refused {
  claim fails == (job.mandatory.cycles > (old self).room_by(job.deadline))
  claim if fails { identical(self, old self) }

  @plan.submit(@now, @next_id, job)
  @next_id += 1
  @next_id - 1
}

// Returns the next thing that happens by `until`. If nothing more does, it moves the clock on to
// `until` and returns none. The clock never goes back.
pub fn Scheduler.step(edit self, until: Time) -> Event? { @plan.step(edit @now, until) }

// Moves the clock on to `until`, and returns the answers that come by then, in order.
pub fn Scheduler.run_until(edit self, until: Time) -> List<Answer> {
  answers = @plan.run(edit @now, until)
  @now = max(@now, until)
  answers
}

// Runs until every open job has returned, and leaves the clock there.
pub fn Scheduler.run_all(edit self) -> List<Answer> { @plan.run(edit @now, end_of_time) }

// The time that's reserved for each unfinished mandatory stage, in order, and as late as possible.
// A stage runs sooner than this unless refinements need the time.
pub fn Scheduler.reservations(self) -> List<Slice> { @plan.reservations() }
