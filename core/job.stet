// What a caller asks the scheduler to do, and what it's told in return.

// The clock's last cycle, which is 146 years away at 1 GHz. It's half of an Int's range, so that
// two spans of time can always be added.
pub const end_of_time = (1 << 62) - 1

// A reading of the simulated clock, in processor cycles.
pub type Time = Int where 0 <= it <= end_of_time
pub type Cycles = Int where it >= 1
pub type Value = Int where it >= 0

// A stage adds its value to the job's answer once all of its cycles have run, and nothing before.
pub data Stage { cycles: Cycles, value: Value }

// The mandatory stage runs first, and then as many refinements as there's time for, in order.
pub data Job { deadline: Time, mandatory: Stage, refinements: List<Stage> = [] }
  where has_countable_value(mandatory, refinements), "a job's values must add up to an Int"

fn has_countable_value(mandatory: Stage, refinements: [Stage]) -> Bool {
  claim if result {
    mandatory.value + refinements.sum(stage => stage.value) <= Int.max_value()
  }

  var total = mandatory.value
  for stage in refinements { total = total.checked_add(stage.value) else return false }

  true
}

pub spec fn Job.stage_count(self) -> Int { 1 + @refinements.size }

// The cycles that it takes to finish every stage up to this one, or them all if there are fewer.
pub spec fn Job.cycles_through(self, stage: Int) -> Int {
  opaque

  if stage < 0 { return 0 }
  @mandatory.cycles + @refinements[..min(stage, @refinements.size)].sum(other => other.cycles)
}

// The sum of the values of every stage up to this one.
pub spec fn Job.value_through(self, stage: Int) -> Int {
  opaque

  if stage < 0 { return 0 }
  @mandatory.value + @refinements[..min(stage, @refinements.size)].sum(other => other.value)
}

// Whether these cycles, given to the job's stages in order, finish exactly this many of them.
pub spec fn Job.finishes(self, cycles: Int, stages: Int) -> Bool {
  0 <= stages <= @stage_count()
    and @cycles_through(stages - 1) <= cycles
    and (stages == @stage_count() or cycles < @cycles_through(stages))
}

pub proof fn totals_start(job: Job) {
  claim job.cycles_through(-1) == 0 and job.cycles_through(0) == job.mandatory.cycles
  claim job.value_through(-1) == 0 and job.value_through(0) == job.mandatory.value
  claim job.value_through(job.stage_count() - 1) <= Int.max_value()
}

pub proof fn totals_step(job: Job, stage: Int) {
  require 1 <= stage < job.stage_count()
  claim job.cycles_through(stage)
    == job.cycles_through(stage - 1) + job.refinements[stage - 1].cycles
  claim job.value_through(stage) == job.value_through(stage - 1) + job.refinements[stage - 1].value
}

pub proof fn totals_rise(job: Job, earlier: Int, later: Int) {
  require -1 <= earlier <= later < job.stage_count()
  decreases later - earlier
  claim job.cycles_through(later) - job.cycles_through(earlier) >= later - earlier
  claim job.value_through(later) >= job.value_through(earlier)

  if earlier < later { totals_rise(job, earlier, later - 1) }
}

// Accepted jobs are numbered in order, from 0.
pub type JobId = Int

// A stretch of time that's given to one stage, from `start` up to but not including `end`. Stage 0
// is the mandatory one, and stage n is the nth refinement.
pub data Slice { job: JobId, stage: Size, start: Time, end: Time }

// What a job returns. It finished every stage up to `best_stage`, and `value` is their sum.
pub data Answer { job: JobId, best_stage: Size, value: Value, returned_at: Time }

pub type Event = ran(Slice) | returned(Answer)

// How far an open job has got. `finished_stages` counts the mandatory one, and `value` is their
// sum. `cycles` is all that it has had, even in a stage that isn't finished.
pub data Progress { deadline: Time, finished_stages: Size, value: Value, cycles: Int }

// What became of a job that was stopped. It's withdrawn if its mandatory stage wasn't finished.
pub type Stopped = returned(Answer) | withdrawn

// No open job has this id. It may have answered, been withdrawn, or never been accepted.
pub data NotOpen { job: JobId }

NotOpen is Shown {
  fn text(self) -> Text { "job {@job} isn't open" }
}

// A job can't be moved to a deadline that's now or past.
pub data TooSoon { deadline: Time, now: Time }

TooSoon is Shown {
  fn text(self) -> Text {
    "a deadline of {@deadline} is too soon, since it's already {@now}"
  }
}

// A quiet spell that lasted beyond `latest` would make a job's mandatory stage or its answer late.
// `job` is the first in line that would be late if it lasted until `until`.
pub data TooLong { until: Time, latest: Time, job: JobId }

TooLong is Shown {
  fn text(self) -> Text {
    "quiet until {@until} is too long for job {@job}, and the open jobs can only wait until {@latest}"
  }
}

// The job's mandatory stage still takes `needed` cycles, and the other jobs leave only `room` by
// the deadline that it asked for.
pub data Refused { needed: Cycles, room: Int }

Refused is Shown {
  fn text(self) -> Text {
    "it needs {@needed.with_noun("cycle", "cycles")}, and there's room for {@room}"
  }
}
