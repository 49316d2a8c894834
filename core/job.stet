// What a caller asks the scheduler to do, and what it's told in return.

// The clock's last cycle, which is 146 years away at 1 GHz. It's half of an Int's range, so that
// two spans of time can always be added.
pub const end_of_time = (1 << 62) - 1

// A reading of the simulated clock, in processor cycles.
pub type Time = Int where 0 <= it <= end_of_time
pub type Cycles = Int where it >= 1
pub type Value = Int where it >= 0

// A stage adds its value to the job's answer once all of its cycles have run, and nothing before.
pub data Stage { cycles: Cycles, value: Value }

// The mandatory stage runs first, and then as many refinements as there's time for, in order.
pub data Job { deadline: Time, mandatory: Stage, refinements: List<Stage> = [] }
  where has_countable_value(mandatory, refinements), "a job's values must add up to an Int"

fn has_countable_value(mandatory: Stage, refinements: [Stage]) -> Bool {
  var total = mandatory.value
  for stage in refinements { total = total.checked_add(stage.value) else return false }
  true
}

// Accepted jobs are numbered in order, from 0.
pub type JobId = Int

// A stretch of time that's given to one stage, from `start` up to but not including `end`. Stage 0
// is the mandatory one, and stage n is the nth refinement.
pub data Slice { job: JobId, stage: Size, start: Time, end: Time }

// What a job returns. It finished every stage up to `best_stage`, and `value` is their sum.
pub data Answer { job: JobId, best_stage: Size, value: Value, returned_at: Time }

pub type Event = ran(Slice) | returned(Answer)

// The job's mandatory stage takes `needed` cycles, and only `room` could be found by its deadline.
pub data Refused { needed: Cycles, room: Int }

Refused is Shown {
  fn text(self) -> Text {
    "it needs {@needed.with_noun("cycle", "cycles")}, and there's room for {@room}"
  }
}
