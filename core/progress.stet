// How far one accepted job has got, and how far it's planned to get.
import ./job { Answer, Cycles, Job, JobId, Slice, Time, Value }
import ./rate { Rate, priceless }
import ./spare_tree { Demand }

// A stage's rate is never above that of the one before it, since it can't run without that one.
type RatedStage { cycles: Cycles, value: Value, rate: Rate }

pub type Progress {
  pub readonly id: JobId,
  pub readonly deadline: Time,
  stages: List<RatedStage>,

  // The stages before this one are finished, and `spent` cycles have gone on this one.
  finished: Size = 0,
  spent: Int = 0,
  value: Value = 0,

  // The stages before this one are finished or in the plan, and still need `planned_cycles`.
  pub readonly planned: Size,
  planned_cycles: Int,
}
  claim @finished <= @planned <= @stages.size and @planned > 0
  claim @value == @stages[..@finished].sum(stage => stage.value)

// Plans as many of the job's stages as fit in `room`, the time that other jobs' mandatory work
// leaves it. That time never grows, so the rest are forgotten.
pub fn Progress.new(id: JobId, job: Job, room: Int) -> Progress {
  require job.mandatory.cycles <= room

  var stages = List<RatedStage>(), planned_cycles: Int = job.mandatory.cycles, rate = priceless
  stages.reserve(1 + job.refinements.size)
  stages.push(RatedStage { cycles: job.mandatory.cycles, value: job.mandatory.value, rate })
  for stage in job.refinements {
    if stage.cycles > room - planned_cycles { break }
    own_rate = Rate { value: stage.value, cycles: stage.cycles }
    if own_rate.is_below(rate) { rate = own_rate }
    stages.push(RatedStage { cycles: stage.cycles, value: stage.value, rate })
    planned_cycles += stage.cycles
  }

  Progress { id, deadline: job.deadline, planned: stages.size, planned_cycles, stages }
}

pub fn Progress.mandatory_left(self) -> Int {
  if @finished == 0 { @cycles_left(0) } else { 0 }
}

pub fn Progress.has_planned_work(self) -> Bool { @finished < @planned }

pub fn Progress.demand(self) -> Demand {
  Demand {
    deadline: @deadline,
    mandatory: @mandatory_left(),
    planned: @planned_cycles,
    weakest: @weakest_rate(),
  }
}

// The cycles that it would take to add one more stage to the plan, if the job has one.
pub fn Progress.next_unplanned_cycles(self) -> Int? {
  if @planned < @stages.size { @cycles_left(@planned) } else { none }
}

pub fn Progress.plan_one_more(edit self) {
  require @planned < @stages.size

  @planned_cycles += @cycles_left(@planned)
  @planned += 1
}

// Takes the last refinement out of the plan. The mandatory stage can't be taken out.
pub fn Progress.plan_one_less(edit self) {
  require @has_planned_work(), @planned > 1

  @planned_cycles -= @cycles_left(@planned - 1)
  @planned -= 1
}

// Works on the next stage from `now`, until it's finished or the clock reaches `until`.
pub fn Progress.run(edit self, now: Time, until: Time) -> Slice {
  require now < until, @has_planned_work()
  require @cycles_left(@finished) <= @deadline - now

  stage = @finished
  cycles = min(@cycles_left(stage), until - now)
  @spent += cycles
  @planned_cycles -= cycles
  if @spent == @stages[stage].cycles {
    @value += @stages[stage].value
    @finished += 1
    @spent = 0
  }

  Slice { job: @id, stage, start: now, end: now + cycles }
}

pub fn Progress.answer(self, now: Time) -> Answer {
  require @finished > 0, now <= @deadline

  Answer { job: @id, best_stage: @finished - 1, value: @value, returned_at: now }
}

// The rate of the last refinement in the plan. One that's next in line is rated by the cycles that
// it still needs, since the cycles already spent can't be given to anything else.
fn Progress.weakest_rate(self) -> Rate {
  last = @planned - 1
  if last == 0 or last < @finished { return priceless }
  if last > @finished { return @stages[last].rate }
  Rate { value: @stages[last].value, cycles: @cycles_left(last) }
}

fn Progress.cycles_left(self, stage: Size) -> Int {
  @stages[stage].cycles - if stage == @finished { @spent } else { 0 }
}
