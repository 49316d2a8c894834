// How far one accepted job has got, and how far it's planned to get.
import ./job { Answer, Cycles, Job, JobId, Slice, Time, Value }
import ./rate { Rate, priceless }
import ./spare_tree { Demand, Room, Slot }

// A stage's rate is never above that of the one before it, since it can't run without that one.
type RatedStage { cycles: Cycles, value: Value, rate: Rate }

// A refinement's request for a place in the plan.
pub data Bid { rate: Rate, deadline: Time, job: JobId, stage: Size, slot: Slot }

// A tie goes to the job that runs first, as it does in the tree.
pub fn Bid.beats(self, other: Bid) -> Bool {
  if other.rate.is_below(@rate) { return true }
  if @rate.is_below(other.rate) { return false }
  (@deadline, @job, @stage) < (other.deadline, other.job, other.stage)
}

pub type Progress {
  pub readonly id: JobId,
  pub readonly deadline: Time,
  stages: List<RatedStage>,

  // The stages before this one are finished, and `spent` cycles have gone on this one.
  finished: Size = 0,
  spent: Int = 0,
  value: Value = 0,

  // The stages before this one are finished or in the plan, and still need `planned_cycles`.
  planned: Size,
  planned_cycles: Int,

  // The stages from this one on have been given up, and no longer bid.
  wanted: Size,
}
  claim @finished <= @planned <= @wanted <= @stages.size and @planned > 0
  claim @value == @stages[..@finished].sum(stage => stage.value)
  claim every pub method {
    identical(@stages, old @stages) and @deadline == old @deadline
  }

// Plans the mandatory stage, and the refinements that fit without pushing anything out.
pub fn Progress.new(id: JobId, job: Job, room: Room) -> Progress {
  claim result.finished == 0 and result.spent == 0 and result.deadline == job.deadline
  claim starts_like(result.stages, job)

  stages = rated_stages(job, room.mandatory)
  var planned = 1, planned_cycles: Int = stages[0].cycles
  while planned < stages.size and planned_cycles + stages[planned].cycles <= room.unplanned {
    planned_cycles += stages[planned].cycles
    planned += 1
  }

  Progress { id, deadline: job.deadline, planned, planned_cycles, wanted: stages.size, stages }
}

// Leaves out the stages that don't fit in `room`, the time that other jobs' mandatory work leaves
// this one. That time never grows, so they could never run.
fn rated_stages(job: Job, room: Int) -> List<RatedStage> {
  claim starts_like(result, job)

  var stages = List<RatedStage>(), left = room - job.mandatory.cycles, rate = priceless
  stages.reserve(1 + job.refinements.size)
  stages.push(RatedStage { cycles: job.mandatory.cycles, value: job.mandatory.value, rate })
  for stage in job.refinements {
    if stage.cycles > left { break }
    left -= stage.cycles
    own_rate = Rate { value: stage.value, cycles: stage.cycles }
    if own_rate.is_below(rate) { rate = own_rate }
    stages.push(RatedStage { cycles: stage.cycles, value: stage.value, rate })
  }

  stages
}

pub fn Progress.mandatory_left(self) -> Int {
  if @finished == 0 { @cycles_left(0) } else { 0 }
}

pub fn Progress.has_planned_work(self) -> Bool { @finished < @planned }

pub fn Progress.demand(self) -> Demand {
  Demand {
    deadline: @deadline,
    mandatory: @mandatory_left(),
    planned: @planned_cycles,
    weakest: if @has_planned_work() { @rate(@planned - 1) } else { priceless },
  }
}

// The bid for the first stage that's not in the plan, unless that has been given up.
pub fn Progress.next_bid(self, slot: Slot) -> Bid? {
  if @planned == @wanted { return none }
  Bid { rate: @rate(@planned), deadline: @deadline, job: @id, stage: @planned, slot }
}

// The cycles that it would take to add one more stage to the plan, if the job has one.
pub fn Progress.next_unplanned_cycles(self) -> Int? {
  if @planned < @stages.size { @cycles_left(@planned) } else { none }
}

pub fn Progress.plan_one_more(edit self) {
  require @planned < @stages.size

  @planned_cycles += @cycles_left(@planned)
  @planned += 1
  @wanted = max(@wanted, @planned)
}

// Takes the last refinement out of the plan. The mandatory stage can't be taken out.
pub fn Progress.plan_one_less(edit self) {
  require @has_planned_work(), @planned > 1

  @planned_cycles -= @cycles_left(@planned - 1)
  @planned -= 1
}

// Takes the last refinement out of the plan, and stops bidding for it and for those after it.
pub fn Progress.give_up(edit self) {
  @plan_one_less()
  @wanted = @planned
}

// Works on the next stage from `now`, until it's finished or the clock reaches `until`.
pub fn Progress.run(edit self, now: Time, until: Time) -> Slice {
  require now < until, @has_planned_work()
  require @cycles_left(@finished) <= @deadline - now

  // A stage only counts once slices that end by the deadline have given it all of its cycles.
  spec given = old @spent + result.end - result.start
  claim result.stage == old @finished and result.start == now and result.end <= @deadline
  claim if given == @stages[result.stage].cycles {
    @finished == result.stage + 1 and @spent == 0
  } else {
    @finished == result.stage and @spent == given
  }

  stage = @finished
  cycles = min(@cycles_left(stage), until - now)
  @spent += cycles
  @planned_cycles -= cycles
  if @spent == @stages[stage].cycles {
    @value += @stages[stage].value
    @finished += 1
    @spent = 0
  }

  Slice { job: @id, stage, start: now, end: now + cycles }
}

pub fn Progress.answer(self, now: Time) -> Answer {
  require @finished > 0, now <= @deadline
  claim result.best_stage + 1 == @finished
  claim result.value == @stages[..result.best_stage + 1].sum(stage => stage.value)

  Answer { job: @id, best_stage: @finished - 1, value: @value, returned_at: now }
}

// A refinement that's next in line is rated by the cycles that it still needs, since those already
// spent can't be given to anything else.
fn Progress.rate(self, stage: Size) -> Rate {
  if stage == 0 or stage > @finished { return @stages[stage].rate }
  Rate { value: @stages[stage].value, cycles: @cycles_left(stage) }
}

fn Progress.cycles_left(self, stage: Size) -> Int {
  @stages[stage].cycles - if stage == @finished { @spent } else { 0 }
}

// Whether these are the job's own stages, from the mandatory one on, though some may be left off.
spec fn starts_like(stages: [RatedStage], job: Job) -> Bool {
  1 <= stages.size <= job.refinements.size + 1 and every at in 0..stages.size {
    given = if at == 0 { job.mandatory } else { job.refinements[at - 1] }
    stages[at].cycles == given.cycles and stages[at].value == given.value
  }
}
