// How far one accepted job has got.
import ./job { Answer, Job, JobId, Slice, Stage, Time, Value }
import ./rate { priceless }
import ./spare_tree { Demand }

pub type Progress {
  pub readonly id: JobId,
  pub readonly deadline: Time,
  stages: List<Stage>,

  // The stages before this one are finished, and `spent` cycles have gone on this one.
  finished: Size = 0,
  spent: Int = 0,
  value: Value = 0,
}
  claim @finished <= @stages.size
  claim @value == @stages[..@finished].sum(stage => stage.value)

pub fn Progress.new(id: JobId, job: Job) -> Progress {
  Progress { id, deadline: job.deadline, stages: [job.mandatory] }
}

pub fn Progress.mandatory_left(self) -> Int {
  if @finished == 0 { @cycles_left(0) } else { 0 }
}

pub fn Progress.has_planned_work(self) -> Bool { @finished < @stages.size }

pub fn Progress.demand(self) -> Demand {
  mandatory = @mandatory_left()
  Demand { deadline: @deadline, mandatory, planned: mandatory, weakest: priceless }
}

// Works on the next stage from `now`, until it's finished or the clock reaches `until`.
pub fn Progress.run(edit self, now: Time, until: Time) -> Slice {
  require now < until, @has_planned_work()
  require @cycles_left(@finished) <= @deadline - now

  stage = @finished
  cycles = min(@cycles_left(stage), until - now)
  @spent += cycles
  if @spent == @stages[stage].cycles {
    @value += @stages[stage].value
    @finished += 1
    @spent = 0
  }

  Slice { job: @id, stage, start: now, end: now + cycles }
}

pub fn Progress.answer(self, now: Time) -> Answer {
  require @finished > 0, now <= @deadline

  Answer { job: @id, best_stage: @finished - 1, value: @value, returned_at: now }
}

fn Progress.cycles_left(self, stage: Size) -> Int {
  @stages[stage].cycles - if stage == @finished { @spent } else { 0 }
}
