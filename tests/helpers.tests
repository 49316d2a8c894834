import refine { Answer, Cycles, Event, Job, Scheduler, Slice, Stage, Time, Value }

// A job whose mandatory stage is given by its cycles alone, and is worth 1. Each refinement is
// given as its cycles and its value.
pub fn job_of_cycles(deadline: Time, cycles: Cycles, refinements: [(Int, Int)] = []) -> Job {
  Job {
    deadline,
    mandatory: Stage { cycles, value: 1 },
    refinements: refinements.map(((length, value)) => Stage { cycles: length, value }),
  }
}

// A job whose stages are all given as their cycles and their value, with the mandatory one first.
pub fn job_of_stages(deadline: Time, stages: [(Int, Int)]) -> Job {
  (cycles, value) = stages[0]
  Job { ..job_of_cycles(deadline, cycles, stages[1..]), mandatory: Stage { cycles, value } }
}

pub fn answer(id: Int, stage: Size, value: Value, at: Time) -> Answer {
  Answer { job: id, best_stage: stage, value, returned_at: at }
}

pub fn scheduler_with(jobs: [Job]) -> Scheduler {
  var scheduler = Scheduler.new()
  for each_job in jobs { _ = scheduler.submit(each_job) }
  scheduler
}

// Steps until nothing more happens, and returns the answers that came.
pub fn answers_from(step: fn() -> Event?) -> List<Answer> {
  var answers = List<Answer>()
  while step() is some(event) {
    if event is :returned(given) { answers.push(given) }
  }

  answers
}

// Writes slices as in "2.0@5-9", which is job 2's stage 0, from cycle 5 until cycle 9.
pub fn timeline(slices: [Slice]) -> Text {
  slices.map(slice => "{slice.job}.{slice.stage}@{slice.start}-{slice.end}").join(" ")
}

// Moves the clock on, and returns the timeline of what ran.
pub fn watch(edit scheduler: Scheduler, until: Time) -> Text {
  var slices = List<Slice>()
  while scheduler.step(until) is some(event) {
    if event is :ran(slice) { slices.push(slice) }
  }

  timeline(slices)
}
