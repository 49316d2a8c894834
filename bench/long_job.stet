// Times one long job, whose stages finish one by one with a short job submitted after each.
import random
import refine { Job, Scheduler, Stage }
import ./arguments { numbers_or }
import ./tally { Tally }

// How the long job's value per cycle changes from one refinement to the next.
type Shape = falling | level | rising | hill | valley | zigzag | sawtooth | drifting | scattered

// A refinement's value per cycle grows with this, which is less than twice the count.
fn Shape.height(self, at: Int, count: Int, edit rng: random.Rng) -> Int {
  match self {
    :falling => count - at
    :level => 0
    :rising => at
    :hill => min(2 * at, 2 * (count - at) + 1)
    :valley => (count - 2 * at).abs()
    :zigzag => at + 3 * (at % 2)
    :sawtooth => at % (count / 4) * 4 + at / (count / 4)
    :drifting => at + rng.below(count / 10)
    :scattered => rng.below(count)
  }
}

// The short jobs are due after the long one, or with it and with a refinement that's like its own.
type Company = patient | competing

fn run(shape: Shape, company: Company, count: Int) -> Tally {
  var rng = random.new(1), scheduler = Scheduler.new(), tally = Tally {}
  stages = List.filled_by(count, at => {
    height = shape.height(at, count, edit rng)
    Stage { cycles: 2 * count - height, value: 4 * count - height }
  })

  deadline = 1 + stages.sum(stage => stage.cycles)
  tally.submit(edit scheduler, job(deadline, stages))
  for _ in 0..=count {
    if scheduler.step(deadline) is some(:returned(answer)) { tally.read([answer]) }
    tally.submit(edit scheduler, match company {
      :patient => job(2 * deadline, [])
      :competing => job(deadline, [stages[rng.below(count)]])
    })
  }

  tally.read(scheduler.run_all())
  tally
}

fn job(deadline: Int, refinements: [Stage]) -> Job {
  // allow(slow-guard): adding up the values costs no more than copying the stages.
  Job { deadline, mandatory: Stage { cycles: 1, value: 1 }, refinements }
}

fn main() {
  // Name a number of refinements or two to time only those.
  for count in numbers_or([100_000]) {
    for company in Company.all {
      for shape in Shape.all {
        start = Clock.monotonic()
        tally = run(shape, company, count)
        tally.report("{count} {shape.name}, {company.name}", Clock.monotonic() - start, count)
      }
    }
  }
}
