// Times stepping through a million jobs, one event at a time, with different numbers of them open
// at once.
import random
import refine { Job, Scheduler }
import ./jobs { diminishing_job }
import ./tally { Tally }

const job_count = 1_000_000

// A job takes 20 mandatory cycles on average, and has four refinements of 32 each.
const mean_job_cycles = 150

type Arrival { at: Int, job: Job }

// Jobs come `gap` cycles apart on average, and each is due within `window` cycles.
fn make_arrivals(gap: Int, window: Int) -> List<Arrival> {
  var rng = random.new(1), at = 0, arrivals = List<Arrival>()
  for _ in 0..job_count {
    at += rng.between(0, 2 * gap)
    job = diminishing_job(deadlines: (at + window / 5, at + window), counts: (4, 4), edit rng)
    arrivals.push(Arrival { at, job })
  }

  arrivals
}

fn time(name: Str, arrivals: [Arrival]) {
  var scheduler = Scheduler.new(), tally = Tally {}
  start = Clock.monotonic()
  for arrival in arrivals {
    if arrival.at > scheduler.now {
      while scheduler.step(arrival.at) is some(event) {
        if event is :returned(answer) { tally.read([answer]) }
      }
    }

    tally.submit(edit scheduler, arrival.job)
  }

  tally.read(scheduler.run_all())
  tally.report(name, Clock.monotonic() - start, arrivals.size)
}

fn main() {
  time("time to spare", make_arrivals(2 * mean_job_cycles, 3000))
  for window in [1000, 100_000, 10_000_000] {
    time("overloaded, due within {window}", make_arrivals(mean_job_cycles / 3, window))
  }

  time("all at once", make_arrivals(0, job_count * mean_job_cycles / 3))
}
