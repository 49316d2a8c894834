// The overloaded plans whose changes bench/changes.stet times, and tests/large_changes.stet checks.
import random
import refine { Job, Scheduler, TooLong }
import ./jobs { any_job }

// The jobs' mandatory work takes about a third of the time until the last deadline, and their
// refinements would take more than all of it.
const cycles_for_each_job = 60

pub type Deadlines = scattered | rising | equal

pub fn Deadlines.jobs(self, count: Int, edit rng: random.Rng) -> List<Job> {
  last = cycles_for_each_job * count
  List.filled_by(count, n => {
    deadline = match self {
      :scattered => rng.between(last / 5, last)
      :rising => cycles_for_each_job * (n + 1)
      :equal => last
    }

    any_job(deadline, 4, edit rng, longest: 35)
  })
}

// A time that's well after all of their deadlines.
pub fn long_after(jobs: [Job]) -> Int { 2 * cycles_for_each_job * jobs.size }

pub fn submit_all(edit scheduler: Scheduler, jobs: [Job]) {
  for job in jobs { _ = scheduler.submit(job) }
}

// A scheduler that has weighed these jobs' refinements, and hasn't run any job yet.
pub fn plan(jobs: [Job]) -> Scheduler {
  var scheduler = Scheduler.new()
  submit_all(edit scheduler, jobs)
  _ = scheduler.step(0)
  scheduler
}

// The latest time, up to `until`, that a quiet spell could end.
pub fn longest_quiet(take scheduler: Scheduler, until: Int) -> Int {
  _ = scheduler.quiet(until) catch TooLong { latest, .. } { return latest }
  until
}
