// Times three nights of a million jobs each, which differ in how far ahead their deadlines are.
// The jobs are made a few at a time, and only the time in the scheduler is counted.
import random
import refine { Job, Scheduler }
import ./arguments { numbers_or }
import ./jobs { diminishing_job }
import ./tally { Tally }

const job_count = 1_000_000

// A job offers this much work on average, counting the one in a hundred that's long.
const mean_job_cycles = 279

// The first four fifths of each spell's jobs come in a rush, and the rest in a lull.
const spell = 250_000

type Burst { at: Int, jobs: List<Job> }
type Night { window: Int, rng: random.Rng, at: Int = 0, made: Int = 0 }

fn Night.next_job(edit self) -> Job {
  scale = if @rng.below(100) == 0 { 100 } else { 1 }
  @made += 1
  diminishing_job(deadlines: (@at + 50, @at + @window), counts: (2, 6), edit @rng, scale)
}

fn Night.next_burst(edit self) -> Burst {
  size = min(@rng.between(1, 8), job_count - @made)
  is_rush = @made % spell < spell * 4 / 5
  gap = if is_rush { mean_job_cycles / 4 } else { mean_job_cycles * 4 / 3 }
  @at += @rng.between(0, 2 * gap * size)
  Burst { at: @at, jobs: List.filled_by(size, _ => @next_job()) }
}

fn time(window: Int) {
  var night = Night { window, rng: random.new(1) }, scheduler = Scheduler.new()
  var tally = Tally {}, elapsed = 0s
  while night.made < job_count {
    bursts = List.filled_by(100, _ => night.next_burst())
    start = Clock.monotonic()
    for burst in bursts {
      tally.read(scheduler.run_until(burst.at))
      for job in burst.jobs { tally.submit(edit scheduler, job) }
    }

    if night.made == job_count { tally.read(scheduler.run_all()) }
    elapsed += Clock.monotonic() - start
  }

  tally.report("due within {window}", elapsed, job_count)
}

fn main() {
  // Name a window or two to time only those.
  for window in numbers_or([5000, 200_000, 5_000_000]) { time(window) }
}
