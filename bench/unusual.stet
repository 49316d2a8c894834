// Times loads that are unlike the usual ones, to show that none of them is much slower.
import random
import refine { Job, Scheduler, Stage }
import ./jobs { any_job }
import ./tally { Tally }

// Submits a job every `gap` cycles. `make` is given the time, and a source of random numbers.
fn time(name: Str, job_count: Int, gap: Int, make: fn(Int, edit random.Rng) -> Job) {
  var rng = random.new(1), scheduler = Scheduler.new(), tally = Tally {}
  jobs = List.filled_by(job_count, n => make(n * gap, edit rng))
  start = Clock.monotonic()
  for n, job in jobs {
    if gap > 0 { tally.read(scheduler.run_until(n * gap)) }
    tally.submit(edit scheduler, job)
  }

  tally.read(scheduler.run_all())
  tally.report(name, Clock.monotonic() - start, job_count)
}

fn time_tiny_schedulers(count: Int) {
  var rng = random.new(1), tally = Tally {}
  jobs = List.filled_by(3 * count, _ => any_job(rng.below(300), 2, edit rng))
  start = Clock.monotonic()
  for three in jobs.chunks(3) {
    var scheduler = Scheduler.new()
    for job in three { tally.submit(edit scheduler, job) }
    tally.read(scheduler.run_all())
  }

  tally.report("a new scheduler for every three", Clock.monotonic() - start, jobs.size)
}

fn main() {
  count = 200_000
  time_tiny_schedulers(count / 3)
  time("one at a time", count, 1000, (now, edit rng) => any_job(now + 900, 4, edit rng))
  time(
    "no refinements",
    count,
    25,
    (now, edit rng) => any_job(now + rng.below(100_000), 0, edit rng),
  )
  time("one deadline", count, 0, (_, edit rng) => any_job(60 * count, 4, edit rng))
  time("rising deadlines", count, 60, (now, edit rng) => any_job(now + 100_000, 4, edit rng))
  time("falling deadlines", count, 1, (now, edit rng) => any_job(60 * (count - now), 4, edit rng))
  time(
    "500 refinements",
    count / 100,
    5000,
    (now, edit rng) => any_job(now + rng.below(500_000), 500, edit rng),
  )
  for scale in [10_000, 1 << 30] {
    time("numbers {scale} times as large", count, 60 * scale, (now, edit rng) => {
      any_job(now + rng.below(20_000 * scale), 4, edit rng, scale)
    })
  }

  for stage in [Stage { cycles: 30, value: 7 }, Stage { cycles: 30_011, value: 1_000_003 }] {
    time("every stage {stage.cycles} cycles", count, 2 * stage.cycles, (now, edit rng) => Job {
      deadline: now + rng.below(3000 * stage.cycles),
      mandatory: stage,
      refinements: List.filled(4, stage),
    })
  }
}
