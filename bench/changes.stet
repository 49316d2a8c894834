// Times a look, a stop, a move and a quiet spell, beside submitting and planning the same jobs
// afresh. It also checks that the others answer just as if a job had come with its new deadline, or
// not at all, and that after a quiet spell they all answer as if they had come at its end.
import random
import refine { Job, Scheduler, TooLong }
import ./arguments { numbers_or }
import ./jobs { any_job }

// The jobs' mandatory work takes about a third of the time until the last deadline, and their
// refinements would take more than all of it.
const cycles_for_each_job = 60

// Each time is the least of this many.
const tries = 3

fn submit_all(edit scheduler: Scheduler, jobs: [Job]) {
  for job in jobs { _ = scheduler.submit(job) }
}

// Times a change and the step after it, each time on a new copy of the scheduler.
fn micros<E>(start: Scheduler, change: fn(edit Scheduler) fails E) -> Int fails E {
  var least = Int.max_value()
  for _ in 0..tries {
    var scheduler = copy start
    began = Clock.monotonic()
    change(edit scheduler)
    _ = scheduler.step(scheduler.now)
    least = min(least, (Clock.monotonic() - began).micros())
  }

  least
}

fn time(name: Str, jobs: [Job]) {
  var planned = Scheduler.new()
  submit_all(edit planned, jobs)
  _ = planned.step(0)

  began = Clock.monotonic()
  for id in 0..jobs.size {
    other = id * 7919 % jobs.size
    if planned.look(other).deadline != jobs[other].deadline { panic("a look finds its own job") }
  }

  look = (Clock.monotonic() - began).micros() * 1000 / jobs.size
  (id, later) = (jobs.size / 2, 2 * cycles_for_each_job * jobs.size)
  afresh = micros(Scheduler.new(), (edit scheduler) => submit_all(edit scheduler, jobs))
  stop = micros(planned, (edit scheduler) => { _ = scheduler.stop(id) })
  move = micros(planned, (edit scheduler) => scheduler.move(id, later))
  refusal = micros(planned, (edit scheduler) => {
    scheduler.move(id, 1) catch _ {}
  })

  Log.line(
    "{name}, {jobs.size} open: look {look} ns, afresh {afresh} us, stop {stop} us, move {move} us, refused move {refusal} us"
  )

  check_answers(planned, jobs, later)
  time_quiet(planned, jobs, 1)
  time_quiet(planned, jobs, longest_quiet(planned, later))
}

// The latest time, up to `until`, that a quiet spell could end.
fn longest_quiet(take scheduler: Scheduler, until: Int) -> Int {
  _ = scheduler.quiet(until) catch TooLong { latest, .. } { return latest }
  until
}

fn time_quiet(planned: Scheduler, jobs: [Job], until: Int) {
  quiet = micros(planned, (edit scheduler) => { _ = scheduler.quiet(until) })
  Log.line("  quiet until {until}: {quiet} us")

  var quieted = copy planned, fresh = Scheduler.new(until)
  _ = quieted.quiet(until)
  submit_all(edit fresh, jobs)
  if quieted.run_all() != fresh.run_all() { panic("jobs that waited answer as new ones would") }
}

fn check_answers(planned: Scheduler, jobs: [Job], later: Int) {
  var changed = copy planned, wanted = copy jobs[..jobs.size - 1], fresh = Scheduler.new()
  _ = changed.stop(jobs.size - 1)
  changed.move(0, later)
  wanted[0].deadline = later
  submit_all(edit fresh, wanted)
  if changed.run_all() != fresh.run_all() { panic("a changed plan answers as a new one would") }
}

fn main() {
  var rng = random.new(1)

  // Name a number of jobs or two to time only those.
  for count in numbers_or([1000, 30_000, 1_000_000]) {
    last = cycles_for_each_job * count
    time(
      "any deadlines",
      List.filled_by(count, _ => any_job(rng.between(last / 5, last), 4, edit rng, longest: 35)),
    )
    time(
      "rising deadlines",
      List.filled_by(count, n => any_job(cycles_for_each_job * (n + 1), 4, edit rng, longest: 35)),
    )
    time("one deadline", List.filled_by(count, _ => any_job(last, 4, edit rng, longest: 35)))
  }
}
