// Times a look, a stop, a move and a quiet spell, beside submitting and planning the same jobs
// afresh.
import random
import refine { Job, Scheduler }
import ./arguments { numbers_or }
import ./overload { Deadlines, long_after, longest_quiet, plan, submit_all }

// Each time is the least of this many.
const tries = 3

// Times a change and the step after it, each time on a new copy of the scheduler.
fn micros<E>(start: Scheduler, change: fn(edit Scheduler) fails E) -> Int fails E {
  var least = Int.max_value()
  for _ in 0..tries {
    var scheduler = copy start
    began = Clock.monotonic()
    change(edit scheduler)
    _ = scheduler.step(scheduler.now)
    least = min(least, (Clock.monotonic() - began).micros())
  }

  least
}

// The ids come in an order that the cache can't follow. What the looks find is printed, so that the
// compiler can't leave them out.
fn time_looks(planned: Scheduler) {
  count = planned.open_jobs()
  var total = 0
  began = Clock.monotonic()
  for turn in 0..count { total += planned.look(turn * 7919 % count).deadline }

  look = (Clock.monotonic() - began).micros() * 1000 / count
  Log.line("  look {look} ns, finding a mean deadline of {total / count}")
}

fn time_stops_and_moves(planned: Scheduler, jobs: [Job]) {
  id = jobs.size / 2
  afresh = micros(Scheduler.new(), (edit scheduler) => submit_all(edit scheduler, jobs))
  stop = micros(planned, (edit scheduler) => { _ = scheduler.stop(id) })
  move = micros(planned, (edit scheduler) => scheduler.move(id, long_after(jobs)))
  refusal = micros(planned, (edit scheduler) => {
    scheduler.move(id, 1) catch _ {}
  })

  Log.line("  afresh {afresh} us, stop {stop} us, move {move} us, refused move {refusal} us")
}

fn time_quiet(planned: Scheduler, until: Int) {
  quiet = micros(planned, (edit scheduler) => { _ = scheduler.quiet(until) })
  Log.line("  quiet until {until}: {quiet} us")
}

fn main() {
  var rng = random.new(1)

  // Name a number of jobs or two to time only those.
  for count in numbers_or([1000, 30_000, 1_000_000]) {
    for deadlines in Deadlines.all {
      jobs = deadlines.jobs(count, edit rng)
      planned = plan(jobs)
      Log.line("{deadlines.name} deadlines, {count} open:")
      time_looks(planned)
      time_stops_and_moves(planned, jobs)
      time_quiet(planned, 1)
      time_quiet(planned, longest_quiet(planned, long_after(jobs)))
    }
  }
}
