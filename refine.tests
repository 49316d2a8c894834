// The change from 32-bit words to Ints, which callers shouldn't be able to notice.
import random
import ./tests/helpers { answers_from, job_of_cycles, scheduler_with, watch }

const horizon = 1 << 30

fn Scheduler.is_narrow(self) -> Bool { @plan is :narrow(_) }

test "a narrow plan can be overloaded by a whole horizon of mandatory work" {
  var scheduler = scheduler_with([job_of_cycles(horizon, 1, [(horizon - 1, 9)])])
  expect watch(edit scheduler, 1) == "0.0@0-1"
  _ = scheduler.submit(job_of_cycles(horizon, 1, [(horizon - 2, 10)]))
  _ = scheduler.submit(job_of_cycles(horizon - 1, horizon - 2))
  expect scheduler.is_narrow() and scheduler.room_by(end_of_time) == end_of_time - horizon
  expect scheduler.run_all().map(answer => (answer.job, answer.value)) == [(2, 1), (0, 1), (1, 1)]
}

test "a busy plan stays narrow however far the clock goes" {
  var scheduler = Scheduler.new(now: 1 << 50), answers = 0
  for _ in 0..40 {
    _ = scheduler.submit(job_of_cycles(scheduler.now + horizon / 2, horizon / 16, [
      (horizon / 4, 1),
    ]))
    answers += scheduler.run_until(scheduler.now + horizon / 8).size
    expect scheduler.open_jobs() > 0
  }

  expect scheduler.is_narrow() and answers + scheduler.run_all().size == 40
}

test "jobs on either side of a change to Ints are still weighed together" {
  var scheduler = scheduler_with([job_of_cycles(12, 1, [(9, 9)]), job_of_cycles(12, 1, [(9, 5)])])
  _ = scheduler.submit(each(job_of_cycles(horizon + 1, 1), job_of_cycles(99, 1, [(1, 1 << 32)])))
  _ = scheduler.submit(job_of_cycles(12, 1, [(9, 10)]))
  expect not scheduler.is_narrow()
  expect watch(edit scheduler, 12) == "0.0@0-1 1.0@1-2 3.0@2-3 3.1@3-12"
}

test "a refused job leaves the plan narrow, however large it is" {
  var scheduler = Scheduler.new()
  expect scheduler.submit(job_of_cycles(1 << 40, 1 << 41)) fails Refused { .. }
  expect scheduler.is_narrow()
}

test "a stop or a move leaves the plan narrow, though it leaves out a stage that's too large" {
  var scheduler = scheduler_with([job_of_cycles(10, 5, [(1 << 40, 1 << 40)]), job_of_cycles(20, 1)])
  _ = scheduler.stop(1)
  scheduler.move(0, horizon)
  expect scheduler.move(0, 4) fails Refused { .. }
  expect scheduler.is_narrow()
}

test "a stop leaves out a stage that a later job's mandatory work still rules out" {
  var scheduler = scheduler_with([
    job_of_cycles(100, 90),
    job_of_cycles(99, 1, [(50, 1 << 40)]),
    job_of_cycles(5, 1),
  ])
  _ = scheduler.stop(2)
  expect scheduler.is_narrow()
}

test "a move changes to Ints if it brings a large value within reach" {
  var scheduler = scheduler_with([job_of_cycles(10, 5, [(6, 1 << 40)]), job_of_cycles(5, 1)])
  scheduler.move(0, 12)
  expect not scheduler.is_narrow()
  expect scheduler.run_all().map(answer => answer.value) == [1, (1 << 40) + 1]
}

test "a job that's moved again and again may have more cycles than a narrow plan can count" {
  var scheduler = scheduler_with([job_of_cycles(horizon, 1, List.filled(40, (horizon / 4, 1)))])
  for _ in 0..19 {
    _ = scheduler.run_until(scheduler.now + horizon / 2)
    scheduler.move(0, scheduler.now + horizon)
  }

  expect scheduler.look(0).cycles == 19 * horizon / 2
  expect scheduler.run_all().map(answer => (answer.value, answer.returned_at))
    == [(41, 10 * horizon + 1)]
}

test "a plan stays narrow however long it has been quiet" {
  var scheduler = Scheduler.new()
  _ = scheduler.quiet(1 << 50)
  _ = scheduler.submit(job_of_cycles(scheduler.now + horizon, 1))
  for _ in 0..9 {
    expect scheduler.quiet(scheduler.now + horizon - 1) == horizon - 1
    scheduler.move(0, scheduler.now + horizon)
  }

  expect scheduler.is_narrow() and scheduler.run_all().size == 1
}

test "ids carry on past 32 bits" {
  var scheduler = Scheduler.new()
  scheduler.next_id = (1 << 32) - 1
  for _ in 0..2 { _ = scheduler.submit(job_of_cycles(10, 1)) }
  expect scheduler.run_all().map(answer => answer.job) == [(1 << 32) - 1, 1 << 32]
}

// It takes thousands of jobs to make three levels of full-sized nodes, which is more than the plain
// version can follow. So a narrow plan that's stepped, as it is against that, sets the answers.
test "a full-sized tree gives the same answers by either path, in either word" (seed: u32) {
  set_time_limit(120s)
  var rng = random.new(seed), stepped = Scheduler.new(), other = Scheduler.new(), most_open = 0
  change_at = rng.below(60)
  for burst in 0..50 {
    for _ in 0..120 {
      refinements = List.filled_by(rng.below(4), _ => (rng.between(1, 60), rng.below(500)))
      offered = job_of_cycles(stepped.now + rng.below(100_000), rng.between(1, 25), refinements)
      id = stepped.submit(offered) catch _ { -1 }
      expect (other.submit(offered) catch _ { -1 }) == id
    }

    if burst == change_at { other.plan.widen(other.now) }
    most_open = max(most_open, stepped.open_jobs())
    until = stepped.now + rng.below(1000)
    expect other.run_until(until) == answers_from(() => stepped.step(until))
    expect other.reservations() == stepped.reservations()
  }

  expect most_open > 64 * 64 and stepped.is_narrow()
  expect other.run_all() == answers_from(() => stepped.step(end_of_time))
}
