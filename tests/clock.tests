// Where stepping and running leave the clock.
import random
import refine { Event, Refused, Scheduler, Slice, end_of_time }
import ./helpers { answer, job_of_cycles, job_of_stages, scheduler_with }

fn with_two_stage_job() -> Scheduler { scheduler_with([job_of_stages(100, [(10, 100), (20, 50)])]) }

test "stepping while a job is open ends at the last answer, and one more step uses the clock up" {
  var scheduler = with_two_stage_job(), events = List<Event?>()
  while scheduler.open_jobs() > 0 { events.push(scheduler.step(end_of_time)) }

  expect events == [
    some(Event.ran(Slice { job: 0, stage: 0, start: 0, end: 10 })),
    some(Event.ran(Slice { job: 0, stage: 1, start: 10, end: 30 })),
    some(Event.returned(answer(0, stage: 1, value: 150, at: 30))),
  ]

  var used_up = copy scheduler
  later = job_of_stages(100, [(10, 100)])
  expect scheduler.now == 30 and scheduler.submit(later) == 1

  expect used_up.step(end_of_time) is none and used_up.now == end_of_time
  expect used_up.submit(later) fails Refused { needed: 10, room: 0 }
}

test "a refinement can end on the clock's last cycle, after which there's no time for anything" {
  var scheduler = Scheduler.new(now: end_of_time - 10)
  _ = scheduler.submit(job_of_stages(end_of_time, [(4, 7), (6, 5), (1, 9)]))
  expect scheduler.run_all() == [answer(0, stage: 1, value: 12, at: end_of_time)]
  expect scheduler.submit(job_of_cycles(end_of_time, 1)) fails Refused { needed: 1, room: 0 }
  expect scheduler.quiet(end_of_time) == 0
}

test "a past time can bring an answer that's returned now" {
  var scheduler = with_two_stage_job()
  _ = scheduler.run_until(15)
  _ = scheduler.quiet(90)

  var stepped = copy scheduler
  given = answer(0, stage: 0, value: 100, at: 90)
  expect scheduler.run_until(50) == [given] and scheduler.now == 90
  expect stepped.step(50) == :returned(given) and stepped.now == 90
}

test "for stepping and running, a past time counts as now" (seed: u32) {
  var rng = random.new(seed), scheduler = Scheduler.new(now: 1)
  for _ in 0..20 {
    stages = List.filled_by(rng.between(1, 3), _ => (rng.between(1, 6), rng.below(9)))
    _ = scheduler.submit(job_of_stages(scheduler.now + rng.below(30), stages)) catch _ {}
    for _ in 0..rng.below(4) { _ = scheduler.step(scheduler.now + rng.below(9)) }

    var told_past = copy scheduler, told_now = copy scheduler
    (past, now) = (rng.below(scheduler.now), scheduler.now)
    if rng.chance(0.5) { expect told_past.step(past) == told_now.step(now) }
    expect told_past.run_until(past) == told_now.run_until(now) and told_past.now == now
    expect told_past.run_all() == told_now.run_all()
  }
}
