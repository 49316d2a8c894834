// Where stepping and running leave the clock.
import refine { Event, Refused, Scheduler, Slice, end_of_time }
import ./helpers { answer, job_of, scheduler_with }

fn with_one_job() -> Scheduler { scheduler_with([job_of(100, [(10, 100), (20, 50)])]) }

test "stepping while a job is open ends at the last answer, and one more step uses the clock up" {
  var scheduler = with_one_job(), events = List<Event?>()
  while scheduler.open_jobs() > 0 { events.push(scheduler.step(end_of_time)) }

  expect events == [
    some(Event.ran(Slice { job: 0, stage: 0, start: 0, end: 10 })),
    some(Event.ran(Slice { job: 0, stage: 1, start: 10, end: 30 })),
    some(Event.returned(answer(0, stage: 1, value: 150, at: 30))),
  ]

  var used_up = copy scheduler
  later = job_of(100, [(10, 100)])
  expect scheduler.now == 30 and scheduler.submit(later) == 1

  expect used_up.step(end_of_time) is none and used_up.now == end_of_time
  expect used_up.submit(later) fails Refused { needed: 10, room: 0 }
}
