import refine { Answer, Refused, Scheduler, end_of_time }
import ./helpers { job_of_cycles, scheduler_with, timeline, watch }

test "a job that fits exactly is accepted, and answers at its deadline" {
  var scheduler = Scheduler.new()
  expect scheduler.submit(job_of_cycles(10, 11)) fails Refused { needed: 11, room: 10 }
  expect scheduler.submit(job_of_cycles(10, 10)) == 0
  expect scheduler.run_until(9).is_empty()
  expect scheduler.run_until(10) == [Answer { job: 0, best_stage: 0, value: 1, returned_at: 10 }]
  expect scheduler.open_jobs() == 0
}

test "a job is refused if it would make a later one late" {
  var scheduler = scheduler_with([job_of_cycles(100, 95)])
  expect scheduler.submit(job_of_cycles(50, 6)) fails Refused { needed: 6, room: 5 }
  expect scheduler.submit(job_of_cycles(50, 5)) == 1
  expect watch(edit scheduler, 100) == "1.0@0-5 0.0@5-100"
}

test "a deadline that has come or gone leaves no room" {
  var scheduler = Scheduler.new(now: 50)
  expect scheduler.submit(job_of_cycles(each(0, 49, 50), 1)) fails Refused { needed: 1, room: 0 }
}

test "an urgent job interrupts another, which then carries on" {
  var scheduler = scheduler_with([job_of_cycles(20, 15)])
  expect watch(edit scheduler, 8) == "0.0@0-8"
  expect scheduler.room_by(14) == 5
  _ = scheduler.submit(job_of_cycles(14, 5))
  expect watch(edit scheduler, 30) == "1.0@8-13 0.0@13-20"
}

test "jobs that are due together run in the order they came" {
  var scheduler = scheduler_with([job_of_cycles(9, 3), job_of_cycles(9, 1), job_of_cycles(9, 2)])
  expect watch(edit scheduler, 9) == "0.0@0-3 1.0@3-4 2.0@4-6"
}

test "mandatory work is reserved as late as possible" {
  var scheduler =
    scheduler_with([job_of_cycles(100, 30), job_of_cycles(20, 5), job_of_cycles(80, 10)])
  expect timeline(scheduler.reservations()) == "1.0@15-20 2.0@60-70 0.0@70-100"
  _ = scheduler.run_until(9)
  expect timeline(scheduler.reservations()) == "2.0@64-70 0.0@70-100"
}

test "the clock passes idle time, and never goes back" {
  var scheduler = scheduler_with([job_of_cycles(90, 5)])
  expect scheduler.run_all().size == 1 and scheduler.now == 5
  expect scheduler.run_until(40).is_empty() and scheduler.now == 40
  expect scheduler.run_until(7).is_empty() and scheduler.now == 40
  _ = scheduler.submit(job_of_cycles(90, 5))
  expect scheduler.run_until(7).is_empty() and scheduler.now == 40
}

test "one job can take all the time there is" {
  var scheduler = Scheduler.new()
  expect scheduler.submit(job_of_cycles(end_of_time, Int.max_value())) fails Refused { .. }
  _ = scheduler.submit(job_of_cycles(end_of_time, end_of_time))
  expect scheduler.room_by(end_of_time) == 0
  expect scheduler.run_all().map(answer => answer.returned_at) == [end_of_time]
}

expect "{Refused { needed: 6, room: 5 }}" == "it needs 6 cycles, and there's room for 5"
