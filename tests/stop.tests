import refine { Answer, NotOpen, Refused, Scheduler }
import ./helpers { answer, job_of_cycles, job_of_stages, scheduler_with, watch }

test "a stop gives the job's one answer, to which a stage that's cut short adds nothing" {
  var scheduler = scheduler_with([job_of_stages(100, [(10, 100), (20, 50), (30, 20)])])
  _ = scheduler.run_until(45)
  expect scheduler.stop(0) == :returned(answer(0, stage: 1, value: 150, at: 45))
  expect scheduler.stop(0) fails NotOpen { job: 0 }
  expect scheduler.run_all().is_empty() and scheduler.now == 45
  expect scheduler.submit(job_of_cycles(100, 1)) == 1
}

test "a job that isn't open can't be stopped" {
  var scheduler = scheduler_with([job_of_stages(100, [(10, 100), (20, 50), (30, 20)])])
  _ = scheduler.run_all()
  id = each(0, 1, -1)
  expect scheduler.stop(id) fails NotOpen { job: id }
}

test "a withdrawn job's time is free for the very next one" {
  var scheduler = scheduler_with([job_of_stages(20, [(15, 100)])])
  _ = scheduler.run_until(5)
  expect scheduler.submit(job_of_stages(20, [(12, 70)])) fails Refused { needed: 12, room: 5 }
  expect scheduler.stop(0) == :withdrawn
  expect scheduler.reservations().is_empty() and scheduler.room_by(20) == 15
  expect scheduler.submit(job_of_stages(20, [(12, 70)])) == 1
  expect scheduler.run_all() == [answer(1, stage: 0, value: 70, at: 17)]
}

test "a stop gives the time to the best of the refinements that had lost" {
  var scheduler =
    scheduler_with([6, 600, 6000].map(value => job_of_stages(100, [(10, 100), (60, value)])))
  _ = scheduler.run_until(5)
  expect scheduler.stop(2) == :withdrawn
  expect scheduler.run_all()
    == [answer(0, stage: 0, value: 100, at: 10), answer(1, stage: 1, value: 700, at: 80)]
}

test "a refinement that another job's mandatory work ruled out runs once that job is stopped" {
  var scheduler = scheduler_with([job_of_cycles(100, 90), job_of_cycles(100, 5, [(2, 9), (50, 9)])])
  expect scheduler.stop(0) == :withdrawn
  expect watch(edit scheduler, 100) == "1.0@0-5 1.1@5-7 1.2@7-57"
}

test "a job that's due now, and has yet to give its answer, survives a stop or gives it then" {
  var scheduler = scheduler_with([job_of_cycles(5, 5), job_of_cycles(9, 1)])
  expect scheduler.step(5) is some(:ran(_)) and scheduler.now == 5
  expect scheduler.stop(1) == :withdrawn

  only = answer(0, stage: 0, value: 1, at: 5)
  if each(true, false) {
    expect scheduler.run_all() == [only]
  } else {
    expect scheduler.stop(0) == :returned(only) and scheduler.run_all().is_empty()
  }
}
