import refine { Answer, NotOpen, Progress, Scheduler }
import ./helpers { job_of_cycles, job_of_stages, scheduler_with }

test "a look follows a job until it answers" {
  var scheduler = scheduler_with([job_of_stages(100, [(10, 100), (20, 50), (30, 20)])])
  expect scheduler.look(0) == Progress { deadline: 100, finished_stages: 0, value: 0, cycles: 0 }
  _ = scheduler.run_until(15)
  expect scheduler.look(0) == Progress { deadline: 100, finished_stages: 1, value: 100, cycles: 15 }
  _ = scheduler.run_until(30)
  expect scheduler.look(0) == Progress { deadline: 100, finished_stages: 2, value: 150, cycles: 30 }
  expect scheduler.run_all() == [Answer { job: 0, best_stage: 2, value: 170, returned_at: 60 }]

  id = each(0, 1, -1, Int.min_value(), Int.max_value())
  expect scheduler.look(id) fails NotOpen { job: id }
}

test "a job that has answered isn't confused with the one that took its record" {
  var scheduler = scheduler_with([job_of_cycles(5, 1)])
  _ = scheduler.run_all()
  expect scheduler.submit(job_of_cycles(9, 1)) == 1
  expect scheduler.look(0) fails NotOpen { job: 0 }
  expect scheduler.look(1).deadline == 9
}

test "each of many jobs is found, in either word" {
  var scheduler = Scheduler.new()
  deadlines = List.filled_by(5000, n => 10_000 + n * 7919 % 5003) + [each(20_000, 1 << 40)]
  for deadline in deadlines { _ = scheduler.submit(job_of_cycles(deadline, 1)) }
  for id, deadline in deadlines { expect scheduler.look(id).deadline == deadline }
}

expect "{NotOpen { job: 3 }}" == "job 3 isn't open"
