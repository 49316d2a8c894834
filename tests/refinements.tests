import refine { Answer, Refused, Scheduler, end_of_time }
import ./helpers { answer, job_of_cycles, job_of_stages, scheduler_with, timeline, watch }

// The best stage that each job reaches, in the order the jobs were accepted.
fn best_stages(edit scheduler: Scheduler) -> List<Int> {
  scheduler.run_all().sorted_by(answer => answer.job).map(answer => Int(answer.best_stage))
}

test "a stage that ends on the deadline counts, and one that would end after it never starts" {
  var scheduler = scheduler_with([job_of_cycles(10, 2, [(3, 40), (5, 20), (1, 2)])])
  expect scheduler.run_all() == [Answer { job: 0, best_stage: 2, value: 61, returned_at: 10 }]
}

test "refinements push mandatory work back to its reservation, and no further" {
  var scheduler =
    scheduler_with([job_of_cycles(20, 1, [(4, 90), (5, 80), (1, 7)]), job_of_cycles(22, 12)])
  expect timeline(scheduler.reservations()) == "0.0@9-10 1.0@10-22"
  expect watch(edit scheduler, 22) == "0.0@0-1 0.1@1-5 0.2@5-10 1.0@10-22"
}

test "value per cycle wins, and not value alone" {
  var scheduler = scheduler_with([
    job_of_cycles(13, 1, [(10, 50)]),
    job_of_cycles(13, 1, [(5, 30)]),
    job_of_cycles(13, 1, [(5, 30)]),
  ])
  expect best_stages(edit scheduler) == [0, 1, 1]
}

test "value per cycle wins even where another choice would earn far more" {
  var scheduler =
    scheduler_with([(1, 2), (1000, 1999)].map(stage => job_of_stages(1002, [(1, 0), stage])))
  expect scheduler.run_all()
    == [answer(0, stage: 1, value: 2, at: 2), answer(1, stage: 0, value: 0, at: 3)]
  expect scheduler.now == 3
}

test "a worthless refinement gets a later job refused, but only by the cycles that it has had" {
  var scheduler = scheduler_with([job_of_cycles(100, 1, [(89, 0)]), job_of_cycles(100, 10)])
  var sooner = copy scheduler
  later = job_of_stages(100, [(5, 1000)])
  expect scheduler.run_until(90) == [answer(0, stage: 1, value: 1, at: 90)]
  expect scheduler.submit(later) fails Refused { needed: 5, room: 0 }

  expect sooner.run_until(85).is_empty() and sooner.submit(later) == 2
  expect sooner.run_all() == [
    answer(0, stage: 0, value: 1, at: 85),
    answer(1, stage: 0, value: 1, at: 95),
    answer(2, stage: 0, value: 1000, at: 100),
  ]
}

test "a better refinement that can wait leaves the early cycles to one that can't" {
  var scheduler =
    scheduler_with([job_of_cycles(100, 1, [(9, 900)]), job_of_cycles(10, 1, [(9, 1)])])
  expect best_stages(edit scheduler) == [1, 1]
}

test "a poor refinement fills a gap that a better one is too long for" {
  var scheduler = scheduler_with([
    job_of_cycles(103, 1, [(60, 600)]),
    job_of_cycles(103, 1, [(60, 540)]),
    job_of_cycles(50, 1, [(40, 4)]),
  ])
  expect best_stages(edit scheduler) == [1, 0, 1]
}

test "a tie goes to the earlier deadline, and then to the job that came first" {
  var scheduler = scheduler_with([
    job_of_cycles(9, 1, [(4, 8)]),
    job_of_cycles(8, 1, [(4, 8)]),
    job_of_cycles(8, 1, [(4, 8)]),
  ])
  expect best_stages(edit scheduler) == [0, 1, 0]
}

test "mandatory work takes over from a refinement, whose unfinished cycles count for nothing" {
  var scheduler = scheduler_with([job_of_cycles(20, 2, [(18, 1000)])])
  expect watch(edit scheduler, 19) == "0.0@0-2 0.1@2-19"
  _ = scheduler.submit(job_of_cycles(20, 1))
  expect scheduler.run_all().map(answer => (answer.job, answer.value)) == [(0, 1), (1, 1)]
}

test "a refinement that's nearly done is rated by the cycles that it still needs" {
  var scheduler = scheduler_with([job_of_cycles(104, 1, [(100, 100)])])
  _ = scheduler.run_until(99)
  _ = scheduler.submit(job_of_cycles(104, 1, [(4, 40)]))
  expect best_stages(edit scheduler) == [1, 0]
}

test "a refinement that lost its place runs after all, if what beat it is dropped" {
  var scheduler =
    scheduler_with([job_of_cycles(50, 2, [(40, 40)]), job_of_cycles(100, 1, [(90, 900)])])
  _ = scheduler.run_until(1)
  _ = scheduler.submit(job_of_cycles(100, 20))
  expect best_stages(edit scheduler) == [1, 0, 0]
}

test "a rich stage after a poor one is rated as the poor one" {
  var scheduler =
    scheduler_with([job_of_cycles(12, 1, [(9, 9), (1, 8)]), job_of_cycles(12, 1, [(10, 20)])])
  expect best_stages(edit scheduler) == [0, 1]
}

test "a poor stage that's done, or nearly, no longer holds back the rich ones after it" {
  var scheduler = scheduler_with([job_of_cycles(112, 1, [(100, 100), (5, 90), (5, 80)])])
  _ = scheduler.run_until(each(99, 101, 103))
  _ = scheduler.submit(job_of_cycles(112, 1, [(5, 10)]))
  expect best_stages(edit scheduler) == [3, 0]
}

test "jobs may together ask for more cycles than an Int can count" {
  var scheduler = Scheduler.new()
  for value in [5, 9, 2, 7, 3] {
    _ = scheduler.submit(job_of_cycles(end_of_time, 1, [
      (end_of_time - 5, value),
      (Int.max_value(), 1),
    ]))
  }

  expect best_stages(edit scheduler) == [0, 1, 0, 0, 0]
}
