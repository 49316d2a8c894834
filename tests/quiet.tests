import refine { Progress, Refused, Scheduler, TooLong, end_of_time }
import ./helpers { answer, job_of_cycles, job_of_stages, scheduler_with, timeline, watch }

fn with_three_stage_job() -> Scheduler {
  scheduler_with([job_of_stages(100, [(10, 100), (20, 50), (30, 20)])])
}

test "a quiet spell moves the clock and runs nothing, and room follows at once" {
  var scheduler = with_three_stage_job()
  expect scheduler.quiet(40) == 40 and scheduler.now == 40
  expect scheduler.look(0).cycles == 0 and scheduler.room_by(100) == 50
  expect scheduler.submit(job_of_cycles(100, 51)) fails Refused { needed: 51, room: 50 }
  expect scheduler.run_all() == [answer(0, stage: 2, value: 170, at: 100)]
}

test "one more quiet cycle can cost a refinement" {
  var scheduler = with_three_stage_job()
  expect scheduler.quiet(41) == 41
  expect scheduler.run_all() == [answer(0, stage: 1, value: 150, at: 71)]
}

test "a part-done stage carries on after a quiet spell" {
  var scheduler = with_three_stage_job()
  _ = scheduler.run_until(15)
  expect scheduler.quiet(35) == 20
  expect scheduler.look(0) == Progress { deadline: 100, finished_stages: 1, value: 100, cycles: 15 }

  var watched = copy scheduler
  expect watch(edit watched, 100) == "0.1@35-50 0.2@50-80"
  expect scheduler.run_all() == [answer(0, stage: 2, value: 170, at: 80)]
}

test "quiet until now or the past gives 0" {
  var scheduler = with_three_stage_job()
  _ = scheduler.run_until(15)
  expect scheduler.quiet(15) == 0 and scheduler.quiet(3) == 0 and scheduler.now == 15
  expect scheduler.run_all() == [answer(0, stage: 2, value: 170, at: 60)]
}

test "the poorer refinement gives up its time for a quiet spell" {
  var scheduler =
    scheduler_with([30, 300].map(value => job_of_stages(100, [(10, 100), (30, value)])))
  _ = scheduler.run_until(5)
  expect scheduler.quiet(35) == 30
  expect scheduler.run_all()
    == [answer(0, stage: 0, value: 100, at: 40), answer(1, stage: 1, value: 400, at: 80)]
}

test "a refinement that had lost wins once a quiet spell rules out the one that beat it" {
  refinements = [(40, 4), (40, 400), (60, 6000)]
  var scheduler = scheduler_with(refinements.map(stage => job_of_stages(100, [(10, 100), stage])))
  _ = scheduler.run_until(5)
  expect scheduler.quiet(25) == 20
  expect scheduler.run_all() == [
    answer(0, stage: 0, value: 100, at: 30),
    answer(1, stage: 1, value: 500, at: 80),
    answer(2, stage: 0, value: 100, at: 90),
  ]
}

test "a job stays open though its part-done stage no longer fits" {
  var scheduler = scheduler_with([job_of_stages(100, [(10, 100), (20, 50)])])
  _ = scheduler.run_until(15)
  expect scheduler.quiet(90) == 75 and scheduler.look(0).cycles == 15

  var moved = copy scheduler
  expect scheduler.run_all() == [answer(0, stage: 0, value: 100, at: 90)]

  moved.move(0, 105)
  expect moved.run_all() == [answer(0, stage: 1, value: 150, at: 105)]
}

test "a part-done stage gives way to another job's reservation after one more quiet cycle" {
  var scheduler =
    scheduler_with([job_of_stages(100, [(10, 100), (20, 50)]), job_of_stages(110, [(30, 100)])])
  _ = scheduler.run_until(15)

  var longer = copy scheduler
  expect scheduler.quiet(65) == 50
  expect timeline(scheduler.reservations()) == "1.0@80-110" and scheduler.room_by(110) == 15
  expect scheduler.run_all()
    == [answer(0, stage: 1, value: 150, at: 80), answer(1, stage: 0, value: 100, at: 110)]

  expect longer.quiet(66) == 51
  expect timeline(longer.reservations()) == "1.0@80-110" and longer.room_by(110) == 14
  expect longer.run_all()
    == [answer(0, stage: 0, value: 100, at: 66), answer(1, stage: 0, value: 100, at: 96)]
}

test "a quiet spell needs no open job, and may be very long" {
  var scheduler = Scheduler.new()
  expect scheduler.quiet(50) == 50
  _ = scheduler.submit(job_of_stages(end_of_time, [(5, 1), (5, 2)]))
  _ = scheduler.run_until(53)
  expect scheduler.quiet(1 << 40) == (1 << 40) - 53
  expect scheduler.run_all() == [answer(0, stage: 1, value: 3, at: (1 << 40) + 7)]
  expect scheduler.quiet(end_of_time) == end_of_time - (1 << 40) - 7
}

test "a quiet spell is weighed together with a job that comes straight after it" {
  // The new job's refinement beats the first one's. The second one's then has the 30 cycles that
  // are left, which it would lose to the new job's poor one if it had been weighed and lost
  // already.
  var scheduler =
    scheduler_with([job_of_cycles(100, 1, [(60, 600)]), job_of_cycles(100, 1, [(30, 150)])])
  _ = scheduler.run_until(1)
  expect scheduler.quiet(27) == 26
  _ = scheduler.submit(job_of_cycles(100, 1, [(40, 800), (30, 30)]))
  expect scheduler.run_all().map(given => given.value) == [1, 151, 801]
}

test "a quiet spell is too long if the mandatory work would no longer fit" {
  var scheduler =
    scheduler_with([job_of_cycles(50, 10), job_of_cycles(60, 30), job_of_cycles(200, 5)])
  (until, late) = each((21, 1), (50, 0), (end_of_time, 0))
  expect scheduler.quiet(until) fails TooLong { until, latest: 20, job: late }
  expect scheduler.quiet(20) == 20
  expect scheduler.quiet(21) fails TooLong { until: 21, latest: 20, job: 1 }
  expect watch(edit scheduler, 200) == "0.0@20-30 1.0@30-60 2.0@60-65"
}

test "a quiet spell is too long if a job that owes nothing would answer late" {
  var scheduler = with_three_stage_job()
  _ = scheduler.run_until(15)
  expect scheduler.quiet(101) fails TooLong { until: 101, latest: 100, job: 0 }
  expect scheduler.quiet(100) == 85 and scheduler.quiet(100) == 0
  expect scheduler.run_until(100) == [answer(0, stage: 0, value: 100, at: 100)]
  expect scheduler.quiet(101) == 1
}

test "a spell that's empty or too long leaves the plan alone" {
  // The second refinement loses to the first, which then loses too. Only a new plan brings it back.
  var scheduler =
    scheduler_with([job_of_cycles(80, 2, [(60, 600)]), job_of_cycles(80, 1, [(30, 150)])])
  _ = scheduler.run_until(1)
  _ = scheduler.submit(job_of_cycles(80, 1, [(40, 800), (30, 30)]))

  var replanned = copy scheduler
  expect replanned.quiet(2) == 1
  expect replanned.run_all().map(given => given.value) == [1, 151, 801]

  expect scheduler.quiet(0) == 0 and scheduler.quiet(1) == 0
  expect scheduler.quiet(78) fails TooLong { until: 78, latest: 77, job: 2 }
  expect scheduler.run_all().map(given => given.value) == [1, 1, 831]
}

test "the job that blocks a spell is named, though it has no reservation, and can be moved" {
  var scheduler = scheduler_with([job_of_stages(100, [(10, 100), (20, 50)])])
  _ = scheduler.run_until(15)
  expect scheduler.quiet(101) fails TooLong { until: 101, latest: 100, job: 0 }
  scheduler.move(0, 200)
  expect scheduler.quiet(101) == 86
  expect scheduler.run_all() == [answer(0, stage: 1, value: 150, at: 116)]
}

test "the job that's named is the first to be late, and not the one with the least to spare" {
  var scheduler = scheduler_with([job_of_stages(100, [(50, 100)]), job_of_stages(105, [(10, 100)])])
  for (until, late) in [(46, 1), (50, 1), (51, 0), (60, 0)] {
    expect scheduler.quiet(until) fails TooLong { until, latest: 45, job: late }
  }

  expect scheduler.stop(0) == :withdrawn and scheduler.quiet(60) == 60
  expect scheduler.run_all() == [answer(1, stage: 0, value: 100, at: 70)]
}

test "jobs that are due together are named in their turns, even after a move" {
  var scheduler =
    scheduler_with([200, 100, 100].map(deadline => job_of_stages(deadline, [(10, 100)])))
  expect scheduler.quiet(201) fails TooLong { until: 201, latest: 80, job: 1 }
  scheduler.move(0, 100)
  for (until, late) in [(91, 0), (81, 1), (71, 2)] {
    expect scheduler.quiet(until) fails TooLong { until, latest: 70, job: late }
  }

  expect scheduler.quiet(70) == 70
}

test "a job that owes nothing isn't named, if only the one behind it would be late" {
  var scheduler = scheduler_with([job_of_cycles(100, 10, [(20, 50)]), job_of_cycles(100, 10)])
  _ = scheduler.run_until(15)
  expect scheduler.quiet(100) fails TooLong { until: 100, latest: 90, job: 1 }
  expect scheduler.quiet(101) fails TooLong { until: 101, latest: 90, job: 0 }
}

expect "{TooLong { until: 91, latest: 90, job: 7 }}"
  == "quiet until 91 is too long for job 7, and the open jobs can only wait until 90"
