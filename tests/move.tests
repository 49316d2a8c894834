import refine { NotOpen, Progress, Refused, Slice, TooSoon, end_of_time }
import ./helpers { answer, job_of_cycles, job_of_stages, scheduler_with, timeline, watch }

test "a later deadline lets in a refinement that could never have fitted the old one" {
  var scheduler = scheduler_with([job_of_stages(10, [(5, 100), (4, 40), (50, 30)])])
  _ = scheduler.run_until(7)
  (deadline, expected) = each(
    (59, answer(0, stage: 2, value: 170, at: 59)),
    (58, answer(0, stage: 1, value: 140, at: 9)),
  )

  scheduler.move(0, deadline)
  expect scheduler.now == 7 and scheduler.run_all() == [expected]
}

test "an earlier deadline is refused exactly when the mandatory work wouldn't fit" {
  var scheduler =
    scheduler_with([job_of_stages(30, [(20, 100)]), job_of_stages(100, [(15, 100), (10, 50)])])
  _ = scheduler.run_until(10)
  expect scheduler.move(1, 34) fails Refused { needed: 15, room: 14 }
  expect scheduler.move(1, 10) fails TooSoon { deadline: 10, now: 10 }
  scheduler.move(1, 35)
  expect timeline(scheduler.reservations()) == "0.0@10-20 1.0@20-35"
  expect scheduler.run_all()
    == [answer(0, stage: 0, value: 100, at: 20), answer(1, stage: 0, value: 100, at: 35)]
}

test "a refusal counts only the cycles still needed, and the room that a later job leaves" {
  var scheduler = scheduler_with([job_of_cycles(100, 20)])
  _ = scheduler.run_until(8)
  _ = scheduler.submit(job_of_cycles(50, 35))
  expect scheduler.move(0, 30) fails Refused { needed: 12, room: 7 }
}

test "jobs that are due together run in the order that they were first accepted" {
  var scheduler = scheduler_with([50, 80].map(due => job_of_stages(due, [(10, 100), (10, 50)])))
  _ = scheduler.run_until(4)
  (deadline, expected) = each((80, [(0, 20), (1, 40)]), (81, [(1, 24), (0, 40)]))
  scheduler.move(0, deadline)
  expect scheduler.run_all() == expected.map(((id, at)) => answer(id, stage: 1, value: 150, at: at))
}

test "a tie goes to the job that was accepted first, whichever was moved" {
  (first, second, moved) = each((9, 7, 0), (5, 7, 0), (7, 9, 1), (7, 5, 1))
  var scheduler =
    scheduler_with([job_of_cycles(first, 1, [(4, 8)]), job_of_cycles(second, 1, [(4, 8)])])
  scheduler.move(moved, 7)
  expect watch(edit scheduler, 7) == "0.0@0-1 0.1@1-5 1.0@5-6"
}

test "a job that's given one more cycle loses the tie that it would have won" {
  var scheduler = scheduler_with(List.filled(2, job_of_stages(100, [(10, 100), (60, 600)])))
  var moved = copy scheduler
  expect scheduler.run_all()
    == [answer(0, stage: 1, value: 700, at: 70), answer(1, stage: 0, value: 100, at: 80)]

  moved.move(0, 101)
  expect moved.run_all()
    == [answer(1, stage: 1, value: 700, at: 70), answer(0, stage: 0, value: 100, at: 80)]
}

test "a job that's due now can be moved until it has given its answer" {
  var stepped = scheduler_with([job_of_stages(10, [(10, 100), (5, 50)])])
  var answered = copy stepped
  expect stepped.step(10) == :ran(Slice { job: 0, stage: 0, start: 0, end: 10 })
  stepped.move(0, 15)
  expect stepped.run_all() == [answer(0, stage: 1, value: 150, at: 15)]

  expect answered.run_until(10) == [answer(0, stage: 0, value: 100, at: 10)]
  expect answered.move(0, 15) fails NotOpen { job: 0 }
}

test "a job can be moved to the clock's last cycle" {
  var scheduler = scheduler_with([job_of_stages(10, [(5, 1), (1 << 40, 1 << 40)])])
  _ = scheduler.run_until(3)
  scheduler.move(0, end_of_time)
  expect scheduler.run_all() == [answer(0, stage: 1, value: (1 << 40) + 1, at: (1 << 40) + 5)]
}

test "a job that isn't open can't be moved, whatever the deadline" {
  var scheduler = scheduler_with([job_of_stages(100, [(10, 100), (20, 50), (30, 20)])])
  _ = scheduler.run_all()
  id = each(0, 1, -1)
  expect scheduler.move(id, each(0, 200)) fails NotOpen { job: id }
}

test "a job that has finished its mandatory stage is never refused" {
  var scheduler = scheduler_with([job_of_cycles(100, 5, [(50, 9)])])
  _ = scheduler.run_until(10)
  _ = scheduler.submit(job_of_cycles(30, 20))
  expect scheduler.move(0, 10) fails TooSoon { .. }
  scheduler.move(0, 11)
  expect scheduler.run_all()
    == [answer(0, stage: 0, value: 1, at: 10), answer(1, stage: 0, value: 1, at: 30)]
}

test "a part-done stage keeps its cycles through a deadline that has no time for it" {
  var scheduler = scheduler_with([job_of_cycles(100, 5, [(50, 9)])])
  _ = scheduler.run_until(30)
  scheduler.move(0, 31)
  expect scheduler.look(0) == Progress { deadline: 31, finished_stages: 1, value: 1, cycles: 30 }
  scheduler.move(0, 55)
  expect watch(edit scheduler, 99) == "0.1@30-55"
}

// Job 1's refinement loses to job 0's, which mandatory work then pushes out. A poor one gets the
// time.
test "losers compete again after a move to the same deadline, but not after a call that fails" {
  var scheduler =
    scheduler_with([job_of_cycles(100, 2, [(90, 90_000)]), job_of_cycles(100, 2, [(60, 6000)])])
  _ = scheduler.run_until(1)
  _ = scheduler.submit(job_of_cycles(100, 20, [(60, 1)]))
  expect scheduler.move(2, 5) fails Refused { .. }
  expect scheduler.move(2, 1) fails TooSoon { .. }
  expect scheduler.move(3, 100) fails NotOpen { .. }
  expect scheduler.stop(3) fails NotOpen { .. }

  is_moved = each(false, true)
  if is_moved { scheduler.move(2, 100) }
  expect scheduler.run_all().map(each_answer => each_answer.value)
    == if is_moved { [1, 6001, 1] } else { [1, 1, 2] }
}

// A plan made after the move would have dropped job 1's refinement, and given job 3's the time.
test "a move and a new job with no step between them are weighed together" {
  var scheduler = scheduler_with([
    job_of_cycles(50, 2),
    job_of_cycles(100, 2, [(60, 6000)]),
    job_of_cycles(100, 2, [(90, 90_000)]),
  ])
  _ = scheduler.run_until(1)
  scheduler.move(0, 100)
  _ = scheduler.submit(job_of_cycles(100, 20, [(60, 1)]))
  expect scheduler.run_all().map(each_answer => each_answer.value) == [1, 6001, 1, 1]
}

expect "{TooSoon { deadline: 4, now: 9 }}" == "a deadline of 4 is too soon, since it's already 9"
