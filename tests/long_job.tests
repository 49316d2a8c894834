// Jobs with many refinements, which are rated afresh as their stages finish.
import refine { end_of_time }
import ./helpers { answer, job_of_cycles, scheduler_with }

// This would run out of time if each submission visited the refinements that are left.
test "admission stays quick while a long job's value per cycle rises" {
  set_time_limit(60s)
  refinements = List.filled_by(100_000, i => (200_000 - i, 400_000 - i))
  var scheduler = scheduler_with([job_of_cycles(100_000_000_000, 10, refinements)])
  for stage in 0..=100_000 {
    expect scheduler.step(end_of_time) is some(:ran(slice)) and slice.stage == stage
    _ = scheduler.submit(job_of_cycles(200_000_000_000, 1))
  }

  answers = scheduler.run_all()
  expect answers[0] == answer(0, stage: 100_000, value: 35_000_050_001, at: 15_000_050_010)
  expect answers.size == 100_002 and scheduler.now == 15_000_150_011
}
