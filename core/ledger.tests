import random
import ./job { end_of_time }
import ../tests/helpers { job_of_cycles }

// Its mandatory stage takes 2 cycles, and its deadline is never in the way.
fn job_of_refinements(refinements: [(Int, Int)]) -> Job {
  job_of_cycles(end_of_time, 2, refinements)
}

fn Ledger.open_whole(edit self, id: JobId, job: Job) -> Slot {
  @open(id, job, 1 + job.refinements.size, 0, (_, _) => false)
}

test "stages that don't fit are left out" {
  job = job_of_refinements([(3, 40), (5, 20), (1, 2)])
  expect Reach.of(job, 9) == Reach { stages: 2, value: 41 }
  expect Reach.of(job, 10) == Reach { stages: 3, value: 61 }
}

test "a job is given back whole, even if its record leaves stages out" {
  job = job_of_refinements([(3, 40), (1 << 40, 20), (1, 1 << 40)])
  var ledger = Ledger<u32>.new()
  slot = ledger.open(0, job, each(1, 2), 0, (_, _) => false)
  expect ledger.job(slot, end_of_time) == job

  _ = ledger.run(slot, 0, 2)
  _ = ledger.close(slot, 2)
  expect ledger.out_of_reach.is_empty()
}

test "an answer adds up the finished stages, and not one that was cut short" {
  var ledger = Ledger<u32>.new()
  slot = ledger.open_whole(7, job_of_refinements([(3, 40), (5, 20)]))
  expect ledger.run(slot, 0, 50) == Slice { job: 7, stage: 0, start: 0, end: 2 }
  expect ledger.run(slot, 2, 50) == Slice { job: 7, stage: 1, start: 2, end: 5 }
  expect ledger.run(slot, 5, 9) == Slice { job: 7, stage: 2, start: 5, end: 9 }
  expect ledger.rate(slot, 2) == Rate { value: 20, cycles: 1 } and ledger.rank(slot, 1) == top_rank
  expect ledger.close(slot, 9) == Answer { job: 7, best_stage: 1, value: 41, returned_at: 9 }
}

// At the larger scale, the rates differ by less than their ranks can tell.
test "a refinement is rated as the poorest so far" (offsets: List<(u8, u8)>) {
  scale = each(1, 1 << 40)
  job = job_of_refinements(offsets.map(((cycles, value)) => (scale + cycles, scale + value)))
  var ledger = Ledger<Int>.new()
  slot = ledger.open_whole(0, job)
  rates = job.refinements.map(stage => Rate { value: stage.value, cycles: stage.cycles })
  for stage in 1..=rates.size {
    rate = ledger.rate(slot, stage)
    expect rates[..stage].has(rate) and not rates[..stage].any(other => other.is_below(rate))
    expect ledger.rank(slot, stage) == rate.rank()
  }
}

fn Ledger.check_rates(self, slot: Slot, job: Job) {
  var poorest = 0, rates = List<Rate>()
  for stage in max(@finished(slot), 1)..@stage_count(slot) {
    own = Rate { value: job.refinements[stage - 1].value, cycles: @cycles_left(slot, stage) }
    rates.push(own)
    if own.is_below(rates[poorest]) { poorest = rates.size - 1 }
    rate = @rate(slot, stage)
    expect rates.has(rate) and not rates[poorest].is_below(rate)
    expect @rank(slot, stage) == rate.rank()
  }
}

test "a job that has run is rated by the work that it has left" (
  offsets: List<(u8, u8)>,
  pauses: List<u8>,
) {
  scale = each(1, 1 << 40)
  job = job_of_refinements(offsets.map(((cycles, value)) => (scale + cycles, scale + value)))
  var ledger = Ledger<Int>.new(), now = 0
  slot = ledger.open_whole(0, job)
  ledger.set_planned(slot, ledger.stage_count(slot))
  for pause in pauses {
    until = now + min(pause + Int(pause % 3) * scale, ledger.planned_left(slot))
    while now < until { now = ledger.run(slot, now, until).end }
    ledger.rerate(slot)
    ledger.check_rates(slot, job)
  }
}

// The rates drift up or down, with ties, and any number of stages may finish between two ratings.
test "a long job is rated by the work that it has left, wherever its checkpoints fall" (seed: u32) {
  set_time_limit(120s)
  var rng = random.new(seed), ledger = Ledger<u32>.new(), now = 0
  (drift, noise, most_stages) = (rng.between(-1, 3), 1 << rng.below(8), 1 << rng.below(7))
  job = job_of_refinements(
    List.filled_by(rng.below(150), at => (2, 200 + drift * at + rng.below(noise)))
  )
  slot = ledger.open_whole(0, job)
  ledger.set_planned(slot, ledger.stage_count(slot))
  while ledger.planned_left(slot) > 0 {
    until = now + min(rng.between(1, 2 * most_stages), ledger.planned_left(slot))
    while now < until { now = ledger.run(slot, now, until).end }
    ledger.rerate(slot)
    ledger.check_rates(slot, job)
  }
}

// Otherwise each of them would be rated afresh whenever one finished.
test "refinements of equal rate are each rated as themselves" {
  scale = each(1, 1 << 40)
  var ledger = Ledger<Int>.new()
  slot = ledger.open_whole(0, job_of_refinements([(scale, 3), (2 * scale, 6), (scale, 3)]))
  for stage in 1..=3 { expect ledger.rated_by(slot, stage) == stage }
}

test "a steady turnover of jobs needs no more memory, however their lengths vary" {
  var ledger = Ledger<u32>.new()
  for length in 64..128 {
    slot = ledger.open_whole(length, job_of_refinements(List.filled(length, (1, 1))))
    _ = ledger.run(slot, 0, 2)
    expect ledger.close(slot, 2).job == length
  }

  expect ledger.words.size == 1 + record_size(128)
}

test "32 bits hold ids and values up to the largest u32" {
  ledger = Ledger<u32>.new()
  expect ledger.can_hold((1 << 32) - 1, Reach { stages: 1, value: (1 << 32) - 1 })
  expect not ledger.can_hold(1 << 32, Reach { stages: 1, value: 0 })
  expect not ledger.can_hold(0, Reach { stages: 1, value: 1 << 32 })
  expect not ledger.can_hold(0, Reach { stages: 1 << 31, value: 0 })
}
