// Compares the scheduler with the plain version an event at a time, with numbers of every size, and
// with calls in any order.
import random
import refine { Job, Scheduler, Stage, end_of_time }
import ./pair { Pair }

// A failure is compared by its message, which has all of its numbers.
fn outcome<E: Shown>(call: fn() -> Text fails E) -> Text {
  call() catch e { "failed: {e}" }
}

fn compare_look(pair: Pair<Scheduler>, id: Int) {
  expect outcome(() => "{pair.real.look(id)}") == outcome(() => "{pair.plain.look(id)}")
}

fn compare_stop(edit pair: Pair<Scheduler>, id: Int) {
  expect outcome(() => "{pair.real.stop(id)}") == outcome(() => "{pair.plain.stop(id)}")
}

fn compare_move(edit pair: Pair<Scheduler>, id: Int, deadline: Int) {
  expect outcome(() => {
    pair.real.move(id, deadline)
    "moved"
  })
    == outcome(() => {
      pair.plain.move(id, deadline)
      "moved"
    })
}

fn compare_quiet(edit pair: Pair<Scheduler>, until: Int) {
  expect outcome(() => "{pair.real.quiet(until)}") == outcome(() => "{pair.plain.quiet(until)}")
  expect pair.real.now == pair.plain.now
  for id in pair.plain.open_ids() { compare_look(pair, id) }
}

// Stages are small multiples of `length` and `worth`, so that their rates often tie. With `blur`,
// they're up to that much more, and their rates then differ by less than a float could tell.
type Scale { length: Int, worth: Int, blur: Int }

fn Scale.any(edit rng: random.Rng) -> Scale {
  Scale { length: any_size(edit rng, 54), worth: any_size(edit rng, 55), blur: rng.below(3) }
}

fn any_size(edit rng: random.Rng, most_bits: Int) -> Int {
  1 + rng.below(1 << rng.below(if rng.chance(0.7) { 28 } else { most_bits }))
}

fn Scale.stage(self, edit rng: random.Rng) -> Stage {
  Stage {
    cycles: @length * rng.between(1, 4) + rng.between(0, @blur),
    value: @worth * rng.between(0, 4) + rng.between(0, @blur),
  }
}

fn Scale.later(self, now: Int, most_lengths: Int, edit rng: random.Rng) -> Int {
  min(now + @length * rng.below(most_lengths) + rng.between(0, @blur), end_of_time)
}

fn Scale.job(self, now: Int, edit rng: random.Rng) -> Job {
  Job {
    deadline: @later(now, 80, edit rng),
    mandatory: @stage(edit rng),
    refinements: List.filled_by(
      rng.below(if rng.chance(0.1) { 20 } else { 5 }),
      _ => @stage(edit rng),
    ),
  }
}

// A pair, and what its random calls are drawn from.
type Trial { pair: Pair<Scheduler>, scale: Scale, rng: random.Rng }

// Starts at any time, and at any scale.
fn Trial.new(seed: u32) -> Trial {
  var rng = random.new(seed)
  scale = Scale.any(edit rng)
  now = any_size(edit rng, 62)
  Trial { pair: Pair.of(Scheduler.new(now)), scale, rng }
}

// Often starts with small numbers, which make exact fits common.
fn Trial.often_small(seed: u32) -> Trial {
  var trial = Trial.new(seed)
  if trial.rng.chance(0.4) {
    trial.scale = Scale { length: 1, worth: 1, blur: trial.rng.below(2) }
  }

  trial
}

fn Trial.maybe_change_scale(edit self, chance: F64) {
  if @rng.chance(chance) { @scale = Scale.any(edit @rng) }
}

fn Trial.submit(edit self) { @pair.submit(@scale.job(@pair.real.now, edit @rng)) }

// Moves the clock on, takes a few steps, or does neither.
fn Trial.pass_time(edit self, most_lengths: Int) {
  now = @pair.real.now
  match @rng.below(4) {
    0 => @pair.run_until(@scale.later(now, most_lengths, edit @rng))
    1 => for _ in 0..@rng.below(5) { _ = @pair.step(@scale.later(now, most_lengths, edit @rng)) }
    else => {}
  }
}

test "it does what the plain version does, at every scale" (seed: u32) {
  set_time_limit(120s)
  var trial = Trial.new(seed)
  for _ in 0..50 {
    trial.maybe_change_scale(0.02)
    trial.submit()
    trial.pass_time(25)
  }

  trial.pair.run_until(end_of_time)
}

// Stops or moves a job, which is usually an open one. Many moves are to another job's deadline.
fn Trial.change_plans(edit self) {
  (now, ids) = (@pair.real.now, @pair.plain.open_ids() + [@rng.between(-1, 50)])
  id = ids[if @rng.chance(0.3) { 0 } else { @rng.below(ids.size) }]
  match @rng.below(6) {
    0 => compare_stop(edit @pair, id)
    1 => compare_move(edit @pair, id, @scale.later(now, 6, edit @rng) - @rng.below(2))
    2 | 3 => compare_move(edit @pair, id, @scale.later(now, 80, edit @rng))
    else => {
      deadline = @pair.plain.look(ids[@rng.below(ids.size)]).deadline catch _ { now }
      compare_move(edit @pair, id, deadline)
    }
  }

  for other in ids { compare_look(@pair, other) }
}

test "it does the same when jobs are stopped and moved" (seed: u32) {
  set_time_limit(120s)
  var trial = Trial.often_small(seed)
  (pace, change_share) = (trial.rng.between(2, 25), trial.rng.float())
  for _ in 0..50 {
    trial.maybe_change_scale(0.02)
    trial.submit()
    trial.pass_time(pace)
    if trial.rng.chance(change_share) { trial.change_plans() }
    trial.pass_time(pace)
  }

  trial.pair.run_until(end_of_time)
}

// Asks for quiet, sometimes until about now, or for about as long as the jobs can wait.
fn Trial.listen(edit self) {
  now = @pair.real.now
  until = match @rng.below(8) {
    0 => now + @rng.between(-1, 1)
    1 => min(@pair.plain.latest_start(), @scale.later(now, 200, edit @rng)) + @rng.between(-1, 1)
    else => @scale.later(now, 12, edit @rng)
  }

  compare_quiet(edit @pair, min(until, end_of_time))
}

test "it does the same with quiet spells among the stops and moves" (seed: u32) {
  set_time_limit(120s)
  var trial = Trial.often_small(seed)
  pace = trial.rng.between(2, 25)
  for _ in 0..150 {
    trial.maybe_change_scale(0.01)
    match trial.rng.below(12) {
      0..=3 => trial.submit()
      4 | 5 => trial.listen()
      6 => trial.change_plans()
      else => trial.pass_time(pace)
    }
  }

  trial.pair.run_until(end_of_time)
}

// The long job's value per cycle drifts up or down, and it has no time to spare. Each rival offers
// a refinement like one of its own, so that the choice turns on how its last stages are rated.
test "it does the same when jobs compete with a long one whose stages are finishing" (seed: u32) {
  set_time_limit(120s)
  var rng = random.new(seed), pair = Pair.of(Scheduler.new())
  (length, worth) = (any_size(edit rng, 50), any_size(edit rng, 48))
  (drift, noise) = (rng.between(-1, 3), 1 << rng.below(6))
  stages = List.filled_by(rng.between(20, 70), at => Stage {
    cycles: length + rng.below(2),
    value: worth * (70 + drift * at + rng.below(noise)),
  })

  deadline = stages.sum(stage => stage.cycles)
  pair.submit(Job { deadline, mandatory: stages[0], refinements: stages[1..] })
  for _ in 0..20 {
    for _ in 0..rng.below(5) { _ = pair.step(pair.real.now + rng.between(1, 3 * length)) }
    refinements = [stages[rng.below(stages.size)]].list()
    pair.submit(Job { deadline, mandatory: Stage { cycles: 1, value: 1 }, refinements })
    if rng.chance(0.1) { compare_move(edit pair, 0, deadline) }
  }

  pair.run_until(end_of_time)
}
