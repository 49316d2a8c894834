// Compares the scheduler with the plain version an event at a time, with numbers of every size, and
// with calls in any order.
import random
import refine { Answer, Job, Refused, Scheduler, Stage, end_of_time }
import ./plain { PlainScheduler }

type Pair { real: Scheduler, plain: PlainScheduler }

fn Pair.new(now: Int) -> Pair {
  var plain = PlainScheduler.new()
  plain.now = now
  Pair { real: Scheduler.new(now), plain }
}

fn Pair.submit(edit self, job: Job) {
  room = @plain.room_by(job.deadline)
  expect @real.room_by(job.deadline) == room
  match @plain.submit(job) {
    some(id) => expect @real.submit(job) == id
    none => expect @real.submit(job) fails Refused { needed: job.mandatory.cycles, room }
  }
}

// A failure is compared by its message, which has all of its numbers.
fn outcome<E: Shown>(call: fn() -> Text fails E) -> Text {
  call() catch e { "failed: {e}" }
}

fn Pair.look(self, id: Int) {
  expect outcome(() => "{@real.look(id)}") == outcome(() => "{@plain.look(id)}")
}

fn Pair.stop(edit self, id: Int) {
  expect outcome(() => "{@real.stop(id)}") == outcome(() => "{@plain.stop(id)}")
}

fn Pair.move(edit self, id: Int, deadline: Int) {
  expect outcome(() => {
    @real.move(id, deadline)
    "moved"
  })
    == outcome(() => {
      @plain.move(id, deadline)
      "moved"
    })
}

fn Pair.quiet(edit self, until: Int) {
  expect outcome(() => "{@real.quiet(until)}") == outcome(() => "{@plain.quiet(until)}")
  expect @real.now == @plain.now
  for id in @plain.open_ids() { @look(id) }
}

fn Pair.step(edit self, until: Int) {
  expect @real.step(until) == @plain.step(until) and @real.now == @plain.now
}

fn Pair.run_until(edit self, until: Int) {
  var answers = List<Answer>()
  while @plain.step(until) is some(event) {
    if event is :returned(answer) { answers.push(answer) }
  }

  expect @real.run_until(until) == answers and @real.now == @plain.now
}

// Stages are small multiples of `length` and `worth`, so that their rates often tie. With `blur`,
// they're up to that much more, and their rates then differ by less than a float could tell.
type Scale { length: Int, worth: Int, blur: Int }

fn Scale.any(edit rng: random.Rng) -> Scale {
  Scale { length: any_size(edit rng, 54), worth: any_size(edit rng, 55), blur: rng.below(3) }
}

fn any_size(edit rng: random.Rng, most_bits: Int) -> Int {
  1 + rng.below(1 << rng.below(if rng.chance(0.7) { 28 } else { most_bits }))
}

fn Scale.stage(self, edit rng: random.Rng) -> Stage {
  Stage {
    cycles: @length * rng.between(1, 4) + rng.between(0, @blur),
    value: @worth * rng.between(0, 4) + rng.between(0, @blur),
  }
}

fn Scale.later(self, now: Int, most_lengths: Int, edit rng: random.Rng) -> Int {
  min(now + @length * rng.below(most_lengths) + rng.between(0, @blur), end_of_time)
}

fn Scale.job(self, now: Int, edit rng: random.Rng) -> Job {
  Job {
    deadline: @later(now, 80, edit rng),
    mandatory: @stage(edit rng),
    refinements: List.filled_by(
      rng.below(if rng.chance(0.1) { 20 } else { 5 }),
      _ => @stage(edit rng),
    ),
  }
}

// Moves the clock on, takes a few steps, or does neither.
fn Pair.pass_time(edit self, scale: Scale, most_lengths: Int, edit rng: random.Rng) {
  now = @real.now
  match rng.below(4) {
    0 => @run_until(scale.later(now, most_lengths, edit rng))
    1 => for _ in 0..rng.below(5) { @step(scale.later(now, most_lengths, edit rng)) }
    else => {}
  }
}

test "it does what the plain version does, at every scale" (seed: u32) {
  set_time_limit(120s)
  var rng = random.new(seed), scale = Scale.any(edit rng), pair = Pair.new(any_size(edit rng, 62))
  for _ in 0..50 {
    if rng.chance(0.02) { scale = Scale.any(edit rng) }
    pair.submit(scale.job(pair.real.now, edit rng))
    pair.pass_time(scale, 25, edit rng)
  }

  pair.run_until(end_of_time)
}

// Stops or moves a job, which is usually an open one. Many moves are to another job's deadline.
fn Pair.change_plans(edit self, scale: Scale, edit rng: random.Rng) {
  (now, ids) = (@real.now, @plain.open_ids() + [rng.between(-1, 50)])
  id = ids[if rng.chance(0.3) { 0 } else { rng.below(ids.size) }]
  match rng.below(6) {
    0 => @stop(id)
    1 => @move(id, scale.later(now, 6, edit rng) - rng.below(2))
    2 | 3 => @move(id, scale.later(now, 80, edit rng))
    else => @move(id, @plain.look(ids[rng.below(ids.size)]).deadline catch _ { now })
  }

  for other in ids { @look(other) }
}

test "it does the same when jobs are stopped and moved" (seed: u32) {
  set_time_limit(120s)
  var rng = random.new(seed), scale = Scale.any(edit rng), pair = Pair.new(any_size(edit rng, 62))

  // Small numbers make exact fits common.
  if rng.chance(0.4) { scale = Scale { length: 1, worth: 1, blur: rng.below(2) } }
  (pace, change_share) = (rng.between(2, 25), rng.float())
  for _ in 0..50 {
    if rng.chance(0.02) { scale = Scale.any(edit rng) }
    pair.submit(scale.job(pair.real.now, edit rng))
    pair.pass_time(scale, pace, edit rng)
    if rng.chance(change_share) { pair.change_plans(scale, edit rng) }
    pair.pass_time(scale, pace, edit rng)
  }

  pair.run_until(end_of_time)
}

// Asks for quiet, sometimes until about now, or for about as long as the jobs can wait.
fn Pair.listen(edit self, scale: Scale, edit rng: random.Rng) {
  until = match rng.below(8) {
    0 => @real.now + rng.between(-1, 1)
    1 => min(@plain.latest_start(), scale.later(@real.now, 200, edit rng)) + rng.between(-1, 1)
    else => scale.later(@real.now, 12, edit rng)
  }

  @quiet(min(until, end_of_time))
}

test "it does the same with quiet spells among the stops and moves" (seed: u32) {
  set_time_limit(120s)
  var rng = random.new(seed), scale = Scale.any(edit rng), pair = Pair.new(any_size(edit rng, 62))
  if rng.chance(0.4) { scale = Scale { length: 1, worth: 1, blur: rng.below(2) } }
  pace = rng.between(2, 25)
  for _ in 0..150 {
    if rng.chance(0.01) { scale = Scale.any(edit rng) }
    match rng.below(12) {
      0..=3 => pair.submit(scale.job(pair.real.now, edit rng))
      4 | 5 => pair.listen(scale, edit rng)
      6 => pair.change_plans(scale, edit rng)
      else => pair.pass_time(scale, pace, edit rng)
    }
  }

  pair.run_until(end_of_time)
}

// The long job's value per cycle drifts up or down, and it has no time to spare. Each rival offers
// a refinement like one of its own, so that the choice turns on how its last stages are rated.
test "it does the same when jobs compete with a long one whose stages are finishing" (seed: u32) {
  set_time_limit(120s)
  var rng = random.new(seed), pair = Pair.new(0)
  (length, worth) = (any_size(edit rng, 50), any_size(edit rng, 48))
  (drift, noise) = (rng.between(-1, 3), 1 << rng.below(6))
  stages = List.filled_by(rng.between(20, 70), at => Stage {
    cycles: length + rng.below(2),
    value: worth * (70 + drift * at + rng.below(noise)),
  })

  deadline = stages.sum(stage => stage.cycles)
  pair.submit(Job { deadline, mandatory: stages[0], refinements: stages[1..] })
  for _ in 0..20 {
    for _ in 0..rng.below(5) { pair.step(pair.real.now + rng.between(1, 3 * length)) }
    refinements = [stages[rng.below(stages.size)]].list()
    pair.submit(Job { deadline, mandatory: Stage { cycles: 1, value: 1 }, refinements })
    if rng.chance(0.1) { pair.move(0, deadline) }
  }

  pair.run_until(end_of_time)
}
