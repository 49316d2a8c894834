import random
import ./backlog { add_entry, rooms, take_entry, turn_of }
import ../tests/helpers { job_of_cycles }
import ../tests/pair { Pair, Scheduling }

// Drives a plan as the scheduler would. With four lanes to a node, a few dozen jobs make a tree as
// deep as a night's would be.
type Deep<W: Word> { plan: Plan<W, 4>, now: Time = 0, next_id: JobId = 0 }

Deep<W: Word> is Scheduling {
  fn clock(self) -> Time { @now }
  fn room_by(self, deadline: Time) -> Int { @plan.room_by(@now, deadline) }

  fn submit(edit self, job: Job) -> JobId fails Refused {
    @plan.move_epoch_for(@now, job.deadline)
    storage = @plan.submit(@now, @next_id, job)
    expect storage is :stored
    @next_id += 1
    @next_id - 1
  }

  fn step(edit self, until: Time) -> Event? { @plan.step(edit @now, until) }

  fn run_until(edit self, until: Time) -> List<Answer> {
    answers = @plan.run(edit @now, until)

    // With nothing to run, it's the scheduler that moves the clock on.
    if @plan.open_jobs() == 0 { @now = max(@now, until) }
    answers
  }
}

fn deep_pair<W: Word>() -> Pair<Deep<W>> { Pair.of(Deep<W> { plan: Plan.new() }) }

fn widened(pair: Pair<Deep<u32>>) -> Pair<Deep<Int>> {
  Deep { plan, now, next_id } = pair.real
  Pair { real: Deep { plan: plan.widened(now), now, next_id }, plain: pair.plain }
}

// Stops a job, or moves it if there's a deadline, in the way that the scheduler would.
fn change<W: Word>(edit pair: Pair<Deep<W>>, id: JobId, deadline: Time?) {
  now = pair.real.now
  var backlog = pair.real.plan.backlog(proof_only(now))
  expect backlog.map(entry => entry.id) == pair.plain.open_ids()
  var entry = take_entry(edit backlog, proof_only(now), turn_of(backlog, id))
  if deadline is some(time) {
    entry.job.deadline = time
    _ = add_entry(edit backlog, now, entry) catch refusal {
      expect pair.plain.move(id, time) fails Refused { needed: refusal.needed, room: refusal.room }
      return
    }

    pair.plain.move(id, time)
  } else {
    _ = pair.plain.stop(id)
  }

  pair.real.plan = Plan.new()
  for at, room in rooms(backlog, now) {
    expect pair.real.plan.resume(now, backlog[at], room) is :stored
  }
}

// Lengths are multiples of `scale`. The clock moves by `run` this often, and otherwise by `step`.
type Night { rng: random.Rng, scale: Int, run_share: F64 }

fn Night.new(seed: u32, scales: [Int], run_share: F64) -> Night {
  var rng = random.new(seed)
  scale = rng.choice(scales) else panic("there are scales to choose from")
  Night { rng, scale, run_share }
}

fn Night.burst<W: Word>(edit self, edit pair: Pair<Deep<W>>) {
  for _ in 0..@rng.between(1, 8) {
    length = if @rng.chance(0.1) { 10 * @scale } else { @scale }
    refinements = List.filled_by(@rng.below(4), _ => {
      (length * @rng.between(1, 12), length * @rng.below(12) + @rng.below(2))
    })

    pair.submit(
      job_of_cycles(
        pair.real.now + @scale * @rng.below(500),
        @scale * @rng.between(1, 4),
        refinements,
      )
    )
  }
}

fn Night.wait<W: Word>(edit self, edit pair: Pair<Deep<W>>, until: Time) {
  if @rng.chance(@run_share) { pair.run_until(until) } else { pair.step_until(until) }
}

fn Night.play<W: Word>(edit self, edit pair: Pair<Deep<W>>, bursts: Int) {
  for _ in 0..bursts {
    @burst(edit pair)
    pause = @scale * @rng.below(if @rng.chance(0.2) { 300 } else { 40 })
    @wait(edit pair, pair.real.now + pause)
  }
}

fn Night.play_out<W: Word>(edit self, take pair: Pair<Deep<W>>, bursts: Int) {
  var playing = pair
  @play(edit playing, bursts)
  @wait(edit playing, end_of_time)
  expect playing.real.plan.open_jobs() == 0
}

// At the largest scale few ranks are exact, and the epoch has to move every few bursts.
const narrow_scales = [1, 1, 1009, 1_000_003]

test "a deep plan does what the plain version does" (seed: u32) {
  set_time_limit(120s)
  var night = Night.new(seed, narrow_scales, run_share: 0.0)
  night.play_out(deep_pair<u32>(), 15)
}

test "a deep plan does the same when it runs whole jobs at once" (seed: u32) {
  set_time_limit(120s)
  var night = Night.new(seed, narrow_scales, run_share: 0.8)
  night.play_out(deep_pair<u32>(), 15)
}

test "a deep plan does the same in Ints" (seed: u32) {
  set_time_limit(120s)
  var night = Night.new(seed, [1, 1_000_003, (1 << 49) + 1], run_share: 0.5)
  night.play_out(deep_pair<Int>(), 15)
}

// The change comes with a stage half run, and often with bids that are still to be settled.
test "a deep plan does the same across the change to Ints" (seed: u32, is_in_burst: Bool) {
  set_time_limit(120s)
  var night = Night.new(seed, narrow_scales, run_share: 0.5), narrow = deep_pair<u32>()
  night.play(edit narrow, 8)
  if is_in_burst { night.burst(edit narrow) }

  var wide = widened(narrow)
  if night.rng.chance(0.5) { night.wait(edit wide, wide.real.now + night.scale * 20) }
  night.scale *= if night.rng.chance(0.5) { 1 << 20 } else { 1 }
  night.play_out(wide, 6)
}

fn Night.play_with_changes<W: Word>(edit self, take pair: Pair<Deep<W>>) {
  var playing = pair
  for _ in 0..15 {
    @burst(edit playing)
    if @rng.chance(0.5) {
      @wait(edit playing, playing.real.now + @scale * @rng.below(40))
    }

    ids = playing.plain.open_ids()
    id = @rng.choice(ids) else continue
    deadline: Time? = if @rng.chance(0.3) {
      none
    } else {
      playing.real.now + @scale * @rng.between(1, 500)
    }

    if @rng.chance(0.7) { change(edit playing, id, deadline) }
    if @rng.chance(0.5) {
      @wait(edit playing, playing.real.now + @scale * @rng.below(40))
    }
  }

  @play_out(playing, 0)
}

test "a deep plan does the same when jobs are stopped and moved" (seed: u32, is_wide: Bool) {
  set_time_limit(120s)
  var night = Night.new(seed, if is_wide { [1, (1 << 49) + 1] } else { [1, 1009] }, run_share: 0.5)
  if is_wide {
    night.play_with_changes(deep_pair<Int>())
  } else {
    night.play_with_changes(deep_pair<u32>())
  }
}
