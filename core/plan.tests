import random
import ../tests/helpers { job }
import ../tests/plain { PlainScheduler }

// With four lanes to a node, a few dozen jobs make a tree as deep as a night's would be.
type Pair { real: Plan<u32, 4>, plain: PlainScheduler, now: Time = 0, next_id: JobId = 0 }

fn Pair.submit(edit self, offered: Job) {
  expect @real.room_by(@now, offered.deadline) == @plain.room_by(offered.deadline)
  @real.move_epoch_for(@now, offered.deadline)
  is_accepted = @real.submit(@now, @next_id, offered) catch _ { false }
  expect is_accepted == (@plain.submit(offered) is not none)
  @next_id += Int(is_accepted)
}

fn Pair.run_until(edit self, until: Time) {
  loop {
    event = @real.step(edit @now, until)
    expect event == @plain.step(until)
    if event is none { return }
  }
}

// At the largest scale few ranks are exact, and the epoch has to move every few bursts.
test "a deep plan does what the plain version does" (seed: u32) {
  set_time_limit(120s)
  var rng = random.new(seed), pair = Pair { real: Plan.new(), plain: PlainScheduler.new() }
  scale = rng.choice([1, 1, 1009, 1_000_003]) else panic("there are scales to choose from")
  for _ in 0..15 {
    for _ in 0..rng.between(1, 8) {
      length = if rng.chance(0.1) { 10 * scale } else { scale }
      refinements = List.filled_by(rng.below(4), _ => {
        (length * rng.between(1, 12), length * rng.below(12) + rng.below(2))
      })

      pair.submit(job(pair.now + scale * rng.below(500), scale * rng.between(1, 4), refinements))
    }

    pair.run_until(pair.now + scale * rng.below(if rng.chance(0.2) { 300 } else { 40 }))
  }

  pair.run_until(end_of_time)
}
