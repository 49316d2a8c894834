import random
import refine { Scheduler, Slice }
import ./helpers { job_of_cycles }
import ./pair { Pair }
import ./plain { History }

// The plain version plans afresh before every cycle here, and not just before every event.
fn Pair.wait(edit self, cycles: Int) {
  until = @real.clock() + cycles
  var history = History {}
  while @real.step(until) is some(event) {
    match event {
      :ran(slice) => for start in slice.start..slice.end {
        history.slices.push(Slice { ..slice, start, end: start + 1 })
      }
      :returned(answer) => history.answers.push(answer)
    }
  }

  expect history == @plain.run_until(until)
  expect @real.clock() == @plain.now
}

// These are small, so that ties and exact fits are common.
type Length = Int where 1 <= it <= 6
type Worth = Int where 0 <= it <= 6
type Window = Int where 0 <= it <= 40
type Action = submit(Window, Length, List<(Length, Worth)>) | wait(Worth)

test "it does what the plain version does, cycle by cycle" (actions: List<Action>) {
  var pair = Pair.of(Scheduler.new())
  for action in actions {
    match action {
      :submit(window, cycles, refinements) => {
        stages = refinements.map(((length, worth)) => (Int(length), Int(worth)))
        pair.submit(job_of_cycles(pair.real.now + window, cycles, stages))
      }
      :wait(cycles) => pair.wait(cycles)
    }
  }

  pair.wait(40)
  expect pair.real.open_jobs() == 0
}

// Generated lists are short, so this is what builds deep trees, with overloads at many deadlines.
test "it does what the plain version does, through a long overload" (seed: u32) {
  set_time_limit(120s)
  var rng = random.new(seed), pair = Pair.of(Scheduler.new())
  horizon = 20 + rng.below(200)
  pause = 2 + rng.below(12)
  for _ in 0..80 {
    refinements = List.filled_by(rng.below(5), n => (1 + rng.below(12), rng.below(30 - 6 * n)))
    pair.submit(job_of_cycles(pair.real.now + rng.below(horizon), 1 + rng.below(4), refinements))
    if rng.chance(0.7) { pair.wait(rng.below(pause)) }
  }

  pair.wait(horizon)
  expect pair.real.open_jobs() == 0
}
