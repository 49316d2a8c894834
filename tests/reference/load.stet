// The reference that core/spare_tree.tests compares the tree's spare time with. It works that out
// plainly from a sorted list, and has to stay apart from the tree's own arithmetic.
//
// No caller runs this, and none of the scheduler's proofs use it. Its lemmas only show that the
// reference itself is right, by the same `is_on_time` that the scheduler's claims use.
import ../../core/job { Time, end_of_time }
import ../../core/open_job { Work, is_on_time }

// Sums up pieces of work that run one after another. If they begin at `latest_start`, each is
// packed as late as it can go, so the time before then is spare.
pub data Load { cycles: Int, latest_start: Int }

pub const no_load = Load { cycles: 0, latest_start: end_of_time }

pub fn Load.due(cycles: Int, deadline: Time) -> Load {
  require cycles >= 0
  claim result.describes([Work { cycles, deadline }])

  Load { cycles, latest_start: deadline - cycles }
}

// The load of this work followed by `later`.
pub fn Load.then(self, later: Load) -> Load {
  Load {
    cycles: @cycles + later.cycles,
    latest_start: min(@latest_start, later.latest_start - @cycles),
  }
}

// The most cycles that can run after `before` and end by `deadline`, with none of `after` made
// late.
pub fn room_between(before: Load, after: Load, now: Time, deadline: Time) -> Int {
  end = min(deadline, after.latest_start)
  if end <= now { 0 } else { max(end - now - before.cycles, 0) }
}

// Whether this load has the pieces' total, and the very last start that leaves none of them late.
pub spec fn Load.describes(self, pieces: [Work]) -> Bool {
  @cycles == pieces.sum(piece => piece.cycles)
    and is_on_time(pieces, @latest_start)
    and not is_on_time(pieces, @latest_start + 1)
}

pub proof fn no_load_is_exact() { claim no_load.describes([]) }

// So a test can add up a list's load one piece at a time.
pub proof fn joining_is_exact(first: Load, firsts: [Work], second: Load, seconds: [Work]) {
  require first.describes(firsts), second.describes(seconds)
  claim first.then(second).describes(firsts + seconds)

  spec start = first.then(second).latest_start
  on_time_in_two_parts(firsts, seconds, start)
  on_time_in_two_parts(firsts, seconds, start + 1)
  latest_start_decides(first, firsts, start + 1)
}

// So a test can take the time until the latest start as all that's spare.
pub proof fn latest_start_decides(load: Load, pieces: [Work], start: Int) {
  require load.describes(pieces)
  claim is_on_time(pieces, start) == (start <= load.latest_start)

  earlier_is_safe(pieces, start, load.latest_start)
}

// New work fits between two loads exactly when it's no longer than the room between them.
pub proof fn room_between_is_exact(
  before: Load,
  befores: [Work],
  after: Load,
  afters: [Work],
  now: Time,
  new: Work,
) {
  require before.describes(befores), after.describes(afters)
  require is_on_time(befores, now), before.cycles >= 0, new.cycles > 0
  claim is_on_time(befores + [new] + afters, now)
    == (new.cycles <= room_between(before, after, now, new.deadline))

  on_time_in_two_parts(befores + [new], afters, now)
  latest_start_decides(after, afters, now + before.cycles + new.cycles)
}

proof fn earlier_is_safe(pieces: [Work], early: Int, late: Int) {
  claim if early <= late and is_on_time(pieces, late) { is_on_time(pieces, early) }

  if pieces.size > 0 { earlier_is_safe(pieces[..pieces.size - 1], early, late) }
}

proof fn on_time_in_two_parts(firsts: [Work], seconds: [Work], start: Int) {
  claim is_on_time(firsts + seconds, start)
    == (is_on_time(firsts, start)
      and is_on_time(seconds, start + firsts.sum(piece => piece.cycles)))

  if seconds.size > 0 {
    on_time_in_two_parts(firsts, seconds[..seconds.size - 1], start)
  }
}
