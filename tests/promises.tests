// Checks the rules in NOTES.md from a caller's side, using only the jobs and the events. Unlike the
// plain version, this knows nothing of how the plan is made.
import random
import refine {
  Answer, Event, Job, NotOpen, Progress, Refused, Scheduler, Slice, Stage, Time, TooLong, TooSoon,
  end_of_time,
}
import ./helpers { job_of_cycles, scheduler_with }

type Account { deadline: Time, stages: List<Stage>, left: List<Int>, is_closed: Bool = false }
type Audit { scheduler: Scheduler, accounts: List<Account> = [], busy_until: Time = 0 }

// Work fits on one processor exactly when no deadline has more due by it than there's time for.
fn fits(now: Time, work: [(Time, Int)]) -> Bool {
  work.all(((deadline, _)) => {
    var due: i128 = 0
    for (other, cycles) in work {
      if other <= deadline { due += cycles }
    }

    due <= deadline - now
  })
}

fn Audit.owed(self) -> List<(Time, Int)> {
  @accounts
    .filter(account => account.left[0] > 0 and not account.is_closed)
    .map(account => (account.deadline, account.left[0]))
}

fn Audit.submit(edit self, offered: Job) {
  could_fit = fits(@scheduler.now, @owed() + [(offered.deadline, Int(offered.mandatory.cycles))])
  id = @scheduler.submit(offered) catch _ {
    expect not could_fit
    return
  }

  expect could_fit and id == @accounts.size
  stages = [offered.mandatory] + offered.refinements
  left = stages.map(stage => Int(stage.cycles))
  @accounts.push(Account { deadline: offered.deadline, stages, left })
}

fn Audit.record_slice(edit self, slice: Slice) {
  edit account = @accounts[slice.job]
  expect not account.is_closed
  expect @busy_until <= slice.start < slice.end <= account.deadline
  expect account.left.find_where(cycles => cycles > 0) == slice.stage
  account.left[slice.stage] -= slice.end - slice.start
  expect account.left[slice.stage] >= 0
  @busy_until = slice.end
}

fn Audit.record_answer(edit self, answer: Answer) {
  edit account = @accounts[answer.job]
  finished = account.left.count(cycles => cycles == 0)
  expect not account.is_closed and finished > 0
  expect answer.returned_at == @scheduler.now and answer.returned_at <= account.deadline
  expect answer.best_stage == finished - 1
  expect answer.value == account.stages[..finished].sum(stage => stage.value)
  account.is_closed = true
}

fn Audit.stop(edit self, id: Int) {
  if @accounts[id].is_closed {
    expect @scheduler.stop(id) fails NotOpen { job: id }
    return
  }

  match @scheduler.stop(id) {
    :returned(answer) => @record_answer(answer)
    :withdrawn => {
      expect @accounts[id].left[0] > 0
      @accounts[id].is_closed = true
    }
  }

  expect @accounts[id].is_closed
}

fn Audit.move(edit self, id: Int, deadline: Time) {
  now = @scheduler.now
  was_due = replace(edit @accounts[id].deadline, deadline)
  if @accounts[id].is_closed {
    expect @scheduler.move(id, deadline) fails NotOpen { job: id }
  } else if deadline <= now {
    expect @scheduler.move(id, deadline) fails TooSoon { deadline, now }
  } else if not fits(now, @owed()) {
    needed = @accounts[id].left[0]
    expect @scheduler.move(id, deadline) fails Refused { needed, .. }
  } else {
    @scheduler.move(id, deadline)
    return
  }

  @accounts[id].deadline = was_due
}

// Whether every open job could still finish its mandatory stage and answer in time.
fn Audit.can_wait(self, until: Time) -> Bool {
  fits(until, @owed()) and @accounts.all(account => account.is_closed or account.deadline >= until)
}

// The open jobs that would be late after quiet until then, in the order that they'd run.
fn Audit.late_after(self, until: Time) -> List<Int> {
  var turns = List<(Time, Int)>()
  for id, account in @accounts {
    if not account.is_closed { turns.push((account.deadline, id)) }
  }

  late = turns.sorted().filter(turn => {
    turns.filter(other => other <= turn).sum(((_, id)) => @accounts[id].left[0]) > turn.0 - until
  })

  late.map(((_, id)) => id)
}

fn Audit.quiet(edit self, until: Time) {
  start = @scheduler.now
  cycles = @scheduler.quiet(until) catch TooLong { latest, job: named, .. } {
    expect @late_after(until).first() == named
    expect @scheduler.now == start and start <= latest < until
    expect @can_wait(latest) and not @can_wait(latest + 1)
    return
  }

  expect @can_wait(until) and @scheduler.now == max(start, until)
  expect cycles == @scheduler.now - start
}

// Each open job has the deadline that it was last given, and just the cycles that its slices had.
fn Audit.check_looks(self) {
  for id, account in @accounts {
    if account.is_closed {
      expect @scheduler.look(id) fails NotOpen { job: id }
      continue
    }

    finished_stages = account.left.count(cycles => cycles == 0)
    value = account.stages[..finished_stages].sum(stage => stage.value)
    var cycles = 0
    for at, stage in account.stages { cycles += stage.cycles - account.left[at] }
    expect @scheduler.look(id)
      == Progress { deadline: account.deadline, finished_stages, value, cycles }
  }
}

// The reservations cover just what's owed, and each is held back by its deadline or by the next.
fn Audit.check_reservations(self) {
  reserved = @scheduler.reservations()
  expect Set.of(reserved.map(slice => slice.job)).size == reserved.size == @owed().size
  for at, slice in reserved {
    account = @accounts[slice.job]
    expect slice.start >= @scheduler.now and slice.end - slice.start == account.left[0] > 0
    expect slice.end == min(account.deadline, reserved.get(at + 1)?.start else end_of_time)
  }
}

fn Audit.run_until(edit self, until: Time) {
  @check_reservations()
  @busy_until = @scheduler.now
  while @scheduler.step(until) is some(event) {
    match event {
      :ran(slice) => @record_slice(slice)
      :returned(answer) => @record_answer(answer)
    }
  }

  expect @busy_until <= until and @scheduler.now == until
  expect @accounts.all(account => account.is_closed or account.deadline > until)
}

// Each run has its own scale of time and of value, from single cycles to the largest allowed.
test "every promise is kept, at every scale" (seed: u32) {
  set_time_limit(120s)
  var rng = random.new(seed), audit = Audit { scheduler: Scheduler.new() }
  longest = 1 << rng.between(2, 62)
  richest = 1 << rng.between(1, 60)
  for _ in 0..40 {
    now = audit.scheduler.now
    refinements = List.filled_by(rng.below(5), _ => (1 + rng.below(longest), rng.below(richest)))
    deadline = now + rng.below(min(longest, end_of_time / 8) * 8)
    cycles = 1 + rng.below(longest / 2)
    audit.submit(job_of_cycles(min(deadline, end_of_time), cycles, refinements))
    if rng.chance(0.5) {
      audit.run_until(now + rng.below(min(longest, (end_of_time - now) / 4)))
    }
  }

  audit.run_until(end_of_time)
}

test "every promise is kept, whatever is stopped or moved, and in quiet spells" (seed: u32) {
  set_time_limit(120s)
  has_quiet = each(false, true)
  var rng = random.new(seed), audit = Audit { scheduler: Scheduler.new() }
  longest = 1 << if rng.chance(0.4) { 2 } else { rng.between(2, 58) }
  richest = 1 << rng.between(1, 60)
  for _ in 0..60 {
    now = audit.scheduler.now
    deadline = min(now + rng.below(longest * 12), end_of_time)
    id = audit.accounts.size - rng.between(1, 8)
    match if id < 0 { 0 } else { rng.below(8) } {
      0..=2 => {
        refinements =
          List.filled_by(rng.below(5), _ => (1 + rng.below(longest), rng.below(richest)))
        audit.submit(job_of_cycles(deadline, 1 + rng.below(2 * longest), refinements))
      }
      3 => audit.stop(id)
      4 | 5 => audit.move(id, deadline)
      else => audit.run_until(min(now + rng.below(2 * longest), end_of_time))
    }

    if has_quiet and rng.chance(0.2) { audit.quiet(min(now + rng.below(3 * longest), end_of_time)) }

    audit.check_looks()
    audit.check_reservations()
  }

  audit.run_until(end_of_time)
}

test "every promise is kept, for any jobs at all" (arrivals: List<(u8, Job)>) {
  var audit = Audit { scheduler: Scheduler.new() }
  for (pause, offered) in arrivals {
    audit.run_until(audit.scheduler.now + pause)
    audit.submit(offered)
  }

  audit.run_until(end_of_time)
}

test "a job that takes the last cycle of room is still on time" (seed: u32) {
  set_time_limit(120s)
  var rng = random.new(seed), audit = Audit { scheduler: Scheduler.new() }
  for _ in 0..30 {
    deadline = audit.scheduler.now + rng.below(300)
    room = audit.scheduler.room_by(deadline)
    audit.submit(job_of_cycles(deadline, room + 1))
    cycles = if rng.chance(0.2) { room } else { min(room, 5) }
    if room > 0 {
      audit.submit(job_of_cycles(deadline, cycles, [(9, 1000), (20, 500)]))
    }

    audit.run_until(audit.scheduler.now + rng.below(30))
  }

  audit.run_until(end_of_time)
}

// The most that these jobs can earn together from cycle 0, found by trying every choice of stages.
fn best_possible(jobs: [Job], chosen: [(Time, Int)]) -> Int? {
  if not fits(0, chosen) { return none }
  first = jobs.first() else return 0

  var cycles = 0, value = 0, totals = List<Int>()
  for stage in [first.mandatory] + first.refinements {
    cycles += stage.cycles
    value += stage.value
    if best_possible(jobs[1..], chosen + [(first.deadline, cycles)]) is some(rest) {
      totals.push(value + rest)
    }
  }

  totals.max()
}

test "with diminishing refinements of one length, no schedule earns more" (seed: u32) {
  set_time_limit(120s)
  var rng = random.new(seed)
  length = rng.between(1, 3)
  jobs = List.filled_by(4, _ => {
    values = List.filled_by(3, _ => rng.below(50)).sorted().reversed()
    job_of_cycles(
      rng.between(4 * length, 14 * length),
      length,
      values.map(value => (length, value)),
    )
  })

  var scheduler = scheduler_with(jobs)
  expect best_possible(jobs, []) == scheduler.run_all().sum(answer => answer.value)
}

test "when there's time for everything, nothing is left out" (seed: u32) {
  var rng = random.new(seed), jobs = List<Job>(), deadline = 0
  for _ in 0..20 {
    refinements = List.filled_by(3, _ => (rng.between(1, 9), rng.below(100)))
    deadline += 2 + refinements.sum(((cycles, _)) => cycles)
    jobs.push(job_of_cycles(deadline, 2, refinements))
  }

  rng.shuffle(edit jobs)
  var scheduler = scheduler_with(jobs)
  expect scheduler.run_all().count(answer => answer.best_stage == 3) == 20
}

// What's left of some refinements after these cycles, each given as its cycles and its value.
fn left_after(refinements: [(Int, Int)], cycles: Int) -> List<(Int, Int)> {
  var left = List<(Int, Int)>(), end = 0
  for (length, value) in refinements {
    end += length
    if end > cycles { left.push((min(length, end - cycles), value)) }
  }

  left
}

// Spent cycles can't be given to anything else. So it can't matter whether they went on a job's
// refinements or on its mandatory stage.
test "a job that has begun competes just as what's left of it would" (seed: u32) {
  var rng = random.new(seed)
  scale = each(1, 1_000_003, 1 << 40)
  stages = List.filled_by(16, _ => (scale * rng.between(1, 9), scale * rng.below(20)))
  refinements = stages[..rng.between(2, 12)]
  deadline = 1 + refinements.sum(((cycles, _)) => cycles)
  spent = rng.below(deadline - 1)
  var begun = scheduler_with([job_of_cycles(deadline, 1, refinements)])
  var fresh = scheduler_with([job_of_cycles(deadline, 1 + spent, left_after(refinements, spent))])

  // The plan is made again on the way, for jobs that are in nobody's way.
  for time in List.filled_by(rng.below(4), _ => rng.below(1 + spent)).sorted() {
    expect begun.run_until(time) == fresh.run_until(time)
    expect begun.submit(job_of_cycles(deadline + 9, 1))
      == fresh.submit(job_of_cycles(deadline + 9, 1))
  }

  expect begun.run_until(1 + spent) == fresh.run_until(1 + spent)
  for stage in stages[12..] {
    rival = job_of_cycles(rng.between(begun.now, deadline), 1, [stage])
    expect (begun.submit(rival) catch _ { -1 }) == (fresh.submit(rival) catch _ { -1 })
  }

  expect begun.run_all().map(answer => (answer.job, answer.returned_at))
    == fresh.run_all().map(answer => (answer.job, answer.returned_at))
}
