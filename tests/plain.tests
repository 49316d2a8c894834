// The plain version of the scheduler: no tree and no running totals. It plans afresh before every
// cycle, or every event, and shares only its data types with the real one.
import refine {
  Answer, Event, Job, NotOpen, Progress, Refused, Slice, Stage, Stopped, TooLong, TooSoon,
}

type OpenJob { id: Int, deadline: Int, stages: List<Stage>, left: List<Int>, planned: Int }
type Offer { at: Int, stage: Int, value: Int, cycles: Int }

pub type PlainScheduler { pub now: Int, open: List<OpenJob>, next_id: Int }

// What happened while the clock ran. Each slice is one cycle long.
pub data History { slices: List<Slice> = [], answers: List<Answer> = [] }

pub fn PlainScheduler.new() -> PlainScheduler { PlainScheduler { now: 0, open: [], next_id: 0 } }

fn OpenJob.finished(self) -> Int { @left.count(cycles => cycles == 0) }

fn OpenJob.answer(self, now: Int) -> Answer {
  value = @stages[..@finished()].sum(stage => stage.value)
  Answer { job: @id, best_stage: @finished() - 1, value, returned_at: now }
}

// Whether every deadline is met if each job runs this many of its stages.
fn PlainScheduler.fits(self, stage_count: fn(OpenJob) -> Int) -> Bool {
  var clock: i128 = @now
  for job in @open {
    for cycles in job.left[..stage_count(job)] { clock += cycles }
    if clock > job.deadline { return false }
  }

  true
}

pub fn PlainScheduler.submit(edit self, job: Job) -> Int? {
  stages = [job.mandatory] + job.refinements
  left = stages.map(stage => Int(stage.cycles))
  at = @open.count(other => other.deadline <= job.deadline)
  @open.insert(at, OpenJob {
    id: @next_id,
    deadline: job.deadline,
    stages,
    left,
    planned: left.size,
  })

  if not @fits(_ => 1) {
    _ = @open.remove(at)
    return none
  }

  @next_id += 1
  @next_id - 1
}

fn PlainScheduler.position(self, id: Int) -> Int {
  @open.find_where(job => job.id == id) else fail NotOpen { job: id }
}

pub fn PlainScheduler.open_ids(self) -> List<Int> { @open.map(job => job.id) }

pub fn PlainScheduler.look(self, id: Int) -> Progress {
  job = @open[@position(id)]
  var cycles = 0
  for at, stage in job.stages { cycles += stage.cycles - job.left[at] }

  value = job.stages[..job.finished()].sum(stage => stage.value)
  Progress { deadline: job.deadline, finished_stages: job.finished(), value, cycles }
}

fn PlainScheduler.let_all_compete(edit self) {
  for edit job in @open { job.planned = job.stages.size }
}

pub fn PlainScheduler.stop(edit self, id: Int) -> Stopped {
  job = @open.remove(@position(id))
  @let_all_compete()
  if job.left[0] > 0 { :withdrawn } else { :returned(job.answer(@now)) }
}

pub fn PlainScheduler.move(edit self, id: Int, deadline: Int) {
  at = @position(id)
  if deadline <= @now { fail TooSoon { deadline, now: @now } }

  var moved = self
  moved.open[at].deadline = deadline
  moved.open.sort_by(job => (job.deadline, job.id))
  if not moved.fits(_ => 1) {
    var others = copy self
    job = others.open.remove(at)
    fail Refused { needed: job.left[0], room: others.room_by(deadline) }
  }

  self = moved
  @let_all_compete()
}

fn PlainScheduler.can_wait(self, until: Int) -> Bool {
  PlainScheduler { ..self, now: until }.fits(_ => 1)
}

pub fn PlainScheduler.latest_start(self) -> Int {
  var latest = @now
  for bit in reverse 0..62 {
    if @can_wait(latest + (1 << bit)) { latest += 1 << bit }
  }

  latest
}

pub fn PlainScheduler.quiet(edit self, until: Int) -> Int {
  if until <= @now { return 0 }

  var clock = until
  for job in @open {
    clock += job.left[0]
    if clock > job.deadline { fail TooLong { until, latest: @latest_start(), job: job.id } }
  }

  @let_all_compete()
  until - replace(edit @now, until)
}

fn is_better(a: Offer, b: Offer) -> Bool { i128(a.value) * b.cycles > i128(b.value) * a.cycles }

// A refinement is rated as the poorest of those that it would take to reach it, itself included.
fn PlainScheduler.offer(self, at: Int, stage: Int) -> Offer {
  job = @open[at]
  var offer = Offer { at, stage, value: job.stages[stage].value, cycles: job.left[stage] }
  for earlier in max(job.finished(), 1)..stage {
    other = Offer { at, stage, value: job.stages[earlier].value, cycles: job.left[earlier] }
    if is_better(offer, other) { offer = other }
  }

  offer
}

fn PlainScheduler.try_one_more(edit self, at: Int) {
  @open[at].planned += 1
  if not @fits(job => job.planned) { @open[at].planned -= 1 }
}

fn PlainScheduler.plan(edit self) {
  var offers = List<Offer>()
  for at in 0..@open.size {
    kept = max(@open[at].finished(), 1)
    for stage in kept..@open[at].planned { offers.push(@offer(at, stage)) }
    @open[at].planned = kept
  }

  offers.sort_with(is_better)
  for offer in offers {
    if @open[offer.at].planned == offer.stage { @try_one_more(offer.at) }
  }
}

// Has the first job answer, if it has nothing more to run.
fn PlainScheduler.close_first(edit self) -> Answer? {
  if @open.is_empty() { return none }
  done = @open[0].finished()
  if @open[0].planned == done and done < @open[0].stages.size { @try_one_more(0) }
  if @open[0].planned > done { return none }

  @open.remove(0).answer(@now)
}

pub fn PlainScheduler.run_until(edit self, until: Int) -> History {
  var history = History {}
  loop {
    @plan()
    while @close_first() is some(answer) { history.answers.push(answer) }
    if @now >= until { return history }

    if not @open.is_empty() {
      edit job = @open[0]
      stage = job.finished()
      job.left[stage] -= 1
      history.slices.push(Slice { job: job.id, stage, start: @now, end: @now + 1 })
    }

    @now += 1
  }
}

// Runs a stage at a time and not a cycle at a time, so it can follow jobs of any length.
pub fn PlainScheduler.step(edit self, until: Int) -> Event? {
  @plan()
  if @close_first() is some(answer) { return :returned(answer) }
  if @open.is_empty() { @now = max(@now, until) }
  if @now >= until { return none }

  edit job = @open[0]
  stage = job.finished()
  cycles = min(job.left[stage], until - @now)
  job.left[stage] -= cycles
  @now += cycles
  :ran(Slice { job: job.id, stage, start: @now - cycles, end: @now })
}

pub fn PlainScheduler.room_by(self, deadline: Int) -> Int {
  var room = deadline - @now, owed = 0
  for job in @open {
    owed += job.left[0]
    room = min(room, max(job.deadline, deadline) - @now - owed)
  }

  max(room, 0)
}
