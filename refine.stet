// A real-time scheduler for jobs that have a mandatory stage and optional refinements.
//
// It keeps a plan, which is all of the mandatory work and the best refinements that fit around it,
// and runs that in order of deadline. It simulates one processor, which can switch jobs at any
// cycle, at no cost. Time only passes in `step`, and in the methods that call it.

pub module

import ./core/job as jobs
import ./core/progress { Progress }
import ./core/spare_tree { Slot, SpareTree }

pub const end_of_time = jobs.end_of_time

pub type Time = jobs.Time
pub type Cycles = jobs.Cycles
pub type Value = jobs.Value
pub type Stage = jobs.Stage
pub type Job = jobs.Job
pub type JobId = jobs.JobId
pub type Slice = jobs.Slice
pub type Answer = jobs.Answer

pub type Event = ran(Slice) | returned(Answer)

// The job's mandatory stage takes `needed` cycles, and only `room` could be found by its deadline.
pub data Refused { needed: Cycles, room: Int }

Refused is Shown {
  fn text(self) -> Text {
    "it needs {@needed.with_noun("cycle", "cycles")}, and there's room for {@room}"
  }
}

type DroppedStage { slot: Slot, stage: Size }

pub type Scheduler {
  pub readonly now: Time,
  next_id: JobId = 0,
  tree: SpareTree,

  // Indexed by the tree's slots. A slot that isn't in the tree still holds the last job it had.
  progress: List<Progress> = [],

  // Only `settle_plan` uses this. It's kept here so that its memory is reused.
  dropped: List<DroppedStage> = [],
}

pub fn Scheduler.new(now: Time = 0) -> Scheduler { Scheduler { now, tree: SpareTree.new() } }

// The number of jobs that have been accepted and haven't returned yet.
pub fn Scheduler.open_jobs(self) -> Int { @tree.size() }

// The longest mandatory stage that would be accepted now with this deadline.
pub fn Scheduler.room_by(self, deadline: Time) -> Int {
  if deadline <= @now { 0 } else { @tree.mandatory_room(@now, deadline) }
}

// Accepts a job if all of the mandatory work still fits with it included. It may start at once.
pub fn Scheduler.submit(edit self, job: Job) -> JobId fails Refused {
  claim fails == (job.mandatory.cycles > (old self).room_by(job.deadline))
  claim if fails { identical(self, old self) }

  room = @room_by(job.deadline)
  if job.mandatory.cycles > room { fail Refused { needed: job.mandatory.cycles, room } }

  // The plan is normally left overloaded until the next step, so that jobs that come together are
  // weighed together. But its total has to stay countable.
  if @tree.planned().cycles > end_of_time { @settle_plan() }

  id = @next_id
  @next_id += 1
  progress = Progress.new(id, job, room)
  slot = @tree.insert(progress.demand())
  if slot < @progress.size { @progress[slot] = progress } else { @progress.push(progress) }
  id
}

// Returns the next thing that happens by `until`. If nothing more does, it moves the clock on to
// `until` and returns none. The clock never goes back.
pub fn Scheduler.step(edit self, until: Time) -> Event? {
  @settle_plan()
  slot = @tree.first else {
    @now = max(@now, until)
    return none
  }

  // A refinement that lost its place gets a last chance, since whatever beat it may have gone too.
  if not @progress[slot].has_planned_work() and not @try_to_plan_more(slot) {
    @tree.remove_first()
    return :returned(@progress[slot].answer(@now))
  }

  if @now >= until { return none }
  edit job = @progress[slot]
  slice = job.run(@now, until)
  @now = slice.end
  @tree.update(slot, job.demand())
  :ran(slice)
}

// Moves the clock on to `until`, and returns the answers that come by then, in order.
pub fn Scheduler.run_until(edit self, until: Time) -> List<Answer> {
  var answers = List<Answer>()
  while @step(until) is some(event) {
    if event is :returned(answer) { answers.push(answer) }
  }

  answers
}

// Runs until every open job has returned, and leaves the clock there.
pub fn Scheduler.run_all(edit self) -> List<Answer> {
  var answers = List<Answer>()
  while @open_jobs() > 0 {
    if @step(end_of_time) is some(:returned(answer)) { answers.push(answer) }
  }

  answers
}

// The time that's reserved for each unfinished mandatory stage, in order, and as late as possible.
// A stage runs sooner than this unless refinements need the time.
pub fn Scheduler.reservations(self) -> List<Slice> {
  var reserved = List<Slice>(), next_start: Time = end_of_time
  for slot in reverse @tree.slots() {
    job = @progress[slot]
    if job.mandatory_left() == 0 { continue }
    end = min(job.deadline, next_start)
    next_start = end - job.mandatory_left()
    reserved.push(Slice { job: job.id, stage: 0, start: next_start, end })
  }

  reserved.reverse()
  reserved
}

// Makes the plan fit. The outcome is the same as taking its refinements in order of rate, highest
// first, and keeping each that fits, but this only visits those that the overload puts in doubt.
//
// That's because the last late job only moves earlier as refinements are dropped. So they're
// dropped in rising order of rate, and one that's never dropped fitted beside all that were better.
fn Scheduler.settle_plan(edit self) {
  while @tree.weakest_in_overload(@now) is some(slot) {
    edit job = @progress[slot]
    job.plan_one_less()
    @tree.update(slot, job.demand())
    @dropped.push(DroppedStage { slot, stage: job.planned })
  }

  // Dropping a long stage may have left room for shorter ones that went before it.
  while @dropped.pop() is some(dropped) {
    if @progress[dropped.slot].planned == dropped.stage { _ = @try_to_plan_more(dropped.slot) }
  }
}

// Adds a job's next refinement to the plan, if it has one that fits in time that's still unplanned.
fn Scheduler.try_to_plan_more(edit self, slot: Slot) -> Bool {
  edit job = @progress[slot]
  cycles = job.next_unplanned_cycles() else return false
  if cycles > @tree.planned_room(@now, slot) { return false }
  job.plan_one_more()
  @tree.update(slot, job.demand())
  true
}
