// A real-time scheduler for jobs that have a mandatory stage and optional refinements.
//
// It keeps a plan, which is all of the mandatory work and the best refinements that fit around it,
// and runs that in order of deadline. It simulates one processor, which can switch jobs at any
// cycle, at no cost. Time only passes in `step`, and in the methods that call it.

pub module

import ./core/job as jobs
import ./core/progress { Bid, Progress }
import ./core/spare_tree { Slot, SpareTree }

pub const end_of_time = jobs.end_of_time

pub type Time = jobs.Time
pub type Cycles = jobs.Cycles
pub type Value = jobs.Value
pub type Stage = jobs.Stage
pub type Job = jobs.Job
pub type JobId = jobs.JobId
pub type Slice = jobs.Slice
pub type Answer = jobs.Answer

pub type Event = ran(Slice) | returned(Answer)

// The job's mandatory stage takes `needed` cycles, and only `room` could be found by its deadline.
pub data Refused { needed: Cycles, room: Int }

Refused is Shown {
  fn text(self) -> Text {
    "it needs {@needed.with_noun("cycle", "cycles")}, and there's room for {@room}"
  }
}

pub type Scheduler {
  pub readonly now: Time,
  next_id: JobId = 0,
  tree: SpareTree,

  // Indexed by the tree's slots. A slot that isn't in the tree still holds the last job it had.
  progress: List<Progress> = [],

  // The refinements that are waiting for `settle_plan` to decide whether they're in the plan.
  bids: Heap<Bid> = Heap(),
}

pub fn Scheduler.new(now: Time = 0) -> Scheduler { Scheduler { now, tree: SpareTree.new() } }

// The number of jobs that have been accepted and haven't returned yet.
pub fn Scheduler.open_jobs(self) -> Int { @tree.size() }

// The longest mandatory stage that would be accepted now with this deadline.
pub fn Scheduler.room_by(self, deadline: Time) -> Int { @tree.room_by(@now, deadline).mandatory }

// Accepts a job if all of the mandatory work still fits with it included. It may start at once.
pub fn Scheduler.submit(edit self, job: Job) -> JobId fails Refused {
  claim fails == (job.mandatory.cycles > (old self).room_by(job.deadline))
  claim if fails { identical(self, old self) }

  room = @tree.room_by(@now, job.deadline)
  if job.mandatory.cycles > room.mandatory {
    fail Refused { needed: job.mandatory.cycles, room: room.mandatory }
  }

  id = @next_id
  @next_id += 1
  progress = Progress.new(id, job, room)
  slot = @tree.insert(progress.demand())
  if progress.next_bid(slot) is some(bid) { @bids.push(bid, Bid.beats) }
  if slot < @progress.size { @progress[slot] = progress } else { @progress.push(progress) }
  id
}

// Returns the next thing that happens by `until`. If nothing more does, it moves the clock on to
// `until` and returns none. The clock never goes back.
pub fn Scheduler.step(edit self, until: Time) -> Event? {
  @settle_plan()
  slot = @tree.first else {
    @now = max(@now, until)
    return none
  }

  if not @progress[slot].has_planned_work() and not @fill_gap(slot) {
    @tree.remove_first()
    return :returned(@progress[slot].answer(@now))
  }

  if @now >= until { return none }
  edit job = @progress[slot]
  slice = job.run(@now, until)
  @now = slice.end
  @tree.update(slot, job.demand())
  :ran(slice)
}

// Moves the clock on to `until`, and returns the answers that come by then, in order.
pub fn Scheduler.run_until(edit self, until: Time) -> List<Answer> {
  var answers = List<Answer>()
  while @step(until) is some(event) {
    if event is :returned(answer) { answers.push(answer) }
  }

  answers
}

// Runs until every open job has returned, and leaves the clock there.
pub fn Scheduler.run_all(edit self) -> List<Answer> {
  var answers = List<Answer>()
  while @open_jobs() > 0 {
    if @step(end_of_time) is some(:returned(answer)) { answers.push(answer) }
  }

  answers
}

// The time that's reserved for each unfinished mandatory stage, in order, and as late as possible.
// A stage runs sooner than this unless refinements need the time.
pub fn Scheduler.reservations(self) -> List<Slice> {
  var reserved = List<Slice>(), next_start: Time = end_of_time
  for slot in reverse @tree.slots() {
    job = @progress[slot]
    if job.mandatory_left() == 0 { continue }
    end = min(job.deadline, next_start)
    next_start = end - job.mandatory_left()
    reserved.push(Slice { job: job.id, stage: 0, start: next_start, end })
  }

  reserved.reverse()
  reserved
}

// Makes the plan what it would be if its refinements and the new ones were taken in order of rate,
// highest first, and each was kept if it fitted. Only those in doubt are visited.
//
// The best bid is always decided next, and can only push out weaker refinements, which then bid in
// their turn. So each decision is final, and no refinement is pushed out twice.
fn Scheduler.settle_plan(edit self) {
  while @tree.weakest_in_overload(@now) is some(slot) { @push_out(slot) }
  while @bids.pop(Bid.beats) is some(bid) { @decide(bid) }
}

fn Scheduler.decide(edit self, bid: Bid) {
  // A job that was pushed out of several stages has a bid for each, but needs only the earliest.
  if @progress[bid.slot].next_bid(bid.slot) != bid { return }

  @progress[bid.slot].plan_one_more()
  @update_tree(bid.slot)
  while @tree.weakest_in_overload(@now) is some(slot) {
    if slot == bid.slot {
      @progress[slot].give_up()
      @update_tree(slot)
      return
    }

    @push_out(slot)
  }

  @place_bid(bid.slot)
}

// Takes a job's last refinement out of the plan, and has it bid to come back.
fn Scheduler.push_out(edit self, slot: Slot) {
  @progress[slot].plan_one_less()
  @update_tree(slot)
  @place_bid(slot)
}

fn Scheduler.place_bid(edit self, slot: Slot) {
  if @progress[slot].next_bid(slot) is some(bid) { @bids.push(bid, Bid.beats) }
}

fn Scheduler.update_tree(edit self, slot: Slot) { @tree.update(slot, @progress[slot].demand()) }

// Gives the first job one more stage, if that fits in time that's still unplanned. The stage lost
// its place earlier, but whatever beat it may have lost too since then.
fn Scheduler.fill_gap(edit self, slot: Slot) -> Bool {
  edit job = @progress[slot]
  cycles = job.next_unplanned_cycles() else return false
  if cycles > @tree.planned().latest_start - @now { return false }
  job.plan_one_more()
  @update_tree(slot)
  true
}
