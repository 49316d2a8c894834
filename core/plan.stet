// The plan, which is all of the mandatory work and the best refinements that fit around it.
import ./bids { Bid, Bids }
import ./job { Answer, Event, Job, JobId, Refused, Slice, Time, end_of_time }
import ./ledger { Ledger, Reach, Slot }
import ./rate { top_rank }
import ./spare_tree { Both, Demand, Late, Place, SpareTree, Spot }
import ./word { Word }

// How many answers a list has space for at first, so that it seldom has to grow.
const usual_answers = 16

// How many jobs ahead of the one that's running to fetch a record.
const prefetch_distance = 4

// Its numbers are stored as Ws, and its tree has n of them in a row.
pub type Plan<W: Word, n> {
  ledger: Ledger<W>,
  tree: SpareTree<W, n>,
  bids: Bids,

  // Whether any have come since the plan was last settled.
  has_new_jobs: Bool = false,
}

internal fn Plan.new() -> Plan<W, n> {
  Plan { ledger: Ledger.new(), tree: SpareTree.new(), bids: Bids.new() }
}

internal fn Plan.open_jobs(self) -> Int { @tree.size }

internal simd fn Plan.room_by(self, now: Time, deadline: Time) -> Int {
  @tree.find(now, max(deadline, now)).room
}

// Returns false, and changes nothing, if there's time for the job but its numbers can't be stored.
internal simd fn Plan.submit(edit self, now: Time, id: JobId, job: Job) -> Bool fails Refused {
  spot = @tree.find(now, max(job.deadline, now))
  room = spot.room
  if job.mandatory.cycles > room { fail Refused { needed: job.mandatory.cycles, room } }

  reach = Reach.of(job, room)
  if not @tree.can_hold(now, job.deadline) or not @ledger.can_hold(id, reach) { return false }

  if not @has_new_jobs and @tree.size > 0 {
    @tree.catch_up(@ledger.weakest_rank(@tree.slot(@tree.first())))
  }

  @has_new_jobs = true

  // `settle` gives the same plan whichever refinements start in it, but is quickest if they're the
  // ones that will stay. Those are usually the ones that fit, or that beat something before them.
  headroom = @tree.headroom()
  slot = @ledger.open(id, job, reach.stages, (cycles, rank) => {
    ((cycles <= spot.unplanned) | (rank > spot.rival)) & (cycles <= headroom)
  })

  plant(edit @tree, edit @ledger, now, spot, demand_of(@ledger, slot, job.deadline))
  @bid_for_next_stage(slot, job.deadline)
  true
}

// Puts a job in the tree, and has each record say which leaf its job is in now.
inline fn plant<W: Word, n>(
  edit tree: SpareTree<W, n>,
  edit ledger: Ledger<W>,
  now: Time,
  spot: Spot,
  demand: Demand,
) {
  ledger.set_leaf(demand.slot, spot.place.leaf)
  leaf = tree.insert(now, spot, demand) else return
  for lane in 0..n / 2 {
    ledger.set_leaf(tree.slot(Place { leaf, lane: u32(lane) }), leaf)
  }
}

inline fn demand_of<W: Word>(ledger: Ledger<W>, slot: Slot, deadline: Time) -> Demand {
  cycles = Both { mandatory: ledger.mandatory_left(slot), planned: ledger.planned_left(slot) }
  Demand { slot, deadline, cycles, rank: ledger.weakest_rank(slot) }
}

// Counts time from now, if that lets this deadline be stored with as much again to spare. The
// margin is so that no job is moved more than twice.
internal fn Plan.move_epoch_for(edit self, now: Time, deadline: Time) {
  if not @tree.can_hold(now, deadline) and deadline - now <= W.horizon / 2 {
    @tree = replanted(@tree, edit @ledger, now)
  }
}

internal fn Plan.widened<W: Word, n, m>(self, now: Time) -> Plan<Int, m> {
  var ledger = @ledger.widened()
  tree: SpareTree<Int, m> = replanted(@tree, edit ledger, now)
  Plan { ledger, tree, bids: @bids, has_new_jobs: @has_new_jobs }
}

// Makes a new tree of the same jobs, whose epoch is now.
simd fn replanted<V: Word, W: Word, m, n>(
  from: SpareTree<V, m>,
  edit ledger: Ledger<W>,
  now: Time,
) -> SpareTree<W, n> {
  var tree = SpareTree<W, n>.new()
  for place in from.places() {
    demand = demand_of(ledger, from.slot(place), from.deadline(place))
    plant(edit tree, edit ledger, now, tree.find(now, demand.deadline), demand)
  }

  tree
}

// Returns the next thing that happens by `until`, if anything does, and moves the clock on.
internal simd fn Plan.step(edit self, edit now: Time, until: Time) -> Event? {
  if @has_new_jobs { @settle() }
  if @tree.size == 0 {
    now = max(now, until)
    return none
  }

  first = @tree.first()
  (slot, deadline) = (@tree.slot(first), @tree.deadline(first))
  if @ledger.planned_left(slot) == 0 and not @fill_gap(first, slot) {
    @tree.remove_first()
    return :returned(@ledger.close(slot, now, deadline))
  }

  if now >= until { return none }
  :ran(@run_stage(slot, edit now, until, deadline))
}

// Does what `step` does until nothing more happens by `until`, or there are no more jobs. It runs a
// job's planned stages in one go if they end in time.
internal simd fn Plan.run(edit self, edit now: Time, until: Time) -> List<Answer> {
  if @has_new_jobs { @settle() }
  var answers = List<Answer>()
  while @tree.size > 0 {
    first = @tree.first()
    (slot, deadline) = (@tree.slot(first), @tree.deadline(first))
    soon = Place { ..first, lane: first.lane - min(first.lane, prefetch_distance) }
    @ledger.prefetch(@tree.slot(soon))

    cycles = @ledger.planned_left(slot)
    if cycles > max(until - now, 0) {
      while now < until { _ = @run_stage(slot, edit now, until, deadline) }
      break
    }

    @tree.delay_mandatory(cycles - @ledger.mandatory_left(slot))
    now = @ledger.run_planned(slot, now, deadline)
    if @fill_gap(first, slot) { continue }

    @tree.remove_first()
    if answers.is_empty() { answers.reserve(usual_answers) }
    answers.push(@ledger.close(slot, now, deadline))
  }

  answers
}

inline fn Plan.run_stage(
  edit self,
  slot: Slot,
  edit now: Time,
  until: Time,
  deadline: Time,
) -> Slice {
  slice = @ledger.run(slot, now, until, deadline)
  @tree.delay_mandatory(if slice.stage > 0 { slice.end - now } else { 0 })
  now = slice.end
  slice
}

// Gives the first job one more stage, if that fits in time that's still unplanned. The stage lost
// its place earlier, but whatever beat it may have lost too since then.
inline fn Plan.fill_gap(edit self, first: Place, slot: Slot) -> Bool {
  stage = @ledger.planned(slot)
  if stage == @ledger.stage_count(slot) { return false }
  if not @tree.can_spare(@ledger.cycles_left(slot, stage)) { return false }
  @plan_one_more(first, slot)
  true
}

internal fn Plan.reservations(self) -> List<Slice> {
  var reserved = List<Slice>(), next_start: Time = end_of_time
  for place in reverse @tree.places() {
    slot = @tree.slot(place)
    if @ledger.mandatory_left(slot) == 0 { continue }
    end = min(@tree.deadline(place), next_start)
    next_start = end - @ledger.mandatory_left(slot)
    reserved.push(Slice { job: @ledger.id(slot), stage: 0, start: next_start, end })
  }

  reserved.reverse()
  reserved
}

// Makes the plan what it would be if its refinements and the new ones were taken in order of rate,
// highest first, and each was kept if it fitted. Only those in doubt are visited.
//
// The best bid is always decided next, and can only push out weaker refinements, which then bid in
// their turn. So each decision is final, and no refinement is pushed out twice.
simd fn Plan.settle(edit self) {
  @has_new_jobs = false
  while @tree.first_late() is some(late) {
    weakest = @weakest_through(late, top_rank) else panic("the mandatory work fits by itself")
    loser = @last_planned(weakest, late)
    @push_out(weakest, loser)
    @bids.add_loser(loser)
  }

  @bids.sift_losers(@ledger)
  while @bids.take_best(@ledger) is some(bid) {
    if bid.barrier is some(job) and @tree.spare_at(job) < bid.cycles { continue }

    // A job that was pushed out of several stages has a bid for each, and an earlier one may have
    // lost.
    if @ledger.planned(bid.slot) == bid.stage { @decide(bid) }
  }
}

// Pushes out weaker refinements until the bid fits, or only stronger ones are in its way.
simd fn Plan.decide(edit self, bid: Bid) {
  place = @tree.place_of(bid.slot, @ledger.leaf(bid.slot))
  while @tree.first_late_with(place, bid.cycles) is some(late) {
    clearly_stronger = (bid.rank | 1) + 1
    weakest = @weakest_through(late, clearly_stronger) else return
    rival = @last_planned(weakest, late)
    if not bid.beats(rival, @ledger) { return }

    @push_out(weakest, rival)
    @bids.place(@ledger, rival)
    @bids.recall_weaker(@ledger, bid)
  }

  @plan_one_more(place, bid.slot)

  // If this stage had been pushed out, any after it would have bids already.
  if bid.barrier is none { @bid_for_next_stage(bid.slot, bid.deadline) }
}

inline fn Plan.weakest_through(edit self, late: Late, limit: Int) -> Place? {
  @tree.weakest_through(late.place, limit, slot => @ledger.rate(slot, @ledger.planned(slot) - 1))
}

// The bid that a job's last planned refinement would make, if it were pushed out for `late`.
inline fn Plan.last_planned(self, place: Place, late: Late) -> Bid {
  slot = @tree.slot(place)
  @ledger.prefetch(slot)
  bid = @bid_for(slot, @ledger.planned(slot) - 1, @tree.deadline(place))
  Bid { ..bid, barrier: late.place, spare: late.spare + bid.cycles }
}

inline fn Plan.push_out(edit self, place: Place, bid: Bid) {
  @ledger.set_planned(bid.slot, bid.stage)
  @tree.drop_work(place, bid.cycles, @ledger.rank(bid.slot, bid.stage - 1))

  // The leaf's weakest job is likely to be wanted soon, and a large plan doesn't fit in the cache.
  if @tree.is_large() { @ledger.prefetch(@tree.weakest_in_leaf(place.leaf)) }
}

simd fn Plan.plan_one_more(edit self, place: Place, slot: Slot) {
  stage = @ledger.planned(slot)
  @ledger.set_planned(slot, stage + 1)
  @tree.add_work(place, @ledger.cycles_left(slot, stage), @ledger.rank(slot, stage))
}

inline fn Plan.bid_for_next_stage(edit self, slot: Slot, deadline: Time) {
  stage = @ledger.planned(slot)
  if stage < @ledger.stage_count(slot) { @bids.place(@ledger, @bid_for(slot, stage, deadline)) }
}

inline fn Plan.bid_for(self, slot: Slot, stage: Int, deadline: Time) -> Bid {
  Bid {
    rank: @ledger.rank(slot, stage),
    deadline,
    slot,
    stage,
    cycles: @ledger.cycles_left(slot, stage),
  }
}
