// The plan, which is all of the mandatory work and the best refinements that fit around it.

part proofs/plan_books

import ./backlog { Entry, can_follow, can_resume, opened, owed_before, owed_step }
import ./bids { Bid, Bids }
import ./booking { Booking, Part, delayed, inserted, is_in_order }
import ./job {
  Answer, Cycles, Event, Job, JobId, Progress, Refused, Slice, Time, end_of_time, totals_rise,
  totals_start,
}
import ./ledger { Ledger, Reach, Record, Slot, next_stage_is_planned, record_is_sound }
import ./open_job {
  OpenJob, are_due_after, has_added, has_id, have_answered, have_run, have_stepped, is_look,
  is_overloaded_at, owed_by, is_on_time, is_right_refusal, owed_work, turn_start, worked_on,
  would_overload,
}
import ./rate { ranks_are_wrong, top_rank }
import ./spare_tree {
  Both, Demand, Overrun, Place, SpareTree, Spot, valid_is_in_order, times_are_in_range,
  valid_is_in_range,
}
import ./word { Word }

// How many answers a list has space for at first, so that it seldom has to grow.
const usual_answers = 16

// How many jobs ahead of the one that's running to fetch a record.
const prefetch_distance = 4

// Its numbers are stored as Ws, and its tree has n of them in a row.
pub type Plan<W: Word, n> {
  ledger: Ledger<W>,
  tree: SpareTree<W, n>,
  bids: Bids,

  // Whether any have come since the plan was last settled.
  has_new_jobs: Bool = false,

  // The jobs, in the order that they'll run.
  pub readonly open: ProofOnly<List<OpenJob>> = proof_only([]),
}

// Whether the ledger and the tree both hold the open jobs, and their mandatory work fits. Unless
// there are new jobs, so does all that's planned.
internal spec fn Plan.is_valid(self, now: Int) -> Bool {
  if @has_new_jobs {
    @is_sound(now) and @tree.size > 0 and @bids.have_no_barriers()
  } else {
    @is_settled(now)
  }
}

internal proof fn valid_is_on_time<W: Word, n>(plan: Plan<W, n>, now: Time) {
  require plan.is_valid(now)
  claim is_on_time(owed_work(plan.open), now)

  booked_is_on_time(plan.books(now), plan.open.size)
}

internal fn Plan.new() -> Plan<W, n> {
  claim result.is_valid(0) and result.open.is_empty()

  Plan { ledger: Ledger.new(), tree: SpareTree.new(), bids: Bids.new() }
}

internal fn Plan.open_jobs(self) -> Int { @tree.size }

internal simd fn Plan.room_by(self, now: Time, deadline: Time) -> Int {
  proved require @is_valid(now)
  claim result >= 0
  claim every cycles: Cycles {
    would_overload(@open, now, cycles, deadline) == (cycles > result)
  }

  spot = @tree.find(now, max(deadline, now))
  prove every cycles: Cycles {
    would_overload(@open, now, cycles, deadline) == (cycles > spot.room)
  } by {
    room_is_exact(@books(now), @tree.gap(spot), deadline, spot.room, cycles)
  }

  spot.room
}

internal simd fn Plan.look(self, now: ProofOnly<Time>, id: JobId) -> Progress? {
  proved require @is_valid(now)
  claim is_look(@open, id, result)

  proof ids_agree(self, now, id)
  slot = try @ledger.find(id)
  proof record_is_sound(@ledger, slot)
  place = @tree.place_of(slot, @ledger.leaf(slot))
  @ledger.progress(slot, @tree.deadline(place))
}

// Returns false, and changes nothing, if there's time for the job but its numbers can't be stored.
internal simd fn Plan.submit(edit self, now: Time, id: JobId, job: Job) -> Bool fails Refused {
  proved require @is_valid(now) and id >= 0 and not has_id(@open, id)
  claim @is_valid(now)
    and fails == would_overload(old @open, now, job.mandatory.cycles, job.deadline)
  claim if fails refusal { is_right_refusal(old @open, now, job, refusal) }
  claim if succeeds and result {
    has_added(old @open, OpenJob { id, job, spent: 0 }, @open)
  } else {
    identical(self, old self)
  }

  claim if succeeds and W.most == Int.max_value() { result }

  spot = @tree.find(now, max(job.deadline, now))
  room = spot.room
  spec gap = @tree.gap(spot)
  proof spot_has_room(self, now, max(job.deadline, now), spot)
  prove every cycles: Cycles {
    would_overload(@open, now, cycles, job.deadline) == (cycles > room)
  } by {
    room_is_exact(@books(now), gap, job.deadline, room, cycles)
  }

  if job.mandatory.cycles > room { fail Refused { needed: job.mandatory.cycles, room } }

  reach = Reach.of(job, room)
  if not @tree.can_hold(now, job.deadline) or not @ledger.can_hold(id, reach) { return false }

  proof owed_is_booked(@books(now), gap, job.deadline, @open.size)
  if not @has_new_jobs and @tree.size > 0 {
    // Only the first job can have run since the plan was settled.
    first = @tree.slot(@tree.first())
    @ledger.rerate(first)
    @tree.catch_up(@ledger.weakest_rank(first))
  }

  @has_new_jobs = true
  @admit(now, spot, id, job, 0, reach.stages)
  true
}

// Lists the open jobs, in the order that they'll run.
internal fn Plan.backlog(self, now: ProofOnly<Time>) -> List<Entry> {
  proved require @is_valid(now)
  claim opened(result) == @open and can_resume(@open, now)

  proof booked_can_resume(@books(now))
  var backlog = List<Entry>()
  backlog.reserve(@tree.size)
  for at, place in @tree.places() {
    invariant backlog.size == at and every j in 0..at { backlog[j].open() == @open[j] }

    slot = @tree.slot(place)
    job = @ledger.job(slot, @tree.deadline(place))
    backlog.push(Entry { id: @ledger.id(slot), job, spent: @ledger.spent(slot) })
  }

  backlog
}

// Adds the next job of a backlog to a plan that hasn't run yet. Returns false, and changes nothing,
// if its numbers can't be stored. `room` allows for the jobs that are still to be added, so that no
// time goes on weighing stages that those rule out.
internal simd fn Plan.resume(edit self, now: Time, entry: Entry, room: Int) -> Bool {
  proved require @is_valid(now) and can_follow(@open, now, entry.open(), room)
  claim @is_valid(now)
  claim if result { @open == old @open + [entry.open()] } else { identical(self, old self) }
  claim if W.most == Int.max_value() { result }

  job = entry.job
  most_cycles = entry.spent + room
  reach = Reach.of(job, most_cycles)
  if most_cycles > W.horizon { return false }
  if not @tree.can_hold(now, job.deadline) or not @ledger.can_hold(entry.id, reach) { return false }

  spot = @tree.find(now, job.deadline)
  proof {
    owed_before_is_booked(@books(now), @open.size)
    prove @tree.gap(spot) == @open.size
  }

  @has_new_jobs = true
  @admit(now, spot, entry.id, job, entry.spent, reach.stages)
  true
}

inline fn Plan.admit(
  edit self,
  now: Time,
  spot: Spot,
  id: JobId,
  job: Job,
  spent: Int,
  stages: Size,
) {
  spec gap = (old self).tree.gap(spot)

  proved require @is_sound(now) and @has_new_jobs and 1 <= stages <= job.stage_count()
  proved require @tree.is_spot(spot, now, job.deadline) and @tree.can_hold(now, job.deadline)
  proved require @books(now).has_room(gap, job.deadline, spot.room)
    and max(job.mandatory.cycles - spent, 0) <= spot.room
  proved require 0 <= spent <= min(now, W.horizon) and not has_id(@open, id)
  proved require spent == 0 or stages == job.stage_count() or spent < job.cycles_through(stages)
  proved require id >= 0 and @ledger.has_room_for(id, stages, job.value_through(stages - 1))
  proved require job.cycles_through(stages - 1) <= W.horizon
  proved require @bids.have_no_barriers()
  claim @is_valid(now) and @has_new_jobs
  claim @open == (old @open)[..gap] + [OpenJob { id, job, spent }] + (old @open)[gap..]

  // `settle` gives the same plan whichever refinements start in it, but is quickest if they're the
  // ones that will stay. Those are usually the ones that fit, or that beat something before them.
  spec before = self
  proof ids_agree(self, now, id)
  slot = @ledger.open(id, job, stages, @tree.headroom(), (cycles, rank) => {
    (cycles <= spot.unplanned) | (rank > spot.rival)
  })

  if spent > 0 { @ledger.restore(slot, spent) }
  proof {
    record_is_sound(@ledger, slot)
    totals_rise(job, 0, @ledger.records[slot].planned - 1)
    valid_is_in_range(@tree)
  }

  plant(edit @tree, edit @ledger, now, spot, demand_of(@ledger, slot, job.deadline))
  @open = proof_only(@open[..gap] + [OpenJob { id, job, spent }] + @open[gap..])
  proof {
    opening_agrees(before.books(now), @books(now), gap, slot, @ledger.records[slot])
    prove fits(@tree.bookings, :mandatory)
  }

  @bid_for_next_stage(proof_only(now), slot, job.deadline)
}

// Puts a job in the tree, and has each record say which leaf its job is in now.
inline fn plant<W: Word, n>(
  edit tree: SpareTree<W, n>,
  edit ledger: Ledger<W>,
  now: Time,
  spot: Spot,
  demand: Demand,
) {
  proved require tree.is_valid() and tree.is_spot(spot, now, demand.deadline)
  proved require tree.can_hold(now, demand.deadline) and ledger.is_open(demand.slot)
  proved require every j in 0..tree.size { ledger.records.has(tree.bookings[j].slot) }
  proved require tree.can_take(now, spot, demand)
  claim tree.has_inserted(old tree, now, spot, demand)
  claim ledger.is_valid() and identical(ledger.records, old ledger.records)

  ledger.set_leaf(demand.slot, spot.place.leaf)
  leaf = tree.insert(now, spot, demand) else return
  for lane in 0..n / 2 {
    ledger.set_leaf(tree.slot(Place { leaf, lane: u32(lane) }), leaf)
  }
}

inline fn demand_of<W: Word>(ledger: Ledger<W>, slot: Slot, deadline: Time) -> Demand {
  proved require ledger.is_open(slot)

  cycles = Both { mandatory: ledger.mandatory_left(slot), planned: ledger.planned_left(slot) }
  Demand { slot, deadline, cycles, rank: ledger.weakest_rank(slot) }
}

// Counts time from now, if that lets this deadline be stored with as much again to spare. The
// margin is so that no job is moved more than twice.
internal fn Plan.move_epoch_for(edit self, now: Time, deadline: Time) {
  proved require @is_valid(now)
  claim @is_valid(now) and identical(@open, old @open)

  if not @tree.can_hold(now, deadline) and deadline - now <= W.horizon / 2 {
    @tree = replanted(@tree, edit @ledger, now, proof_only(@books(now)))
  }
}

internal fn Plan.widened<W: Word, n, m>(self, now: Time) -> Plan<Int, m> {
  proved require @is_valid(now)
  claim result.is_valid(now) and identical(result.open, @open)

  var ledger = @ledger.widened()
  tree: SpareTree<Int, m> = replanted(@tree, edit ledger, now, proof_only(@books(now)))
  Plan { ledger, tree, bids: @bids, has_new_jobs: @has_new_jobs, open: @open }
}

// Makes a new tree of the same jobs, whose epoch is now.
simd fn replanted<V: Word, W: Word, m, n>(
  from: SpareTree<V, m>,
  edit ledger: Ledger<W>,
  now: Time,
  books: ProofOnly<Books>,
) -> SpareTree<W, n> {
  proved require from.is_valid() and ledger.is_valid() and books.agree() and books.now == now
  proved require identical(books.bookings, from.bookings)
    and identical(books.records, ledger.records)
  proved require (from.size == 0 or from.now == now) and V.horizon <= W.horizon
  claim result.is_valid()
    and result.bookings == from.bookings
    and (result.size == 0 or result.now == now)
  claim ledger.is_valid() and identical(ledger.records, old ledger.records)

  var tree = SpareTree<W, n>.new()
  proof valid_is_in_order(from)
  for at, place in from.places() {
    invariant tree.is_valid()
      and tree.bookings == from.bookings[..at]
      and (at == 0 or (tree.epoch == now and tree.now == now))

    proof {
      books_agree_on(books, at)
      record_is_sound(ledger, books.bookings[at].slot)
      times_are_in_range(from, at, at)
    }

    demand = demand_of(ledger, from.slot(place), from.deadline(place))
    spot = tree.find(now, demand.deadline)
    prove tree.gap(spot) == at by {
      prove tree.booking(tree.gap(spot)).deadline <= demand.deadline
    }

    plant(edit tree, edit ledger, now, spot, demand)
  }

  tree
}

// Returns the next thing that happens by `until`, if anything does, and moves the clock on.
internal simd fn Plan.step(edit self, edit now: Time, until: Time) -> Event? {
  proved require @is_valid(now)
  claim @is_valid(now) and have_stepped(old @open, old now, until, result, now, @open)

  if @has_new_jobs { @settle(proof_only(now)) }
  if @tree.size == 0 {
    now = max(now, until)
    return none
  }

  first = @tree.first()
  proof sound_plan_agrees_on(self, now, 0)
  slot = @tree.slot(first)
  if @ledger.planned_left(slot) == 0 and not @fill_gap(now, first, slot) {
    return :returned(@answer(now, slot))
  }

  if now >= until {
    proof none_is_due(self, now)
    return none
  }

  :ran(@run_stage(slot, edit now, until))
}

// Does what `step` does until nothing more happens by `until`, or there are no more jobs. It runs a
// job's planned stages in one go if they end in time.
internal simd fn Plan.run(edit self, edit now: Time, until: Time) -> List<Answer> {
  proved require @is_valid(now)
  claim @is_valid(now) and have_run(old @open, old now, result, now, @open)
  claim are_due_after(@open, until) and now <= max(old now, until)
  claim if @open.is_empty() {
    now == turn_start(result, old now, result.size)
  } else {
    now >= until
  }

  if @has_new_jobs { @settle(proof_only(now)) }
  var answers = List<Answer>()
  while @tree.size > 0 {
    invariant @is_settled(now) and have_run(old @open, old now, answers, now, @open)

    first = @tree.first()
    proof sound_plan_agrees_on(self, now, 0)
    slot = @tree.slot(first)
    @ledger.prefetch(@tree.slot(@tree.soon_after(first, prefetch_distance)))

    if @ledger.planned_left(slot) > max(until - now, 0) {
      @run_part_way(slot, edit now, until)
      return answers
    }

    @run_planned(slot, edit now)
    if @fill_gap(now, first, slot) { continue }

    if answers.is_empty() { answers.reserve(usual_answers) }
    answers.push(@answer(now, slot))
  }

  answers
}

// Runs the first job until a time that's before its planned stages end.
inline fn Plan.run_part_way(edit self, slot: Slot, edit now: Time, until: Time) {
  proved require @is_first(now, slot) and @tree.booking(0).planned_end > max(now, until)
  claim @is_settled(now)
    and now == max(old now, until)
    and @open == worked_on(old @open, now - old now)
  claim are_due_after(@open, now)

  while now < until { _ = @run_stage(slot, edit now, until) }

  proof none_is_due(self, now)
}

inline fn Plan.run_stage(edit self, slot: Slot, edit now: Time, until: Time) -> Slice {
  proved require @is_first(now, slot) and now < until and now < @tree.booking(0).planned_end
  claim @is_first(now, slot)
    and @tree.booking(0).planned_end == (old self).tree.booking(0).planned_end
  claim (old @open)[0].can_run(result)
    and result.start == old now
    and result.end == now
    and now <= until
  claim @open == worked_on(old @open, now - old now)

  spec before = self
  proof books_agree_on(@books(now), 0)
  proof next_stage_is_planned(@ledger.records[slot])
  slice = @ledger.run(slot, now, until)
  @tree.delay_mandatory(if slice.stage > 0 { slice.end - now } else { 0 }, proof_only(slice.end))
  @open = proof_only(worked_on(@open, slice.end - now))
  proof running_keeps_settled(before, self, now, slice.end)
  now = slice.end
  slice
}

inline fn Plan.run_planned(edit self, slot: Slot, edit now: Time) {
  proved require @is_first(now, slot)
  claim @is_first(now, slot) and @tree.keeps_places_of(old @tree)
  claim now == (old self).tree.booking(0).planned_end and now == @tree.booking(0).planned_end
  claim now >= old now and @open == worked_on(old @open, now - old now)

  spec before = self
  proof books_agree_on(@books(now), 0)
  optional = @ledger.planned_left(slot) - @ledger.mandatory_left(slot)
  end = @ledger.run_planned(slot, now)
  @tree.delay_mandatory(optional, proof_only(end))
  @open = proof_only(worked_on(@open, end - now))
  proof running_keeps_settled(before, self, now, end)
  now = end
}

// Has the first job answer, which has no more planned work.
inline fn Plan.answer(edit self, now: Time, slot: Slot) -> Answer {
  proved require @is_first(now, slot) and @tree.booking(0).planned_end == now
  claim @is_settled(now) and @open == (old @open)[1..]
  claim (old @open)[0].is_answered_by(result) and result.returned_at == now

  spec before = self
  proof sound_plan_agrees_on(self, now, 0)
  proof next_stage_is_planned(@ledger.records[slot])
  @tree.remove_first()
  answer = @ledger.close(slot, now)
  @open = proof_only(@open[1..])
  proof closing_agrees(before.books(now), @books(now))
  answer
}

// Gives the first job one more stage, if that fits in time that's still unplanned. The stage lost
// its place earlier, but whatever beat it may have lost too since then.
inline fn Plan.fill_gap(edit self, now: Time, first: Place, slot: Slot) -> Bool {
  proved require @is_first(now, slot) and @tree.position(first) == 0
  proved require @tree.booking(0).planned_end == now
  claim @is_first(now, slot) and identical(@open, old @open)
  claim if result {
    @tree.booking(0).planned_end > now
  } else {
    @tree.booking(0).planned_end == now
  }

  stage = @ledger.planned(slot)
  if stage == @ledger.stage_count(slot) { return false }
  if not @tree.can_spare(@ledger.cycles_left(slot, stage)) { return false }
  @plan_one_more(proof_only(now), first, slot)
  true
}

internal fn Plan.reservations(self, now: ProofOnly<Time>) -> List<Slice> {
  proved require @is_valid(now)

  var reserved = List<Slice>(), next_start: Time = end_of_time
  proof if @tree.size > 0 { sound_plan_agrees_on(self, now, @tree.size - 1) }
  for at, place in reverse @tree.places() {
    invariant at == 0 or @books(now).begin(:mandatory, at) <= next_start

    proof books_agree_on(@books(now), at)
    proof ends_rise(@books(now), 0, at)
    slot = @tree.slot(place)
    if @ledger.mandatory_left(slot) == 0 { continue }
    end = min(@tree.deadline(place), next_start)
    next_start = end - @ledger.mandatory_left(slot)
    reserved.push(Slice { job: @ledger.id(slot), stage: 0, start: next_start, end })
  }

  reserved.reverse()
  reserved
}

// Makes the plan what it would be if its refinements and the new ones were taken in order of rate,
// highest first, and each was kept if it fitted. Only those in doubt are visited.
//
// The best bid is always decided next, and can only push out weaker refinements, which then bid in
// their turn. So each decision is final, and no refinement is pushed out twice.
simd fn Plan.settle(edit self, now: ProofOnly<Time>) {
  proved require @is_valid(now) and @has_new_jobs
  claim @is_settled(now) and identical(@open, old @open)

  @has_new_jobs = false
  while @tree.first_overrun() is some(overrun) {
    // Only the plan changes, and never the open jobs.
    invariant @is_sound(now) and identical(@open, old @open) and not @has_new_jobs

    weakest = @weakest_through(now, overrun, top_rank) else ranks_are_wrong()
    loser = @last_planned(now, weakest, overrun)
    @push_out(now, weakest, loser)
    @bids.add_loser(loser)
  }

  @bids.sift_losers(@ledger)
  while @bids.take_best(@ledger) is some(bid) {
    // From here on, all that's planned can finish in time.
    invariant fits(@tree.bookings, :planned)
    invariant @has_barriers()

    if bid.barrier is some(job) and @tree.spare_at(job) < bid.cycles { continue }

    // A job that was pushed out of several stages has a bid for each, and an earlier one may have
    // lost.
    if @ledger.planned(bid.slot) == bid.stage { @decide(now, bid) }
  }
}

// Pushes out weaker refinements until the bid fits, or only stronger ones are in its way.
simd fn Plan.decide(edit self, now: ProofOnly<Time>, bid: Bid) {
  proved require @is_sound(now) and fits(@tree.bookings, :planned) and @is_next(bid)
  proved require @has_barriers()
  claim @is_sound(now) and fits(@tree.bookings, :planned) and @has_barriers()
  claim identical(@open, old @open) and @has_new_jobs == old @has_new_jobs

  proof record_is_sound(@ledger, bid.slot)
  proof bid_is_short(@ledger, bid)
  place = @tree.place_of(bid.slot, @ledger.leaf(bid.slot))
  while @tree.first_overrun_with(place, bid.cycles) is some(overrun) {
    invariant @is_sound(now) and fits(@tree.bookings, :planned)
    invariant @is_next(bid) and @holds(place, bid.slot) and @has_barriers()

    clearly_stronger = (bid.rank | 1) + 1
    weakest = @weakest_through(now, overrun, clearly_stronger) else return
    rival = @last_planned(now, weakest, overrun)

    // It can't run without its own job's earlier stages.
    if rival.slot == bid.slot or not bid.beats(rival, @ledger) { return }

    @push_out(now, weakest, rival)
    @bids.place(@ledger, rival)
    @bids.recall_weaker(@ledger, bid)
  }

  @plan_one_more(now, place, bid.slot)

  // If this stage had been pushed out, any after it would have bids already.
  if bid.barrier is none { @bid_for_next_stage(now, bid.slot, bid.deadline) }
}

inline fn Plan.weakest_through(
  edit self,
  now: ProofOnly<Time>,
  overrun: Overrun,
  limit: Int,
) -> Place? {
  proved require @is_sound(now) and @tree.has_job(overrun.place) and limit <= top_rank + 1
  claim identical(self, Plan { ..old self, tree: @tree }) and @tree.keeps_places_of(old @tree)
  claim @tree.keeps_jobs_of(old @tree)
  claim if result is some(place) { @tree.has_job(place) }

  @tree.weakest_through(overrun.place, limit, @ledger)
}

// The bid that a job's last planned refinement would make, if it were pushed out for `overrun`.
inline fn Plan.last_planned(self, now: ProofOnly<Time>, place: Place, overrun: Overrun) -> Bid {
  proved require @is_sound(now) and @tree.has_job(place) and @tree.has_overrun(overrun)
  claim @holds(place, result.slot) and @is_last(result) and result.barrier == overrun.place

  slot = @tree.slot(place)
  @ledger.prefetch(slot)
  bid = @bid_for(slot, @ledger.weakest_stage(slot), @tree.deadline(place))
  Bid { ..bid, barrier: overrun.place, spare: overrun.spare + bid.cycles }
}

inline fn Plan.push_out(edit self, now: ProofOnly<Time>, place: Place, bid: Bid) {
  proved require @is_sound(now) and @holds(place, bid.slot) and @is_last(bid)
  claim @is_sound(now) and @has_replanned(old self, bid.slot, bid.stage) and bid.cycles >= 0
  claim @tree.bookings
    == delayed(old @tree.bookings, (old self).tree.position(place), 0, -bid.cycles)

  spec before = self
  proof totals_rise(@ledger.records[bid.slot].job, bid.stage - 1, bid.stage)
  proof totals_rise(@ledger.records[bid.slot].job, 0, bid.stage - 1)
  proof sound_plan_agrees_on(self, now, @tree.position(place))
  @ledger.set_planned(bid.slot, bid.stage)
  @tree.drop_work(place, bid.cycles, @ledger.rank(bid.slot, bid.stage - 1))
  proof replanning_keeps_sound(before, self, now, place, bid.slot, bid.stage, -bid.cycles)

  // The leaf's weakest job is likely to be wanted soon, and a large plan doesn't fit in the cache.
  if @tree.is_large() { @ledger.prefetch(@tree.weakest_near(place)) }
}

simd fn Plan.plan_one_more(edit self, now: ProofOnly<Time>, place: Place, slot: Slot) {
  spec was = old @ledger.records[slot]
  spec cycles = was.cycles_left(was.planned)

  proved require @is_sound(now) and @holds(place, slot) and was.planned < was.stage_count
  proved require @tree.can_all_spare(:planned, @tree.position(place), @tree.size, cycles)
  claim @is_sound(now) and @has_replanned(old self, slot, was.planned + 1)
  claim @tree.bookings == delayed(old @tree.bookings, (old self).tree.position(place), 0, cycles)

  spec before = self
  stage = @ledger.planned(slot)
  @ledger.set_planned(slot, stage + 1)
  @tree.add_work(place, @ledger.cycles_left(slot, stage), @ledger.rank(slot, stage))
  proof replanning_keeps_sound(before, self, now, place, slot, stage + 1, cycles)
}

inline fn Plan.bid_for_next_stage(edit self, now: ProofOnly<Time>, slot: Slot, deadline: Time) {
  proved require @is_sound(now) and @ledger.records.has(slot)
  claim @is_sound(now) and identical(self, Plan { ..old self, bids: @bids })
  claim every j in 0..@bids.all.size {
    @bids.all[j].barrier == if j < old @bids.all.size { (old @bids.all)[j].barrier } else { none }
  }

  proof record_is_sound(@ledger, slot)
  stage = @ledger.planned(slot)
  if stage < @ledger.stage_count(slot) { @bids.place(@ledger, @bid_for(slot, stage, deadline)) }
}

inline fn Plan.bid_for(self, slot: Slot, stage: Int, deadline: Time) -> Bid {
  proved require @ledger.is_open(slot) and 1 <= stage < @ledger.records[slot].stage_count

  Bid {
    rank: @ledger.rank(slot, stage),
    deadline,
    slot,
    stage,
    cycles: @ledger.cycles_left(slot, stage),
  }
}
