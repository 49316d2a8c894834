// The plan, which is all of the mandatory work and the best refinements that fit around it.

part plan_choosing, plan_running
part proofs/plan_books

import ./backlog { Entry, can_follow, can_resume, opened, owed_before, owed_step }
import ./bids { Bid, Bids }
import ./booking { Booking, Part, delayed, inserted, is_in_order }
import ./job {
  Answer, Cycles, Event, Job, JobId, Progress, Refused, Slice, Time, end_of_time, totals_rise,
  totals_start,
}
import ./ledger { Ledger, Reach, Record, Slot, next_stage_is_planned, record_is_sound }
import ./open_job {
  OpenJob, are_due_after, has_added, has_id, have_answered, have_run, have_stepped, is_look,
  is_overloaded_at, owed_by, is_on_time, is_right_refusal, owed_work, turn_start, worked_on,
  would_overload,
}
import ./rate { ranks_are_wrong, top_rank }
import ./spare_tree {
  Both, Demand, Overrun, Place, SpareTree, Spot, valid_is_in_order, times_are_in_range,
  valid_is_in_range,
}
import ./word { Word }

// Its numbers are stored as Ws, and its tree has n of them in a row.
pub type Plan<W: Word, n> {
  ledger: Ledger<W>,
  tree: SpareTree<W, n>,
  bids: Bids,

  // Whether any have come since the plan was last settled.
  has_new_jobs: Bool = false,

  // The jobs, in the order that they'll run.
  pub readonly open: ProofOnly<List<OpenJob>> = proof_only([]),
}

// Whether the ledger and the tree both hold the open jobs, and their mandatory work fits. Unless
// there are new jobs, so does all that's planned.
internal spec fn Plan.is_valid(self, now: Int) -> Bool {
  if @has_new_jobs {
    @is_sound(now) and @tree.size > 0 and @bids.have_no_barriers()
  } else {
    @is_settled(now)
  }
}

internal proof fn valid_is_on_time<W: Word, n>(plan: Plan<W, n>, now: Time) {
  require plan.is_valid(now)
  claim is_on_time(owed_work(plan.open), now)

  booked_is_on_time(plan.books(now), plan.open.size)
}

internal fn Plan.new() -> Plan<W, n> {
  claim result.is_valid(0) and result.open.is_empty()

  Plan { ledger: Ledger.new(), tree: SpareTree.new(), bids: Bids.new() }
}

internal fn Plan.open_jobs(self) -> Int { @tree.size }

internal simd fn Plan.room_by(self, now: Time, deadline: Time) -> Int {
  proved require @is_valid(now)
  claim result >= 0
  claim every cycles: Cycles {
    would_overload(@open, now, cycles, deadline) == (cycles > result)
  }

  spot = @tree.find(now, max(deadline, now))
  prove every cycles: Cycles {
    would_overload(@open, now, cycles, deadline) == (cycles > spot.room)
  } by {
    room_is_exact(@books(now), @tree.gap(spot), deadline, spot.room, cycles)
  }

  spot.room
}

internal simd fn Plan.look(self, now: ProofOnly<Time>, id: JobId) -> Progress? {
  proved require @is_valid(now)
  claim is_look(@open, id, result)

  proof ids_agree(self, now, id)
  slot = try @ledger.find(id)
  proof record_is_sound(@ledger, slot)
  place = @tree.place_of(slot, @ledger.leaf(slot))
  @ledger.progress(slot, @tree.deadline(place))
}

// Returns false, and changes nothing, if there's time for the job but its numbers can't be stored.
internal simd fn Plan.submit(edit self, now: Time, id: JobId, job: Job) -> Bool fails Refused {
  proved require @is_valid(now) and id >= 0 and not has_id(@open, id)
  claim @is_valid(now)
    and fails == would_overload(old @open, now, job.mandatory.cycles, job.deadline)
  claim if fails refusal { is_right_refusal(old @open, now, job, refusal) }
  claim if succeeds and result {
    has_added(old @open, OpenJob { id, job, spent: 0 }, @open)
  } else {
    identical(self, old self)
  }

  claim if succeeds and W.most == Int.max_value() { result }

  spot = @tree.find(now, max(job.deadline, now))
  room = spot.room
  spec gap = @tree.gap(spot)
  proof spot_has_room(self, now, max(job.deadline, now), spot)
  prove every cycles: Cycles {
    would_overload(@open, now, cycles, job.deadline) == (cycles > room)
  } by {
    room_is_exact(@books(now), gap, job.deadline, room, cycles)
  }

  if job.mandatory.cycles > room { fail Refused { needed: job.mandatory.cycles, room } }

  reach = Reach.of(job, room)
  if not @tree.can_hold(now, job.deadline) or not @ledger.can_hold(id, reach) { return false }

  proof owed_is_booked(@books(now), gap, job.deadline, @open.size)
  if not @has_new_jobs and @tree.size > 0 {
    // Only the first job can have run since the plan was settled.
    first = @tree.slot(@tree.first())
    @ledger.rerate(first)
    @tree.catch_up(@ledger.weakest_rank(first))
  }

  @has_new_jobs = true
  @admit(now, spot, id, job, 0, reach.stages)
  true
}

// Lists the open jobs, in the order that they'll run.
internal fn Plan.backlog(self, now: ProofOnly<Time>) -> List<Entry> {
  proved require @is_valid(now)
  claim opened(result) == @open and can_resume(@open, now)

  proof booked_can_resume(@books(now))
  var backlog = List<Entry>()
  backlog.reserve(@tree.size)
  for at, place in @tree.places() {
    invariant backlog.size == at and every j in 0..at { backlog[j].open() == @open[j] }

    slot = @tree.slot(place)
    job = @ledger.job(slot, @tree.deadline(place))
    backlog.push(Entry { id: @ledger.id(slot), job, spent: @ledger.spent(slot) })
  }

  backlog
}

// Adds the next job of a backlog to a plan that hasn't run yet. Returns false, and changes nothing,
// if its numbers can't be stored. `room` allows for the jobs that are still to be added, so that no
// time goes on weighing stages that those rule out.
internal simd fn Plan.resume(edit self, now: Time, entry: Entry, room: Int) -> Bool {
  proved require @is_valid(now) and can_follow(@open, now, entry.open(), room)
  claim @is_valid(now)
  claim if result { @open == old @open + [entry.open()] } else { identical(self, old self) }
  claim if W.most == Int.max_value() { result }

  job = entry.job
  most_cycles = entry.spent + room
  reach = Reach.of(job, most_cycles)
  if most_cycles > W.horizon { return false }
  if not @tree.can_hold(now, job.deadline) or not @ledger.can_hold(entry.id, reach) { return false }

  spot = @tree.find(now, job.deadline)
  proof {
    owed_before_is_booked(@books(now), @open.size)
    prove @tree.gap(spot) == @open.size
  }

  @has_new_jobs = true
  @admit(now, spot, entry.id, job, entry.spent, reach.stages)
  true
}

inline fn Plan.admit(
  edit self,
  now: Time,
  spot: Spot,
  id: JobId,
  job: Job,
  spent: Int,
  stages: Size,
) {
  spec gap = (old self).tree.gap(spot)

  proved require @is_sound(now) and @has_new_jobs and 1 <= stages <= job.stage_count()
  proved require @tree.is_spot(spot, now, job.deadline) and @tree.can_hold(now, job.deadline)
  proved require @books(now).has_room(gap, job.deadline, spot.room)
    and max(job.mandatory.cycles - spent, 0) <= spot.room
  proved require 0 <= spent <= min(now, W.horizon) and not has_id(@open, id)
  proved require spent == 0 or stages == job.stage_count() or spent < job.cycles_through(stages)
  proved require id >= 0 and @ledger.has_room_for(id, stages, job.value_through(stages - 1))
  proved require job.cycles_through(stages - 1) <= W.horizon
  proved require @bids.have_no_barriers()
  claim @is_valid(now) and @has_new_jobs
  claim @open == (old @open)[..gap] + [OpenJob { id, job, spent }] + (old @open)[gap..]

  // `settle` gives the same plan whichever refinements start in it, but is quickest if they're the
  // ones that will stay. Those are usually the ones that fit, or that beat something before them.
  spec before = self
  proof ids_agree(self, now, id)
  slot = @ledger.open(id, job, stages, @tree.headroom(), (cycles, rank) => {
    (cycles <= spot.unplanned) | (rank > spot.rival)
  })

  if spent > 0 { @ledger.restore(slot, spent) }
  proof {
    record_is_sound(@ledger, slot)
    totals_rise(job, 0, @ledger.records[slot].planned - 1)
    valid_is_in_range(@tree)
  }

  plant(edit @tree, edit @ledger, now, spot, demand_of(@ledger, slot, job.deadline))
  @open = proof_only(@open[..gap] + [OpenJob { id, job, spent }] + @open[gap..])
  proof {
    opening_agrees(before.books(now), @books(now), gap, slot, @ledger.records[slot])
    prove fits(@tree.bookings, :mandatory)
  }

  @bid_for_next_stage(proof_only(now), slot, job.deadline)
}

// Puts a job in the tree, and has each record say which leaf its job is in now.
inline fn plant<W: Word, n>(
  edit tree: SpareTree<W, n>,
  edit ledger: Ledger<W>,
  now: Time,
  spot: Spot,
  demand: Demand,
) {
  proved require tree.is_valid() and tree.is_spot(spot, now, demand.deadline)
  proved require tree.can_hold(now, demand.deadline) and ledger.is_open(demand.slot)
  proved require every j in 0..tree.size { ledger.records.has(tree.bookings[j].slot) }
  proved require tree.can_take(now, spot, demand)
  claim tree.has_inserted(old tree, now, spot, demand)
  claim ledger.is_valid() and identical(ledger.records, old ledger.records)

  ledger.set_leaf(demand.slot, spot.place.leaf)
  leaf = tree.insert(now, spot, demand) else return
  for lane in 0..n / 2 {
    ledger.set_leaf(tree.slot(Place { leaf, lane: u32(lane) }), leaf)
  }
}

inline fn demand_of<W: Word>(ledger: Ledger<W>, slot: Slot, deadline: Time) -> Demand {
  proved require ledger.is_open(slot)

  cycles = Both { mandatory: ledger.mandatory_left(slot), planned: ledger.planned_left(slot) }
  Demand { slot, deadline, cycles, rank: ledger.weakest_rank(slot) }
}

// Counts time from now, if that lets this deadline be stored with as much again to spare. The
// margin is so that no job is moved more than twice.
internal fn Plan.move_epoch_for(edit self, now: Time, deadline: Time) {
  proved require @is_valid(now)
  claim @is_valid(now) and identical(@open, old @open)

  if not @tree.can_hold(now, deadline) and deadline - now <= W.horizon / 2 {
    @tree = replanted(@tree, edit @ledger, now, proof_only(@books(now)))
  }
}

internal fn Plan.widened<W: Word, n, m>(self, now: Time) -> Plan<Int, m> {
  proved require @is_valid(now)
  claim result.is_valid(now) and identical(result.open, @open)

  var ledger = @ledger.widened()
  tree: SpareTree<Int, m> = replanted(@tree, edit ledger, now, proof_only(@books(now)))
  Plan { ledger, tree, bids: @bids, has_new_jobs: @has_new_jobs, open: @open }
}

// Makes a new tree of the same jobs, whose epoch is now.
simd fn replanted<V: Word, W: Word, m, n>(
  from: SpareTree<V, m>,
  edit ledger: Ledger<W>,
  now: Time,
  books: ProofOnly<Books>,
) -> SpareTree<W, n> {
  proved require from.is_valid() and ledger.is_valid() and books.agree() and books.now == now
  proved require identical(books.bookings, from.bookings)
    and identical(books.records, ledger.records)
  proved require (from.size == 0 or from.now == now) and V.horizon <= W.horizon
  claim result.is_valid()
    and result.bookings == from.bookings
    and (result.size == 0 or result.now == now)
  claim ledger.is_valid() and identical(ledger.records, old ledger.records)

  var tree = SpareTree<W, n>.new()
  proof valid_is_in_order(from)
  for at, place in from.places() {
    invariant tree.is_valid()
      and tree.bookings == from.bookings[..at]
      and (at == 0 or (tree.epoch == now and tree.now == now))

    proof {
      books_agree_on(books, at)
      record_is_sound(ledger, books.bookings[at].slot)
      times_are_in_range(from, at, at)
    }

    demand = demand_of(ledger, from.slot(place), from.deadline(place))
    spot = tree.find(now, demand.deadline)
    prove tree.gap(spot) == at by {
      prove tree.booking(tree.gap(spot)).deadline <= demand.deadline
    }

    plant(edit tree, edit ledger, now, spot, demand)
  }

  tree
}

internal fn Plan.reservations(self, now: ProofOnly<Time>) -> List<Slice> {
  proved require @is_valid(now)

  var reserved = List<Slice>(), next_start: Time = end_of_time
  proof if @tree.size > 0 { sound_plan_agrees_on(self, now, @tree.size - 1) }
  for at, place in reverse @tree.places() {
    invariant at == 0 or @books(now).begin(:mandatory, at) <= next_start

    proof books_agree_on(@books(now), at)
    proof ends_rise(@books(now), 0, at)
    slot = @tree.slot(place)
    if @ledger.mandatory_left(slot) == 0 { continue }
    end = min(@tree.deadline(place), next_start)
    next_start = end - @ledger.mandatory_left(slot)
    reserved.push(Slice { job: @ledger.id(slot), stage: 0, start: next_start, end })
  }

  reserved.reverse()
  reserved
}
