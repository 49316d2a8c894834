// The plan, which is all of the mandatory work and the best refinements that fit around it.
//
// This file has the calls that list its jobs or look at one. Its parts have those that change it.

part plan_admission, plan_choosing, plan_rebuilding, plan_running
part proofs/plan_books

import ./backlog { Entry, can_follow, can_resume, opened, owed_before, owed_step }
import ./bids { Bid, Bids }
import ./booking { Booking, Part, delayed, inserted, is_in_order }
import ./job {
  Answer, Cycles, Event, Job, JobId, Progress, Refused, Slice, Time, end_of_time, totals_rise,
  totals_start,
}
import ./ledger { Ledger, Reach, Record, Slot, next_stage_is_planned, record_is_sound }
import ./open_job {
  OpenJob, are_due_after, has_added, has_id, have_answered, have_run, have_stepped, is_look,
  is_overloaded_at, owed_by, is_on_time, is_right_refusal, owed_work, turn_start, worked_on,
  would_overload,
}
import ./rate { clearly_above, ranks_are_wrong, top_rank }
import ./spare_tree {
  Both, Demand, Overrun, Place, SpareTree, Spot, valid_is_in_order, times_are_in_range,
  valid_is_in_range,
}
import ./word { Word }

// Its numbers are stored as Ws, and its tree has n of them in a row.
pub type Plan<W: Word, n> {
  ledger: Ledger<W>,
  tree: SpareTree<W, n>,
  bids: Bids,

  // Whether any have come since the plan was last settled.
  has_new_jobs: Bool = false,

  // The jobs, in the order that they'll run.
  pub readonly open: ProofOnly<List<OpenJob>> = proof_only([]),
}

// Whether the ledger and the tree both hold the open jobs, and their mandatory work fits. Unless
// there are new jobs, so does all that's planned.
internal spec fn Plan.is_valid(self, now: Int) -> Bool {
  if @has_new_jobs {
    @is_sound(now) and @tree.size > 0 and @bids.have_no_barriers()
  } else {
    @is_settled(now)
  }
}

internal proof fn valid_is_on_time<W: Word, n>(plan: Plan<W, n>, now: Time) {
  require plan.is_valid(now)
  claim is_on_time(owed_work(plan.open), now)

  booked_is_on_time(plan.books(now), plan.open.size)
}

internal fn Plan.new() -> Plan<W, n> {
  claim result.is_valid(0) and result.open.is_empty()

  Plan { ledger: Ledger.new(), tree: SpareTree.new(), bids: Bids.new() }
}

internal fn Plan.open_jobs(self) -> Int { @tree.size }

internal simd fn Plan.look(self, now: ProofOnly<Time>, id: JobId) -> Progress? {
  proved require @is_valid(now)
  claim is_look(@open, id, result)

  proof ids_agree(self, now, id)
  slot = try @ledger.find(id)
  proof record_is_sound(@ledger, slot)
  place = @tree.place_of(slot, @ledger.leaf(slot))
  @ledger.progress(slot, @tree.deadline(place))
}

// Lists the open jobs, in the order that they'll run.
internal fn Plan.backlog(self, now: ProofOnly<Time>) -> List<Entry> {
  proved require @is_valid(now)
  claim opened(result) == @open and can_resume(@open, now)

  proof booked_can_resume(@books(now))
  var backlog = List<Entry>()
  backlog.reserve(@tree.size)
  for at, place in @tree.places() {
    invariant backlog.size == at and every j in 0..at { backlog[j].open() == @open[j] }

    slot = @tree.slot(place)
    job = @ledger.job(slot, @tree.deadline(place))
    backlog.push(Entry { id: @ledger.id(slot), job, spent: @ledger.spent(slot) })
  }

  backlog
}

internal fn Plan.reservations(self, now: ProofOnly<Time>) -> List<Slice> {
  proved require @is_valid(now)

  var reserved = List<Slice>(), next_start: Time = end_of_time
  proof if @tree.size > 0 { sound_plan_agrees_on(self, now, @tree.size - 1) }
  for at, place in reverse @tree.places() {
    invariant at == 0 or @books(now).begin(:mandatory, at) <= next_start

    proof books_agree_on(@books(now), at)
    proof ends_rise(@books(now), 0, at)
    slot = @tree.slot(place)
    if @ledger.mandatory_left(slot) == 0 { continue }
    end = min(@tree.deadline(place), next_start)
    next_start = end - @ledger.mandatory_left(slot)
    reserved.push(Slice { job: @ledger.id(slot), stage: 0, start: next_start, end })
  }

  reserved.reverse()
  reserved
}
