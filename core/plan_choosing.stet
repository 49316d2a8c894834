// Choosing which refinements are in the plan.

part of plan

// Makes the plan what it would be if its refinements and the new ones were taken in order of rate,
// highest first, and each was kept if it fitted. Only those in doubt are visited.
//
// The best bid is always decided next, and can only push out weaker refinements, which then bid in
// their turn. So each decision is final, and no refinement is pushed out twice.
simd fn Plan.settle(edit self, now: ProofOnly<Time>) {
  proved require @is_valid(now) and @has_new_jobs
  claim @is_settled(now) and identical(@open, old @open)

  @has_new_jobs = false
  while @tree.first_overrun() is some(overrun) {
    // Only the plan changes, and never the open jobs.
    invariant @is_sound(now) and identical(@open, old @open) and not @has_new_jobs

    weakest = @weakest_through(now, overrun, top_rank) else ranks_are_wrong()
    loser = @last_planned(now, weakest, overrun)
    @push_out(now, weakest, loser)
    @bids.add_loser(loser)
  }

  @bids.sift_losers(@ledger)
  while @bids.take_best(@ledger) is some(bid) {
    // From here on, all that's planned can finish in time.
    invariant fits(@tree.bookings, :planned)
    invariant @has_barriers()

    if bid.barrier is some(job) and @tree.spare_at(job) < bid.cycles { continue }

    // A job that was pushed out of several stages has a bid for each, and an earlier one may have
    // lost.
    if @ledger.planned(bid.slot) == bid.stage { @decide(now, bid) }
  }
}

// Pushes out weaker refinements until the bid fits, or only stronger ones are in its way.
simd fn Plan.decide(edit self, now: ProofOnly<Time>, bid: Bid) {
  proved require @is_sound(now) and fits(@tree.bookings, :planned) and @is_next(bid)
  proved require @has_barriers()
  claim @is_sound(now) and fits(@tree.bookings, :planned) and @has_barriers()
  claim identical(@open, old @open) and @has_new_jobs == old @has_new_jobs

  proof record_is_sound(@ledger, bid.slot)
  proof bid_is_short(@ledger, bid)
  place = @tree.place_of(bid.slot, @ledger.leaf(bid.slot))
  while @tree.first_overrun_with(place, bid.cycles) is some(overrun) {
    invariant @is_sound(now) and fits(@tree.bookings, :planned)
    invariant @is_next(bid) and @holds(place, bid.slot) and @has_barriers()

    // A refinement whose rank is only close to the bid's may still be the weaker.
    weakest = @weakest_through(now, overrun, clearly_above(bid.rank)) else return
    rival = @last_planned(now, weakest, overrun)

    // It can't run without its own job's earlier stages.
    if rival.slot == bid.slot or not bid.beats(rival, @ledger) { return }

    @push_out(now, weakest, rival)
    @bids.place(@ledger, rival)
    @bids.recall_weaker(@ledger, bid)
  }

  @plan_one_more(now, place, bid.slot)

  // If this stage had been pushed out, any after it would have bids already.
  if bid.barrier is none { @bid_for_next_stage(now, bid.slot, bid.deadline) }
}

inline fn Plan.weakest_through(
  edit self,
  now: ProofOnly<Time>,
  overrun: Overrun,
  limit: Int,
) -> Place? {
  proved require @is_sound(now) and @tree.has_job(overrun.place) and limit <= top_rank + 1
  claim identical(self, Plan { ..old self, tree: @tree }) and @tree.keeps_places_of(old @tree)
  claim @tree.keeps_jobs_of(old @tree)
  claim if result is some(place) { @tree.has_job(place) }

  @tree.weakest_through(overrun.place, limit, @ledger)
}

// The bid that a job's last planned refinement would make, if it were pushed out for `overrun`.
inline fn Plan.last_planned(self, now: ProofOnly<Time>, place: Place, overrun: Overrun) -> Bid {
  proved require @is_sound(now) and @tree.has_job(place) and @tree.has_overrun(overrun)
  claim @holds(place, result.slot) and @is_last(result) and result.barrier == overrun.place

  slot = @tree.slot(place)
  @ledger.prefetch(slot)
  bid = @bid_for(slot, @ledger.weakest_stage(slot), @tree.deadline(place))
  Bid { ..bid, barrier: overrun.place, spare: overrun.spare + bid.cycles }
}

inline fn Plan.push_out(edit self, now: ProofOnly<Time>, place: Place, bid: Bid) {
  proved require @is_sound(now) and @holds(place, bid.slot) and @is_last(bid)
  claim @is_sound(now) and @has_replanned(old self, bid.slot, bid.stage) and bid.cycles >= 0
  claim @tree.bookings
    == delayed(old @tree.bookings, (old self).tree.position(place), 0, -bid.cycles)

  spec before = self
  proof totals_rise(@ledger.records[bid.slot].job, bid.stage - 1, bid.stage)
  proof totals_rise(@ledger.records[bid.slot].job, 0, bid.stage - 1)
  proof sound_plan_agrees_on(self, now, @tree.position(place))
  @ledger.set_planned(bid.slot, bid.stage)
  @tree.drop_work(place, bid.cycles, @ledger.rank(bid.slot, bid.stage - 1))
  proof replanning_keeps_sound(before, self, now, place, bid.slot, bid.stage, -bid.cycles)

  // The leaf's weakest job is likely to be wanted soon, and a large plan doesn't fit in the cache.
  if @tree.is_large() { @ledger.prefetch(@tree.weakest_near(place)) }
}

simd fn Plan.plan_one_more(edit self, now: ProofOnly<Time>, place: Place, slot: Slot) {
  spec was = old @ledger.records[slot]
  spec cycles = was.cycles_left(was.planned)

  proved require @is_sound(now) and @holds(place, slot) and was.planned < was.stage_count
  proved require @tree.can_all_spare(:planned, @tree.position(place), @tree.size, cycles)
  claim @is_sound(now) and @has_replanned(old self, slot, was.planned + 1)
  claim @tree.bookings == delayed(old @tree.bookings, (old self).tree.position(place), 0, cycles)

  spec before = self
  stage = @ledger.planned(slot)
  @ledger.set_planned(slot, stage + 1)
  @tree.add_work(place, @ledger.cycles_left(slot, stage), @ledger.rank(slot, stage))
  proof replanning_keeps_sound(before, self, now, place, slot, stage + 1, cycles)
}

inline fn Plan.bid_for_next_stage(edit self, now: ProofOnly<Time>, slot: Slot, deadline: Time) {
  proved require @is_sound(now) and @ledger.records.has(slot)
  claim @is_sound(now) and identical(self, Plan { ..old self, bids: @bids })
  claim every j in 0..@bids.all.size {
    @bids.all[j].barrier == if j < old @bids.all.size { (old @bids.all)[j].barrier } else { none }
  }

  proof record_is_sound(@ledger, slot)
  stage = @ledger.planned(slot)
  if stage < @ledger.stage_count(slot) { @bids.place(@ledger, @bid_for(slot, stage, deadline)) }
}

inline fn Plan.bid_for(self, slot: Slot, stage: Int, deadline: Time) -> Bid {
  proved require @ledger.is_open(slot) and 1 <= stage < @ledger.records[slot].stage_count

  Bid {
    rank: @ledger.rank(slot, stage),
    deadline,
    slot,
    stage,
    cycles: @ledger.cycles_left(slot, stage),
  }
}
