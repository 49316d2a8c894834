// Adding a job to the plan, whether it's new or comes from a backlog.

part of plan

// What became of a job that there's time for. If its numbers are too large for the plan's words,
// nothing has changed, and it can be added once the plan is rebuilt.
pub type Storage = stored | too_large_for_words

internal simd fn Plan.room_by(self, now: Time, deadline: Time) -> Int {
  proved require @is_valid(now)
  claim result >= 0
  claim every cycles: Cycles {
    would_overload(@open, now, cycles, deadline) == (cycles > result)
  }

  spot = @tree.find(now, max(deadline, now))
  prove every cycles: Cycles {
    would_overload(@open, now, cycles, deadline) == (cycles > spot.room)
  } by {
    room_is_exact(@books(now), @tree.gap(spot), deadline, spot.room, cycles)
  }

  spot.room
}

// Adds a new job, or refuses it if the mandatory work wouldn't all fit.
internal simd fn Plan.submit(edit self, now: Time, id: JobId, job: Job) -> Storage fails Refused {
  proved require @is_valid(now) and id >= 0 and not has_id(@open, id)
  claim @is_valid(now)
    and fails == would_overload(old @open, now, job.mandatory.cycles, job.deadline)
  claim if fails refusal { is_right_refusal(old @open, now, job, refusal) }
  claim if succeeds and result is :stored {
    has_added(old @open, OpenJob { id, job, spent: 0 }, @open)
  } else {
    identical(self, old self)
  }

  claim if succeeds and W.most == Int.max_value() { result is :stored }

  spot = @tree.find(now, max(job.deadline, now))
  room = spot.room
  spec gap = @tree.gap(spot)
  proof spot_has_room(self, now, max(job.deadline, now), spot)
  prove every cycles: Cycles {
    would_overload(@open, now, cycles, job.deadline) == (cycles > room)
  } by {
    room_is_exact(@books(now), gap, job.deadline, room, cycles)
  }

  if job.mandatory.cycles > room { fail Refused { needed: job.mandatory.cycles, room } }

  reach = Reach.of(job, room)
  if not @tree.can_hold(now, job.deadline) or not @ledger.can_hold(id, reach) {
    return :too_large_for_words
  }

  proof owed_is_booked(@books(now), gap, job.deadline, @open.size)
  @catch_up_on_first_job(proof_only(now))
  @has_new_jobs = true
  @admit(now, spot, id, job, 0, reach.stages)
  :stored
}

// Running leaves the first job's ratings and the tree's nodes above it out of date, since only a
// new job needs them. No other open job can have run since the plan was settled, and if a new one
// has come since then, this has been done already.
inline fn Plan.catch_up_on_first_job(edit self, now: ProofOnly<Time>) {
  proved require @is_valid(now)

  if @has_new_jobs or @tree.size == 0 { return }

  first = @tree.slot(@tree.first())
  @ledger.rerate(first)
  @tree.catch_up(@ledger.weakest_rank(first))
}

// Adds the next job of a backlog to a plan that hasn't run yet. `room` allows for the jobs that are
// still to be added, so that no time goes on weighing stages that those rule out.
internal simd fn Plan.resume(edit self, now: Time, entry: Entry, room: Int) -> Storage {
  proved require @is_valid(now) and can_follow(@open, now, entry.open(), room)
  claim @is_valid(now)
  claim if result is :stored {
    @open == old @open + [entry.open()]
  } else {
    identical(self, old self)
  }

  claim if W.most == Int.max_value() { result is :stored }

  job = entry.job
  most_cycles = entry.spent + room
  reach = Reach.of(job, most_cycles)
  if most_cycles > W.horizon { return :too_large_for_words }
  if not @tree.can_hold(now, job.deadline) or not @ledger.can_hold(entry.id, reach) {
    return :too_large_for_words
  }

  spot = @tree.find(now, job.deadline)
  proof {
    owed_before_is_booked(@books(now), @open.size)
    prove @tree.gap(spot) == @open.size
  }

  @has_new_jobs = true
  @admit(now, spot, entry.id, job, entry.spent, reach.stages)
  :stored
}

inline fn Plan.admit(
  edit self,
  now: Time,
  spot: Spot,
  id: JobId,
  job: Job,
  spent: Int,
  stages: Size,
) {
  spec gap = (old self).tree.gap(spot)

  proved require @is_sound(now) and @has_new_jobs and 1 <= stages <= job.stage_count()
  proved require @tree.is_spot(spot, now, job.deadline) and @tree.can_hold(now, job.deadline)
  proved require @books(now).has_room(gap, job.deadline, spot.room)
    and max(job.mandatory.cycles - spent, 0) <= spot.room
  proved require 0 <= spent <= min(now, W.horizon) and not has_id(@open, id)
  proved require spent == 0 or stages == job.stage_count() or spent < job.cycles_through(stages)
  proved require id >= 0 and @ledger.has_room_for(id, stages, job.value_through(stages - 1))
  proved require job.cycles_through(stages - 1) <= W.horizon
  proved require @bids.have_no_barriers()
  claim @is_valid(now) and @has_new_jobs
  claim @open == (old @open)[..gap] + [OpenJob { id, job, spent }] + (old @open)[gap..]

  // `settle` gives the same plan whichever refinements start in it, but is quickest if they're the
  // ones that will stay. Those are usually the ones that fit, or that beat something before them.
  spec before = self
  proof ids_agree(self, now, id)
  slot = @ledger.open(id, job, stages, @tree.headroom(), (cycles, rank) => {
    (cycles <= spot.unplanned) | (rank > spot.rival)
  })

  if spent > 0 { @ledger.restore(slot, spent) }
  proof {
    record_is_sound(@ledger, slot)
    totals_rise(job, 0, @ledger.records[slot].planned - 1)
    valid_is_in_range(@tree)
  }

  plant(edit @tree, edit @ledger, now, spot, demand_of(@ledger, slot, job.deadline))
  @open = proof_only(@open[..gap] + [OpenJob { id, job, spent }] + @open[gap..])
  proof {
    opening_agrees(before.books(now), @books(now), gap, slot, @ledger.records[slot])
    prove fits(@tree.bookings, :mandatory)
  }

  @bid_for_next_stage(proof_only(now), slot, job.deadline)
}

// Puts a job in the tree, and has each record say which leaf its job is in now.
inline fn plant<W: Word, n>(
  edit tree: SpareTree<W, n>,
  edit ledger: Ledger<W>,
  now: Time,
  spot: Spot,
  demand: Demand,
) {
  proved require tree.is_valid() and tree.is_spot(spot, now, demand.deadline)
  proved require tree.can_hold(now, demand.deadline) and ledger.is_open(demand.slot)
  proved require every j in 0..tree.size { ledger.records.has(tree.bookings[j].slot) }
  proved require tree.can_take(now, spot, demand)
  claim tree.has_inserted(old tree, now, spot, demand)
  claim ledger.is_valid() and identical(ledger.records, old ledger.records)

  ledger.set_leaf(demand.slot, spot.place.leaf)
  leaf = tree.insert(now, spot, demand) else return
  for lane in 0..n / 2 {
    ledger.set_leaf(tree.slot(Place { leaf, lane: u32(lane) }), leaf)
  }
}

inline fn demand_of<W: Word>(ledger: Ledger<W>, slot: Slot, deadline: Time) -> Demand {
  proved require ledger.is_open(slot)

  cycles = Both { mandatory: ledger.mandatory_left(slot), planned: ledger.planned_left(slot) }
  Demand { slot, deadline, cycles, rank: ledger.weakest_rank(slot) }
}
