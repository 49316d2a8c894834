// Adding a job, changing its work and removing it.

part of spare_tree

// Whether the tree is valid, and every job is where it was in `before`.
internal spec fn SpareTree.keeps_places_of(self, before: SpareTree<W, n>) -> Bool {
  @is_valid()
    and @epoch == before.epoch
    and @height == before.height
    and identical(@spans, before.spans)
}

internal spec fn SpareTree.keeps_jobs_of(self, before: SpareTree<W, n>) -> Bool {
  @epoch == before.epoch and identical(@bookings, before.bookings)
}

// The booking of a new job, which begins where the one before it ends.
internal spec fn SpareTree.booking_for(self, now: Int, spot: Spot, demand: Demand) -> Booking {
  Booking {
    slot: demand.slot,
    deadline: demand.deadline,
    mandatory_end: @begin(:mandatory, @gap(spot), now) + demand.cycles.mandatory,
    planned_end: @begin(:planned, @gap(spot), now) + demand.cycles.planned,
  }
}

internal spec fn SpareTree.has_inserted(
  self,
  before: SpareTree<W, n>,
  now: Int,
  spot: Spot,
  demand: Demand,
) -> Bool {
  (gap, new, cycles) = (before.gap(spot), before.booking_for(now, spot, demand), demand.cycles)
  @is_valid()
    and @epoch == (if before.size == 0 { now } else { before.epoch })
    and 0 <= gap <= before.bookings.size
    and identical(@bookings, inserted(before.bookings, gap, new, cycles.mandatory, cycles.planned))
}

// If the job's leaf fills up, half of its jobs move to a new leaf, which this returns.
internal inline fn SpareTree.insert(edit self, now: Time, spot: Spot, demand: Demand) -> u32? {
  proved require @is_valid() and @is_spot(spot, now, demand.deadline)
  proved require @can_hold(now, demand.deadline)
  claim @has_inserted(old self, now, spot, demand)
  claim if result is some(leaf) {
    every lane in 0..n / 2 { @has_job(Place { leaf, lane: u32(lane) }) }
  }

  spec (gap, new) = (@gap(spot), @booking_for(now, spot, demand))
  proof read_lane(self, spot.place.leaf, 0)
  proof read_parent(self, spot.place.leaf)
  proof read_lane(self, @root, 0)
  if @size == 0 { @restart(now) }
  @length += demand.cycles.planned

  spec started = self
  proof look_inside(self)
  (leaf, deadline) = (spot.place.leaf, demand.deadline - @epoch)
  @book(spot, demand, proof_only(new))
  proof {
    booking_keeps_layout(started, self, spot, new, demand.cycles)
    booking_starts_walk(started, self, spot, new, demand.cycles, :mandatory)
    booking_starts_walk(started, self, spot, new, demand.cycles, :planned)
  }

  own = twice(deadline + W.bias).minus(spot.before).minus(demand.cycles)
  @delay_from(spot.place, own, demand, proof_only(gap))
  if @nodes[leaf].header.size == n { return @split_upward(leaf) }

  proof roomy_is_valid(self, leaf)
  none
}

// Has an empty tree count time from now.
inline fn SpareTree.restart(edit self, now: Time) {
  proved require @is_valid() and @size == 0
  claim @is_valid() and @size == 0 and @epoch == now and identical(@spans, old @spans)
  claim identical(@bookings, old @bookings) and @root == old @root
  claim @origin(:mandatory, @root) == W.bias and @origin(:planned, @root) == W.bias

  spec before = self
  proof read_lane(self, @root, 0)
  (@epoch, @start, @length) = (now, twice(W.bias), 0)
  @origins = proof_only(@origins.with_item_at(@root, Origin { mandatory: W.bias, planned: W.bias }))
  proof restart_keeps_valid(before, self)
}

// Gives a new job its lane.
inline fn SpareTree.book(edit self, spot: Spot, demand: Demand, new: ProofOnly<Booking>) {
  proved require @can_book(spot, new)
    and new.slot == demand.slot
    and new.deadline == demand.deadline
  claim @has_booked(old self, spot, new, demand.cycles)

  spec (gap, cycles) = (@gap(spot), demand.cycles)
  proof look_at(self, spot.place.leaf)
  proof look_at_space(self, no_node, spot.place.leaf)
  @origins = proof_only(@origins_after(max(gap - 1, 0), cycles.mandatory, cycles.planned))
  @spans = proof_only(@spans_with(gap))
  @bookings = proof_only(inserted(@bookings, gap, new, cycles.mandatory, cycles.planned))
  @size += 1

  (lane, deadline) = (spot.place.lane, demand.deadline - @epoch)
  edit home = @nodes[spot.place.leaf]
  home.make_gap(lane)
  home.deadlines[lane] = W.from(deadline)
  home.ranks[lane] = W.from(demand.rank)
  home.children[lane] = W.from(demand.slot)
}

// Gives a new job its latest starts, and makes the jobs after it wait for its work.
inline fn SpareTree.delay_from(
  edit self,
  place: Place,
  latest_start: Both,
  demand: Demand,
  position: ProofOnly<Int>,
) {
  spec mandatory = Lag { position, cycles: demand.cycles.mandatory, level: 0 }
  spec planned = Lag { position, cycles: demand.cycles.planned, level: 0 }

  proved require @has_layout(place.leaf)
  proved require @is_due(:mandatory, mandatory, place.leaf, place.lane, latest_start.mandatory)
  proved require @is_due(:planned, planned, place.leaf, place.lane, latest_start.planned)
  claim @has_layout(place.leaf) and @has_starts(:mandatory) and @has_starts(:planned)
  claim @has_jobs_of(old self)

  // Each lane is written after its row has been read, since a vector can't be read just after part
  // of it was written.
  var index = place.leaf, lane: Int = place.lane, own = latest_start
  proof look_at(self, index)
  for level in 0..@height {
    invariant @has_layout(place.leaf) and @has_jobs_of(old self)
    invariant @is_due(:mandatory, mandatory.at(level), index, lane, own.mandatory)
    invariant @is_due(:planned, planned.at(level), index, lane, own.planned)

    spec before = self
    edit node = @nodes[index]
    change = node.retime(lane, demand.cycles, own)
    (parent_index, parent_lane) = (node.header.parent, node.header.lane)
    edit parent = @nodes[parent_index]
    own = parent.latest_start(parent_lane).plus(change)
    parent.ranks[parent_lane] = min(parent.ranks[parent_lane], W.from(demand.rank))
    proof {
      layout_stays(before, self, place.leaf)
      step_up(before, self, :mandatory, mandatory.at(level), index, lane)
      step_up(before, self, :planned, planned.at(level), index, lane)
    }

    (index, lane) = (parent_index, parent_lane)
  }

  spec before = self
  proof look_up_from(self, index)
  @nodes[index].delay(lane, demand.cycles)
  @nodes[index].set_latest_start(lane, own)
  proof {
    layout_stays(before, self, place.leaf)
    step_up(before, self, :mandatory, mandatory.at(@height), index, lane)
    step_up(before, self, :planned, planned.at(@height), index, lane)
  }
}

// Gives a job more planned cycles. `rank` is that of its weakest refinement from now on.
internal inline fn SpareTree.add_work(edit self, place: Place, cycles: Int, rank: Int) {
  proved require @is_valid() and @has_job(place)
  claim @keeps_places_of(old self)
  claim identical(@bookings, delayed(old @bookings, (old self).position(place), 0, cycles))

  @change_work(place, cycles, rank, is_drop: false)
}

internal inline fn SpareTree.drop_work(edit self, place: Place, cycles: Int, rank: Int) {
  proved require @is_valid() and @has_job(place)
  claim @keeps_places_of(old self)
  claim identical(@bookings, delayed(old @bookings, (old self).position(place), 0, -cycles))

  @change_work(place, cycles, rank, is_drop: true)
}

inline fn SpareTree.change_work(edit self, place: Place, cycles: Int, rank: Int, is_drop: Bool) {
  spec lag = Lag {
    position: (old self).position(place),
    cycles: if is_drop { -cycles } else { cycles },
    level: 0,
  }

  proved require @is_valid() and @has_job(place)
  claim @keeps_places_of(old self)
  claim identical(@bookings, delayed(old @bookings, lag.position, 0, lag.cycles))

  spec first = self
  var index = place.leaf, lane: Int = place.lane, own_rank = rank
  var change = if is_drop { cycles } else { -cycles }
  @length -= change
  @origins = proof_only(@origins_after(lag.position, 0, lag.cycles))
  @bookings = proof_only(delayed(@bookings, lag.position, 0, lag.cycles))
  proof {
    unfold first.is_valid()
    look_at(first, index)
    layout_stays(first, self, no_node)
    starts_stay(first, self, :mandatory, 0)
    walk_starts(first, self, :planned, place, lag.cycles)
  }

  spec booked = self
  for level in 0..@height {
    invariant @has_layout(no_node) and @has_jobs_of(booked) and @has_starts(:mandatory)
    invariant @is_due(:planned, lag.at(level), index, lane, @latest(:planned, index, lane) + change)

    spec before = self
    edit node = @nodes[index]
    own = node.planned[lane].int() + change
    node.shift_planned(lane, cycles, is_drop)
    lowest = min(least(node.planned), own)
    lowest_rank = min(rows.least_except(node.ranks, lane), own_rank)
    node.planned[lane] = W.from(own)
    node.ranks[lane] = W.from(own_rank)
    change = lowest - replace(edit node.header.latest_start.planned, lowest)
    node.header.weakest = none
    proof {
      layout_stays(before, self, no_node)
      starts_stay(before, self, :mandatory, 0)
      step_up(before, self, :planned, lag.at(level), index, lane)
    }

    (index, lane, own_rank) = (@nodes[index].header.parent, @nodes[index].header.lane, lowest_rank)
  }

  spec before = self
  proof look_up_from(self, index)
  edit root = @nodes[index]
  own = root.planned[lane].int() + change
  root.shift_planned(lane, cycles, is_drop)
  root.planned[lane] = W.from(own)
  root.ranks[lane] = W.from(own_rank)
  proof {
    layout_stays(before, self, no_node)
    starts_stay(before, self, :mandatory, 0)
    step_up(before, self, :planned, lag.at(@height), index, lane)
    unfold @is_valid()
  }
}

// Notes that the first job has spent these cycles on refinements, while the mandatory work waited.
internal fn SpareTree.delay_mandatory(edit self, cycles: Int) {
  proved require @is_valid()
  claim @keeps_places_of(old self) and identical(@bookings, delayed(old @bookings, 0, cycles, 0))

  spec before = self
  @start.mandatory += cycles
  @origins = proof_only(@origins_after(-1, cycles, 0))
  @bookings = proof_only(delayed(@bookings, 0, cycles, 0))
  proof {
    unfold before.is_valid()
    look_at(before, @root)
    layout_stays(before, self, no_node)
    starts_stay(before, self, :mandatory, cycles)
    starts_stay(before, self, :planned, 0)
    unfold @is_valid()
  }
}

// Removes the first job, which has finished its planned work. The nodes above it aren't told until
// `catch_up`.
internal inline fn SpareTree.remove_first(edit self) {
  proved require @is_valid() and @size > 0
  claim @is_valid() and @epoch == old @epoch and identical(@bookings, (old @bookings)[1..])

  spec before = self
  proof read_lane(self, @first_leaf, 0)
  @nodes[@first_leaf].remove_earliest()
  @size -= 1
  @bookings = proof_only(@bookings[1..])
  @spans = proof_only(@spans.map(span => span.closing_up()))
  proof removal_keeps_tidy(before, self)
  if (@nodes[@first_leaf].header.size == 0) & (@height > 0) {
    @remove_first_leaf()
    proof tidy_is_valid(self, no_node)
  } else {
    proof tidy_is_valid(self, @first_leaf)
  }
}

// Brings the nodes above the first job up to date, which has to be done between running jobs and
// inserting one. `rank` is that of the first job's weakest refinement, which running can change.
internal inline fn SpareTree.catch_up(edit self, rank: Int) {
  spec lag = Lag { position: 0, cycles: 0, level: 0 }

  proved require @is_valid() and @size > 0
  claim @keeps_places_of(old self) and @keeps_jobs_of(old self)
  claim identical(@origins, old @origins)

  first = @first()
  proof {
    unfold @is_valid()
    look_at(self, first.leaf)
    walk_starts(self, self, :mandatory, first, 0)
    walk_starts(self, self, :planned, first, 0)
  }

  var index = first.leaf, lane: Int = first.lane, own_rank = rank, change = twice(0)
  for level in 0..@height {
    invariant @has_layout(no_node) and @has_jobs_of(old self)
    invariant @is_due(
      :mandatory,
      lag.at(level),
      index,
      lane,
      @latest(:mandatory, index, lane) + change.mandatory,
    )
    invariant @is_due(
      :planned,
      lag.at(level),
      index,
      lane,
      @latest(:planned, index, lane) + change.planned,
    )

    spec before = self
    edit node = @nodes[index]
    change = node.refresh(lane, change, own_rank)
    own_rank = least(node.ranks)
    proof {
      layout_stays(before, self, no_node)
      step_up(before, self, :mandatory, lag.at(level), index, lane)
      step_up(before, self, :planned, lag.at(level), index, lane)
    }

    (index, lane) = (@nodes[index].header.parent, @nodes[index].header.lane)
  }

  spec before = self
  proof look_up_from(self, index)
  edit root = @nodes[index]
  root.set_latest_start(lane, root.latest_start(lane).plus(change))
  root.ranks[lane] = W.from(own_rank)
  proof {
    layout_stays(before, self, no_node)
    step_up(before, self, :mandatory, lag.at(@height), index, lane)
    step_up(before, self, :planned, lag.at(@height), index, lane)
    unfold @is_valid()
  }
}
