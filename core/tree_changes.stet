// Adding a job, changing its work and removing it.

part of spare_tree

// Whether the tree is valid, and every job is where it was in `before`.
internal spec fn SpareTree.keeps_places_of(self, before: SpareTree<W, n>) -> Bool {
  @is_valid()
    and @epoch == before.epoch
    and @height == before.height
    and identical(@spans, before.spans)
}

internal spec fn SpareTree.keeps_jobs_of(self, before: SpareTree<W, n>) -> Bool {
  @epoch == before.epoch and @now == before.now and identical(@bookings, before.bookings)
}

// The booking of a new job, which begins where the one before it ends.
internal spec fn SpareTree.booking_for(self, now: Int, spot: Spot, demand: Demand) -> Booking {
  Booking {
    slot: demand.slot,
    deadline: demand.deadline,
    mandatory_end: @begin(:mandatory, @gap(spot), now) + demand.cycles.mandatory,
    planned_end: @begin(:planned, @gap(spot), now) + demand.cycles.planned,
  }
}

internal spec fn SpareTree.has_inserted(
  self,
  before: SpareTree<W, n>,
  now: Int,
  spot: Spot,
  demand: Demand,
) -> Bool {
  (gap, new, cycles) = (before.gap(spot), before.booking_for(now, spot, demand), demand.cycles)
  @is_valid()
    and @epoch == (if before.size == 0 { now } else { before.epoch })
    and @now == now
    and 0 <= gap <= before.bookings.size
    and identical(@bookings, inserted(before.bookings, gap, new, cycles.mandatory, cycles.planned))
}

// If the job's leaf fills up, half of its jobs move to a new leaf, which this returns.
internal inline fn SpareTree.insert(edit self, now: Time, spot: Spot, demand: Demand) -> u32? {
  proved require @is_valid() and @is_spot(spot, now, demand.deadline)
  proved require @can_hold(now, demand.deadline) and @can_take(now, spot, demand)
  claim @has_inserted(old self, now, spot, demand)
  claim if result is some(leaf) {
    every lane in 0..n / 2 { @has_job(Place { leaf, lane: u32(lane) }) }
  }

  spec (gap, new) = (@gap(spot), @booking_for(now, spot, demand))
  proof parent_lane_is_right(self, spot.place.leaf)
  if @size == 0 { @restart(now) }

  spec started = self
  proof {
    valid_headers_fit(self)
    times_are_in_range(self, @size - 1, 0)
  }

  (leaf, deadline) = (spot.place.leaf, demand.deadline - @epoch)
  @book(spot, demand, proof_only(new))
  proof {
    booking_keeps_layout(started, self, spot, new, demand.cycles)
    booking_keeps_timely(started, self, spot, demand)
    prove @headers_fit(0)
    booking_starts_walk(started, self, spot, new, demand.cycles, :mandatory)
    booking_starts_walk(started, self, spot, new, demand.cycles, :planned)
  }

  own = twice(deadline + W.bias).minus(spot.before).minus(demand.cycles)
  @delay_from(spot.place, own, demand, proof_only(gap))
  if @nodes[leaf].header.size == n { return @split_upward(leaf) }

  proof roomy_is_valid(self, leaf)
  none
}

// Has an empty tree count time from now.
inline fn SpareTree.restart(edit self, now: Time) {
  proved require @is_valid() and @size == 0
  claim @is_valid() and @size == 0 and @epoch == now and identical(@spans, old @spans)
  claim identical(@bookings, old @bookings) and @root == old @root and @now == now and @length == 0
  claim @origin(:mandatory, @root) == W.bias and @origin(:planned, @root) == W.bias

  spec before = self
  (@epoch, @start, @length) = (now, twice(W.bias), 0)
  @origins = proof_only(@origins.with_item_at(@root, Origin { mandatory: W.bias, planned: W.bias }))
  @now = proof_only(now)
  proof restart_keeps_valid(before, self)
}

// Gives a new job its lane.
inline fn SpareTree.book(edit self, spot: Spot, demand: Demand, new: ProofOnly<Booking>) {
  proved require @can_book(spot, new)
    and new.slot == demand.slot
    and new.deadline == demand.deadline
  proved require @epoch <= demand.deadline and 0 <= demand.slot <= W.most
  proved require 0 <= @length + demand.cycles.planned <= 2 * W.horizon
  claim @has_booked(old self, spot, new, demand.cycles)

  spec (gap, cycles) = (@gap(spot), demand.cycles)
  @origins = proof_only(@origins_after(max(gap - 1, 0), cycles.mandatory, cycles.planned))
  @spans = proof_only(@spans_with(gap))
  @bookings = proof_only(inserted(@bookings, gap, new, cycles.mandatory, cycles.planned))
  @size += 1
  @length += demand.cycles.planned

  (lane, deadline) = (spot.place.lane, demand.deadline - @epoch)
  edit home = @nodes[spot.place.leaf]
  home.make_gap(lane)
  home.deadlines[lane] = W.from(deadline)
  home.ranks[lane] = W.from(demand.rank)
  home.children[lane] = W.from(demand.slot)
}

// Gives a new job its latest starts, and makes the jobs after it wait for its work.
inline fn SpareTree.delay_from(
  edit self,
  place: Place,
  latest_start: Both,
  demand: Demand,
  position: ProofOnly<Int>,
) {
  spec mandatory = Lag { position, cycles: demand.cycles.mandatory, level: 0 }
  spec planned = Lag { position, cycles: demand.cycles.planned, level: 0 }

  proved require @has_layout(place.leaf) and @is_timely() and @headers_fit(0)
  proved require @is_due(:mandatory, mandatory, place.leaf, place.lane, latest_start.mandatory)
  proved require @is_due(:planned, planned, place.leaf, place.lane, latest_start.planned)
  proved require 0 <= demand.cycles.mandatory <= demand.cycles.planned <= 2 * W.horizon
  claim @is_valid_but_for(place.leaf) and @has_jobs_of(old self)

  var index = place.leaf, lane: Int = place.lane, own = latest_start
  for level in 0..@height {
    invariant @has_layout(place.leaf) and @has_jobs_of(old self) and @headers_fit(level)
    invariant @is_due(:mandatory, mandatory.at(level), index, lane, own.mandatory)
    invariant @is_due(:planned, planned.at(level), index, lane, own.planned)

    spec before = self
    proof step_will_fit(self, :mandatory, mandatory.at(level), index, lane)
    proof step_will_fit(self, :planned, planned.at(level), index, lane)
    edit node = @nodes[index]
    lowest = node.retime(lane, demand.cycles, own)
    change = node.header.update(lowest)
    (parent_index, parent_lane) = (node.header.parent, node.header.lane)
    edit parent = @nodes[parent_index]
    parent.ranks[parent_lane] = min(parent.ranks[parent_lane], W.from(demand.rank))
    proof {
      layout_stays(before, self, place.leaf)
      step_up(before, self, :mandatory, mandatory.at(level), index, lane)
      step_up(before, self, :planned, planned.at(level), index, lane)
      step_will_fit(self, :mandatory, mandatory.at(level + 1), parent_index, parent_lane)
      step_will_fit(self, :planned, planned.at(level + 1), parent_index, parent_lane)
    }

    (index, lane) = (parent_index, parent_lane)
    own = @nodes[index].latest_start(lane).plus(change)
  }

  spec before = self
  proof step_will_fit(self, :mandatory, mandatory.at(@height), index, lane)
  proof step_will_fit(self, :planned, planned.at(@height), index, lane)
  _ = @nodes[index].retime(lane, demand.cycles, own)
  proof {
    layout_stays(before, self, place.leaf)
    step_up(before, self, :mandatory, mandatory.at(@height), index, lane)
    step_up(before, self, :planned, planned.at(@height), index, lane)
  }
}

// Gives a job more planned cycles. `rank` is that of its weakest refinement from now on.
internal inline fn SpareTree.add_work(edit self, place: Place, cycles: Int, rank: Rank) {
  proved require @is_valid() and @has_job(place) and cycles >= 0
  proved require @can_all_spare(:planned, @position(place), @size, cycles)
  claim @keeps_places_of(old self) and @now == old @now
  claim identical(@bookings, delayed(old @bookings, (old self).position(place), 0, cycles))

  @change_work(place, cycles, rank, is_drop: false)
}

internal inline fn SpareTree.drop_work(edit self, place: Place, cycles: Int, rank: Rank) {
  spec position = (old self).position(place)

  proved require @is_valid() and @has_job(place)
  proved require 0 <= cycles <= @booking(position).optional() - optional_before(@bookings, position)
  claim @keeps_places_of(old self) and @now == old @now
  claim identical(@bookings, delayed(old @bookings, position, 0, -cycles))

  @change_work(place, cycles, rank, is_drop: true)
}

inline fn SpareTree.change_work(edit self, place: Place, cycles: Int, rank: Rank, is_drop: Bool) {
  spec lag = Lag {
    position: (old self).position(place),
    cycles: if is_drop { -cycles } else { cycles },
    level: 0,
  }

  proved require @is_valid() and @has_job(place) and 0 <= cycles <= W.horizon
  proved require @can_change(lag.position, lag.cycles)
  claim @keeps_places_of(old self) and @now == old @now
  claim identical(@bookings, delayed(old @bookings, lag.position, 0, lag.cycles))

  spec first = self
  proof valid_is_sound(self)
  proof valid_headers_fit(self)
  proof times_are_in_range(self, @size - 1, 0)
  var index = place.leaf, lane: Int = place.lane, own_rank: Int = rank
  var change = if is_drop { cycles } else { -cycles }
  @length -= change
  @origins = proof_only(@origins_after(lag.position, 0, lag.cycles))
  @bookings = proof_only(delayed(@bookings, lag.position, 0, lag.cycles))
  proof {
    node_is_well_shaped(first, index)
    change_keeps_timely(first, self, lag.position, lag.cycles)
    layout_stays(first, self, no_node)
    starts_stay(first, self, :mandatory, 0)
    walk_starts(first, self, :planned, place, lag.cycles)
  }

  spec booked = self
  for level in 0..@height {
    invariant @has_layout(no_node) and @has_jobs_of(booked) and @has_starts(:mandatory)
    invariant @is_due(:planned, lag.at(level), index, lane, @latest(:planned, index, lane) + change)
    invariant @headers_fit(level) and W.least <= own_rank <= top_rank

    spec before = self
    proof step_will_fit(self, :planned, lag.at(level), index, lane)
    prove @header_fits(index)
    edit node = @nodes[index]
    lowest = node.replan(lane, cycles, is_drop, node.planned[lane].int() + change)
    lowest_rank = min(least_except(node.ranks, lane), own_rank)
    node.ranks[lane] = W.from(own_rank)
    change = lowest - replace(edit node.header.latest_start.planned, lowest)
    node.header.weakest = none
    proof {
      layout_stays(before, self, no_node)
      starts_stay(before, self, :mandatory, 0)
      step_up(before, self, :planned, lag.at(level), index, lane)
    }

    (index, lane, own_rank) = (@nodes[index].header.parent, @nodes[index].header.lane, lowest_rank)
  }

  spec before = self
  proof step_will_fit(self, :planned, lag.at(@height), index, lane)
  edit root = @nodes[index]
  _ = root.replan(lane, cycles, is_drop, root.planned[lane].int() + change)
  root.ranks[lane] = W.from(own_rank)
  proof {
    layout_stays(before, self, no_node)
    starts_stay(before, self, :mandatory, 0)
    step_up(before, self, :planned, lag.at(@height), index, lane)
    unfold @is_valid()
  }
}

// Notes that the first job has run until `now`, and has spent these cycles on refinements while the
// mandatory work waited.
internal fn SpareTree.delay_mandatory(edit self, cycles: Int, now: ProofOnly<Int>) {
  proved require @is_valid() and @can_run(now, cycles)
  claim @keeps_places_of(old self) and @now == now
  claim identical(@bookings, delayed(old @bookings, 0, cycles, 0))

  spec before = self
  @start.mandatory += cycles
  @now = now
  @origins = proof_only(@origins_after(-1, cycles, 0))
  @bookings = proof_only(delayed(@bookings, 0, cycles, 0))
  proof {
    running_keeps_timely(before, self, cycles)
    layout_stays(before, self, no_node)
    starts_stay(before, self, :mandatory, cycles)
    starts_stay(before, self, :planned, 0)
  }
}

// Removes the first job, which has finished its planned work. The nodes above it aren't told until
// `catch_up`.
internal inline fn SpareTree.remove_first(edit self) {
  proved require @is_valid() and @size > 0 and @booking(0).planned_end == @now
  claim @is_valid()
    and @epoch == old @epoch
    and @now == old @now
    and identical(@bookings, (old @bookings)[1..])

  spec before = self
  @nodes[@first_leaf].remove_earliest()
  @size -= 1
  @bookings = proof_only(@bookings[1..])
  @spans = proof_only(@spans.map(span => span.closing_up()))
  proof removal_keeps_tidy(before, self)
  if (@nodes[@first_leaf].header.size == 0) & (@height > 0) {
    @remove_first_leaf()
    proof tidy_is_valid(self, no_node)
  }
}

// Brings the nodes above the first job up to date, which has to be done between running jobs and
// inserting one. `rank` is that of the first job's weakest refinement, which running can change.
internal inline fn SpareTree.catch_up(edit self, rank: Rank) {
  spec lag = Lag { position: 0, cycles: 0, level: 0 }

  proved require @is_valid() and @size > 0
  claim @keeps_places_of(old self)
    and @keeps_jobs_of(old self)
    and identical(@origins, old @origins)

  first = @first()
  proof {
    valid_is_sound(self)
    valid_headers_fit(self)
    node_is_well_shaped(self, first.leaf)
    walk_starts(self, self, :mandatory, first, 0)
    walk_starts(self, self, :planned, first, 0)
  }

  var index = first.leaf, lane: Int = first.lane, own_rank: Int = rank, change = twice(0)
  for level in 0..@height {
    invariant @has_layout(no_node) and @has_jobs_of(old self)
    invariant @is_due(
      :mandatory,
      lag.at(level),
      index,
      lane,
      @latest(:mandatory, index, lane) + change.mandatory,
    )
    invariant @is_due(
      :planned,
      lag.at(level),
      index,
      lane,
      @latest(:planned, index, lane) + change.planned,
    )
    invariant @headers_fit(level) and W.least <= own_rank <= W.most

    spec before = self
    proof step_will_fit(self, :mandatory, lag.at(level), index, lane)
    proof step_will_fit(self, :planned, lag.at(level), index, lane)
    prove @header_fits(index)
    edit node = @nodes[index]
    lowest = node.retime(lane, twice(0), node.latest_start(lane).plus(change))
    change = node.header.update(lowest)
    node.ranks[lane] = W.from(own_rank)
    own_rank = least(node.ranks)
    proof {
      layout_stays(before, self, no_node)
      step_up(before, self, :mandatory, lag.at(level), index, lane)
      step_up(before, self, :planned, lag.at(level), index, lane)
    }

    (index, lane) = (@nodes[index].header.parent, @nodes[index].header.lane)
  }

  spec before = self
  proof step_will_fit(self, :mandatory, lag.at(@height), index, lane)
  proof step_will_fit(self, :planned, lag.at(@height), index, lane)
  edit root = @nodes[index]
  root.set_latest_start(lane, root.latest_start(lane).plus(change))
  root.ranks[lane] = W.from(own_rank)
  proof {
    layout_stays(before, self, no_node)
    step_up(before, self, :mandatory, lag.at(@height), index, lane)
    step_up(before, self, :planned, lag.at(@height), index, lane)
    unfold @is_valid()
  }
}
