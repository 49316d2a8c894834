// Why adding a job, or changing its work, leaves the tree valid. Each change starts at a leaf, and
// puts one node right at each step on its way up.

part of spare_tree

spec fn SpareTree.has_links_of(self, before: SpareTree<W, n>, i: Int) -> Bool {
  @count(i) == before.count(i)
    and @parent(i) == before.parent(i)
    and @lane(i) == before.lane(i)
    and @header(i).is_leaf == before.header(i).is_leaf
}

spec fn SpareTree.has_frame_of(self, before: SpareTree<W, n>) -> Bool {
  @nodes.size == before.nodes.size
    and @origins.size == before.origins.size
    and @root == before.root
    and @height == before.height
    and @first_leaf == before.first_leaf
    and identical(@free, before.free)
}

// Whether nothing has changed but the ranks and the times at which work starts and ends.
spec fn SpareTree.has_layout_of(self, before: SpareTree<W, n>) -> Bool {
  @has_frame_of(before)
    and @size == before.size
    and @epoch == before.epoch
    and identical(@spans, before.spans)
    and @bookings.size == before.bookings.size
    and (every j in 0..@bookings.size {
      @bookings[j].slot == before.bookings[j].slot
        and @bookings[j].deadline == before.bookings[j].deadline
    })
    and every i in 0..@nodes.size {
      @has_links_of(before, i)
        and identical(@nodes[i].children, before.nodes[i].children)
        and identical(@nodes[i].deadlines, before.nodes[i].deadlines)
    }
}

spec fn SpareTree.has_row_of(self, before: SpareTree<W, n>, part: Part, i: Int) -> Bool {
  @least(part, i) == before.least(part, i)
    and every k in 0..n { @latest(part, i, k) == before.latest(part, i, k) }
}

spec fn SpareTree.has_rows_of(self, before: SpareTree<W, n>, part: Part, changed: Int) -> Bool {
  every i in 0..@nodes.size { i == changed or @has_row_of(before, part, i) }
}

spec fn SpareTree.has_times_of(self, before: SpareTree<W, n>) -> Bool {
  identical(@bookings, before.bookings)
    and identical(@origins, before.origins)
    and @start == before.start
    and @now == before.now
    and @length == before.length
}

spec fn SpareTree.has_jobs_of(self, before: SpareTree<W, n>) -> Bool {
  @has_times_of(before)
    and identical(@spans, before.spans)
    and @epoch == before.epoch
    and @height == before.height
}

// Whether only the ranks, and what's been worked out from them, have changed.
spec fn SpareTree.has_all_but_ranks_of(self, before: SpareTree<W, n>) -> Bool {
  @has_layout_of(before) and @has_times_of(before) and every i in 0..@nodes.size {
    @header(i).latest_start == before.header(i).latest_start
      and identical(@nodes[i].mandatory, before.nodes[i].mandatory)
      and identical(@nodes[i].planned, before.nodes[i].planned)
  }
}

proof fn lane_stays<W: Word, n>(before: SpareTree<W, n>, after: SpareTree<W, n>, i: Int, k: Int) {
  require after.has_layout_of(before)
  claim after.has_links_of(before, i) and after.span(i) == before.span(i)
  claim after.child(i, k) == before.child(i, k) and after.cell(i, k).due == before.cell(i, k).due
  claim after.edge(i, k) == before.edge(i, k) and after.edge(i, k + 1) == before.edge(i, k + 1)
}

proof fn layout_stays<W: Word, n>(before: SpareTree<W, n>, after: SpareTree<W, n>, full: Int) {
  require before.has_layout(full), after.has_layout_of(before)
  claim after.has_layout(full)

  node_is_well_shaped(before, before.root)
  prove every i in 0..after.nodes.size { after.node_has_shape(i) }

  prove every i in 0..after.nodes.size {
    every k in 0..n { after.lane_has_shape(i, k) and after.lane_has_job(i, k) }
  } by {
    child_is_well_shaped(before, i, k)
    lane_matches_job(before, i, k)
  }

  prove after.is_filled()
}

// Whether all of the work starts this much later, which may be no later at all.
spec fn SpareTree.is_put_off(self, before: SpareTree<W, n>, part: Part, cycles: Int) -> Bool {
  @has_layout_of(before)
    and @has_rows_of(before, part, no_node)
    and @stale_floor(part) <= before.stale_floor(part) - cycles
    and @start.of_part(part) == before.start.of_part(part) + cycles
    and (every i in 0..@nodes.size { @origin(part, i) == before.origin(part, i) + cycles })
    and every j in 0..@size {
      @booking(j).end(part) == before.booking(j).end(part) + cycles
    }
}

proof fn starts_stay<W: Word, n>(
  before: SpareTree<W, n>,
  after: SpareTree<W, n>,
  part: Part,
  cycles: Int,
) {
  require before.has_shape(), before.has_starts(part), after.is_put_off(before, part, cycles)
  claim after.has_starts(part)

  prove every i in 0..after.nodes.size { after.node_has_start(part, no_lag(), i) } by {
    node_start_is_right(before, part, no_lag(), i)
  }

  prove every i in 0..after.nodes.size {
    every k in 0..n { after.lane_has_start(part, no_lag(), i, k) }
  } by {
    lane_is_inside_node(before, i, k)
    lane_start_is_right(before, part, no_lag(), i, k)
  }
}

proof fn ranks_are_free<W: Word, n>(before: SpareTree<W, n>, after: SpareTree<W, n>) {
  require before.is_valid(), after.has_all_but_ranks_of(before)
  claim after.is_valid()

  layout_stays(before, after, no_node)
  starts_stay(before, after, :mandatory, 0)
  starts_stay(before, after, :planned, 0)
}

// Whether this lane is the next that a change has to put right.
spec fn SpareTree.is_walking(self, part: Part, lag: Lag, i: Int, lane: Int) -> Bool {
  @has_starts_but_for(part, lag)
    and @level(i) == lag.level
    and lag.level >= 0
    and 0 <= lane < @count(i) <= n
    and @edge(i, lane + 1) <= lag.position < @edge(i, lane)
}

// Whether it is, and this is the latest start that it should have.
spec fn SpareTree.is_due(self, part: Part, lag: Lag, i: Int, lane: Int, latest_start: Int) -> Bool {
  @is_walking(part, lag, i, lane) and latest_start == @right_start(part, i, lane)
}

// Whether a node has been told of a change, and no other has been touched.
spec fn SpareTree.has_stepped(
  self,
  before: SpareTree<W, n>,
  part: Part,
  lag: Lag,
  i: Int,
  lane: Int,
) -> Bool {
  @has_layout_of(before)
    and @has_times_of(before)
    and @has_rows_of(before, part, i)
    and (i == @root or @knows_least(part, i))
    and @latest(part, i, lane) == before.right_start(part, i, lane)
    and every k in 0..n {
      k == lane
        or @latest(part, i, k) == before.latest(part, i, k) - if k < lane { lag.cycles } else { 0 }
    }
}

spec fn Lag.at(self, level: Int) -> Lag { Lag { ..self, level } }
spec fn Lag.up(self) -> Lag { @at(@level + 1) }

proof fn lane_steps_up<W: Word, n>(
  before: SpareTree<W, n>,
  after: SpareTree<W, n>,
  part: Part,
  lag: Lag,
  index: Int,
  lane: Int,
  i: Int,
  k: Int,
) {
  require before.has_shape(), before.is_walking(part, lag, index, lane)
  require after.has_stepped(before, part, lag, index, lane), 0 <= i < after.nodes.size, 0 <= k < n
  claim after.lane_has_start(part, lag.up(), i, k)

  child = before.child(i, k)
  lane_is_inside_node(before, index, lane)
  lane_is_inside_node(before, i, k)
  lane_start_is_right(before, part, lag, i, k)
  lane_stays(before, after, i, k)
  prove child == index or after.least(part, child) == before.least(part, child)
  if i == index {
    compare_lanes(before, index, lane, k)
    prove k >= before.count(i) or after.right_start(part, i, k) == before.right_start(part, i, k)
  } else {
    covers_once(before, i, index, lag.position)
  }
}

proof fn step_up<W: Word, n>(
  before: SpareTree<W, n>,
  after: SpareTree<W, n>,
  part: Part,
  lag: Lag,
  index: Int,
  lane: Int,
) {
  spec (parent, above) = (before.parent(index), before.lane(index))

  require before.has_shape(), before.is_walking(part, lag, index, lane)
  require after.has_stepped(before, part, lag, index, lane)

  claim if lag.level == before.height { after.has_starts(part) }
  claim if lag.level < before.height {
    after.is_walking(part, lag.up(), parent, above)
      and after.right_start(part, parent, above)
        == after.latest(part, parent, above) + after.least(part, index) - before.least(part, index)
  }

  lane_is_inside_node(before, index, lane)
  node_is_inside_parent(before, index)
  prove every i in 0..after.nodes.size { after.node_has_start(part, no_lag(), i) } by {
    node_start_is_right(before, part, lag, i)
    covers_once(before, i, index, lag.position)
    prove i == index or after.has_row_of(before, part, i)
  }

  prove every i in 0..after.nodes.size {
    every k in 0..n { after.lane_has_start(part, lag.up(), i, k) }
  } by {
    lane_steps_up(before, after, part, lag, index, lane, i, k)
  }

  node_start_is_right(before, part, lag, index)
  if index != before.root {
    prove after.has_starts_but_for(part, lag.up())

    lane_start_is_right(before, part, lag, parent, above)
    lane_stays(before, after, parent, above)
  }
}

// The origins, once the nodes that come after a position have had to wait for more work.
spec fn SpareTree.origins_after(self, position: Int, mandatory: Int, planned: Int) -> [Origin] {
  opaque

  claim result.size == @origins.size
  claim every i in 0..result.size {
    is_later = position < 0 or @low(i) > position
    result[i].mandatory == @origins[i].mandatory + (if is_later { mandatory } else { 0 })
      and result[i].planned == @origins[i].planned + (if is_later { planned } else { 0 })
  }

  range_list(0, @origins.size).map(i => {
    if position < 0 or @low(i) > position {
      Origin {
        mandatory: @origin(:mandatory, i) + mandatory,
        planned: @origin(:planned, i) + planned,
      }
    } else {
      Origin { mandatory: @origin(:mandatory, i), planned: @origin(:planned, i) }
    }
  })
}

// Whether the job at a place has more work in its booking, which the nodes don't know yet.
proof fn walk_starts<W: Word, n>(
  before: SpareTree<W, n>,
  after: SpareTree<W, n>,
  part: Part,
  place: Place,
  cycles: Int,
) {
  spec position = before.position(place)
  spec lag = Lag { position, cycles, level: 0 }

  require before.has_shape(), before.has_starts(part), before.has_job(place)
  require after.has_layout_of(before),
    identical(after.nodes, before.nodes),
    after.start == before.start
  require after.now == before.now
  require every i in 0..after.nodes.size {
    after.origin(part, i)
      == before.origin(part, i) + if before.low(i) > position { cycles } else { 0 }
  }

  require every j in 0..after.size {
    after.booking(j).end(part)
      == before.booking(j).end(part) + if j >= position { cycles } else { 0 }
  }

  claim after.is_walking(part, lag, place.leaf, place.lane)
  claim after.right_start(part, place.leaf, place.lane)
    == after.latest(part, place.leaf, place.lane) - cycles

  prove every i in 0..after.nodes.size { after.node_has_start(part, lag, i) } by {
    node_start_is_right(before, part, no_lag(), i)
    node_is_well_shaped(before, i)
  }

  prove every i in 0..after.nodes.size {
    every k in 0..n { after.lane_has_start(part, lag, i, k) }
  } by {
    lane_is_inside_node(before, i, k)
    lane_start_is_right(before, part, no_lag(), i, k)
  }
}

// The spans, once there's a new job at this position. It joins the nodes of the job before it.
spec fn SpareTree.spans_with(self, position: Int) -> [Span] {
  opaque

  claim result.size == @spans.size
  claim every i in 0..result.size { result[i] == @spans[i].making_way(position) }

  @spans.map(span => span.making_way(position))
}

spec fn Span.making_way(self, position: Int) -> Span {
  low = if @low >= max(position, 1) { @low + 1 } else { @low }
  Span { level: @level, low, high: if @high >= position { @high + 1 } else { @high } }
}

// Whether a leaf has a lane for a new job, whose latest starts are still to be worked out.
spec fn SpareTree.has_booked(
  self,
  before: SpareTree<W, n>,
  spot: Spot,
  new: Booking,
  cycles: Both,
) -> Bool {
  (leaf, lane, gap) = (spot.place.leaf, spot.place.lane, before.gap(spot))
  @has_frame_of(before)
    and @size == before.size + 1
    and @epoch == before.epoch
    and @start == before.start
    and @now == before.now
    and @length == before.length + cycles.planned
    and 0 <= gap <= before.bookings.size
    and identical(@spans, before.spans_with(gap))
    and identical(@origins, before.origins_after(max(gap - 1, 0), cycles.mandatory, cycles.planned))
    and identical(@bookings, inserted(before.bookings, gap, new, cycles.mandatory, cycles.planned))
    and (every i in 0..@nodes.size { i == leaf or identical(@nodes[i], before.nodes[i]) })
    and identical(@header(leaf), Header { ..before.header(leaf), size: @header(leaf).size })
    and @count(leaf) == before.count(leaf) + 1
    and @child(leaf, lane) == new.slot
    and @cell(leaf, lane).due == new.deadline - @epoch
    and every k in 0..n {
      k == lane or @cell(leaf, k) == before.cell(leaf, if k > lane { k - 1 } else { k })
    }
}

spec fn SpareTree.can_book(self, spot: Spot, new: Booking) -> Bool {
  (leaf, gap) = (spot.place.leaf, @gap(spot))
  @has_layout(no_node)
    and @level(leaf) == 0
    and 0 <= @low(leaf) <= gap <= @size
    and (gap == 0 or (gap > @low(leaf) and @booking(gap - 1).deadline <= new.deadline))
    and @is_due_after(gap, new.deadline)
    and new.deadline <= @epoch + W.horizon
}

// Where a lane's jobs are once another has been booked.
proof fn lane_makes_way<W: Word, n>(
  before: SpareTree<W, n>,
  after: SpareTree<W, n>,
  spot: Spot,
  new: Booking,
  cycles: Both,
  i: Int,
  k: Int,
) {
  spec (leaf, gap) = (spot.place.leaf, before.gap(spot))

  require before.can_book(spot, new), after.has_booked(before, spot, new, cycles)
  require 0 <= i < after.nodes.size, 0 <= k

  claim before.has_root() and before.node_has_shape(i) and before.count(leaf) < n
  claim after.span(i) == before.span(i).making_way(gap)
  claim i == leaf
    or (identical(after.header(i), before.header(i)) and after.cell(i, k) == before.cell(i, k))
  claim if before.level(i) == 0 and i != leaf {
    before.high(i) < gap or before.low(i) >= max(gap, 1)
  }

  claim if before.level(i) > 0 and k < before.count(i) {
    child = before.child(i, k)
    before.lane_has_shape(i, k)
      and before.low(i) <= before.low(child) < before.high(child) <= before.high(i)
      and after.span(child) == before.span(child).making_way(gap)
      and after.edge(i, k) == after.high(child)
      and after.edge(i, k + 1) == after.low(child)
      and after.parent(child) == i
      and after.lane(child) == k
      and after.header(child).latest_start == before.header(child).latest_start
  }

  lane_is_inside_node(before, i, k)
  node_is_well_shaped(before, leaf)
  node_is_not_empty(before, leaf)
  node_is_not_empty(before, before.child(i, k))
  node_is_inside_parent(before, i)
  node_is_inside_parent(before, leaf)
  covers_once(before, i, leaf, max(gap - 1, 0))
  if before.level(i) > 0 and 0 < k < before.count(i) { lane_is_inside_node(before, i, k - 1) }
}

proof fn booking_keeps_layout<W: Word, n>(
  before: SpareTree<W, n>,
  after: SpareTree<W, n>,
  spot: Spot,
  new: Booking,
  cycles: Both,
) {
  spec (leaf, lane) = (spot.place.leaf, spot.place.lane)

  require before.can_book(spot, new), after.has_booked(before, spot, new, cycles)

  claim after.has_layout(leaf)

  node_is_well_shaped(before, leaf)
  lane_makes_way(before, after, spot, new, cycles, leaf, 0)
  prove every i in 0..after.nodes.size { after.node_has_shape(i) } by {
    lane_makes_way(before, after, spot, new, cycles, i, max(before.count(i) - 1, 0))
  }

  prove every i in 0..after.nodes.size {
    every k in 0..n { after.lane_has_shape(i, k) }
  } by {
    lane_makes_way(before, after, spot, new, cycles, i, k)
  }

  prove every i in 0..after.nodes.size {
    every k in 0..n { after.lane_has_job(i, k) }
  } by {
    lane_makes_way(before, after, spot, new, cycles, i, k)
    lane_matches_job(before, i, if i == leaf and k > lane { k - 1 } else { k })
  }

  prove after.has_shape()
  prove after.is_filled()

  prove after.has_order()

  prove after.has_space_but_in(leaf)
}

proof fn booking_starts_walk<W: Word, n>(
  before: SpareTree<W, n>,
  after: SpareTree<W, n>,
  spot: Spot,
  new: Booking,
  cycles: Both,
  part: Part,
) {
  spec (leaf, lane) = (spot.place.leaf, spot.place.lane)
  spec lag = Lag { position: before.gap(spot), cycles: cycles.of_part(part), level: 0 }

  require before.can_book(spot, new), before.has_starts(part)
  require after.has_booked(before, spot, new, cycles)

  claim after.is_walking(part, lag, leaf, lane)
  claim after.right_start(part, leaf, lane) == before.origin(part, leaf) + new.spare(part)

  node_is_well_shaped(before, leaf)
  lane_makes_way(before, after, spot, new, cycles, leaf, 0)
  prove every i in 0..after.nodes.size { after.node_has_start(part, lag, i) } by {
    node_start_is_right(before, part, no_lag(), i)
    lane_makes_way(before, after, spot, new, cycles, i, 0)
    prove i == leaf or after.has_row_of(before, part, i)
  }

  prove every i in 0..after.nodes.size {
    every k in 0..n { after.lane_has_start(part, lag, i, k) }
  } by {
    lane_makes_way(before, after, spot, new, cycles, i, k)
    lane_start_is_right(before, part, no_lag(), i, if i == leaf and k > lane { k - 1 } else { k })
  }
}

// A tree with no jobs can count time from any moment.
proof fn restart_keeps_valid<W: Word, n>(before: SpareTree<W, n>, after: SpareTree<W, n>) {
  require before.is_valid(), before.size == 0, after.origins.size == before.origins.size
  require identical(after, SpareTree {
    ..before,
    epoch: after.epoch,
    start: after.start,
    length: after.length,
    origins: after.origins,
    now: after.now,
  })

  require after.now == after.epoch, after.start == twice(W.bias)
  require after.origin(:mandatory, after.root) == after.start.mandatory
  require after.origin(:planned, after.root) == after.start.planned
  claim after.is_valid()

  prove every i in 0..after.nodes.size {
    after.count(i) == 0 and (i == after.root or not after.is_live(i))
  }

  prove every i in 0..after.nodes.size {
    every k in 0..n {
      after.lane_has_job(i, k)
        and after.lane_has_start(:mandatory, no_lag(), i, k)
        and after.lane_has_start(:planned, no_lag(), i, k)
    }
  }
}
