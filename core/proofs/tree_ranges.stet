// Why every number in the tree fits its word.
//
// A node's origin is the time at which its work starts, counted as its lanes are. So a lane is a
// deadline less some of the work before it, and is within a horizon of the bias.

part of spare_tree

// Whether work that starts at this time is just behind the job before it. Above the first job, it
// may have started earlier, with jobs that have gone.
spec fn is_start(
  time: Int,
  low: Int,
  part: Part,
  bookings: [Booking],
  epoch: Int,
  now: Int,
) -> Bool {
  if low == 0 {
    epoch <= time <= now
  } else {
    0 < low <= bookings.size and time == bookings[low - 1].end(part)
  }
}

spec fn are_starts(
  spans: [Span],
  origins: [Origin],
  bookings: [Booking],
  epoch: Int,
  now: Int,
  bias: Int,
) -> Bool {
  opaque

  spans.size == origins.size and every i in 0..spans.size {
    spans[i].level < 0
      or (is_start(
        epoch + origins[i].mandatory - bias,
        spans[i].low,
        :mandatory,
        bookings,
        epoch,
        now,
      )
        and is_start(
          epoch + origins[i].planned - bias,
          spans[i].low,
          :planned,
          bookings,
          epoch,
          now,
        ))
  }
}

spec fn SpareTree.has_origin(self, part: Part, i: Int) -> Bool {
  not @is_live(i)
    or is_start(@epoch + @origin(part, i) - W.bias, @low(i), part, @bookings, @epoch, @now)
}

spec fn SpareTree.has_origins(self, i: Int) -> Bool {
  @has_origin(:mandatory, i) and @has_origin(:planned, i)
}

spec fn SpareTree.has_length(self) -> Bool {
  @bookings.is_empty() or @length == @booking(@bookings.size - 1).planned_end - @epoch
}

spec fn SpareTree.is_timely(self) -> Bool {
  are_starts(@spans, @origins, @bookings, @epoch, @now, W.bias) and @is_in_range() and @has_length()
}

proof fn origins_are_right<W: Word, n>(tree: SpareTree<W, n>, i: Int) {
  require tree.is_timely()
  claim tree.has_origins(i)
}

internal proof fn times_are_in_range<W: Word, n>(tree: SpareTree<W, n>, j: Int, k: Int) {
  require tree.is_in_range()

  spec (booking, later) = (tree.booking(j), tree.booking(k))
  claim tree.epoch <= tree.now
  claim if 0 <= j < tree.bookings.size {
    tree.now
        <= booking.mandatory_end
        <= booking.deadline
        <= min(tree.epoch + W.horizon, end_of_time)
      and 0 <= booking.optional() <= W.horizon
  }

  claim if 0 <= j <= k < tree.bookings.size {
    booking.mandatory_end <= later.mandatory_end and booking.optional() <= later.optional()
  }
}

internal proof fn valid_is_in_range<W: Word, n>(tree: SpareTree<W, n>) {
  require tree.is_valid()
  claim tree.is_in_range() and tree.epoch <= tree.now
}

// Where a node's origin lies, given one of its jobs.
proof fn origin_is_in_range<W: Word, n>(tree: SpareTree<W, n>, part: Part, i: Int, j: Int) {
  spec time = tree.epoch + tree.origin(part, i) - W.bias

  require tree.is_timely(), tree.is_live(i), 0 <= tree.low(i) <= j < tree.bookings.size

  claim tree.has_origin(part, i) and tree.epoch <= time <= tree.booking(j).end(part)
  claim tree.booking(j).end(part) <= tree.epoch + 2 * W.horizon
  claim tree.now <= tree.booking(j).deadline <= tree.epoch + W.horizon
  claim tree.booking(j).spare(part) >= -W.horizon
}

spec fn SpareTree.is_behind(self, lag: Lag, i: Int) -> Bool {
  @covers(i, lag.position) and @level(i) >= lag.level
}

spec fn SpareTree.has_numbers(self, part: Part, lag: Lag) -> Bool {
  @has_shape() and @is_filled() and @is_timely() and @has_starts_but_for(part, lag)
}

// What a lane should say, if its child is up to date: no more than its last job can spare.
proof fn right_start_is_in_range<W: Word, n>(
  tree: SpareTree<W, n>,
  part: Part,
  lag: Lag,
  i: Int,
  k: Int,
) {
  spec spare = tree.right_start(part, i, k) - tree.origin(part, i)

  require tree.has_numbers(part, lag), 0 <= k < tree.count(i), k < n
  require tree.level(i) == 0 or not tree.is_behind(lag, tree.child(i, k))
  decreases tree.level(i) + 1

  claim -W.horizon <= spare <= tree.booking(tree.edge(i, k) - 1).spare(part)
  claim tree.low(i) < tree.edge(i, k) <= tree.size
  claim W.bias - W.horizon <= tree.right_start(part, i, k) <= W.bias + W.horizon

  lane_is_inside_node(tree, i, k)
  child = tree.child(i, k)
  origin_is_in_range(tree, part, i, tree.edge(i, k) - 1)
  if tree.level(i) > 0 {
    node_start_is_right(tree, part, lag, child)
    prove every j in 0..tree.count(child) {
      spare_here = tree.latest(part, child, j) - tree.origin(part, child)
      -W.horizon <= spare_here <= tree.booking(tree.edge(child, j) - 1).spare(part)
    } by {
      lane_is_inside_node(tree, child, j)
      right_start_is_in_range(tree, part, lag, child, j)
    }

    prove tree.least(part, child) <= tree.latest(part, child, 0) <= W.most
  }
}

// Where a lane's numbers lie, in a tree that's up to date.
proof fn lane_is_in_range<W: Word, n>(tree: SpareTree<W, n>, part: Part, i: Int, k: Int) {
  spec (latest, origin) = (tree.latest(part, i, k), tree.origin(part, i))

  require tree.has_numbers(part, no_lag()), 0 <= k < n

  claim if k < tree.count(i) {
    latest == tree.right_start(part, i, k)
      and W.bias - W.horizon <= latest <= W.bias + W.horizon
      and -W.horizon <= latest - origin <= tree.booking(tree.edge(i, k) - 1).spare(part)
      and tree.low(i) < tree.edge(i, k) <= tree.high(i)
      and W.bias <= origin <= W.bias + 2 * W.horizon
      and tree.has_origin(part, i)
      and tree.now <= tree.epoch + W.horizon
  } else {
    latest == W.most
  }

  lane_is_inside_node(tree, i, k)
  if k < tree.count(i) { right_start_is_in_range(tree, part, no_lag(), i, k) }
}

spec fn SpareTree.has_ranges(self) -> Bool {
  @has_numbers(:mandatory, no_lag()) and @has_numbers(:planned, no_lag())
}

spec fn SpareTree.origin_fits(self, i: Int) -> Bool {
  W.bias <= @origin(:mandatory, i) <= W.bias + 2 * W.horizon
    and W.bias <= @origin(:planned, i) <= W.bias + 2 * W.horizon
    and @has_origins(i)
    and @epoch <= @now <= @epoch + W.horizon
}

// What a search needs to know of a node's numbers.
proof fn valid_origin_fits<W: Word, n>(tree: SpareTree<W, n>, i: Int) {
  require tree.is_valid(), tree.is_live(i), tree.size > 0
  claim tree.origin_fits(i) and tree.has_ranges()
}

// Whether the work at a position starts by the horizon, as it does if the job before is on time.
spec fn SpareTree.starts_in_time(self, position: Int) -> Bool {
  position == 0 or @booking(position - 1).spare(:planned) >= 0
}

proof fn timely_origin_is_low<W: Word, n>(tree: SpareTree<W, n>, i: Int) {
  require tree.is_valid(), tree.is_live(i), tree.size > 0, tree.starts_in_time(tree.low(i))
  claim W.bias <= tree.origin(:planned, i) <= W.bias + W.horizon
}

// What a search needs to know of a node, on its way up a tree that has no overrun.
proof fn climb_stays_in_range<W: Word, n>(tree: SpareTree<W, n>, i: Int) {
  spec (parent, lane) = (tree.parent(i), tree.lane(i))

  require tree.has_no_overrun(), tree.is_live(i)

  claim tree.has_root() and tree.node_has_shape(i) and tree.count(i) < n and tree.has_ranges()
  claim (i == tree.root) == (tree.level(i) == tree.height)
    and tree.origin(:planned, tree.root) == tree.start.planned
  claim W.bias <= tree.origin(:planned, i) <= W.bias + W.horizon
  claim if i != tree.root {
    tree.edge(parent, lane) == tree.high(i)
      and tree.latest(:planned, parent, lane) == tree.right_start(:planned, parent, lane)
  }
}

spec fn is_near_bias<W: Word>(number: Int) -> Bool {
  W.bias - W.horizon <= number <= W.bias + W.horizon
}

spec fn SpareTree.header_fits(self, i: Int) -> Bool {
  is_near_bias<W>(@least(:mandatory, i)) and is_near_bias<W>(@least(:planned, i))
}

// Whether the headers from this level up are in range.
spec fn SpareTree.headers_fit(self, level: Int) -> Bool {
  every i in 0..@nodes.size { @level(i) < level or i == @root or @header_fits(i) }
}

proof fn header_is_in_range<W: Word, n>(tree: SpareTree<W, n>, part: Part, i: Int) {
  require tree.has_numbers(part, no_lag()), tree.is_live(i), i != tree.root
  claim is_near_bias<W>(tree.least(part, i))

  lane_is_in_range(tree, part, tree.parent(i), tree.lane(i))
  lane_is_in_range(tree, part, i, 0)
}

proof fn valid_headers_fit<W: Word, n>(tree: SpareTree<W, n>) {
  require tree.is_valid()
  claim tree.headers_fit(0)

  prove every i in 0..tree.nodes.size {
    tree.level(i) < 0 or i == tree.root or tree.header_fits(i)
  } by {
    header_is_in_range(tree, :mandatory, i)
  }
}

// What a row will hold once it has been told of a change.
spec fn will_fit<W: Word, n>(row: [W; n], lane: Int, cycles: Int, own: Int) -> Bool {
  0 <= lane < n and is_near_bias<W>(own) and every k in 0..n {
    k == lane
      or if k < lane {
        is_near_bias<W>(row[k].int() - cycles)
      } else {
        row[k].int() >= W.bias - W.horizon
      }
  }
}

proof fn step_will_fit<W: Word, n>(tree: SpareTree<W, n>, part: Part, lag: Lag, i: Int, lane: Int) {
  require tree.has_numbers(part, lag), tree.is_walking(part, lag, i, lane)
  claim 0 <= i < tree.nodes.size and tree.has_root() and tree.node_has_shape(i)
  claim if i != tree.root { tree.parent(i) < tree.nodes.size and tree.lane(i) < n }
  claim (i == tree.root) == (lag.level == tree.height)
  claim will_fit(
    if part is :planned { tree.nodes[i].planned } else { tree.nodes[i].mandatory },
    lane,
    lag.cycles,
    tree.right_start(part, i, lane),
  )

  lane_is_inside_node(tree, i, lane)
  right_start_is_in_range(tree, part, lag, i, lane)
  prove every k in 0..n {
    k == lane
      or if k < lane {
        is_near_bias<W>(tree.latest(part, i, k) - lag.cycles)
      } else {
        tree.latest(part, i, k) >= W.bias - W.horizon
      }
  } by {
    compare_lanes(tree, i, lane, k)
    if k < tree.count(i) { right_start_is_in_range(tree, part, lag, i, k) }
  }
}

// Whether a job's planned work can change by this much, and stay in range.
internal spec fn SpareTree.can_change(self, position: Int, cycles: Int) -> Bool {
  optional_before(@bookings, position) <= @booking(position).optional() + cycles
    and optional_before(@bookings, @size) + cycles <= W.horizon
}

proof fn change_keeps_timely<W: Word, n>(
  before: SpareTree<W, n>,
  after: SpareTree<W, n>,
  position: Int,
  cycles: Int,
) {
  require before.is_valid(), 0 <= position < before.size, before.can_change(position, cycles)
  require identical(after.spans, before.spans), after.epoch == before.epoch, after.now == before.now
  require identical(after.origins, before.origins_after(position, 0, cycles))
  require identical(after.bookings, delayed(before.bookings, position, 0, cycles))
  require after.length == before.length + cycles
  claim after.is_timely()

  valid_is_sound(before)
}

// Whether the first job can run until `now`, and spend this many of those cycles on refinements.
internal spec fn SpareTree.can_run(self, now: Int, optional: Int) -> Bool {
  @size > 0
    and 0 <= optional <= min(now - @now, @booking(0).optional())
    and now <= @booking(0).mandatory_end + optional
    and @can_all_spare(:planned, 0, @size, 0)
}

proof fn running_keeps_timely<W: Word, n>(
  before: SpareTree<W, n>,
  after: SpareTree<W, n>,
  optional: Int,
) {
  require before.is_valid(), before.can_run(after.now, optional)
  require identical(after.spans, before.spans),
    after.epoch == before.epoch,
    after.length == before.length
  require identical(after.origins, before.origins_after(-1, optional, 0))
  require identical(after.bookings, delayed(before.bookings, 0, optional, 0))
  claim after.is_timely()

  valid_is_sound(before)

  prove after.is_in_range()
}

// Whether a new job's work keeps the bookings in range.
internal spec fn SpareTree.can_take(self, now: Int, spot: Spot, demand: Demand) -> Bool {
  (gap, cycles) = (@gap(spot), demand.cycles)
  (@size == 0 or now == @now)
    and 0 <= cycles.mandatory <= cycles.planned
    and @begin(:mandatory, gap, now) + cycles.mandatory <= demand.deadline
    and @can_all_spare(:mandatory, gap, @size, cycles.mandatory)
    and optional_before(@bookings, @size) + cycles.planned - cycles.mandatory <= W.horizon
    and 0 <= demand.slot <= W.most
}

proof fn booking_keeps_timely<W: Word, n>(
  before: SpareTree<W, n>,
  after: SpareTree<W, n>,
  spot: Spot,
  demand: Demand,
) {
  spec (gap, new) = (before.gap(spot), before.booking_for(before.now, spot, demand))

  require before.is_timely(), before.can_book(spot, new), before.can_take(before.now, spot, demand)
  require after.has_booked(before, spot, new, demand.cycles),
    before.size > 0 or (before.length == 0 and before.now == before.epoch)

  claim after.is_timely()

  node_is_well_shaped(before, before.root)
  times_are_in_range(before, gap - 1, before.size - 1)
  prove every j in 0..after.size {
    after.now <= after.bookings[j].mandatory_end <= after.bookings[j].deadline
      and after.bookings[j].deadline <= min(after.epoch + W.horizon, end_of_time)
      and 0 <= after.bookings[j].optional() <= W.horizon
  }

  prove every later in 0..after.size {
    every earlier in 0..later {
      after.bookings[earlier].mandatory_end <= after.bookings[later].mandatory_end
        and after.bookings[earlier].optional() <= after.bookings[later].optional()
    }
  }
}

// The first of a node's lanes that overrun, where its work starts this many cycles later.
spec fn SpareTree.is_first_overrun(self, i: Int, lane: Int, cycles: Int) -> Bool {
  @is_live(i)
    and 0 <= lane < @count(i)
    and @latest(:planned, i, lane) < @origin(:planned, i) + cycles
    and @starts_in_time(@edge(i, lane + 1))
    and (cycles == 0 or @level(i) == 0 or @edge(i, lane + 1) > 0)
}

// Whether a mask has the lanes of a node that start too late.
spec fn SpareTree.are_overruns(self, i: Int, lanes: u64, start: Int) -> Bool {
  start <= W.most and every k in 0..64 {
    has_bit(lanes, k) == (k < n and @latest(:planned, i, k) < start)
  }
}

proof fn highest_is_first_overrun<W: Word, n>(
  tree: SpareTree<W, n>,
  i: Int,
  lanes: u64,
  lane: Int,
  cycles: Int,
) {
  require tree.is_valid(), tree.is_live(i), tree.starts_in_time(tree.low(i))
  require cycles == 0 or (cycles > 0 and tree.low(i) > 0)
  require tree.are_overruns(i, lanes, tree.origin(:planned, i) + cycles)
  require has_bit(lanes, lane), every k in lane + 1..64 { not has_bit(lanes, k) }
  claim tree.is_first_overrun(i, lane, cycles)

  if lane + 1 < tree.count(i) { lane_is_in_range(tree, :planned, i, lane + 1) }
}

// If a lane overruns, so does one of its child's.
proof fn overrun_has_cause<W: Word, n>(
  tree: SpareTree<W, n>,
  i: Int,
  lane: Int,
  cycles: Int,
  lanes: u64,
) {
  spec child = tree.child(i, lane)

  require tree.is_valid(), tree.is_first_overrun(i, lane, cycles), tree.level(i) > 0
  require tree.are_overruns(child, lanes, tree.origin(:planned, child) + cycles)

  claim lanes != 0

  node_start_is_right(tree, :planned, no_lag(), child)
}

// Whether a node's lanes will fit in its parent, if it waits for this much of the parent's work.
spec fn Node.fits_after(self, work_before: Both) -> Bool {
  1 <= @header.size <= n and every k in 0..n {
    if k < @header.size {
      is_near_bias<W>(@mandatory[k].int() - work_before.mandatory)
        and is_near_bias<W>(@planned[k].int() - work_before.planned)
    } else {
      @mandatory[k].int() == W.most and @planned[k].int() == W.most
    }
  }
}

spec fn Node.can_give_half(self, moved: Both) -> Bool {
  0 <= moved.mandatory <= 2 * W.horizon
    and 0 <= moved.planned <= 2 * W.horizon
    and every k in 0..n / 2 {
      is_near_bias<W>(@mandatory[k].int() + moved.mandatory)
        and is_near_bias<W>(@planned[k].int() + moved.planned)
    }
}

// The work that a full node's later half will no longer wait for.
spec fn SpareTree.is_moved_work(self, later: Int, moved: Both) -> Bool {
  last = @booking(@edge(later, n / 2) - 1)
  @epoch + @origin(:mandatory, later) + moved.mandatory - W.bias == last.mandatory_end
    and @epoch + @origin(:planned, later) + moved.planned - W.bias == last.planned_end
}

// A lane would fit in any node that starts no later than it does.
proof fn lane_fits_anywhere<W: Word, n>(
  tree: SpareTree<W, n>,
  part: Part,
  i: Int,
  k: Int,
  other: Int,
) {
  require tree.has_numbers(part, no_lag()), 0 <= k < tree.count(i), k < n
  require tree.is_live(other), tree.low(other) < tree.edge(i, k)
  claim is_near_bias<W>(tree.latest(part, i, k) - tree.origin(part, i) + tree.origin(part, other))

  lane_is_in_range(tree, part, i, k)
}

proof fn halves_will_fit<W: Word, n>(tree: SpareTree<W, n>, part: Part, later: Int, moved: Both) {
  spec shift = tree.origin(part, tree.parent(later)) - tree.origin(part, later)

  require tree.is_splittable(later), tree.count(later) == n, tree.is_moved_work(later, moved)

  claim 0 <= moved.of_part(part) <= 2 * W.horizon and -2 * W.horizon <= shift <= 2 * W.horizon
  claim -2 * W.horizon <= moved.of_part(part) - shift <= 2 * W.horizon
  claim every k in 0..n { is_near_bias<W>(tree.latest(part, later, k) + shift) } by {
    lane_is_inside_node(tree, later, k)
    lane_fits_anywhere(tree, part, later, k, tree.parent(later))
  }

  claim every k in 0..n / 2 {
    is_near_bias<W>(tree.latest(part, later, k) + moved.of_part(part))
  } by {
    lane_is_in_range(tree, part, later, k)
    edges_fall(tree, later, k, n / 2 - 1)
    lane_is_inside_node(tree, later, n / 2 - 1)
  }

  node_is_inside_parent(tree, later)
  lane_is_in_range(tree, part, later, n / 2)
  origin_is_in_range(tree, part, tree.parent(later), tree.edge(later, n / 2) - 1)
}
