// Finding where the plan is short of time, and which refinement should make way.

part of spare_tree

// A job whose planned work, refinements included, would end after its deadline. `spare` is how many
// cycles it has to spare, which is less than none.
pub data Overrun { place: Place, spare: Int }

// Whether the first job could have this many more cycles, with no job made late.
internal inline fn SpareTree.can_spare(self, cycles: Int) -> Bool {
  proved require @is_valid() and @size > 0 and 0 <= cycles < W.horizon
  claim if result { @can_all_spare(:planned, 0, @size, cycles) }

  var index: Int = @root, start = @start.planned + cycles
  for depth in 0..@height {
    invariant @level(index) == @height - depth and @low(index) == 0
    invariant start == @origin(:planned, index) + cycles
    invariant @can_all_spare(:planned, @high(index), @size, cycles)

    // The earliest lane may be held back by a job that has been removed.
    earliest = @nodes[index].header.size - 1
    if below_lane(rows.mask_below(@nodes[index].planned, start), earliest) != 0 { return false }
    proof lane_is_right(self, index, earliest)
    proof lanes_can_spare(self, :planned, index, earliest, cycles)
    start += @work_before_child(index, earliest).planned
    index = @nodes[index].children[earliest].int()
  }

  lanes = rows.mask_below(@nodes[index].planned, start)
  proof if lanes == 0 {
    lanes_can_spare(self, :planned, index, @count(index), cycles)
  }

  lanes == 0
}

// When a leaf's planned work did start.
inline fn SpareTree.start_of(self, leaf: u32) -> Int {
  proved require @has_no_overrun() and @level(leaf) == 0
  claim result == @origin(:planned, leaf) and W.bias <= result <= W.bias + W.horizon

  proof climb_stays_in_range(self, leaf)
  var index = leaf, start = @start.planned
  for level in 0..@height {
    invariant @level(index) == level
    invariant start - @start.planned == @origin(:planned, leaf) - @origin(:planned, index)

    proof climb_stays_in_range(self, index)
    proof climb_stays_in_range(self, @parent(index))
    header = @nodes[index].header
    start += header.latest_start.planned - @nodes[header.parent].planned[header.lane].int()
    index = header.parent
  }

  start
}

// Whether it has jobs, and all of their planned work ends by their deadlines.
internal spec fn SpareTree.has_no_overrun(self) -> Bool {
  @is_valid() and @size > 0 and @can_all_spare(:planned, 0, @size, 0)
}

// How long before its deadline a job is planned to end.
internal inline fn SpareTree.spare_at(self, place: Place) -> Int {
  proved require @has_no_overrun() and @has_job(place)

  @nodes[place.leaf].planned[place.lane].int() - @start_of(place.leaf)
}

internal spec fn SpareTree.has_overrun(self, overrun: Overrun) -> Bool {
  @has_job(overrun.place) and -2 * W.horizon <= overrun.spare < 0
}

// The first job whose planned work would overrun its deadline.
internal inline fn SpareTree.first_overrun(self) -> Overrun? {
  proved require @is_valid() and @size > 0
  claim if result is some(overrun) {
    @has_overrun(overrun)
  } else {
    @can_all_spare(:planned, 0, @size, 0)
  }

  lanes = rows.mask_below(@nodes[@root].planned, @start.planned)
  if lanes == 0 {
    proof lanes_can_spare(self, :planned, @root, @count(@root), 0)
    return none
  }

  lane = highest_lane(lanes)
  proof highest_is_first_overrun(self, @root, lanes, lane, 0)
  @first_overrun_under(@root, @height, @start.planned, lane)
}

// The first job from this one on that would overrun if this one had that many more cycles.
internal inline fn SpareTree.first_overrun_with(self, place: Place, cycles: Int) -> Overrun? {
  proved require @has_no_overrun() and @has_job(place) and 0 <= cycles < W.horizon
  claim if result is some(overrun) {
    @has_overrun(overrun)
  } else {
    @can_all_spare(:planned, @position(place), @size, cycles)
  }

  spec var end = place.lane + 1
  var index = place.leaf, level = 0, start = @start_of(place.leaf) + cycles
  var lanes = below_lane(rows.mask_below(@nodes[index].planned, start), Int(place.lane) + 1)
  while lanes == 0 {
    invariant @level(index) == level >= 0 and start == @origin(:planned, index) + cycles
    invariant 0 <= end <= @count(index) and end <= n and (level == 0 or end < @count(index))
    invariant @can_all_spare(:planned, @position(place), @edge(index, end), cycles)
    invariant every k in 0..64 {
      has_bit(lanes, k) == (k < end and @latest(:planned, index, k) < start)
    }

    proof climb_stays_in_range(self, index)
    proof lanes_can_spare(self, :planned, index, end, cycles)
    if level == @height { return none }

    proof climb_stays_in_range(self, @parent(index))
    header = @nodes[index].header
    spec end = header.lane
    index = header.parent
    start -= header.latest_start.planned - @nodes[index].planned[header.lane].int()
    lanes = below_lane(rows.mask_below(@nodes[index].planned, start), header.lane)
    level += 1
  }

  lane = highest_lane(lanes)
  proof lane_is_right(self, index, lane)
  proof if level > 0 { lane_is_right(self, index, lane + 1) }
  prove @starts_in_time(@edge(index, lane + 1))
  @first_overrun_under(index, level, start, lane)
}

// Follows the earliest of a node's overruns down to a job, where its work starts at `top_start`.
inline fn SpareTree.first_overrun_under(
  self,
  top: u32,
  level: Int,
  top_start: Int,
  top_lane: Int,
) -> Overrun {
  spec cycles = top_start - @origin(:planned, top)

  proved require @is_valid() and @size > 0 and @level(top) == level and 0 <= cycles < W.horizon
  proved require @is_first_overrun(top, top_lane, cycles)
  claim @has_overrun(result)

  var index: Int = top, start = top_start, lane = top_lane
  for depth in 0..level {
    invariant @level(index) == level - depth and start == @origin(:planned, index) + cycles
    invariant @is_first_overrun(index, lane, cycles)

    spec (parent, parent_lane) = (index, lane)
    proof lane_is_right(self, index, lane)
    proof timely_origin_is_low(self, @child(index, lane))
    start += @work_before_child(index, lane).planned
    index = @nodes[index].children[lane].int()
    lanes = rows.mask_below(@nodes[index].planned, start)
    lane = highest_lane(lanes)
    proof overrun_has_cause(self, parent, parent_lane, cycles, lanes)
    proof highest_is_first_overrun(self, index, lanes, lane, cycles)
  }

  proof valid_origin_fits(self, index)
  proof lane_is_right(self, index, 0)
  proof lane_is_in_range(self, :planned, index, lane)
  Overrun {
    place: Place { leaf: u32(index), lane: u32(lane) },
    spare: @nodes[index].planned[lane].int() - start,
  }
}

internal spec fn SpareTree.is_rated_by(self, rates: any Rates) -> Bool {
  every j in 0..@size { rates.has_job(@booking(j).slot) }
}

// Finds the job with the weakest refinement up to and including `last`, unless there's none with a
// rank below `limit`. Between equal rates, the job that runs later has the weaker one.
internal inline fn SpareTree.weakest_through(
  edit self,
  last: Place,
  limit: Int,
  rates: any Rates,
) -> Place? {
  proved require @is_valid() and @has_job(last) and @is_rated_by(rates) and limit <= top_rank + 1
  claim @keeps_jobs_of(old self) and @keeps_places_of(old self)
  claim if result is some(place) { @has_job(place) }

  // The lowest so far is in `holder`, at `holder_level`, in a lane from `holder_start` on.
  proof lane_is_right(self, last.leaf, 0)
  var holder: Int = last.leaf, holder_level = 0, holder_start: Int = last.lane
  var index = holder, lowest = least_from(@nodes[index].ranks, last.lane)
  for level in 0..@height {
    invariant @level(index) == level and @level(holder) == holder_level >= 0

    proof parent_lane_is_right(self, index)
    earlier = Int(@nodes[index].header.lane) + 1
    index = @nodes[index].header.parent
    rank = least_from(@nodes[index].ranks, earlier)
    holder = if rank < lowest { index } else { holder }
    holder_level = if rank < lowest { level + 1 } else { holder_level }
    holder_start = if rank < lowest { earlier } else { holder_start }
    lowest = min(lowest, rank)
  }

  if lowest >= limit { return none }
  if not is_exact(lowest) { return @weakest_by_rate(last, lowest, rates) }

  var lane =
    @lowest_in_use(holder, from_lane(rows.mask_equal(@nodes[holder].ranks, lowest), holder_start))
  for depth in 0..holder_level {
    invariant @level(holder) == holder_level - depth and 0 <= lane < @count(holder) and lane < n

    proof lane_is_right(self, holder, lane)
    holder = @nodes[holder].children[lane].int()
    lane = @lowest_in_use(holder, rows.mask_equal(@nodes[holder].ranks, lowest))
  }

  proof lane_is_right(self, holder, lane)
  Place { leaf: u32(holder), lane: u32(lane) }
}

// The lowest of the lanes that the ranks have picked.
inline fn SpareTree.lowest_in_use(self, index: Int, lanes: u64) -> Int {
  proved require @is_valid() and @is_live(index)
  claim 0 <= result < @count(index) and result < n

  lane = lowest_lane(lanes)
  if lane >= @nodes[index].header.size { ranks_are_wrong() }
  lane
}

// Finds the weakest refinement up to and including `last`, where the lowest rank isn't exact.
fn SpareTree.weakest_by_rate(edit self, last: Place, rank: Int, rates: any Rates) -> Place {
  proved require @is_valid()
    and @has_job(last)
    and @is_rated_by(rates)
    and W.least <= rank <= top_rank
  claim @keeps_jobs_of(old self) and @keeps_places_of(old self) and @has_job(result)

  var index = last.leaf, weakest = @weakest_in(index, 0, last.lane, rank, none, rates)
  for level in 0..@height {
    proof parent_lane_is_right(self, index)
    earlier = Int(@nodes[index].header.lane) + 1
    index = @nodes[index].header.parent
    weakest = @weakest_in(index, level + 1, earlier, rank, weakest, rates)
  }

  place = weakest?.place else ranks_are_wrong()
  if not @is_job(place) { ranks_are_wrong() }
  place
}

// Compares `later` with the refinements in a node's lanes from `start` on whose ranks are close to
// `rank`. None of those lanes has a lower rank.
simd fn SpareTree.weakest_in(
  edit self,
  index: u32,
  level: Int,
  start: Int,
  rank: Int,
  later: Weakest?,
  rates: any Rates,
) -> Weakest? {
  decreases level
  proved require @is_valid() and @level(index) == level >= 0 and @is_rated_by(rates)
  proved require 0 <= start < n and W.least <= rank <= top_rank
  claim @keeps_jobs_of(old self) and @keeps_places_of(old self)

  var weakest = later
  var lanes = from_lane(rows.mask_below(@nodes[index].ranks, clearly_above(rank)), start)
  while lanes != 0 {
    lane = @lowest_in_use(index, lanes)
    lanes &= lanes - 1
    proof lane_is_right(self, index, lane)
    child = @nodes[index].children[lane].int()
    if level > 0 and @nodes[child].header.weakest is none {
      // allow(deep-input): each call goes down a level of the tree.
      below = @weakest_in(u32(child), level - 1, 0, rank, none, rates)
      spec before = self
      @nodes[child].header.weakest = below
      proof ranks_are_free(before, self)
    }

    found = if level == 0 {
      Weakest { place: Place { leaf: index, lane: u32(lane) }, rate: rates.weakest_rate(child) }
    } else {
      @nodes[child].header.weakest else ranks_are_wrong()
    }

    if weakest is not some(so_far) or found.rate.is_below(so_far.rate) { weakest = found }
  }

  weakest
}

// A job in the same leaf whose refinement has the lowest rank.
internal inline fn SpareTree.weakest_near(self, place: Place) -> Slot {
  proved require @is_valid() and @has_job(place)

  node = @nodes[place.leaf]
  node.children[lowest_lane(rows.mask_equal(node.ranks, least(node.ranks)))].int()
}
