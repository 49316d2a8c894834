// The tree of spare time. It's a B-tree of the open jobs in order of deadline, and each node keeps
// what it knows about its children in rows, so that it can look at them all at once.
//
// Lanes run from the latest deadline to the earliest. So the first job is in the last lane that's
// in use, where it can be removed without moving the others.

part tree_changes, tree_nodes, tree_searches, tree_shape
part proofs/tree_model
part proofs/tree_bounds
part proofs/tree_walks
part proofs/tree_reshaping
part proofs/tree_ranges

import ./booking { Booking, Part, are_in_range, delayed, inserted, is_in_order, optional_before }
import ./job { Time, end_of_time }
import ./ledger { Rates, Slot }
import ./rate { Rank, Rate, clearly_above, is_exact, ranks_are_wrong, top_rank }
import ./rows {
  below_lane, from_lane, highest_lane, least, least_below, least_except, least_from, lowest_lane,
}
import ./word { Word }

// What one job still needs, and the rank of the refinement that it would give up first.
pub data Demand { slot: Slot, deadline: Time, cycles: Both, rank: Rank }

// Where a job is. Inserting another job may move it.
pub data Place { leaf: u32, lane: u32 }

// Where a new job would go.
pub data Spot {
  place: Place,

  // The cycles that it could have by its deadline if every refinement made way for it.
  room: Int,

  // Cycles that it could have if none did. There may be more.
  unplanned: Int,

  // The lowest rank of the refinements near it, or before it if the root is a leaf.
  rival: Int,

  // The leaf's work that would come before it.
  before: Both,
}

pub type SpareTree<W: Word, n> {
  nodes: List<Node<W, n>>,
  free: List<u32> = [],
  root: u32 = 0,
  first_leaf: u32 = 0,

  // The number of levels above the leaves.
  height: Int = 0,
  pub readonly size: Int = 0,

  // Times are stored as cycles since this one, and latest starts have the word's bias added too.
  pub readonly epoch: Time = 0,

  // When the root's work did start, if it had run without a break until now.
  start: Both,

  // The cycles from the epoch to the end of the plan.
  length: Int = 0,
  pub readonly bookings: ProofOnly<List<Booking>> = proof_only([]),

  // How far the first job has run.
  pub readonly now: ProofOnly<Int> = proof_only(0),

  // These have an item for each node.
  spans: ProofOnly<List<Span>> = proof_only([Span { level: 0, low: 0, high: 0 }]),
  origins: ProofOnly<List<Origin>>,
}

// Whether the nodes hold just what `bookings` says.
internal spec fn SpareTree.is_valid(self) -> Bool {
  opaque

  claim if result { @size == @bookings.size } by {
    if @has_shape() { node_is_well_shaped(self, @root) }
  }

  @has_layout(no_node) and @is_sound()
}

internal spec fn SpareTree.is_in_range(self) -> Bool {
  are_in_range(@bookings, @epoch, @now, W.horizon)
}

internal spec fn SpareTree.booking(self, position: Int) -> Booking {
  if 0 <= position < @bookings.size { return @bookings[position] }
  Booking { slot: 0, deadline: 0, mandatory_end: 0, planned_end: 0 }
}

// The position of the job that's at a place, or -1 if there's none.
internal spec fn SpareTree.position(self, place: Place) -> Int {
  position = @high(place.leaf) - 1 - place.lane
  if @level(place.leaf) == 0 and @low(place.leaf) <= position { position } else { -1 }
}

internal spec fn SpareTree.has_job(self, place: Place) -> Bool { 0 <= @position(place) < @size }

// When the work of a job at this position would begin.
internal spec fn SpareTree.begin(self, part: Part, position: Int, now: Int) -> Int {
  if position == 0 { now } else { @booking(position - 1).end(part) }
}

internal spec fn SpareTree.can_all_spare(
  self,
  part: Part,
  from: Int,
  to: Int,
  cycles: Int,
) -> Bool {
  every j in from..to { @booking(j).spare(part) >= cycles }
}

// Whether one of these jobs has just this much to spare after the mandatory work.
internal spec fn SpareTree.has_one_with(self, from: Int, to: Int, spare: Int) -> Bool {
  any j in from..to { @booking(j).spare(:mandatory) == spare }
}

// Whether `room` is the least of `limit` and what mandatory work can spare from a position on.
internal spec fn SpareTree.has_room(self, from: Int, limit: Int, room: Int) -> Bool {
  room <= limit
    and @can_all_spare(:mandatory, from, @size, room)
    and (room == limit or @has_one_with(from, @size, room))
}

internal spec fn SpareTree.is_due_after(self, from: Int, time: Int) -> Bool {
  every j in from..@size { @booking(j).deadline > time }
}

// The position that a new job would have at a spot.
internal spec fn SpareTree.gap(self, spot: Spot) -> Int { @high(spot.place.leaf) - spot.place.lane }

// Whether a job with this deadline belongs at a spot.
internal spec fn SpareTree.is_spot(self, spot: Spot, now: Int, deadline: Int) -> Bool {
  (leaf, gap) = (spot.place.leaf, @gap(spot))
  @level(leaf) == 0
    and 0 <= @low(leaf) <= gap <= @size
    and (gap == 0 or (gap > @low(leaf) and @booking(gap - 1).deadline <= deadline))
    and @is_due_after(gap, deadline)
    and spot.before.mandatory == @work_in_leaf(:mandatory, spot, now)
    and spot.before.planned == @work_in_leaf(:planned, spot, now)
}

spec fn SpareTree.work_in_leaf(self, part: Part, spot: Spot, now: Int) -> Int {
  if @size == 0 { return 0 }
  @begin(part, @gap(spot), now) - @epoch + W.bias - @origin(part, spot.place.leaf)
}

internal fn SpareTree.new() -> SpareTree<W, n> {
  require 4 <= n <= 64, n % 4 == 0
  claim result.is_valid() and result.size == 0

  origin: ProofOnly<List<Origin>> = proof_only([Origin { mandatory: W.bias, planned: W.bias }])
  SpareTree { nodes: [Node.empty()], start: twice(W.bias), origins: origin }
}

internal fn SpareTree.first(self) -> Place {
  proved require @is_valid() and @size > 0
  claim @position(result) == 0

  proof lane_is_right(self, @first_leaf, 0)
  Place { leaf: @first_leaf, lane: u32(@nodes[@first_leaf].header.size - 1) }
}

internal fn SpareTree.slot(self, place: Place) -> Slot {
  proved require @is_valid() and @has_job(place)
  claim result == @booking(@position(place)).slot

  @nodes[place.leaf].children[place.lane].int()
}

// The job that's this many behind the first, or the last in the same leaf if that's nearer.
internal inline fn SpareTree.soon_after(self, first: Place, distance: u32) -> Place {
  proved require @is_valid() and @has_job(first)
  claim @has_job(result)

  Place { ..first, lane: first.lane - min(first.lane, distance) }
}

internal fn SpareTree.deadline(self, place: Place) -> Time {
  proved require @is_valid() and @has_job(place)
  claim result == @booking(@position(place)).deadline

  @epoch + @nodes[place.leaf].deadlines[place.lane].int()
}

internal inline fn SpareTree.place_of(self, slot: Slot, leaf: Int) -> Place {
  proved require @is_valid() and 0 <= slot <= W.most
  claim @has_job(result) and @booking(@position(result)).slot == slot

  // That a record has the right leaf isn't proved.
  if u32.of(leaf) is some(index) and @nodes.get(index) is some(node) {
    place = Place { leaf: index, lane: u32(lowest_lane(rows.mask_equal(node.children, slot))) }
    if @is_job(place) {
      proof lane_is_right(self, index, place.lane)
      return place
    }
  }

  panic("a job is in the leaf that its record names")
}

inline fn SpareTree.is_job(self, place: Place) -> Bool {
  proved require @is_valid()
  claim result == @has_job(place)

  @nodes.get(place.leaf) is some(node) and node.header.is_leaf and place.lane < node.header.size
}

// Whether it's likely to have too many jobs for the cache.
internal fn SpareTree.is_large(self) -> Bool { @height > 1 }

// Lists the jobs, from the earliest deadline to the latest.
internal fn SpareTree.places(self) -> List<Place> {
  proved require @is_valid()
  claim result.size == @size and every j in 0..@size { @position(result[j]) == j }

  var places = List<Place>()
  @list_places(@root, @height, edit places)
  places
}

fn SpareTree.list_places(self, index: u32, level: Int, edit places: List<Place>) {
  decreases level
  proved require @is_valid() and @level(index) == level >= 0 and places.size == @low(index)
  proved require every j in 0..places.size { @position(places[j]) == j }
  claim places.size == @high(index) and every j in 0..places.size { @position(places[j]) == j }

  for lane in reverse 0..@nodes[index].header.size {
    invariant places.size == @edge(index, lane)

    proof lane_is_right(self, index, lane)
    if level > 0 {
      // allow(deep-input): each call goes down a level of the tree.
      @list_places(u32(@nodes[index].children[lane].int()), level - 1, edit places)
    } else {
      places.push(Place { leaf: index, lane: u32(lane) })
    }
  }
}

// Whether this deadline is near enough to be stored.
internal fn SpareTree.can_hold(self, now: Time, deadline: Time) -> Bool {
  deadline - (if @size == 0 { now } else { @epoch }) <= W.horizon
}

// The cycles that can be added before the plan runs past the horizon. Mandatory work may take it up
// to another horizon further.
internal fn SpareTree.headroom(self) -> Int {
  proved require @is_valid()
  claim optional_before(@bookings, @size) + result <= W.horizon

  W.horizon - if @size == 0 { 0 } else { @length }
}

// The work in a node that comes before one of its children.
fn SpareTree.work_before_child(self, index: Int, lane: Int) -> Both {
  spec child = @child(index, lane)

  proved require @has_ranges() and @level(index) > 0 and 0 <= lane < @count(index)
  claim result.mandatory == @origin(:mandatory, child) - @origin(:mandatory, index)
  claim result.planned == @origin(:planned, child) - @origin(:planned, index)
  claim @origin_fits(child) and @origin_fits(index)

  proof {
    lane_is_inside_node(self, index, lane)
    node_is_not_empty(self, child)
    lane_is_in_range(self, :mandatory, index, lane)
    lane_is_in_range(self, :planned, index, lane)
    lane_is_in_range(self, :mandatory, child, 0)
    lane_is_in_range(self, :planned, child, 0)
  }

  node = @nodes[index]
  @nodes[node.children[lane].int()].header.latest_start.minus(node.latest_start(lane))
}

// The work in a leaf up to and including one of its jobs.
fn SpareTree.work_through_job(self, leaf: Int, lane: Int) -> Both {
  spec job = @booking(@edge(leaf, lane + 1))

  proved require @has_ranges() and @has_jobs() and @level(leaf) == 0 and 0 <= lane < @count(leaf)
  claim result.mandatory == job.mandatory_end - @epoch + W.bias - @origin(:mandatory, leaf)
  claim result.planned == job.planned_end - @epoch + W.bias - @origin(:planned, leaf)
  claim 0 <= result.mandatory <= 2 * W.horizon and 0 <= result.planned <= 2 * W.horizon

  proof { lane_is_in_range(self, :planned, leaf, lane) }

  node = @nodes[leaf]
  twice(node.deadlines[lane].int() + W.bias).minus(node.latest_start(lane))
}

// A job goes after any others that have the same deadline.
internal inline fn SpareTree.find(self, now: Time, deadline: Time) -> Spot {
  spec gap = @gap(result)

  proved require @is_valid() and (@size == 0 or @now == now) and deadline >= now
  claim @is_spot(result, now, deadline)
  claim @has_room(gap, deadline - max(now, @begin(:mandatory, gap, now)), result.room)

  proof lane_is_right(self, @root, 0)
  window = deadline - now
  if @size == 0 {
    place = Place { leaf: @root, lane: 0 }
    return Spot { place, room: window, unplanned: window, rival: top_rank, before: twice(0) }
  }

  proof valid_origin_fits(self, @root)
  prove every k in 0..n { @latest(:planned, @root, k) >= W.bias - W.horizon } by {
    lane_is_in_range(self, :planned, @root, k)
  }

  due = min(deadline - @epoch, W.horizon)
  var index: Int = @root, start = @start, room = window
  var lane = rows.first_at_most(@nodes[index].deadlines, due)

  // These two only guide a guess, so the root's view is near enough.
  unplanned = least_below(@nodes[index].planned, min(lane + min(@height, 1), n)) - start.planned
  rival = if @height == 0 {
    least_from(@nodes[index].ranks, lane)
  } else {
    @nodes[index].ranks[min(lane, @nodes[index].header.size - 1)].int()
  }

  for depth in 0..@height {
    invariant @level(index) == @height - depth
    invariant start.mandatory == @origin(:mandatory, index)
      and start.planned == @origin(:planned, index)
    invariant 0 <= lane <= n and (lane == n or @cell(index, lane).due <= due)
    invariant every k in 0..lane { @cell(index, k).due > due }
    invariant @is_due_after(@high(index), deadline) and @has_room(@high(index), window, room)
    invariant @low(index) == 0 or @booking(@low(index)).deadline <= deadline

    proof lane_is_right(self, index, 0)
    node = @nodes[index]
    lane = min(lane, node.header.size - 1)
    proof lane_is_right(self, index, lane)
    proof lane_divides_jobs(self, index, lane, deadline)
    room = @room_before(index, lane, start.mandatory, room)
    start = start.plus(@work_before_child(index, lane))
    index = node.children[lane].int()
    lane = rows.first_at_most(@nodes[index].deadlines, due)
  }

  proof {
    lane_is_right(self, index, 0)
    lane_is_right(self, index, @count(index))
    lane_is_right(self, index, @count(index) - 1)
    prove lane <= @count(index)
    lane_is_right(self, index, lane)
    lane_divides_jobs(self, index, lane, deadline)
    valid_origin_fits(self, index)
    valid_is_sound(self)
    times_are_in_range(self, @high(index) - lane - 1, 0)
  }

  before = if lane < @nodes[index].header.size {
    @work_through_job(index, lane)
  } else {
    twice(now - @epoch + W.bias).minus(start)
  }

  own = twice(deadline - @epoch + W.bias).minus(start).minus(before)
  Spot {
    place: Place { leaf: u32(index), lane: u32(lane) },
    room: @room_before(index, lane, start.mandatory, min(room, own.mandatory)),
    unplanned: min(unplanned, own.planned),
    rival,
    before,
  }
}

// Cuts `room` down to what the mandatory work in a node's lanes below `end` can spare.
inline fn SpareTree.room_before(self, index: Int, end: Int, start: Int, room: Int) -> Int {
  proved require @is_valid() and @is_live(index) and 0 <= end <= @count(index)
  proved require start == @origin(:mandatory, index) and @size > 0
  proved require end == 0 or @level(index) == 0 or @edge(index, end) > 0
  claim result <= room and @can_all_spare(:mandatory, @edge(index, end), @high(index), result)
  claim result == room or @has_one_with(@edge(index, end), @high(index), result)

  proof lane_is_right(self, index, 0)
  proof valid_origin_fits(self, index)
  prove every k in 0..end { @latest(:mandatory, index, k) - start >= -W.horizon } by {
    lane_is_in_range(self, :mandatory, index, k)
  }

  spare = least_below(@nodes[index].mandatory, end) - start
  proof lanes_can_spare(self, :mandatory, index, end, spare)
  prove every k in 0..end {
    if @latest(:mandatory, index, k) == spare + start {
      @has_one_with(@edge(index, end), @high(index), spare)
    }
  } by {
    lane_is_right(self, index, k)
    prove @edge(index, end) <= @edge(index, k + 1) by {
      unfold @is_valid()
      edges_fall(self, index, k + 1, end)
    }

    lane_is_tight(self, index, k)
  }

  if end > 0 { min(room, spare) } else { room }
}
