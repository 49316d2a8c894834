// The tree of spare time. It's a B-tree of the open jobs in order of deadline, and each node keeps
// what it knows about its children in rows, so that it can look at them all at once.
//
// Lanes run from the latest deadline to the earliest. So the first job is in the last lane that's
// in use, where it can be removed without moving the others.
import hint
import ./job { Time }
import ./ledger { Slot }
import ./rate { Rate, is_exact, top_rank }
import ./rows { below_lane, from_lane, highest_lane, least, least_below, least_from, lowest_lane }
import ./word { Word }

// A number for the mandatory work alone, and one for all of the planned work, which includes it.
pub data Both { mandatory: Int, planned: Int }

inline fn twice(number: Int) -> Both { Both { mandatory: number, planned: number } }

inline fn Both.plus(self, other: Both) -> Both {
  Both { mandatory: @mandatory + other.mandatory, planned: @planned + other.planned }
}

inline fn Both.minus(self, other: Both) -> Both {
  Both { mandatory: @mandatory - other.mandatory, planned: @planned - other.planned }
}

// What one job still needs, and the rank of the refinement that it would give up first.
pub data Demand { slot: Slot, deadline: Time, cycles: Both, rank: Int }

// Where a job is. Inserting another job may move it.
pub data Place { leaf: u32, lane: u32 }

// Where a new job would go. `room` is the cycles that it could have by its deadline, `before` is
// the leaf's work that would come before it, and `rival` is the lowest rank of any earlier
// refinement.
pub data Spot { place: Place, room: Both, before: Both, rival: Int }

// The first job that the plan would make late, how many cycles it has to spare, which is less than
// none, and the job that has the weakest refinement up to and including it.
pub data Overload { late: Place, spare: Int, weakest: Place }

// A lane describes one job in a leaf, and all of a child's jobs in any other node.
type Node<W: Word, n> {
  // The earliest deadline. Along the path to the first job it may be out of date, and isn't read.
  deadlines: [W; n],

  // The latest that the node's work could start, with none of the lane's jobs made late. Work that
  // has already run still counts, so that running a job doesn't change these.
  mandatory: [W; n],
  planned: [W; n],

  // The lowest rank of any planned refinement.
  ranks: [W; n],

  // A job's slot, or a node's index.
  children: [W; n],
}

// A node's other fields are kept apart, so that its rows fill whole cache lines.
type Header {
  size: u32 = 0,
  parent: u32 = 0,
  lane: u32 = 0,

  // The least of the node's latest starts, as its parent last saw them. The parent's lane is lower
  // than this by the work that comes before the node.
  latest_start: Both = Both { mandatory: 0, planned: 0 },

  // Only worked out when ranks can't tell, and forgotten when the node changes.
  weakest: Weakest? = none,
}

type Weakest { place: Place, rate: Rate }

pub type SpareTree<W: Word, n> {
  nodes: List<Node<W, n>>,
  headers: List<Header> = [Header {}],
  free: List<u32> = [],
  root: u32 = 0,
  first_leaf: u32 = 0,

  // The number of levels above the leaves.
  height: Int = 0,
  pub readonly size: Int = 0,

  // Times are stored as cycles since this one, and latest starts have the word's bias added too.
  epoch: Time = 0,

  // When the root's work did start, if it had run without a break until now.
  start: Both = Both { mandatory: 0, planned: 0 },

  // The cycles from the epoch to the end of the plan.
  length: Int = 0,

  // Whether the root's latest start may be that of a job that has been removed.
  is_out_of_date: Bool = false,
}

fn Node.empty() -> Node<W, n> {
  most = [W.from(W.most); n]
  Node { deadlines: [0; n], mandatory: most, planned: most, ranks: most, children: [0; n] }
}

inline fn Node.latest_start(self, lane: Int) -> Both {
  Both { mandatory: @mandatory[lane].int(), planned: @planned[lane].int() }
}

inline fn Node.insert(
  edit self,
  lane: Int,
  deadline: Int,
  latest_start: Both,
  rank: Int,
  child: Int,
) {
  rows.insert(edit @deadlines, lane, deadline)
  rows.insert(edit @mandatory, lane, latest_start.mandatory)
  rows.insert(edit @planned, lane, latest_start.planned)
  rows.insert(edit @ranks, lane, rank)
  rows.insert(edit @children, lane, child)
}

inline fn Node.clear(edit self, lane: Int) {
  @deadlines[lane] = 0
  @mandatory[lane] = W.from(W.most)
  @planned[lane] = W.from(W.most)
  @ranks[lane] = W.from(W.most)
  @children[lane] = 0
}

pub fn SpareTree.new() -> SpareTree<W, n> {
  require 4 <= n <= 64

  SpareTree { nodes: [Node.empty()] }
}

pub inline fn SpareTree.first(self) -> Place {
  Place { leaf: @first_leaf, lane: @headers[@first_leaf].size - 1 }
}

pub inline fn SpareTree.slot(self, place: Place) -> Slot {
  @nodes[place.leaf].children[place.lane].int()
}

pub inline fn SpareTree.deadline(self, place: Place) -> Time {
  @epoch + @nodes[place.leaf].deadlines[place.lane].int()
}

pub inline fn SpareTree.place_of(self, slot: Slot, leaf: Int) -> Place {
  lane = lowest_lane(rows.mask_equal(@nodes[leaf].children, W.from(slot)))
  Place { leaf: u32(leaf), lane: u32(lane) }
}

// Lists the jobs, from the earliest deadline to the latest.
pub fn SpareTree.places(self) -> List<Place> {
  var level: List<u32> = [@root]
  for _ in 0..@height {
    level = level.flat_map(index => {
      @nodes[index].children[..@headers[index].size].reversed().map(child => u32(child.int()))
    })
  }

  var places = List<Place>()
  for leaf in level {
    for lane in reverse 0..@headers[leaf].size { places.push(Place { leaf, lane }) }
  }

  places
}

// Whether this deadline is near enough to be stored.
pub inline fn SpareTree.can_hold(self, now: Time, deadline: Time) -> Bool {
  deadline - (if @size == 0 { now } else { @epoch }) <= W.horizon
}

// The cycles that can be added before the plan runs past the horizon. Mandatory work may take it up
// to another horizon further.
pub inline fn SpareTree.headroom(self) -> Int {
  W.horizon - if @size == 0 { 0 } else { @length }
}

// The work in a node that comes before one of its children.
inline fn SpareTree.work_before_child(self, index: Int, lane: Int) -> Both {
  node = @nodes[index]
  @headers[node.children[lane].int()].latest_start.minus(node.latest_start(lane))
}

// The work in a leaf up to and including one of its jobs.
inline fn SpareTree.work_through_job(self, leaf: Int, lane: Int) -> Both {
  node = @nodes[leaf]
  twice(node.deadlines[lane].int() + W.bias).minus(node.latest_start(lane))
}

// A job goes after any others that have the same deadline.
pub inline fn SpareTree.find(self, now: Time, deadline: Time) -> Spot {
  require deadline >= now

  if @size == 0 {
    return Spot {
      place: Place { leaf: @root, lane: 0 },
      room: twice(deadline - now),
      before: twice(0),
      rival: top_rank,
    }
  }

  due = W.from(min(deadline - @epoch, W.horizon))
  var index: Int = @root, start = @start, room = twice(deadline - now), rival: Int = top_rank
  for _ in 0..@height {
    lane =
      min(rows.mask_above(@nodes[index].deadlines, due).count_ones(), Int(@headers[index].size) - 1)
    room = @room_before_lanes(index, lane, start, room)
    rival = min(rival, least_from(@nodes[index].ranks, lane + 1))
    start = start.plus(@work_before_child(index, lane))
    index = @nodes[index].children[lane].int()
  }

  lane = rows.mask_above(@nodes[index].deadlines, due).count_ones()
  before = if lane < @headers[index].size {
    @work_through_job(index, lane)
  } else {
    twice(now - @epoch + W.bias).minus(start)
  }

  own = twice(deadline - @epoch + W.bias).minus(start).minus(before)
  room = Both {
    mandatory: min(room.mandatory, own.mandatory),
    planned: min(room.planned, own.planned),
  }

  Spot {
    place: Place { leaf: u32(index), lane: u32(lane) },
    room: @room_before_lanes(index, lane, start, room),
    before,
    rival: min(rival, least_from(@nodes[index].ranks, lane)),
  }
}

// Cuts `room` down to what the jobs in the lanes below `end` can spare.
inline fn SpareTree.room_before_lanes(self, index: Int, end: Int, start: Both, room: Both) -> Both {
  if end == 0 { return room }
  Both {
    mandatory: min(room.mandatory, least_below(@nodes[index].mandatory, end) - start.mandatory),
    planned: min(room.planned, least_below(@nodes[index].planned, end) - start.planned),
  }
}

// Calls `placed` with the slot and the leaf of the new job, and of any that move to another leaf.
pub inline fn SpareTree.insert(
  edit self,
  now: Time,
  spot: Spot,
  demand: Demand,
  placed: fn(Slot, Int),
) {
  if @size == 0 { (@epoch, @start, @length) = (now, twice(W.bias), 0) }
  @length += demand.cycles.planned
  @size += 1

  leaf = spot.place.leaf
  deadline = demand.deadline - @epoch
  latest_start = twice(deadline + W.bias).minus(spot.before).minus(demand.cycles)
  edit node = @nodes[leaf]
  node.insert(spot.place.lane, deadline, latest_start, demand.rank, demand.slot)
  rows.lower(edit node.mandatory, spot.place.lane, demand.cycles.mandatory)
  rows.lower(edit node.planned, spot.place.lane, demand.cycles.planned)
  @headers[leaf].size += 1
  placed(demand.slot, leaf)

  @climb(leaf, (edit parent, lane) => {
    rows.lower(edit parent.mandatory, lane, demand.cycles.mandatory)
    rows.lower(edit parent.planned, lane, demand.cycles.planned)
  }, true)

  if @headers[leaf].size == n {
    hint.cold_path()
    earlier = @split_upward(leaf)
    for slot in @nodes[earlier].children[..n / 2] { placed(slot.int(), earlier) }
  }
}

// Tells a leaf's ancestors that it has changed. `shift` moves the latest starts of the later jobs.
inline fn SpareTree.climb(
  edit self,
  leaf: Int,
  shift: fn(edit Node<W, n>, Int),
  with_mandatory: Bool,
) {
  var index = leaf
  for level in 0..=@height {
    edit header = @headers[index]
    header.weakest = none
    before = header.latest_start
    header.latest_start.planned = least(@nodes[index].planned)
    if with_mandatory {
      header.latest_start.mandatory = least(@nodes[index].mandatory)
    }

    if level == @height { break }

    change = header.latest_start.minus(before)
    rank = least(@nodes[index].ranks)
    lane = Int(header.lane)
    edit parent = @nodes[header.parent]
    latest_start = parent.latest_start(lane).plus(change)
    shift(edit parent, lane)
    rows.put(edit parent.planned, lane, latest_start.planned)
    if with_mandatory {
      rows.put(edit parent.mandatory, lane, latest_start.mandatory)
    }

    rows.put(edit parent.ranks, lane, rank)
    index = header.parent
  }
}

// Gives a job more planned cycles. `rank` is that of its weakest refinement from now on.
pub inline fn SpareTree.add_work(edit self, place: Place, cycles: Int, rank: Int) {
  @length += cycles
  rows.lower(edit @nodes[place.leaf].planned, Int(place.lane) + 1, cycles)
  rows.put(edit @nodes[place.leaf].ranks, place.lane, rank)
  @climb(place.leaf, (edit parent, lane) => rows.lower(edit parent.planned, lane, cycles), false)
}

pub inline fn SpareTree.drop_work(edit self, place: Place, cycles: Int, rank: Int) {
  @length -= cycles
  rows.raise(edit @nodes[place.leaf].planned, Int(place.lane) + 1, cycles)
  rows.put(edit @nodes[place.leaf].ranks, place.lane, rank)
  @climb(place.leaf, (edit parent, lane) => rows.raise(edit parent.planned, lane, cycles), false)
}

// Notes that the first job has spent these cycles on refinements, while the mandatory work waited.
pub inline fn SpareTree.delay_mandatory(edit self, cycles: Int) { @start.mandatory += cycles }

// Removes the first job, which has just finished its planned work. The nodes above it aren't told
// until `catch_up`.
pub inline fn SpareTree.remove_first(edit self, now: Time) {
  first = @first()
  @is_out_of_date |= @deadline(first) - now == @spare()
  @nodes[first.leaf].clear(first.lane)
  @headers[first.leaf].size = first.lane
  @size -= 1
  if (first.lane == 0) & (@height > 0) { @remove_first_leaf() }
}

// Brings the nodes above the first job up to date, which has to be done between running jobs and
// inserting one. `rank` is that of the first job's weakest refinement, which running can change.
pub inline fn SpareTree.catch_up(edit self, rank: Int) {
  first = @first()
  rows.put(edit @nodes[first.leaf].ranks, first.lane, rank)
  @climb(first.leaf, (edit _, _) => {}, true)
  @is_out_of_date = false
}

// How much longer the first job could take with no job made late. It's negative in an overload.
inline fn SpareTree.spare(self) -> Int { @headers[@root].latest_start.planned - @start.planned }

pub inline fn SpareTree.is_overloaded(self) -> Bool { @spare() < 0 }

// Whether the first job could have this many more cycles, with no job made late.
pub inline fn SpareTree.can_spare(edit self, cycles: Int) -> Bool {
  if @is_out_of_date & (cycles > @spare()) {
    @climb(@first_leaf, (edit _, _) => {}, false)
    @is_out_of_date = false
  }

  cycles <= @spare()
}

// When a leaf's planned work did start.
inline fn SpareTree.start_of(self, leaf: u32) -> Int {
  var index = leaf, start = @start.planned
  for _ in 0..@height {
    header = @headers[index]
    start += header.latest_start.planned - @nodes[header.parent].planned[header.lane].int()
    index = header.parent
  }

  start
}

// How long before its deadline a job is planned to end.
pub inline fn SpareTree.spare_at(self, place: Place) -> Int {
  @nodes[place.leaf].planned[place.lane].int() - @start_of(place.leaf)
}

// The first job that would be late if this one had that many more cycles.
pub inline fn SpareTree.first_late_with(self, place: Place, cycles: Int) -> Place? {
  var index = place.leaf, level = 0, start = @start_of(place.leaf) + cycles
  var late = below_lane(rows.mask_below(@nodes[index].planned, W.from(start)), Int(place.lane) + 1)
  while late == 0 {
    if level == @height { return none }
    header = @headers[index]
    index = header.parent
    start -= header.latest_start.planned - @nodes[index].planned[header.lane].int()
    late = below_lane(rows.mask_below(@nodes[index].planned, W.from(start)), header.lane)
    level += 1
  }

  for _ in 0..level {
    start += @work_before_child(index, highest_lane(late)).planned
    index = u32(@nodes[index].children[highest_lane(late)].int())
    late = rows.mask_below(@nodes[index].planned, W.from(start))
  }

  Place { leaf: index, lane: u32(highest_lane(late)) }
}

// The lowest rank of any refinement up to and including this job's.
pub inline fn SpareTree.lowest_rank_through(self, place: Place) -> Int {
  var index = place.leaf, lowest = least_from(@nodes[index].ranks, place.lane)
  for _ in 0..@height {
    header = @headers[index]
    index = header.parent
    lowest = min(lowest, least_from(@nodes[index].ranks, Int(header.lane) + 1))
  }

  lowest
}

// The plan must be overloaded. Between equal rates, the job that runs later has the weaker one.
pub inline fn SpareTree.first_overload(edit self, rate_of: fn(Slot) -> Rate) -> Overload {
  // The best so far is in `holder`, at `holder_level`, in a lane from `holder_start` on.
  var lowest: Int = top_rank, holder = 0, holder_level = 0, holder_start = 0
  var index: Int = @root, start = @start.planned, lane = 0
  for level in reverse 0..=@height {
    node = @nodes[index]
    lane = highest_lane(rows.mask_below(node.planned, W.from(start)))
    earlier = lane + Int(level > 0)
    rank = least_from(node.ranks, earlier)
    is_lowest = rank <= lowest
    holder = if is_lowest { index } else { holder }
    holder_level = if is_lowest { level } else { holder_level }
    holder_start = if is_lowest { earlier } else { holder_start }
    lowest = min(lowest, rank)
    if level == 0 { break }

    index = node.children[lane].int()
    start += @headers[index].latest_start.planned - node.planned[lane].int()
  }

  if lowest == top_rank { panic("the mandatory work fits by itself") }
  late = Place { leaf: u32(index), lane: u32(lane) }
  spare = @nodes[index].planned[lane].int() - start
  if not is_exact(lowest) {
    hint.cold_path()
    return Overload { late, spare, weakest: @weakest_by_rate(late, lowest, rate_of) }
  }

  lane = lowest_lane(from_lane(rows.mask_equal(@nodes[holder].ranks, W.from(lowest)), holder_start))
  for _ in 0..holder_level {
    holder = @nodes[holder].children[lane].int()
    lane = lowest_lane(rows.mask_equal(@nodes[holder].ranks, W.from(lowest)))
  }

  Overload { late, spare, weakest: Place { leaf: u32(holder), lane: u32(lane) } }
}

// Finds the weakest refinement up to and including `last`, where the lowest rank isn't exact.
fn SpareTree.weakest_by_rate(
  edit self,
  last: Place,
  rank: Int,
  rate_of: fn(Slot) -> Rate,
) -> Place {
  var index = last.leaf, weakest = @weakest_in(index, 0, last.lane, rank, none, rate_of)
  for level in 1..=@height {
    earlier = Int(@headers[index].lane) + 1
    index = @headers[index].parent
    weakest = @weakest_in(index, level, earlier, rank, weakest, rate_of)
  }

  weakest?.place else panic("some refinement has the lowest rank")
}

// Compares `later` with the refinements in a node's lanes from `start` on whose ranks are close to
// `rank`. None of those lanes has a lower rank.
simd fn SpareTree.weakest_in(
  edit self,
  index: u32,
  level: Int,
  start: Int,
  rank: Int,
  later: Weakest?,
  rate_of: fn(Slot) -> Rate,
) -> Weakest? {
  var weakest = later
  var lanes = from_lane(rows.mask_below(@nodes[index].ranks, W.from(rank + 2)), start)
  while lanes != 0 {
    lane = lowest_lane(lanes)
    lanes &= lanes - 1
    child = @nodes[index].children[lane].int()
    if level > 0 and @headers[child].weakest is none {
      // allow(may-not-terminate): each call goes down a level of the tree.
      @headers[child].weakest = @weakest_in(u32(child), level - 1, 0, rank, none, rate_of)
    }

    found = if level == 0 {
      Weakest { place: Place { leaf: index, lane: u32(lane) }, rate: rate_of(child) }
    } else {
      @headers[child].weakest else panic("a lane's rank is that of a job below it")
    }

    if weakest is not some(so_far) or found.rate.is_below(so_far.rate) { weakest = found }
  }

  weakest
}

// Splits a full leaf, and any nodes above it that fill up in turn. Returns the new leaf.
simd fn SpareTree.split_upward(edit self, leaf: u32) -> u32 {
  earlier = @split(leaf, 0)
  if leaf == @first_leaf { @first_leaf = earlier }

  var index = @headers[leaf].parent, level = 1
  while @headers[index].size == n {
    _ = @split(index, level)
    index = @headers[index].parent
    level += 1
  }

  earlier
}

// Moves a node's earlier half to a new node beside it, and returns that.
inline fn SpareTree.split(edit self, later: u32, level: Int) -> u32 {
  if later == @root { @grow() }

  half = n / 2
  moved_work = if level == 0 {
    @work_through_job(later, half)
  } else {
    @work_before_child(later, half - 1)
  }

  earlier = @allocate()
  @nodes.edit_two(later, earlier, (from, to) => {
    for k in 0..half {
      to.deadlines[k] = replace(edit from.deadlines[half + k], 0)
      to.mandatory[k] = replace(edit from.mandatory[half + k], W.from(W.most))
      to.planned[k] = replace(edit from.planned[half + k], W.from(W.most))
      to.ranks[k] = replace(edit from.ranks[half + k], W.from(W.most))
      to.children[k] = replace(edit from.children[half + k], 0)
    }

    rows.raise(edit from.mandatory, half, moved_work.mandatory)
    rows.raise(edit from.planned, half, moved_work.planned)
  })

  @headers[later].size = u32(half)
  @headers[earlier].size = u32(half)
  if level > 0 { @adopt(earlier, 0) }

  (parent, lane) = (@headers[later].parent, Int(@headers[later].lane))
  work_before = @work_before_child(parent, lane)
  @nodes[parent].insert(lane, 0, twice(0), 0, 0)
  @headers[parent].size += 1
  @describe(later, parent, lane, work_before.plus(moved_work))
  @describe(earlier, parent, lane + 1, work_before)
  @adopt(parent, lane)
  earlier
}

// Fills in a node's lane in its parent.
inline fn SpareTree.describe(edit self, index: u32, parent: u32, lane: Int, work_before: Both) {
  own = Both { mandatory: least(@nodes[index].mandatory), planned: least(@nodes[index].planned) }
  @headers[index].latest_start = own
  @nodes[parent].deadlines[lane] = @nodes[index].deadlines[Int(@headers[index].size) - 1]
  @nodes[parent].mandatory[lane] = W.from(own.mandatory - work_before.mandatory)
  @nodes[parent].planned[lane] = W.from(own.planned - work_before.planned)
  @nodes[parent].ranks[lane] = W.from(least(@nodes[index].ranks))
  @nodes[parent].children[lane] = W.from(index)
}

// Tells a node's children where they are, from this lane on.
fn SpareTree.adopt(edit self, parent: u32, start: Int) {
  for lane in start..Int(@headers[parent].size) {
    edit header = @headers[@nodes[parent].children[lane].int()]
    (header.parent, header.lane) = (parent, u32(lane))
  }
}

// Puts a new root above the old one.
fn SpareTree.grow(edit self) {
  root = @allocate()
  @describe(@root, root, 0, twice(0))
  @headers[root].size = 1
  @headers[root].latest_start = @headers[@root].latest_start
  @adopt(root, 0)
  @root = root
  @height += 1
}

fn SpareTree.allocate(edit self) -> u32 {
  if @free.pop() is some(index) {
    @headers[index] = Header {}
    return index
  }

  @nodes.push(Node.empty())
  @headers.push(Header {})
  u32(@nodes.size - 1)
}

// Frees the first leaf, which is empty, with any nodes that leaves empty, and a root with one
// child.
fn SpareTree.remove_first_leaf(edit self) {
  hint.no_inline()

  var index = @first_leaf
  while @headers[index].size == 0 {
    @free.push(index)
    index = @headers[index].parent
    @headers[index].size -= 1
    @nodes[index].clear(@headers[index].size)
  }

  while @height > 0 and @headers[@root].size == 1 { @shrink() }
  @first_leaf = @root
  for _ in 0..@height {
    @first_leaf = u32(@nodes[@first_leaf].children[Int(@headers[@first_leaf].size) - 1].int())
  }
}

// Makes the root's only child the root.
fn SpareTree.shrink(edit self) {
  @start = @start.plus(@work_before_child(@root, 0))
  @free.push(@root)
  child = u32(@nodes[@root].children[0].int())
  @nodes[@root].clear(0)
  @root = child
  @height -= 1
}
