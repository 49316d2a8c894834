// The tree of spare time. It's a B-tree of the open jobs in order of deadline, and each node keeps
// what it knows about its children in rows, so that it can look at them all at once.
//
// Lanes run from the latest deadline to the earliest. So the first job is in the last lane that's
// in use, where it can be removed without moving the others.
import hint
import ./job { Time }
import ./ledger { Slot }
import ./rate { Rate, is_exact, top_rank }
import ./rows { below_lane, from_lane, highest_lane, least, least_below, least_from, lowest_lane }
import ./word { Word }

// A number for the mandatory work alone, and one for all of the planned work, which includes it.
pub data Both { mandatory: Int, planned: Int }

inline fn twice(number: Int) -> Both { Both { mandatory: number, planned: number } }

inline fn Both.plus(self, other: Both) -> Both {
  Both { mandatory: @mandatory + other.mandatory, planned: @planned + other.planned }
}

inline fn Both.min(self, other: Both) -> Both {
  Both { mandatory: min(@mandatory, other.mandatory), planned: min(@planned, other.planned) }
}

inline fn Both.minus(self, other: Both) -> Both {
  Both { mandatory: @mandatory - other.mandatory, planned: @planned - other.planned }
}

// What one job still needs, and the rank of the refinement that it would give up first.
pub data Demand { slot: Slot, deadline: Time, cycles: Both, rank: Int }

// Where a job is. Inserting another job may move it.
pub data Place { leaf: u32, lane: u32 }

// Where a new job would go.
pub data Spot {
  place: Place,

  // The cycles that it could have by its deadline if every refinement made way for it.
  room: Int,

  // Cycles that it could have if none did. There may be more.
  unplanned: Int,

  // The lowest rank of the refinements near it or before it.
  rival: Int,

  // The leaf's work that would come before it.
  before: Both,
}

// A job that would be late, and how many cycles it has to spare, which is less than none.
pub data Late { place: Place, spare: Int }

// A lane describes one job in a leaf, and all of a child's jobs in any other node.
type Node<W: Word, n> {
  // The earliest deadline. Along the path to the first job it may be out of date, and isn't read.
  deadlines: [W; n],

  // The latest that the node's work could start, with none of the lane's jobs made late. Work that
  // has already run still counts, so that running a job doesn't change these.
  mandatory: [W; n],
  planned: [W; n],

  // The lowest rank of any planned refinement.
  ranks: [W; n],

  // A job's slot, or a node's index.
  children: [W; n],
  header: Header = Header {},
}

// It takes 64 bytes, so that the rows of a list of nodes all begin on cache lines.
type Header {
  size: Int = 0,
  parent: u32 = 0,
  lane: u32 = 0,

  // The least of the node's latest starts, as its parent last saw them. The parent's lane is lower
  // than this by the work that comes before the node. The root doesn't keep it.
  latest_start: Both = Both { mandatory: 0, planned: 0 },

  // Only worked out when ranks can't tell, and forgotten when the node changes.
  weakest: Weakest? = none,
}

type Weakest { place: Place, rate: Rate }

pub type SpareTree<W: Word, n> {
  nodes: List<Node<W, n>>,
  free: List<u32> = [],
  root: u32 = 0,
  first_leaf: u32 = 0,

  // The number of levels above the leaves.
  height: Int = 0,
  pub readonly size: Int = 0,

  // Times are stored as cycles since this one, and latest starts have the word's bias added too.
  epoch: Time = 0,

  // When the root's work did start, if it had run without a break until now.
  start: Both = Both { mandatory: 0, planned: 0 },

  // The cycles from the epoch to the end of the plan.
  length: Int = 0,
}

fn Node.empty() -> Node<W, n> {
  most = [W.from(W.most); n]
  Node { deadlines: [0; n], mandatory: most, planned: most, ranks: most, children: [0; n] }
}

inline fn Node.latest_start(self, lane: Int) -> Both {
  Both { mandatory: @mandatory[lane].int(), planned: @planned[lane].int() }
}

inline fn Node.least_start(self) -> Both {
  Both { mandatory: least(@mandatory), planned: least(@planned) }
}

inline fn Node.set_latest_start(edit self, lane: Int, latest_start: Both) {
  @mandatory[lane] = W.from(latest_start.mandatory)
  @planned[lane] = W.from(latest_start.planned)
}

// Makes the lanes below `end` wait for this much more work.
inline fn Node.delay(edit self, end: Int, cycles: Both) {
  rows.lower(edit @mandatory, end, cycles.mandatory)
  rows.lower(edit @planned, end, cycles.planned)
}

inline fn Node.make_gap(edit self, lane: Int) {
  rows.make_gap(edit @deadlines, lane)
  rows.make_gap(edit @mandatory, lane)
  rows.make_gap(edit @planned, lane)
  rows.make_gap(edit @ranks, lane)
  rows.make_gap(edit @children, lane)
  @header.size += 1
}

inline fn Node.remove_earliest(edit self) {
  lane = @header.size - 1
  @header.size = lane
  @deadlines[lane] = 0
  @mandatory[lane] = W.from(W.most)
  @planned[lane] = W.from(W.most)
  @ranks[lane] = W.from(W.most)
  @children[lane] = 0
}

pub fn SpareTree.new() -> SpareTree<W, n> {
  require 4 <= n <= 64

  SpareTree { nodes: [Node.empty()] }
}

pub inline fn SpareTree.first(self) -> Place {
  Place { leaf: @first_leaf, lane: u32(@nodes[@first_leaf].header.size - 1) }
}

pub inline fn SpareTree.slot(self, place: Place) -> Slot {
  @nodes[place.leaf].children[place.lane].int()
}

pub inline fn SpareTree.deadline(self, place: Place) -> Time {
  @epoch + @nodes[place.leaf].deadlines[place.lane].int()
}

pub inline fn SpareTree.place_of(self, slot: Slot, leaf: Int) -> Place {
  lane = lowest_lane(rows.mask_equal(@nodes[leaf].children, slot))
  Place { leaf: u32(leaf), lane: u32(lane) }
}

pub inline fn SpareTree.is_large(self) -> Bool { @height > 1 }

// A job in this leaf whose refinement has the lowest rank.
pub inline fn SpareTree.weakest_in_leaf(self, leaf: u32) -> Slot {
  node = @nodes[leaf]
  node.children[lowest_lane(rows.mask_equal(node.ranks, least(node.ranks)))].int()
}

// Lists the jobs, from the earliest deadline to the latest.
pub fn SpareTree.places(self) -> List<Place> {
  var level: List<u32> = [@root]
  for _ in 0..@height {
    level = level.flat_map(index => {
      @nodes[index].children[..@nodes[index].header.size].reversed().map(child => u32(child.int()))
    })
  }

  var places = List<Place>()
  for leaf in level {
    for lane in reverse 0..@nodes[leaf].header.size { places.push(Place { leaf, lane: u32(lane) }) }
  }

  places
}

// Whether this deadline is near enough to be stored.
pub inline fn SpareTree.can_hold(self, now: Time, deadline: Time) -> Bool {
  deadline - (if @size == 0 { now } else { @epoch }) <= W.horizon
}

// The cycles that can be added before the plan runs past the horizon. Mandatory work may take it up
// to another horizon further.
pub inline fn SpareTree.headroom(self) -> Int {
  W.horizon - if @size == 0 { 0 } else { @length }
}

// The work in a node that comes before one of its children.
inline fn SpareTree.work_before_child(self, index: Int, lane: Int) -> Both {
  node = @nodes[index]
  @nodes[node.children[lane].int()].header.latest_start.minus(node.latest_start(lane))
}

// The work in a leaf up to and including one of its jobs.
inline fn SpareTree.work_through_job(self, leaf: Int, lane: Int) -> Both {
  node = @nodes[leaf]
  twice(node.deadlines[lane].int() + W.bias).minus(node.latest_start(lane))
}

// A job goes after any others that have the same deadline.
pub inline fn SpareTree.find(self, now: Time, deadline: Time) -> Spot {
  require deadline >= now

  window = deadline - now
  if @size == 0 {
    place = Place { leaf: @root, lane: 0 }
    return Spot { place, room: window, unplanned: window, rival: top_rank, before: twice(0) }
  }

  due = min(deadline - @epoch, W.horizon)
  var index: Int = @root, start = @start, room = window
  var lane = rows.mask_above(@nodes[index].deadlines, due).count_ones()
  unplanned = least_below(@nodes[index].planned, lane + min(@height, 1)) - start.planned
  rival = if @height == 0 {
    least_from(@nodes[index].ranks, lane)
  } else {
    @nodes[index].ranks[min(lane, @nodes[index].header.size - 1)].int()
  }

  for _ in 0..@height {
    node = @nodes[index]
    lane = min(lane, node.header.size - 1)
    room = node.room_before(lane, start.mandatory, room)
    start = start.plus(@work_before_child(index, lane))
    index = node.children[lane].int()
    lane = rows.mask_above(@nodes[index].deadlines, due).count_ones()
  }

  before = if lane < @nodes[index].header.size {
    @work_through_job(index, lane)
  } else {
    twice(now - @epoch + W.bias).minus(start)
  }

  own = twice(deadline - @epoch + W.bias).minus(start).minus(before)
  Spot {
    place: Place { leaf: u32(index), lane: u32(lane) },
    room: @nodes[index].room_before(lane, start.mandatory, min(room, own.mandatory)),
    unplanned: min(unplanned, own.planned),
    rival,
    before,
  }
}

// Cuts `room` down to what the mandatory work in the lanes below `end` can spare.
inline fn Node.room_before(self, end: Int, start: Int, room: Int) -> Int {
  spare = least_below(@mandatory, end) - start
  if end > 0 { min(room, spare) } else { room }
}

// Calls `placed` with the slot and the leaf of the new job, and of any that move to another leaf.
pub inline fn SpareTree.insert(
  edit self,
  now: Time,
  spot: Spot,
  demand: Demand,
  placed: fn(Slot, Int),
) {
  if @size == 0 { (@epoch, @start, @length) = (now, twice(W.bias), 0) }
  @length += demand.cycles.planned
  @size += 1

  (leaf, deadline) = (spot.place.leaf, demand.deadline - @epoch)
  var index = leaf, lane: Int = spot.place.lane
  var own = twice(deadline + W.bias).minus(spot.before).minus(demand.cycles)
  edit home = @nodes[leaf]
  home.make_gap(lane)
  home.deadlines[lane] = W.from(deadline)
  home.ranks[lane] = W.from(demand.rank)
  home.children[lane] = W.from(demand.slot)
  placed(demand.slot, leaf)

  // Each lane is written after its row has been read, since a vector can't be read just after part
  // of it was written. What it replaces is no lower, or is a copy of the next lane.
  for _ in 0..@height {
    edit node = @nodes[index]
    node.delay(lane, demand.cycles)
    lowest = node.least_start().min(own)
    node.set_latest_start(lane, own)
    change = lowest.minus(replace(edit node.header.latest_start, lowest))
    node.header.weakest = none
    (index, lane) = (node.header.parent, node.header.lane)

    edit parent = @nodes[index]
    own = parent.latest_start(lane).plus(change)
    parent.ranks[lane] = min(parent.ranks[lane], W.from(demand.rank))
  }

  @nodes[index].delay(lane, demand.cycles)
  @nodes[index].set_latest_start(lane, own)
  if @nodes[leaf].header.size == n {
    hint.cold_path()
    earlier = @split_upward(leaf)
    for slot in @nodes[earlier].children[..n / 2] { placed(slot.int(), earlier) }
  }
}

// Gives a job more planned cycles. `rank` is that of its weakest refinement from now on.
pub inline fn SpareTree.add_work(edit self, place: Place, cycles: Int, rank: Int) {
  @length += cycles
  @change_work(place, -cycles, rank, (edit row, lane) => rows.lower(edit row, lane, cycles))
}

pub inline fn SpareTree.drop_work(edit self, place: Place, cycles: Int, rank: Int) {
  @length -= cycles
  @change_work(place, cycles, rank, (edit row, lane) => rows.raise(edit row, lane + 1, cycles))
}

// Moves a job's latest start by `gain`. `shift` has to do that for the lanes below a given one, and
// leave that one no lower than it will end up.
inline fn SpareTree.change_work(
  edit self,
  place: Place,
  gain: Int,
  rank: Int,
  shift: fn(edit [W; n], Int),
) {
  var index = place.leaf, lane: Int = place.lane, change = gain, own_rank = rank
  for _ in 0..@height {
    edit node = @nodes[index]
    own = node.planned[lane].int() + change
    shift(edit node.planned, lane)
    lowest = min(least(node.planned), own)
    lowest_rank = min(rows.least_except(node.ranks, lane), own_rank)
    node.planned[lane] = W.from(own)
    node.ranks[lane] = W.from(own_rank)
    change = lowest - replace(edit node.header.latest_start.planned, lowest)
    node.header.weakest = none
    (index, lane, own_rank) = (node.header.parent, node.header.lane, lowest_rank)
  }

  edit root = @nodes[index]
  own = root.planned[lane].int() + change
  shift(edit root.planned, lane)
  root.planned[lane] = W.from(own)
  root.ranks[lane] = W.from(own_rank)
}

// Notes that the first job has spent these cycles on refinements, while the mandatory work waited.
pub inline fn SpareTree.delay_mandatory(edit self, cycles: Int) { @start.mandatory += cycles }

// Removes the first job, which has finished its planned work. The nodes above it aren't told until
// `catch_up`.
pub inline fn SpareTree.remove_first(edit self) {
  edit leaf = @nodes[@first_leaf]
  leaf.remove_earliest()
  @size -= 1
  if (leaf.header.size == 0) & (@height > 0) { @remove_first_leaf() }
}

// Brings the nodes above the first job up to date, which has to be done between running jobs and
// inserting one. `rank` is that of the first job's weakest refinement, which running can change.
pub inline fn SpareTree.catch_up(edit self, rank: Int) {
  var index = @first_leaf, lane: Int = @first().lane, own_rank = rank, change = twice(0)
  for _ in 0..@height {
    edit node = @nodes[index]
    node.set_latest_start(lane, node.latest_start(lane).plus(change))
    node.ranks[lane] = W.from(own_rank)
    lowest = node.least_start()
    change = lowest.minus(replace(edit node.header.latest_start, lowest))
    node.header.weakest = none
    (index, lane, own_rank) = (node.header.parent, node.header.lane, least(node.ranks))
  }

  edit root = @nodes[index]
  root.set_latest_start(lane, root.latest_start(lane).plus(change))
  root.ranks[lane] = W.from(own_rank)
}

// Whether the first job could have this many more cycles, with no job made late.
pub inline fn SpareTree.can_spare(self, cycles: Int) -> Bool {
  var index: Int = @root, start = @start.planned + cycles
  for _ in 0..@height {
    // The earliest lane may be held back by a job that has been removed.
    earliest = @nodes[index].header.size - 1
    if below_lane(rows.mask_below(@nodes[index].planned, start), earliest) != 0 { return false }
    start += @work_before_child(index, earliest).planned
    index = @nodes[index].children[earliest].int()
  }

  rows.mask_below(@nodes[index].planned, start) == 0
}

// When a leaf's planned work did start.
inline fn SpareTree.start_of(self, leaf: u32) -> Int {
  var index = leaf, start = @start.planned
  for _ in 0..@height {
    header = @nodes[index].header
    start += header.latest_start.planned - @nodes[header.parent].planned[header.lane].int()
    index = header.parent
  }

  start
}

// How long before its deadline a job is planned to end.
pub inline fn SpareTree.spare_at(self, place: Place) -> Int {
  @nodes[place.leaf].planned[place.lane].int() - @start_of(place.leaf)
}

// The first job that the plan would make late.
pub inline fn SpareTree.first_late(self) -> Late? {
  lanes = rows.mask_below(@nodes[@root].planned, @start.planned)
  if lanes == 0 { none } else { @first_late_under(@root, @height, @start.planned, lanes) }
}

// The first job from this one on that would be late if this one had that many more cycles.
pub inline fn SpareTree.first_late_with(self, place: Place, cycles: Int) -> Late? {
  var index = place.leaf, level = 0, start = @start_of(place.leaf) + cycles
  var lanes = below_lane(rows.mask_below(@nodes[index].planned, start), Int(place.lane) + 1)
  while lanes == 0 {
    if level == @height { return none }
    header = @nodes[index].header
    index = header.parent
    start -= header.latest_start.planned - @nodes[index].planned[header.lane].int()
    lanes = below_lane(rows.mask_below(@nodes[index].planned, start), header.lane)
    level += 1
  }

  @first_late_under(index, level, start, lanes)
}

// Follows the earliest of a node's late lanes down to a job, where its work starts at `top_start`.
inline fn SpareTree.first_late_under(
  self,
  top: u32,
  level: Int,
  top_start: Int,
  lanes: u64,
) -> Late {
  var index: Int = top, start = top_start, lane = highest_lane(lanes)
  for _ in 0..level {
    start += @work_before_child(index, lane).planned
    index = @nodes[index].children[lane].int()
    lane = highest_lane(rows.mask_below(@nodes[index].planned, start))
  }

  Late {
    place: Place { leaf: u32(index), lane: u32(lane) },
    spare: @nodes[index].planned[lane].int() - start,
  }
}

// Finds the job with the weakest refinement up to and including `last`, unless there's none with a
// rank below `limit`. Between equal rates, the job that runs later has the weaker one.
pub inline fn SpareTree.weakest_through(
  edit self,
  last: Place,
  limit: Int,
  rate_of: fn(Slot) -> Rate,
) -> Place? {
  // The lowest so far is in `holder`, at `holder_level`, in a lane from `holder_start` on.
  var holder: Int = last.leaf, holder_level = 0, holder_start: Int = last.lane
  var index = holder, lowest = least_from(@nodes[index].ranks, last.lane)
  for level in 0..@height {
    earlier = Int(@nodes[index].header.lane) + 1
    index = @nodes[index].header.parent
    rank = least_from(@nodes[index].ranks, earlier)
    holder = if rank < lowest { index } else { holder }
    holder_level = if rank < lowest { level + 1 } else { holder_level }
    holder_start = if rank < lowest { earlier } else { holder_start }
    lowest = min(lowest, rank)
  }

  if lowest >= limit { return none }
  if not is_exact(lowest) {
    hint.cold_path()
    return @weakest_by_rate(last, lowest, rate_of)
  }

  var lane = lowest_lane(from_lane(rows.mask_equal(@nodes[holder].ranks, lowest), holder_start))
  for _ in 0..holder_level {
    holder = @nodes[holder].children[lane].int()
    lane = lowest_lane(rows.mask_equal(@nodes[holder].ranks, lowest))
  }

  Place { leaf: u32(holder), lane: u32(lane) }
}

// Finds the weakest refinement up to and including `last`, where the lowest rank isn't exact.
fn SpareTree.weakest_by_rate(
  edit self,
  last: Place,
  rank: Int,
  rate_of: fn(Slot) -> Rate,
) -> Place {
  var index = last.leaf, weakest = @weakest_in(index, 0, last.lane, rank, none, rate_of)
  for level in 1..=@height {
    earlier = Int(@nodes[index].header.lane) + 1
    index = @nodes[index].header.parent
    weakest = @weakest_in(index, level, earlier, rank, weakest, rate_of)
  }

  weakest?.place else panic("some refinement has the lowest rank")
}

// Compares `later` with the refinements in a node's lanes from `start` on whose ranks are close to
// `rank`. None of those lanes has a lower rank.
simd fn SpareTree.weakest_in(
  edit self,
  index: u32,
  level: Int,
  start: Int,
  rank: Int,
  later: Weakest?,
  rate_of: fn(Slot) -> Rate,
) -> Weakest? {
  var weakest = later
  var lanes = from_lane(rows.mask_below(@nodes[index].ranks, rank + 2), start)
  while lanes != 0 {
    lane = lowest_lane(lanes)
    lanes &= lanes - 1
    child = @nodes[index].children[lane].int()
    if level > 0 and @nodes[child].header.weakest is none {
      // allow(may-not-terminate): each call goes down a level of the tree.
      @nodes[child].header.weakest = @weakest_in(u32(child), level - 1, 0, rank, none, rate_of)
    }

    found = if level == 0 {
      Weakest { place: Place { leaf: index, lane: u32(lane) }, rate: rate_of(child) }
    } else {
      @nodes[child].header.weakest else panic("a lane's rank is that of a job below it")
    }

    if weakest is not some(so_far) or found.rate.is_below(so_far.rate) { weakest = found }
  }

  weakest
}

// Splits a full leaf, and any nodes above it that fill up in turn. Returns the new leaf.
simd fn SpareTree.split_upward(edit self, leaf: u32) -> u32 {
  earlier = @split(leaf, 0)
  if leaf == @first_leaf { @first_leaf = earlier }

  var index = @nodes[leaf].header.parent, level = 1
  while @nodes[index].header.size == n {
    _ = @split(index, level)
    index = @nodes[index].header.parent
    level += 1
  }

  earlier
}

// Moves a node's earlier half to a new node beside it, and returns that.
inline fn SpareTree.split(edit self, later: u32, level: Int) -> u32 {
  if later == @root { @grow() }

  half = n / 2
  moved_work = if level == 0 {
    @work_through_job(later, half)
  } else {
    @work_before_child(later, half - 1)
  }

  earlier = @allocate()
  @nodes.edit_two(later, earlier, (from, to) => {
    for k in 0..half {
      to.deadlines[k] = replace(edit from.deadlines[half + k], 0)
      to.mandatory[k] = replace(edit from.mandatory[half + k], W.from(W.most))
      to.planned[k] = replace(edit from.planned[half + k], W.from(W.most))
      to.ranks[k] = replace(edit from.ranks[half + k], W.from(W.most))
      to.children[k] = replace(edit from.children[half + k], 0)
    }

    rows.raise(edit from.mandatory, half, moved_work.mandatory)
    rows.raise(edit from.planned, half, moved_work.planned)
  })

  @nodes[later].header.size = half
  @nodes[earlier].header.size = half
  if level > 0 { @adopt(earlier, 0) }

  (parent, lane) = (@nodes[later].header.parent, Int(@nodes[later].header.lane))
  work_before = @work_before_child(parent, lane)
  @nodes[parent].make_gap(lane)
  @describe(later, parent, lane, work_before.plus(moved_work))
  @describe(earlier, parent, lane + 1, work_before)
  @adopt(parent, lane)
  earlier
}

// Fills in a node's lane in its parent.
simd fn SpareTree.describe(edit self, index: u32, parent: u32, lane: Int, work_before: Both) {
  own = @nodes[index].least_start()
  @nodes[index].header.latest_start = own
  @nodes[index].header.weakest = none
  @nodes[parent].deadlines[lane] = @nodes[index].deadlines[@nodes[index].header.size - 1]
  @nodes[parent].set_latest_start(lane, own.minus(work_before))
  @nodes[parent].ranks[lane] = W.from(least(@nodes[index].ranks))
  @nodes[parent].children[lane] = W.from(index)
}

// Tells a node's children where they are, from this lane on.
fn SpareTree.adopt(edit self, parent: u32, start: Int) {
  for lane in start..@nodes[parent].header.size {
    child = @nodes[parent].children[lane].int()
    edit header = @nodes[child].header
    (header.parent, header.lane) = (parent, u32(lane))
  }
}

// Puts a new root above the old one.
fn SpareTree.grow(edit self) {
  root = @allocate()
  @describe(@root, root, 0, twice(0))
  @nodes[root].header.size = 1
  @adopt(root, 0)
  @root = root
  @height += 1
}

fn SpareTree.allocate(edit self) -> u32 {
  if @free.pop() is some(index) { return index }
  @nodes.push(Node.empty())
  u32(@nodes.size - 1)
}

// Frees the first leaf, which is empty, with any nodes that leaves empty, and a root with one
// child.
fn SpareTree.remove_first_leaf(edit self) {
  hint.no_inline()

  var index = @first_leaf
  while @nodes[index].header.size == 0 {
    @free.push(index)
    index = @nodes[index].header.parent
    @nodes[index].remove_earliest()
  }

  while @height > 0 and @nodes[@root].header.size == 1 { @shrink() }
  @first_leaf = @root
  for _ in 0..@height {
    @first_leaf = u32(@nodes[@first_leaf].children[@nodes[@first_leaf].header.size - 1].int())
  }
}

// Makes the root's only child the root.
fn SpareTree.shrink(edit self) {
  @start = @start.plus(@work_before_child(@root, 0))
  @free.push(@root)
  child = u32(@nodes[@root].children[0].int())
  @nodes[@root].remove_earliest()
  @root = child
  @height -= 1
}
