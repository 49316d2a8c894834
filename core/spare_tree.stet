// The tree of spare time. Its leaves are the open jobs in order of deadline, and each branch sums
// up the jobs below it, so a question or a change takes one walk between the root and a leaf.
//
// It's a crit-bit tree: a fork splits its jobs at the highest bit in which their keys differ. It
// never has to be rebalanced, and is never deeper than a key has bits.
import ./job { Time }
import ./load { Load, no_load, room_between }
import ./rate { Rate, priceless }

// A job's number while it's in the tree. Slots count up from 0, and are reused.
pub type Slot = u32

// A job's deadline, followed by a serial number that puts jobs that are due together in the order
// they came.
type Key = i128
const serial_bits = 63

// An index into the branches. Fork f has branch 2f for its earlier jobs, and 2f + 1 for the later.
type Position = u32

// Fork 0 only exists to hold the root.
const root: Position = 0

// The cycles that one job still wants. `planned` counts the mandatory ones too, and `weakest` is
// the rate of the refinement that it would give up first.
pub data Demand { deadline: Time, mandatory: Int, planned: Int, weakest: Rate }

// The cycles that a new job could have by its deadline: `mandatory` if every refinement made way
// for it, and `unplanned` if none did.
pub data Room { mandatory: Int, unplanned: Int }

type Weakest { rate: Rate, slot: Slot }
type Summary { mandatory: Load, planned: Load, weakest: Weakest }

const nothing_to_give_up = Weakest { rate: priceless, slot: 0 }
const no_jobs = Summary { mandatory: no_load, planned: no_load, weakest: nothing_to_give_up }

// In a tie, the job that's due later is the weaker.
fn Weakest.then(self, later: Weakest) -> Weakest {
  if @rate.is_below(later.rate) { self } else { later }
}

fn Summary.of(demand: Demand, slot: Slot) -> Summary {
  Summary {
    mandatory: Load.due(demand.mandatory, demand.deadline),
    planned: Load.due(demand.planned, demand.deadline),
    weakest: Weakest { rate: demand.weakest, slot },
  }
}

fn Summary.then(self, later: Summary) -> Summary {
  Summary {
    mandatory: @mandatory.then(later.mandatory),
    planned: @planned.then(later.planned),
    weakest: @weakest.then(later.weakest),
  }
}

type Node = empty | leaf(Slot) | fork(u32)
type Branch { summary: Summary, node: Node }
type Leaf { key: Key, position: Position }

// All of the keys below a fork agree with `key` above `bit`.
type Fork { key: Key, bit: u8, position: Position }

const bare_branch = Branch { summary: no_jobs, node: :empty }
const unused_fork = Fork { key: 0, bit: 0, position: root }

pub type SpareTree {
  branches: List<Branch> = [bare_branch, bare_branch],
  forks: List<Fork> = [unused_fork],
  leaves: List<Leaf> = [],
  free_forks: List<u32> = [],
  free_slots: List<Slot> = [],
  next_serial: Int = 0,

  // The job with the earliest deadline.
  pub readonly first: Slot? = none,
}

pub fn SpareTree.new() -> SpareTree { SpareTree {} }

pub fn SpareTree.size(self) -> Int { @leaves.size - @free_slots.size }

// The load of all the planned work.
pub fn SpareTree.planned(self) -> Load { @branches[root].summary.planned }

pub fn SpareTree.room_by(self, now: Time, deadline: Time) -> Room {
  key = @key_for(deadline)
  var position = root, before = no_jobs, after = no_jobs
  while @step_toward(key, position) is some(next) {
    sibling = @branches[next ^ 1].summary
    if is_later_half(next) { before = before.then(sibling) } else { after = sibling.then(after) }
    position = next
  }

  if @key_at(position) is some(neighbor) {
    nearest = @branches[position].summary
    if neighbor < key { before = before.then(nearest) } else { after = nearest.then(after) }
  }

  Room {
    mandatory: room_between(before.mandatory, after.mandatory, now, deadline),
    unplanned: room_between(before.planned, after.planned, now, deadline),
  }
}

// Finds the first job that the plan would make late, and returns the job with the weakest
// refinement up to and including that one. Returns none if the plan makes no job late.
pub fn SpareTree.weakest_in_overload(self, now: Time) -> Slot? {
  if @planned().latest_start >= now { return none }

  var position = root, start: Int = now, weakest = nothing_to_give_up
  while @branches[position].node is :fork(fork) {
    position = 2 * fork
    earlier = @branches[position].summary
    if earlier.planned.latest_start >= start {
      start += earlier.planned.cycles
      weakest = weakest.then(earlier.weakest)
      position += 1
    }
  }

  weakest = weakest.then(@branches[position].summary.weakest)
  if not weakest.rate.is_below(priceless) { panic("the mandatory work fits by itself") }
  weakest.slot
}

pub fn SpareTree.insert(edit self, demand: Demand) -> Slot {
  key = @key_for(demand.deadline)
  @next_serial += 1

  var position = root
  while @step_toward(key, position) is some(next) { position = next }
  if @key_at(position) is some(neighbor) { position = @split(position, key, neighbor) }

  slot = store(edit @leaves, edit @free_slots, Leaf { key, position })
  @branches[position].node = :leaf(slot)
  @refresh(position, Summary.of(demand, slot))
  if @first is not some(first) or key < @leaves[first].key { @first = slot }
  slot
}

// The job's deadline must be the one that it was inserted with.
pub fn SpareTree.update(edit self, slot: Slot, demand: Demand) {
  @refresh(@leaves[slot].position, Summary.of(demand, slot))
}

pub fn SpareTree.remove_first(edit self) {
  slot = @first else panic("the tree has a job to remove")
  position = @leaves[slot].position
  @free_slots.push(slot)
  if position == root {
    @branches[root] = bare_branch
    @first = none
    return
  }

  // The leaf's sibling takes the place of their fork.
  fork = position / 2
  above = @forks[fork].position
  @move_branch(position ^ 1, above)
  @free_forks.push(fork)
  @refresh(above, @branches[above].summary)
  @first = @first_below(above)
}

// Lists the jobs, from the earliest deadline to the latest.
pub fn SpareTree.slots(self) -> List<Slot> {
  var slots = List<Slot>(), pending: List<Position> = [root]
  while pending.pop() is some(position) {
    match @branches[position].node {
      :empty => {}
      :leaf(slot) => slots.push(slot)
      :fork(fork) => pending.extend([2 * fork + 1, 2 * fork])
    }
  }

  slots
}

fn is_later_half(position: Position) -> Bool { position % 2 == 1 }

fn SpareTree.key_for(self, deadline: Time) -> Key {
  (i128(deadline) << serial_bits) | i128(@next_serial)
}

// The key of a job that's at or below this position, or none in an empty tree.
fn SpareTree.key_at(self, position: Position) -> Key? {
  match @branches[position].node {
    :empty => none
    :leaf(slot) => @leaves[slot].key
    :fork(fork) => @forks[fork].key
  }
}

// The next branch down on the way to a new key, or none if the key belongs beside this one.
fn SpareTree.step_toward(self, key: Key, position: Position) -> Position? {
  :fork(index) = @branches[position].node else return none
  fork = @forks[index]
  if ((key ^ fork.key) >> fork.bit) > 1 { return none }
  2 * index + u32((key >> fork.bit) & 1)
}

fn SpareTree.first_below(self, top: Position) -> Slot? {
  var position = top
  loop {
    match @branches[position].node {
      :empty => return none
      :leaf(slot) => return slot
      :fork(fork) => position = 2 * fork
    }
  }
}

// Moves a branch down under a new fork, and returns the vacant position beside it, for `key`.
fn SpareTree.split(edit self, position: Position, key: Key, neighbor: Key) -> Position {
  bit = highest_bit(key ^ neighbor)
  fork = store(edit @forks, edit @free_forks, Fork { key, bit, position })
  @branches.grow_to(2 * @forks.size, bare_branch)

  vacant = 2 * fork + u32(Int(key > neighbor))
  @move_branch(position, vacant ^ 1)
  @branches[position].node = :fork(fork)
  vacant
}

fn SpareTree.move_branch(edit self, from: Position, to: Position) {
  @branches[to] = @branches[from]
  match @branches[to].node {
    :empty => panic("only the root can be empty")
    :leaf(slot) => @leaves[slot].position = to
    :fork(fork) => @forks[fork].position = to
  }
}

// Sets a branch's summary, and works out those above it again.
fn SpareTree.refresh(edit self, bottom: Position, changed: Summary) {
  var position = bottom, summary = changed
  while position != root {
    @branches[position].summary = summary
    sibling = @branches[position ^ 1].summary
    summary = if is_later_half(position) { sibling.then(summary) } else { summary.then(sibling) }
    position = @forks[position / 2].position
  }

  @branches[root].summary = summary
}

fn highest_bit(key: Key) -> u8 {
  require key > 0

  high = u64(key >> 64)
  u8(if high > 0 { 63 + high.bit_width() } else { u64(key).bit_width() - 1 })
}

// Stores an item in a free place if there is one, or else at the end, and returns its index.
fn store<T: Owned>(edit items: List<T>, edit free: List<u32>, take item: T) -> u32 {
  if free.pop() is some(index) {
    items[index] = item
    return index
  }

  items.push(item)
  u32(items.size - 1)
}
