import ./job { end_of_time }

// Near deadlines often tie, and those that can be anywhere try the keys' high bits.
type Deadline = near(u8) | anywhere(Time)

data Wish { mandatory: u8, optional: u8, value: u8 }
type Change = insert(Deadline, Wish) | update(u8, Wish) | remove_first
data Entry { slot: Slot, demand: Demand }

fn Deadline.time(self) -> Time {
  match self {
    :near(time) => Int(time)
    :anywhere(time) => time
  }
}

fn demand_of(deadline: Time, wish: Wish) -> Demand {
  Demand {
    deadline,
    mandatory: wish.mandatory,
    planned: Int(wish.mandatory) + wish.optional,
    weakest: if wish.optional > 0 {
      Rate { value: wish.value, cycles: wish.optional }
    } else {
      priceless
    },
  }
}

fn least(numbers: [Int]) -> Int { numbers.min() else panic("there's at least one number") }

fn plain_room(demands: [Demand], deadline: Time, cycles: fn(Demand) -> Int) -> Int {
  ends = demands.map(demand => demand.deadline).filter(end => end > deadline) + [deadline]
  max(least(ends.map(end => end - demands.filter(d => d.deadline <= end).sum(cycles))), 0)
}

// How long before its deadline each job would end, if the plan ran from cycle 0.
fn margins(demands: [Demand]) -> List<Int> {
  List.filled_by(demands.size, at => demands[at].deadline - demands[..at + 1].sum(d => d.planned))
}

fn expect_same_answers(tree: SpareTree, entries: [Entry], probe: Time) {
  demands = entries.map(entry => entry.demand)
  expect tree.slots() == entries.map(entry => entry.slot)
  expect tree.size() == entries.size and tree.first == entries.first()?.slot
  expect tree.planned().cycles == demands.sum(demand => demand.planned)
  for deadline in demands.map(demand => demand.deadline) + [probe, 0, end_of_time] {
    room = tree.room_by(0, deadline)
    expect room.mandatory == plain_room(demands, deadline, demand => demand.mandatory)
    expect room.unplanned == plain_room(demands, deadline, demand => demand.planned)
  }

  first_late = margins(demands).find_where(margin => margin < 0) else {
    expect tree.weakest_in_overload(0) is none
    return
  }

  var weakest = entries[0]
  for entry in entries[..first_late + 1] {
    if not weakest.demand.weakest.is_below(entry.demand.weakest) { weakest = entry }
  }

  // Admission never lets mandatory work alone be late, but these generated jobs may be.
  if weakest.demand.weakest != priceless { expect tree.weakest_in_overload(0) == weakest.slot }
}

test "the tree agrees with a sorted list" (changes: List<Change>, probe: Deadline) {
  var tree = SpareTree.new(), entries = List<Entry>()
  for change in changes {
    match change {
      :insert(deadline, wish) => {
        demand = demand_of(deadline.time(), wish)
        entries.push(Entry { slot: tree.insert(demand), demand })
        entries.sort_by(entry => entry.demand.deadline)
      }
      :update(pick, wish) => if not entries.is_empty() {
        edit entry = entries[Int(pick) % entries.size]
        entry.demand = demand_of(entry.demand.deadline, wish)
        tree.update(entry.slot, entry.demand)
      }
      :remove_first => if not entries.is_empty() {
        tree.remove_first()
        _ = entries.remove(0)
      }
    }

    expect_same_answers(tree, entries, probe.time())
  }
}

const small_wish = Wish { mandatory: 1, optional: 0, value: 0 }

fn SpareTree.depth(self, slot: Slot) -> Int {
  var position = @leaves[slot].position, depth = 0
  while position != root {
    position = @forks[position / 2].position
    depth += 1
  }

  depth
}

test "rising, falling and equal deadlines all make a shallow tree" {
  slope = each(1, -1, 0)
  var tree = SpareTree.new()
  for n in 0..1024 {
    deadline = 5000 + slope * n
    _ = tree.insert(demand_of(deadline, small_wish))
  }

  expect tree.slots().all(slot => tree.depth(slot) <= 12)
}

test "a steady turnover of jobs needs no more memory" {
  var tree = SpareTree.new()
  for deadline in 0..1000 {
    _ = tree.insert(demand_of(deadline, small_wish))
    if tree.size() > 3 { tree.remove_first() }
  }

  expect tree.leaves.size == 4 and tree.branches.size == 8
}
