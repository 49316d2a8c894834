import ./job { end_of_time }

// Near deadlines often tie, and those that can be anywhere try the keys' high bits.
type Deadline = near(u8) | anywhere(Time)
type Change = insert(Deadline, u8) | update(u8, u8) | remove_first
data Entry { slot: Slot, deadline: Time, cycles: Int }

fn Deadline.time(self) -> Time {
  match self {
    :near(time) => Int(time)
    :anywhere(time) => time
  }
}

fn summary_of(cycles: Int, deadline: Time) -> Summary {
  Summary { mandatory: Load.due(cycles, deadline) }
}

fn plain_room(entries: [Entry], deadline: Time) -> Int {
  deadlines = entries.map(entry => entry.deadline).filter(other => other > deadline) + [deadline]
  deadlines
      .map(end => end - entries.filter(entry => entry.deadline <= end).sum(entry => entry.cycles))
      .min()
    else panic("there's at least one deadline")
}

test "the tree agrees with a sorted list" (changes: List<Change>, probe: Deadline) {
  var tree = SpareTree.new(), entries = List<Entry>()
  for change in changes {
    match change {
      :insert(deadline, cycles) => {
        slot = tree.insert(deadline.time(), summary_of(cycles, deadline.time()))
        entries.push(Entry { slot, deadline: deadline.time(), cycles })
        entries.sort_by(entry => entry.deadline)
      }
      :update(pick, cycles) => if not entries.is_empty() {
        edit entry = entries[Int(pick) % entries.size]
        entry.cycles = cycles
        tree.update(entry.slot, summary_of(cycles, entry.deadline))
      }
      :remove_first => if not entries.is_empty() {
        tree.remove_first()
        _ = entries.remove(0)
      }
    }

    expect tree.slots() == entries.map(entry => entry.slot)
    expect tree.size() == entries.size and tree.first == entries.first()?.slot
    expect tree.total().mandatory.cycles == entries.sum(entry => entry.cycles)
    for deadline in entries.map(entry => entry.deadline) + [probe.time(), 0, end_of_time] {
      expect tree.mandatory_room(0, deadline) == plain_room(entries, deadline)
    }
  }
}

fn SpareTree.depth(self, slot: Slot) -> Int {
  var position = @leaves[slot].position, depth = 0
  while position != root {
    position = @forks[position / 2].position
    depth += 1
  }

  depth
}

test "rising, falling and equal deadlines all make a shallow tree" {
  slope = each(1, -1, 0)
  var tree = SpareTree.new()
  for n in 0..1024 {
    deadline = 5000 + slope * n
    _ = tree.insert(deadline, summary_of(1, deadline))
  }

  expect tree.slots().all(slot => tree.depth(slot) <= 12)
}

test "a steady turnover of jobs needs no more memory" {
  var tree = SpareTree.new()
  for deadline in 0..1000 {
    _ = tree.insert(deadline, summary_of(0, deadline))
    if tree.size() > 3 { tree.remove_first() }
  }

  expect tree.leaves.size == 4 and tree.branches.size == 8
}
