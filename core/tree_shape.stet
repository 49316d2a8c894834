// Splitting full nodes, and freeing empty ones. Jobs only leave from the front, so every node
// that's not on the path to the first job is at least half full.

part of spare_tree

// Splits a full leaf, and any nodes above it that fill up in turn. Returns the new leaf.
simd fn SpareTree.split_upward(edit self, leaf: u32) -> u32 {
  earlier = @split(leaf, 0)
  if leaf == @first_leaf { @first_leaf = earlier }

  var index = @nodes[leaf].header.parent, level = 1
  while @nodes[index].header.size == n {
    _ = @split(index, level)
    index = @nodes[index].header.parent
    level += 1
  }

  earlier
}

// Moves a node's earlier half to a new node beside it, and returns that.
inline fn SpareTree.split(edit self, later: u32, level: Int) -> u32 {
  if later == @root { @grow() }

  half = n / 2
  moved_work = if level == 0 {
    @work_through_job(later, half)
  } else {
    @work_before_child(later, half - 1)
  }

  earlier = @allocate()
  @nodes[earlier].header.is_leaf = level == 0
  @nodes.edit_two(later, earlier, (from, to) => {
    for k in 0..half {
      to.deadlines[k] = replace(edit from.deadlines[half + k], 0)
      to.mandatory[k] = replace(edit from.mandatory[half + k], W.from(W.most))
      to.planned[k] = replace(edit from.planned[half + k], W.from(W.most))
      to.ranks[k] = replace(edit from.ranks[half + k], W.from(W.most))
      to.children[k] = replace(edit from.children[half + k], 0)
    }

    rows.raise(edit from.mandatory, half, moved_work.mandatory)
    rows.raise(edit from.planned, half, moved_work.planned)
  })

  @nodes[later].header.size = half
  @nodes[earlier].header.size = half
  if level > 0 { @adopt(earlier, 0) }

  (parent, lane) = (@nodes[later].header.parent, Int(@nodes[later].header.lane))
  work_before = @work_before_child(parent, lane)
  @nodes[parent].make_gap(lane)
  @describe(later, parent, lane, work_before.plus(moved_work))
  @describe(earlier, parent, lane + 1, work_before)
  @adopt(parent, lane)
  earlier
}

// Fills in a node's lane in its parent.
simd fn SpareTree.describe(edit self, index: u32, parent: u32, lane: Int, work_before: Both) {
  own = @nodes[index].least_start()
  @nodes[index].header.latest_start = own
  @nodes[index].header.weakest = none
  @nodes[parent].deadlines[lane] = @nodes[index].deadlines[@nodes[index].header.size - 1]
  @nodes[parent].set_latest_start(lane, own.minus(work_before))
  @nodes[parent].ranks[lane] = W.from(least(@nodes[index].ranks))
  @nodes[parent].children[lane] = W.from(index)
}

// Tells a node's children where they are, from this lane on.
fn SpareTree.adopt(edit self, parent: u32, start: Int) {
  for lane in start..@nodes[parent].header.size {
    child = @nodes[parent].children[lane].int()
    edit header = @nodes[child].header
    (header.parent, header.lane) = (parent, u8(lane))
  }
}

// Puts a new root above the old one.
fn SpareTree.grow(edit self) {
  root = @allocate()
  @describe(@root, root, 0, twice(0))
  @nodes[root].header.size = 1
  @nodes[root].header.is_leaf = false
  @adopt(root, 0)
  @root = root
  @height += 1
}

fn SpareTree.allocate(edit self) -> u32 {
  if @free.pop() is some(index) { return index }
  @nodes.push(Node.empty())
  u32(@nodes.size - 1)
}

// Frees the first leaf, which is empty, along with the nodes above it that are no longer needed.
fn SpareTree.remove_first_leaf(edit self) {
  var index = @first_leaf
  while @nodes[index].header.size == 0 {
    @free.push(index)
    index = @nodes[index].header.parent
    @nodes[index].remove_earliest()
  }

  while @height > 0 and @nodes[@root].header.size == 1 { @shrink() }
  @first_leaf = @root
  for _ in 0..@height {
    @first_leaf = u32(@nodes[@first_leaf].children[@nodes[@first_leaf].header.size - 1].int())
  }
}

// Makes the root's only child the root.
fn SpareTree.shrink(edit self) {
  @start = @start.plus(@work_before_child(@root, 0))
  @free.push(@root)
  child = u32(@nodes[@root].children[0].int())
  @nodes[@root].remove_earliest()
  @root = child
  @height -= 1
}
