// Splitting full nodes, and freeing empty ones. Jobs only leave from the front, so every node
// that's not on the path to the first job is at least half full.

part of spare_tree

// Splits a full leaf, and any nodes above it that fill up in turn. Returns the new leaf.
simd fn SpareTree.split_upward(edit self, leaf: u32) -> u32 {
  proved require @is_valid_but_for(leaf) and @level(leaf) == 0 and @count(leaf) == n
  claim @is_valid() and @keeps_jobs_of(old self)
  claim @level(result) == 0 and @low(result) >= 0 and @high(result) == @low(result) + n / 2 <= @size

  earlier = @split(leaf, 0)
  var index = @nodes[leaf].header.parent, level = 1
  while @nodes[index].header.size == n {
    _ = @split(index, level)
    index = @nodes[index].header.parent
    level += 1
  }

  proof node_is_well_shaped(self, earlier)
  proof roomy_is_valid(self, index)
  earlier
}

// Moves a node's earlier half to a new node beside it, and returns that.
inline fn SpareTree.split(edit self, later: u32, level: Int) -> u32 {
  proved require @is_valid_but_for(later) and @level(later) == level >= 0 and @count(later) == n
  claim @is_valid_but_for(@parent(later))
    and @level(@parent(later)) == level + 1
    and @level(later) == level
  claim @keeps_jobs_of(old self)
  claim level > 0 or (@level(result) == 0 and @high(result) == @low(result) + n / 2)
  claim every i in 0..old @spans.size {
    i == later or not (old self).is_live(i) or @span(i) == (old self).span(i)
  }

  if later == @root { @grow() }

  proof lane_is_inside_node(self, later, n / 2 - 1)
  moved_work = if level == 0 {
    @work_through_job(later, n / 2)
  } else {
    @work_before_child(later, n / 2 - 1)
  }

  prove @is_moved_work(later, moved_work)
  earlier = @allocate()
  spec before = self
  proof {
    full_node_can_split(self, later, earlier)
    halves_will_fit(self, :mandatory, later, moved_work)
    halves_will_fit(self, :planned, later, moved_work)
    prove every k in 0..n {
      @cell(earlier, k).mandatory == W.most and @cell(earlier, k).planned == W.most
    } by {
      each_lane_is_sound(self, earlier, k)
    }
  }

  (parent, lane) = (@nodes[later].header.parent, Int(@nodes[later].header.lane))
  work_before = @work_before_child(parent, lane)
  @divide(later, earlier, level, moved_work)

  spec divided = self
  @enter_halves(later, earlier, work_before, moved_work)

  spec entered = self
  prove every k in 0..n / 2 { level == 0 or 0 <= @child(earlier, k) < @nodes.size } by {
    child_is_well_shaped(before, later, n / 2 + k)
  }

  prove every k in lane..@count(parent) { 0 <= @child(parent, k) < @nodes.size } by {
    child_is_well_shaped(before, parent, max(k - 1, 0))
  }

  if level > 0 { @adopt(earlier, 0) }

  spec adopted = self
  @adopt(parent, lane)
  proof {
    stages_make_split(
      before, divided, entered, adopted, self, later, earlier, moved_work, work_before,
    )
    split_keeps_valid(before, self, later, earlier, moved_work)
  }

  earlier
}

// Moves the earlier half of a node's lanes to an empty node.
inline fn SpareTree.divide(edit self, later: u32, earlier: u32, level: Int, moved_work: Both) {
  proved require @spans.size == @nodes.size == @origins.size and level == @level(later)
  proved require later < @nodes.size and earlier < @nodes.size and later != earlier
  proved require @nodes[later].can_give_half(moved_work)
  claim @has_divided(old self, later, earlier, moved_work)

  spec (span, middle) = (@span(later), @edge(later, n / 2))
  spec origin = @origins[later]
  @spans = proof_only(
    @spans
      .with_item_at(earlier, Span { ..span, high: middle })
      .with_item_at(later, Span { ..span, low: middle })
  )
  @origins =
    proof_only(@origins.with_item_at(earlier, origin).with_item_at(later, origin.plus(moved_work)))
  @nodes.edit_two(later, earlier, (from, to) => from.give_earlier_half(edit to, moved_work))
  @nodes[earlier].header.is_leaf = level == 0
}

// Gives each half of a node that has been divided a lane in their parent.
inline fn SpareTree.enter_halves(
  edit self,
  later: u32,
  earlier: u32,
  work_before: Both,
  moved_work: Both,
) {
  proved require later != earlier and @parent(later) != later and @parent(later) != earlier
  proved require later < @nodes.size and earlier < @nodes.size and @parent(later) < @nodes.size
  proved require @lane(later) < @count(@parent(later)) < n
  proved require -2 * W.horizon <= work_before.mandatory + moved_work.mandatory <= 2 * W.horizon
  proved require -2 * W.horizon <= work_before.planned + moved_work.planned <= 2 * W.horizon
  proved require @nodes[later].fits_after(work_before.plus(moved_work))
  proved require @nodes[earlier].fits_after(work_before)
  claim @has_entered(old self, later, earlier, work_before, moved_work)

  (parent, lane) = (@nodes[later].header.parent, Int(@nodes[later].header.lane))
  @nodes[parent].make_gap(lane)
  @describe(later, parent, lane, work_before.plus(moved_work))
  @describe(earlier, parent, lane + 1, work_before)
  if later == @first_leaf { @first_leaf = earlier }
}

// Fills in a node's lane in its parent.
simd fn SpareTree.describe(edit self, index: u32, parent: u32, lane: Int, work_before: Both) {
  proved require index != parent and index < @nodes.size and parent < @nodes.size and 0 <= lane < n
  proved require @nodes[index].fits_after(work_before)
  claim identical(self, SpareTree { ..old self, nodes: @nodes }) and @nodes.size == old @nodes.size
  claim @describes(index, parent, lane, work_before)
  claim every i in 0..@nodes.size {
    i == index or i == parent or identical(@nodes[i], (old @nodes)[i])
  }

  claim @has_links_of(old self, index) and identical(@header(parent), (old self).header(parent))
  claim every k in 0..n { @cell(index, k) == (old self).cell(index, k) }
  claim every k in 0..n { k == lane or @cell(parent, k) == (old self).cell(parent, k) }

  own = @nodes[index].least_start()
  @nodes[index].header.latest_start = own
  @nodes[index].header.weakest = none
  @nodes[parent].deadlines[lane] = @nodes[index].deadlines[@nodes[index].header.size - 1]
  @nodes[parent].set_latest_start(lane, own.minus(work_before))
  @nodes[parent].ranks[lane] = W.from(least(@nodes[index].ranks))
  @nodes[parent].children[lane] = W.from(index)
}

// Tells a node's children where they are, from this lane on.
fn SpareTree.adopt(edit self, parent: u32, start: Int) {
  proved require parent < @nodes.size and 0 <= start and @count(parent) <= n
  proved require every k in start..@count(parent) { 0 <= @child(parent, k) < @nodes.size }
  claim @has_adopted(old self, parent, start, max(start, (old self).count(parent)))

  for lane in start..@nodes[parent].header.size {
    invariant @has_adopted(old self, parent, start, lane)

    child = @nodes[parent].children[lane].int()
    edit header = @nodes[child].header
    (header.parent, header.lane) = (parent, u8(lane))
  }
}

// Puts a new root above the old one.
fn SpareTree.grow(edit self) {
  proved require @is_valid_but_for(@root) and @count(@root) == n
  claim @is_splittable(old @root) and @count(old @root) == n
  claim @keeps_jobs_of(old self)
  claim every i in 0..old @spans.size {
    not (old self).is_live(i) or @span(i) == (old self).span(i)
  }

  root = @allocate()
  spec before = self
  proof node_is_well_shaped(self, root)
  prove every k in 0..n {
    is_near_bias<W>(@latest(:mandatory, @root, k)) and is_near_bias<W>(@latest(:planned, @root, k))
  } by {
    lane_is_in_range(self, :mandatory, @root, k)
    lane_is_in_range(self, :planned, @root, k)
  }

  @describe(@root, root, 0, twice(0))
  @nodes[root].header.size = 1
  @nodes[root].header.is_leaf = false
  @nodes[@root].header.parent = root
  @nodes[@root].header.lane = 0
  @spans = proof_only(@spans.with_item_at(root, Span { level: @height + 1, low: 0, high: @size }))
  @origins = proof_only(@origins.with_item_at(root, @origins[@root]))
  @root = root
  @height += 1
  proof growing_keeps_sound(before, self)
}

// Returns an empty node, which is neither in the tree nor among the free ones.
fn SpareTree.allocate(edit self) -> u32 {
  proved require @is_sound()
  claim @is_sound() and @has_spare_node(result) and @reads_like(old self)

  spec before = self
  if @free.pop() is some(index) {
    proof allocation_keeps_sound(before, self, index)
    return index
  }

  index = u32.of(@nodes.size) else panic("a tree has fewer than 2^32 nodes")
  @nodes.push(Node.empty())
  @spans = proof_only(@spans + [Span { level: free_level, low: 0, high: 0 }])
  @origins = proof_only(@origins + [Origin { mandatory: 0, planned: 0 }])
  proof allocation_keeps_sound(before, self, index)
  index
}

// Frees the first leaf, which is empty, along with the nodes above it that are no longer needed.
fn SpareTree.remove_first_leaf(edit self) {
  proved require @is_tidy_but_for(@first_leaf) and @has_ends() and @height > 0 and @size > 0
  claim @is_tidy_but_for(no_node) and @has_ends()
  claim @keeps_jobs_of(old self)

  var index = @first_leaf
  while @nodes[index].header.size == 0 {
    // Only this node may be empty, and it's on the path to the first job.
    invariant @is_tidy_but_for(index) and @is_live(index) and @low(index) == 0 and @height > 0

    parent = @nodes[index].header.parent
    @unlink(index)
    index = parent
  }

  while @height > 0 and @nodes[@root].header.size == 1 { @shrink() }

  spec before = self
  var first = @root
  for depth in 0..@height {
    invariant @level(first) == @height - depth and @low(first) == 0

    proof lane_is_inside_node(self, first, @count(first) - 1)
    first = u32(@nodes[first].children[@nodes[first].header.size - 1].int())
  }

  @first_leaf = first
  proof first_leaf_is_free(before, self)
}

// Frees an empty node, which is its parent's earliest child.
inline fn SpareTree.unlink(edit self, index: u32) {
  spec parent = (old self).parent(index)

  proved require @is_tidy_but_for(index) and @is_live(index) and index != @root
  proved require @count(index) == 0 and @low(index) == 0 and @size > 0
  claim @size == old @size
  claim @is_tidy_but_for(parent) and @is_live(parent) and @low(parent) == 0
  claim @root == old @root and @height == old @height
  claim @count(@root) == (old self).count(@root) - Int(parent == @root)
  claim @keeps_jobs_of(old self)

  spec before = self
  proof node_is_inside_parent(self, index)
  @free.push(index)
  @nodes[@nodes[index].header.parent].remove_earliest()
  @spans = proof_only(@spans.with_item_at(index, Span { level: free_level, low: 0, high: 0 }))
  proof unlinking_keeps_tidy(before, self, index)
}

// Makes the root's only child the root.
fn SpareTree.shrink(edit self) {
  proved require @is_tidy_but_for(no_node) and @height > 0 and @count(@root) == 1
  claim @is_tidy_but_for(no_node) and @height == old @height - 1
  claim @keeps_jobs_of(old self)

  spec before = self
  proof tidy_is_filled(self)
  @start = @start.plus(@work_before_child(@root, 0))
  @free.push(@root)
  child = u32(@nodes[@root].children[0].int())
  @nodes[@root].remove_earliest()
  @spans = proof_only(@spans.with_item_at(@root, Span { level: free_level, low: 0, high: 0 }))
  @root = child
  @height -= 1
  proof shrinking_keeps_tidy(before, self)
}
