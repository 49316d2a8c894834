// Why splitting a node, or freeing one, leaves the tree valid.

part of spare_tree

spec fn Origin.plus(self, work: Both) -> Origin {
  Origin { mandatory: @mandatory + work.mandatory, planned: @planned + work.planned }
}

spec fn Cell.plus(self, work: Both) -> Cell {
  Cell { ..self, mandatory: @mandatory + work.mandatory, planned: @planned + work.planned }
}

// Whether the tree is valid, except that this node may be full.
spec fn SpareTree.is_valid_but_for(self, full: Int) -> Bool { @is_sound() and @has_layout(full) }

// The same, except that the root may have just been put above this node.
spec fn SpareTree.is_splittable(self, full: Int) -> Bool {
  @is_sound()
    and @is_filled()
    and @has_space_but_in(full)
    and @has_order()
    and @level(@first_leaf) == 0
    and @low(@first_leaf) == 0
    and @is_live(full)
    and full != @root
    and (@count(@root) >= 2 or @parent(full) == @root)
}

spec fn SpareTree.has_spare_node(self, i: Int) -> Bool {
  0 <= i < @nodes.size and not @is_live(i) and every j in 0..@free.size { @free[j] != i }
}

proof fn roomy_is_valid<W: Word, n>(tree: SpareTree<W, n>, i: Int) {
  require tree.is_valid_but_for(i), tree.count(i) != n
  claim tree.is_valid()
}

spec fn SpareTree.has_totals_of(self, before: SpareTree<W, n>) -> Bool {
  @root == before.root
    and @height == before.height
    and @size == before.size
    and @epoch == before.epoch
    and @start == before.start
    and @now == before.now
    and @length == before.length
    and identical(@bookings, before.bookings)
}

// Whether nothing has changed but the free nodes.
spec fn SpareTree.reads_like(self, before: SpareTree<W, n>) -> Bool {
  @has_totals_of(before)
    and @first_leaf == before.first_leaf
    and @nodes.size >= before.nodes.size
    and (not before.is_filled() or @is_filled())
    and (not before.has_order() or @has_order())
    and (every full in 0..before.nodes.size {
      not before.has_space_but_in(full) or @has_space_but_in(full)
    })
    and every i in 0..before.nodes.size {
      @span(i) == before.span(i)
        and @has_origin_of(before, i)
        and identical(@nodes[i], before.nodes[i])
    }
}

// A lane's rules still hold if all that they read is as it was.
proof fn lane_is_untouched<W: Word, n>(
  before: SpareTree<W, n>,
  after: SpareTree<W, n>,
  i: Int,
  k: Int,
) {
  spec child = before.child(i, k)

  require before.is_sound(), 0 <= k < n
  require identical(after.bookings, before.bookings), after.epoch == before.epoch
  require after.cell(i, k) == before.cell(i, k), (k < after.count(i)) == (k < before.count(i))
  require k >= before.count(i)
    or (after.level(i) == before.level(i)
      and after.edge(i, k + 1) == before.edge(i, k + 1)
      and after.has_origin_of(before, i)
      and (before.level(i) == 0
        or (after.has_origin_of(before, child)
          and after.header(child).latest_start == before.header(child).latest_start)))

  claim after.lane_is_sound(i, k)

  each_lane_is_sound(before, i, k)
}

spec fn SpareTree.has_origin_of(self, before: SpareTree<W, n>, i: Int) -> Bool {
  @origin(:mandatory, i) == before.origin(:mandatory, i)
    and @origin(:planned, i) == before.origin(:planned, i)
}

spec fn SpareTree.lane_is_sound(self, i: Int, k: Int) -> Bool {
  @lane_has_job(i, k)
    and if k < @count(i) {
      @latest(:mandatory, i, k) == @right_start(:mandatory, i, k)
        and @latest(:planned, i, k) == @right_start(:planned, i, k)
    } else {
      @cell(i, k).mandatory == W.most and @cell(i, k).planned == W.most
    }
}

spec fn SpareTree.node_is_sound(self, i: Int) -> Bool {
  not @is_live(i) or i == @root or (@knows_least(:mandatory, i) and @knows_least(:planned, i))
}

spec fn SpareTree.root_has_start(self) -> Bool {
  @origin(:mandatory, @root) == @start.mandatory and @origin(:planned, @root) == @start.planned
}

proof fn each_lane_is_sound<W: Word, n>(tree: SpareTree<W, n>, i: Int, k: Int) {
  require tree.is_sound(), 0 <= k < n
  claim tree.lane_is_sound(i, k) and tree.root_has_start()
  claim tree.has_root() and tree.node_has_shape(i)
}

// A node still knows its least if no lane has fallen, and none has risen unless it has the first
// job.
proof fn least_stays<W: Word, n>(before: SpareTree<W, n>, after: SpareTree<W, n>, i: Int) {
  require before.is_sound(), before.is_live(i), i != before.root
  require after.header(i).latest_start == before.header(i).latest_start
  require after.low(i) == 0 or before.low(i) != 0
  require after.has_origin_of(before, i), after.epoch == before.epoch, after.now == before.now
  require every k in 0..n {
    after.cell(i, k) == before.cell(i, k)
      or (after.low(i) == 0
        and after.cell(i, k) == unused_cell(W.most)
        and before.cell(i, k).mandatory - before.origin(:mandatory, i)
          >= before.stale_floor(:mandatory)
        and before.cell(i, k).planned - before.origin(:planned, i) >= before.stale_floor(:planned))
  }

  claim after.node_is_sound(i)

  node_start_is_right(before, :mandatory, no_lag(), i)
  node_start_is_right(before, :planned, no_lag(), i)
  prove after.knows_least(:mandatory, i)
  prove after.knows_least(:planned, i)
}

proof fn parts_make_shape<W: Word, n>(tree: SpareTree<W, n>) {
  require tree.has_root(), tree.has_free_list()
  require every i in 0..tree.nodes.size { tree.node_has_shape(i) }
  require every i in 0..tree.nodes.size {
    every k in 0..n { tree.lane_has_shape(i, k) }
  }

  claim tree.has_shape()
}

proof fn parts_make_sound<W: Word, n>(tree: SpareTree<W, n>) {
  require tree.has_shape(), tree.root_has_start(), tree.is_in_range(), tree.has_length()
  require every i in 0..tree.nodes.size { tree.has_origins(i) }
  require every i in 0..tree.nodes.size { tree.node_is_sound(i) }
  require every i in 0..tree.nodes.size {
    every k in 0..n { tree.lane_is_sound(i, k) }
  }

  claim tree.is_sound()
}

proof fn free_list_is_right<W: Word, n>(tree: SpareTree<W, n>) {
  require tree.has_shape()
  claim tree.has_root() and tree.has_free_list()
}

// Which nodes are free, and which is the first leaf, don't matter to the others.
proof fn same_nodes_are_sound<W: Word, n>(before: SpareTree<W, n>, after: SpareTree<W, n>) {
  require before.is_sound(), after.has_totals_of(before), after.has_free_list()
  require after.spans.size == after.nodes.size == after.origins.size,
    before.nodes.size <= after.nodes.size <= 1 << 32
  require every i in 0..after.nodes.size {
    after.span(i) == before.span(i)
      and identical(after.header(i), before.header(i))
      and after.has_origin_of(before, i)
      and every k in 0..n { after.cell(i, k) == before.cell(i, k) }
  }

  claim after.is_sound()
  claim if before.is_filled() { after.is_filled() }
  claim every full in -1..before.nodes.size {
    if before.has_space_but_in(full) { after.has_space_but_in(full) }
  }

  node_is_well_shaped(before, before.root)
  prove every i in 0..after.nodes.size { after.node_has_shape(i) }
  prove every i in 0..after.nodes.size {
    every k in 0..n { after.lane_has_shape(i, k) }
  } by {
    lane_is_inside_node(before, i, k)
  }

  prove every i in 0..after.nodes.size { after.node_is_sound(i) } by {
    if before.is_live(i) and i != before.root { least_stays(before, after, i) }
  }

  prove every i in 0..after.nodes.size {
    every k in 0..n { after.lane_is_sound(i, k) }
  } by {
    lane_is_untouched(before, after, i, k)
  }

  parts_make_sound(after)
}

proof fn allocation_keeps_sound<W: Word, n>(
  before: SpareTree<W, n>,
  after: SpareTree<W, n>,
  new: Int,
) {
  require before.is_sound(), after.has_totals_of(before), after.first_leaf == before.first_leaf
  require if before.free.size > 0 {
    new == before.free[before.free.size - 1]
      and after.free == before.free[..before.free.size - 1]
      and identical(after, SpareTree { ..before, free: after.free })
  } else {
    new == before.nodes.size
      and new < 1 << 32
      and after.free.size == 0
      and after.nodes.size == new + 1
      and (every i in 0..new { identical(after.nodes[i], before.nodes[i]) })
      and identical(after.nodes[new].header, Header {})
      and (every k in 0..n { after.cell(new, k) == unused_cell(W.most) })
      and after.spans == before.spans + [Span { level: free_level, low: 0, high: 0 }]
      and after.origins == before.origins + [Origin { mandatory: 0, planned: 0 }]
  }

  claim after.is_sound() and after.has_spare_node(new) and after.reads_like(before)

  same_nodes_are_sound(before, after)
}

// Whether a lane sums up a node, which waits for this much of its parent's work.
spec fn SpareTree.describes(self, i: Int, parent: Int, lane: Int, work_before: Both) -> Bool {
  least = @header(i).latest_start
  0 <= i < @nodes.size
    and @nodes[i].has_least(least)
    and @cell(parent, lane) == Cell {
      child: i,
      due: @cell(i, @count(i) - 1).due,
      mandatory: least.mandatory - work_before.mandatory,
      planned: least.planned - work_before.planned,
    }
}

proof fn least_is_known<W: Word, n>(tree: SpareTree<W, n>, i: Int) {
  require 0 <= i < tree.nodes.size, tree.nodes[i].has_least(tree.header(i).latest_start)
  claim tree.node_is_sound(i)
}

spec fn SpareTree.has_grown(self, before: SpareTree<W, n>) -> Bool {
  child = before.root
  @has_totals_of(SpareTree { ..before, root: @root, height: @height })
    and @height == before.height + 1
    and @first_leaf == before.first_leaf
    and identical(@free, before.free)
    and before.has_spare_node(@root)
    and @nodes.size == before.nodes.size == before.spans.size == before.origins.size
    and child < @nodes.size
    and @spans == before.spans.with_item_at(@root, Span { level: @height, low: 0, high: @size })
    and @origins == before.origins.with_item_at(@root, before.origins[child])
    and (every i in 0..@nodes.size {
      i == child or i == @root or identical(@nodes[i], before.nodes[i])
    })
    and @describes(child, @root, 0, twice(0))
    and @count(@root) == 1
    and not @header(@root).is_leaf
    and @count(child) == before.count(child)
    and @header(child).is_leaf == before.header(child).is_leaf
    and @parent(child) == @root
    and @lane(child) == 0
    and (every k in 0..n { @cell(child, k) == before.cell(child, k) })
    and every k in 1..n { @cell(@root, k) == before.cell(@root, k) }
}

proof fn growing_keeps_sound<W: Word, n>(before: SpareTree<W, n>, after: SpareTree<W, n>) {
  spec (child, root) = (before.root, after.root)

  require before.is_valid_but_for(child), before.count(child) == n, after.has_grown(before)

  claim after.is_splittable(child)

  free_list_is_right(before)
  lane_is_inside_node(before, child, 0)
  prove every i in 0..after.nodes.size { after.node_has_shape(i) } by {
    node_is_inside_parent(before, i)
    lane_is_inside_node(before, i, max(before.count(i) - 1, 0))
  }

  prove every i in 0..after.nodes.size {
    every k in 0..n { after.lane_has_shape(i, k) }
  } by {
    lane_is_inside_node(before, i, k)
    lane_is_inside_node(before, i, max(k - 1, 0))
  }

  prove every i in 0..after.nodes.size { after.node_is_sound(i) } by {
    if i != child and before.is_live(i) { least_stays(before, after, i) }
  }

  prove every i in 0..after.nodes.size {
    every k in 0..n { after.lane_is_sound(i, k) }
  } by {
    if i != root or k > 0 { lane_is_untouched(before, after, i, k) }
  }

  each_lane_is_sound(before, child, 0)

  parts_make_sound(after)
  prove after.is_filled() by {
    prove every i in 0..after.nodes.size {
      not after.is_live(i) or after.low(i) < after.high(i)
    } by {
      node_is_inside_parent(before, i)
    }
  }

  prove after.has_space_but_in(child)
}

// The three stages of a split. First the lanes are shared out.
spec fn SpareTree.has_divided(
  self,
  before: SpareTree<W, n>,
  later: Int,
  earlier: Int,
  moved: Both,
) -> Bool {
  (span, middle) = (before.span(later), before.edge(later, n / 2))
  @has_totals_of(before)
    and @has_frame_of(before)
    and before.nodes.size == before.spans.size == before.origins.size
    and 0 <= later < before.nodes.size
    and 0 <= earlier < before.nodes.size
    and identical(
      @spans,
      before.spans
        .with_item_at(earlier, Span { ..span, high: middle })
        .with_item_at(later, Span { ..span, low: middle }),
    )
    and identical(
      @origins,
      before.origins
        .with_item_at(earlier, before.origins[later])
        .with_item_at(later, before.origins[later].plus(moved)),
    )
    and (every i in 0..@nodes.size {
      i == later or i == earlier or identical(@nodes[i], before.nodes[i])
    })
    and identical(@header(later), Header { ..before.header(later), size: n / 2 })
    and @count(earlier) == n / 2
    and @header(earlier).is_leaf == (span.level == 0)
    and (every k in 0..n {
      @cell(later, k)
        == if k < n / 2 { before.cell(later, k).plus(moved) } else { unused_cell(W.most) }
    })
    and every k in 0..n {
      @cell(earlier, k)
        == if k < n / 2 { before.cell(later, n / 2 + k) } else { before.cell(earlier, k) }
    }
}

// Then the parent gets a lane for each half.
spec fn SpareTree.has_entered(
  self,
  before: SpareTree<W, n>,
  later: Int,
  earlier: Int,
  work_before: Both,
  moved: Both,
) -> Bool {
  (parent, lane) = (before.parent(later), before.lane(later))
  identical(self, SpareTree { ..before, nodes: @nodes, first_leaf: @first_leaf })
    and @first_leaf == (if later == before.first_leaf { earlier } else { before.first_leaf })
    and @nodes.size == before.nodes.size
    and (every i in 0..@nodes.size {
      i == later or i == earlier or i == parent or identical(@nodes[i], before.nodes[i])
    })
    and @has_links_of(before, later)
    and @has_links_of(before, earlier)
    and identical(@header(parent), Header { ..before.header(parent), size: @header(parent).size })
    and @count(parent) == before.count(parent) + 1
    and @describes(later, parent, lane, work_before.plus(moved))
    and @describes(earlier, parent, lane + 1, work_before)
    and (every k in 0..n { @cell(later, k) == before.cell(later, k) })
    and (every k in 0..n { @cell(earlier, k) == before.cell(earlier, k) })
    and every k in 0..n {
      k == lane
        or k == lane + 1
        or @cell(parent, k) == before.cell(parent, if k > lane { k - 1 } else { k })
    }
}

spec fn SpareTree.is_adopted(self, i: Int, parent: Int, start: Int, end: Int) -> Bool {
  @parent(i) == parent and start <= @lane(i) < end and @child(parent, @lane(i)) == i
}

// Last, the children that have moved are told where they are.
spec fn SpareTree.has_adopted(
  self,
  before: SpareTree<W, n>,
  parent: Int,
  start: Int,
  end: Int,
) -> Bool {
  identical(self, SpareTree { ..before, nodes: @nodes })
    and @nodes.size == before.nodes.size
    and (every i in 0..@nodes.size {
      header = Header {
        ..before.nodes[i].header,
        parent: @nodes[i].header.parent,
        lane: @nodes[i].header.lane,
      }

      identical(@nodes[i], Node { ..before.nodes[i], header })
        and (@has_links_of(before, i) or @is_adopted(i, parent, start, end))
    })
    and every k in start..end { @is_adopted(before.child(parent, k), parent, start, end) }
}

proof fn full_node_can_split<W: Word, n>(tree: SpareTree<W, n>, later: Int, earlier: Int) {
  spec (parent, lane) = (tree.parent(later), tree.lane(later))

  require tree.is_splittable(later), tree.count(later) == n, tree.has_spare_node(earlier)

  claim tree.has_root() and tree.node_has_shape(later) and tree.node_has_shape(parent)
  claim tree.count(earlier) == 0 and tree.count(parent) < n and tree.lane_has_shape(parent, lane)
  claim tree.low(later) < tree.edge(later, n / 2) < tree.high(later)
  claim tree.lane_is_sound(parent, lane)

  each_lane_is_sound(tree, parent, lane)
  lane_is_inside_node(tree, later, n / 2)
  lane_is_inside_node(tree, later, n / 2 - 1)
}

// Where a lane was before a split, as a node and a lane. Two of the parent's lanes were one.
spec fn SpareTree.source_lane(self, later: Int, earlier: Int, i: Int, k: Int) -> Int {
  if i == earlier {
    n / 2 + k
  } else if i == @parent(later) and k > @lane(later) {
    k - 1
  } else {
    k
  }
}

// Where each node is in its parent after a split.
spec fn SpareTree.is_relinked(
  self,
  before: SpareTree<W, n>,
  later: Int,
  earlier: Int,
  i: Int,
) -> Bool {
  (parent, lane) = (before.parent(later), before.lane(later))
  if i == earlier { return @parent(i) == parent and @lane(i) == lane + 1 }
  if not before.is_live(i) or i == before.root { return true }
  if before.parent(i) == later and before.lane(i) >= n / 2 {
    return @parent(i) == earlier and @lane(i) == before.lane(i) - n / 2
  }

  @parent(i) == before.parent(i)
    and @lane(i) == before.lane(i) + Int(before.parent(i) == parent and before.lane(i) > lane)
}

// What a split does to one node, apart from its links.
spec fn SpareTree.is_split_node(
  self,
  before: SpareTree<W, n>,
  later: Int,
  earlier: Int,
  moved: Both,
  i: Int,
) -> Bool {
  (span, middle) = (before.span(later), before.edge(later, n / 2))
  if i != later and i != earlier {
    return @span(i) == before.span(i)
      and @has_origin_of(before, i)
      and @count(i) == before.count(i) + Int(i == before.parent(later))
      and @header(i).is_leaf == before.header(i).is_leaf
      and @header(i).latest_start == before.header(i).latest_start
  }

  @span(i)
      == (if i == later { Span { ..span, low: middle } } else { Span { ..span, high: middle } })
    and @origin(:mandatory, i)
      == before.origin(:mandatory, later) + (if i == later { moved.mandatory } else { 0 })
    and @origin(:planned, i)
      == before.origin(:planned, later) + (if i == later { moved.planned } else { 0 })
    and @count(i) == n / 2
    and @header(i).is_leaf == (span.level == 0)
}

// What a split does to one lane.
spec fn SpareTree.is_split_lane(
  self,
  before: SpareTree<W, n>,
  later: Int,
  earlier: Int,
  moved: Both,
  i: Int,
  k: Int,
) -> Bool {
  (parent, lane) = (before.parent(later), before.lane(later))
  if i == later {
    return @cell(i, k)
      == if k < n / 2 { before.cell(i, k).plus(moved) } else { unused_cell(W.most) }
  }

  if i == earlier and k < n / 2 { return @cell(i, k) == before.cell(later, n / 2 + k) }
  if i != parent or k < lane { return @cell(i, k) == before.cell(i, k) }
  if k > lane + 1 { return @cell(i, k) == before.cell(i, k - 1) }
  half = if k == lane { later } else { earlier }
  @cell(i, k) == Cell {
    child: half,
    due: @cell(half, n / 2 - 1).due,
    mandatory: @least(:mandatory, half) - @origin(:mandatory, half) + before.origin(:mandatory, i),
    planned: @least(:planned, half) - @origin(:planned, half) + before.origin(:planned, i),
  }
}

// A whole split.
spec fn SpareTree.is_split(
  self,
  before: SpareTree<W, n>,
  later: Int,
  earlier: Int,
  moved: Both,
) -> Bool {
  opaque

  (every i in 0..@nodes.size { @is_split_node(before, later, earlier, moved, i) })
    and (every i in 0..@nodes.size { @is_relinked(before, later, earlier, i) })
    and every i in 0..@nodes.size {
      every k in 0..n { @is_split_lane(before, later, earlier, moved, i, k) }
    }
}

spec fn SpareTree.is_sound_split(
  self,
  before: SpareTree<W, n>,
  later: Int,
  earlier: Int,
  moved: Both,
) -> Bool {
  before.is_splittable(later)
    and before.count(later) == n
    and before.has_spare_node(earlier)
    and before.is_moved_work(later, moved)
    and @is_split(before, later, earlier, moved)
    and @has_totals_of(before)
    and identical(@free, before.free)
    and @nodes.size == before.nodes.size == @spans.size == @origins.size
    and @first_leaf == (if later == before.first_leaf { earlier } else { before.first_leaf })
    and 0 <= later < @nodes.size
    and @nodes[later].has_least(@header(later).latest_start)
    and @nodes[earlier].has_least(@header(earlier).latest_start)
}

proof fn split_holds_of_node<W: Word, n>(
  before: SpareTree<W, n>,
  after: SpareTree<W, n>,
  later: Int,
  earlier: Int,
  moved: Both,
  i: Int,
) {
  require after.is_sound_split(before, later, earlier, moved)
  claim after.is_split_node(before, later, earlier, moved, i)
  claim after.is_relinked(before, later, earlier, i)

  full_node_can_split(before, later, earlier)
}

proof fn split_holds_of_lane<W: Word, n>(
  before: SpareTree<W, n>,
  after: SpareTree<W, n>,
  later: Int,
  earlier: Int,
  moved: Both,
  i: Int,
  k: Int,
) {
  require after.is_sound_split(before, later, earlier, moved), 0 <= i < after.nodes.size, 0 <= k < n
  claim after.is_split_lane(before, later, earlier, moved, i, k)
}

// Whether a lane is one of the two that a split adds to the parent.
spec fn SpareTree.is_new_lane(self, later: Int, i: Int, k: Int) -> Bool {
  i == @parent(later) and @lane(later) <= k <= @lane(later) + 1
}

// Apart from the two new lanes, each one has the child and the jobs that it had.
proof fn split_moves_lane<W: Word, n>(
  before: SpareTree<W, n>,
  after: SpareTree<W, n>,
  later: Int,
  earlier: Int,
  moved: Both,
  i: Int,
  k: Int,
) {
  spec (source, was) =
    (if i == earlier { later } else { i }, before.source_lane(later, earlier, i, k))
  spec child = after.child(i, k)

  require after.is_sound_split(before, later, earlier, moved), 0 <= i < after.nodes.size
  require 0 <= k < after.count(i)

  claim k < n and 0 <= was < before.count(source) and after.level(i) == before.level(source) >= 0
  claim if before.is_new_lane(later, i, k) {
    child == if k == before.lane(later) { later } else { earlier }
  } else {
    child == before.child(source, was)
      and (after.level(i) == 0 or (child != later and child != earlier))
      and after.edge(i, k + 1) == before.edge(source, was + 1)
  }

  full_node_can_split(before, later, earlier)
  split_holds_of_node(before, after, later, earlier, moved, i)
  split_holds_of_lane(before, after, later, earlier, moved, i, k)
  lane_is_inside_node(before, source, was)
  split_holds_of_node(before, after, later, earlier, moved, child)
}

proof fn split_lane_has_shape<W: Word, n>(
  before: SpareTree<W, n>,
  after: SpareTree<W, n>,
  later: Int,
  earlier: Int,
  moved: Both,
  i: Int,
  k: Int,
) {
  spec (source, was) =
    (if i == earlier { later } else { i }, before.source_lane(later, earlier, i, k))
  spec child = after.child(i, k)

  require after.is_sound_split(before, later, earlier, moved), 0 <= i < after.nodes.size
  require 0 <= k < after.count(i), after.level(i) > 0

  claim after.lane_has_shape(i, k)

  full_node_can_split(before, later, earlier)
  split_moves_lane(before, after, later, earlier, moved, i, k)
  child_is_well_shaped(before, source, was)
  split_holds_of_node(before, after, later, earlier, moved, child)
  prove after.level(child) == after.level(i) - 1 and after.low(child) < after.high(child)
  prove after.parent(child) == i and after.lane(child) == k
  if k == 0 {
    split_holds_of_node(before, after, later, earlier, moved, i)
  } else {
    split_moves_lane(before, after, later, earlier, moved, i, k - 1)
    split_holds_of_node(before, after, later, earlier, moved, after.child(i, k - 1))
  }
}

proof fn split_node_has_shape<W: Word, n>(
  before: SpareTree<W, n>,
  after: SpareTree<W, n>,
  later: Int,
  earlier: Int,
  moved: Both,
  i: Int,
) {
  require after.is_sound_split(before, later, earlier, moved), 0 <= i < after.nodes.size
  claim after.node_has_shape(i)

  full_node_can_split(before, later, earlier)
  node_is_inside_parent(before, i)
  split_holds_of_node(before, after, later, earlier, moved, i)
  if after.is_live(i) {
    last = after.count(i) - 1
    prove after.edge(i, last + 1) == after.low(i) by {
      split_moves_lane(before, after, later, earlier, moved, i, last)
      split_holds_of_node(before, after, later, earlier, moved, earlier)
    }

    (parent, lane) = (after.parent(i), after.lane(i))
    if i != after.root {
      prove after.level(parent) == after.level(i) + 1 and lane < after.count(parent) <= n by {
        split_holds_of_node(before, after, later, earlier, moved, parent)
      }

      prove after.child(parent, lane) == i by {
        split_holds_of_lane(before, after, later, earlier, moved, parent, lane)
      }
    }
  }
}

proof fn split_lane_is_sound<W: Word, n>(
  before: SpareTree<W, n>,
  after: SpareTree<W, n>,
  later: Int,
  earlier: Int,
  moved: Both,
  i: Int,
  k: Int,
) {
  spec (source, was) =
    (if i == earlier { later } else { i }, before.source_lane(later, earlier, i, k))
  spec child = after.child(i, k)

  require after.is_sound_split(before, later, earlier, moved), 0 <= i < after.nodes.size, 0 <= k < n

  claim after.lane_is_sound(i, k)

  full_node_can_split(before, later, earlier)
  split_holds_of_node(before, after, later, earlier, moved, i)
  split_holds_of_lane(before, after, later, earlier, moved, i, k)
  if k >= after.count(i) {
    each_lane_is_sound(before, i, if i == earlier { k } else { was })
  } else {
    split_moves_lane(before, after, later, earlier, moved, i, k)
    split_holds_of_node(before, after, later, earlier, moved, child)
    if before.is_new_lane(later, i, k) {
      split_holds_of_lane(before, after, later, earlier, moved, child, n / 2 - 1)
      each_lane_is_sound(before, later, if child == later { n / 2 - 1 } else { n - 1 })
    } else {
      each_lane_is_sound(before, source, was)
    }
  }
}

// The lower of the two new lanes is the one that they replace, unless that was out of date.
proof fn halves_share_least<W: Word, n>(
  before: SpareTree<W, n>,
  after: SpareTree<W, n>,
  later: Int,
  earlier: Int,
  moved: Both,
  part: Part,
) {
  spec was = before.least(part, later)
  spec lower = min(after.least(part, later) - moved.of_part(part), after.least(part, earlier))

  require after.is_sound_split(before, later, earlier, moved)

  claim was == lower
    or (was < lower
      and before.low(later) == 0
      and was - before.origin(part, later) >= before.stale_floor(part))

  full_node_can_split(before, later, earlier)
  node_start_is_right(before, part, no_lag(), later)
  prove every k in 0..n / 2 {
    after.latest(part, later, k) == before.latest(part, later, k) + moved.of_part(part)
      and after.latest(part, earlier, k) == before.latest(part, later, n / 2 + k)
  } by {
    split_holds_of_lane(before, after, later, earlier, moved, later, k)
  }

  prove every k in n / 2..n {
    after.latest(part, later, k) == W.most and after.latest(part, earlier, k) == W.most
  } by {
    each_lane_is_sound(before, earlier, k)
  }

  least_is_exact(after, part, later)
  least_is_exact(after, part, earlier)
  prove was <= before.latest(part, later, 0) and was <= before.latest(part, later, n / 2)
  prove was <= after.least(part, earlier)
  prove every k in 0..n { lower <= before.latest(part, later, k) }
}

proof fn least_is_exact<W: Word, n>(tree: SpareTree<W, n>, part: Part, i: Int) {
  require 0 <= i < tree.nodes.size, tree.nodes[i].has_least(tree.header(i).latest_start)
  claim every k in 0..n { tree.least(part, i) <= tree.latest(part, i, k) }
  claim any k in 0..n { tree.least(part, i) == tree.latest(part, i, k) }
}

proof fn split_parent_is_sound<W: Word, n>(
  before: SpareTree<W, n>,
  after: SpareTree<W, n>,
  later: Int,
  earlier: Int,
  moved: Both,
  part: Part,
) {
  spec (parent, lane) = (before.parent(later), before.lane(later))

  require after.is_sound_split(before, later, earlier, moved), parent != before.root

  claim after.knows_least(part, parent)

  full_node_can_split(before, later, earlier)
  node_is_inside_parent(before, later)
  node_start_is_right(before, part, no_lag(), parent)
  least = before.least(part, parent)
  prove after.least(part, parent) == least
      and after.low(parent) == before.low(parent)
      and after.has_origin_of(before, parent) by {
    split_holds_of_node(before, after, later, earlier, moved, parent)
  }

  lower = min(after.latest(part, parent, lane), after.latest(part, parent, lane + 1))
  was = before.latest(part, parent, lane)
  is_stale =
    before.low(parent) == 0 and least - before.origin(part, parent) >= before.stale_floor(part)
  prove was == lower or (was < lower and (is_stale or least != was)) by {
    halves_share_least(before, after, later, earlier, moved, part)
    split_holds_of_node(before, after, later, earlier, moved, later)
    split_holds_of_node(before, after, later, earlier, moved, earlier)
    split_holds_of_lane(before, after, later, earlier, moved, parent, lane)
    split_holds_of_lane(before, after, later, earlier, moved, parent, lane + 1)
  }

  prove every k in 0..n { least <= after.latest(part, parent, k) } by {
    split_holds_of_lane(before, after, later, earlier, moved, parent, k)
  }

  prove every k in 0..n {
    if not is_stale and least == before.latest(part, parent, k) {
      any j in 0..n { least == after.latest(part, parent, j) }
    }
  } by {
    // An unused lane is only the least if they're all as high as it is.
    each_lane_is_sound(before, parent, k)
    if k != lane and k < before.count(parent) {
      moved_to = if k > lane { k + 1 } else { k }
      split_holds_of_lane(before, after, later, earlier, moved, parent, moved_to)
    }
  }
}

proof fn split_node_is_sound<W: Word, n>(
  before: SpareTree<W, n>,
  after: SpareTree<W, n>,
  later: Int,
  earlier: Int,
  moved: Both,
  i: Int,
) {
  require after.is_sound_split(before, later, earlier, moved), 0 <= i < after.nodes.size
  claim after.node_is_sound(i)

  if i == later or i == earlier {
    least_is_known(after, i)
  } else {
    if before.is_live(i) and i != before.root {
      if i == before.parent(later) {
        split_parent_is_sound(before, after, later, earlier, moved, :mandatory)
        split_parent_is_sound(before, after, later, earlier, moved, :planned)
      } else {
        least_stays(before, after, i)
      }
    }
  }
}

proof fn split_keeps_valid<W: Word, n>(
  before: SpareTree<W, n>,
  after: SpareTree<W, n>,
  later: Int,
  earlier: Int,
  moved: Both,
) {
  spec parent = before.parent(later)

  require after.is_sound_split(before, later, earlier, moved)

  claim after.is_valid_but_for(parent)
    and after.parent(later) == parent
    and after.level(later) == before.level(later)
  claim after.level(parent) == before.level(later) + 1
    and after.level(earlier) == before.level(later)
  claim before.level(later) > 0 or after.high(earlier) == after.low(earlier) + n / 2
  claim every i in 0..after.nodes.size {
    i == later or i == earlier or after.span(i) == before.span(i)
  }

  full_node_can_split(before, later, earlier)
  split_holds_of_node(before, after, later, earlier, moved, later)
  split_holds_of_node(before, after, later, earlier, moved, earlier)
  prove after.has_root() and after.root_has_start() and after.has_ends() by {
    each_lane_is_sound(before, before.root, 0)
    split_holds_of_node(before, after, later, earlier, moved, before.root)
  }

  prove every j in 0..after.free.size {
    after.free[j] < after.nodes.size and not after.is_live(after.free[j])
  }

  prove every i in 0..after.nodes.size { after.node_has_shape(i) } by {
    split_node_has_shape(before, after, later, earlier, moved, i)
  }

  prove every i in 0..after.nodes.size {
    every k in 0..n { after.lane_has_shape(i, k) }
  } by {
    split_lane_has_shape(before, after, later, earlier, moved, i, k)
  }

  prove every i in 0..after.nodes.size { after.node_is_sound(i) } by {
    split_node_is_sound(before, after, later, earlier, moved, i)
  }

  prove every i in 0..after.nodes.size {
    every k in 0..n { after.lane_is_sound(i, k) }
  } by {
    split_lane_is_sound(before, after, later, earlier, moved, i, k)
  }

  prove every i in 0..after.nodes.size { after.has_origins(i) } by {
    split_holds_of_node(before, after, later, earlier, moved, i)
    origins_are_right(before, if i == earlier { later } else { i })
  }

  parts_make_sound(after)
  prove after.is_filled() and after.has_space_but_in(parent) by {
    prove every i in 0..after.nodes.size {
      (not after.is_live(i) or after.low(i) < after.high(i)) and (i == parent or after.count(i) < n)
    } by {
      node_is_not_full(before, later, i)
    }
  }
}

proof fn stages_make_split<W: Word, n>(
  before: SpareTree<W, n>,
  divided: SpareTree<W, n>,
  entered: SpareTree<W, n>,
  adopted: SpareTree<W, n>,
  after: SpareTree<W, n>,
  later: Int,
  earlier: Int,
  moved: Both,
  work_before: Both,
) {
  spec (parent, lane) = (before.parent(later), before.lane(later))

  require before.is_splittable(later), before.count(later) == n, before.has_spare_node(earlier)
  require work_before.mandatory
    == before.origin(:mandatory, later) - before.origin(:mandatory, parent)
  require work_before.planned == before.origin(:planned, later) - before.origin(:planned, parent)
  require before.is_moved_work(later, moved)
  require divided.has_divided(before, later, earlier, moved)
  require entered.has_entered(divided, later, earlier, work_before, moved)
  require adopted.has_adopted(entered, earlier, 0, if before.level(later) > 0 { n / 2 } else { 0 })
  require after.has_adopted(adopted, parent, lane, before.count(parent) + 1)

  claim after.is_sound_split(before, later, earlier, moved)

  full_node_can_split(before, later, earlier)
  prove every i in 0..after.nodes.size {
    after.is_split_node(before, later, earlier, moved, i)
  } by {
    adoption_only_relinks(
      entered,
      adopted,
      earlier,
      0,
      if before.level(later) > 0 { n / 2 } else { 0 },
      i,
      0,
    )
  }

  prove every i in 0..after.nodes.size {
    every k in 0..n {
      after.cell(i, k) == entered.cell(i, k) and adopted.cell(i, k) == entered.cell(i, k)
    }
  }

  prove every i in 0..after.nodes.size {
    every k in 0..n { after.is_split_lane(before, later, earlier, moved, i, k) }
  } by {
    prove after.is_split_node(before, later, earlier, moved, later)
    prove after.is_split_node(before, later, earlier, moved, earlier)
    prove after.header(later).latest_start == entered.header(later).latest_start
    prove after.header(earlier).latest_start == entered.header(earlier).latest_start
  }

  prove every i in 0..after.nodes.size { after.is_relinked(before, later, earlier, i) } by {
    node_is_inside_parent(before, i)
    child_is_well_shaped(before, later, n / 2 + adopted.lane(i))
    child_is_well_shaped(before, parent, max(after.lane(i) - 1, 0))
    adoption_only_relinks(
      entered,
      adopted,
      earlier,
      0,
      if before.level(later) > 0 { n / 2 } else { 0 },
      i,
      before.lane(i) - n / 2,
    )
    adoption_only_relinks(
      adopted,
      after,
      parent,
      lane,
      before.count(parent) + 1,
      i,
      if i == earlier { lane + 1 } else { before.lane(i) + 1 },
    )
    prove i == earlier
      or (entered.parent(i) == before.parent(i) and entered.lane(i) == before.lane(i))
    prove after.is_split_lane(before, later, earlier, moved, parent, min(after.lane(i), n - 1))
    prove after.is_split_lane(before, later, earlier, moved, parent, min(before.lane(i) + 1, n - 1))
  }
}

proof fn adoption_only_relinks<W: Word, n>(
  before: SpareTree<W, n>,
  after: SpareTree<W, n>,
  parent: Int,
  start: Int,
  end: Int,
  i: Int,
  k: Int,
) {
  require after.has_adopted(before, parent, start, end), 0 <= i < after.nodes.size
  claim after.count(i) == before.count(i) and after.header(i).is_leaf == before.header(i).is_leaf
  claim after.header(i).latest_start == before.header(i).latest_start
  claim after.has_links_of(before, i) or after.is_adopted(i, parent, start, end)
  claim if start <= k < end {
    after.is_adopted(before.child(parent, k), parent, start, end)
  }
}

spec fn SpareTree.has_none_empty_but(self, empty: Int) -> Bool {
  opaque

  every i in 0..@nodes.size {
    i == empty or not @is_live(i) or @height == 0 or @count(i) > 0
  }
}

// Whether no node is full, and none is empty but perhaps this one.
spec fn SpareTree.is_tidy_but_for(self, empty: Int) -> Bool {
  @is_sound() and @has_order() and @has_space_but_in(no_node) and @has_none_empty_but(empty)
}

proof fn count_is_in_range<W: Word, n>(tree: SpareTree<W, n>, empty: Int, i: Int) {
  require tree.is_tidy_but_for(empty)
  claim tree.has_root() and tree.node_has_shape(i) and tree.count(i) < n
  claim i == empty or not tree.is_live(i) or tree.height == 0 or tree.count(i) > 0
}

proof fn node_covers_a_job<W: Word, n>(tree: SpareTree<W, n>, i: Int) {
  require tree.is_tidy_but_for(no_node), tree.is_live(i), tree.height > 0
  decreases tree.level(i)
  claim tree.low(i) < tree.high(i)

  lane_is_inside_node(tree, i, 0)
  if tree.level(i) > 0 { node_covers_a_job(tree, tree.child(i, 0)) }
}

proof fn tidy_is_filled<W: Word, n>(tree: SpareTree<W, n>) {
  require tree.is_tidy_but_for(no_node)
  claim tree.is_filled()

  prove every i in 0..tree.nodes.size {
    not tree.is_live(i) or tree.height == 0 or tree.low(i) < tree.high(i)
  } by {
    node_covers_a_job(tree, i)
  }
}

proof fn tidy_is_valid<W: Word, n>(tree: SpareTree<W, n>, empty: Int) {
  require tree.is_tidy_but_for(empty), tree.has_ends()
  require empty == no_node or tree.height == 0 or tree.count(empty) > 0
  claim tree.is_valid()

  tidy_is_filled(tree)
}

spec fn Span.closing_up(self) -> Span {
  Span { level: @level, low: max(@low - 1, 0), high: @high - 1 }
}

// Whether a node has lost its earliest lane, and no other node has been touched.
spec fn SpareTree.has_lost_lane(self, before: SpareTree<W, n>, loser: Int) -> Bool {
  @nodes.size == before.nodes.size
    and @epoch == before.epoch
    and @now == before.now
    and @length == before.length
    and identical(@origins, before.origins)
    and (every i in 0..@nodes.size { i == loser or identical(@nodes[i], before.nodes[i]) })
    and identical(@header(loser), Header { ..before.header(loser), size: @header(loser).size })
    and @count(loser) == before.count(loser) - 1
    and every k in 0..n {
      @cell(loser, k)
        == if k == @count(loser) { unused_cell(W.most) } else { before.cell(loser, k) }
    }
}

spec fn SpareTree.has_removed_first(self, before: SpareTree<W, n>) -> Bool {
  before.is_valid()
    and before.size > 0
    and before.booking(0).planned_end == before.now
    and @has_lost_lane(before, before.first_leaf)
    and @has_frame_of(before)
    and @start == before.start
    and @size == before.size - 1
    and identical(@bookings, before.bookings[1..])
    and @spans.size == before.spans.size
    and every i in 0..@spans.size { @spans[i] == before.spans[i].closing_up() }
}

// Where a lane's jobs are once the first has gone.
proof fn lane_closes_up<W: Word, n>(
  before: SpareTree<W, n>,
  after: SpareTree<W, n>,
  i: Int,
  k: Int,
) {
  spec (leaf, child) = (before.first_leaf, before.child(i, k))

  require after.has_removed_first(before), 0 <= i < after.nodes.size, 0 <= k < n

  claim before.is_sound() and before.has_root() and before.node_has_shape(i) and before.has_ends()
  claim after.span(i) == before.span(i).closing_up() and before.count(i) < n
  claim i == leaf
    or (identical(after.header(i), before.header(i)) and after.cell(i, k) == before.cell(i, k))
  claim not before.is_live(i) or (before.low(i) < before.high(i) and before.count(i) > 0)
  claim before.level(i) != 0 or (i == leaf) == (before.low(i) == 0)
  claim if before.level(i) > 0 and k < before.count(i) {
    before.lane_has_shape(i, k)
      and before.low(i) <= before.low(child) < before.high(child) <= before.high(i)
      and (k == before.count(i) - 1 or before.low(child) > 0)
      and after.span(child) == before.span(child).closing_up()
      and after.edge(i, k) == after.high(child)
      and after.edge(i, k + 1) == after.low(child)
      and after.parent(child) == i
      and after.lane(child) == k
      and after.header(child).latest_start == before.header(child).latest_start
  }

  lane_is_right(before, i, k)
  lane_is_right(before, leaf, 0)
  covers_once(before, i, leaf, 0)
  if before.level(i) > 0 and k < before.count(i) {
    lane_is_inside_node(before, i, k)
    lane_is_right(before, i, k + 1)
    if k > 0 { lane_is_right(before, i, k - 1) }
  }
}

proof fn removal_keeps_tidy<W: Word, n>(before: SpareTree<W, n>, after: SpareTree<W, n>) {
  spec leaf = before.first_leaf

  require after.has_removed_first(before)

  claim after.is_tidy_but_for(leaf) and after.has_ends()
  claim after.height == 0 or after.size > 0 by { lane_is_right(before, before.root, 0) }

  free_list_is_right(before)
  lane_closes_up(before, after, leaf, 0)
  times_are_in_range(before, 0, 0)
  each_lane_is_sound(before, leaf, before.count(leaf) - 1)
  lane_closes_up(before, after, before.root, 0)
  prove every i in 0..after.nodes.size { after.node_has_shape(i) } by {
    node_is_inside_parent(before, i)
    lane_closes_up(before, after, i, max(before.count(i) - 1, 0))
    if before.is_live(i) and i != before.root {
      lane_closes_up(before, after, before.parent(i), before.lane(i))
    }
  }

  prove every i in 0..after.nodes.size {
    every k in 0..n { after.lane_has_shape(i, k) }
  } by {
    lane_closes_up(before, after, i, k)
  }

  parts_make_shape(after)
  prove every i in 0..after.nodes.size { after.node_is_sound(i) } by {
    lane_closes_up(before, after, i, 0)
    if before.is_live(i) and i != before.root { least_stays(before, after, i) }
  }

  prove every i in 0..after.nodes.size {
    every k in 0..n { after.lane_is_sound(i, k) }
  } by {
    lane_closes_up(before, after, i, k)
    each_lane_is_sound(before, i, k)
  }

  prove after.is_in_range() by {
    unfold are_in_range(after.bookings, after.epoch, after.now, W.horizon)
  }

  prove every i in 0..after.nodes.size { after.has_origins(i) } by {
    origins_are_right(before, i)
    node_is_well_shaped(before, i)
  }

  parts_make_sound(after)

  prove after.has_space_but_in(no_node) and after.has_none_empty_but(leaf) by {
    prove every i in 0..after.nodes.size {
      after.count(i) < n and (i == leaf or not after.is_live(i) or after.count(i) > 0)
    } by {
      lane_closes_up(before, after, i, 0)
    }
  }
}

// Whether a node is free, and the one that held its lane has lost that.
spec fn SpareTree.has_freed(self, before: SpareTree<W, n>, freed: u32, loser: Int) -> Bool {
  @has_lost_lane(before, loser)
    and @size == before.size
    and identical(@bookings, before.bookings)
    and freed < before.spans.size
    and @spans == before.spans.with_item_at(freed, Span { level: free_level, low: 0, high: 0 })
    and @free == before.free + [freed]
}

proof fn empty_node_is_stale<W: Word, n>(tree: SpareTree<W, n>, part: Part, empty: Int) {
  require tree.is_sound(), tree.is_live(empty), empty != tree.root, tree.size > 0
  require tree.count(empty) == 0, tree.low(empty) == 0
  claim tree.least(part, empty) - tree.origin(part, empty) >= tree.stale_floor(part)
}

proof fn unlinking_keeps_tidy<W: Word, n>(
  before: SpareTree<W, n>,
  after: SpareTree<W, n>,
  empty: u32,
) {
  spec parent = before.parent(empty)

  require before.is_tidy_but_for(empty), before.is_live(empty), empty != before.root
  require before.count(empty) == 0, before.low(empty) == 0, before.size > 0
  require after.has_freed(before, empty, parent), after.has_totals_of(before)

  claim after.is_tidy_but_for(parent)

  free_list_is_right(before)
  node_is_inside_parent(before, empty)
  prove before.lane(empty) == before.count(parent) - 1
  each_lane_is_sound(before, parent, before.lane(empty))
  empty_node_is_stale(before, :mandatory, empty)
  prove every i in 0..after.nodes.size { after.node_has_shape(i) } by {
    node_is_inside_parent(before, i)
    lane_is_inside_node(before, i, max(after.count(i) - 1, 0))
  }

  prove every i in 0..after.nodes.size {
    every k in 0..n { after.lane_has_shape(i, k) }
  } by {
    lane_is_inside_node(before, i, k)
    lane_is_inside_node(before, i, max(k - 1, 0))
  }

  parts_make_shape(after)
  prove every i in 0..after.nodes.size { after.node_is_sound(i) } by {
    if before.is_live(i) and i != before.root { least_stays(before, after, i) }
  }

  prove every i in 0..after.nodes.size {
    every k in 0..n { after.lane_is_sound(i, k) }
  } by {
    if i != parent or k != after.count(i) { lane_is_untouched(before, after, i, k) }
  }

  parts_make_sound(after)
  prove after.has_space_but_in(no_node) and after.has_none_empty_but(parent) by {
    prove every i in 0..after.nodes.size {
      after.count(i) < n and (i == parent or not after.is_live(i) or after.count(i) > 0)
    } by {
      count_is_in_range(before, empty, i)
    }
  }
}

proof fn shrinking_keeps_tidy<W: Word, n>(before: SpareTree<W, n>, after: SpareTree<W, n>) {
  spec root = before.root

  require before.is_tidy_but_for(no_node), before.height > 0, before.count(root) == 1
  require after.has_freed(before, root, root), after.root == before.child(root, 0)
  require after.height == before.height - 1, after.root_has_start()

  claim after.is_tidy_but_for(no_node)

  free_list_is_right(before)
  lane_is_inside_node(before, root, 0)
  prove every i in 0..after.nodes.size { after.node_has_shape(i) } by {
    node_is_inside_parent(before, i)
  }

  prove every i in 0..after.nodes.size {
    every k in 0..n { after.lane_has_shape(i, k) }
  } by {
    lane_is_inside_node(before, i, k)
    lane_is_inside_node(before, i, max(k - 1, 0))
  }

  parts_make_shape(after)
  prove every i in 0..after.nodes.size { after.node_is_sound(i) } by {
    if before.is_live(i) and i != root { least_stays(before, after, i) }
  }

  prove every i in 0..after.nodes.size {
    every k in 0..n { after.lane_is_sound(i, k) }
  } by {
    if i != root or k != 0 { lane_is_untouched(before, after, i, k) }
  }

  parts_make_sound(after)
  prove after.has_space_but_in(no_node) and after.has_none_empty_but(no_node) by {
    prove every i in 0..after.nodes.size {
      after.count(i) < n and (not after.is_live(i) or after.count(i) > 0)
    } by {
      count_is_in_range(before, no_node, i)
    }
  }
}

proof fn first_leaf_is_free<W: Word, n>(before: SpareTree<W, n>, after: SpareTree<W, n>) {
  require before.is_tidy_but_for(no_node),
    identical(after, SpareTree { ..before, first_leaf: after.first_leaf })
  claim after.is_tidy_but_for(no_node)

  same_nodes_are_sound(before, after)
}
