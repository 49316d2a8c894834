// What makes a tree valid, and what follows for one that is.
//
// A job's position is its place in `bookings`. Each node covers a run of positions, which its lanes
// share out from the last to the first.

part of spare_tree

// A node covers the positions from `low` up to `high`. A leaf's level is 0, and a free node's
// is -1.
spec data Span { level: Int, low: Int, high: Int }

const free_level = -1

// What a node's latest starts are measured against. In a leaf, a job's latest start is its node's
// origin plus its time to spare.
spec data Origin { mandatory: Int, planned: Int }

// One lane of each row, apart from the ranks. Nothing is proved of those.
spec data Cell { child: Int, due: Int, mandatory: Int, planned: Int }

spec fn Both.of_part(self, part: Part) -> Int {
  if part is :planned { @planned } else { @mandatory }
}

spec fn Node.cell(self, lane: Int) -> Cell {
  if not (0 <= lane < n) { return Cell { child: 0, due: 0, mandatory: 0, planned: 0 } }
  Cell {
    child: @children[lane].int(),
    due: @deadlines[lane].int(),
    mandatory: @mandatory[lane].int(),
    planned: @planned[lane].int(),
  }
}

spec fn Node.has_least(self, least: Both) -> Bool {
  (every k in 0..n {
    least.mandatory <= @mandatory[k].int() and least.planned <= @planned[k].int()
  })
    and (any k in 0..n { least.mandatory == @mandatory[k].int() })
    and any k in 0..n { least.planned == @planned[k].int() }
}

spec fn is_retimed<W: Word, n>(
  before: [W; n],
  after: [W; n],
  lane: Int,
  cycles: Int,
  own: Int,
) -> Bool {
  every k in 0..n {
    after[k].int()
      == if k == lane {
        own
      } else {
        before[k].int() - if k < lane { cycles } else { 0 }
      }
  }
}

spec fn unused_cell(most: Int) -> Cell { Cell { child: 0, due: 0, mandatory: most, planned: most } }

spec fn SpareTree.cell(self, i: Int, lane: Int) -> Cell {
  if 0 <= i < @nodes.size { @nodes[i].cell(lane) } else { unused_cell(W.most) }
}

spec fn SpareTree.header(self, i: Int) -> Header {
  if 0 <= i < @nodes.size { @nodes[i].header } else { Header {} }
}

spec fn SpareTree.span(self, i: Int) -> Span {
  if 0 <= i < @spans.size { @spans[i] } else { Span { level: free_level, low: 0, high: 0 } }
}

spec fn SpareTree.origin(self, part: Part, i: Int) -> Int {
  if not (0 <= i < @origins.size) { return 0 }
  if part is :planned { @origins[i].planned } else { @origins[i].mandatory }
}

spec fn SpareTree.latest(self, part: Part, i: Int, lane: Int) -> Int {
  if part is :planned { @cell(i, lane).planned } else { @cell(i, lane).mandatory }
}

spec fn SpareTree.least(self, part: Part, i: Int) -> Int { @header(i).latest_start.of_part(part) }
spec fn SpareTree.count(self, i: Int) -> Int { @header(i).size }
spec fn SpareTree.parent(self, i: Int) -> Int { @header(i).parent }
spec fn SpareTree.lane(self, i: Int) -> Int { @header(i).lane }
spec fn SpareTree.child(self, i: Int, lane: Int) -> Int { @cell(i, lane).child }
spec fn SpareTree.level(self, i: Int) -> Int { @span(i).level }
spec fn SpareTree.low(self, i: Int) -> Int { @span(i).low }
spec fn SpareTree.high(self, i: Int) -> Int { @span(i).high }
spec fn SpareTree.is_live(self, i: Int) -> Bool { @level(i) >= 0 }

spec fn SpareTree.covers(self, i: Int, position: Int) -> Bool {
  @is_live(i) and @low(i) <= position < @high(i)
}

// Lane k covers the positions from edge k + 1 up to edge k.
spec fn SpareTree.edge(self, i: Int, k: Int) -> Int {
  if @level(i) == 0 or k == 0 { @high(i) - k } else { @low(@child(i, k - 1)) }
}

spec fn SpareTree.node_has_shape(self, i: Int) -> Bool {
  if not @is_live(i) { return @count(i) == 0 }
  @level(i) <= @height
    and 0 <= @low(i) <= @high(i) <= @size
    and 0 <= @count(i) <= n
    and @header(i).is_leaf == (@level(i) == 0)
    and @edge(i, @count(i)) == @low(i)
    and (i == @root
      or (@level(@parent(i)) == @level(i) + 1
        and @lane(i) < @count(@parent(i))
        and @child(@parent(i), @lane(i)) == i))
}

// Only a node's earliest child can be empty, and then only until it's freed.
spec fn SpareTree.lane_has_shape(self, i: Int, k: Int) -> Bool {
  child = @child(i, k)
  @level(i) <= 0
    or k >= @count(i)
    or (@level(child) == @level(i) - 1
      and @parent(child) == i
      and @lane(child) == k
      and @high(child) == @edge(i, k)
      and (k == @count(i) - 1 or @low(child) < @high(child)))
}

spec fn SpareTree.has_root(self) -> Bool {
  @nodes.size <= 1 << 32
    and @spans.size == @nodes.size
    and @origins.size == @nodes.size
    and @size == @bookings.size
    and @level(@root) == @height
    and @height >= 0
    and @low(@root) == 0
    and @high(@root) == @size
}

spec fn SpareTree.has_free_list(self) -> Bool {
  (every j in 0..@free.size { @free[j] < @nodes.size and not @is_live(@free[j]) })
    and every j in 0..@free.size {
      every k in 0..j { @free[k] != @free[j] }
    }
}

// Parents and children agree, and a node's children share out its positions.
spec fn SpareTree.has_shape(self) -> Bool {
  opaque

  @has_root()
    and @has_free_list()
    and (every i in 0..@nodes.size { @node_has_shape(i) })
    and every i in 0..@nodes.size {
      every k in 0..n { @lane_has_shape(i, k) }
    }
}

spec fn SpareTree.lane_has_job(self, i: Int, k: Int) -> Bool {
  if k >= @count(i) { return @cell(i, k).due == 0 }
  first = @edge(i, k + 1)
  (@level(i) > 0 or @booking(first).slot == @child(i, k))
    and ((@level(i) > 0 and first == 0) or @booking(first).deadline == @epoch + @cell(i, k).due)
}

// Each lane has the deadline of its first job, and in a leaf its slot too.
spec fn SpareTree.has_jobs(self) -> Bool {
  opaque

  every i in 0..@nodes.size {
    every k in 0..n { @lane_has_job(i, k) }
  }
}

// A change on its way up the tree. The job at `position` has made later ones wait for `cycles`
// more, which the nodes above it haven't been told from `level` up.
spec data Lag { position: Int, cycles: Int, level: Int }

spec fn no_lag() -> Lag { Lag { position: -1, cycles: 0, level: 0 } }

// What a lane's latest start should be.
spec fn SpareTree.right_start(self, part: Part, i: Int, k: Int) -> Int {
  @origin(part, i)
    + if @level(i) == 0 {
      @booking(@edge(i, k + 1)).spare(part)
    } else {
      @least(part, @child(i, k)) - @origin(part, @child(i, k))
    }
}

spec fn SpareTree.lane_has_start(self, part: Part, lag: Lag, i: Int, k: Int) -> Bool {
  if k >= @count(i) { return @latest(part, i, k) == W.most }
  is_behind = @covers(i, lag.position) and @level(i) >= lag.level
  if is_behind and @edge(i, k + 1) > lag.position {
    return @latest(part, i, k) - lag.cycles == @right_start(part, i, k)
  }

  (is_behind and @level(i) == lag.level and @edge(i, k) > lag.position)
    or @latest(part, i, k) == @right_start(part, i, k)
}

// The least that a job which has gone can seem to have to spare. It was on time, and mandatory work
// has only waited while the clock ran.
spec fn SpareTree.stale_floor(self, part: Part) -> Int {
  if part is :planned { 0 } else { @epoch - @now }
}

// A node's header is the least of its lanes. Above the first job, it may be that of one that has
// gone.
spec fn SpareTree.knows_least(self, part: Part, i: Int) -> Bool {
  (every k in 0..n { @least(part, i) <= @latest(part, i, k) })
    and ((@low(i) == 0 and @least(part, i) - @origin(part, i) >= @stale_floor(part))
      or any k in 0..n { @least(part, i) == @latest(part, i, k) })
}

spec fn SpareTree.node_has_start(self, part: Part, lag: Lag, i: Int) -> Bool {
  not @is_live(i)
    or i == @root
    or (@covers(i, lag.position) and @level(i) == lag.level)
    or @knows_least(part, i)
}

spec fn SpareTree.has_starts_but_for(self, part: Part, lag: Lag) -> Bool {
  opaque

  @origin(part, @root) == @start.of_part(part)
    and (every i in 0..@nodes.size { @node_has_start(part, lag, i) })
    and every i in 0..@nodes.size {
      every k in 0..n { @lane_has_start(part, lag, i, k) }
    }
}

spec fn SpareTree.has_starts(self, part: Part) -> Bool { @has_starts_but_for(part, no_lag()) }

// Whether the nodes hold the bookings, however full or empty they are.
spec fn SpareTree.is_sound(self) -> Bool {
  @has_shape()
    and @has_jobs()
    and @is_timely()
    and @has_starts(:mandatory)
    and @has_starts(:planned)
}

spec fn SpareTree.is_filled(self) -> Bool {
  opaque

  every i in 0..@nodes.size { not @is_live(i) or @height == 0 or @low(i) < @high(i) }
}

// Every node but this one has a lane to spare.
spec fn SpareTree.has_space_but_in(self, full: Int) -> Bool {
  opaque

  every i in 0..@nodes.size { i == full or @count(i) < n }
}

const no_node = -1

spec fn SpareTree.has_order(self) -> Bool {
  opaque

  (every j in 0..@bookings.size { @bookings[j].deadline <= @epoch + W.horizon })
    and is_in_order(@bookings)
}

spec fn SpareTree.has_ends(self) -> Bool {
  @level(@first_leaf) == 0 and @low(@first_leaf) == 0 and (@height == 0 or @count(@root) >= 2)
}

// All that's asked of a tree apart from its latest starts.
spec fn SpareTree.has_layout(self, full: Int) -> Bool {
  @has_shape()
    and @has_jobs()
    and @is_filled()
    and @has_space_but_in(full)
    and @has_order()
    and @has_ends()
}

proof fn node_is_well_shaped<W: Word, n>(tree: SpareTree<W, n>, i: Int) {
  require tree.has_shape()
  claim tree.has_root() and tree.node_has_shape(i)
}

proof fn child_is_well_shaped<W: Word, n>(tree: SpareTree<W, n>, i: Int, k: Int) {
  require tree.has_shape(), 0 <= k
  claim tree.has_root() and tree.node_has_shape(i) and tree.lane_has_shape(i, k)
  claim tree.node_has_shape(tree.child(i, k))
}

proof fn edges_fall<W: Word, n>(tree: SpareTree<W, n>, i: Int, j: Int, k: Int) {
  require tree.has_shape(), tree.is_live(i), 0 <= j <= k <= tree.count(i)
  decreases k - j
  claim tree.edge(i, k) <= tree.edge(i, j)

  if j < k { edges_fall(tree, i, j, k - 1) }
}

// What's known of a lane, which includes that it's inside its node.
proof fn lane_is_inside_node<W: Word, n>(tree: SpareTree<W, n>, i: Int, k: Int) {
  require tree.has_shape(), 0 <= k
  claim tree.has_root() and tree.node_has_shape(i) and tree.lane_has_shape(i, k)
  claim tree.node_has_shape(tree.child(i, k))
  claim if k < tree.count(i) {
    tree.low(i) <= tree.edge(i, k + 1) <= tree.edge(i, k) <= tree.high(i)
  }

  if k < tree.count(i) {
    edges_fall(tree, i, 0, k)
    edges_fall(tree, i, k + 1, tree.count(i))
  }
}

proof fn node_is_inside_parent<W: Word, n>(tree: SpareTree<W, n>, i: Int) {
  require tree.has_shape()

  spec parent = tree.parent(i)
  claim tree.has_root() and tree.node_has_shape(i) and tree.node_has_shape(parent)
  claim if tree.is_live(i) and i != tree.root {
    tree.lane_has_shape(parent, tree.lane(i))
      and tree.low(parent) <= tree.low(i)
      and tree.high(i) <= tree.high(parent)
      and tree.level(i) < tree.height
  }

  lane_is_inside_node(tree, parent, tree.lane(i))
}

proof fn compare_lanes<W: Word, n>(tree: SpareTree<W, n>, i: Int, j: Int, k: Int) {
  require tree.has_shape()
  claim if 0 <= j < k < tree.count(i) { tree.edge(i, k) <= tree.edge(i, j + 1) }
  claim if 0 <= k < j < tree.count(i) { tree.edge(i, j) <= tree.edge(i, k + 1) }

  if 0 <= j < k < tree.count(i) { edges_fall(tree, i, j + 1, k) }
  if 0 <= k < j < tree.count(i) { edges_fall(tree, i, k + 1, j) }
}

// On each level, just one node covers a position.
proof fn covers_once<W: Word, n>(tree: SpareTree<W, n>, a: Int, b: Int, position: Int) {
  require tree.has_shape()
  decreases max(tree.height - tree.level(a), 0)
  claim if tree.covers(a, position)
      and tree.covers(b, position)
      and tree.level(a) == tree.level(b) {
    a == b
  }

  node_is_inside_parent(tree, a)
  node_is_inside_parent(tree, b)
  if tree.is_live(a) and a != tree.root {
    covers_once(tree, tree.parent(a), tree.parent(b), position)
    compare_lanes(tree, tree.parent(a), tree.lane(a), tree.lane(b))
  }
}

proof fn node_is_not_empty<W: Word, n>(tree: SpareTree<W, n>, i: Int) {
  require tree.has_shape(), tree.is_filled()
  claim if tree.is_live(i) and tree.height > 0 { tree.low(i) < tree.high(i) and tree.count(i) > 0 }
}

proof fn node_is_not_full<W: Word, n>(tree: SpareTree<W, n>, full: Int, i: Int) {
  require tree.has_space_but_in(full)
  claim i == full or tree.count(i) < n
}

proof fn lane_matches_job<W: Word, n>(tree: SpareTree<W, n>, i: Int, k: Int) {
  require tree.has_jobs(), 0 <= k < n
  claim tree.lane_has_job(i, k)
}

proof fn lane_start_is_right<W: Word, n>(
  tree: SpareTree<W, n>,
  part: Part,
  lag: Lag,
  i: Int,
  k: Int,
) {
  require tree.has_starts_but_for(part, lag), 0 <= k < n
  claim tree.origin(part, tree.root) == tree.start.of_part(part)
  claim tree.lane_has_start(part, lag, i, k)
}

proof fn node_start_is_right<W: Word, n>(tree: SpareTree<W, n>, part: Part, lag: Lag, i: Int) {
  require tree.has_starts_but_for(part, lag), tree.has_shape()
  claim tree.origin(part, tree.root) == tree.start.of_part(part)
  claim tree.node_has_start(part, lag, i)
}
