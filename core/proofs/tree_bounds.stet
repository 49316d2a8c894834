// What a lane's latest start says about the time that its jobs have to spare.

part of spare_tree

proof fn valid_is_sound<W: Word, n>(tree: SpareTree<W, n>) {
  require tree.is_valid()
  claim tree.has_layout(no_node) and tree.is_sound()
}

internal proof fn valid_is_in_order<W: Word, n>(tree: SpareTree<W, n>) {
  require tree.is_valid()
  claim is_in_order(tree.bookings)
  claim every j in 0..tree.size { tree.bookings[j].deadline <= tree.epoch + W.horizon }
}

// All that a search needs to know of one lane.
proof fn lane_is_right<W: Word, n>(tree: SpareTree<W, n>, i: Int, k: Int) {
  require tree.is_valid(), 0 <= k < n
  claim tree.has_root() and tree.has_ends() and tree.node_has_shape(i) and tree.count(i) < n
  claim tree.lane_has_shape(i, k) and tree.lane_has_job(i, k)
  claim tree.origin(:mandatory, tree.root) == tree.start.mandatory
  claim tree.origin(:planned, tree.root) == tree.start.planned
  claim if tree.is_live(i) and tree.size > 0 { tree.count(i) > 0 }
  claim if k < tree.count(i) {
    tree.low(i) <= tree.edge(i, k + 1) < tree.edge(i, k) <= tree.high(i)
      and tree.latest(:mandatory, i, k) == tree.right_start(:mandatory, i, k)
      and tree.latest(:planned, i, k) == tree.right_start(:planned, i, k)
  }

  lane_is_inside_node(tree, i, k)
  lane_start_is_right(tree, :mandatory, no_lag(), i, k)
  lane_start_is_right(tree, :planned, no_lag(), i, k)
}

proof fn parent_lane_is_right<W: Word, n>(tree: SpareTree<W, n>, i: Int) {
  require tree.is_valid(), tree.is_live(i)

  spec (parent, lane) = (tree.parent(i), tree.lane(i))
  claim tree.has_root()
    and tree.node_has_shape(i)
    and (i == tree.root) == (tree.level(i) == tree.height)
  claim tree.origin(:planned, tree.root) == tree.start.planned
  claim if i != tree.root {
    tree.edge(parent, lane) == tree.high(i)
      and tree.count(parent) < n
      and tree.latest(:planned, parent, lane) == tree.right_start(:planned, parent, lane)
  }
}

// If the lanes below `end` can spare these cycles, then so can all of their jobs.
proof fn lanes_can_spare<W: Word, n>(
  tree: SpareTree<W, n>,
  part: Part,
  i: Int,
  end: Int,
  cycles: Int,
) {
  require tree.is_valid(), tree.is_live(i), 0 <= end <= tree.count(i), end <= n
  require every k in 0..end { tree.latest(part, i, k) >= tree.origin(part, i) + cycles }
  decreases (tree.level(i), end)
  claim tree.can_all_spare(part, tree.edge(i, end), tree.high(i), cycles)

  if end > 0 {
    lane_is_right(tree, i, end - 1)
    lanes_can_spare(tree, part, i, end - 1, cycles)
    if tree.level(i) > 0 {
      child = tree.child(i, end - 1)
      lane_is_right(tree, child, 0)
      prove tree.knows_least(part, child)

      lanes_can_spare(tree, part, child, tree.count(child), cycles)
    }
  }
}

// A lane that doesn't have the first job has one with just the time to spare that it says.
proof fn lane_is_tight<W: Word, n>(tree: SpareTree<W, n>, i: Int, k: Int) {
  require tree.is_valid(), tree.is_live(i), 0 <= k < tree.count(i), k < n
  require tree.level(i) == 0 or tree.edge(i, k + 1) > 0
  decreases tree.level(i)

  spec spare = tree.latest(:mandatory, i, k) - tree.origin(:mandatory, i)
  claim tree.has_one_with(tree.edge(i, k + 1), tree.edge(i, k), spare)

  lane_is_right(tree, i, k)
  if tree.level(i) != 0 {
    child = tree.child(i, k)
    prove tree.knows_least(:mandatory, child) by {
      node_start_is_right(tree, :mandatory, no_lag(), child)
    }

    prove every j in 0..n {
      if tree.latest(:mandatory, child, j) == tree.least(:mandatory, child) {
        tree.has_one_with(tree.low(child), tree.high(child), spare)
      }
    } by {
      // An unused lane is only the least if they're all as high as it is.
      used = if j < tree.count(child) { j } else { 0 }

      lane_is_right(tree, child, used)
      lane_is_tight(tree, child, used)
    }
  }
}

// Taking the first lane that's due by a time passes over later jobs only.
proof fn lane_divides_jobs<W: Word, n>(tree: SpareTree<W, n>, i: Int, lane: Int, deadline: Int) {
  spec due = min(deadline - tree.epoch, W.horizon)

  require tree.is_valid(), tree.is_live(i), 0 <= lane < n
  require lane < tree.count(i) or (lane == tree.count(i) and tree.level(i) == 0)
  require lane == 0 or tree.cell(i, lane - 1).due > due
  require tree.is_due_after(tree.high(i), deadline)

  claim tree.is_due_after(tree.edge(i, lane), deadline)
  claim lane == 0 or tree.level(i) == 0 or tree.edge(i, lane) > 0
  claim if lane < tree.count(i) and tree.cell(i, lane).due <= due {
    (tree.level(i) > 0 and tree.edge(i, lane + 1) == 0)
      or tree.booking(tree.edge(i, lane + 1)).deadline <= deadline
  }

  lane_is_right(tree, i, lane)
}
