// One node of the tree, and what can be done to it alone.

part of spare_tree

// A number for the mandatory work alone, and one for all of the planned work, which includes it.
pub data Both { mandatory: Int, planned: Int }

fn twice(number: Int) -> Both { Both { mandatory: number, planned: number } }

fn Both.plus(self, other: Both) -> Both {
  Both { mandatory: @mandatory + other.mandatory, planned: @planned + other.planned }
}

fn Both.min(self, other: Both) -> Both {
  Both { mandatory: min(@mandatory, other.mandatory), planned: min(@planned, other.planned) }
}

fn Both.minus(self, other: Both) -> Both {
  Both { mandatory: @mandatory - other.mandatory, planned: @planned - other.planned }
}

// A lane describes one job in a leaf, and all of a child's jobs in any other node. One that's not
// in use holds values that no search will pick.
type Node<W: Word, n> {
  // The earliest deadline. Along the path to the first job it may be out of date, but it's still
  // no later than the other lanes'.
  deadlines: [W; n],

  // The latest that the node's work could start, with none of the lane's jobs made late. Work that
  // has already run still counts, so that running a job doesn't change these.
  mandatory: [W; n],
  planned: [W; n],

  // The lowest rank of any planned refinement.
  ranks: [W; n],

  // A job's slot, or a node's index.
  children: [W; n],
  header: Header = Header {},
}

// It takes 64 bytes, so that the rows of a list of nodes all begin on cache lines.
type Header {
  size: Int = 0,
  parent: u32 = 0,
  lane: u8 = 0,
  is_leaf: Bool = true,

  // The least of the node's latest starts, as its parent last saw them. The parent's lane is lower
  // than this by the work that comes before the node. The root doesn't keep it.
  latest_start: Both = Both { mandatory: 0, planned: 0 },

  // Only worked out when ranks can't tell, and forgotten when the node changes.
  weakest: Weakest? = none,
}

type Weakest { place: Place, rate: Rate }

fn Node.empty() -> Node<W, n> {
  most = [W.from(W.most); n]
  Node { deadlines: [0; n], mandatory: most, planned: most, ranks: most, children: [0; n] }
}

fn Node.latest_start(self, lane: Int) -> Both {
  Both { mandatory: @mandatory[lane].int(), planned: @planned[lane].int() }
}

inline fn Node.least_start(self) -> Both {
  claim @has_least(result)

  Both { mandatory: least(@mandatory), planned: least(@planned) }
}

fn Node.set_latest_start(edit self, lane: Int, latest_start: Both) {
  @mandatory[lane] = W.from(latest_start.mandatory)
  @planned[lane] = W.from(latest_start.planned)
}

// Makes the lanes below `end` wait for this much more work.
inline fn Node.delay(edit self, end: Int, cycles: Both) {
  rows.lower(edit @mandatory, end, cycles.mandatory)
  rows.lower(edit @planned, end, cycles.planned)
}

// Gives a lane its latest starts, and makes those below it wait for more work. Returns how far that
// moves the least of them.
inline fn Node.retime(edit self, lane: Int, cycles: Both, own: Both) -> Both {
  claim @has_links_of(old self) and @has_least(@header.latest_start)
  claim result == @header.latest_start.minus(old @header.latest_start)
  claim @cell(lane).mandatory == own.mandatory and @cell(lane).planned == own.planned
  claim every k in 0..n {
    k == lane
      or (@mandatory[k].int()
          == (old @mandatory)[k].int() - (if k < lane { cycles.mandatory } else { 0 })
        and @planned[k].int()
          == (old @planned)[k].int() - (if k < lane { cycles.planned } else { 0 }))
  }

  @delay(lane, cycles)
  others = Both { mandatory: least_except(@mandatory, lane), planned: least_except(@planned, lane) }
  lowest = others.min(own)
  @set_latest_start(lane, own)
  @header.weakest = none
  lowest.minus(replace(edit @header.latest_start, lowest))
}

// Moves a lane's latest starts, and gives it a new rank. Returns how far the least of them has
// moved since the parent was last told.
inline fn Node.refresh(edit self, lane: Int, change: Both, rank: Int) -> Both {
  claim @has_links_of(old self) and @has_least(@header.latest_start)
  claim result == @header.latest_start.minus(old @header.latest_start)
  claim every k in 0..n {
    @mandatory[k].int()
        == (old @mandatory)[k].int() + (if k == lane { change.mandatory } else { 0 })
      and @planned[k].int()
        == (old @planned)[k].int() + (if k == lane { change.planned } else { 0 })
  }

  @set_latest_start(lane, @latest_start(lane).plus(change))
  @ranks[lane] = W.from(rank)
  lowest = @least_start()
  @header.weakest = none
  lowest.minus(replace(edit @header.latest_start, lowest))
}

// Makes the lanes below this one wait for more planned work, or for less. It leaves that lane no
// lower than it will end up.
inline fn Node.shift_planned(edit self, lane: Int, cycles: Int, is_drop: Bool) {
  if is_drop {
    rows.raise(edit @planned, lane + 1, cycles)
  } else {
    rows.lower(edit @planned, lane, cycles)
  }
}

inline fn Node.make_gap(edit self, lane: Int) {
  claim identical(@header, Header { ..old @header, size: @header.size })
  claim @header.size == old @header.size + 1
  claim every k in 0..n {
    @cell(k) == (old self).cell(if k > lane { max(k - 1, 0) } else { k })
  }

  rows.make_gap(edit @deadlines, lane)
  rows.make_gap(edit @mandatory, lane)
  rows.make_gap(edit @planned, lane)
  rows.make_gap(edit @ranks, lane)
  rows.make_gap(edit @children, lane)
  @header.size += 1
}

// Moves the earlier half of a full node's lanes to an empty one. The rest no longer wait for their
// work.
inline fn Node.give_earlier_half(edit self, edit to: Node<W, n>, moved_work: Both) {
  claim identical(@header, Header { ..old @header, size: n / 2 })
  claim identical(to.header, Header { ..old to.header, size: n / 2 })
  claim every k in 0..n {
    @cell(k) == if k < n / 2 { (old self).cell(k).plus(moved_work) } else { unused_cell(W.most) }
  }

  claim every k in 0..n {
    to.cell(k) == if k < n / 2 { (old self).cell(n / 2 + k) } else { (old to).cell(k) }
  }

  rows.move_half(edit @deadlines, edit to.deadlines, 0)
  rows.move_half(edit @mandatory, edit to.mandatory, W.most)
  rows.move_half(edit @planned, edit to.planned, W.most)
  rows.move_half(edit @ranks, edit to.ranks, W.most)
  rows.move_half(edit @children, edit to.children, 0)
  rows.raise(edit @mandatory, n / 2, moved_work.mandatory)
  rows.raise(edit @planned, n / 2, moved_work.planned)
  (@header.size, to.header.size) = (n / 2, n / 2)
}

fn Node.remove_earliest(edit self) {
  claim identical(@header, Header { ..old @header, size: @header.size })
  claim @header.size == old @header.size - 1
  claim every k in 0..n {
    @cell(k) == if k == @header.size { unused_cell(W.most) } else { (old self).cell(k) }
  }

  lane = @header.size - 1
  @header.size = lane
  @deadlines[lane] = 0
  @mandatory[lane] = W.from(W.most)
  @planned[lane] = W.from(W.most)
  @ranks[lane] = W.from(W.most)
  @children[lane] = 0
}
