// One node of the tree, and what can be done to it alone.

part of spare_tree

// A number for the mandatory work alone, and one for all of the planned work, which includes it.
pub data Both { mandatory: Int, planned: Int }

fn twice(number: Int) -> Both { Both { mandatory: number, planned: number } }

fn Both.plus(self, other: Both) -> Both {
  Both { mandatory: @mandatory + other.mandatory, planned: @planned + other.planned }
}

fn Both.min(self, other: Both) -> Both {
  Both { mandatory: min(@mandatory, other.mandatory), planned: min(@planned, other.planned) }
}

fn Both.minus(self, other: Both) -> Both {
  Both { mandatory: @mandatory - other.mandatory, planned: @planned - other.planned }
}

// A lane describes one job in a leaf, and all of a child's jobs in any other node. One that's not
// in use holds values that no search will pick.
type Node<W: Word, n> {
  // The earliest deadline. Along the path to the first job it may be out of date, but it's still
  // no later than the other lanes'.
  deadlines: [W; n],

  // The latest that the node's work could start, with none of the lane's jobs made late. Work that
  // has already run still counts, so that running a job doesn't change these.
  mandatory: [W; n],
  planned: [W; n],

  // The lowest rank of any planned refinement.
  ranks: [W; n],

  // A job's slot, or a node's index.
  children: [W; n],
  header: Header = Header {},
}

// It takes 64 bytes, so that the rows of a list of nodes all begin on cache lines.
type Header {
  size: Int = 0,
  parent: u32 = 0,
  lane: u8 = 0,
  is_leaf: Bool = true,

  // The least of the node's latest starts, as its parent last saw them. The parent's lane is lower
  // than this by the work that comes before the node. The root doesn't keep it.
  latest_start: Both = Both { mandatory: 0, planned: 0 },

  // Only worked out when ranks can't tell, and forgotten when the node changes.
  weakest: Weakest? = none,
}

type Weakest { place: Place, rate: Rate }

fn Node.empty() -> Node<W, n> {
  most = [W.from(W.most); n]
  Node { deadlines: [0; n], mandatory: most, planned: most, ranks: most, children: [0; n] }
}

fn Node.latest_start(self, lane: Int) -> Both {
  Both { mandatory: @mandatory[lane].int(), planned: @planned[lane].int() }
}

inline fn Node.least_start(self) -> Both {
  Both { mandatory: least(@mandatory), planned: least(@planned) }
}

fn Node.set_latest_start(edit self, lane: Int, latest_start: Both) {
  @mandatory[lane] = W.from(latest_start.mandatory)
  @planned[lane] = W.from(latest_start.planned)
}

// Makes the lanes below `end` wait for this much more work.
inline fn Node.delay(edit self, end: Int, cycles: Both) {
  rows.lower(edit @mandatory, end, cycles.mandatory)
  rows.lower(edit @planned, end, cycles.planned)
}

inline fn Node.make_gap(edit self, lane: Int) {
  rows.make_gap(edit @deadlines, lane)
  rows.make_gap(edit @mandatory, lane)
  rows.make_gap(edit @planned, lane)
  rows.make_gap(edit @ranks, lane)
  rows.make_gap(edit @children, lane)
  @header.size += 1
}

fn Node.remove_earliest(edit self) {
  lane = @header.size - 1
  @header.size = lane
  @deadlines[lane] = 0
  @mandatory[lane] = W.from(W.most)
  @planned[lane] = W.from(W.most)
  @ranks[lane] = W.from(W.most)
  @children[lane] = 0
}
