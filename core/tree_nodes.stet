// One node of the tree, and what can be done to it alone.

part of spare_tree

// A number for the mandatory work alone, and one for all of the planned work, which includes it.
pub data Both { mandatory: Int, planned: Int }

fn twice(number: Int) -> Both { Both { mandatory: number, planned: number } }

inline fn Both.plus(self, other: Both) -> Both {
  Both { mandatory: @mandatory + other.mandatory, planned: @planned + other.planned }
}

inline fn Both.min(self, other: Both) -> Both {
  Both { mandatory: min(@mandatory, other.mandatory), planned: min(@planned, other.planned) }
}

inline fn Both.minus(self, other: Both) -> Both {
  Both { mandatory: @mandatory - other.mandatory, planned: @planned - other.planned }
}

// A lane describes one job in a leaf, and all of a child's jobs in any other node. One that's not
// in use holds values that no search will pick.
type Node<W: Word, n> {
  // The earliest deadline. Along the path to the first job it may be out of date, but it's still
  // no later than the other lanes'.
  deadlines: [W; n],

  // The latest that the node's work could start, with none of the lane's jobs made late. Work that
  // has already run still counts, so that running a job doesn't change these.
  mandatory: [W; n],
  planned: [W; n],

  // The lowest rank of any planned refinement.
  ranks: [W; n],

  // A job's slot, or a node's index.
  children: [W; n],
  header: Header = Header {},
}

// It takes 64 bytes, so that the rows of a list of nodes all begin on cache lines.
type Header {
  size: Int = 0,
  parent: u32 = 0,
  lane: u8 = 0,
  is_leaf: Bool = true,

  // The least of the node's latest starts, as its parent last saw them. The parent's lane is lower
  // than this by the work that comes before the node. The root doesn't keep it.
  latest_start: Both = Both { mandatory: 0, planned: 0 },

  // Only worked out when ranks can't tell, and forgotten when the node changes.
  weakest: Weakest? = none,
}

type Weakest { place: Place, rate: Rate }

fn Node.empty() -> Node<W, n> {
  most = [W.from(W.most); n]
  Node { deadlines: [0; n], mandatory: most, planned: most, ranks: most, children: [0; n] }
}

inline fn Node.latest_start(self, lane: Int) -> Both {
  Both { mandatory: @mandatory[lane].int(), planned: @planned[lane].int() }
}

inline fn Node.least_start(self) -> Both {
  claim @has_least(result)

  Both { mandatory: least(@mandatory), planned: least(@planned) }
}

inline fn Node.set_latest_start(edit self, lane: Int, latest_start: Both) {
  proved require 0 <= lane < n
  proved require is_near_bias<W>(latest_start.mandatory) and is_near_bias<W>(latest_start.planned)

  @mandatory[lane] = W.from(latest_start.mandatory)
  @planned[lane] = W.from(latest_start.planned)
}

// Gives a lane its latest starts, and makes those below it wait for more work. Returns the least of
// them all. The lane is written after its row has been read, since a vector can't be read just
// after part of it was written.
inline fn Node.retime(edit self, lane: Int, cycles: Both, own: Both) -> Both {
  proved require will_fit(@mandatory, lane, cycles.mandatory, own.mandatory)
  proved require will_fit(@planned, lane, cycles.planned, own.planned)
  proved require 0 <= cycles.mandatory <= cycles.planned <= 2 * W.horizon
  claim identical(self, Node { ..old self, mandatory: @mandatory, planned: @planned })
  claim is_retimed(old @mandatory, @mandatory, lane, cycles.mandatory, own.mandatory)
  claim is_retimed(old @planned, @planned, lane, cycles.planned, own.planned)
  claim @has_least(result) and is_near_bias<W>(result.mandatory) and is_near_bias<W>(result.planned)

  rows.lower(edit @mandatory, lane, cycles.mandatory)
  rows.lower(edit @planned, lane, cycles.planned)
  others = Both { mandatory: least_except(@mandatory, lane), planned: least_except(@planned, lane) }
  @set_latest_start(lane, own)
  others.min(own)
}

// The same for planned work alone, which may be dropped as well as added.
inline fn Node.replan(edit self, lane: Int, cycles: Int, is_drop: Bool, own: Int) -> Int {
  spec delay = if is_drop { -cycles } else { cycles }

  proved require will_fit(@planned, lane, delay, own) and 0 <= cycles <= W.horizon
  claim identical(self, Node { ..old self, planned: @planned })
  claim is_retimed(old @planned, @planned, lane, delay, own) and is_near_bias<W>(result)
  claim (every k in 0..n { result <= @planned[k].int() })
    and any k in 0..n { result == @planned[k].int() }

  if is_drop {
    rows.raise(edit @planned, lane, cycles)
  } else {
    rows.lower(edit @planned, lane, cycles)
  }

  others = least_except(@planned, lane)
  @planned[lane] = W.from(own)
  min(others, own)
}

// Notes the least of a node's latest starts, once it has changed. Returns how far that has moved.
inline fn Header.update(edit self, lowest: Both) -> Both {
  @weakest = none
  lowest.minus(replace(edit @latest_start, lowest))
}

inline fn Node.make_gap(edit self, lane: Int) {
  proved require 0 <= lane < n and @header.size < n
  claim identical(@header, Header { ..old @header, size: @header.size })
  claim @header.size == old @header.size + 1
  claim every k in 0..n {
    @cell(k) == (old self).cell(if k > lane { max(k - 1, 0) } else { k })
  }

  rows.make_gap(edit @deadlines, lane)
  rows.make_gap(edit @mandatory, lane)
  rows.make_gap(edit @planned, lane)
  rows.make_gap(edit @ranks, lane)
  rows.make_gap(edit @children, lane)
  @header.size += 1
}

// Moves the earlier half of a full node's lanes to an empty one. The rest no longer wait for their
// work.
inline fn Node.give_earlier_half(edit self, edit to: Node<W, n>, moved_work: Both) {
  proved require @can_give_half(moved_work)
  claim identical(@header, Header { ..old @header, size: n / 2 })
  claim identical(to.header, Header { ..old to.header, size: n / 2 })
  claim every k in 0..n {
    @cell(k) == if k < n / 2 { (old self).cell(k).plus(moved_work) } else { unused_cell(W.most) }
  }

  claim every k in 0..n {
    to.cell(k) == if k < n / 2 { (old self).cell(n / 2 + k) } else { (old to).cell(k) }
  }

  rows.move_half(edit @deadlines, edit to.deadlines, 0)
  rows.move_half(edit @mandatory, edit to.mandatory, W.most)
  rows.move_half(edit @planned, edit to.planned, W.most)
  rows.move_half(edit @ranks, edit to.ranks, W.most)
  rows.move_half(edit @children, edit to.children, 0)
  rows.raise(edit @mandatory, n / 2, moved_work.mandatory)
  rows.raise(edit @planned, n / 2, moved_work.planned)
  (@header.size, to.header.size) = (n / 2, n / 2)
}

fn Node.remove_earliest(edit self) {
  proved require 1 <= @header.size <= n
  claim identical(@header, Header { ..old @header, size: @header.size })
  claim @header.size == old @header.size - 1
  claim every k in 0..n {
    @cell(k) == if k == @header.size { unused_cell(W.most) } else { (old self).cell(k) }
  }

  lane = @header.size - 1
  @header.size = lane
  @deadlines[lane] = 0
  @mandatory[lane] = W.from(W.most)
  @planned[lane] = W.from(W.most)
  @ranks[lane] = W.from(W.most)
  @children[lane] = 0
}
