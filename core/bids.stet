// The refinements that are waiting to hear whether they're in the plan.
import ./job { Time }
import ./ledger { Ledger, Record, Slot }
import ./rate { are_close, is_exact }
import ./spare_tree { Place }
import ./word { Word }

// A refinement's request for a place in the plan.
pub data Bid {
  rank: Int,
  deadline: Time,
  slot: Slot,
  stage: Int,
  cycles: Int,

  // If it was pushed out, a job that's no earlier than its own, and up to which the plan has only
  // stronger refinements. It can't come back unless that job has its cycles to spare.
  barrier: Place? = none,

  // What that job had to spare when it became the barrier.
  spare: Int = 0,
}

// A bid's place in the queue. It's quicker to move than the bid.
data Ticket { rank: u32, index: u32 }

pub type Bids {
  pub readonly all: List<Bid> = [],
  queue: Heap<Ticket> = Heap(),

  // Bids that will lose unless something else is pushed out, and so needn't be put in order.
  set_aside: List<Ticket> = [],
}

// Whether a bid is for a refinement of an open job, and asks for the cycles that it still needs.
pub spec fn Bid.is_open(self, records: SpecMap<Slot, Record>) -> Bool {
  record = records.get(@slot) else return false
  1 <= @stage < record.stage_count and @cycles == record.cycles_left(@stage)
}

pub spec fn Bids.are_open(self, records: SpecMap<Slot, Record>) -> Bool {
  every j in 0..@all.size { @all[j].is_open(records) }
}

pub fn Bids.new() -> Bids { Bids {} }

pub inline fn Bids.place<W: Word>(edit self, ledger: Ledger<W>, bid: Bid) {
  claim @all == old @all + [bid]

  @all.push(bid)
  @enqueue(ledger, Ticket { rank: u32(bid.rank), index: u32(@all.size - 1) })
}

// Takes the bid of a refinement that was the weakest up to the first late job, which is its
// barrier. It waits for `sift_losers`, and no other kind of bid may be placed until then.
pub inline fn Bids.add_loser(edit self, bid: Bid) { @all.push(bid) }

// Queues the losers that have a chance, and sets the rest aside.
pub inline fn Bids.sift_losers<W: Word>(edit self, ledger: Ledger<W>) {
  claim if (old self).are_open(ledger.records) { @are_open(ledger.records) }

  start = @queue.size  // Every bid before the losers is in the queue.
  if @all.size == start { return }

  // Take the strongest of a bid and those after it. Whatever went later still was weaker, and so
  // came after that one's barrier. So that barrier holds for both, and has as much to spare as
  // ever.
  var strongest = @ticket(@all.size - 1)
  for index in reverse start..@all.size {
    invariant if (old self).are_open(ledger.records) { @are_open(ledger.records) }

    ticket = @ticket(index)
    is_stronger = index < strongest.index and beats(@all, ledger, ticket, strongest)
    strongest = if is_stronger { ticket } else { strongest }
    @all[index].barrier = @all[strongest.index].barrier
    if @all[index].cycles <= @all[strongest.index].spare {
      @enqueue(ledger, ticket)
    } else {
      @set_aside.push(ticket)
    }
  }
}

// Queues the bids that were set aside, apart from those whose turn came before this one's.
pub inline fn Bids.recall_weaker<W: Word>(edit self, ledger: Ledger<W>, bid: Bid) {
  claim identical(@all, old @all)

  while @set_aside.pop() is some(ticket) {
    if bid.beats(@all[ticket.index], ledger) { @enqueue(ledger, ticket) }
  }
}

// Takes the best bid. When there are none left, it forgets those that were set aside.
pub inline fn Bids.take_best<W: Word>(edit self, ledger: Ledger<W>) -> Bid? {
  claim if result is some(bid) {
    identical(@all, old @all) and @all.has(bid)
  } else {
    @all.is_empty()
  }

  if @queue.pop((a, b) => beats(@all, ledger, a, b)) is some(ticket) { return @all[ticket.index] }
  @all.clear()
  @set_aside.clear()
  none
}

inline fn Bids.ticket(self, index: Int) -> Ticket {
  Ticket { rank: u32(@all[index].rank), index: u32(index) }
}

inline fn Bids.enqueue<W: Word>(edit self, ledger: Ledger<W>, ticket: Ticket) {
  @queue.push(ticket, (a, b) => beats(@all, ledger, a, b))
}

inline fn beats<W: Word>(bids: [Bid], ledger: Ledger<W>, ticket: Ticket, other: Ticket) -> Bool {
  if are_close(ticket.rank, other.rank) {
    return bids[ticket.index].wins_close_call(bids[other.index], ledger)
  }

  ticket.rank > other.rank
}

pub inline fn Bid.beats<W: Word>(self, other: Bid, ledger: Ledger<W>) -> Bool {
  if are_close(@rank, other.rank) { @wins_close_call(other, ledger) } else { @rank > other.rank }
}

// A tie goes to the job that runs first, as it does in the tree.
fn Bid.wins_close_call<W: Word>(self, other: Bid, ledger: Ledger<W>) -> Bool {
  if not is_exact(@rank & other.rank) {
    (rate, other_rate) = (ledger.rate(@slot, @stage), ledger.rate(other.slot, other.stage))
    if other_rate.is_below(rate) { return true }
    if rate.is_below(other_rate) { return false }
  }

  if @deadline != other.deadline { return @deadline < other.deadline }
  (ledger.id(@slot), @stage) < (ledger.id(other.slot), other.stage)
}
