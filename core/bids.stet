// The refinements that are waiting to hear whether they're in the plan.

import ./job { Time }
import ./ledger { Ledger, Record, Slot }
import ./rate { Rank, are_close, is_exact }
import ./spare_tree { Place }
import ./word { Word }

// A refinement's request for a place in the plan.
pub data Bid {
  rank: Rank,
  deadline: Time,
  slot: Slot,
  stage: Int,
  cycles: Int,

  // If it was pushed out, a job that's no earlier than its own, and up to which the plan has only
  // stronger refinements. It can't come back unless that job has its cycles to spare.
  barrier: Place? = none,

  // What that job had to spare when it became the barrier.
  spare: Int = 0,
}

// A bid's place in the queue. It's quicker to move than the bid.
data Ticket { rank: u32, index: u32 }

pub type Bids {
  pub readonly all: List<Bid> = [],
  queue: Heap<Ticket> = Heap(),

  // Bids that will lose unless something else is pushed out, and so needn't be put in order.
  set_aside: List<Ticket> = [],
}

// Whether a bid is for an unfinished refinement of an open job, and asks for the cycles that it
// still needs.
internal spec fn Bid.is_open(self, records: SpecMap<Slot, Record>) -> Bool {
  record = records.get(@slot) else return false
  max(record.finished, 1) <= @stage < record.stage_count and @cycles == record.cycles_left(@stage)
}

internal spec fn Bids.are_open(self, records: SpecMap<Slot, Record>) -> Bool {
  every j in 0..@all.size { @all[j].is_open(records) }
}

spec fn Bids.are_in<W: Word>(self, ledger: Ledger<W>) -> Bool {
  ledger.is_valid() and @are_open(ledger.records)
}

internal spec fn Bids.have_no_barriers(self) -> Bool {
  every j in 0..@all.size { @all[j].barrier is none }
}

// Whether each bid's barrier is one that some bid had before.
internal spec fn Bids.have_barriers_of(self, before: Bids) -> Bool {
  @all.size == before.all.size and every j in 0..@all.size {
    any k in 0..@all.size { @all[j].barrier == before.all[k].barrier }
  }
}

internal fn Bids.new() -> Bids { Bids {} }

internal inline fn Bids.place<W: Word>(edit self, ledger: Ledger<W>, bid: Bid) {
  proved require @are_in(ledger) and bid.is_open(ledger.records)
  claim @all == old @all + [bid]

  @all.push(bid)
  @enqueue(ledger, @ticket(@all.size - 1))
}

// Takes the bid of a refinement that was the weakest up to the first overrun, which is its
// barrier. It waits for `sift_losers`, and no other kind of bid may be placed until then.
internal inline fn Bids.add_loser(edit self, bid: Bid) { @all.push(bid) }

// Queues the losers that have a chance, and sets the rest aside.
internal inline fn Bids.sift_losers<W: Word>(edit self, ledger: Ledger<W>) {
  proved require @are_in(ledger)
  claim @are_in(ledger) and @have_barriers_of(old self)

  start = @queue.size  // Every bid before the losers is in the queue.
  if @all.size <= start { return }

  // Take the strongest of a bid and those after it. Whatever went later still was weaker, and so
  // came after that one's barrier. So that barrier holds for both, and has as much to spare as
  // ever.
  var strongest = @ticket(@all.size - 1)
  for index in reverse start..@all.size {
    invariant @are_in(ledger) and @have_barriers_of(old self) and strongest.index < @all.size

    ticket = @ticket(index)
    is_stronger =
      index < strongest.index and Judge { bids: @all, ledger }.prefers(ticket, strongest)
    strongest = if is_stronger { ticket } else { strongest }
    @all[index].barrier = @all[strongest.index].barrier
    if @all[index].cycles <= @all[strongest.index].spare {
      @enqueue(ledger, ticket)
    } else {
      @set_aside.push(ticket)
    }
  }
}

// Queues the bids that were set aside, apart from those whose turn came before this one's.
internal inline fn Bids.recall_weaker<W: Word>(edit self, ledger: Ledger<W>, bid: Bid) {
  proved require @are_in(ledger) and bid.is_open(ledger.records)
  claim identical(@all, old @all)

  while @set_aside.pop() is some(ticket) {
    if bid.beats(bid_of(@all, ticket), ledger) { @enqueue(ledger, ticket) }
  }
}

// Takes the best bid. When there are none left, it forgets those that were set aside.
internal inline fn Bids.take_best<W: Word>(edit self, ledger: Ledger<W>) -> Bid? {
  proved require @are_in(ledger)
  claim if result is some(bid) {
    identical(@all, old @all) and @all.has(bid)
  } else {
    @all.is_empty()
  }

  judge = Judge { bids: @all, ledger }
  if @queue.pop((a, b) => judge.prefers(a, b)) is some(ticket) { return bid_of(@all, ticket) }
  @all.clear()
  @set_aside.clear()
  none
}

inline fn Bids.ticket(self, index: Int) -> Ticket {
  proved require 0 <= index < @all.size
  claim result.index == index

  short_index = u32.of(index) else panic("fewer than 2^32 bids are waiting")
  Ticket { rank: u32(@all[index].rank), index: short_index }
}

// A proof can't tell which tickets the queue will compare, so this is checked.
inline fn bid_of(bids: [Bid], ticket: Ticket) -> read Bid {
  bids.get(ticket.index) else panic("a ticket is for a bid that has been placed")
}

inline fn Bids.enqueue<W: Word>(edit self, ledger: Ledger<W>, ticket: Ticket) {
  proved require @are_in(ledger)
  claim identical(@all, old @all)

  judge = Judge { bids: @all, ledger }
  @queue.push(ticket, (a, b) => judge.prefers(a, b))
}

// What it takes to compare two tickets. The queue's closures only know what their types say.
type Judge<W: Word> { bids: [Bid], ledger: read Ledger<W> }
  claim @ledger.is_valid() and every j in 0..@bids.size { @bids[j].is_open(@ledger.records) }

inline fn Judge.prefers(self, ticket: Ticket, other: Ticket) -> Bool {
  if are_close(ticket.rank, other.rank) {
    return bid_of(@bids, ticket).wins_close_call(bid_of(@bids, other), @ledger)
  }

  ticket.rank > other.rank
}

internal inline fn Bid.beats<W: Word>(self, other: Bid, ledger: Ledger<W>) -> Bool {
  proved require ledger.is_valid() and @is_open(ledger.records) and other.is_open(ledger.records)

  if are_close(@rank, other.rank) { @wins_close_call(other, ledger) } else { @rank > other.rank }
}

// A tie goes to the job that runs first, as it does in the tree.
fn Bid.wins_close_call<W: Word>(self, other: Bid, ledger: Ledger<W>) -> Bool {
  proved require ledger.is_valid() and @is_open(ledger.records) and other.is_open(ledger.records)

  if not is_exact(@rank & other.rank) {
    (rate, other_rate) = (ledger.rate(@slot, @stage), ledger.rate(other.slot, other.stage))
    if other_rate.is_below(rate) { return true }
    if rate.is_below(other_rate) { return false }
  }

  if @deadline != other.deadline { return @deadline < other.deadline }
  (ledger.id(@slot), @stage) < (ledger.id(other.slot), other.stage)
}
