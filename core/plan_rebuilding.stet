// Rebuilding the tree, from a later epoch or in wider words, so that it can hold larger numbers.

part of plan

// Counts time from now, if that lets this deadline be stored with as much again to spare. The
// margin is so that no job is moved more than twice.
internal fn Plan.move_epoch_for(edit self, now: Time, deadline: Time) {
  proved require @is_valid(now)
  claim @is_valid(now) and identical(@open, old @open)

  if not @tree.can_hold(now, deadline) and deadline - now <= W.horizon / 2 {
    @tree = replanted(@tree, edit @ledger, now, proof_only(@books(now)))
  }
}

internal fn Plan.widened<W: Word, n, m>(self, now: Time) -> Plan<Int, m> {
  proved require @is_valid(now)
  claim result.is_valid(now) and identical(result.open, @open)

  var ledger = @ledger.widened()
  tree: SpareTree<Int, m> = replanted(@tree, edit ledger, now, proof_only(@books(now)))
  Plan { ledger, tree, bids: @bids, has_new_jobs: @has_new_jobs, open: @open }
}

// Makes a new tree of the same jobs, whose epoch is now.
simd fn replanted<V: Word, W: Word, m, n>(
  from: SpareTree<V, m>,
  edit ledger: Ledger<W>,
  now: Time,
  books: ProofOnly<Books>,
) -> SpareTree<W, n> {
  proved require from.is_valid() and ledger.is_valid() and books.agree() and books.now == now
  proved require identical(books.bookings, from.bookings)
    and identical(books.records, ledger.records)
  proved require (from.size == 0 or from.now == now) and V.horizon <= W.horizon
  claim result.is_valid()
    and result.bookings == from.bookings
    and (result.size == 0 or result.now == now)
  claim ledger.is_valid() and identical(ledger.records, old ledger.records)

  var tree = SpareTree<W, n>.new()
  proof valid_is_in_order(from)
  for at, place in from.places() {
    invariant tree.is_valid()
      and tree.bookings == from.bookings[..at]
      and (at == 0 or (tree.epoch == now and tree.now == now))

    proof {
      books_agree_on(books, at)
      record_is_sound(ledger, books.bookings[at].slot)
      times_are_in_range(from, at, at)
    }

    demand = demand_of(ledger, from.slot(place), from.deadline(place))
    spot = tree.find(now, demand.deadline)
    prove tree.gap(spot) == at by {
      prove tree.booking(tree.gap(spot)).deadline <= demand.deadline
    }

    plant(edit tree, edit ledger, now, spot, demand)
  }

  tree
}
