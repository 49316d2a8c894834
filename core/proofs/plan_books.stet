// How the open jobs, the ledger's records and the tree's bookings agree, and why each change keeps
// them so.

part of plan

// The three views of a plan at some time.
spec data Books {
  open: List<OpenJob>,
  records: SpecMap<Slot, Record>,
  bookings: List<Booking>,
  now: Int,
}

spec fn Books.begin(self, part: Part, j: Int) -> Int {
  if 0 < j <= @bookings.size { @bookings[j - 1].end(part) } else { @now }
}

spec fn Books.agree_on(self, j: Int) -> Bool {
  if not (0 <= j < @bookings.size and j < @open.size) { return false }
  booking = @bookings[j]
  record = @records.get(booking.slot) else return false
  record.is_sound()
    and record.spent <= @now
    and @open[j] == OpenJob { id: record.id, job: record.job, spent: record.spent }
    and booking.deadline == record.job.deadline
    and booking.mandatory_end == @begin(:mandatory, j) + record.mandatory_left()
    and booking.planned_end == @begin(:planned, j) + record.planned_left()
}

spec fn Books.is_booked(self, slot: Slot) -> Bool {
  opaque

  any j in 0..@bookings.size { @bookings[j].slot == slot }
}

spec fn Books.agree(self) -> Bool {
  opaque

  claim if result { @open.size == @bookings.size }

  @open.size == @bookings.size
    and (every j in 0..@bookings.size { @agree_on(j) })
    and (every slot, _ in @records { @is_booked(slot) })
    and every j in 0..@bookings.size {
      every k in 0..j { @bookings[k].slot != @bookings[j].slot }
    }
}

spec fn Books.record(self, j: Int) -> Record {
  require 0 <= j < @bookings.size, @records.has(@bookings[j].slot)

  @records[@bookings[j].slot]
}

// Whether no job is late if this part of the work runs.
spec fn fits(bookings: [Booking], part: Part) -> Bool {
  every j in 0..bookings.size { bookings[j].spare(part) >= 0 }
}

spec fn Plan.books(self, now: Int) -> Books {
  Books { open: @open, records: @ledger.records, bookings: @tree.bookings, now }
}

spec fn Plan.is_sound(self, now: Int) -> Bool {
  @ledger.is_valid()
    and @tree.is_valid()
    and (@tree.size == 0 or @tree.now == now)
    and @books(now).agree()
    and fits(@tree.bookings, :mandatory)
    and @bids.are_open(@ledger.records)
}

// Whether it's ready to run.
spec fn Plan.is_settled(self, now: Int) -> Bool {
  @is_sound(now) and fits(@tree.bookings, :planned) and @bids.all.is_empty() and not @has_new_jobs
}

// Whether a place has the job whose record is in a slot.
spec fn Plan.holds(self, place: Place, slot: Slot) -> Bool {
  @tree.has_job(place)
    and @tree.booking(@tree.position(place)).slot == slot
    and @ledger.records.has(slot)
}

spec fn Plan.is_first(self, now: Int, slot: Slot) -> Bool {
  @is_settled(now) and @tree.size > 0 and @tree.booking(0).slot == slot
}

// Whether there are jobs, and each bid's barrier is one of them.
spec fn Plan.has_barriers(self) -> Bool {
  @tree.size > 0 and every j in 0..@bids.all.size {
    @bids.all[j].barrier is not some(place) or @tree.has_job(place)
  }
}

// Whether a bid is for the stage after those that are planned.
spec fn Plan.is_next(self, bid: Bid) -> Bool {
  bid.is_open(@ledger.records) and bid.stage == @ledger.records[bid.slot].planned
}

// Whether it's for the last that's planned.
spec fn Plan.is_last(self, bid: Bid) -> Bool {
  bid.is_open(@ledger.records) and bid.stage == @ledger.records[bid.slot].planned - 1
}

// Whether nothing has changed but how many stages are planned for the job in a slot.
spec fn Plan.has_replanned(self, before: Plan<W, n>, slot: Slot, planned: Int) -> Bool {
  before.ledger.records.has(slot)
    and 0 <= planned <= before.ledger.records[slot].stage_count
    and @ledger.updates(before.ledger, slot, Record { ..before.ledger.records[slot], planned })
    and @tree.keeps_places_of(before.tree)
    and @tree.size == before.tree.size
    and @tree.now == before.tree.now
    and identical(@open, before.open)
    and identical(@bids, before.bids)
    and @has_new_jobs == before.has_new_jobs
}

proof fn sound_plan_agrees_on<W: Word, n>(plan: Plan<W, n>, now: Int, j: Int) {
  require plan.is_sound(now), 0 <= j < plan.tree.size
  claim plan.books(now).agree_on(j)
}

proof fn bid_is_short<W: Word>(ledger: Ledger<W>, bid: Bid) {
  require ledger.is_valid(), bid.is_open(ledger.records)
  claim 0 <= bid.cycles < W.horizon

  record_is_sound(ledger, bid.slot)
}

proof fn books_agree_on(books: Books, j: Int) {
  require books.agree(), 0 <= j < books.bookings.size
  claim books.agree_on(j)
  claim 0 <= books.record(j).mandatory_left() <= books.record(j).planned_left()
  claim books.open[j].mandatory_left() == books.record(j).mandatory_left()
}

proof fn ends_rise(books: Books, j: Int, k: Int) {
  require books.agree(), 0 <= j <= k <= books.bookings.size
  decreases k
  claim books.begin(:mandatory, j) <= books.begin(:mandatory, k) <= books.begin(:planned, k)

  if k > 0 { ends_rise(books, min(j, k - 1), k - 1) }
}

// This is why refinements can't make mandatory work late, as long as the whole plan fits.
proof fn planned_covers_mandatory(books: Books) {
  require books.agree(), fits(books.bookings, :planned)
  claim fits(books.bookings, :mandatory)

  prove every j in 0..books.bookings.size { books.bookings[j].spare(:mandatory) >= 0 } by {
    ends_rise(books, 0, j + 1)
  }
}

// One job's record changes, and the jobs from there on end later by what that adds.
proof fn changing_agrees(
  before: Books,
  after: Books,
  at: Int,
  record: Record,
  mandatory: Int,
  planned: Int,
) {
  require before.agree(), 0 <= at < before.bookings.size
  require before.records.has(before.bookings[at].slot)

  spec (was, elapsed) = (before.record(at), after.now - before.now)

  require at == 0 or elapsed == 0, elapsed >= 0, record.spent <= after.now
  require record.is_sound(), record.id == was.id, identical(record.job, was.job)
  require mandatory == elapsed + record.mandatory_left() - was.mandatory_left()
  require planned == elapsed + record.planned_left() - was.planned_left()
  require identical(after.records, before.records.with_entry(before.bookings[at].slot, record))
  require after.bookings == delayed(before.bookings, at, mandatory, planned)
  require after.open.size == before.open.size
  require every j in 0..after.open.size {
    after.open[j]
      == if j == at { before.open[j].having_run(record.spent - was.spent) } else { before.open[j] }
  }

  claim after.agree()

  prove every slot, _ in after.records { after.is_booked(slot) } by {
    prove before.is_booked(slot)
    prove every j in 0..before.bookings.size { after.bookings[j].slot == before.bookings[j].slot }
  }
}

proof fn closing_agrees(before: Books, after: Books) {
  require before.agree(), before.bookings.size > 0, before.records.has(before.bookings[0].slot)
  require before.record(0).planned_left() == 0, after.now == before.now
  require identical(after.records, before.records.without(before.bookings[0].slot))
  require after.bookings == before.bookings[1..], after.open == before.open[1..]
  claim after.agree()

  books_agree_on(before, 0)
  prove every slot, _ in after.records { after.is_booked(slot) } by { prove before.is_booked(slot) }
}

proof fn opening_agrees(before: Books, after: Books, at: Int, slot: Slot, record: Record) {
  spec (mandatory, planned) = (record.mandatory_left(), record.planned_left())
  spec new = Booking {
    slot,
    deadline: record.job.deadline,
    mandatory_end: before.begin(:mandatory, at) + mandatory,
    planned_end: before.begin(:planned, at) + planned,
  }

  require before.agree(), 0 <= at <= before.bookings.size, after.now == before.now
  require record.is_sound(), not before.records.has(slot), record.spent <= before.now
  require after.records.has(slot), identical(after.records[slot], record)
  require every other: Slot {
    other == slot or identical(after.records.get(other), before.records.get(other))
  }

  require after.bookings == inserted(before.bookings, at, new, mandatory, planned)
  require after.open
    == before.open[..at]
      + [OpenJob { id: record.id, job: record.job, spent: record.spent }]
      + before.open[at..]

  claim after.agree()

  prove every j in 0..after.bookings.size { after.agree_on(j) }
  prove every other, _ in after.records { after.is_booked(other) } by {
    prove other == slot or before.is_booked(other)
  }
}

proof fn ids_agree<W: Word, n>(plan: Plan<W, n>, now: Int, id: JobId) {
  require plan.is_sound(now)
  claim plan.ledger.has_id(id) == has_id(plan.open, id)
}

proof fn owed_before_is_booked(books: Books, turn: Int) {
  require books.agree(), 0 <= turn <= books.open.size
  decreases turn
  claim books.now + owed_before(books.open, turn) == books.begin(:mandatory, turn)

  if turn > 0 { owed_before_is_booked(books, turn - 1) }
}

proof fn booked_can_resume(books: Books) {
  require books.agree(), fits(books.bookings, :mandatory)
  claim can_resume(books.open, books.now)

  prove every j in 0..books.open.size {
    0 <= books.open[j].spent <= books.now
      and books.now + owed_before(books.open, j + 1) <= books.open[j].job.deadline
  } by {
    owed_before_is_booked(books, j + 1)
  }
}

// Whether the first `count` jobs are those that are due by a time.
spec fn are_due_by(bookings: [Booking], count: Int, time: Int) -> Bool {
  0 <= count <= bookings.size
    and every j in 0..bookings.size { (j < count) == (bookings[j].deadline <= time) }
}

spec fn due_count(bookings: [Booking], time: Int) -> Int {
  claim if is_in_order(bookings) { are_due_by(bookings, result, time) }

  last = bookings.last() else return 0
  if last.deadline <= time { bookings.size } else { due_count(bookings[..bookings.size - 1], time) }
}

// The work that's owed by a time ends where the last job that's due by then does.
proof fn owed_is_booked(books: Books, count: Int, time: Int, end: Int) {
  require books.agree(), are_due_by(books.bookings, count, time), 0 <= end <= books.open.size
  decreases end
  claim books.now + owed_by(books.open[..end], time) == books.begin(:mandatory, min(end, count))
  claim books.open[..end].count(open => open.job.deadline <= time) == min(end, count)

  if end > 0 { owed_is_booked(books, count, time, end - 1) }
}

// Whether `room` is the least that can be spared by a new job at `gap`, and by those after it.
spec fn Books.has_room(self, gap: Int, deadline: Int, room: Int) -> Bool {
  own = deadline - @begin(:mandatory, gap)
  are_due_by(@bookings, gap, deadline)
    and room <= own
    and (every j in gap..@bookings.size { room <= @bookings[j].spare(:mandatory) })
    and (room == own or any j in gap..@bookings.size { room == @bookings[j].spare(:mandatory) })
}

// A mandatory stage overloads the processor exactly when it's longer than the room.
proof fn room_is_exact(books: Books, gap: Int, deadline: Time, room: Int, cycles: Int) {
  require books.agree(), is_in_order(books.bookings), cycles >= 1, books.now <= end_of_time
  require books.has_room(gap, max(deadline, books.now), room)
  claim would_overload(books.open, books.now, cycles, deadline) == (cycles > room)

  (open, now, size) = (books.open, books.now, books.open.size)
  ends_rise(books, 0, gap)
  if cycles <= room {
    prove every time in deadline..end_of_time + 1 {
      not is_overloaded_at(open, now, cycles, time)
    } by {
      count = due_count(books.bookings, time)
      owed_is_booked(books, count, time, size)
    }
  } else {
    if room == max(deadline, now) - books.begin(:mandatory, gap) {
      owed_is_booked(books, gap, max(deadline, now), size)
    } else {
      prove every j in gap..size {
        if room == books.bookings[j].spare(:mandatory) {
          would_overload(open, now, cycles, deadline)
        }
      } by {
        time = books.bookings[j].deadline
        count = due_count(books.bookings, time)
        owed_is_booked(books, count, time, size)
        ends_rise(books, j + 1, count)
      }
    }
  }
}

// What the tree's search for a deadline says about the books.
proof fn spot_has_room<W: Word, n>(plan: Plan<W, n>, now: Time, deadline: Time, spot: Spot) {
  spec (tree, gap) = (plan.tree, plan.tree.gap(spot))

  require plan.is_sound(now), tree.is_spot(spot, now, deadline), deadline >= now
  require tree.has_room(gap, deadline - max(now, tree.begin(:mandatory, gap, now)), spot.room)

  claim plan.books(now).has_room(gap, deadline, spot.room) and is_in_order(tree.bookings)
  claim spot.room >= 0

  valid_is_in_order(tree)
}

proof fn booked_is_on_time(books: Books, end: Int) {
  require books.agree(), fits(books.bookings, :mandatory), books.now <= end_of_time
  require 0 <= end <= books.open.size
  decreases end

  spec work = owed_work(books.open)[..end]
  claim is_on_time(work, books.now)
  claim books.now + work.sum(piece => piece.cycles) == books.begin(:mandatory, end)

  if end > 0 { booked_is_on_time(books, end - 1) }
}

// What running the first job for some of its planned cycles does.
proof fn running_keeps_settled<W: Word, n>(
  before: Plan<W, n>,
  after: Plan<W, n>,
  start: Int,
  now: Int,
) {
  spec (slot, cycles) = (before.tree.booking(0).slot, now - start)

  require before.is_settled(start), before.tree.size > 0, before.ledger.records.has(slot)
  require after.ledger.is_open(slot), after.tree.keeps_places_of(before.tree), after.tree.now == now

  spec (was, record) = (before.ledger.records[slot], after.ledger.records[slot])

  require 0 <= cycles <= was.planned_left(), after.ledger.updates(before.ledger, slot, record)
  require record.id == was.id, identical(record.job, was.job), record.planned == was.planned
  require record.spent == was.spent + cycles, after.open == worked_on(before.open, cycles)
  require after.tree.bookings
    == delayed(before.tree.bookings, 0, max(cycles - was.mandatory_left(), 0), 0)
  require after.bids.all.is_empty(), not after.has_new_jobs

  claim after.is_settled(now)

  changing_agrees(
    before.books(start),
    after.books(now),
    0,
    record,
    max(cycles - was.mandatory_left(), 0),
    0,
  )
  planned_covers_mandatory(after.books(now))
}

// What planning more or fewer of a job's stages does.
proof fn replanning_keeps_sound<W: Word, n>(
  before: Plan<W, n>,
  after: Plan<W, n>,
  now: Int,
  place: Place,
  slot: Slot,
  planned: Int,
  cycles: Int,
) {
  spec at = before.tree.position(place)

  require before.is_sound(now), before.holds(place, slot), after.ledger.is_valid()
  require after.has_replanned(before, slot, planned)
  require cycles
    == after.ledger.records[slot].planned_left() - before.ledger.records[slot].planned_left()
  require after.tree.bookings == delayed(before.tree.bookings, at, 0, cycles)

  claim after.is_sound(now)

  changing_agrees(before.books(now), after.books(now), at, after.ledger.records[slot], 0, cycles)
}

// A settled plan whose first job has work left has no job that's due by now.
proof fn none_is_due<W: Word, n>(plan: Plan<W, n>, now: Int) {
  require plan.is_settled(now), plan.tree.size > 0, plan.tree.booking(0).planned_end > now
  claim are_due_after(plan.open, now)
}
