import random
import ./job { end_of_time }
import ../tests/reference/load { Load, no_load, room_between }

// Near deadlines often tie, and those that can be anywhere try the words' high bits.
type Deadline = near(u8) | anywhere(Time)

data Wish { mandatory: u8, optional: u8, value: u8 }
type Change = insert(Deadline, Wish) | update(u8, Wish) | remove_first
data Entry { slot: Slot, deadline: Time, wish: Wish }

// A tree, and the sorted list that it should agree with. Values are multiplied by `scale`.
type Pair<W: Word> {
  tree: SpareTree<W, 4>,
  entries: List<Entry> = [],
  leaves: Map<Slot, Int> = Map(),
  now: Time = 0,
  scale: Int = 1,
}

fn Pair.time(self, deadline: Deadline) -> Time {
  match deadline {
    :near(time) => @now + time
    :anywhere(time) => max(time % (W.horizon + 1), @now)
  }
}

fn Wish.cycles(self) -> Both {
  Both { mandatory: @mandatory, planned: Int(@mandatory) + @optional }
}

// Higher than any rate that a wish can have.
const priceless = Rate { value: Int.max_value(), cycles: 1 }

fn Pair.rate(self, wish: Wish) -> Rate {
  if wish.optional == 0 { return priceless }
  Rate { value: @scale + wish.value, cycles: @scale + wish.optional }
}

fn Pair.rank(self, wish: Wish) -> Int {
  if wish.optional == 0 { top_rank } else { @rate(wish).rank() }
}

fn Pair.apply(edit self, change: Change) {
  match change {
    :insert(given, wish) => {
      (slot, deadline) = (@leaves.size + 1, @time(given))
      demand = Demand { slot, deadline, cycles: wish.cycles(), rank: @rank(wish) }
      spot = @tree.find(@now, deadline)
      @leaves[slot] = spot.place.leaf
      if @tree.insert(@now, spot, demand) is some(leaf) {
        for lane in 0..2 { @leaves[@tree.slot(Place { leaf, lane: u32(lane) })] = leaf }
      }

      @entries.push(Entry { slot, deadline, wish })
      @entries.sort_by(entry => entry.deadline)
    }
    :update(pick, wish) => if not @entries.is_empty() {
      at = Int(pick) % @entries.size
      entry = @entries[at]
      place = @tree.place_of(entry.slot, @leaves[entry.slot])
      @tree.drop_work(place, entry.wish.optional, top_rank)
      @tree.add_work(place, wish.optional, @rank(wish))
      @entries[at].wish = Wish { ..wish, mandatory: entry.wish.mandatory }
    }
    :remove_first => if not @entries.is_empty() {
      wish = @entries.remove(0).wish
      @now += wish.cycles().planned
      @tree.delay_mandatory(wish.optional, proof_only(@now))
      @tree.remove_first()
      if @entries.first() is some(first) {
        spare = load_of(@entries, cycles => cycles.planned).latest_start - @now
        expect @tree.can_spare(spare) and not @tree.can_spare(spare + 1)
        @tree.catch_up(@rank(first.wish))
      }
    }
  }
}

fn load_of(entries: [Entry], part: fn(Both) -> Int) -> Load {
  var load = no_load
  for entry in entries {
    load = load.then(Load.due(part(entry.wish.cycles()), entry.deadline))
  }

  load
}

fn Pair.plain_room(self, deadline: Time, part: fn(Both) -> Int) -> Int {
  at = @entries.count(entry => entry.deadline <= deadline)
  room_between(load_of(@entries[..at], part), load_of(@entries[at..], part), @now, deadline)
}

type RateTable { rates: Map<Slot, Rate> }

RateTable is Rates {
  spec fn has_job(self, slot: Slot) -> Bool { @rates.has(slot) }
  fn weakest_rate(self, slot: Slot) -> Rate { @rates[slot] }
}

fn Pair.expect_same_answers(edit self, probe: Deadline) {
  places = @tree.places()
  expect places.map(place => @tree.slot(place)) == @entries.map(entry => entry.slot)
  expect @tree.size == @entries.size and (places.is_empty() or @tree.first() == places[0])
  for deadline in @entries.map(entry => entry.deadline) + [@time(probe), @now, end_of_time] {
    if deadline < @now { continue }
    spot = @tree.find(@now, deadline)
    expect max(spot.room, 0) == @plain_room(deadline, cycles => cycles.mandatory)
    expect spot.unplanned <= @plain_room(deadline, cycles => cycles.planned)
  }

  rates = RateTable { rates: Map.of(@entries, entry => (entry.slot, @rate(entry.wish))) }
  var end: Int = @now, weakest = 0, margins = List<Overrun>()
  for at, entry in @entries {
    end += entry.wish.cycles().planned
    margins.push(Overrun { place: places[at], spare: entry.deadline - end })
    expect @tree.spare_at(places[at]) == entry.deadline - end

    if not @rate(@entries[weakest].wish).is_below(@rate(entry.wish)) { weakest = at }
    found = @tree.weakest_through(places[at], top_rank, rates)
    expect found == if @entries[weakest].wish.optional > 0 { places[weakest] } else { none }
  }

  expect @tree.first_overrun() == margins.first_where(margin => margin.spare < 0)
  for at, place in places {
    tighter = margins[at..].map(margin => Overrun { ..margin, spare: margin.spare - 20 })
    expect @tree.first_overrun_with(place, 20) == tighter.first_where(margin => margin.spare < 0)
  }
}

// At the larger scale, no rank is exact, and all of them are close.
fn compare<W: Word>(changes: [Change], probe: Deadline, is_large: Bool) {
  var pair = Pair<W> { tree: SpareTree.new(), scale: if is_large { 1 << 40 } else { 1 } }
  for change in changes {
    pair.apply(change)
    pair.expect_same_answers(probe)
  }
}

test "the tree agrees with a sorted list" (changes: List<Change>, probe: Deadline, is_large: Bool) {
  compare<u32>(changes, probe, is_large)
  compare<Int>(changes, probe, is_large)
}

// Generated lists are short, so this is what makes the tree grow by several levels, and shrink
// again.
test "a deep tree agrees with a sorted list" (seed: u32, is_large: Bool) {
  set_time_limit(120s)
  var rng = random.new(seed)
  changes = List.filled_by(60, n => {
    wish = Wish {
      mandatory: u8(rng.below(4)),
      optional: u8(rng.below(24)),
      value: u8(rng.below(9)),
    }

    if rng.chance(0.2) {
      Change.update(u8(rng.below(256)), wish)
    } else if rng.chance(if n < 30 { 0.9 } else { 0.1 }) {
      Change.insert(:near(u8(rng.below(256))), wish)
    } else {
      Change.remove_first
    }
  })

  compare<u32>(changes, :near(100), is_large)
}

const small_wish = Wish { mandatory: 1, optional: 0, value: 0 }

test "rising, falling and equal deadlines all make a shallow tree" {
  slope = each(1, -1, 0)
  var pair = Pair<u32> { tree: SpareTree.new() }
  for n in 0..1024 { pair.apply(:insert(:anywhere(5000 + slope * n), small_wish)) }
  expect pair.tree.height <= 9
}

test "a steady turnover of jobs needs no more memory" {
  var pair = Pair<u32> { tree: SpareTree.new() }
  for _ in 0..1000 {
    pair.apply(:insert(:near(10), small_wish))
    if pair.tree.size > 3 { pair.apply(:remove_first) }
  }

  expect pair.tree.nodes.size == 3
}
