// How far each open job has got, and how far it's planned to get. The records are packed into one
// list, so that a job needs no allocation and takes only a cache line or two.
import ./job { Answer, Job, JobId, Slice, Time }
import ./rate { Rank, Rate, are_close, is_exact, top_rank }
import ./word { Word }

// Where a job's record begins. Slots are reused.
pub type Slot = Int

// A record begins with these words. The stages before `finished` are done, and those before
// `planned` are done or in the plan. `spent` counts all of the cycles that the job has had.
const id_at = 0
const leaf_at = 1
const stage_count_at = 2
const planned_at = 3
const finished_at = 4
const spent_at = 5
const header_size = 6

// Each stage then has these. Its cycles and value include those of the stages before it.
const cycles_at = 0
const value_at = 1
const rank_at = 2
const stage_size = 3

// A refinement is rated no higher than those before it, since it can't run without them. If one of
// them sets its rate, its rank's word holds this plus that stage's number.
const rated_as = top_rank + 1

// No record begins here, so it ends a list of free ones.
const no_slot = 0

pub type Ledger<W: Word> {
  words: List<W>,

  // The first free record of each size class. A free record's first word is the next one's slot.
  free: List<Slot> = [],
}

pub fn Ledger.new() -> Ledger<W> { Ledger { words: [0] } }

pub fn Ledger.widened(self) -> Ledger<Int> {
  Ledger { words: @words.map(word => word.int()), free: @free }
}

fn Ledger.get(self, at: Int) -> Int { @words[at].int() }
fn Ledger.set(edit self, at: Int, number: Int) { @words[at] = W.from(number) }
fn stage_at(slot: Slot, stage: Int) -> Int { slot + header_size + stage_size * stage }

pub fn Ledger.id(self, slot: Slot) -> JobId { @get(slot + id_at) }
pub fn Ledger.stage_count(self, slot: Slot) -> Int { @get(slot + stage_count_at) }
pub fn Ledger.planned(self, slot: Slot) -> Int { @get(slot + planned_at) }
fn Ledger.finished(self, slot: Slot) -> Int { @get(slot + finished_at) }
fn Ledger.spent(self, slot: Slot) -> Int { @get(slot + spent_at) }

fn Ledger.total_cycles(self, slot: Slot, stage: Int) -> Int {
  @get(stage_at(slot, stage) + cycles_at)
}

fn Ledger.total_value(self, slot: Slot, stage: Int) -> Int {
  @get(stage_at(slot, stage) + value_at)
}

pub fn Ledger.set_planned(edit self, slot: Slot, stages: Int) { @set(slot + planned_at, stages) }

// Starts to load a record of a usual size into the cache.
pub fn Ledger.prefetch(self, slot: Slot) {
  @words.prefetch(slot)
  @words.prefetch(slot + 12)
  @words.prefetch(slot + 24)
}

// The tree's leaf that has this job.
pub fn Ledger.leaf(self, slot: Slot) -> Int { @get(slot + leaf_at) }
pub fn Ledger.set_leaf(edit self, slot: Slot, leaf: Int) { @set(slot + leaf_at, leaf) }

// How many of a job's stages could ever run, and their total value.
pub data Reach { stages: Int, value: Int }

// Leaves out the stages that don't fit in `room`, the time that other jobs' mandatory work leaves
// this one. That time never grows, so they could never run.
pub fn Reach.of(job: Job, room: Int) -> Reach {
  var stages = 1, value: Int = job.mandatory.value, left = room - job.mandatory.cycles
  for stage in job.refinements {
    if stage.cycles > left { break }
    left -= stage.cycles
    value += stage.value
    stages += 1
  }

  Reach { stages, value }
}

// Whether a new record's numbers would fit in this ledger's words, provided that its cycles do.
pub fn Ledger.can_hold(self, id: JobId, reach: Reach) -> Bool {
  max(max(id, reach.value), @words.size + record_size(reach.stages)) <= W.most
}

// Records a job's first few stages. It plans the mandatory one, and as many refinements as pass
// `is_planned`, which is given the cycles up to the end of one, and its rank.
pub inline fn Ledger.open(
  edit self,
  id: JobId,
  job: Job,
  stage_count: Int,
  is_planned: fn(Int, Int) -> Bool,
) -> Slot {
  tested claim @finished(result) == 0 and @spent(result) == 0
  tested claim every stage in 0..stage_count {
    before = job.refinements[..stage]
    @total_cycles(result, stage) == job.mandatory.cycles + before.sum(other => other.cycles)
      and @total_value(result, stage) == job.mandatory.value + before.sum(other => other.value)
  }

  slot = @allocate(stage_count)
  @set(slot + id_at, id)
  @set(slot + stage_count_at, stage_count)
  @set(slot + finished_at, 0)
  @set(slot + spent_at, 0)

  var cycles: Int = job.mandatory.cycles, value: Int = job.mandatory.value
  var planned = 1, poorest = 0, lowest: Int = top_rank
  @set_stage(slot, 0, cycles, value, top_rank)
  for number in 1..stage_count {
    stage = job.refinements[number - 1]
    rate = Rate { value: stage.value, cycles: stage.cycles }
    rank = rate.rank()

    // Whether it's the poorest so far can't be predicted, so that's a 0 or a 1, and not a branch.
    var is_poorest = Int(rank < lowest)
    if are_close(rank, lowest) and not is_exact(rank & lowest) {
      is_poorest = Int(rate.is_below(@own_rate(slot, poorest)))
    }

    poorest += is_poorest * (number - poorest)
    lowest += is_poorest * (rank - lowest)
    cycles += stage.cycles
    value += stage.value
    @set_stage(slot, number, cycles, value, max(lowest, (1 - is_poorest) * (rated_as + poorest)))
    planned += Int(is_planned(cycles, lowest))
  }

  @set_planned(slot, planned)
  slot
}

fn Ledger.set_stage(edit self, slot: Slot, stage: Int, cycles: Int, value: Int, rank: Int) {
  @set(stage_at(slot, stage) + cycles_at, cycles)
  @set(stage_at(slot, stage) + value_at, value)
  @set(stage_at(slot, stage) + rank_at, rank)
}

// The cycles that the job still needs to finish this stage.
pub fn Ledger.cycles_through(self, slot: Slot, stage: Int) -> Int {
  max(@total_cycles(slot, stage) - @spent(slot), 0)
}

pub fn Ledger.mandatory_left(self, slot: Slot) -> Int { @cycles_through(slot, 0) }

pub fn Ledger.planned_left(self, slot: Slot) -> Int { @cycles_through(slot, @planned(slot) - 1) }

// The cycles that a refinement still needs.
pub fn Ledger.cycles_left(self, slot: Slot, stage: Int) -> Int {
  @cycles_through(slot, stage) - @cycles_through(slot, stage - 1)
}

// The rate of an unfinished refinement. One that's next in line is rated by the cycles that it
// still needs, since those already spent can't be given to anything else.
pub fn Ledger.rate(self, slot: Slot, stage: Int) -> Rate {
  if stage > @finished(slot) { return @own_rate(slot, @rated_by(slot, stage)) }
  Rate { value: @own_rate(slot, stage).value, cycles: @cycles_left(slot, stage) }
}

// The rank of a stage's rate, or the top rank if it's mandatory or finished.
pub inline fn Ledger.rank(self, slot: Slot, stage: Int) -> Int {
  finished = @finished(slot)
  if (finished > 0) & (stage <= finished) {
    return if stage < finished { top_rank } else { @rate(slot, stage).rank() }
  }

  @get(stage_at(slot, @rated_by(slot, stage)) + rank_at)
}

// The rank of the refinement that the job would give up first.
pub fn Ledger.weakest_rank(self, slot: Slot) -> Int { @rank(slot, @planned(slot) - 1) }

fn Ledger.rated_by(self, slot: Slot, stage: Int) -> Int {
  word = @get(stage_at(slot, stage) + rank_at)
  if word >= rated_as { word - rated_as } else { stage }
}

fn Ledger.own_rate(self, slot: Slot, refinement: Int) -> Rate {
  Rate {
    value: @total_value(slot, refinement) - @total_value(slot, refinement - 1),
    cycles: @total_cycles(slot, refinement) - @total_cycles(slot, refinement - 1),
  }
}

// Works on the next stage from `now`, until it's finished or the clock reaches `until`.
pub inline fn Ledger.run(edit self, slot: Slot, now: Time, until: Time, deadline: Time) -> Slice {
  // A stage only counts once slices that end by the deadline have given it all of its cycles.
  claim result.stage == (old self).finished(slot) and result.start == now and result.end <= deadline
  claim @spent(slot) == (old self).spent(slot) + result.end - result.start
  claim if now <= until {
    @finished(slot)
      == result.stage + Int(@spent(slot) >= (old self).total_cycles(slot, result.stage))
  }

  stage = @finished(slot)
  left = @cycles_through(slot, stage)
  if left > deadline - now { panic("no stage runs unless it can finish by its deadline") }

  cycles = min(left, until - now)
  @set(slot + spent_at, @spent(slot) + cycles)
  @set(slot + finished_at, stage + Int(cycles == left))
  Slice { job: @id(slot), stage, start: now, end: now + cycles }
}

// Runs all of the job's planned stages from `now`, and returns when they end.
pub inline fn Ledger.run_planned(edit self, slot: Slot, now: Time, deadline: Time) -> Time {
  claim result <= deadline and @spent(slot) == (old self).spent(slot) + result - now
  claim @spent(slot) >= (old self).total_cycles(slot, @finished(slot) - 1)

  left = @planned_left(slot)
  if left > deadline - now { panic("no stage runs unless it can finish by its deadline") }

  @set(slot + finished_at, @planned(slot))
  @set(slot + spent_at, @spent(slot) + left)
  now + left
}

// Returns the job's answer, and frees its record.
pub inline fn Ledger.close(edit self, slot: Slot, now: Time, deadline: Time) -> Answer {
  claim result.best_stage + 1 == (old self).finished(slot)
  claim result.value == (old self).total_value(slot, result.best_stage)

  best_stage = @finished(slot) - 1
  if best_stage < 0 or now > deadline { panic("a job answers in time, after its mandatory stage") }

  value = @total_value(slot, best_stage)
  answer = Answer { job: @id(slot), best_stage, value, returned_at: now }
  class = size_class(@stage_count(slot))
  @set(slot, @free[class])
  @free[class] = slot
  answer
}

// Up to this many stages, a record has just the space that it needs. A larger one has space for a
// power of two, so that jobs of many different lengths can reuse each other's records.
const most_snug_stages = 16

fn size_class(stages: Int) -> Int {
  if stages <= most_snug_stages { stages } else { most_snug_stages + u64(stages - 1).bit_width() }
}

fn record_size(stages: Int) -> Int {
  stage_at(0, if stages <= most_snug_stages { stages } else { 1 << u64(stages - 1).bit_width() })
}

inline fn Ledger.allocate(edit self, stages: Int) -> Slot {
  class = size_class(stages)
  if class >= @free.size { @free.grow_to(class + 1, no_slot) }
  slot = @free[class]
  if slot == no_slot {
    @words.grow_by(record_size(stages), 0)
    return @words.size - record_size(stages)
  }

  @free[class] = @get(slot)
  @prefetch(@free[class])
  slot
}
