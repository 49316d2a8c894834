// How far each open job has got, and how far it's planned to get. The records are packed into one
// list, so that a job needs no allocation and takes only a cache line or two.
//
// This file lays a record out, and opens and closes one. Its parts do the rest.

part ledger_allocation, ledger_progress, ledger_rating
part proofs/ledger_layout

import ./directory { Directory }
import ./job {
  Answer, Job, JobId, Progress, Slice, Stage, Time, totals_rise, totals_start, totals_step,
}
import ./rate { Rank, Rate, are_close, is_exact, ranks_are_wrong, top_rank }
import ./word { Word }

// Where a job's record begins. Slots are reused.
pub type Slot = Int

// A record begins with these words. The stages before `finished` are done, and those before
// `planned` are done or in the plan. `spent` counts all of the cycles that the job has had.
const id_at = 0
const leaf_at = 1
const stage_count_at = 2
const planned_at = 3
const finished_at = 4
const spent_at = 5
const header_size = 6

// Each stage then has these. Its cycles and value include those of the stages before it.
// ledger_rating.stet explains its rank word.
const cycles_at = 0
const value_at = 1
const rank_at = 2
const stage_size = 3

// What a record's words stand for. The claims are about these, and no build stores them.
pub data Record { id: JobId, job: Job, stage_count: Int, planned: Int, finished: Int, spent: Int }

// A job has finished just the stages that its cycles cover, which are no more than are planned, and
// has no more planned than it has.
internal spec fn Record.is_sound(self) -> Bool {
  0 <= @finished <= @planned
    and 1 <= @planned <= @stage_count <= @job.stage_count()
    and @spent >= 0
    and @job.finishes(@spent, @finished)
}

// The cycles that the job still needs to finish this stage.
internal spec fn Record.left_through(self, stage: Int) -> Int {
  max(@job.cycles_through(stage) - @spent, 0)
}

internal spec fn Record.mandatory_left(self) -> Int { @left_through(0) }
internal spec fn Record.planned_left(self) -> Int { @left_through(@planned - 1) }

internal spec fn Record.cycles_left(self, stage: Int) -> Int {
  @left_through(stage) - @left_through(stage - 1)
}

pub type Ledger<W: Word> {
  words: List<W>,

  // The first free record of each size class. A free record's first word is the next one's slot.
  free: List<Slot> = [],
  directory: Directory,

  // The stages that a record leaves out, if any. A stop or a move may make time for them.
  out_of_reach: Map<Slot, List<Stage>> = Map(),
  pub readonly records: ProofOnly<SpecMap<Slot, Record>> = proof_only(SpecMap()),
  blocks: ProofOnly<SpecMap<Slot, Block>> = proof_only(SpecMap()),
}
  claim every pub method { @is_valid() }

// Whether the words hold every record, each in a block of its own.
internal spec fn Ledger.is_valid(self) -> Bool {
  opaque

  @has_tidy_blocks() and @has_free_lists() and @spells_records() and @lists_records()
}

internal spec fn Ledger.is_open(self, slot: Slot) -> Bool { @is_valid() and @records.has(slot) }

internal spec fn Ledger.has_id(self, id: JobId) -> Bool {
  not every _, record in @records { record.id != id }
}

// Whether this is `before` with one record changed or added, and all the others left alone.
internal spec fn Ledger.updates(self, before: Ledger<W>, slot: Slot, record: Record) -> Bool {
  identical(@records, before.records.with_entry(slot, record))
}

internal proof fn record_is_sound<W: Word>(ledger: Ledger<W>, slot: Slot) {
  require ledger.is_open(slot)

  spec record = ledger.records[slot]
  claim record.is_sound() and record.job.cycles_through(record.stage_count - 1) <= W.horizon
  claim 0 < slot <= W.most
}

internal fn Ledger.new() -> Ledger<W> {
  claim result.is_valid() and result.records.is_empty()

  Ledger { words: [0], directory: Directory.new() }
}

internal fn Ledger.widened(self) -> Ledger<Int> {
  proved require @is_valid()
  claim result.is_valid() and identical(result.records, @records)

  wide = Ledger {
    words: @words.map(word => word.int()),
    free: @free,
    directory: @directory,
    out_of_reach: @out_of_reach,
    records: @records,
    blocks: @blocks,
  }

  proof widening_keeps_valid(self, wide)
  wide
}

inline fn Ledger.get(self, at: Int) -> Int { @words[at].int() }
inline fn Ledger.set(edit self, at: Int, number: Int) { @words[at] = W.from(number) }
inline fn stage_at(slot: Slot, stage: Int) -> Int { slot + header_size + stage_size * stage }

internal fn Ledger.id(self, slot: Slot) -> JobId {
  proved require @is_open(slot)
  claim result == @records[slot].id

  @get(slot + id_at)
}

internal fn Ledger.find(self, id: JobId) -> Slot? {
  proved require @is_valid()
  claim if result is some(slot) {
    @records.has(slot) and @records[slot].id == id
  } else {
    not @has_id(id)
  }

  @directory.get(id)
}

internal fn Ledger.stage_count(self, slot: Slot) -> Int {
  proved require @is_open(slot)
  claim result == @records[slot].stage_count

  @get(slot + stage_count_at)
}

internal fn Ledger.planned(self, slot: Slot) -> Int {
  proved require @is_open(slot)
  claim result == @records[slot].planned

  @get(slot + planned_at)
}

fn Ledger.finished(self, slot: Slot) -> Int {
  proved require @is_open(slot)
  claim result == @records[slot].finished

  @get(slot + finished_at)
}

internal inline fn Ledger.spent(self, slot: Slot) -> Int {
  proved require @is_open(slot)
  claim result == @records[slot].spent

  @get(slot + spent_at)
}

inline fn Ledger.total_cycles(self, slot: Slot, stage: Int) -> Int {
  @get(stage_at(slot, stage) + cycles_at)
}

inline fn Ledger.total_value(self, slot: Slot, stage: Int) -> Int {
  @get(stage_at(slot, stage) + value_at)
}

inline fn Ledger.set_stage(edit self, slot: Slot, stage: Int, cycles: Int, value: Int, rank: Int) {
  @set(stage_at(slot, stage) + cycles_at, cycles)
  @set(stage_at(slot, stage) + value_at, value)
  @set(stage_at(slot, stage) + rank_at, rank)
}

// Hints that are this many 32-bit words apart can't skip a 64-byte cache line, and three of them
// cover a record of up to six stages.
const prefetch_stride = 12

// Starts to load a record of a usual size into the cache. It's only a hint, so any slot will do.
internal fn Ledger.prefetch(self, slot: Slot) {
  @words.prefetch(slot)
  @words.prefetch(slot +% prefetch_stride)
  @words.prefetch(slot +% (2 * prefetch_stride))
}

// The tree's leaf that has this job.
internal fn Ledger.leaf(self, slot: Slot) -> Int {
  proved require @is_open(slot)

  @get(slot + leaf_at)
}

internal fn Ledger.set_leaf(edit self, slot: Slot, leaf: u32) {
  proved require @is_open(slot)
  claim identical(@records, old @records)

  spec before = self
  @set(slot + leaf_at, leaf)
  proof new_header_keeps_valid(before, self, slot)
}

// How many of a job's stages could run, and their total value.
pub data Reach { stages: Size, value: Int }

// Leaves out the stages that don't fit in `room`, the time that other jobs' mandatory work leaves
// this one. That time only grows with a stop or a move, which plans every job afresh.
internal fn Reach.of(job: Job, room: Int) -> Reach {
  proved require job.mandatory.cycles <= room
  claim 1 <= result.stages <= job.stage_count() and job.cycles_through(result.stages - 1) <= room
  claim result.value == job.value_through(result.stages - 1)
  claim result.stages == job.stage_count() or room < job.cycles_through(result.stages)

  proof totals_start(job)
  var stages = 1, value: Int = job.mandatory.value, left = room - job.mandatory.cycles
  for at, stage in job.refinements {
    invariant stages == at + 1 and value == job.value_through(at)

    if stage.cycles > left { break }
    left -= stage.cycles
    value += stage.value
    stages += 1
  }

  Reach { stages, value }
}

// Records a job's first few stages. It plans the mandatory one, and as many refinements as fit in
// `headroom` and pass `is_planned`, which is given the cycles up to the end of one, and its rank.
internal inline fn Ledger.open(
  edit self,
  id: JobId,
  job: Job,
  stage_count: Size,
  headroom: Int,
  is_planned: fn(Int, Int) -> Bool,
) -> Slot {
  proved require @is_valid() and 1 <= stage_count <= job.stage_count()
  proved require id >= 0 and @has_room_for(id, stage_count, job.value_through(stage_count - 1))
  proved require job.cycles_through(stage_count - 1) <= W.horizon and not @has_id(id)
  claim not old @records.has(result) and @records.has(result)
  claim @updates(old self, result, Record {
    id,
    job,
    stage_count,
    planned: @records[result].planned,
    finished: 0,
    spent: 0,
  })

  claim @records[result].planned == 1 or @records[result].planned_left() <= headroom

  slot = @allocate(stage_count)
  spec before = self
  proof totals_start(job)
  @set(slot + id_at, id)
  @set(slot + stage_count_at, stage_count)
  @set(slot + finished_at, 0)
  @set(slot + spent_at, 0)

  var cycles: Int = job.mandatory.cycles, value: Int = job.mandatory.value
  var planned = 1, poorest = Poorest {}
  @set_stage(slot, 0, cycles, value, top_rank)
  for number in 1..stage_count {
    // No other record is touched.
    invariant @differs_within(before, slot, stage_at(slot, stage_count)) and @has_lists_of(before)
    invariant @spells_totals(slot, job, number) and 1 <= planned <= number
    invariant cycles == job.cycles_through(number - 1) and value == job.value_through(number - 1)
    invariant planned == 1 or job.cycles_through(planned - 1) <= headroom
    invariant poorest.is_before(number)
    invariant @spells_ranks(slot, number) and @rank_word(slot, poorest.stage) <= top_rank

    proof totals_step(job, number)
    proof totals_rise(job, number, stage_count - 1)
    stage = job.refinements[number - 1]
    rank_word = poorest.rate_next(job, number)
    cycles += stage.cycles
    value += stage.value
    @set_stage(slot, number, cycles, value, rank_word)
    planned += Int(is_planned(cycles, poorest.rank) & (cycles <= headroom))
  }

  @set(slot + planned_at, planned)
  @directory.add(id, slot)
  if stage_count <= job.refinements.size {
    @out_of_reach[slot] = copy job.refinements[stage_count - 1..]
  }

  spec record = Record { id, job, stage_count, planned, finished: 0, spent: 0 }
  @records = proof_only(@records.with_entry(slot, record))
  proof new_record_keeps_valid(before, self, slot)
  slot
}

// The job as it was submitted, apart from its deadline.
internal fn Ledger.job(self, slot: Slot, deadline: Time) -> Job {
  spec whole = @records[slot].job

  proved require @is_open(slot) and deadline == @records[slot].job.deadline
  claim result == whole

  proof words_spell_record(self, slot)
  proof totals_start(whole)
  var refinements = List<Stage>()
  refinements.reserve(@stage_count(slot) - 1)
  for stage in 1..@stage_count(slot) {
    invariant refinements == whole.refinements[..stage - 1]

    rate = @own_rate(slot, stage)
    refinements.push(Stage { cycles: rate.cycles, value: rate.value })
  }

  if @out_of_reach.get(slot) is some(rest) { refinements.extend(rest) }
  mandatory = Stage { cycles: @total_cycles(slot, 0), value: @total_value(slot, 0) }
  prove @left_out(slot) == whole.refinements[@records[slot].stage_count - 1..]

  // allow(slow-guard): adding up the values costs less than copying the stages did.
  Job { deadline, mandatory, refinements }
}

// Returns the job's answer, and frees its record.
internal inline fn Ledger.close(edit self, slot: Slot, now: Time) -> Answer {
  spec was = old @records[slot]

  proved require @is_open(slot) and @records[slot].finished > 0
  claim result.job == was.id and result.returned_at == now and result.best_stage + 1 == was.finished
  claim result.value == was.job.value_through(result.best_stage)
  claim identical(@records, (old @records).without(slot))

  spec before = self
  proof words_spell_record(self, slot)
  best_stage = @finished(slot) - 1
  value = @total_value(slot, best_stage)
  answer = Answer { job: @id(slot), best_stage, value, returned_at: now }
  class = size_class(@stage_count(slot))
  @directory.remove(answer.job)
  if not @out_of_reach.is_empty() { @out_of_reach.swap_remove(slot) }
  @release(slot, class)
  @records = proof_only(@records.without(slot))
  proof closing_keeps_listed(before, self, slot)
  proof freeing_keeps_valid(before, self, slot)
  answer
}
