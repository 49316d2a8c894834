// How a ledger's words hold its records, and why a change to one record leaves the others alone.

part of ledger

// A run of words that was allocated for a record. It keeps its place and its size class for good.
data Block { class: Int, is_free: Bool }

spec fn class_of(stages: Int) -> Int {
  opaque

  require 0 <= stages <= Int.max_value()
  claim 0 <= result <= 80

  if stages <= most_snug_stages { stages } else { most_snug_stages + u64(stages - 1).bit_width() }
}

spec fn block_size(class: Int) -> Int {
  opaque

  claim result >= header_size

  header_size
    + stage_size
      * if class <= most_snug_stages { max(class, 0) } else { 1 << (class - most_snug_stages) }
}

spec fn Ledger.word(self, at: Int) -> Int {
  if 0 <= at < @words.size { @words[at].int() } else { 0 }
}

// The blocks are inside the list, and don't overlap.
spec fn Ledger.has_tidy_blocks(self) -> Bool {
  no_slot < @words.size <= W.most
    and (every slot, block in @blocks {
      no_slot < slot
        and slot + block_size(block.class) <= @words.size
        and 0 <= block.class < @free.size
    })
    and every slot, block in @blocks {
      every other, _ in @blocks { other <= slot or slot + block_size(block.class) <= other }
    }
}

spec fn Ledger.is_free_link(self, link: Int, class: Int) -> Bool {
  link == no_slot or @blocks.get(link) == Block { class, is_free: true }
}

// Each link leads to a free block of the same class, and no two lead to the same one.
spec fn Ledger.has_free_lists(self) -> Bool {
  (every class, first in @free { @is_free_link(first, class) })
    and (every slot, block in @blocks {
      if block.is_free {
        @is_free_link(@word(slot), block.class)
          and (@word(slot) == no_slot or @free.get(block.class) != @word(slot))
      }
    })
    and every slot, block in @blocks {
      every other, other_block in @blocks {
        if block.is_free and other_block.is_free and @word(slot) == @word(other) {
          slot == other or @word(slot) == no_slot
        }
      }
    }
}

spec fn Ledger.spells_totals(self, slot: Int, job: Job, stages: Int) -> Bool {
  every stage in 0..stages {
    @word(slot + header_size + stage_size * stage + cycles_at) == job.cycles_through(stage)
      and @word(slot + header_size + stage_size * stage + value_at) == job.value_through(stage)
  }
}

spec fn Ledger.rank_word(self, slot: Int, stage: Int) -> Int {
  @word(slot + header_size + stage_size * stage + rank_at)
}

spec fn Ledger.has_own_rank(self, slot: Int, stage: Int) -> Bool {
  0 <= @rank_word(slot, stage) <= top_rank
}

// Whether a stage has a rank, or names an earlier refinement that has one.
spec fn Ledger.spells_rank(self, slot: Int, stage: Int) -> Bool {
  named = @rank_word(slot, stage) - rated_as
  @has_own_rank(slot, stage) or (1 <= named < stage and @has_own_rank(slot, named))
}

spec fn Ledger.spells_ranks(self, slot: Int, stages: Int) -> Bool {
  every stage in 0..stages { @spells_rank(slot, stage) }
}

spec fn Ledger.spells_header(self, slot: Int, record: Record) -> Bool {
  record.is_sound()
    and record.job.cycles_through(record.stage_count - 1) <= W.horizon
    and @word(slot + id_at) == record.id
    and @word(slot + stage_count_at) == record.stage_count
    and @word(slot + planned_at) == record.planned
    and @word(slot + finished_at) == record.finished
    and @word(slot + spent_at) == record.spent
}

spec fn Ledger.spells(self, slot: Int, record: Record) -> Bool {
  opaque

  @spells_header(slot, record)
    and @spells_totals(slot, record.job, record.stage_count)
    and @spells_ranks(slot, record.stage_count)
    and @blocks.get(slot) == Block { class: class_of(record.stage_count), is_free: false }
}

spec fn Ledger.spells_records(self) -> Bool {
  every slot, record in @records { @spells(slot, record) }
}

spec fn Ledger.left_out(self, slot: Slot) -> [Stage] {
  if @out_of_reach.get(slot) is some(stages) { stages } else { [] }
}

// Whether the directory has just the records' ids, and the stages that each leaves out are kept.
spec fn Ledger.lists_records(self) -> Bool {
  opaque

  @directory.is_valid()
    and (every slot, record in @records {
      @directory.slot_of(record.id) == slot
        and 1 <= record.stage_count <= record.job.stage_count()
        and @left_out(slot) == record.job.refinements[record.stage_count - 1..]
    })
    and (every id: JobId {
      if @directory.slot_of(id) is some(slot) { @records.has(slot) and @records[slot].id == id }
    })
    and every slot, _ in @out_of_reach { @records.has(slot) }
}

spec fn Ledger.has_lists_of(self, before: Ledger<W>) -> Bool {
  identical(@directory, before.directory) and identical(@out_of_reach, before.out_of_reach)
}

proof fn closing_keeps_listed<W: Word>(before: Ledger<W>, after: Ledger<W>, slot: Slot) {
  require before.is_open(slot), identical(after.records, before.records.without(slot))
  require after.directory.updates(before.directory, before.records[slot].id, none)
  require not after.out_of_reach.has(slot)
  require every other: Slot {
    other == slot or after.out_of_reach.get(other) == before.out_of_reach.get(other)
  }

  claim after.lists_records()

  prove before.lists_records()
}

// The lists don't depend on the words, or on how far any job has got.
proof fn lists_stay<V: Word, W: Word>(before: Ledger<V>, after: Ledger<W>) {
  require before.is_valid(), identical(after.directory, before.directory)
  require identical(after.out_of_reach, before.out_of_reach)
  require every slot, _ in before.records { after.records.has(slot) }
  require every slot, record in after.records {
    before.records.get(slot) is some(was)
      and was.id == record.id
      and was.stage_count == record.stage_count
      and identical(was.job, record.job)
  }

  claim after.lists_records()
}

// Whether only the words from `start` up to `end` have changed, apart from the records.
spec fn Ledger.differs_within(self, before: Ledger<W>, start: Int, end: Int) -> Bool {
  identical(@blocks, before.blocks)
    and identical(@free, before.free)
    and @words.size == before.words.size
    and every at in 0..@words.size { start <= at < end or @words[at] == before.words[at] }
}

proof fn words_spell_record<W: Word>(ledger: Ledger<W>, slot: Slot) {
  require ledger.is_open(slot)

  spec record = ledger.records[slot]
  claim ledger.spells_header(slot, record)
  claim ledger.spells_totals(slot, record.job, record.stage_count)
  claim ledger.blocks.get(slot) == Block { class: class_of(record.stage_count), is_free: false }
  claim 0 < slot
    and slot + header_size + stage_size * record.stage_count <= ledger.words.size <= W.most
  claim ledger.spells_ranks(slot, record.stage_count) and ledger.directory.is_valid()
}

proof fn words_spell_stage<W: Word>(ledger: Ledger<W>, slot: Slot, stage: Int) {
  require ledger.is_open(slot)

  spec (record, job) = (ledger.records[slot], ledger.records[slot].job)

  require 0 <= stage < record.stage_count

  claim ledger.spells_header(slot, record) and ledger.spells_ranks(slot, record.stage_count)
  claim ledger.spells_totals(slot, job, record.stage_count)
  claim 0 < slot and slot + header_size + stage_size * record.stage_count <= ledger.words.size
  claim stage <= job.cycles_through(stage - 1) < job.cycles_through(stage) <= W.horizon
  claim 0 <= job.value_through(stage - 1) <= job.value_through(stage)
  claim stage < record.finished or record.spent < job.cycles_through(stage)

  words_spell_record(ledger, slot)
}

// What running the next stage, or all that are planned, does to a record.
internal proof fn next_stage_is_planned(record: Record) {
  require record.is_sound()

  spec (job, finished, planned) = (record.job, record.finished, record.planned)
  claim (record.planned_left() == 0) == (finished == planned)
  claim (record.mandatory_left() == 0) == (finished > 0)
  claim if finished < planned {
    0 < record.left_through(finished) <= record.planned_left()
      and (finished + 1 == job.stage_count()
        or job.cycles_through(finished) < job.cycles_through(finished + 1))
  }

  claim job.cycles_through(planned - 1) <= job.cycles_through(record.stage_count - 1)
  claim planned == job.stage_count()
    or job.cycles_through(planned - 1) < job.cycles_through(planned)
}

// A record is still there if its block's words are.
proof fn record_stays<V: Word, W: Word>(before: Ledger<V>, after: Ledger<W>, slot: Slot) {
  require before.is_open(slot), before.blocks.has(slot), V.horizon <= W.horizon
  require after.blocks.get(slot) == before.blocks.get(slot)
  require every at in slot..slot + block_size(before.blocks[slot].class) {
    after.word(at) == before.word(at)
  }

  claim after.spells(slot, before.records[slot])

  words_spell_record(before, slot)
}

// Writing inside one block leaves every other block's record as it was.
proof fn others_stay<W: Word>(before: Ledger<W>, after: Ledger<W>, slot: Slot, size: Int) {
  require before.is_valid(), before.words.size <= after.words.size
  require slot == before.words.size
    or (before.blocks.has(slot) and size <= block_size(before.blocks[slot].class))
  require every other, block in before.blocks { other == slot or after.blocks.get(other) == block }
  require every at in 0..before.words.size {
    slot <= at < slot + size or after.words[at] == before.words[at]
  }

  claim every other, record in before.records { other == slot or after.spells(other, record) }
  claim every other, _ in before.blocks { other == slot or after.word(other) == before.word(other) }

  prove every other, record in before.records { other == slot or after.spells(other, record) } by {
    record_stays(before, after, other)
  }
}

proof fn new_record_keeps_valid<W: Word>(before: Ledger<W>, after: Ledger<W>, slot: Slot) {
  require before.is_valid(), after.records.has(slot), after.lists_records()

  spec record = after.records[slot]

  require after.spells_header(slot, record)
  require after.spells_totals(slot, record.job, record.stage_count)
  require after.spells_ranks(slot, record.stage_count)
  require before.blocks.get(slot) == Block { class: class_of(record.stage_count), is_free: false }
  require after.differs_within(before, slot, slot + header_size + stage_size * record.stage_count)
  require every other, kept in after.records {
    other == slot or (before.records.has(other) and identical(before.records[other], kept))
  }

  claim after.is_valid()

  others_stay(before, after, slot, header_size + stage_size * record.stage_count)
}

proof fn new_header_keeps_valid<W: Word>(before: Ledger<W>, after: Ledger<W>, slot: Slot) {
  require before.is_open(slot), after.records.has(slot)

  spec (was, record) = (before.records[slot], after.records[slot])

  require identical(record.job, was.job), record.stage_count == was.stage_count
  require record.id == was.id, after.has_lists_of(before)
  require after.spells_header(slot, record), after.differs_within(before, slot, slot + header_size)
  require identical(after.records, before.records) or after.updates(before, slot, record)

  claim after.is_valid()

  words_spell_record(before, slot)
  lists_stay(before, after)
  new_record_keeps_valid(before, after, slot)
}

// No stage names one that has no rank of its own, so that one's word is free to change.
proof fn new_rank_keeps_valid<W: Word>(
  before: Ledger<W>,
  after: Ledger<W>,
  slot: Slot,
  stage: Int,
) {
  spec at = slot + header_size + stage_size * stage + rank_at

  require before.is_open(slot), 0 <= stage < before.records[slot].stage_count
  require not before.has_own_rank(slot, stage), after.spells_rank(slot, stage)
  require after.differs_within(before, at, at + 1), identical(after.records, before.records)
  require after.has_lists_of(before)

  claim after.is_valid()

  words_spell_record(before, slot)
  new_record_keeps_valid(before, after, slot)
}

proof fn widening_keeps_valid<W: Word>(before: Ledger<W>, after: Ledger<Int>) {
  require before.is_valid(), after.words.size == before.words.size
  require every at in 0..after.words.size { after.words[at] == before.words[at].int() }
  require identical(after.free, before.free), identical(after.blocks, before.blocks)
  require identical(after.records, before.records), identical(after.directory, before.directory)
  require identical(after.out_of_reach, before.out_of_reach)
  claim after.is_valid()

  prove every slot, record in after.records { after.spells(slot, record) } by {
    record_stays(before, after, slot)
  }
}

proof fn new_block_keeps_valid<W: Word>(before: Ledger<W>, after: Ledger<W>, class: Int) {
  spec slot = before.words.size

  require before.is_valid(), 0 <= class < before.free.size, after.has_lists_of(before)
  require identical(after.records, before.records), identical(after.free, before.free)
  require identical(after.blocks, before.blocks.with_entry(slot, Block { class, is_free: false }))
  require after.words.size == slot + block_size(class), after.words.size <= W.most
  require every at in 0..slot { after.words[at] == before.words[at] }

  claim after.is_valid() and not after.records.has(slot)

  if before.records.has(slot) { words_spell_record(before, slot) }
  lists_stay(before, after)
  unfold before.is_valid()
  others_stay(before, after, slot, 0)
  prove after.spells_records()
  prove after.has_tidy_blocks()
  prove after.has_free_lists()
  unfold after.is_valid()
}

proof fn reuse_keeps_valid<W: Word>(before: Ledger<W>, after: Ledger<W>, class: Int) {
  require before.is_valid(), 0 <= class < before.free.size, after.has_lists_of(before)

  spec slot = before.free[class]

  require slot != no_slot, identical(after.words, before.words)
  require identical(after.records, before.records)
  require identical(after.blocks, before.blocks.with_entry(slot, Block { class, is_free: false }))
  require after.free == before.free.with_item_at(class, before.word(slot))

  claim after.is_valid() and not after.records.has(slot)

  if before.records.has(slot) { words_spell_record(before, slot) }
  lists_stay(before, after)
  unfold before.is_valid()
  prove before.blocks.get(slot) == Block { class, is_free: true }
  others_stay(before, after, slot, 0)
  prove after.spells_records()
  prove after.has_tidy_blocks()
  prove after.has_free_lists()
  unfold after.is_valid()
}

proof fn freeing_keeps_valid<W: Word>(before: Ledger<W>, after: Ledger<W>, slot: Slot) {
  require before.is_open(slot), before.blocks.has(slot), after.lists_records()

  spec class = before.blocks[slot].class

  require 0 <= class < before.free.size, after.words.size == before.words.size
  require every at in 0..after.words.size { at == slot or after.words[at] == before.words[at] }
  require after.word(slot) == before.free[class],
    after.free == before.free.with_item_at(class, slot)
  require identical(after.records, before.records.without(slot))
  require identical(after.blocks, before.blocks.with_entry(slot, Block { class, is_free: true }))

  claim after.is_valid()

  prove not before.blocks[slot].is_free by { words_spell_record(before, slot) }
  others_stay(before, after, slot, 1)
  prove after.spells_records()
  unfold before.is_valid()
  prove after.has_tidy_blocks()
  prove after.has_free_lists()
  unfold after.is_valid()
}
