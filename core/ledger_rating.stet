// How a job's refinements are rated.
//
// A refinement can't run without the unfinished ones before it, so it's rated as the poorest of
// those and itself. To save searching for that one, each stage's rank word says which it is.
//
// A job's first ratings are written as its record is opened, and each looks back over all of the
// refinements before it. They hold until the job finishes its mandatory stage.
//
// After that, the refinement that's next in line gets richer with every cycle that it has, so its
// rate is worked out when it's wanted. And where rates rise, each stage that finished would put
// every later word out of date. So only a few later stages, the job's checkpoints, have to look
// back as far as the next in line. Any other looks back at least as far as the checkpoint before
// it. `rerate` keeps that true, and `rate` takes the poorest of the three: the next in line, the
// stage that the checkpoint names, and the one that the refinement's own word names.

part of ledger

// A rank word holds the stage's own rank, unless an earlier refinement is poorer. Then it holds
// this plus the number of the poorest. A tie goes to the later stage, which leaves less for
// `rerate` to do.
const rated_as = top_rank + 1

// The stage that this one's rank word names, which is itself if the word is a rank.
inline fn Ledger.rated_by(self, slot: Slot, stage: Int) -> Int {
  word = @get(stage_at(slot, stage) + rank_at)
  if word >= rated_as { word - rated_as } else { stage }
}

// A refinement's value for all of its cycles, whatever comes before it.
fn Ledger.own_rate(self, slot: Slot, refinement: Int) -> Rate {
  proved require @is_open(slot) and 1 <= refinement < @records[slot].stage_count
  claim result.cycles == @records[slot].job.refinements[refinement - 1].cycles
  claim result.value == @records[slot].job.refinements[refinement - 1].value

  proof words_spell_stage(self, slot, refinement)
  Rate {
    value: @total_value(slot, refinement) - @total_value(slot, refinement - 1),
    cycles: @total_cycles(slot, refinement) - @total_cycles(slot, refinement - 1),
  }
}

// The poorest of a new job's refinements so far. Before the first, it's the mandatory stage.
data Poorest { stage: Int = 0, rank: Int = top_rank }

spec fn Poorest.is_before(self, number: Int) -> Bool {
  0 <= @rank <= top_rank and 0 <= @stage < number and (@stage == 0) == (@rank == top_rank)
}

// Takes in a new job's next refinement, and returns that stage's first rank word.
inline fn Poorest.rate_next(edit self, job: Job, number: Int) -> Int {
  proved require @is_before(number) and number <= job.refinements.size
  claim @is_before(number + 1) and @stage > 0
  claim if @stage == number {
    result == @rank
  } else {
    @stage == old @stage and result == rated_as + @stage
  }

  stage = job.refinements[number - 1]
  rate = Rate { value: stage.value, cycles: stage.cycles }
  rank = rate.rank()

  // Whether it's the poorest so far can't be predicted, so that's a 0 or a 1, and not a branch.
  var is_poorest = Int(rank <= @rank)
  if are_close(rank, @rank) and not is_exact(rank & @rank) {
    poor = job.refinements[@stage - 1]
    is_poorest = Int(not Rate { value: poor.value, cycles: poor.cycles }.is_below(rate))
  }

  @stage += is_poorest * (number - @stage)
  @rank += is_poorest * (rank - @rank)
  max(@rank, (1 - is_poorest) * (rated_as + @stage))
}

// Whether the job's rank words alone still give its ratings. Until it has finished a stage, the
// next in line is the mandatory one, which has no rate, and no refinement has had a cycle.
inline fn Ledger.has_first_ratings(self, slot: Slot) -> Bool {
  proved require @is_open(slot)
  claim result == (@records[slot].finished == 0)

  @finished(slot) == 0
}

// The rate of an unfinished refinement. One that's next in line counts only the cycles that it
// still needs, since those already spent can't be given to anything else. Once a job has run, the
// rates of its later ones are out of date until `rerate`.
internal fn Ledger.rate(self, slot: Slot, stage: Int) -> Rate {
  proved require @is_open(slot)
    and max(@records[slot].finished, 1) <= stage < @records[slot].stage_count

  if @has_first_ratings(slot) { return @own_rate(slot, @rated_by(slot, stage)) }

  next = @finished(slot)
  next_rate = Rate { value: @own_rate(slot, next).value, cycles: @cycles_left(slot, next) }
  if stage == next { return next_rate }

  later_rate = @own_rate(slot, @poorest_through(slot, stage))
  if later_rate.is_below(next_rate) { later_rate } else { next_rate }
}

// The rank of a stage's rate, or the top rank if it's mandatory or finished.
internal inline fn Ledger.rank(self, slot: Slot, stage: Int) -> Rank {
  proved require @is_open(slot) and 0 <= stage < @records[slot].stage_count

  if @has_first_ratings(slot) {
    return @get(stage_at(slot, @rated_by(slot, stage)) + rank_at)
  }

  if stage < @finished(slot) { top_rank } else { @rate(slot, stage).rank() }
}

// The poorest refinement after the job's next stage, up to and including this one.
inline fn Ledger.poorest_through(self, slot: Slot, stage: Int) -> Int {
  proved require @is_open(slot) and @records[slot].finished < stage < @records[slot].stage_count
  claim 1 <= result <= stage and @has_own_rank(slot, result)

  proof words_spell_record(self, slot)
  checkpoint = checkpoint_for(stage, @finished(slot))
  @poorer(slot, @rated_by(slot, checkpoint), @rated_by(slot, stage))
}

inline fn Ledger.poorer(self, slot: Slot, earlier: Int, later: Int) -> Int {
  proved require @is_open(slot) and 1 <= earlier < @records[slot].stage_count
  proved require 1 <= later < @records[slot].stage_count
  claim result == earlier or result == later

  if earlier == later { return later }
  if @own_rate(slot, earlier).is_below(@own_rate(slot, later)) { earlier } else { later }
}

// The first checkpoint is the stage after the next one, and each of the others is the first stage
// with a rounder number in binary. So if stage 4 is next, they're 5, 6, 8, 16, 32 and so on. A
// stage that has become one stays one until it's next.
fn checkpoint_after(checkpoint: Size) -> Int {
  proved require checkpoint > 0
  claim result > checkpoint

  (checkpoint | (checkpoint - 1)) + 1
}

// The last checkpoint up to and including this stage.
fn checkpoint_for(stage: Size, next: Size) -> Int {
  proved require next < stage
  claim next < result <= stage

  zeros = u64(stage ^ next).bit_width() - 1
  (stage >> zeros) << zeros
}

// Rates afresh the refinements that were rated as a stage that has finished, or is next in line.
// There are none if the job's rates diminish. A refinement isn't one of them again until it has a
// nearer checkpoint, or is one. So each of a job's n stages costs about log n ratings in all.
internal fn Ledger.rerate(edit self, slot: Slot) {
  proved require @is_open(slot)
  claim identical(@records, old @records)

  // All of the record's words are inside the list.
  proof words_spell_record(self, slot)
  if @has_first_ratings(slot) { return }

  (next, stage_count) = (@finished(slot), @stage_count(slot))
  var checkpoint = next + 1
  while checkpoint < stage_count {
    // Only the rank words of the stages after the next one change.
    invariant @is_open(slot) and identical(@records, old @records) and checkpoint > next

    if @rated_by(slot, checkpoint) <= next {
      is_first = checkpoint == next + 1
      rival = if is_first { checkpoint } else { @poorest_through(slot, checkpoint - 1) }
      _ = @rate_against(slot, checkpoint, rival)
    }

    // Those that are out of date come straight after the checkpoint.
    end = min(checkpoint_after(checkpoint), stage_count)
    var poorest = checkpoint + 1
    for stage in checkpoint + 1..end {
      // The record itself stays as it was.
      invariant @is_open(slot) and identical(@records, old @records)

      // A word only ever names a stage that has a rank of its own.
      invariant next < poorest <= stage and (poorest == stage or @has_own_rank(slot, poorest))

      if @rated_by(slot, stage) > next { break }
      poorest = @rate_against(slot, stage, poorest)
    }

    checkpoint = end
  }
}

// Rates a refinement as the poorer of itself and a rival that's no later, and returns which that
// is.
inline fn Ledger.rate_against(edit self, slot: Slot, stage: Int, rival: Int) -> Int {
  proved require @is_open(slot) and 1 <= rival <= stage < @records[slot].stage_count
  proved require not @has_own_rank(slot, stage) and (rival == stage or @has_own_rank(slot, rival))
  claim @is_open(slot) and identical(@records, old @records)
  claim rival <= result <= stage and @has_own_rank(slot, result)

  spec before = self
  proof words_spell_record(self, slot)
  poorest = @poorer(slot, rival, stage)
  word = if poorest == stage { @own_rate(slot, stage).rank() } else { rated_as + poorest }
  @set(stage_at(slot, stage) + rank_at, word)
  proof new_rank_keeps_valid(before, self, slot, stage)
  poorest
}

// The refinement that the job would give up first, which the ranks have said that it has.
internal inline fn Ledger.weakest_stage(self, slot: Slot) -> Int {
  proved require @is_open(slot)
  claim result == @records[slot].planned - 1
  claim max(@records[slot].finished, 1) <= result < @records[slot].stage_count

  stage = @planned(slot) - 1
  if stage < max(@finished(slot), 1) { ranks_are_wrong() }
  stage
}

// The rank of the refinement that the job would give up first.
internal fn Ledger.weakest_rank(self, slot: Slot) -> Rank {
  proved require @is_open(slot)

  @rank(slot, @planned(slot) - 1)
}

// What the tree asks about a job when ranks can't tell which refinement is the weakest.
pub trait Rates {
  spec has_job(self, slot: Slot) -> Bool

  // The rate of the refinement that the job would give up first.
  weakest_rate(self, slot: Slot) -> Rate uses nothing
    proved require @has_job(slot)
}

pub Ledger<W: Word> is Rates {
  spec fn has_job(self, slot: Slot) -> Bool { @is_open(slot) }
  fn weakest_rate(self, slot: Slot) -> Rate { @rate(slot, @weakest_stage(slot)) }
}
