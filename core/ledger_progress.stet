// How far a job has got, what it still needs, and giving it more cycles.

part of ledger

internal fn Ledger.progress(self, slot: Slot, deadline: Time) -> Progress {
  spec record = @records[slot]

  proved require @is_open(slot)
  claim result.deadline == deadline and result.cycles == record.spent
  claim result.finished_stages == record.finished
  claim result.value == record.job.value_through(record.finished - 1)

  proof words_spell_record(self, slot)
  finished_stages = @finished(slot)
  value = if finished_stages == 0 { 0 } else { @total_value(slot, finished_stages - 1) }
  Progress { deadline, finished_stages, value, cycles: @spent(slot) }
}

// The cycles that the job still needs to finish this stage.
internal fn Ledger.left_through(self, slot: Slot, stage: Int) -> Int {
  proved require @is_open(slot) and 0 <= stage < @records[slot].stage_count
  claim result == @records[slot].left_through(stage)

  proof words_spell_stage(self, slot, stage)
  max(@total_cycles(slot, stage) - @spent(slot), 0)
}

internal fn Ledger.mandatory_left(self, slot: Slot) -> Int {
  proved require @is_open(slot)
  claim result == @records[slot].mandatory_left()

  @left_through(slot, 0)
}

internal fn Ledger.planned_left(self, slot: Slot) -> Int {
  proved require @is_open(slot)
  claim result == @records[slot].planned_left()

  @left_through(slot, @planned(slot) - 1)
}

// The cycles that a refinement still needs.
internal fn Ledger.cycles_left(self, slot: Slot, stage: Int) -> Int {
  proved require @is_open(slot) and 1 <= stage < @records[slot].stage_count
  claim result == @records[slot].cycles_left(stage) and 0 <= result < W.horizon
  claim result > 0 or stage < @records[slot].finished

  proof words_spell_stage(self, slot, stage)
  @left_through(slot, stage) - @left_through(slot, stage - 1)
}

internal fn Ledger.set_planned(edit self, slot: Slot, stages: Int) {
  spec was = old @records[slot]

  proved require @is_open(slot)
  proved require max(@records[slot].finished, 1) <= stages <= @records[slot].stage_count
  claim @updates(old self, slot, Record { ..was, planned: stages })

  spec before = self
  @set(slot + planned_at, stages)
  @records = proof_only(@records.with_entry(slot, Record { ..was, planned: stages }))
  proof new_header_keeps_valid(before, self, slot)
}

// Works on the next stage from `now`, until it's finished or the clock reaches `until`.
internal inline fn Ledger.run(edit self, slot: Slot, now: Time, until: Time) -> Slice {
  spec was = old @records[slot]

  proved require @is_open(slot) and now < until
  proved require 0 < @records[slot].planned_left() <= @records[slot].job.deadline - now
  claim result.job == was.id and result.stage == was.finished and result.start == now
  claim result.end == min(until, now + was.left_through(was.finished))
  claim now < result.end <= now + was.planned_left()
  claim @records.has(slot)
  claim @updates(old self, slot, Record {
    ..was,
    finished: @records[slot].finished,
    spent: was.spent + result.end - now,
  })

  spec before = self
  proof next_stage_is_planned(was)
  stage = @finished(slot)
  left = @left_through(slot, stage)
  cycles = min(left, until - now)
  (finished, spent) = (stage + Int(cycles == left), @spent(slot) + cycles)
  @set_progress(slot, finished, spent)
  Slice { job: @id(slot), stage, start: now, end: now + cycles }
}

// Runs all of the job's planned stages from `now`, and returns when they end.
internal inline fn Ledger.run_planned(edit self, slot: Slot, now: Time) -> Time {
  spec was = old @records[slot]

  proved require @is_open(slot)
    and @records[slot].planned_left() <= @records[slot].job.deadline - now
  claim result == now + was.planned_left()
  claim @updates(old self, slot, Record {
    ..was,
    finished: was.planned,
    spent: was.spent + was.planned_left(),
  })

  proof next_stage_is_planned(was)
  left = @planned_left(slot)
  @set_progress(slot, @planned(slot), @spent(slot) + left)
  now + left
}

inline fn Ledger.set_progress(edit self, slot: Slot, finished: Int, spent: Int) {
  spec record = Record { ..old @records[slot], finished, spent }

  proved require @is_open(slot) and record.is_sound() and spent <= W.most
  claim @is_valid() and @updates(old self, slot, record)

  spec before = self
  proof words_spell_record(self, slot)
  @set(slot + finished_at, finished)
  @set(slot + spent_at, spent)
  @records = proof_only(@records.with_entry(slot, record))
  proof new_header_keeps_valid(before, self, slot)
}

// Gives a new record the cycles that its job had before it was planned afresh.
internal fn Ledger.restore(edit self, slot: Slot, spent: Int) {
  spec was = old @records[slot]

  proved require @is_open(slot) and was.finished == 0 and 0 <= spent <= W.horizon
  proved require was.stage_count == was.job.stage_count()
    or spent < was.job.cycles_through(was.stage_count)
  claim @records.has(slot) and @updates(old self, slot, Record {
    ..was,
    planned: max(was.planned, @records[slot].finished),
    finished: @records[slot].finished,
    spent,
  })

  proof words_spell_record(self, slot)
  proof totals_start(was.job)
  var finished = 0
  while finished < @stage_count(slot) and @total_cycles(slot, finished) <= spent { finished += 1 }

  spec before = self
  planned = max(@planned(slot), finished)
  @set(slot + planned_at, planned)
  @set(slot + finished_at, finished)
  @set(slot + spent_at, spent)
  @records = proof_only(@records.with_entry(slot, Record { ..was, planned, finished, spent }))
  proof new_header_keeps_valid(before, self, slot)
  @rerate(slot)
}
