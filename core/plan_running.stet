// Running the planned work, one job after another, and giving each job's answer.

part of plan

// How many answers a list has space for at first, so that it seldom has to grow.
const usual_answers = 16

// How many jobs ahead of the one that's running to fetch a record.
const prefetch_distance = 4

// Returns the next thing that happens by `until`, if anything does, and moves the clock on.
internal simd fn Plan.step(edit self, edit now: Time, until: Time) -> Event? {
  proved require @is_valid(now)
  claim @is_valid(now) and have_stepped(old @open, old now, until, result, now, @open)

  if @has_new_jobs { @settle(proof_only(now)) }
  if @tree.size == 0 {
    now = max(now, until)
    return none
  }

  first = @tree.first()
  proof sound_plan_agrees_on(self, now, 0)
  slot = @tree.slot(first)
  if @ledger.planned_left(slot) == 0 and not @fill_gap(now, first, slot) {
    return :returned(@answer(now, slot))
  }

  if now >= until {
    proof none_is_due(self, now)
    return none
  }

  :ran(@run_stage(slot, edit now, until))
}

// Does what `step` does until nothing more happens by `until`, or there are no more jobs. It runs a
// job's planned stages in one go if they end in time.
internal simd fn Plan.run(edit self, edit now: Time, until: Time) -> List<Answer> {
  proved require @is_valid(now)
  claim @is_valid(now) and have_run(old @open, old now, result, now, @open)
  claim are_due_after(@open, until) and now <= max(old now, until)
  claim if @open.is_empty() {
    now == turn_start(result, old now, result.size)
  } else {
    now >= until
  }

  if @has_new_jobs { @settle(proof_only(now)) }
  var answers = List<Answer>()
  while @tree.size > 0 {
    invariant @is_settled(now) and have_run(old @open, old now, answers, now, @open)

    first = @tree.first()
    proof sound_plan_agrees_on(self, now, 0)
    slot = @tree.slot(first)
    @ledger.prefetch(@tree.slot(@tree.soon_after(first, prefetch_distance)))

    if @ledger.planned_left(slot) > max(until - now, 0) {
      @run_part_way(slot, edit now, until)
      return answers
    }

    @run_planned(slot, edit now)
    if @fill_gap(now, first, slot) { continue }

    if answers.is_empty() { answers.reserve(usual_answers) }
    answers.push(@answer(now, slot))
  }

  answers
}

// Runs the first job until a time that's before its planned stages end.
inline fn Plan.run_part_way(edit self, slot: Slot, edit now: Time, until: Time) {
  proved require @is_first(now, slot) and @tree.booking(0).planned_end > max(now, until)
  claim @is_settled(now)
    and now == max(old now, until)
    and @open == worked_on(old @open, now - old now)
  claim are_due_after(@open, now)

  while now < until { _ = @run_stage(slot, edit now, until) }

  proof none_is_due(self, now)
}

inline fn Plan.run_stage(edit self, slot: Slot, edit now: Time, until: Time) -> Slice {
  proved require @is_first(now, slot) and now < until and now < @tree.booking(0).planned_end
  claim @is_first(now, slot)
    and @tree.booking(0).planned_end == (old self).tree.booking(0).planned_end
  claim (old @open)[0].can_run(result)
    and result.start == old now
    and result.end == now
    and now <= until
  claim @open == worked_on(old @open, now - old now)

  spec before = self
  proof books_agree_on(@books(now), 0)
  proof next_stage_is_planned(@ledger.records[slot])
  slice = @ledger.run(slot, now, until)
  @tree.delay_mandatory(if slice.stage > 0 { slice.end - now } else { 0 }, proof_only(slice.end))
  @open = proof_only(worked_on(@open, slice.end - now))
  proof running_keeps_settled(before, self, now, slice.end)
  now = slice.end
  slice
}

inline fn Plan.run_planned(edit self, slot: Slot, edit now: Time) {
  proved require @is_first(now, slot)
  claim @is_first(now, slot) and @tree.keeps_places_of(old @tree)
  claim now == (old self).tree.booking(0).planned_end and now == @tree.booking(0).planned_end
  claim now >= old now and @open == worked_on(old @open, now - old now)

  spec before = self
  proof books_agree_on(@books(now), 0)
  optional = @ledger.planned_left(slot) - @ledger.mandatory_left(slot)
  end = @ledger.run_planned(slot, now)
  @tree.delay_mandatory(optional, proof_only(end))
  @open = proof_only(worked_on(@open, end - now))
  proof running_keeps_settled(before, self, now, end)
  now = end
}

// Has the first job answer, which has no more planned work.
inline fn Plan.answer(edit self, now: Time, slot: Slot) -> Answer {
  proved require @is_first(now, slot) and @tree.booking(0).planned_end == now
  claim @is_settled(now) and @open == (old @open)[1..]
  claim (old @open)[0].is_answered_by(result) and result.returned_at == now

  spec before = self
  proof sound_plan_agrees_on(self, now, 0)
  proof next_stage_is_planned(@ledger.records[slot])
  @tree.remove_first()
  answer = @ledger.close(slot, now)
  @open = proof_only(@open[1..])
  proof closing_agrees(before.books(now), @books(now))
  answer
}

// Gives the first job one more stage, if that fits in time that's still unplanned. The stage lost
// its place earlier, but whatever beat it may have lost too since then.
inline fn Plan.fill_gap(edit self, now: Time, first: Place, slot: Slot) -> Bool {
  proved require @is_first(now, slot) and @tree.position(first) == 0
  proved require @tree.booking(0).planned_end == now
  claim @is_first(now, slot) and identical(@open, old @open)
  claim if result {
    @tree.booking(0).planned_end > now
  } else {
    @tree.booking(0).planned_end == now
  }

  stage = @ledger.planned(slot)
  if stage == @ledger.stage_count(slot) { return false }
  if not @tree.can_spare(@ledger.cycles_left(slot, stage)) { return false }
  @plan_one_more(proof_only(now), first, slot)
  true
}
