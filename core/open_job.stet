// The words in which the scheduler's promises are stated. They know nothing of plans or trees, and
// only claims use them.
import ./job { Answer, Cycles, Event, Job, Progress, Refused, Slice, Stopped, Time, end_of_time }

// A job that has been accepted and hasn't answered, and the cycles that it has had so far.
pub spec data OpenJob { id: Int, job: Job, spent: Int }

pub spec fn OpenJob.mandatory_left(self) -> Int { max(@job.mandatory.cycles - @spent, 0) }

pub spec fn OpenJob.having_run(self, cycles: Int) -> OpenJob {
  OpenJob { ..self, spent: @spent + cycles }
}

// Whether a slice is all spent on the first stage that the job hasn't finished, by its deadline.
pub spec fn OpenJob.can_run(self, slice: Slice) -> Bool {
  slice.job == @id
    and slice.start < slice.end <= @job.deadline
    and @job.finishes(@spent, slice.stage)
    and @spent + slice.end - slice.start <= @job.cycles_through(slice.stage)
}

// Whether an answer is in time, names the last stage that the job has finished, and is worth the
// sum of the stages up to that one. So the mandatory stage is finished.
pub spec fn OpenJob.is_answered_by(self, answer: Answer) -> Bool {
  answer.job == @id
    and answer.returned_at <= @job.deadline
    and @job.finishes(@spent, answer.best_stage + 1)
    and answer.value == @job.value_through(answer.best_stage)
}

// Whether a look gives the job's deadline and cycles, and just the stages that those have finished.
pub spec fn OpenJob.has_progress(self, progress: Progress) -> Bool {
  progress.deadline == @job.deadline
    and progress.cycles == @spent
    and @job.finishes(@spent, progress.finished_stages)
    and progress.value == @job.value_through(progress.finished_stages - 1)
}

// Whether a job that's stopped answers now, unless its mandatory stage isn't finished.
pub spec fn OpenJob.is_stopped_as(self, stopped: Stopped, now: Int) -> Bool {
  match stopped {
    :returned(answer) =>
      @mandatory_left() == 0 and @is_answered_by(answer) and answer.returned_at == now
    :withdrawn => @mandatory_left() > 0
  }
}

// Whether it has the same id, stages and cycles as `before`, and this deadline.
pub spec fn OpenJob.is_moved(self, before: OpenJob, deadline: Int) -> Bool {
  @id == before.id
    and @spent == before.spent
    and @job.mandatory == before.job.mandatory
    and @job.refinements == before.job.refinements
    and @job.deadline == deadline
}

// Jobs run in order of deadline, and then in the order that they were first accepted.
pub spec fn OpenJob.runs_before(self, other: OpenJob) -> Bool {
  @job.deadline < other.job.deadline or (@job.deadline == other.job.deadline and @id < other.id)
}

pub spec fn are_in_turn(jobs: [OpenJob]) -> Bool {
  every later in 0..jobs.size {
    every earlier in 0..later { jobs[earlier].runs_before(jobs[later]) }
  }
}

pub spec fn has_id(jobs: [OpenJob], id: Int) -> Bool {
  any j in 0..jobs.size { jobs[j].id == id }
}

// Whether a look finds a job that has this id, if there is one.
pub spec fn is_look(jobs: [OpenJob], id: Int, found: Progress?) -> Bool {
  progress = found else return not has_id(jobs, id)
  any j in 0..jobs.size { jobs[j].id == id and jobs[j].has_progress(progress) }
}

// The jobs, once the first has had this many more cycles.
pub spec fn worked_on(jobs: [OpenJob], cycles: Int) -> [OpenJob] {
  if jobs.is_empty() { jobs } else { jobs.with_item_at(0, jobs[0].having_run(cycles)) }
}

pub spec data Work { cycles: Int, deadline: Time }

// Whether every piece meets its deadline, if they run in order from `start`.
pub spec fn is_on_time(pieces: [Work], start: Int) -> Bool {
  last = pieces.last() else return start <= end_of_time
  is_on_time(pieces[..pieces.size - 1], start)
    and start + pieces.sum(piece => piece.cycles) <= last.deadline
}

// The mandatory work that's still owed, in the order that it will run.
pub spec fn owed_work(jobs: [OpenJob]) -> [Work] {
  jobs.map(open => Work { cycles: open.mandatory_left(), deadline: open.job.deadline })
}

// The mandatory cycles that have to run by a time.
pub spec fn owed_by(jobs: [OpenJob], time: Int) -> Int {
  jobs.sum(open => if open.job.deadline <= time { open.mandatory_left() } else { 0 })
}

// Whether more would be due by this time than there are cycles until then, with a new mandatory
// stage included. No order of work could meet every deadline then.
pub spec fn is_overloaded_at(jobs: [OpenJob], now: Int, cycles: Int, time: Int) -> Bool {
  owed_by(jobs, time) + cycles > time - now
}

pub spec fn would_overload(jobs: [OpenJob], now: Int, cycles: Int, deadline: Int) -> Bool {
  opaque

  any time in deadline..end_of_time + 1 { is_overloaded_at(jobs, now, cycles, time) }
}

// Whether this is the longest mandatory stage that these jobs leave room for by a deadline.
pub spec fn is_room(jobs: [OpenJob], now: Int, deadline: Int, room: Int) -> Bool {
  room >= 0 and every cycles: Cycles {
    would_overload(jobs, now, cycles, deadline) == (cycles > room)
  }
}

// Whether a refusal tells a job what it asked for, and the most that it could have had.
pub spec fn is_right_refusal(jobs: [OpenJob], now: Int, job: Job, refusal: Refused) -> Bool {
  refusal.needed == job.mandatory.cycles and is_room(jobs, now, job.deadline, refusal.room)
}

// Whether a job still owes mandatory work, and the others don't leave room for it by this deadline.
pub spec fn OpenJob.cannot_join(self, others: [OpenJob], now: Int, deadline: Int) -> Bool {
  @mandatory_left() > 0 and would_overload(others, now, @mandatory_left(), deadline)
}

// Whether every job could still finish its mandatory stage and answer by its deadline, if nothing
// ran or answered until then.
pub spec fn can_wait(jobs: [OpenJob], until: Int) -> Bool {
  every open in jobs {
    until + owed_by(jobs, open.job.deadline) <= open.job.deadline
  }
}

// Whether the jobs can wait until any time up to this one, and no later.
pub spec fn is_latest_start(jobs: [OpenJob], latest: Int) -> Bool {
  every time: Time { can_wait(jobs, time) == (time <= latest) }
}

// Whether the job in this turn would finish or answer late, if the jobs did only their mandatory
// work, in order, from `start`.
pub spec fn is_late_from(jobs: [OpenJob], start: Int, turn: Int) -> Bool {
  0 <= turn < jobs.size
    and start + jobs[..turn + 1].sum(open => open.mandatory_left()) > jobs[turn].job.deadline
}

pub spec fn is_first_late(jobs: [OpenJob], start: Int, id: Int) -> Bool {
  any turn in 0..jobs.size {
    jobs[turn].id == id
      and is_late_from(jobs, start, turn)
      and every earlier in 0..turn { not is_late_from(jobs, start, earlier) }
  }
}

// Whether `after` is `others` with this job among them, and only its deadline changed.
pub spec fn has_moved(others: [OpenJob], moved: OpenJob, deadline: Int, after: [OpenJob]) -> Bool {
  any turn in 0..after.size {
    after[turn].is_moved(moved, deadline) and after.without(turn) == others
  }
}

// Whether `after` is `before` with a new job, behind all of those that are due no later.
pub spec fn has_added(before: [OpenJob], new: OpenJob, after: [OpenJob]) -> Bool {
  at = before.count(open => open.job.deadline <= new.job.deadline)
  after == before[..at] + [new] + before[at..]
}

// When the job that gives one of these answers began to run, if the first began at `start`.
pub spec fn turn_start(answers: [Answer], start: Int, turn: Int) -> Int {
  if 0 < turn <= answers.size { answers[turn - 1].returned_at } else { start }
}

// Whether the first few jobs ran in turn from `start`, each until it gave its answer.
pub spec fn have_answered(jobs: [OpenJob], start: Int, answers: [Answer]) -> Bool {
  answers.size <= jobs.size and every turn, answer in answers {
    cycles = answer.returned_at - turn_start(answers, start, turn)
    cycles >= 0 and jobs[turn].having_run(cycles).is_answered_by(answer)
  }
}

// Whether they did, the next then ran until `now`, and the rest are left as they were.
pub spec fn have_run(
  before: [OpenJob],
  start: Int,
  answers: [Answer],
  now: Int,
  after: [OpenJob],
) -> Bool {
  cycles = now - turn_start(answers, start, answers.size)
  have_answered(before, start, answers)
    and cycles >= 0
    and after == worked_on(before[answers.size..], cycles)
}

pub spec fn are_due_after(jobs: [OpenJob], time: Int) -> Bool {
  every open in jobs { open.job.deadline > time }
}

// Whether this is what one call of `step` may do, if it starts at `start` and ends at `now`.
pub spec fn have_stepped(
  before: [OpenJob],
  start: Int,
  until: Int,
  event: Event?,
  now: Int,
  after: [OpenJob],
) -> Bool {
  match event {
    some(:ran(slice)) => before.size > 0
      and before[0].can_run(slice)
      and slice.start == start
      and slice.end == now
      and now <= until
      and after == worked_on(before, now - start)
    some(:returned(answer)) => before.size > 0
      and before[0].is_answered_by(answer)
      and answer.returned_at == start
      and now == start
      and after == before[1..]
    none => after == before
      and are_due_after(after, until)
      and now == max(start, until)
      and (after.is_empty() or now == start)
  }
}
