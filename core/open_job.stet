// The words in which the scheduler's promises are stated. They know nothing of plans or trees, and
// only claims use them.
import ./job { Answer, Cycles, Event, Job, Refused, Slice, Time, end_of_time }

// A job that has been accepted and hasn't answered, and the cycles that it has had so far.
pub spec data OpenJob { id: Int, job: Job, spent: Int }

pub spec fn OpenJob.mandatory_left(self) -> Int { max(@job.mandatory.cycles - @spent, 0) }

pub spec fn OpenJob.having_run(self, cycles: Int) -> OpenJob {
  OpenJob { ..self, spent: @spent + cycles }
}

// Whether a slice is all spent on the first stage that the job hasn't finished, by its deadline.
pub spec fn OpenJob.can_run(self, slice: Slice) -> Bool {
  slice.job == @id
    and slice.start < slice.end <= @job.deadline
    and @job.finishes(@spent, slice.stage)
    and @spent + slice.end - slice.start <= @job.cycles_through(slice.stage)
}

// Whether an answer is in time, names the last stage that the job has finished, and is worth the
// sum of the stages up to that one. So the mandatory stage is finished.
pub spec fn OpenJob.is_answered_by(self, answer: Answer) -> Bool {
  answer.job == @id
    and answer.returned_at <= @job.deadline
    and @job.finishes(@spent, answer.best_stage + 1)
    and answer.value == @job.value_through(answer.best_stage)
}

// The jobs, once the first has had this many more cycles.
pub spec fn worked_on(jobs: [OpenJob], cycles: Int) -> [OpenJob] {
  if jobs.is_empty() { jobs } else { jobs.with_item_at(0, jobs[0].having_run(cycles)) }
}

pub spec data Work { cycles: Int, deadline: Time }

// Whether every piece meets its deadline, if they run in order from `start`.
pub spec fn is_on_time(pieces: [Work], start: Int) -> Bool {
  last = pieces.last() else return start <= end_of_time
  is_on_time(pieces[..pieces.size - 1], start)
    and start + pieces.sum(piece => piece.cycles) <= last.deadline
}

// The mandatory work that's still owed, in the order that it will run.
pub spec fn owed_work(jobs: [OpenJob]) -> [Work] {
  jobs.map(open => Work { cycles: open.mandatory_left(), deadline: open.job.deadline })
}

// The mandatory cycles that have to run by a time.
pub spec fn owed_by(jobs: [OpenJob], time: Int) -> Int {
  jobs.sum(open => if open.job.deadline <= time { open.mandatory_left() } else { 0 })
}

// Whether more would be due by this time than there are cycles until then, with a new mandatory
// stage included. No order of work could meet every deadline then.
pub spec fn is_overloaded_at(jobs: [OpenJob], now: Int, cycles: Int, time: Int) -> Bool {
  owed_by(jobs, time) + cycles > time - now
}

pub spec fn would_overload(jobs: [OpenJob], now: Int, cycles: Int, deadline: Int) -> Bool {
  opaque

  any time in deadline..end_of_time + 1 { is_overloaded_at(jobs, now, cycles, time) }
}

// Whether a refusal tells a job what it asked for, and the most that it could have had.
pub spec fn is_right_refusal(jobs: [OpenJob], now: Int, job: Job, refusal: Refused) -> Bool {
  refusal.needed == job.mandatory.cycles and refusal.room >= 0 and every cycles: Cycles {
    would_overload(jobs, now, cycles, job.deadline) == (cycles > refusal.room)
  }
}

// Whether `after` is `before` with a new job, behind all of those that are due no later.
pub spec fn has_added(before: [OpenJob], new: OpenJob, after: [OpenJob]) -> Bool {
  at = before.count(open => open.job.deadline <= new.job.deadline)
  after == before[..at] + [new] + before[at..]
}

// When the job that gives one of these answers began to run, if the first began at `start`.
pub spec fn turn_start(answers: [Answer], start: Int, turn: Int) -> Int {
  if 0 < turn <= answers.size { answers[turn - 1].returned_at } else { start }
}

// Whether the first few jobs ran in turn from `start`, each until it gave its answer.
pub spec fn have_answered(jobs: [OpenJob], start: Int, answers: [Answer]) -> Bool {
  answers.size <= jobs.size and every turn, answer in answers {
    cycles = answer.returned_at - turn_start(answers, start, turn)
    cycles >= 0 and jobs[turn].having_run(cycles).is_answered_by(answer)
  }
}

// Whether they did, the next then ran until `now`, and the rest are left as they were.
pub spec fn have_run(
  before: [OpenJob],
  start: Int,
  answers: [Answer],
  now: Int,
  after: [OpenJob],
) -> Bool {
  cycles = now - turn_start(answers, start, answers.size)
  have_answered(before, start, answers)
    and cycles >= 0
    and after == worked_on(before[answers.size..], cycles)
}

pub spec fn are_due_after(jobs: [OpenJob], time: Int) -> Bool {
  every open in jobs { open.job.deadline > time }
}

// Whether this is what one call of `step` may do, if it starts at `start` and ends at `now`.
pub spec fn have_stepped(
  before: [OpenJob],
  start: Int,
  until: Int,
  event: Event?,
  now: Int,
  after: [OpenJob],
) -> Bool {
  match event {
    some(:ran(slice)) => before.size > 0
      and before[0].can_run(slice)
      and slice.start == start
      and slice.end == now
      and now <= until
      and after == worked_on(before, now - start)
    some(:returned(answer)) => before.size > 0
      and before[0].is_answered_by(answer)
      and answer.returned_at == start
      and now == start
      and after == before[1..]
    none => after == before
      and are_due_after(after, until)
      and now == max(start, until)
      and (after.is_empty() or now == start)
  }
}
