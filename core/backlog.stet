// The open jobs as a plain list, in the order that they'll run. A stop, a move or a quiet spell
// takes them out of the plan, changes the list or the clock, and plans them afresh.

part proofs/backlog_room

import ./job { Cycles, Job, JobId, Refused, Time, end_of_time }
import ./open_job {
  OpenJob, are_in_turn, can_wait, has_id, is_first_late, is_late_from, is_latest_start,
  is_overloaded_at, is_room, owed_by, would_overload,
}

// An open job with all of its stages, and the cycles that it has had.
pub data Entry { id: JobId, job: Job, spent: Int }

pub spec fn Entry.open(self) -> OpenJob { OpenJob { id: @id, job: @job, spent: @spent } }
pub spec fn opened(backlog: [Entry]) -> [OpenJob] { backlog.map(entry => entry.open()) }

// The mandatory cycles that the first few jobs still owe.
pub spec fn owed_before(jobs: [OpenJob], turn: Int) -> Int {
  opaque

  require 0 <= turn <= jobs.size
  claim result >= 0

  jobs[..turn].sum(open => open.mandatory_left())
}

// Whether the mandatory work fits if it runs in this order, and no job has had more cycles than
// there have been.
pub spec fn can_resume(jobs: [OpenJob], now: Int) -> Bool {
  every j in 0..jobs.size {
    0 <= jobs[j].spent <= now and now + owed_before(jobs, j + 1) <= jobs[j].job.deadline
  }
}

pub spec fn have_own_ids(jobs: [OpenJob]) -> Bool {
  every j in 0..jobs.size {
    jobs[j].id >= 0 and every k in 0..j { jobs[k].id != jobs[j].id }
  }
}

// Whether a job can go behind all of these, and have this many cycles by its deadline.
pub spec fn can_follow(jobs: [OpenJob], now: Int, new: OpenJob, room: Int) -> Bool {
  new.id >= 0
    and not has_id(jobs, new.id)
    and (every j in 0..jobs.size { jobs[j].job.deadline <= new.job.deadline })
    and 0 <= new.spent <= now
    and new.mandatory_left() <= room
    and now + owed_before(jobs, jobs.size) + room <= new.job.deadline
}

fn Entry.mandatory_left(self) -> Int {
  proved require @spent >= 0
  claim result == @open().mandatory_left()

  max(@job.mandatory.cycles - @spent, 0)
}

// Jobs that are due together run in the order that they were first accepted.
fn Entry.runs_before(self, other: Entry) -> Bool {
  @job.deadline < other.job.deadline or (@job.deadline == other.job.deadline and @id < other.id)
}

// Where the job that has this id is.
pub fn turn_of(backlog: [Entry], id: JobId) -> Int {
  proved require has_id(opened(backlog), id)
  claim 0 <= result < backlog.size and backlog[result].id == id

  var turn = 0
  while backlog[turn].id != id { turn += 1 }

  turn
}

pub fn take_entry(edit backlog: List<Entry>, now: ProofOnly<Time>, turn: Int) -> Entry {
  spec was = opened(old backlog)

  proved require 0 <= turn < backlog.size and can_resume(opened(backlog), now)
  claim result.open() == was[turn] and opened(backlog) == was.without(turn)
  claim can_resume(opened(backlog), now)

  proof removing_keeps_time(was, now, turn)
  backlog.remove(turn)
}

// Puts a job in its turn, if all of the mandatory work still fits with it included.
pub fn add_entry(edit backlog: List<Entry>, now: Time, take entry: Entry) -> Int fails Refused {
  spec others = opened(old backlog)
  spec new = (old entry).open()

  proved require can_resume(opened(backlog), now) and are_in_turn(opened(backlog))
  proved require 0 <= entry.spent <= now < entry.job.deadline
    and not has_id(opened(backlog), entry.id)
  claim fails == new.cannot_join(others, now, new.job.deadline)
  claim if fails refusal {
    refusal.needed == new.mandatory_left() and is_room(others, now, new.job.deadline, refusal.room)
  }

  claim if succeeds {
    0 <= result <= others.size
      and opened(backlog) == others[..result] + [new] + others[result..]
      and can_resume(opened(backlog), now)
      and are_in_turn(opened(backlog))
  }

  turn = backlog.find_where(other => entry.runs_before(other)) else backlog.size
  prove every j in 0..others.size {
    if j < turn { others[j].runs_before(new) } else { new.runs_before(others[j]) }
  }

  (needed, room) = (entry.mandatory_left(), room_at(backlog, now, turn, entry.job.deadline))
  proof least_spare_is_room(others, now, turn, entry.job.deadline, room)
  if needed > room { fail Refused { needed, room } }

  proof adding_keeps_time(others, now, turn, new, room)
  backlog.insert(turn, entry)
  turn
}

// The latest time until which all of the jobs could wait, and none be late.
pub fn latest_start(backlog: [Entry], now: Time) -> Time {
  spec jobs = opened(backlog)

  proved require can_resume(jobs, now) and are_in_turn(jobs)
  claim result >= now and is_latest_start(jobs, result) and can_resume(jobs, result)

  spare = room_at(backlog, now, 0, end_of_time)
  proof least_spare_is_longest_wait(jobs, now, spare)
  now + spare
}

// The first job that would be late, if the mandatory work alone ran in order from `start`.
pub fn first_late(backlog: [Entry], now: ProofOnly<Time>, start: Time) -> JobId {
  spec jobs = opened(backlog)

  proved require can_resume(jobs, now) and are_in_turn(jobs) and not can_wait(jobs, start)
  claim is_first_late(jobs, start, result)

  proof some_job_is_late(jobs, start)
  proof owed_step(jobs, 0)
  var turn = 0, end = start + backlog[0].mandatory_left()
  while end <= backlog[turn].job.deadline {
    invariant 0 <= turn < backlog.size and end == start + owed_before(jobs, turn + 1)
    invariant every j in 0..turn { start + owed_before(jobs, j + 1) <= jobs[j].job.deadline }

    turn += 1
    proof owed_step(jobs, turn)
    end += backlog[turn].mandatory_left()
  }

  proof lateness_is_owed(jobs, start)
  backlog[turn].id
}

// The most cycles that could run in this turn and end by the deadline, with no later job made late.
fn room_at(backlog: [Entry], now: Time, turn: Int, deadline: Time) -> Int {
  spec jobs = opened(backlog)

  proved require can_resume(jobs, now) and 0 <= turn <= backlog.size
  claim is_least_spare(jobs, now, turn, jobs.size, deadline, result)

  var end = end_of_first(backlog, now, turn), room = deadline - end
  for at in turn..backlog.size {
    invariant end == now + owed_before(jobs, at)
      and is_least_spare(jobs, now, turn, at, deadline, room)

    proof owed_step(jobs, at)
    end += backlog[at].mandatory_left()
    room = min(room, backlog[at].job.deadline - end)
  }

  room
}

// When the first few jobs' mandatory work would end, if nothing else ran.
fn end_of_first(backlog: [Entry], now: Time, count: Int) -> Int {
  spec jobs = opened(backlog)

  proved require can_resume(jobs, now) and 0 <= count <= backlog.size
  claim result == now + owed_before(jobs, count) and result <= end_of_time

  var end: Int = now
  for at in 0..count { end += backlog[at].mandatory_left() }

  end
}

// Whether this covers a job's mandatory work, and can run in its turn by its deadline.
pub spec fn is_enough(jobs: [OpenJob], now: Int, turn: Int, room: Int) -> Bool {
  0 <= turn < jobs.size
    and jobs[turn].mandatory_left() <= room
    and now + owed_before(jobs, turn) + room <= jobs[turn].job.deadline
}

// For each job, the most cycles that the others' mandatory work leaves it by its deadline.
pub fn rooms(backlog: [Entry], now: Time) -> List<Int> {
  spec jobs = opened(backlog)

  proved require can_resume(jobs, now)
  claim result.size == backlog.size
    and every j in 0..result.size { is_enough(jobs, now, j, result[j]) }

  var start = end_of_first(backlog, now, backlog.size), latest_end: Int = end_of_time
  var found = List.filled(backlog.size, 0)
  for at, entry in reverse backlog {
    invariant start == now + owed_before(jobs, at) and start <= latest_end <= end_of_time

    proof owed_step(jobs, at)
    start -= entry.mandatory_left()
    latest_end = min(latest_end, entry.job.deadline)
    found[at] = latest_end - start
    latest_end -= entry.mandatory_left()
  }

  found
}
