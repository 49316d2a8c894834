// Why a backlog's mandatory work still fits once a job is taken out or put in, and why the room
// that it finds for a job or a quiet spell is exact.

part of backlog

pub proof fn owed_step(jobs: [OpenJob], turn: Int) {
  require 0 <= turn < jobs.size
  claim owed_before(jobs, turn + 1) == owed_before(jobs, turn) + jobs[turn].mandatory_left()
  claim owed_before(jobs, 0) == 0
}

// One job more or less changes what's owed after it by its own work, and nothing before it.
proof fn owed_without(jobs: [OpenJob], turn: Int, end: Int) {
  require 0 <= turn < jobs.size, 0 <= end < jobs.size
  decreases end
  claim if end <= turn {
    owed_before(jobs.without(turn), end) == owed_before(jobs, end)
  }

  claim if end >= turn {
    owed_before(jobs.without(turn), end) + jobs[turn].mandatory_left() == owed_before(jobs, end + 1)
  }

  if end > 0 { owed_without(jobs, turn, end - 1) }
}

proof fn removing_keeps_time(jobs: [OpenJob], now: Int, turn: Int) {
  require can_resume(jobs, now), 0 <= turn < jobs.size

  spec others = jobs.without(turn)
  claim can_resume(others, now)

  prove every j in 0..others.size {
    now + owed_before(others, j + 1) <= others[j].job.deadline
  } by {
    owed_without(jobs, turn, j + 1)
  }
}

// Whether `room` is the least that can be spared by a new job in this turn, and by those after it
// up to `end`.
spec fn is_least_spare(
  jobs: [OpenJob],
  now: Int,
  turn: Int,
  end: Int,
  deadline: Int,
  room: Int,
) -> Bool {
  if not (0 <= turn <= end <= jobs.size) { return false }
  own = deadline - now - owed_before(jobs, turn)
  room <= own
    and (every j in turn..end {
      room <= jobs[j].job.deadline - now - owed_before(jobs, j + 1)
    })
    and (room == own or any j in turn..end {
      room == jobs[j].job.deadline - now - owed_before(jobs, j + 1)
    })
}

proof fn adding_keeps_time(others: [OpenJob], now: Int, turn: Int, new: OpenJob, room: Int) {
  require can_resume(others, now), 0 <= turn <= others.size, 0 <= new.spent <= now
  require is_least_spare(others, now, turn, others.size, new.job.deadline, room),
    new.mandatory_left() <= room

  spec jobs = others[..turn] + [new] + others[turn..]
  claim can_resume(jobs, now)
}

// The jobs that are due by a time come first, so what's owed by then is what those first few owe.
proof fn due_come_first(jobs: [OpenJob], time: Int, end: Int) {
  require are_in_turn(jobs), 0 <= end <= jobs.size
  decreases end

  spec count = jobs[..end].count(open => open.job.deadline <= time)
  claim every j in 0..end { (j < count) == (jobs[j].job.deadline <= time) }
  claim owed_by(jobs[..end], time) == owed_before(jobs, count)

  if end > 0 { due_come_first(jobs, time, end - 1) }
}

proof fn least_spare_is_room(jobs: [OpenJob], now: Time, turn: Int, deadline: Time, room: Int) {
  require can_resume(jobs, now), are_in_turn(jobs), now <= deadline
  require is_least_spare(jobs, now, turn, jobs.size, deadline, room)
  require every j in 0..jobs.size {
    if j < turn { jobs[j].job.deadline <= deadline } else { jobs[j].job.deadline >= deadline }
  }

  claim is_room(jobs, now, deadline, room)

  prove every time in deadline..end_of_time + 1 { not is_overloaded_at(jobs, now, room, time) } by {
    due_come_first(jobs, time, jobs.size)
  }

  prove any time in deadline..end_of_time + 1 { is_overloaded_at(jobs, now, room + 1, time) } by {
    if room == deadline - now - owed_before(jobs, turn) {
      owed_covers(jobs, deadline, turn)
    } else {
      prove every j in turn..jobs.size {
        if room == jobs[j].job.deadline - now - owed_before(jobs, j + 1) {
          is_overloaded_at(jobs, now, room + 1, jobs[j].job.deadline)
        }
      } by {
        owed_covers(jobs, jobs[j].job.deadline, j + 1)
      }
    }
  }
}

proof fn least_spare_is_longest_wait(jobs: [OpenJob], now: Time, spare: Int) {
  require can_resume(jobs, now), are_in_turn(jobs)
  require is_least_spare(jobs, now, 0, jobs.size, end_of_time, spare)
  claim 0 <= spare <= end_of_time - now
  claim can_resume(jobs, now + spare) and is_latest_start(jobs, now + spare)

  prove every j in 0..jobs.size {
    now + spare + owed_by(jobs, jobs[j].job.deadline) <= jobs[j].job.deadline
  } by {
    due_come_first(jobs, jobs[j].job.deadline, jobs.size)
  }

  prove every j in 0..jobs.size {
    owed_before(jobs, j + 1) <= owed_by(jobs, jobs[j].job.deadline)
  } by {
    owed_covers(jobs, jobs[j].job.deadline, j + 1)
  }
}

proof fn some_job_is_late(jobs: [OpenJob], start: Int) {
  require are_in_turn(jobs), not can_wait(jobs, start)
  claim any j in 0..jobs.size { start + owed_before(jobs, j + 1) > jobs[j].job.deadline }

  prove every j in 0..jobs.size {
    start + owed_by(jobs, jobs[j].job.deadline) <= jobs[j].job.deadline
      or any k in 0..jobs.size { start + owed_before(jobs, k + 1) > jobs[k].job.deadline }
  } by {
    due_come_first(jobs, jobs[j].job.deadline, jobs.size)
  }
}

proof fn lateness_is_owed(jobs: [OpenJob], start: Int) {
  claim every j in 0..jobs.size {
    is_late_from(jobs, start, j) == (start + owed_before(jobs, j + 1) > jobs[j].job.deadline)
  }
}

proof fn owed_covers(jobs: [OpenJob], time: Int, end: Int) {
  require are_in_turn(jobs), 0 <= end <= jobs.size, end == 0 or jobs[end - 1].job.deadline <= time
  claim owed_before(jobs, end) <= owed_by(jobs, time)

  due_come_first(jobs, time, jobs.size)
}

// A new job has the highest id, so it takes its turn behind all of those that are due no later.
pub proof fn newest_keeps_turns(jobs: [OpenJob], new: OpenJob) {
  require are_in_turn(jobs), every open in jobs { open.id < new.id }

  spec turn = jobs.count(open => open.job.deadline <= new.job.deadline)
  claim are_in_turn(jobs[..turn] + [new] + jobs[turn..])

  due_come_first(jobs, new.job.deadline, jobs.size)
}

pub proof fn next_can_follow(jobs: [OpenJob], now: Int, turn: Int, room: Int) {
  require can_resume(jobs, now),
    are_in_turn(jobs),
    have_own_ids(jobs),
    is_enough(jobs, now, turn, room)
  claim can_follow(jobs[..turn], now, jobs[turn], room)
}

pub proof fn removing_keeps_turns(jobs: [OpenJob], turn: Int) {
  require are_in_turn(jobs), have_own_ids(jobs), 0 <= turn < jobs.size
  claim are_in_turn(jobs.without(turn)) and have_own_ids(jobs.without(turn))
  claim not has_id(jobs.without(turn), jobs[turn].id)
}
