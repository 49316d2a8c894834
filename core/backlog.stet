// The open jobs as a plain list, in the order that they'll run. A stop or a move takes them out of
// the plan, changes the list, and plans it afresh.
import ./job { Job, JobId, Refused, Time, end_of_time }

// An open job with all of its stages, and the cycles that it has had.
pub data Entry { id: JobId, job: Job, spent: Int }

fn Entry.mandatory_left(self) -> Int { max(@job.mandatory.cycles - @spent, 0) }

// Jobs that are due together run in the order that they were first accepted.
fn Entry.runs_before(self, other: Entry) -> Bool {
  @job.deadline < other.job.deadline or (@job.deadline == other.job.deadline and @id < other.id)
}

// Takes out the job that has this id.
pub fn take_entry(edit backlog: List<Entry>, id: JobId) -> Entry? {
  backlog.remove(try backlog.find_where(entry => entry.id == id))
}

// Puts a job in its turn, if all of the mandatory work still fits with it included.
pub fn add_entry(edit backlog: List<Entry>, now: Time, take entry: Entry) fails Refused {
  turn = backlog.count(other => other.runs_before(entry))
  (needed, room) = (entry.mandatory_left(), room_at(backlog, now, turn, entry.job.deadline))
  if needed > room { fail Refused { needed, room } }
  backlog.insert(turn, entry)
}

// The most cycles that could run in this turn and end by the deadline, with no later job made late.
fn room_at(backlog: [Entry], now: Time, turn: Int, deadline: Time) -> Int {
  var end: Int = now
  for entry in backlog[..turn] { end += entry.mandatory_left() }

  var room = deadline - end
  for entry in backlog[turn..] {
    end += entry.mandatory_left()
    room = min(room, entry.job.deadline - end)
  }

  room
}

// For each job, the most cycles that the others' mandatory work leaves it by its deadline.
pub fn rooms(backlog: [Entry], now: Time) -> List<Int> {
  var start = now + backlog.sum(entry => entry.mandatory_left()), latest_end: Int = end_of_time
  var found = List.filled(backlog.size, 0)
  for at, entry in reverse backlog {
    start -= entry.mandatory_left()
    latest_end = min(latest_end, entry.job.deadline)
    found[at] = latest_end - start
    latest_end -= entry.mandatory_left()
  }

  found
}
