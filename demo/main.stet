// A crew listens to a water main at several points, and each recording has to become a position
// before they move on. A stage's value is how many centimeters it takes off the stretch of road
// that they'd have to dig up.
import refine { Answer, Cycles, Job, JobId, Scheduler, Slice, Stage, Time }

const pipe_length_cm = 2000
const shift_end = 70

data Recording { place: Text, arrives: Time, deadline: Time, correlation_cycles: Cycles }

const recordings: List<Recording> = [
  Recording { place: "Mill Lane", arrives: 0, deadline: 34, correlation_cycles: 4 },
  Recording { place: "Church St", arrives: 2, deadline: 16, correlation_cycles: 3 },
  Recording { place: "Canal Rd", arrives: 18, deadline: 27, correlation_cycles: 6 },
  Recording { place: "Depot", arrives: 20, deadline: 28, correlation_cycles: 5 },
  Recording { place: "High St", arrives: 24, deadline: 60, correlation_cycles: 4 },
  Recording { place: "Bridge Rd", arrives: 38, deadline: 54, correlation_cycles: 9 },
]

// What the crew decide once the recordings are in.
type Change = stop | move(Time)
data Decision { at: Time, place: Text, reason: Text, change: Change }

const decisions: List<Decision> = [
  Decision { at: 45, place: "Bridge Rd", reason: "spoiled by a lorry", change: :stop },
  Decision { at: 46, place: "High St", reason: "the crew are held up", change: :move(66) },
]

const stage_names: List<Text> = ["correlated", "filtered", "averaged", "fitted"]

fn job_for(recording: Recording) -> Job {
  Job {
    deadline: recording.deadline,
    mandatory: Stage { cycles: recording.correlation_cycles, value: 1400 },
    refinements: [
      Stage { cycles: 4, value: 400 },
      Stage { cycles: 6, value: 140 },
      Stage { cycles: 8, value: 40 },
    ],
  }
}

// An accepted recording's line of the chart, with a character for each cycle.
type Row { place: Text, cells: List<u8> }

fn Row.new(recording: Recording) -> Row {
  var cells = List.filled(recording.deadline + 1, u8(' '))
  cells[recording.arrives..].fill('.')
  cells[recording.deadline] = '|'
  Row { place: recording.place, cells }
}

fn Row.draw(edit self, slice: Slice) {
  mark: u8 = if slice.stage == 0 { '#' } else { '0' + u8(slice.stage) }
  @cells[slice.start..slice.end].fill(mark)
}

// Cuts the line short or draws it out, so that it ends with this mark.
fn Row.end_at(edit self, time: Time, mark: u8) {
  _ = @cells.pop()
  @cells.truncate(time)
  @cells.grow_to(time, '.')
  @cells.push(mark)
}

fn report(time: Time, place: Str, news: Str) {
  Console.print("{time.zero_pad(2)}  {place.pad_end(10)} {news}")
}

fn describe(answer: Answer) -> Text {
  "{stage_names[answer.best_stage]}: the leak is within {pipe_length_cm - answer.value} cm"
}

fn work_until(edit scheduler: Scheduler, edit rows: Map<JobId, Row>, until: Time) {
  while scheduler.step(until) is some(event) {
    match event {
      :ran(slice) => rows[slice.job].draw(slice)
      :returned(answer) => report(answer.returned_at, rows[answer.job].place, describe(answer))
    }
  }
}

// Carries out a decision, and says what came of it.
fn carry_out(edit scheduler: Scheduler, id: JobId, edit row: Row, change: Change) -> Text {
  match change {
    :stop => {
      stopped = scheduler.stop(id)
      row.end_at(scheduler.now, 'x')
      match stopped {
        :returned(answer) => "stopped, {describe(answer)}"
        :withdrawn => "withdrawn"
      }
    }
    :move(deadline) => {
      was_due = scheduler.look(id).deadline
      scheduler.move(id, deadline)
      row.end_at(deadline, '|')
      "moved from {was_due} to {deadline}"
    }
  }
}

fn main() {
  var scheduler = Scheduler.new(), rows = Map<JobId, Row>(), ids = Map<Text, JobId>()
  for recording in recordings {
    work_until(edit scheduler, edit rows, recording.arrives)
    id = scheduler.submit(job_for(recording)) catch refusal {
      report(scheduler.now, recording.place, "refused: {refusal}")
      continue
    }

    report(scheduler.now, recording.place, "accepted, due at {recording.deadline}")
    rows[id] = Row(recording)
    ids[recording.place] = id
  }

  for decision in decisions {
    work_until(edit scheduler, edit rows, decision.at)
    id = ids[decision.place]
    outcome = carry_out(edit scheduler, id, edit rows[id], decision.change) catch e { "{e}" }
    report(scheduler.now, decision.place, "{decision.reason}: {outcome}")
  }

  work_until(edit scheduler, edit rows, shift_end)

  Console.print("")
  for _, row in rows {
    Console.print("{row.place.pad_end(10)} {row.cells.utf8_lossy()}")
  }

  Console.print("\n# mandatory   1 2 3 refinements   . not running   | deadline   x stopped")
}
