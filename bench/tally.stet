// What a benchmark's scheduler has answered.
import refine { Answer, Job, Scheduler }

// `digest` changes if any answer does, so that two builds can be compared.
pub data Tally { value: Int = 0, digest: u64 = 0, refused: Int = 0, most_open: Int = 0 }

pub fn Tally.read(edit self, answers: [Answer]) {
  for answer in answers {
    @value += answer.value
    for part in [answer.job, answer.best_stage, answer.returned_at] {
      @digest = @digest *% 1_000_003 +% u64(part)
    }
  }
}

pub fn Tally.submit(edit self, edit scheduler: Scheduler, job: Job) {
  _ = scheduler.submit(job) catch _ { @refused += 1 }
  @most_open = max(@most_open, scheduler.open_jobs())
}

// The time goes to standard error, so that standard output is the same in every run.
pub fn Tally.report(self, name: Str, elapsed: Duration, job_count: Int) {
  Log.line("{name}: {elapsed.micros() * 1000 / job_count} ns a job")
  Console.print(
    "{name}: {@most_open} open, {@refused} refused, value {@value}, digest {@digest.hex(16)}"
  )
}
