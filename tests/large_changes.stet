// Checks looks, stops, moves and quiet spells with more jobs open than the plain version can
// follow. No job has begun, so a new scheduler that's given the same jobs sets the answers.
import random
import refine { Answer, Job, Scheduler }
import ../bench/overload { Deadlines, long_after, longest_quiet, plan, submit_all }

const job_count = 100_000

fn fresh_answers(jobs: [Job], now: Int) -> List<Answer> {
  var fresh = Scheduler.new(now)
  submit_all(edit fresh, jobs)
  fresh.run_all()
}

fn check_looks(planned: Scheduler, jobs: [Job]) {
  for id, job in jobs {
    if planned.look(id).deadline != job.deadline { panic("a look finds its own job") }
  }
}

// The others answer just as if one job had come with its new deadline, and another not at all.
fn check_stop_and_move(planned: Scheduler, jobs: [Job]) {
  var changed = copy planned, wanted = copy jobs[..jobs.size - 1]
  _ = changed.stop(jobs.size - 1)
  changed.move(0, long_after(jobs))
  wanted[0].deadline = long_after(jobs)
  if changed.run_all() != fresh_answers(wanted, 0) {
    panic("a changed plan answers as a new one would")
  }
}

// A job's move to a time that's too near is refused, and it can then be moved later and stopped.
fn check_middle_job(planned: Scheduler, jobs: [Job]) {
  var changed = copy planned, is_refused = false
  id = jobs.size / 2
  changed.move(id, 1) catch _ { is_refused = true }
  if not is_refused { panic("no job fits in one cycle") }

  changed.move(id, long_after(jobs))
  _ = changed.step(0)
  if changed.stop(id) != :withdrawn { panic("a job that hasn't begun is withdrawn") }
  _ = changed.step(0)
}

fn check_quiet(planned: Scheduler, jobs: [Job], until: Int) {
  var quieted = copy planned
  _ = quieted.quiet(until)
  if quieted.run_all() != fresh_answers(jobs, until) {
    panic("jobs that waited answer as new ones would")
  }
}

fn main() {
  var rng = random.new(1)
  for deadlines in Deadlines.all {
    jobs = deadlines.jobs(job_count, edit rng)
    planned = plan(jobs)
    check_looks(planned, jobs)
    check_stop_and_move(planned, jobs)
    check_middle_job(planned, jobs)
    check_quiet(planned, jobs, 1)
    check_quiet(planned, jobs, longest_quiet(planned, long_after(jobs)))
  }
}
