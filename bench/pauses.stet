// Lists the slowest submits as the open jobs grow to more than a million.
import refine { Job, Scheduler, Stage }

const job_count = 1_200_000
const listed = 5

fn time(name: Str, refinement_cycles: Int) {
  job = Job {
    deadline: 100_000_000,
    mandatory: Stage { cycles: 5, value: 1 },
    refinements: [Stage { cycles: refinement_cycles, value: 1 }],
  }

  var scheduler = Scheduler.new(), pauses = List<(Int, Int)>()
  for number in 1..=job_count {
    start = Clock.monotonic()
    _ = scheduler.submit(job)
    pauses.push(((Clock.monotonic() - start).micros(), number))
  }

  pauses.sort()
  Console.print(name)
  for (micros, number) in reverse pauses.last_items(listed) {
    Console.print("  submit {number.with_commas()} took {micros} us")
  }
}

fn main() {
  time("refinements that can't fit", 1_000_000_000)
  time("refinements that wait to be weighed", 10_000_000)
  time("refinements that all fit", 5)
}
