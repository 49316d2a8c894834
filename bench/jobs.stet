// The benchmarks' random jobs. test/digests.txt depends on the order in which numbers are drawn.
import random
import refine { Job, Stage }

// Each stage takes from 5 to `longest` cycles and is worth less than 1,000, all times `scale`.
pub fn any_job(
  deadline: Int,
  refinements: Int,
  edit rng: random.Rng,
  scale: Int = 1,
  longest: Int = 55,
) -> Job {
  stages = List.filled_by(1 + refinements, _ => Stage {
    cycles: rng.between(5 * scale, longest * scale),
    value: rng.below(1000 * scale),
  })

  // allow(slow-guard): jobs are made while the clock is stopped.
  Job { deadline, mandatory: stages[0], refinements: stages[1..] }
}

// A job whose stages are each worth less than the one before, until its refinements' cycles and
// values are multiplied by `scale`. Its deadline and its number of refinements are each given as
// the least and the most that they may be.
pub fn diminishing_job(
  deadlines: (Int, Int),
  counts: (Int, Int),
  edit rng: random.Rng,
  scale: Int = 1,
) -> Job {
  var value = rng.between(100, 1000), refinements = List<Stage>()
  mandatory = Stage { cycles: rng.between(5, 35), value }
  for _ in 0..draw(counts, edit rng) {
    value = value * rng.between(30, 80) / 100
    refinements.push(Stage { cycles: scale * rng.between(5, 60), value: scale * value })
  }

  // allow(slow-guard): jobs are made while the clock is stopped.
  Job { deadline: draw(deadlines, edit rng), mandatory, refinements }
}

// If there's only one choice, no random number is used up.
fn draw(limits: (Int, Int), edit rng: random.Rng) -> Int {
  (least, most) = limits
  if least == most { least } else { rng.between(least, most) }
}
