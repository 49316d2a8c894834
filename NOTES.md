# Notes

## Open questions
None.

## Rules that must always hold
1. Once my job is accepted, its mandatory stage finishes by its latest accepted deadline, whatever
   is submitted, stopped or moved later, and whatever quiet is asked for. The only exception is a job
   that I withdraw, by stopping it before that stage is finished.
2. My job, or its move to a future time, is refused only if the mandatory work couldn't all fit.
   Refinements that have yet to run never stand in its way. A refusal, or any other call that fails,
   changes nothing, not even the plan.
3. Every value that I'm told is exactly the sum of the stages that my job finished by its deadline.
4. Every accepted job that isn't withdrawn answers exactly once, by its latest accepted deadline,
   with its best completed stage. A withdrawn job never answers, and no id is used twice.
5. Spare cycles go to the refinements that offer the most value per cycle, of those that haven't
   lost their place since the last stop, move or quiet spell. My job isn't sent back while its next
   refinement fits in time that nothing else is planned for.
6. The processor does one thing at a time, and runs my job's stages in order.
7. Stopping or moving a job never changes another's deadline, and never loses or repeats a cycle
   that any job has had.
8. No job gets a cycle during a quiet spell, and none loses a cycle that it has had. Every open job
   stays open, with its id and its deadline.
9. The number of quiet cycles that I'm told is exactly how far the clock moved.
10. A quiet spell that's too long names the first open job that it would make late, and changes
    nothing. It never ends early.
11. Finishing a job's stages one by one never makes each admission cost time in proportion to that
    job's refinements, whether their value per cycle rises, falls or goes up and down.

## Other rules
- A job may start as soon as it's accepted. A reservation is the latest that its mandatory stage may
  run, and not the earliest.
- A refusal is judged by the mandatory cycles that are still owed. Cycles that already went on
  refinements, or passed quietly, can't be taken back.
- Neither a stage's value nor its value per cycle has to diminish.
- A stage that ends exactly at the deadline is on time. A deadline that's now or past leaves no room.
- Jobs that are due together run in the order that they were first accepted, even after a move.
- Value per cycle decides, a stage at a time, even when another choice would earn far more. A rich
  stage doesn't lift a poor one before it.
- Between refinements of equal value per cycle, the one whose job runs first wins.
- A refinement that's worth nothing runs if nothing else is planned for the time. Like any other it
  holds up mandatory work, which can get a later job refused.
- Stops, moves, quiet spells and new jobs with no `step` between them are weighed together.
- A refinement that's next in its job is rated by the cycles that it still needs. Any later one is
  rated no higher than the unfinished ones before it, since it can't run without them. Cycles that
  are already spent never count.
- A refinement that loses its place doesn't compete again until a stop, a move or a quiet spell
  succeeds. It still runs if it fits in unplanned time when its job is first in line.
- After a stop or a move that succeeds, even to the same deadline, or a quiet spell of a cycle or
  more, every unfinished refinement of every open job competes again. That includes those that could
  never have fitted before.
- A refinement that's cut short adds no value.
- A job answers as soon as it's first in line with nothing more to run, which may be well before its
  deadline. Until `step` has given that answer it's open, and can be looked at, stopped or moved.
- Looking, stopping and moving leave the clock alone. An id that isn't open is reported as that,
  even if the deadline that comes with it is too soon as well.
- A look counts the mandatory stage among those finished, and a part-done stage's cycles among those
  that the job has had.
- A stopped job's answer comes from `stop` alone, and never from `step`. Its time is free at once.
- A move to now or the past is too soon, even if the job has finished its mandatory stage. Such a
  job's move to any later time succeeds.
- A refused move gives the mandatory cycles that the job still needs, and the room that the other
  jobs leave by that deadline.
- For stepping and running, a past time counts as now. The clock stays where it is, and a job that's
  ready answers now, which is later than the time that was given.
- Quiet until now or a past time gives 0, and changes nothing, not even the plan.
- A quiet spell is too long only if it would make a mandatory stage or an answer late. Refinements
  never stand in its way, even part-done ones. A job with nothing more to run does, until it answers.
- The job that such a spell names is the first that would finish or answer after its deadline, if the
  spell lasted as long as was asked, and the open jobs then did only their remaining mandatory work,
  in their usual order. It needn't be the one that sets the latest time.
- Admission has to be quick on every load, but planning doesn't. Only the usual `submit` has to be
  quick, and README.md lists the others.
- A look doesn't visit every open job. A stop, a move or a quiet spell, with the step after it, may
  cost about as much as submitting and planning every open job afresh, and no more.
