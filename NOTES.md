# Notes

## Rules that must always hold
1. Once my job is accepted, it finishes its mandatory stage and answers exactly once, with its best
   completed stage, by its latest accepted deadline. That holds whatever is submitted, stopped or
   moved later, and whatever quiet is asked for. The only exception is a job that I withdraw, by
   stopping it before its mandatory stage is finished, and that job never answers.
2. My job, or its move to a future time, is refused only if the mandatory work couldn't all fit.
   Refinements that have yet to run never stand in its way.
3. A call that fails changes nothing, not even the plan.
4. Every value that I'm told is exactly the sum of the stages that my job finished by its deadline.
   So a refinement that's cut short adds nothing.
5. Spare cycles go to the refinements that offer the most value per cycle, of those that haven't
   lost their place since the last stop, move or quiet spell. My job isn't sent back while its next
   refinement fits in time that nothing else is planned for.
6. The processor does one thing at a time, and runs my job's stages in order.
7. No stop, move or quiet spell loses or repeats a cycle that any job has had. Every job but the one
   that I stop stays open, and every job but the one that I move keeps its deadline. A job keeps its
   id, and no id is used twice.
8. No job gets a cycle during a quiet spell, and the spell never ends early. The number of quiet
   cycles that I'm told is exactly how far the clock moved.
9. A quiet spell that's too long names the first job that would finish or answer after its deadline,
   if the spell lasted as long as I asked, and the open jobs then did only their remaining mandatory
   work, in their usual order. That needn't be the job that sets the latest time.
10. Finishing a job's stages one by one never makes each admission cost time in proportion to that
    job's refinements, whether their value per cycle rises, falls or goes up and down.

## Other rules
- Neither a stage's value nor its value per cycle has to diminish.
- A stage that ends exactly at the deadline is on time. A deadline that's now or past leaves no room.
- A job may start as soon as it's accepted, and needn't wait for its reservation.
- A job answers as soon as it's first in line with nothing more to run, which may be well before its
  deadline. Until `step` has given that answer it's open, and can be looked at, stopped or moved.
- A look counts the mandatory stage among those finished, and a part-done stage's cycles among those
  that the job has had.
- A refinement that's next in its job is rated by the cycles that it still needs, and cycles that are
  already spent never count. Any later one is rated no higher than the unfinished ones before it,
  since it can't run without them. So a rich stage doesn't lift a poor one before it.
- Between refinements of equal value per cycle, the one whose job runs first wins.
- A refinement that's worth nothing runs if nothing else is planned for the time. Like any other, it
  holds up mandatory work.
- A refinement that has lost its place still runs if it fits in unplanned time when its job is first
  in line.
- Even a move to the same deadline, or a quiet spell of one cycle, has every unfinished refinement
  compete again. That includes those that could never have fitted before.
- Stops, moves, quiet spells and new jobs with no `step` between them are weighed together.
- On every load, the usual `submit` has to be quick, and README.md lists the others. Planning doesn't
  have to be.
- A look doesn't visit every open job. A stop, a move or a quiet spell, with the step after it, may
  cost about as much as submitting and planning every open job afresh, and no more.
