# Notes

## Open questions
- **Should a refinement that lost its place compete again?** We say no, though the spec's "most
  value per cycle" can be read as yes. If what beat it is dropped later, a far poorer one can take
  the time. Say that all of these are due at 100. A 60-cycle refinement worth 6,000 loses to a
  90-cycle one. Then 20 cycles of mandatory work push that one out, and a new 60-cycle refinement
  worth 1 gets the time. Competing again earned up to 1% more on loads like bench/nights.stet's,
  but means searching the losers whenever time is freed.
- **Does value per cycle decide, even when another choice earns far more?** We say yes, a stage at
  a time. With 1,000 cycles to spare, a 1-cycle refinement worth 2 shuts out a 1,000-cycle one worth
  1,999. And a rich stage doesn't lift a poor one before it, so 100 cycles worth 100 and then 1
  worth 99 lose to 101 cycles worth 102. Rating such stages together would mend the second. The
  best total is a knapsack problem.
- **Must planning be quick on every load, or only admission?** We say only admission. Long
  refinements that keep losing make each job's cost grow with the number that are open, as
  README.md shows. Avoiding that needs a second index, by rate, or a plan that's only approximate.
- **Must every `submit` be quick, or just the usual one?** We say the usual one. README.md lists
  those that visit every open job, or a long run of one job's refinements. Storing Ints from the
  start would avoid the first kind, for about twice the memory.
- **Should a refinement that's worth nothing run?** We say yes, if nothing else is planned for the
  time. Like any other it holds up mandatory work, which can get a later job refused.
- **Is a refusal judged by the work that's left?** We say yes. A job is refused if it and the
  mandatory cycles still owed can't all meet their deadlines. Cycles that already went on
  refinements can't be taken back, so a scheduler that ran every mandatory stage first would
  sometimes accept more. The spec asks for mandatory work to be reserved as late as possible, which
  rules that out.
- **May a mandatory stage run before its reservation?** We say yes. The reservation is the latest
  that it may run. A job's refinements come after its mandatory stage, so if that always waited
  for its reservation, most jobs could never be refined.
- **What diminishes, a stage's value or its value per cycle?** Neither is demanded, since only a
  lack of time may refuse a job.

## Rules that must always hold
1. Once my job is accepted, its mandatory stage finishes by its deadline, whatever comes later.
2. My job is refused only if the mandatory work couldn't all fit with it included. Refinements
   that have yet to run never stand in its way, and a refusal changes nothing.
3. The value that I'm told is exactly the sum of the stages that my job finished by its deadline.
4. Every accepted job answers once, by its deadline, with its best completed stage.
5. Spare cycles go to the refinements that offer the most value per cycle, of those that haven't
   lost their place. My job isn't sent back while its next refinement fits in time that nothing
   else is planned for.
6. The processor does one thing at a time, and runs my job's stages in order.

## Other rules
- A job may start as soon as it's accepted, and can't be withdrawn.
- A stage that ends exactly at the deadline is on time. A deadline that's now or past leaves no room.
- Jobs that are due together run in the order they came.
- Between refinements of equal value per cycle, the one whose job runs first wins.
- Jobs that are submitted with no `step` between them are weighed together.
- A refinement that's next in its job is rated by the cycles that it still needs. Any later one is
  rated no higher than the unfinished ones before it, since it can't run without them. Cycles that
  are already spent never count.
- A refinement that loses its place doesn't compete again. It still runs if it fits in unplanned
  time when its job is first in line.
- A refinement that's cut short adds no value.
- A job answers as soon as it's first in line with nothing more to run, which may be well before its
  deadline.
- Asking to run until a time that has passed leaves the clock where it is.
