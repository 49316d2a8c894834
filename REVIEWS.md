# Reviews

## 2027-01-08, at 84b196e, after `quiet` was added
**No bug found.**

### What was tried
- 34 million random calls, of every kind, went to a built caller and to a throwaway model in C++.
  Every result, failure, clock reading and count of open jobs matched, and nothing panicked. The
  loads had up to 157,000 jobs open, shared deadlines, tied and nearly tied rates, rising and zero
  values, exact fits, deadlines around 2^29 to 2^32 ahead, and times up to the last cycle. The model
  follows NOTES.md, and was written after reading tests/plain.tests, so it can't fault those rules.
- By hand: quiet until `latest` and a cycle beyond, quiet until the last cycle, the largest stage,
  value and id, and a negative id. README.md's example, added to another project, and the demo both
  print what README.md shows.
- Timed: stops and long quiet spells with 300,000 jobs of tied, nearly tied, or very long and very
  short refinements, and with jobs of 300,000 rising stages. None took over 2.5 s with its step.

### For the owner to decide
Each of these was seen, and could hurt a user, but none is counted as a bug. NOTES.md already has 1
as a question, and allows 4 to 8. Stages are (cycles, value), with the mandatory one first.

1. **A job that owes no mandatory work can still block a quiet spell.** A is due at 100 with
   (10, 100), (20, 50). Run until 15. Quiet until 101 fails with `TooLong`, latest 100. So it does
   for a job with nothing left to run. With 10 mandatory cycles owed, quiet until 91 fails. The
   ticket names no failure, so a caller may not expect one.
2. **A long quiet spell can cost far more than a stop before it.** Take 300,000 jobs, all due at
   1,800,000 × 2^35, each with five stages of about (2^35, 2^40), where each number is up to 98 more.
   With its step, a stop took 0.18 s, and quiet for two thirds of the time then took 2.4 s. That's
   about 14 times as long, where README.md's worst was six. A stop after it took 2.3 s, and a new
   scheduler at that time 2 s, so the cost is that of the tighter load.
3. **Times that are out of range or past.** `quiet(-1)` and `run_until(Int.max_value())` panic in the
   caller, as do a stage of no cycles and values that add up to more than an Int. And a past time
   can bring a later answer: in the ticket's case 6, `run_until(50)` after the spell gives A's answer
   at 90.
4. **A loser's time can go to something far poorer.** All of these are due at 100. Submit A with
   (1, 0), B with (1, 0), (60, 6000), and C with (1, 0), (90, 18000), and `step(0)`. Submit D with
   (10, 0), and `step(0)`. Submit E with (1, 0), (60, 1). The answers are worth 1 in all, though B's
   6,000 would have fitted in E's place.
5. **Value per cycle can earn far less.** Two jobs are due at 1002, with (1, 0), (1, 2) and with
   (1, 0), (1000, 1999). They earn 2, and the processor is idle from time 3.
6. **A worthless refinement can get a job refused.** Two jobs are due at 100, with (1, 1), (89, 0)
   and with (10, 1). Run until 90. A third, due at 100 with (5, 1000), is refused with no room.
7. **Long refinements that keep losing get slower as more jobs are open.** All of these are due at
   2,000,000, with a mandatory (1, 1). One job has the refinement (800000, 80000000), and 100,000
   have (10, 1). Another 1,000 with (1200000, 1200000), each followed by `step(0)`, took 43 s. That's
   43 ms each, where README.md's slowest example is 0.3 ms.
8. **Stops in a row each rebuild the plan.** With 30,000 jobs open, 500 stops with no step between
   them took 2.6 s. Submitting and planning all 30,000 took 35 ms.

## 2027-01-08, at e6b4c88, where the first review didn't look
**No bug found.**

### What was tried
- 12 million calls, with up to 3,600 jobs open, went through checks that use no model of the plan:
  - Schedules with no idle cycle were cut up into jobs that arrive over time. Every stage finished.
  - Shifting the clock by up to 2^61, or multiplying all cycles or all values, changed no choice.
  - Nor did splitting a run into pieces, adding calls that fail, or going back to an earlier copy
    of the scheduler.
  - Reservations covered just the work owed, as late as possible, and no stage ran past its own.
- Builds without AVX-512, for Wasm and for JavaScript gave the same output as the usual one, on 700
  scripts between them. One for 64-bit ARM builds, but wasn't run. `stet release` passes, both for
  the package and for a program that adds it.
- One scheduler was taken past 2^32 jobs with some always open, and every id and answer was right.
  Runs of up to 40 million mixed jobs lost none, and the longest needed no more memory than one a
  hundredth as long. A small load is still quick after a million jobs have come and gone.
- bench/nights.stet has the same answers as before `quiet`, and the same times within the noise.
- The slow submits that README.md names were timed, as were ids that share their low bits.

### For the owner to decide
These add to the eight above. Each was seen, and none is counted as a bug.

9. **Stepping to the end of time uses the scheduler up.** Submit a job due at 100, and call
   `step(end_of_time)` until it gives none, which is the obvious way to get `run_all` with its
   slices. The job answers on time, but the clock ends at `end_of_time`, so every later job is
   refused. The comment on `step` says that it moves the clock on, but README.md's table doesn't.
10. **Giving a job more time can make its answer worse.** A and B are due at 100, with (10, 100),
    (60, 600). A answers stage 1, worth 700. Move A to 101 first, and it answers stage 0, worth 100,
    since the tie now goes to B. It can cost the total too. In item 5, have the first job due at 1,
    and the two earn 1,999. Move it to 1002, and they earn 2. Both follow from NOTES.md.
11. **A caller isn't told which job blocks a quiet spell.** README.md says to run, move or stop the
    jobs that are in its way, but `TooLong` has no id, and no call lists the open jobs. In item 1,
    `reservations()` is empty when quiet until 101 fails. So a caller has to keep the ids and look at
    each. With a million jobs open, each spell that fails takes 0.1 s.
12. **Rising value per cycle slows admission, even where values diminish as SPEC.md says.** A job is
    due at 10^11, with a mandatory (10, 1), and refinements (200000 - i, 400000 - i) for i from 0 to
    99,999. After each `step`, submit a job due at 2 × 10^11 with (1, 1). That took 30 s in all. A
    like load took 0.08 s where the rates fall. README.md names this gap, for a fifth of the size.
13. **One slow `submit` isn't in README.md, though NOTES.md says that they all are.** Submit jobs due
    at 10^8, with (5, 1) and a refinement that can't fit, (10^9, 1). The 524,289th took 11 ms and
    the 1,048,577th took 20 to 50 ms, where the usual one takes under 1 µs. With a refinement that
    fits, neither was slow. The two that rebuild the tree take 0.2 to 0.4 s at that size.
