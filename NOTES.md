# Notes

## Open questions
Figures are for the example's phone, unless they say otherwise.
- **Should background work leave some heat unspent for the call?** SPEC.md only ranks the two kinds
  of work within an interval, so it doesn't, and a call can lose time to heat that a backup made
  earlier. Without its update and backup, the example's call would lose nothing, and not 23.1 s. A
  3 W call loses nothing in 200 s alone, and 6.7 s beside three backups that keep every core hot.
  A reserve would protect calls, and slow the backups.
- **Is a foreground task that's short of core time "throttled"?** To be safe, it is: moving tasks for
  heat can be what left it short. So while foreground tasks overfill any core, all background work
  waits, even on a cool phone with spare time on another core.
- **Should a task make up for rounding in later intervals?** It doesn't, which matters when intervals
  are short. The alternative is to carry each task's shortfall forward, or to refuse such intervals.
  - At the case's limit, the update gets two thirds of the backup's heat with 10 ms intervals (within
    3% at 100 ms). With 1 ms, a 4 W call beside three of 1 W runs for 2 s in 600, and not 103 s.
  - Loads of 55% and 45% on one core collide with 10 ms intervals, and the first loses a tenth of its
    time. With 1 ms, two of 50% each lose half.
  - With 1 ms, backups take the heat whenever a call asks for nothing, and the example's audio loses a
    third of its time at the case's limit.
  - Turns go round a whole class, and not each core. With 1 ms, two of five equal tasks share a core
    one to four.
- **Should a call run while the case is cold, if the air is at or above its limit?** Nothing does,
  since the case will then pass its limit anyway, and any work brings that on sooner. A phone that's
  taken from 22 °C into air at 43 °C does no work, though its case is only 33 °C after five minutes.
- **Should the allowance count on cooling that's still to come?** It doesn't, which is what makes it
  provably safe. The case levels off 0.2 °C under its limit. But with cores of 2 J/K and a case of
  20 J/K it's 4.7 °C under, and a 2.2 W call that the phone could keep up gets 1.9 W.

## Rules that must always hold
1. No task runs in an interval that's predicted to cross a temperature limit.
2. A phone that starts cool never gets too hot, even from heat that reaches the case after the work
   has stopped.
3. My call is throttled only after all background work has been paused.
4. Each core's work ticks, forced idle ticks and natural idle ticks sum exactly to the elapsed time.
5. No task loses time to cooling while its core and the allowance have room for it, except for
   background work that's paused by rule 3, and time that only a hotter core had to spare.
6. Every tick of forced idle is charged to exactly one task. Time that a task misses because an idle
   core is too hot for it is forced idle, and not waiting.
7. Heat comes only from work and from warmer air, and leaves only to the air. Rounding loses none.
8. Every tick that a task is credited with heats its core by that task's whole power.
9. Within a class and an interval, no task gets more heat than a throttled one that could have used
   it, apart from rounding to whole ticks.
10. A task that doesn't fit on its core moves to the coolest one that it does fit on, if there is one,
    except in an interval in which the foreground is packed to make room (README.md has the rule).
11. Whenever that packing holds all my foreground tasks, none of them waits for a core, and none
    loses time unless the allowance runs out. Making room never breaks rule 1 or rule 4.

## Other rules
- A temperature may reach its limit. Only going above it counts as crossing.
- The model has temperatures only at the ends of intervals, as if idle ticks were spread evenly.
- The simulated phone is the kernel's own model, so a prediction is never wrong.
- An idle core draws no power, and moving a task costs nothing. When every core is at its limit, a
  task may move in every interval.
- A phone that starts over a limit is accepted, and nothing runs until it has cooled. A part whose
  peak was over its limit is marked in the report, and the exit code is still 0.
- The case's limit can't be above the chip's.
- `duration_s`, `start_s` and `until_s` must be whole numbers of intervals.
- An interval is refused if, for any link, conductance × interval is more than half the smaller
  capacity. The message gives the longest interval that the link allows. Near that the model is
  coarse: at the longest that the link to the air allows, the case's rise is shown as half its size.
- Parts that are within a millikelvin or two of each other may exchange no heat.
- A task runs on one core in an interval. It doesn't ask again for time that it lost, but `work_s`
  counts only the time that it ran, so it finishes later.
- The hottest task is the one with the largest power × load, or else the first in the file.
- Unless room is made, a foreground task leaves a hot core for a busier one only if that has more
  ticks to spare than the hot core would give it. A background task goes if an equal share there is
  more. Either then shares that core's time equally with those of its class, who may lose some.
- A task that's short of time is charged forced idle on the one hot core that would have given it
  most. If that core's time isn't enough for all such tasks, they take turns.
- Heat is shared in equal joules, in whole ticks, and tasks that have had least take turns at an odd
  tick. The order of turns is scrambled, but the same in every run. If the allowance buys less than
  a tick for each, the cheapest tasks may get it all.
- A move is counted when a task works on another core than the one where it last worked.
- A task finishes at the end of the interval in which it does the last of its work.
- Names must be printable, and no two cores or two tasks may share one. Unknown fields are refused.
