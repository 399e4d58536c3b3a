# Notes

## Open questions
- **Should background work leave some heat unspent for a call that may come later?** SPEC.md only
  ranks the two kinds of work within an interval, so it doesn't. A backup may warm the case to its
  limit, and a call that draws more than the case can shed is then throttled from its first second.
  In the same way, a backup may have warmed the core that a call wants to move to.
- **Is a foreground task that's short of core time "throttled"?** To be safe, it is: moving tasks for
  heat can be what left it short. So while foreground tasks overfill any core, all background work
  waits, even on a cool phone with spare time on another core.
- **Should shares be equal over a whole run, and not just within each interval?** They aren't: what a
  task loses to rounding isn't made up later. That matters when a share buys only a tick or two. With
  the example's phone at its limit and 10 ms intervals, the update gets about two thirds of the
  backup's heat. At 100 ms they're within 3%.

## Rules that must always hold
1. No task runs in an interval that's predicted to cross a temperature limit.
2. A phone that starts cool never gets too hot, even from heat that reaches the case after the work
   has stopped.
3. My call is throttled only after all background work has been paused.
4. Each core's work ticks, forced idle ticks and natural idle ticks sum exactly to the elapsed time.
5. No task loses time to cooling while its core and the allowance have room for it, except for
   background work that's paused by rule 3, and time that only a hotter core had to spare.
6. Every tick of forced idle is charged to exactly one task. Time that a task misses because an idle
   core is too hot for it is forced idle, and not waiting.
7. Heat comes only from work and from warmer air, and leaves only to the air. Rounding loses none.
8. Every tick that a task is credited with heats its core by that task's whole power.
9. Within a class and an interval, no task gets more heat than a throttled one that could have used
   it, apart from rounding to whole ticks.
10. A task that doesn't fit on its core moves to the coolest one that it does fit on, if there is one.

## Other rules
- A temperature may reach its limit. Only going above it counts as crossing.
- The model has temperatures only at the ends of intervals, as if idle ticks were spread evenly.
- The simulated phone is the kernel's own model, so a prediction is never wrong.
- An idle core draws no power, and moving a task costs nothing. When every core is at its limit, a
  task may move in every interval.
- A phone that starts over a limit is accepted, and nothing runs until it has cooled. A part whose
  peak was over its limit is marked in the report, and the exit code is still 0.
- If the air is at or above the case's limit, nothing ever runs, even while the case is still cold.
- The allowance ignores the cooling that's still to come, so the case levels off a little under its
  limit. The gap is wider if the cores hold much heat compared with the case.
- The case's limit can't be above the chip's.
- `duration_s`, `start_s` and `until_s` must be whole numbers of intervals.
- An interval is refused if, for any link, conductance × interval is more than half the smaller
  capacity. The message gives the longest interval that the link allows.
- Parts that are within a millikelvin or two of each other may exchange no heat.
- A task runs on one core in an interval. It doesn't ask again for time that it lost, but `work_s`
  counts only the time that it ran, so it finishes later.
- The hottest task is the one with the largest power × load, or else the first in the file.
- A foreground task leaves a hot core for a busier one only if that has more ticks to spare than the
  hot core would give it. A background task goes if an equal share there is more. Either then shares
  that core's time equally with those of its class, who may lose some.
- A task that's short of time is charged forced idle on the one hot core that would have given it
  most. If that core's time isn't enough for all such tasks, they take turns.
- Heat is shared in equal joules, in whole ticks, and tasks that have had least take turns at an odd
  tick. The order of turns is scrambled, but the same in every run. If the allowance buys less than a tick for each, the cheapest tasks may get it all.
- A move is counted when a task works on another core than the one where it last worked.
- A task finishes at the end of the interval in which it does the last of its work.
- Names must be printable, and no two cores or two tasks may share one. Unknown fields are refused.
