# Notes

## Open questions
- **Does a packing "hold" a task even if it isn't needed?** It's taken to, as in rule 11, whenever it
  would find a core for each task of that kind. So a nearly finished call or urgent task can be shown
  less than its whole share, when every core is full. The packing doesn't hold urgent tasks while a
  foreground task waits, since they aren't placed then.
- **Is rule 13 about each interval?** It's taken to be. A ceiling can still put off an update until
  it turns urgent, and the update may then have to leave room for later air, and be late. Rule 2
  needs that room.

## Rules that must always hold
1. No task runs in an interval that's predicted to cross a temperature limit.
2. A phone that starts cool never gets too hot, even from heat that reaches the case after the work
   has stopped.
3. My call is throttled only after all background work has been paused.
4. Each core's work ticks, forced idle ticks and natural idle ticks sum exactly to the elapsed time.
5. No task loses time to cooling while its core and the allowance have room for it, except for
   background work that's paused by rule 3 or 15, ordinary work that would need the heat that a
   ceiling keeps back, work that leaves room for later air, and time that only a hotter core had to
   spare.
6. Every tick of forced idle is charged to exactly one task. Time that a task misses because an idle
   core is too hot for it is forced idle, and not waiting.
7. Heat comes only from work and from warmer air, and leaves only to the air. Rounding loses none.
8. Every tick that a task is credited with heats its core by that task's whole power.
9. Within a kind of work (foreground, urgent or ordinary) and an interval, no task gets more heat
   than a throttled one that could have used it, apart from rounding to whole ticks.
10. A task that doesn't fit on its core moves to the coolest one that it does fit on, if there is
    one, except in an interval in which its kind is packed to make room, as README.md says.
11. Whenever that packing holds all my foreground tasks, none of them waits for a core, and none
    loses time unless the allowance runs out. Making room never breaks rule 1 or rule 4.
12. Ordinary background work never runs in an interval that ends with the case above the ceiling, or
    with enough heat on its way to take it there.
13. A ceiling never withholds heat from foreground or urgent work.
14. No deadline lets a task cross a temperature limit, or run while my call is throttled.
15. If an urgent task goes short, ordinary work is paused.
16. In every interval, the case trades heat with the air that's then in force, and with no other.
17. Making room for urgent work takes nothing from the foreground in that interval.
18. Counting lost time never changes what runs.
19. My call leaves room for later air only if the phone would overheat with all background work
    leaving it.

## Other rules
- A temperature may reach its limit. Only going above it counts as crossing.
- The model has temperatures only at the ends of intervals, as if idle ticks were spread evenly.
- The simulated phone is the kernel's own model, so a prediction is never wrong.
- A task that's short of core time counts as throttled, so all work of a later kind waits.
- A task's ceiling is in force during its lead even if the run ends before the task starts.
- A ceiling is a temperature like any other, so one below -100 °C is refused.
- A task can turn urgent in an interval in which its load is too small to ask for a tick.
- `due_s` may be after `until_s`, or after the end of the run.
- `lead_s` without `ceiling_c` is refused even if it's 0.
- No task makes up for rounding in a later interval, and short intervals are still accepted.
- Nothing runs in air at or above the case's limit, however cold the case is.
- The allowance doesn't count on cooling that's still to come.
- The report names the work that leaves room for later air even if that work lost nothing by it.
- A ceiling, and rule 12, go by the air that's in force.
- An air change that never comes into force is checked like any other, and still adds the column.
- An idle core draws no power, and moving a task costs nothing. When every core is at its limit, a
  task may move in every interval.
- A phone that starts over a limit is accepted, and nothing runs until it has cooled. A part whose
  peak was over its limit is marked in the report, and the exit code is still 0.
- The case's limit can't be above the chip's.
- `duration_s`, `start_s`, `until_s`, `lead_s`, `due_s` and `at_s` must be whole numbers of intervals.
- An interval is refused if, for any link, conductance × interval is more than half the smaller
  capacity. The message gives the longest interval that the link allows. Near that the model is
  coarse: at the longest that the link to the air allows, the case's rise is shown as half its size.
- Parts that are within a millikelvin or two of each other may exchange no heat.
- A task runs on one core in an interval. It doesn't ask again for time that it lost, but `work_s`
  counts only the time that it ran, so it finishes later.
- The hottest task is the one with the largest power × load, or else the first in the file.
- Unless room is made, a foreground task leaves a hot core for a busier one only if that has more
  ticks to spare than the hot core would give it. A background task goes if an equal share there is
  more. Either then shares that core's time equally with those of its kind, who may lose some.
- A task that's short of time is charged forced idle on the one hot core that would have given it
  most. If that core's time isn't enough for all such tasks, they take turns.
- A nearly finished task's added ticks take the idle time of the core where it was placed, and then
  of the others in the file's order. Earlier kinds go first, and the tasks of a kind take turns.
- Moves for heat can leave tasks spread so that one is short of time. Unless room is made, that's
  reported as waiting, so "lost to cooling" can be less than all that heat has cost.
- Heat is shared in equal joules, in whole ticks, and tasks that have had least take turns at an odd
  tick. The order of turns is scrambled, but the same in every run. If the allowance buys less than
  a tick for each, the cheapest tasks may get it all. Turns go round a kind, not each core.
- A move is counted when a task works on another core than the one where it last worked.
- A task finishes at the end of the interval in which it does the last of its work.
- Names must be printable, and no two cores or two tasks may share one. Unknown fields are refused.
