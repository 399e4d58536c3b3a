# Notes
[README.md](README.md) explains the terms.

## Rules that must always hold
1. No task runs in an interval that's predicted to cross a temperature limit, whatever its deadline
   and however the tasks are packed.
2. A phone that starts cool never gets too hot, even from heat that reaches the case after the work
   has stopped.
3. If a task goes short of heat or of core time, every later kind of work is paused in that interval.
   So my call is throttled only after all background work has been paused, whatever its deadlines,
   and an urgent task only after ordinary work has.
4. Each core's work ticks, forced idle ticks and natural idle ticks sum exactly to the elapsed time,
   however the tasks are packed.
5. Every tick of forced idle is charged to exactly one task. Time that a task misses because an idle
   core is too hot for it is forced idle, and not waiting. Counting lost time never changes what runs.
6. No task loses time to cooling while its core's headroom and the allowance would pay for it. The
   exceptions are work that's paused by rule 3, ordinary work that would need the heat that a ceiling
   keeps back, work that leaves room for later air, and time that only a hotter core had left over.
7. Heat comes only from work and from warmer air, and leaves only to the air. Every tick that a task
   is credited with heats its core by that task's whole power. The case trades heat with the air
   that's in force in that interval, and with no other. Rounding loses none.
8. Within a kind of work and an interval, no task gets more heat than a throttled one that could have
   used it, apart from rounding to whole ticks.
9. A task that doesn't fit on its core moves to the coolest one that it does fit on, if there is one,
   except in an interval in which its kind is packed.
10. The packing holds a task whenever it would fit that task's kind, needed or not. Whenever it holds
    my foreground tasks, none of them waits for a core, and none loses time unless the allowance runs
    out. Packing urgent work takes nothing from the foreground in that interval.
11. Ordinary work never runs in an interval that ends with the case above the ceiling, or with enough
    heat on its way to take it there in the air that's then in force.
12. A ceiling withholds no heat from foreground or urgent work within an interval. But an update that
    it has put off may have to leave room for later air, and be late.
13. My call leaves room for later air only if the phone would overheat with all background work
    leaving it.

## Other rules
### The model
- A temperature may reach its limit. Only going above it counts as crossing.
- The model has temperatures only at the ends of intervals, as if idle ticks were spread evenly.
- The simulated phone is the kernel's own model, so a prediction is never wrong.
- Parts that are within a millikelvin or two of each other may exchange no heat.
- An idle core draws no power, and moving a task costs nothing. When every core is at its limit, a
  task may move in every interval.

### Scheduling
- A task runs on one core in an interval. It doesn't ask again for time that it lost, even to
  rounding, but `work_s` counts only the time that it ran, so it finishes later.
- A task's ceiling is in force during its lead even if the run ends before the task starts.
- A task can turn urgent in an interval in which its load is too small to ask for a tick.
- Unless it's packed, a foreground task leaves a hot core for a busier one only if that has more
  ticks left over than the hot core would give it. A background task goes if an equal share there is
  more. Either then shares that core's time equally with those of its kind, who may lose some.
- Heat is shared in equal joules, in whole ticks, and tasks that have had least take turns at an odd
  tick. The order of turns is scrambled, but the same in every run. If the allowance buys less than
  a tick for each, the cheapest tasks may get it all. Turns go round a kind, not each core.

### The report
- A task that's short of time is charged forced idle on the one hot core that would have given it
  most. If that core's time isn't enough for all such tasks, they take turns.
- A nearly finished task's added ticks take the natural idle of the core where it was placed, and
  then of the others in the file's order. Earlier kinds go first, and the tasks of a kind take turns.
- Moves for heat can leave tasks spread so that one is short of time. Unless they're packed, that's
  reported as waiting, so "lost to cooling" can be less than all that heat has cost.
- A move is counted when a task works on another core than the one where it last worked.
- A task finishes at the end of the interval in which it does the last of its work.
- The report names the work that leaves room for later air even if that work lost nothing by it.

### The scenario
- A phone that starts over a limit is accepted, and nothing runs until it has cooled. A part whose
  peak was over its limit is marked in the report, and the exit code is still 0.
- The case's limit can't be above the chip's.
- `duration_s`, `start_s`, `until_s`, `lead_s`, `due_s` and `at_s` must be whole numbers of intervals.
- An interval is refused if, for any link, conductance × interval is more than half the smaller
  capacity. The message gives the longest interval that the link allows. Near that the model is
  coarse: at the longest that the link to the air allows, the case's rise is shown as half its size.
- `due_s` may be after `until_s`, or after the end of the run.
- `lead_s` without `ceiling_c` is refused even if it's 0.
- An air change that never comes into force is checked like any other.
- Names must be printable, and no two cores or two tasks may share one. Unknown fields are refused.
