# Notes
[README.md](README.md) explains the terms.

## Rules that must always hold
1. No task runs in an interval that's predicted to cross a temperature limit, whatever its deadline
   and however the tasks are packed.
2. A phone that starts cool never gets too hot, even from heat that reaches the case after the work
   has stopped.
3. If a task goes short of heat or of core time, every later kind of work is paused in that interval.
   So my call is throttled only after all background work has been paused, whatever its deadlines,
   and an urgent task only after ordinary work has.
4. Each core's work ticks, forced idle ticks and natural idle ticks sum exactly to the elapsed time,
   however the tasks are packed.
5. Every tick of forced idle is charged to exactly one task. Time that a task misses because an idle
   core is too hot for it is forced idle, and not waiting. Counting lost time never changes what runs.
6. No task loses time to cooling while its core's headroom and the allowance would pay for it. The
   exceptions are work that's paused by rule 3, ordinary work that would need the heat that a ceiling
   keeps back, work that leaves room for later air, and time that only a hotter core had left over.
7. Heat comes only from work and from warmer air, and leaves only to the air. Every tick that a task
   is credited with heats its core by that task's whole power. The case trades heat with the air
   that's in force in that interval, and with no other. Rounding loses none.
8. Within a kind of work and an interval, no task gets more heat than a throttled one that could have
   used it, apart from rounding to whole ticks.
9. A task that doesn't fit on its core moves to the coolest one that it does fit on, if there is one,
   except in an interval in which its kind is packed.
10. The packing holds a task whenever it would fit that task's kind, needed or not. Whenever it holds
    my foreground tasks, none of them waits for a core, and none loses time unless the allowance runs
    out. Packing urgent work takes nothing from the foreground in that interval.
11. Ordinary work never runs in an interval that ends with the case above the ceiling, or with enough
    heat on its way to take it there in the air that's then in force.
12. A ceiling withholds no heat from foreground or urgent work within an interval. But an update that
    it has put off may have to leave room for later air, and be late.
13. My call leaves room for later air only if the phone would overheat with all background work
    leaving it.

## Other rules
### The model
- A temperature may reach its limit. Only going above it counts as crossing.
- The model has temperatures only at the ends of intervals, as if idle ticks were spread evenly.
- The simulated phone is the kernel's own model, so a prediction is never wrong.
- Parts that are within a millikelvin or two of each other may exchange no heat.
- An idle core draws no power, and moving a task costs nothing. When every core is at its limit, a
  task may move in every interval.

### Placing and sharing
- A task runs on one core in an interval, and asks for no more than the work that it has left. It
  doesn't ask again for time that it lost, even to rounding, but `work_s` counts only the time that
  it ran, so it finishes later.
- The hottest task is the one with the largest power × load, or else the first in the file.
- Unless it's packed, a foreground task leaves a hot core for a busier one only if that has more
  ticks left over than the hot core would give it. A background task goes if an equal share there is
  more. Either then shares that core's time equally with those of its kind, who may lose some.
- The packing starts from empty cores, and goes by the ticks that tasks ask for in this interval.
  Ties go to the hottest. It tries the cores in the file's order, for both time and headroom, and the
  allowance plays no part. It may move a task that fitted, or pass over a cooler core. If any task
  finds no core, the first placement stands whole.
- Urgent tasks are packed in the time and the headroom that the foreground has left, and that never
  moves a foreground task. The packing doesn't hold them while a foreground task waits.
- Heat is shared in equal joules, in whole ticks, and tasks that have had least take turns at an odd
  tick. The order of turns is scrambled, but the same in every run. If the allowance buys less than
  a tick for each, the cheapest tasks may get it all. Turns go round a kind, not each core.

### Ceilings, deadlines and air
- A ceiling keeps back the case's capacity × (limit − ceiling), and the time that ordinary work loses
  by it is cooling. It stops that work altogether while the air in force is at or above it.
- A task's ceiling is in force during its lead even if the run ends before the task starts.
- A task turns urgent at the start of the first interval in which it has started, hasn't stopped or
  finished, and (`due_s` − the interval's end) × `load_percent` ≤ 200 × its remaining work in
  seconds, even if it asks for no tick there. It carries on past its deadline if it's unfinished.
- Urgent tasks share alike, whatever their deadlines.
- An air change is in force from the interval that begins at its `at_s` until the next change. One at
  or after the end of the run never comes into force. If no work leaves room, a change does nothing
  until it comes.
- One choice of who leaves room holds for the whole run. A rehearsal overheats if the phone goes over
  a limit after a cool start, or after any work.
- A kind that leaves room gets only what earlier kinds leave of the smaller allowance, which is never
  more than the whole one. The room counts toward the heat that a ceiling keeps back.

### Lost time
- A task that's short of time loses to cooling the extra ticks that it would have had on an idle core
  that's too hot for it. They're charged on the one such core that would have given it most. If that
  core's time isn't enough for all such tasks, they take turns.
- A paused task's time is waiting if a task ahead waits, and is otherwise counted as if no heat were
  left.
- A nearly finished task has its load's whole share counted in an interval in which it doesn't
  finish. If it lost time to cooling there, the added ticks take the natural idle of the core where
  it was placed, and then of the others in the file's order. Earlier kinds go first, and the tasks of
  a kind take turns. The rest are waiting, or aren't counted if the packing holds the task.
- Moves for heat can leave tasks spread so that one is short of time. Unless they're packed, that's
  reported as waiting, so "lost to cooling" can be less than all that heat has cost.

### The report
- The history's `air`, `allowance` and `ceiling` are those of a row's last interval, and `air` is
  `air_c` at time 0. Any ceiling in the scenario adds its column, and so does any air change.
- `allowance` is the whole allowance, whatever the ceiling, unless all work leaves room. `background`
  includes urgent work.
- A move is counted when a task works on another core than the one where it last worked.
- A task finishes at the end of the interval in which it does the last of its work.
- The last line names `ordinary work`, `background work` or `all work` as leaving room, even if that
  work lost nothing by it.

### The scenario
- A phone that starts over a limit is accepted, and nothing runs until it has cooled. A part whose
  peak was over its limit is marked in the report, and the exit code is still 0.
- The case's limit can't be above the chip's.
- `duration_s`, `start_s`, `until_s`, `lead_s`, `due_s` and `at_s` must be whole numbers of intervals.
- An interval is refused if, for any link, conductance × interval is more than half the smaller
  capacity. The message gives the longest interval that the link allows. Near that the model is
  coarse: at the longest that the link to the air allows, the case's rise is shown as half its size.
- `due_s` may be after `until_s`, or after the end of the run.
- `lead_s` without `ceiling_c` is refused even if it's 0.
- An air change that never comes into force is checked like any other.
- Names must be printable, and no two cores or two tasks may share one. Unknown fields are refused.
