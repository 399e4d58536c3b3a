# heatbudget
A long video call heats a phone, and so do the updates and backups that run beside it. This command
simulates a scheduler that keeps such a phone within its temperature limits. It moves hot tasks to
cooler cores, and it pauses background work before it slows the call.

You describe a phone and its tasks in a JSON file, which is called a scenario. The command prints how
the temperatures changed, and how much time each task lost to cooling.

## A first run
This whole scenario is in [examples/first-call.json](examples/first-call.json). A phone with two
cores carries a ten-minute call in the foreground, and a backup that needs 400 seconds of a core in
the background. Heat flows from the cores to the case, which may reach 43 °C, and then to the air.

```json
{
  "duration_s": 600,
  "air_c": 28,
  "case": {"limit_c": 43, "capacity_j_per_k": 30, "to_air_w_per_k": 0.15},
  "chip": {
    "limit_c": 75,
    "cores": [
      {"name": "cpu0", "capacity_j_per_k": 0.2, "to_case_w_per_k": 0.06},
      {"name": "cpu1", "capacity_j_per_k": 0.2, "to_case_w_per_k": 0.06}
    ]
  },
  "tasks": [
    {"name": "call", "class": "foreground", "power_w": 1.5},
    {"name": "backup", "class": "background", "power_w": 1.5, "work_s": 400}
  ]
}
```

Build the command, and run it with a row of history for every two minutes:

    stet build -o heatbudget
    ./heatbudget examples/first-call.json --every 2m

```text
History (s, °C, W)
   time     cpu0     cpu1     case  foreground  background  allowance
  0.000    28.00    28.00    28.00
120.000    61.56    61.57    36.75        1.50        1.50      ample
240.000    66.67    66.68    41.77        1.50        1.50      ample
360.000    67.75    54.66    42.75        1.50        0.92       2.22
480.000    67.75    54.66    42.75        1.50        0.71       2.22
600.000    66.68    41.68    41.62        1.50        0.37      ample

Tasks (s)
task    class           ran  lost to cooling  waited for a core  moves  finished
call    foreground  600.000            0.000              0.000      0         -
backup  background  400.000          141.411              0.000      0   541.500

Cores (ticks of 1 ms)
core    work  forced idle  natural idle  elapsed
cpu0  600000            0             0   600000
cpu1  400000       141411         58589   600000

Peaks (°C)
part   peak  limit
cpu0  67.75  75.00
cpu1  67.58  75.00
case  42.75  43.00
```

Both tasks run in full until the case nears its limit. The backup is then slowed, and loses 141 s to
cooling, while the call loses nothing.

- The history has the temperatures, and the mean power of each class of task since the row before.
- The **allowance** is the power that all the tasks together may draw just then, without the case
  ever passing its limit. It's shown as `ample` if it's more than all the tasks could draw.
- A task's time is **lost to cooling** when a core had time for it, but was kept idle because of
  heat. The task **waited for a core** when other tasks kept it off one.
- A **tick** is a millisecond. A core's tick is **forced idle** if a task lost it to cooling, and
  **natural idle** if no task was given it.
- The peaks are the highest temperatures of the whole run, and not just of the rows.

With no file, the command reads standard input. Without `--every`, there's a row for each 20th of the
run. It exits with 1 for a mistake in the scenario, 2 for a wrong option or an unreadable file, and 3
if output was lost. The [video call example](examples/video-call.json) is a larger one.
[Its report](examples/video-call.txt) was made with `--every 3m`, and those below with `--every 150s`.

## How it schedules
The scheduler, or **kernel**, decides once in each **interval**, which is 100 ms by default. It serves
three **kinds** of work in order: foreground tasks, then **urgent** background tasks whose deadlines
are near, and then **ordinary** background tasks. Before each interval, it does the following.

1. It predicts every temperature, as if the cores stayed idle. Work adds only its own heat to that.
2. It sets the allowance from the heat that would bring the case to its limit, less what's still on
   its way there from the cores. Each core also has its **headroom**, which is the heat that it can
   take before it reaches the chip's limit.
3. It places the foreground tasks on cores, hottest first. A task stays on its core while that has
   the time and the headroom for it. Otherwise it moves to where it would get the most ticks, or to
   the coolest such core.
4. If the tasks then ask too much of some core, it tries one other arrangement, the **packing**. That
   takes the tasks that ask for most time first, and puts each on the first core where it fits. The
   packing **holds** the tasks if they would all find a core, and only then is it used. So on two
   cool cores, calls of 40%, 40% and 100% all run in full.
5. It shares each core's time, and the heat, equally among the tasks. What a modest task leaves goes
   to the others.
6. It serves urgent tasks in the same way with what's left, and then ordinary tasks, which are never
   packed. If a task gets less than it asked for, every later kind is paused for that interval.

## Keeping heat back for a call
Backups can leave the case so warm that a later call is slowed. A **ceiling** is a lower temperature
for the case, which only ordinary work has to respect. The heat that would warm the case from the
ceiling to its limit is **kept back** for foreground and urgent work.

The call in [this example](examples/planned-call.json) would lose 83 s after two backups, but it has
a ceiling from ten minutes before it starts:

    {"name": "call", "class": "foreground", "power_w": 3.5, "load_percent": 90,
     "start_s": 900, "until_s": 1500, "ceiling_c": 33, "lead_s": 600}

The backups let the case cool to 33 °C and hold it there, and the call
[loses nothing](examples/planned-call.txt). A task's ceiling is in force from `lead_s` before its
start until it stops or finishes, and `case.ceiling_c` is in force for the whole run. The lowest one
counts, and the history gains a column for it.

## Deadlines
A background task with a `due_s` turns urgent once it has at most twice the time that it needs, and
then stays so. Urgent work may use the heat that's kept back, so it can cost a later call time. It
still gives way to the foreground and to the limits, so it can be late. The report gains a table:

    Deadlines (s)
    task        due  urgent from  result
    update   40.000       19.900     met
    maps    200.000            -    open

The result is `met` if the task finished at or before `due_s`. Otherwise it's `open` if the run ended
before then, and `missed` if it didn't. The exit code is 0 for all three.

## Changing the air
In [this example](examples/yard-call.json), a call starts in a 22 °C office, and is carried out into
a 35 °C yard for a quarter of an hour:

    "air_c": 22,
    "air_changes": [{"at_s": 600, "air_c": 35}, {"at_s": 1500, "air_c": 22}],

The history gains a column for the air. The phone follows the air only as heat flows, so the video
[loses 119 s](examples/yard-call.txt) once the case has warmed.

Cores can store so much heat in cold air that the case would pass its limit once the air warms, even
with all work stopped. The kernel prevents that by having some work **leave room** for later air,
which means keeping to the smaller allowance of the warmest air that's still to come. It rehearses
the run with no work leaving room, then ordinary work, and then all background work. It takes the
first choice that doesn't overheat, and otherwise all work leaves room. So a run with changes takes
two to four times as long. If any work left room, the report's last line says which.

## The scenario's fields
Each field's name ends in its unit.

| Field | Meaning | Default |
|-|-|-|
| `duration_s` | How long to simulate | |
| `interval_ms` | How often the kernel decides, up to 10,000 | 100 |
| `air_c` | The air's temperature at the start | |
| `air_changes` | Each has an `at_s`, which is more than 0 and after the one before, and an `air_c` below the case's limit | none |
| `case.limit_c`, `chip.limit_c` | The limits for the case and for every core | |
| `case.capacity_j_per_k` | The heat that warms it by a degree | |
| `case.to_air_w_per_k` | How well it sheds heat | |
| `case.start_c` | Its temperature at the start | `air_c` |
| `case.ceiling_c` | A ceiling for the whole run, no higher than the case's limit | none |
| `chip.cores` | 1 to 16, each with a `name`, `capacity_j_per_k` and `to_case_w_per_k` | |
| a core's `start_c` | Its temperature at the start | the case's |
| `chip.links` | Paths for heat `between` two named cores, each with a `w_per_k` | none |
| `tasks` | Each has a `name`, a `class` (`foreground` or `background`), and the `power_w` that it draws while it runs | |
| a task's `load_percent` | How much of one core it asks for | 100 |
| a task's `start_s`, `until_s` | When it starts, and when it stops even if it's unfinished | 0, never |
| a task's `work_s` | The core time that finishes it | endless |
| a foreground task's `ceiling_c` | Its ceiling, no higher than the case's limit | none |
| `lead_s`, with a `ceiling_c` | How long before the task's start that comes into force | 0 |
| a background task's `due_s` | When its `work_s` should be done, counted from the start of the run. It must be after `start_s` | none |

So that the fixed-point numbers fit, temperatures go from -100 to 200 °C, capacities up to
10,000 J/K, conductances up to 1,000 W/K and powers up to 100 W. Capacities and powers may have six
decimal places, and the rest three. A core can't be named `time`, `case`, `air`, `foreground`,
`background`, `allowance` or `ceiling`, since those are the history's other columns.
[NOTES.md](NOTES.md) has the finer rules, for scenarios and for scheduling.

## Limits
- **The allowance is cautious.** It doesn't count on cooling that's still to come, which shows when
  the cores hold much heat beside the case. In the video call example, the case levels off 0.2 °C
  under its limit, but with cores of 2 J/K and a case of 20 J/K it's 4.7 °C under.
- **Air just under the case's limit can throttle a call at once,** however cold the case is, since
  that's counted as if it were already as warm as the air. Nothing runs in air at or above the limit.
- **Backups can throttle a call by heating the cores,** with the case cool and the allowance
  `ample`. They're paused only in the intervals in which the call goes short, and a ceiling is only
  for the case.
- **A ceiling can cost the call that it's there for.** It can put off an update until that turns
  urgent, and uses the heat that was kept back.
- **Warmer air can take the case past a ceiling.**
- **A call can lose time to later air,** if the phone would overheat even with all background work
  leaving room. Every call then leaves room from the start of the run, even one that ends long before
  the change, and loses much of its time if that air is near the limit.
- **A call loses time once the case or the cores are hot,** even if background work heated them.
- **The packing can miss a fit.** On two cool cores, calls of 50%, 40%, 30%, 30%, 30% and 20% may not
  all run in full, though 50 + 30 + 20 and 40 + 30 + 30 would fit.
- **Calls that overfill the cores stop all background work,** even an urgent update for which a core
  has time left over.
- **Identical tasks don't take turns at sharing a core.** Of five equal updates on four cores, two
  can miss a deadline that all could meet, and equal backups can be shown very different cooling.
- **A task that has stopped unfinished is `open`** if the run ends before it's due, though it can no
  longer meet its deadline.
- **A long interval flatters the phone, with no warning.** A call that loses 1,023 s with 100 ms
  intervals can be shown as losing 481 s with 10 s ones.
- **A very short interval favors backups.** Each interval is judged by itself, so at 10 ms or less,
  rounding to whole ticks can cost a task much of its time. At 1 ms, the video call example's
  foreground loses 133 s and not 23 s.

## What's proved
`stet prove` checks these for every phone and all tasks. They hold of the figures that the simulation
hands to the report, and they take the allowance as the kernel sets it. They don't say that the phone
couldn't safely have done more.

**The phone stays within its limits.**
- No task runs in an interval that begins or ends over a limit, and the work fits in the allowance.
- If the cores, the case and the air all start no warmer than the case's limit, no part ever ends an
  interval over its limit. If the air changes and not all work leaves room for it, that holds because
  the rehearsal has checked every interval.
- Each part ends an interval with exactly the heat that was predicted in the air then in force, plus
  that of the work that tasks are credited with there. Its peak is the most that it has held.

**Calls come first.**
- In an interval in which a task loses any time, no task of a later kind does any work.
- Work leaves room for later air only if the phone would overheat with each lesser choice. Unless all
  work leaves room, the foreground has the whole allowance. If a kind that leaves room runs, it and
  the earlier kinds together stay within the smaller allowance.
- The ceiling that counts is the lowest in force. A task turns urgent just when the formula in
  NOTES.md says, and stays so.
- If ordinary work runs, the heat that's kept back is left unspent. The case ends that interval no
  warmer than the ceiling, and the heat on its way can't take it past unless the air gets warmer.
  That heat comes off the allowance only for ordinary work.
- If the packing holds the foreground tasks, none of them waits, and one loses time only if another
  of its ticks wouldn't fit in the allowance. Urgent tasks that it holds don't wait either.

**Every tick is accounted for.**
- Each core's work, forced idle and natural idle ticks sum to the elapsed time. The tasks' cooling
  adds up to the cores' forced idle, and their work to the cores' work.
- From its start until it stops, each tick of a task's load is counted as work, cooling or waiting.
  It finishes just when its work is all done, and only that work is counted in that interval. The one
  other exception is a **nearly finished** task, which has less than an interval's work left. If the
  packing holds it and no core has natural idle, it can have less counted.
- A task loses time to cooling only for one of these reasons. One more tick wouldn't fit in what its
  kind may use of the allowance, or would overheat a core that was kept idle. Or all that it asks
  would overheat such a core, and another core was full. Or it's paused for an earlier kind.
- A task waits only if some core is full. Nor does it wait while a core that's too hot for it is
  naturally idle for longer than the task was given, unless it waits for an earlier kind.

**These hold of the parts that the simulation calls.**
- The kernel is given every task that asks for time, with its own kind, hottest first. Its work for
  an interval always ends, and never overflows, panics or allocates.
- The foreground is packed just when its first placement asks too much of a core and the packing
  holds it. Otherwise a foreground task that fits on any core, beside the hotter ones, is put on such
  a core. That's where it last worked if it can be, and else the coolest.
- Of the ticks that its core has time for, a task gets all that an equal share of the allowance and
  of the headroom pays for, unless it's paused. The proof doesn't cover a share that's too small to
  buy each task of its kind a tick.
- Counting a nearly finished task's lost time changes no work, move, temperature or finish in that
  interval. The added ticks are cooling just if it lost time to cooling, as far as there's natural
  idle.
- Heat only goes from a warmer part to a colder one, and rounding loses none. It goes to the air only
  if some part is warmer than the air, and comes from there only if some part is colder.
- In an accepted scenario, no link carries more than half of either end's capacity for each kelvin in
  an interval.

## What's only tested
`stet test --scripts` checks the rest, on fixed cases and on generated scenarios.

- **Reading and printing.** Tests cover the rest of reading a scenario, including that a valid one is
  accepted, and all of printing the report. That includes the mean powers, the deadlines' results,
  the count of moves and the time at which a task finishes.
- **The model.** The proofs take the prediction from the model itself, so the rate at which heat
  flows is tested. On the video call example, a finer model in floats agrees to 0.25 °C for the cores
  and 0.01 °C for the case. A few fixed cases check that the allowance isn't needlessly small.
- **Later air.** Tests check which background kinds leave room under each choice, that a phone that
  didn't start cool never overheats once it has worked, and that background work that starts after
  the calls end costs them nothing. An empty list of changes gives the same report as none.
- **Placing.** The choice of core for a task that fits on none is compared with a plain version.
  Background tasks are placed by the same proved code as the foreground, but that it's given what
  earlier kinds left is only tested. So is the rule that urgent work changes nothing for the
  foreground in an interval, and fares as ordinary work would unless it's packed.
- **Sharing.** Tests check that core time, and what modest tasks leave, are shared equally, and that
  tasks take turns at an odd tick and at a hot core's time. Tasks of one power are within a tick of
  what dealing out the heat would give them. With mixed powers, none has more than three of the
  dearest ticks' heat beyond a throttled task that could have used it.
- **Lost time.** Tests check how much is cooling when a task has fled a hot core, which core an added
  tick is charged to, that paused time is waiting whenever a task ahead waits, and that counting
  changes nothing in later intervals.
- **Speed.** Tasks that are still to come or have ended don't slow a run. A week with 200,000 of them
  takes a few seconds.

Outside the kernel, indexes and sums are checked as the program runs.

## Finding your way in the code
Start at `Simulation.step` in [src/simulation.stet](src/simulation.stet), which lists an interval's
stages and claims its rules. [src/kernel.stet](src/kernel.stet) makes the decisions, and
[src/history.stet](src/history.stet) lists the history's columns. The lemmas are in src/proofs/, and
the tests of whole reports are in src/reports/.
