# heatbudget

Schedules tasks on a simulated phone without letting it get too hot. It prints the temperature
history, and the time that each task lost to cooling.

    stet build -o heatbudget
    ./heatbudget examples/video-call.json --every 3m

In that example, an update and a backup start three minutes into a video call. They get only the heat
that the call leaves, but that warms the case to its limit. So the call loses time when a screen share
takes it past what the case can shed. Here's part of [the report](examples/video-call.txt):

    History (s, °C, W)
        time     cpu0     cpu1     cpu2     cpu3     case  foreground  background  allowance
     360.000    73.74    72.97    71.07    73.14    41.05        2.20        2.90      ample
     720.000    53.39    62.09    69.14    53.29    42.81        2.20        0.47       2.67
    1080.000    67.48    62.43    50.88    57.12    42.81        2.67        0.00       2.68

    Tasks (s)
    task          class            ran  lost to cooling  waited for a core  moves  finished
    video         foreground  1128.900           23.100              0.000    356         -
    backup        background   600.000          799.289              0.000    198  1579.300

A row has each class's mean power since the row before, and the power allowance in its last interval.
That's `ample` if it's more than all the tasks could draw together. The report ends with each core's
work, forced idle and natural idle ticks, and each part's peak temperature over the whole run.

With no file, it reads standard input. Without `--every`, there's a row for each 20th of the run. It
exits with 1 for a mistake in the scenario, 2 for a wrong option or an unreadable file, and 3 if
output was lost.

## Keeping heat back for a call
After two backups, a ten-minute 3.5 W call on that phone loses 83 s. In
[this example](examples/planned-call.json), it has a ceiling from ten minutes before it starts:

    {"name": "call", "class": "foreground", "power_w": 3.5, "load_percent": 90,
     "start_s": 900, "until_s": 1500, "ceiling_c": 33, "lead_s": 600}

    ./heatbudget examples/planned-call.json --every 150s

The backups let the case cool to 33 °C and hold it there, and the call
[loses nothing](examples/planned-call.txt):

        time     cpu0     cpu1     cpu2     cpu3     case  foreground  background  allowance  ceiling
     300.000    66.73    74.94    46.90    55.16    38.55        0.00        3.60      ample        -
     900.000    34.55    41.16    35.84    42.41    32.94        0.00        0.89      ample    33.00
    1500.000    72.33    64.95    58.21    54.05    42.73        3.15        0.00      ample    33.00

    task    class           ran  lost to cooling  waited for a core  moves  finished
    call    foreground  540.000            0.000              0.000    248         -

A task's ceiling is in force from `lead_s` before its start until it stops or finishes, and
`case.ceiling_c` for the whole run. In each interval, the lowest in force keeps back the heat that
would warm the case from there to its limit: capacity × (limit − ceiling). Ordinary background work
can't use that heat, and the time that it loses is lost to cooling. A ceiling stops it altogether
while the air in force is at or above it.

If the scenario has any ceiling, the history's last column has the one that counted in the row's last
interval. `allowance` is still the whole allowance.

## Deadlines
A background task with a `due_s` turns **urgent** once it has at most twice the time that it needs.
That's at the start of the first interval in which it has started, hasn't stopped or finished, and
(`due_s` − the interval's end) × `load_percent` ≤ 200 × its remaining work in seconds. It stays
urgent, and carries on past its deadline if it's unfinished. Other background work is **ordinary**.

Urgent work goes ahead of ordinary work, and may use the heat that's kept back, so it can cost a
later call time. It still gives way to the foreground and to the limits, so it can be late. The
history counts it as `background`, and a table follows the tasks:

    Deadlines (s)
    task        due  urgent from  result
    update   40.000       19.900     met
    maps    200.000            -    open

The result is `met` if the task finished at or before `due_s`, else `open` if the run ended before
then, and else `missed`. The exit code is 0 for all three.

## Changing the air
In [this example](examples/yard-call.json), a call starts in a 22 °C office, and is carried out into
a 35 °C yard for a quarter of an hour:

    "air_c": 22,
    "air_changes": [{"at_s": 600, "air_c": 35}, {"at_s": 1500, "air_c": 22}],

    ./heatbudget examples/yard-call.json --every 150s

The video would lose nothing at 22 °C, and 416 s at 35 °C. Here it
[loses 119 s](examples/yard-call.txt), once the case has warmed:

        time     cpu0     cpu1     cpu2     cpu3     case      air  foreground  background  allowance
     600.000    33.02    35.21    38.84    73.91    31.53    22.00        2.20        0.00      ample
     750.000    38.03    44.83    73.89    43.72    36.50    35.00        2.20        0.00      ample
    1350.000    43.47    45.82    47.84    70.01    42.90    35.00        1.42        0.00       1.44
    1650.000    44.22    46.59    68.66    56.26    40.11    22.00        2.20        0.00      ample

The run begins in `air_c`. Each change is in force from the interval that begins at its `at_s` until
the next change, and the phone follows only as heat flows. One at or after the end of the run never
comes into force. If the list isn't empty, the history's `air` column has the air in the row's last
interval, or `air_c` at time 0.

Cores can store so much heat in cold air that the case would pass its limit once the air warms, even
with all work stopped. Never overheating comes first, so the kernel may act on a change before it
comes, by **leaving room**. It then counts a smaller allowance, which is no more than it would be in
the warmest air that's still to come.

Background work pays first. For the whole run, room is left by the first of these with which the
phone never goes over a limit after a cool start, or after any work: no work, ordinary work, all
background work, all work. A kind that leaves room gets only what earlier kinds leave of the smaller
allowance. The others use the whole allowance, which the history shows unless all work leaves room.
The room counts toward the heat that a ceiling keeps back. If room was left, the report ends with a
line that names `ordinary work`, `background work` or `all work`:

    Room for later air was left by ordinary work.

To find that out, a run with changes is rehearsed up to three times, so it takes two to four times as
long. If no work leaves room, a change does nothing until it comes.

**A call can still lose time** to later air, if the phone would overheat even with all background
work leaving room. Then every call leaves room from the start of the run, even one that ends long
before the change, and loses much of its time if that air is near the limit. A call also loses time,
as in any run, once the case or the cores are hot, even if it was background work that heated them.

## How it schedules
A tick is 1 ms. Before each interval, the kernel:
1. **Predicts** every temperature, as if the cores stayed idle. Work adds only its own heat to that.
2. **Sets the allowance:** the heat that would bring the case to its limit, less what's still on its
   way there from the cores. Each core also has its own room under the chip's limit.
3. **Places** the foreground tasks, hottest first. A task stays on its core while it fits, and
   otherwise moves to where it would get the most ticks, or the coolest such core. It leaves a hot
   core for a busier one only if that has more to spare. If the tasks then ask too much of some
   core, it tries to **make room**, as below.
4. **Shares** each core's time, and the heat, equally among them. What a modest task leaves goes to
   the others. Ticks that a task has time for but no heat for are forced idle, and are its time lost
   to cooling. So are the extra ticks that it would have had on an idle core that's too hot for it.
5. Places and shares in the same way for **urgent** tasks with what's left, whatever their deadlines,
   less any room that they leave for later air.
6. Does the same for **ordinary** tasks with what's left after that, less the heat that's kept back.
   No room is made for them.

Those are the three kinds of work. If a task goes short, every later kind is paused. That time counts
as waiting if a task ahead waits, and otherwise as if no heat were left.

Room is made when the foreground tasks, as they're first placed, ask more of some core than it has
time for, or room for under the chip's limit. One other packing is then tried. It starts from empty
cores, and takes the tasks by the ticks that they ask for in this interval, most first. Ties go to
the hottest, and then to the first in the file. Each goes on the first core in the file that still
has both time and room for all that it asks. The allowance plays no part.

If every foreground task finds a core, that packing is used, even if it moves a task that fitted or
passes over a cooler core. If any doesn't, the first placement stands whole, even if a cleverer one
would fit. So on two cool cores, calls of 40%, 40% and 100% all run in full. But calls of 50%, 40%,
30%, 30%, 30% and 20% may not, though 50 + 30 + 20 and 40 + 30 + 30 would fit.

Room is made for urgent tasks in just the same way, in the time and the room that the foreground has
left on each core. It never moves a foreground task.

A task asks for no more than the work that it has left. But in an interval in which it doesn't
finish, its load's whole share is counted. If it lost time to cooling there, the added ticks are
cooling too, as far as any core has natural idle to turn into forced idle, its own core first. The
rest are waiting, except that a task that a packing holds never waits, so for it they aren't counted.
This is done once the interval has run, and changes no work, move, temperature or finish.

## Limits
- **The allowance is cautious.** It doesn't count on cooling that's still to come, which shows when
  the cores hold much heat beside the case. The example's case levels off 0.2 °C under its limit,
  but with cores of 2 J/K and a case of 20 J/K it's 4.7 °C under.
- **Air just under the case's limit can throttle a call at once,** however cold the case is, since
  that's counted as if it were already as warm as the air. Nothing runs in air at or above the limit.
- **Backups can throttle a call by heating the cores,** with the case cool and the allowance
  `ample`. They're paused only in the intervals in which the call goes short, and a ceiling is only
  for the case.
- **A ceiling can cost the call that it's there for.** It can put off an update until that turns
  urgent, and uses the heat that was kept back.
- **Warmer air can take the case past a ceiling.**
- **Calls that overfill the cores stop all background work,** even an urgent update for which a core
  has time to spare.
- **Identical tasks don't take turns at sharing a core.** Of five equal updates on four cores, two
  can miss a deadline that all could meet, and equal backups can be shown very different cooling.
- **A task that has stopped unfinished is `open`** if the run ends before it's due, though it can no
  longer meet its deadline.
- **A long interval flatters the phone, with no warning.** A call that loses 1,023 s with 100 ms
  intervals can be shown as losing 481 s with 10 s ones.
- **A very short interval favors backups.** Each interval is judged by itself, so at 10 ms or less,
  rounding to whole ticks can cost a task much of its time. At 1 ms, the example's foreground loses
  133 s and not 23 s.

## The scenario
It's a JSON object like [the example](examples/video-call.json). Each field's name ends in its unit.

| Field | Meaning | Default |
|-|-|-|
| `duration_s` | How long to simulate | |
| `interval_ms` | How often the kernel decides, up to 10,000 | 100 |
| `air_c` | The air's temperature at the start | |
| `air_changes` | Each has an `at_s`, which is more than 0 and after the one before, and an `air_c` below the case's limit | none |
| `case.limit_c`, `chip.limit_c` | The limits for the case and for every core | |
| `case.capacity_j_per_k` | The heat that warms it by a degree | |
| `case.to_air_w_per_k` | How well it sheds heat | |
| `case.start_c` | Its temperature at the start | `air_c` |
| `case.ceiling_c` | A ceiling for the whole run, no higher than the case's limit | none |
| `chip.cores` | 1 to 16, each with a `name`, `capacity_j_per_k` and `to_case_w_per_k` | |
| a core's `start_c` | Its temperature at the start | the case's |
| `chip.links` | Paths for heat `between` two named cores, each with a `w_per_k` | none |
| `tasks` | Each has a `name`, a `class` (`foreground` or `background`), and the `power_w` that it draws while it runs | |
| a task's `load_percent` | How much of one core it asks for | 100 |
| a task's `start_s`, `until_s` | When it starts, and when it stops even if it's unfinished | 0, never |
| a task's `work_s` | The core time that finishes it | endless |
| a foreground task's `ceiling_c` | Its ceiling, no higher than the case's limit | none |
| `lead_s`, with a `ceiling_c` | How long before the task's start that comes into force | 0 |
| a background task's `due_s` | When its `work_s` should be done, counted from the start of the run. It must be after `start_s` | none |

So that the fixed-point numbers fit, temperatures go from -100 to 200 °C, capacities up to
10,000 J/K, conductances up to 1,000 W/K and powers up to 100 W. Capacities and powers may have six
decimal places, and the rest three. A core can't be named `time`, `case`, `air`, `foreground`,
`background`, `allowance` or `ceiling`, since those are the history's other columns.
[NOTES.md](NOTES.md) has the finer rules.

## What's proved
These hold for any phone and tasks, of the figures that the simulation hands to the report:
- No task runs in an interval that begins or ends over a limit.
- If the cores, the case and the air all start no warmer than the case's limit, no part ever ends an
  interval over its limit, however the air changes. If the air changes and not all work leaves room
  for it, that holds because the rehearsal has checked every interval.
- Work leaves room for later air only if the phone would overheat with each lesser choice of work
  leaving it. So a call does only if it would overheat with all background work leaving it. In any
  other run, the foreground has the whole allowance.
- In every interval, the prediction is for the air that's then in force, so the case trades heat
  with no other.
- Each part ends an interval with exactly the predicted heat, plus the ticks that tasks are credited
  with there, each at its own task's power. That work fits in the allowance.
- In an interval in which a foreground task loses any time, no background task does any work, even if
  it's urgent. In one in which an urgent task loses any, no ordinary task does.
- The ceiling that counts is the lowest in force, and a task turns urgent just when the rule above
  says, and stays so.
- If a kind that leaves room runs in an interval, it and the earlier kinds together stay within the
  smaller allowance.
- If ordinary work runs in an interval, the heat that's kept back is left unspent, counting any room
  that's left for later air. The case ends it no warmer than the ceiling, and all the heat that's on
  its way isn't enough to take it past, unless the air gets warmer.
- Each core's work, forced idle and natural idle ticks sum to the elapsed time.
- From its start until it stops, each tick of a task's load is counted as work, cooling or waiting,
  except that just its work is counted in the interval in which it finishes, and nothing after. Only
  a nearly finished task that the packing holds can have less counted, and only if no core has any
  natural idle. A task finishes just when its work is all done.
- The tasks' time lost to cooling adds up to the cores' forced idle, and their work to the cores'.
- A task loses time to cooling only if:
  - one more of its ticks wouldn't fit in what its kind may use of the allowance, or would overheat a
    core that was kept idle,
  - all that it asks would overheat such a core, and another core was full, or
  - it's paused for an earlier kind of work.
- A ceiling must never withhold heat from foreground or urgent work. The proved part is that the heat
  that's kept back comes off the allowance only for ordinary work. But by changing when work runs, a
  ceiling can change who has to leave room for later air.
- In an interval in which the packing above holds all the foreground tasks, none of them waits for a
  core, and one loses time only if another of its ticks wouldn't fit in the allowance. If no
  foreground task waits, and it holds all the urgent tasks in what's left, none of those waits
  either.
- A task waits for a core only if some core is full. Nor is it said to wait while a core that's too
  hot for the work that it asks is naturally idle for longer than the task was given, unless it's
  background work that waits for an earlier kind.
- A part's peak is the most heat that it has held at the start or at the end of any interval.

These rules take the allowance as the kernel sets it. They don't say that the phone couldn't safely
have done more. With air near the case's limit, now or later in the run, a call can lose time while
the phone is still cool.

These hold of the parts that the simulation calls:
- **Order.** The kernel is given every task that asks for time, with its own kind, the largest
  power × load first. The list that it's given them from has just the tasks that have started and
  haven't ended.
- **Counting.** A nearly finished task's added ticks are counted after the kernel has run, and that
  changes no work, move, temperature or finish in the interval. They're cooling just if the task lost
  time to cooling there, as far as there's natural idle.
- **Making room.** The foreground tasks are packed, just as described above, whenever their first
  placement asks too much of a core and the packing holds them all. In every other interval, each
  stays where it was first placed.
- **Moving.** In those other intervals, if a foreground task has time and room on any core, beside
  the hotter ones, it's put on such a core. That's where it last worked if it can be, and otherwise
  the coolest, counting the heat that the hotter ones ask for. Background tasks are placed so, and
  urgent ones packed, by the same proved function, but that it's given what earlier kinds left is
  only tested.
- **Sharing.** Of the ticks that its core has time to give it, a task gets all that an equal share
  of the heat pays for, unless it's paused for an earlier kind. The allowance that's left for its
  kind is divided among that kind's tasks, and the room that's left on its core among those that are
  there. Its share is the smaller of the two. The proof doesn't cover a share that's too small to buy
  each of the kind's tasks a tick.
- **Heat flow.** Heat only goes from a warmer part to a colder one, or to or from the air, and
  rounding loses none of it. It goes to the air only if some part is warmer than the air, and comes
  from there only if some part is colder.
- **Links.** In a scenario that's accepted, no link carries more than half of either end's capacity
  for each kelvin in an interval.
- The kernel's work for an interval always ends, and never overflows, panics or allocates.

## What's only tested
- The rest of reading the scenario, including that a valid one is accepted.
- Printing the report, including its mean powers, the `air` column, the mark on a peak that's over
  its limit, and whether a deadline is `met`, `open` or `missed`. Its other figures are compared
  with the simulation's on generated scenarios.
- That a phone that didn't start cool never overheats once it has worked, and that background work
  that starts after the calls end costs them nothing.
- Which background kinds leave room under each choice, and the report's line that names it.
- That counting lost time changes nothing in later intervals, and which core an added tick is charged
  to.
- That urgent work, packed or not, changes nothing that the kernel gives the foreground in that
  interval.
- That tasks that are still to come or have ended don't slow a run. A week with 200,000 of them
  takes a few seconds.
- That a scenario with no air changes gives the report that it did before there were any.
- That urgent tasks are placed and share exactly as ordinary ones would in their place, unless
  they're packed, and that paused time counts as waiting whenever a task ahead waits.
- The count of moves, and the time at which a task finishes.
- The choice of core for a task that fits on none. It's compared with a plain version on generated
  phones, where a lone call also has to get as much as any core could give it, and the last of
  several tasks as much as any other core had to spare.
- How much of a task's lost time is cooling when it has fled a hot core. The proofs above say when
  there must be some and when there may be, and fixed cases check the amount.
- That what modest tasks leave is shared equally too, that core time is, and that tasks take turns at
  an odd tick. On generated tasks of one power, each is within a tick of what dealing out the heat a
  tick at a time gives it. With mixed powers, none has more than three of the dearest ticks' heat
  beyond a throttled task that could have used it. Identical tasks on one core end a long run with
  nearly the same time.
- That tasks take turns at a hot core's time when it isn't enough for all. Identical backups lose
  the same time to cooling.
- That the allowance isn't needlessly small, on a few fixed cases.
- That heat flows at the right rate, since the claims take the prediction from the model itself. Each
  link's flow is checked on generated parts. On the example, a finer model in floats agrees to
  0.25 °C for the cores and 0.01 °C for the case.

Outside the kernel, indexes and sums are checked as the program runs.
