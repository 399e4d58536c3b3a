# Reviews
Each review is of the program as it was then. Bugs 1 to 3 have since been mended, room is made for
urgent tasks, and background work leaves room for later air first. README.md gives the other gaps as
limits.

## 2027-01-09, at 5657dc0
**Tried,** on the built program: the 23 given cases; about 60 odd or broken inputs and values of
`--every`; about 4,000 steps into warm air on different phones; week-long runs; and the gaps that
README.md and NOTES.md name. On 12,000 generated scenarios with changing air, I checked the air,
the limits and the balance of heat in every interval, and the tick sums and deadline results. None
panicked, overheated after any work or lost a tick. Changes to the same air altered no total, and
an empty list gave the same report as none.

### Bug 1: a call's ceiling can take heat from the call
    {"duration_s": 2400, "air_c": 22, "air_changes": [{"at_s": 1200, "air_c": 42.9}],
     "case": {"limit_c": 43, "capacity_j_per_k": 20, "to_air_w_per_k": 0.5},
     "chip": {"limit_c": 75,
              "cores": [{"name": "cpu0", "capacity_j_per_k": 5, "to_case_w_per_k": 0.04}]},
     "tasks": [{"name": "call", "class": "foreground", "power_w": 2, "load_percent": 60,
                "until_s": 900, "ceiling_c": 30},
               {"name": "backup", "class": "background", "power_w": 2, "work_s": 300}]}

- **Right answer:** the call loses nothing, just as when its `ceiling_c` is taken out. "A ceiling
  never withholds heat from foreground or urgent work" is rule 13, and was the owner's must-hold.
- **What it did:** the call loses 170.370 s of its 540. At 600 s it gets 0.79 W of the 1.20 that it
  asks for, with the case at 23.57 °C, the core at 43.30 °C and the air still at 22 °C. Without the
  ceiling, the allowance in that row is `ample`. The call ends five minutes before the air changes,
  and it also loses nothing without the backup, or without the change.
- I saw it only with a slow core and later air close to the limit, and not on the example's phone.

### Bug 2: a week of short jobs takes minutes
Take examples/yard-call.json, set `duration_s` to 604800, and replace its tasks with a 20 s job every
two minutes. That's this, for each i from 0 to 4999:

    {"name": "t<i>", "class": "background", "power_w": 1.5, "start_s": <120 × i>, "work_s": 20}

- **Right answer:** a report in seconds. Only one job is ever active, and the same week's work as
  five long jobs, with no air changes, takes 0.8 s.
- **What it did:** it took 137 s, or 67 s without the air changes. 500 jobs with the same total work
  and no changes took 7.6 s. Another week of 5,000 jobs, with changing air, one ceiling and one
  deadline, took 219 s.

### Gaps for the owner to decide
These two are new with changing air:
- **Leaving room for later air costs the whole run, and the report doesn't say that it happened.**
  This adds to the open question in NOTES.md. In bug 1's input, take out the ceiling and start the
  backup at 900 s. The call then loses 154 s for the sake of a backup that starts after it ends.
- **Air just under the limit throttles a call at once, however cold the case is.** The allowance
  counts as if the case were already as warm as the air. Give the yard call cores of 2 J/K, a case
  of 20 J/K and one change, to 42 °C at 60 s. In the next 5 s it gets 0.01 W of its 2.20, with the
  case at 25 °C, and then about 1.4 W. Nothing is lost that soon at 40 °C, and on the example's own
  phone nothing is at 42.9 °C. README.md didn't say this, and now does.

These are as README.md or NOTES.md describes them, but could still hurt:
- **Urgent tasks that would all fit can miss a deadline.** On two cool cores, take two 1 W tasks at
  40% with 20 s of work, and a 0.3 W one at 100% with 45 s, all due at 55 s. The third waits 20 s and
  misses, since no room is made for urgent work.
- **Calls that overfill the cores stop an urgent update.** Beside three 60% calls on two cool cores,
  a 10% update never runs and misses its deadline, though a core has 40% to spare.
- **A long interval flatters the phone, with no warning.** Take two unlinked cores of 1 J/K and
  0.05 W/K, a case of 4 J/K and 0.18 W/K, air at 28 °C and the example's limits. In an hour, a 2 W
  call loses 1,023 s with 100 ms intervals, but only 481 s with 10 s ones.
- **A very short interval favors backups.** With 1 ms, the foreground of examples/video-call.json
  loses 133 s and not 23 s, and the update finishes seven minutes sooner.
- **Warmer air takes the case past a ceiling.** With `case.ceiling_c` at 30 and one 1.8 W backup,
  the yard example's case reaches 34.48 °C.
- **A task that can no longer meet its deadline is `open`,** if it has stopped unfinished and the run
  ends before it's due.

## 2027-01-09, at 40ce4b6
The review above was mostly about changing air, so this one kept to steady air. Bugs 1 and 2 are
still open, since the code hasn't changed.

**Tried,** on the built program:
- 6,000 generated phones with unlike cores. I checked each task's times against its load, the mean
  powers against its work, and the deadline results. Then I changed one thing and compared: the order
  of the tasks or the cores, `--every`, a ceiling, a missed deadline, the air or the background work.
- 20,000 scenarios at the ends of every range. None panicked, lost a tick or overheated from cool.
- About 110 odd inputs and options, such as names in other scripts, repeated keys, huge times, a file
  cut short, a link, and the program piped into itself. I found nothing wrong.
- 1,000 tasks of mixed powers, all active for an hour (3 s), and a day of 1 ms intervals (16 s).

### Bug 3: a task that's paused near the end of its work is shown as losing almost nothing
Take examples/video-call.json, and replace its tasks with these:

    {"name": "call", "class": "foreground", "power_w": 1, "start_s": 60, "until_s": 660,
     "ceiling_c": 28},
    {"name": "backup", "class": "background", "power_w": 1, "work_s": 60.001}

- **Right answer:** the backup loses 600 s to cooling, since the ceiling stops it from 60 s to 660 s.
  README.md says, as proved, that until a task "stops or finishes", it "asks for its load's share of
  the time, and each of those ticks is counted as work, cooling or waiting".
- **What it did:** it reports `ran` 60.001, `lost to cooling` 6.000, `waited for a core` 0.000 and
  `finished` 660.100. The other 594 s are shown as natural idle. With `work_s` 60.1, the backup is
  stopped for just as long and finishes at the same time, and the report does say 600.000.
- I saw it only in tasks with less than an interval's work left, so short jobs and long intervals
  show it most. It needs no ceiling: add a 1 W background job with `start_s` 930 and `work_s` 0.01 to
  the example's own tasks. It's held up for 150 s, and is said to lose 15 s.
- Of the generated tasks, 65 were short by more than three intervals, and one by 263 s. No given case
  is short by more than an interval. But the update in examples/video-call.txt is, by about 0.4 s in
  all, so a mend would change that report.

### More gaps for the owner to decide
These follow the rules as they're written, but could still hurt. They use the example's phone.
- **Backups can throttle a call through the cores, while the case is cool.** They're paused only in
  the intervals in which the call goes short, and heat every core to its limit in the others. In air
  at 22 °C, a 3.5 W call at 90% loses nothing alone in three minutes, but 4.2 s beside three 1.8 W
  backups. The case is at 36 °C, the allowance is `ample`, and a ceiling of 40 °C changes nothing. On
  one generated phone, a call lost 64 s of 600 this way.
- **A ceiling can cost the call that it's there for,** by putting off an update until that turns
  urgent. In examples/planned-call.json, drop the backup, give the update `work_s` 400 and `due_s`
  1300, and give the call `ceiling_c` 30 and `lead_s` 900. The call loses 14 s. With no ceiling, it
  loses nothing, and the update is done at 400 s.
- **Identical tasks don't take turns at sharing a core.** Of five 0.5 W updates, each with 60 s of
  work due at 80 s, three finish at 60 s and two miss at 90 s. Turns would have all done by 75 s.
  Of five endless 1.5 W backups, three lose about 2,170 s of an hour to cooling and two about 490 s,
  though each runs about as long. The rest of those two's loss is shown as waiting.
