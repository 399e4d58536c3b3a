#!/bin/sh
# Runs the built program, $PROGRAM, on long, crowded and extreme scenarios, and checks its reports.
set -eu

# scenario SECONDS INTERVAL TASKS CAPACITY CONDUCTANCE POWER AIR LIMIT [CALLS] [CEILING]
# [CHANGES] has 16 cores, all linked. The first CALLS tasks, or else four, are in the foreground.
# With a CEILING, each of them has it, and half of the other tasks have deadlines, spread over the
# run. The air changes CHANGES times, to just under the limit and back by turns.
scenario() {
  awk -v seconds="$1" -v interval="$2" -v tasks="$3" -v capacity="$4" -v rate="$5" -v power="$6" \
    -v air="$7" -v limit="$8" -v calls="${9:-4}" -v ceiling="${10:-}" \
    -v changes="${11:-0}" 'BEGIN {
    printf "{\"duration_s\": %s, \"interval_ms\": %s, \"air_c\": %s,\n", seconds, interval, air
    if (changes) {
      printf "\"air_changes\": ["
      for (c = 1; c <= changes; c++)
        printf "%s{\"at_s\": %.3f, \"air_c\": %.3f}\n",
          (c > 1 ? "," : ""), c * seconds / changes, (c % 2 ? limit - 0.001 : air)
      print "],"
    }
    printf "\"case\": {\"limit_c\": %s, \"capacity_j_per_k\": %s, ", limit, capacity
    printf "\"to_air_w_per_k\": %s},\n\"chip\": {\"limit_c\": %s, \"cores\": [", rate, limit
    for (a = 0; a < 16; a++)
      printf "%s{\"name\": \"cpu%d\", \"capacity_j_per_k\": %s, \"to_case_w_per_k\": %s}\n",
        (a ? "," : ""), a, capacity, rate
    printf "], \"links\": ["
    for (a = 1; a < 16; a++) for (b = 0; b < a; b++)
      printf "%s{\"between\": [\"cpu%d\", \"cpu%d\"], \"w_per_k\": %s}\n", (a > 1 ? "," : ""), a, b, rate
    printf "]}, \"tasks\": ["
    for (t = 0; t < tasks; t++) {
      printf "%s{\"name\": \"task%d\", \"class\": \"%s\", \"power_w\": %s, \"load_percent\": %d",
        (t ? "," : ""), t, (t < calls ? "foreground" : "background"), power, 1 + t * 13 % 100
      if (ceiling != "" && t < calls)
        printf ", \"ceiling_c\": %s, \"lead_s\": %s", ceiling, seconds
      if (ceiling != "" && t >= calls && t % 2)
        printf ", \"work_s\": %s, \"due_s\": %s", seconds / 100, seconds / 10 * (1 + t % 11)
      print "}"
    }
    print "]}"
  }'
}

# Each core's ticks sum to the elapsed time, the tasks are charged for all the forced idle, some work
# was done, and nothing got too hot.
check() {
  scenario "$@" | "$PROGRAM" > report
  awk -v seconds="$1" '
    /^(History|Tasks|Deadlines|Cores|Peaks) / { section = $1; getline; next }
    NF == 0 { next }
    section == "Tasks" { sub(/\./, "", $4); lost += $4 }
    section == "Cores" {
      cores++; work += $2; forced += $3
      if ($2 + $3 + $4 != seconds * 1000) is_wrong = 1
    }
    section == "Peaks" && (NF != 3 || $2 > $3) { is_wrong = 1 }
    END { exit is_wrong || cores != 16 || work == 0 || lost != forced }
  ' report || { echo "wrong report for $*"; tail -40 report; exit 1; }
}

check 86400 100 8 0.5 0.1 1.5 25 43             # a whole day
check 10 100 20000 0.5 0.1 1.5 25 43            # many tasks
check 10 100 20000 0.5 0.1 1.5 25 43 20000      # all of them calls, which no packing holds
check 1000000 10000 40 10000 500 100 -100 200   # the largest numbers
check 1000000 10000 40 10000 0 100 -100 200     # the same, with no way to cool
check 10 1 40 0.000002 0.001 0.000001 25 25.01  # the smallest

# With ceilings and deadlines.
check 86400 100 8 0.5 0.1 1.5 25 43 1 35              # a whole day
check 10 100 20000 0.5 0.1 1.5 25 43 4 35             # many deadlines
check 10 100 20000 0.5 0.1 1.5 25 43 20000 35         # many ceilings
check 1000000 10000 40 10000 500 100 -100 200 4 -100  # the most heat kept back

# With changes of air.
check 86400 1000 8 5 0.1 1.5 25 43 1 35 86400           # a whole day, with one in every interval
check 86400 100 8 0.5 0.1 1.5 25 43 1 35 24             # and with one every hour
check 10 100 20000 0.5 0.1 1.5 25 43 4 35 10            # many tasks
check 1000000 10000 40 10000 500 100 -100 200 4 "" 100  # the largest swings
