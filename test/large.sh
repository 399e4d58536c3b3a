#!/bin/sh
# Runs the built program, $PROGRAM, on long, crowded and extreme scenarios, and checks its reports.
set -eu

# A check changes some of these, as in `check tasks=20000 ceiling=35`.
defaults() {
  seconds=86400 interval=100
  capacity=0.5 conductance=0.1  # of each of the 16 cores, which are all linked, and of the case
  air=25 limit=43
  tasks=8 power=1.5
  calls=4    # how many of the tasks are in the foreground
  ceiling=   # each call's. With one, half of the other tasks have deadlines, spread over the run
  changes=0  # how often the air changes, to just under the limit and back by turns
}

scenario() {
  awk -v seconds="$seconds" -v interval="$interval" -v capacity="$capacity" -v rate="$conductance" \
    -v air="$air" -v limit="$limit" -v tasks="$tasks" -v power="$power" -v calls="$calls" \
    -v ceiling="$ceiling" -v changes="$changes" 'BEGIN {
    printf "{\"duration_s\": %s, \"interval_ms\": %s, \"air_c\": %s,\n", seconds, interval, air
    if (changes) {
      printf "\"air_changes\": ["
      for (c = 1; c <= changes; c++)
        printf "%s{\"at_s\": %.3f, \"air_c\": %.3f}\n",
          (c > 1 ? "," : ""), c * seconds / changes, (c % 2 ? limit - 0.001 : air)
      print "],"
    }
    printf "\"case\": {\"limit_c\": %s, \"capacity_j_per_k\": %s, ", limit, capacity
    printf "\"to_air_w_per_k\": %s},\n\"chip\": {\"limit_c\": %s, \"cores\": [", rate, limit
    for (a = 0; a < 16; a++)
      printf "%s{\"name\": \"cpu%d\", \"capacity_j_per_k\": %s, \"to_case_w_per_k\": %s}\n",
        (a ? "," : ""), a, capacity, rate
    printf "], \"links\": ["
    for (a = 1; a < 16; a++) for (b = 0; b < a; b++)
      printf "%s{\"between\": [\"cpu%d\", \"cpu%d\"], \"w_per_k\": %s}\n", (a > 1 ? "," : ""), a, b, rate
    printf "]}, \"tasks\": ["
    for (t = 0; t < tasks; t++) {
      printf "%s{\"name\": \"task%d\", \"class\": \"%s\", \"power_w\": %s, \"load_percent\": %d",
        (t ? "," : ""), t, (t < calls ? "foreground" : "background"), power, 1 + t * 13 % 100
      if (ceiling != "" && t < calls)
        printf ", \"ceiling_c\": %s, \"lead_s\": %s", ceiling, seconds
      if (ceiling != "" && t >= calls && t % 2)
        printf ", \"work_s\": %s, \"due_s\": %s", seconds / 100, seconds / 10 * (1 + t % 11)
      print "}"
    }
    print "]}"
  }'
}

# Each core's ticks sum to the elapsed time, the tasks are charged for all the forced idle, some work
# was done, and nothing got too hot.
check() {
  defaults
  for setting; do
    eval ": \"\$${setting%%=*}\"; $setting"  # `set -u` refuses a name that has no default
  done

  scenario | "$PROGRAM" > report
  awk -v seconds="$seconds" '
    /^(History|Tasks|Deadlines|Cores|Peaks) / { section = $1; getline; next }
    NF == 0 { next }
    section == "Tasks" { sub(/\./, "", $4); lost += $4 }
    section == "Cores" {
      cores++; work += $2; forced += $3
      if ($2 + $3 + $4 != seconds * 1000) is_wrong = 1
    }
    section == "Peaks" && (NF != 3 || $2 > $3) { is_wrong = 1 }
    END { exit is_wrong || cores != 16 || work == 0 || lost != forced }
  ' report || { echo "wrong report for $*"; tail -40 report; exit 1; }
}

many="seconds=10 tasks=20000"
largest="seconds=1000000 interval=10000 tasks=40 capacity=10000 conductance=500 power=100
  air=-100 limit=200"
smallest="seconds=10 interval=1 tasks=40 capacity=0.000002 conductance=0.001 power=0.000001
  limit=25.01"

check                         # a whole day
check $many
check $many calls=20000       # which no packing holds
check $largest
check $largest conductance=0  # with no way to cool
check $smallest

# With ceilings and deadlines.
check calls=1 ceiling=35            # a whole day
check $many ceiling=35              # many deadlines
check $many calls=20000 ceiling=35  # many ceilings
check $largest ceiling=-100         # the most heat kept back

# With changes of air.
check calls=1 ceiling=35 changes=86400 interval=1000 capacity=5  # one in every interval of a day
check calls=1 ceiling=35 changes=24                              # one every hour
check $many ceiling=35 changes=10
check $largest changes=100                                       # the largest swings
