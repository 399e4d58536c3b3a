#!/bin/sh
# Runs the built program, $PROGRAM, on long runs in which few of many tasks are active at once.
set -eu
here=$(dirname "$0")

# Each run takes a few seconds. One that looked at every task in each interval would take minutes.
ulimit -t 40

# week COUNT FIELDS is the yard example for a week, with COUNT tasks that start at equal gaps. In
# their FIELDS, %d stands for the start of the next one.
week() {
  sed -e 's/"duration_s": [0-9]*/"duration_s": 604800/' -e '/"tasks"/,$d' \
    "$here/../examples/yard-call.json"
  awk -v count="$1" -v fields="$2" 'BEGIN {
    gap = 600000 / count
    print "\"tasks\": ["
    for (t = 0; t < count; t++)
      printf "%s{\"name\": \"t%d\", \"start_s\": %d, " fields "}\n",
        (t ? "," : ""), t, t * gap, (t + 1) * gap
    print "]}"
  }'
}

# check COUNT SECONDS FIELDS [OPTIONS] expects each task to run for SECONDS, and to lose nothing.
check() {
  week "$1" "$3" > week.json
  "$PROGRAM" week.json ${4:-} > report || { echo "failed, or took too long, for $*"; exit 1; }
  awk -v count="$1" -v seconds="$2" '
    /^t[0-9]+ +(fore|back)ground / && $3 == seconds && $4 == 0 && $5 == 0 { good++ }
    END { exit good != count }
  ' report || { echo "wrong report for $*"; exit 1; }
}

check 5000 20 '"class": "background", "power_w": 1.5, "work_s": 20'

# With so many tasks, it would be too slow even to look at them all when one starts or ends.
call='"class": "foreground", "power_w": 1'
job='"class": "background", "power_w": 1'
check 200000 3 "$call"', "until_s": %d'
check 200000 1 "$job"', "work_s": 1, "due_s": %d'

# Each of these ceilings is in force from the start of the run, while its call is still to come.
check 200000 1 "$call"', "work_s": 1, "ceiling_c": 40, "lead_s": 604800'

# Nor should the tasks slow each row of the history.
check 200000 1 "$job"', "work_s": 1' "--every 2s"
