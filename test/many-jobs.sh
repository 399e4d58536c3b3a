#!/bin/sh
# Runs the built program, $PROGRAM, on long runs in which few of many tasks are active at once.
set -eu
here=$(dirname "$0")

# Each run takes a few seconds. One that looked at every task in each interval would take minutes.
ulimit -t 40

# week COUNT FIELDS is the yard example for a week, with COUNT tasks that start at equal gaps. In
# their FIELDS, END stands for the start of the next one.
week() {
  sed -e 's/"duration_s": [0-9]*/"duration_s": 604800/' -e '/"tasks"/,$d' \
    "$here/../examples/yard-call.json"
  awk -v count="$1" -v fields="$2" 'BEGIN {
    gap = 600000 / count
    print "\"tasks\": ["
    for (t = 0; t < count; t++) {
      own = fields
      gsub(/END/, (t + 1) * gap, own)
      printf "%s{\"name\": \"t%d\", \"start_s\": %d, %s}\n", (t ? "," : ""), t, t * gap, own
    }
    print "]}"
  }'
}

# check COUNT SECONDS FIELDS [OPTIONS] expects each task to run for SECONDS, and to lose nothing.
check() {
  week "$1" "$3" > week.json
  "$PROGRAM" week.json ${4:-} > report || { echo "failed, or took too long, for $*"; exit 1; }
  awk -v count="$1" -v seconds="$2" '
    /^t[0-9]+ +(fore|back)ground / && $3 == seconds && $4 == 0 && $5 == 0 { good++ }
    END { exit good != count }
  ' report || { echo "wrong report for $*"; exit 1; }
}

check 5000 20 '"class": "background", "power_w": 1.5, "work_s": 20'
