#!/bin/sh
# Runs the built program, $PROGRAM, on the examples, and checks its exit codes.
set -eu
here=$(dirname "$0")
cp "$here/../examples/video-call.json" call.json

# Runs a command, saves what it prints in the files out and err, and checks its exit code.
expect_exit() {
  expected_code=$1
  shift
  code=0
  "$@" > out 2> err || code=$?
  if [ "$code" != "$expected_code" ]; then
    echo "$*: expected exit code $expected_code, but got $code: $(cat err)"
    exit 1
  fi
}

# README.md shows the first example whole, with its command and its report.
shown() { sed -n "/^\`\`\`$1\$/,/^\`\`\`\$/p" "$here/../README.md" | sed '1d;$d'; }
shown json > first.json
diff "$here/../examples/first-call.json" first.json
grep -q 'heatbudget examples/first-call.json --every 2m$' "$here/../README.md"
expect_exit 0 "$PROGRAM" first.json --every 2m
shown text | diff - out

expect_exit 0 "$PROGRAM" call.json --every 3m
diff "$here/../examples/video-call.txt" out

expect_exit 0 "$PROGRAM" --every 150s < "$here/../examples/planned-call.json"
diff "$here/../examples/planned-call.txt" out

expect_exit 0 "$PROGRAM" --every 150s < "$here/../examples/yard-call.json"
diff "$here/../examples/yard-call.txt" out

expect_exit 1 "$PROGRAM" < /dev/null
expect_exit 2 "$PROGRAM" missing
grep -q 'no such file or folder' err

if [ -w /dev/full ]; then
  expect_exit 3 sh -c '"$PROGRAM" call.json > /dev/full'
fi
