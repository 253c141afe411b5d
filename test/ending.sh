#!/bin/sh
# Ends the built program while it has plenty to do.
set -eu
. "$(dirname "$0")/helpers.sh"

# A writer that never pauses doesn't hold up the end.
busy_writer() {
  start busy
  timeout 50 sh -c 'while :; do echo; done' > busy/other &
  writer=$!
  until [ -s busy/other ]; do sleep 0.05; done
  finish
  kill "$writer"  # This fails if the writer stopped first.
  grep -q '^Final report: 0 lines$' out
}

# A tracer that stays ahead doesn't hold up the end. The collector's own log stands in for one,
# since each malformed line that's read adds another.
endless_tracer() {
  mkdir endless
  echo junk > endless/0.trace
  code=0
  timeout -k 5 10 "$PROGRAM" --once endless > out 2>> endless/0.trace || code=$?
  test "$code" = 1
  grep -q '^Incomplete report' out
}

# A signal is noticed in the middle of a backlog of small chunks. Nobody reads the log for a while,
# which keeps the collector from getting through them first.
signal_in_a_backlog() {
  mkdir backlog
  long_trace > trace
  split -n 8000 -d -a 4 --additional-suffix=.trace trace backlog/
  mkfifo slow_log
  timeout -k 5 60 "$PROGRAM" --once backlog > out 2> slow_log &
  collector=$!
  exec 4< slow_log
  read -r first_line <&4
  echo "$first_line" > log
  kill -INT "$(logged_pid)"
  for _ in 1 2 3; do
    sleep 0.5
    head -c 50000 <&4 > log
  done
  cat <&4 > log
  expect_incomplete
}

run_scenes busy_writer endless_tracer signal_in_a_backlog
