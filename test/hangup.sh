#!/bin/sh
# Hangs up on the built program.
set -eu
. "$(dirname "$0")/helpers.sh"

# Writes a trace, the report that's expected, and a script to run the collector.
# The open request is logged after the hangup, and before the report.
set_up() {
  mkdir traces
  printf '0 sda 1 submit\n5000 sda 1 complete\n6000 sda 2 submit\n' > traces/0.trace
  "$PROGRAM" --once traces > expected 2> /dev/null

  # Runs the collector, and saves its exit code. The trap keeps this shell for that, and leaves the
  # collector's SIGHUP as it usually is.
  cat > collect <<'END'
trap : HUP
timeout --foreground -k 5 30 "$@" traces > out
echo "exit $?" > code
END
}

expect_report() {
  wait_for code exit
  test "$(cat code)" = 'exit 0'
  diff expected out
}

# The log's terminal goes, and Linux sends the SIGHUP. Killing `script` is what closes the terminal.
closed_terminal() {
  set_up
  env --default-signal=HUP SHELL=/bin/sh \
    script -qfc 'sh collect "$PROGRAM" & wait' log < /dev/null > /dev/null &
  terminal=$!
  wait_for log '"0.trace"'
  kill -KILL "$terminal"
  expect_report
}

# The log goes through a program such as `tee`, which the hangup has ended.
closed_pipe() {
  set_up
  mkfifo pipe
  sh collect "$PROGRAM" 2> pipe &
  head -n 2 pipe > log
  kill -HUP "$(logged_pid)"
  expect_report
}

# Under nohup, the run goes on.
under_nohup() {
  set_up
  sh collect nohup "$PROGRAM" 2> log < /dev/null &
  wait_for log '"0.trace"'
  kill -HUP "$(logged_pid)"
  sleep 0.5
  : > traces/1.trace
  wait_for log '"1.trace"'
  kill -TERM "$(logged_pid)"
  expect_report
  wait
}

run_scenes closed_terminal closed_pipe under_nohup
