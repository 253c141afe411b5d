# Helpers for the scripts that run the built program live. This has no #! line, so it isn't run.

# Takes the names of functions, and runs each in an empty folder of its own. If any fail, this names
# them and fails. Each runs as a plain command, since in a condition `set -e` would do nothing.
run_scenes() {
  failed=
  for scene; do
    mkdir "$scene"
    set +e
    (
      set -e
      cd "$scene"
      collector=
      trap '[ -z "$collector" ] || kill "$collector" 2> /dev/null || true' EXIT
      "$scene"
    )
    [ $? = 0 ] || failed="$failed $scene"
    set -e
  done
  if [ -n "$failed" ]; then
    echo "these scenes failed:$failed"
    exit 1
  fi
}

# Takes a file, and the text that it should come to hold.
wait_for() {
  for _ in $(seq 600); do
    if grep -qsF -- "$2" "$1"; then return; fi
    sleep 0.05
  done
  echo "expected '$2' in $1, but got: $(tail -5 "$1")"
  exit 1
}

# Prints the collector's pid, from the first line of the file `log`.
logged_pid() { sed -n 's/.*"pid":\([0-9]*\).*/\1/p' log; }

# Takes a folder, and any command to run the collector under. It writes to `out` and `log`. $pid is
# the collector itself, and $collector is `timeout`, which passes on a signal to stop.
start() {
  folder=$1
  shift
  mkdir -p "$folder"
  timeout -k 5 60 "$@" "$PROGRAM" "$folder" > out 2> log &
  collector=$!
  wait_for log '"watching"'
  pid=$(logged_pid)
}

# Ends the trace, and expects exit code 0.
finish() {
  kill -TERM "$collector"
  wait "$collector"
  collector=
}

# Resumes a suspended collector, with a signal to stop waiting for it.
end_and_resume() {
  kill -TERM "$pid"
  kill -CONT "$pid"
}

expect_incomplete() {
  code=0
  wait "$collector" || code=$?
  collector=
  test "$code" = 1
  grep -q '^Incomplete report' out
}

pair() { printf '0 sda 1 submit\n5000 sda 1 complete\n'; }

# Prints 10,000 requests, a few of which never complete.
long_trace() {
  awk 'BEGIN {
    srand(2)
    for (i = 0; i < 10000; i++) {
      print i * 1000, "sda", i % 50, "submit"
      if (i % 997 != 0) print i * 1000 + int(rand() * 900000), "sda", i % 50, "complete"
    }
  }'
}
