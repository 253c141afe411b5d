#!/bin/sh
# Delivers chunks to the built program in the ways that real writers do.
set -eu
. "$(dirname "$0")/helpers.sh"

# Writes a trace to `trace`, 400 chunks of it to pieces/, and the report on those to `expected`.
cut_long_trace() {
  long_trace > trace
  mkdir pieces
  split -n 400 -d -a 3 --additional-suffix=.trace trace pieces/
  "$PROGRAM" --once pieces > expected 2> /dev/null
}

# A chunk is read with no prompting, and isn't left behind while its writer has it open.
slow_writer() {
  start slow
  exec 3> slow/0.trace
  printf '1 sda 9 complete\n1000 sda 7 sub' >&3
  wait_for log 'orphan completion'
  printf '7 complete\n' > slow/1.trace
  kill -USR1 "$pid"
  wait_for out 'Interim report: 1 line,'
  printf 'mit\n5000 sda ' >&3
  exec 3>&-
  wait_for log '"1.trace"'
  finish
  grep -q '^Final report: 3 lines$' out
  grep -q '^sda: 1 clean pair$' out
}

# Four writers deliver chunks at once and out of order, each in its own way.
racing_writers() {
  cut_long_trace
  by_copy() { cp "pieces/$1" "racing/$1"; }
  by_rename() { cp "pieces/$1" "racing/$1.tmp" && mv "racing/$1.tmp" "racing/$1"; }
  by_link() { ln "pieces/$1" "racing/$1"; }
  by_trickle() { dd if="pieces/$1" of="racing/$1" bs=16 status=none; }

  start racing
  writers=
  offset=0
  for deliver in by_copy by_rename by_link by_trickle; do
    for name in $(seq -f '%03g.trace' "$offset" 4 399); do "$deliver" "$name"; done &
    writers="$writers $!"
    offset=$((offset + 1))
  done
  for writer in $writers; do wait "$writer"; done
  finish
  diff expected out
}

# More chunks arrive than the kernel usually queues events for, while the collector is suspended.
flood_of_chunks() {
  cut_long_trace
  start flood
  kill -STOP "$pid"
  split -n 8000 -d -a 4 --additional-suffix=.trace trace flood/
  kill -CONT "$pid"
  wait_for log '"7999.trace"'
  finish
  diff expected out
}

# The last chunk comes and goes behind a long queue of changes, and the signal gets there first.
vanishing_chunk() {
  long_trace > trace
  start vanishing
  kill -STOP "$pid"
  split -n 3000 -d -a 4 trace vanishing/other
  echo '1 sda 7 submit' > vanishing/0.trace
  rm vanishing/0.trace
  end_and_resume
  expect_incomplete
  grep -q '0.trace.* was removed before it was read' log
}

# tar sets the time of each link that it unpacks, which Linux reports as a write with no close.
links_from_tar() {
  mkdir -p packed/raw
  for number in 0 1; do
    pair > "packed/raw/$number"
    ln -s "raw/$number" "packed/$number.trace"
  done
  start unpacked
  tar c -C packed raw 0.trace 1.trace | tar x -C unpacked
  wait_for log '"1.trace"'
  finish
  grep -q '^sda: 2 clean pairs$' out
}

# Linux reports `touch -c -m` as a write with no close too. Without CAP_LEASE, even root isn't told
# whether another user's file is open.
touched_chunk() {
  mkdir touched
  pair > touched/0.trace
  if chown 12345 touched/0.trace 2> /dev/null && setpriv --bounding-set -lease true; then
    start touched setpriv --bounding-set -lease
    wait_for log '"0.trace"'
    sleep 0.1
    touch -c -m touched/0.trace
    pair > touched/1.trace
    wait_for log '"1.trace"'
    finish
    grep -q '^sda: 2 clean pairs$' out
  else
    echo "skipped another user's chunk, which needs root"
  fi
}

run_scenes slow_writer racing_writers flood_of_chunks vanishing_chunk links_from_tar touched_chunk
