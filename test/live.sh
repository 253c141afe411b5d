#!/bin/sh
# Runs the built program beside real writers, with real signals.
set -eu

# Each collector is started under `timeout`, which passes on a signal to stop.
collector=
trap '[ -z "$collector" ] || kill "$collector" 2> /dev/null || true' EXIT

wait_for() {
  for _ in $(seq 600); do
    if grep -qF -- "$2" "$1"; then return; fi
    sleep 0.05
  done
  echo "expected '$2' in $1, but got: $(tail -5 "$1")"
  exit 1
}

# Takes a folder, and any command to run the collector under.
start() {
  folder=$1
  shift
  mkdir -p "$folder"
  : > log
  timeout -k 5 60 "$@" "$PROGRAM" "$folder" > out 2> log &
  collector=$!
  wait_for log '"watching"'
  pid=$(sed -n 's/.*"pid":\([0-9]*\).*/\1/p' log)
}

finish() {
  kill -TERM "$collector"
  wait "$collector"
  collector=
}

expect_incomplete() {
  code=0
  wait "$collector" || code=$?
  collector=
  test "$code" = 1
  grep -q '^Incomplete report' out
}

# A chunk is read with no prompting, and isn't left behind while its writer has it open.
start slow
exec 3> slow/0.trace
printf '1 sda 9 complete\n1000 sda 7 sub' >&3
wait_for log 'orphan completion'
printf '7 complete\n' > slow/1.trace
kill -USR1 "$pid"
wait_for out 'Interim report: 1 line,'
printf 'mit\n5000 sda ' >&3
exec 3>&-
wait_for log '"1.trace"'
finish
grep -q '^Final report: 3 lines$' out
grep -q '^sda: 1 clean pair$' out

awk 'BEGIN {
  srand(2)
  for (i = 0; i < 10000; i++) {
    print i * 1000, "sda", i % 50, "submit"
    if (i % 997 != 0) print i * 1000 + int(rand() * 900000), "sda", i % 50, "complete"
  }
}' > trace
mkdir pieces
split -n 400 -d -a 3 --additional-suffix=.trace trace pieces/
"$PROGRAM" --once pieces > expected 2> log

# Four writers deliver chunks at once and out of order, each in its own way.
by_copy() { cp "pieces/$1" "racing/$1"; }
by_rename() { cp "pieces/$1" "racing/$1.tmp" && mv "racing/$1.tmp" "racing/$1"; }
by_link() { ln "pieces/$1" "racing/$1"; }
by_trickle() { dd if="pieces/$1" of="racing/$1" bs=16 status=none; }

start racing
writers=
offset=0
for deliver in by_copy by_rename by_link by_trickle; do
  for name in $(seq -f '%03g.trace' "$offset" 4 399); do "$deliver" "$name"; done &
  writers="$writers $!"
  offset=$((offset + 1))
done
for writer in $writers; do wait "$writer"; done
finish
diff expected out

# More chunks arrive than the kernel usually queues events for, while the collector is suspended.
start flood
kill -STOP "$pid"
split -n 8000 -d -a 4 --additional-suffix=.trace trace flood/
kill -CONT "$pid"
wait_for log '"7999.trace"'
finish
diff expected out

# The last chunk comes and goes behind a long queue of changes, and the signal gets there first.
start vanishing
kill -STOP "$pid"
split -n 3000 -d -a 4 trace vanishing/other
echo '1 sda 7 submit' > vanishing/0.trace
rm vanishing/0.trace
kill -TERM "$pid"
kill -CONT "$pid"
expect_incomplete
grep -q '0.trace.* was removed before it was read' log

pair() { printf '0 sda 1 submit\n5000 sda 1 complete\n'; }

# The current chunk is replaced and then removed.
start replaced
pair > replaced/0.trace
wait_for log '"0.trace"'
kill -STOP "$pid"
{ pair; pair; pair; } > replaced/.new
mv replaced/.new replaced/0.trace
pair > replaced/1.trace
rm replaced/0.trace
kill -TERM "$pid"
kill -CONT "$pid"
expect_incomplete

# An earlier chunk leaves the folder and is removed, and a copy that may well get its inode counts.
# Another comes back under a later number, and doesn't.
start renumbered
for number in 0 1 2; do pair > "renumbered/$number.trace"; done
wait_for log '"2.trace"'
sleep 0.05  # Birth times only go up with each tick of the clock.
mv renumbered/0.trace outside
rm outside
pair > renumbered/3.trace
wait_for log '"3.trace"'
mv renumbered/1.trace outside
mv outside renumbered/4.trace
expect_incomplete
grep -q '^sda: 4 clean pairs$' out
grep -q '1.trace.* was renamed to 4.trace' log

# tar sets the time of each link that it unpacks, which Linux reports as a write with no close.
mkdir -p packed/raw
for number in 0 1; do
  pair > "packed/raw/$number"
  ln -s "raw/$number" "packed/$number.trace"
done
start unpacked
tar c -C packed raw 0.trace 1.trace | tar x -C unpacked
wait_for log '"1.trace"'
finish
grep -q '^sda: 2 clean pairs$' out

# So is `touch -c -m`. Without CAP_LEASE, even root isn't told whether another user's file is open.
mkdir touched
pair > touched/0.trace
if chown 12345 touched/0.trace 2> /dev/null && setpriv --bounding-set -lease true; then
  start touched setpriv --bounding-set -lease
  wait_for log '"0.trace"'
  sleep 0.1
  touch -c -m touched/0.trace
  pair > touched/1.trace
  wait_for log '"1.trace"'
  finish
  grep -q '^sda: 2 clean pairs$' out
else
  echo "skipped another user's chunk, which needs root"
fi

# A write to a mapped page that's already dirty changes neither the file's size nor its times.
mkdir mapped
: > step
timeout 60 python3 - <<'END' &
import mmap, time
pair = b'0 sda 1 submit\n5000 sda 1 complete\n'
with open('mapped/0.trace', 'w+b') as file:
    file.truncate(2**20)
    with mmap.mmap(file.fileno(), 0) as chunk:
        chunk[:] = b'\n' * 2**20
        chunk.write(pair)
        time.sleep(3)
        print('filled', file=open('step', 'w'), flush=True)
        while 'read' not in open('step').read(): time.sleep(0.05)
        chunk.write(pair * 9999)
END
writer=$!
wait_for step filled
start mapped
kill -USR1 "$pid"
wait_for out 'sda: 1 clean pair'
echo read > step
wait "$writer"
kill -TERM "$collector"
expect_incomplete
grep -q '0.trace.* changed after it was read' log

# The path comes to lead to another folder, which Linux doesn't report.
mkdir parent
start parent/run
echo '0 sda 1 submit' > parent/run/0.trace
kill -USR1 "$pid"
wait_for out 'Interim report: 1 line,'
kill -STOP "$pid"
mv parent old_parent
mkdir -p parent/run
echo '9000000000 sda 1 complete' > parent/run/1.trace
kill -TERM "$pid"
kill -CONT "$pid"
expect_incomplete
grep -q '^sda: 0 clean pairs$' out
grep -q 'leads to another folder' log

# Nor does it report the removal of a folder that's open.
start removed
rmdir removed
wait_for log 'no such file or folder'
expect_incomplete

# A writer that never pauses doesn't hold up the end.
start busy
timeout 50 sh -c 'while :; do echo; done' > busy/other &
writer=$!
until [ -s busy/other ]; do sleep 0.05; done
finish
kill "$writer"  # This fails if the writer stopped first.
grep -q '^Final report: 0 lines$' out

# Nor does a tracer that stays ahead of the collector. The collector's own log stands in for one,
# since each malformed line that's read adds another.
mkdir endless
echo junk > endless/0.trace
code=0
timeout -k 5 10 "$PROGRAM" --once endless > out 2>> endless/0.trace || code=$?
test "$code" = 1
grep -q '^Incomplete report' out

# A signal is noticed in the middle of a backlog of small chunks. Nobody reads the log for a while,
# which keeps the collector from getting through them first.
mkfifo slow_log
timeout -k 5 60 "$PROGRAM" --once flood > out 2> slow_log &
collector=$!
exec 4< slow_log
read -r first_line <&4
kill -INT "$(echo "$first_line" | sed 's/.*"pid":\([0-9]*\).*/\1/')"
for _ in 1 2 3; do
  sleep 0.5
  head -c 50000 <&4 > log
done
cat <&4 > log
expect_incomplete
