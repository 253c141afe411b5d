#!/bin/sh
# Cuts one trace at many sizes, and checks that the built program's report is always the same.
set -eu

awk 'BEGIN {
  srand(1)
  for (i = 0; i < 400; i++) {
    time += int(rand() * 50000)
    print time, "sd" int(rand() * 2), int(rand() * 20), (rand() < 0.4 ? "submit" : "complete")
  }
}' > trace

mkdir whole
cp trace whole/0.trace
"$PROGRAM" --once whole > expected 2> log
grep -q '^Final report: 400 lines$' expected
for anomaly in 'reused tag' 'orphan completion' 'open request'; do
  grep -q "$anomaly" expected
  test "$(grep -c "$anomaly" expected)" = "$(grep -c "$anomaly" log)"
done

for size in 1 7 100 4096; do
  mkdir "$size"
  split -b "$size" -d -a 6 --additional-suffix=.trace trace "$size/"
  "$PROGRAM" --once "$size" > out 2> log
  diff expected out
done
