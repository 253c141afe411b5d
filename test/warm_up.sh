#!/bin/sh
# Runs a long, clean trace with a slow warm-up through the built program.
set -eu

# 2,000,000 requests, one each microsecond, that take 126 microseconds for the first half second and
# 40 from then on. So 126 slow ones are in flight when the warm-up ends.
mkdir trace
awk 'BEGIN {
  for (i = 0; i < 2000040; i++) {
    if (i >= 126 && i - 126 < 500000) printf "%.0f sda %d complete\n", i * 1000, (i - 126) % 256
    if (i - 40 >= 500000) printf "%.0f sda %d complete\n", i * 1000, (i - 40) % 256
    if (i < 2000000) printf "%.0f sda %d submit\n", i * 1000, i % 256
  }
}' | split -b 20M -d --additional-suffix=.trace - trace/

timeout 60 "$PROGRAM" --once trace > whole 2> log
grep -q ' 64-127   500000  #' whole
timeout 60 "$PROGRAM" --once --from 0 trace > out 2> log
diff whole out

for option in '' --lossy; do
  timeout 60 "$PROGRAM" --once $option --from 500000000 trace > out 2> log
  grep -q '^Final report: 4,000,000 lines, warm-up until 500000000 ns$' out
  grep -q '^sda: 1,500,000 clean pairs$' out
  test "$(grep -c '#' out)" = 1
  grep -q ' 32-63  1500000  #' out
  grep -q '^0 anomalies$' out
done
grep -q '^  1,500,000 submits: 1,500,000 measured, 0 lost, 0 discarded, 0 open$' out
