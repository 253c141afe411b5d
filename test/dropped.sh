#!/bin/sh
# Runs long traces with dropped records through the built program.
set -eu

# 2,000,000 requests of 40 microseconds each, on 256 tags. The tracer drops the completion of one in
# every $1, and 20,000 records in a row from record $2 on, for which it writes a gap line.
tracer() {
  awk -v period="$1" -v overflow="$2" '
    function emit(time, request, kind) {
      if (++records == overflow) print "gap"
      if (overflow && records >= overflow && records < overflow + 20000) return
      printf "%.0f sda %d %s\n", time, request % 256, kind
    }
    BEGIN {
      for (i = 0; i < 2000040; i++) {
        if (i >= 40 && !(period && (i - 40) % period == 0)) emit(i * 1000, i - 40, "complete")
        if (i < 2000000) emit(i * 1000, i, "submit")
      }
    }'
}

# Each of 187 drops costs one anomaly and two requests.
mkdir drops
tracer 10700 0 | split -b 20M -d --additional-suffix=.trace - drops/
timeout 60 "$PROGRAM" --once --lossy drops > out 2> log
grep -q '^  2,000,000 submits: 1,999,626 measured, 187 lost, 187 discarded, 0 open$' out
grep -q '^187 anomalies$' out
test "$(grep -c '#' out)" = 1
grep -q ' 32-63  1999626  #' out

# An overflow makes up no slow request.
mkdir overflow
tracer 0 1000000 | split -b 20M -d --additional-suffix=.trace - overflow/
for option in '' --lossy; do
  timeout 60 "$PROGRAM" --once $option overflow > out 2> log
  grep -q '^  line 1000000: gap: all devices$' out
  test "$(grep -c '#' out)" = 1
  grep -q ' 32-63 .* #' out
done

# 100,000 gaps among 100,000 open requests are quick, on one device or on one each.
for device_count in 1 100000; do
  mkdir "$device_count"
  awk -v devices="$device_count" 'BEGIN {
    for (i = 0; i < 100000; i++) print 0, "sd" i % devices, i, "submit"
    for (i = 0; i < 100000; i++) print (i % 2 ? "gap" : "gap sd" i % devices)
    for (i = 0; i < 50000; i++) print 1, "sd" i % devices, i, "complete"
  }' > "$device_count/0.trace"
  for option in '' --lossy; do
    timeout 10 "$PROGRAM" --once $option "$device_count" > out 2> log
    test "$(grep -c ': 0 clean pairs$' out)" = "$device_count"
    test "$(grep -c ': gap: ' out)" = 100000
    test "$(grep -c ': open request: ' out)" = 50000
    grep -q '^150,000 anomalies$' out
  done
done
