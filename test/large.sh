#!/bin/sh
# Runs long traces through the built program: a clean one, and one that's all anomalies.
set -eu

mkdir clean
awk 'BEGIN {
  for (i = 0; i < 1000000; i++) {
    printf "%.0f nvme0n1 %d submit\n", i * 10000, i % 256
    printf "%.0f nvme0n1 %d complete\n", i * 10000 + 1000 * 2 ^ (i % 10), i % 256
  }
}' | split -b 20M -d --additional-suffix=.trace - clean/
timeout 60 "$PROGRAM" --once clean > out 2> log
grep -q '^nvme0n1: 1,000,000 clean pairs$' out
test "$(grep -c ' 100000  #' out)" = 10
grep -q '^0 anomalies$' out

mkdir reused
awk 'BEGIN { for (i = 0; i < 100000; i++) print i, "sda 0 submit" }' > reused/0.trace
timeout 60 "$PROGRAM" --once reused > out 2> log
test "$(grep -c 'reused tag' out)" = 99999
test "$(grep -c 'open request' out)" = 100000
