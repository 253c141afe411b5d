#!/bin/sh
# Changes the chunks and the folder under the built program.
set -eu
. "$(dirname "$0")/helpers.sh"

# The current chunk is replaced and then removed.
replaced_chunk() {
  start replaced
  pair > replaced/0.trace
  wait_for log '"0.trace"'
  kill -STOP "$pid"
  { pair; pair; pair; } > replaced/.new
  mv replaced/.new replaced/0.trace
  pair > replaced/1.trace
  rm replaced/0.trace
  end_and_resume
  expect_incomplete
}

# An earlier chunk leaves the folder and is removed, and a copy that may well get its inode counts.
# Another comes back under a later number, and doesn't.
renumbered_chunk() {
  start renumbered
  for number in 0 1 2; do pair > "renumbered/$number.trace"; done
  wait_for log '"2.trace"'
  sleep 0.05  # Birth times only go up with each tick of the clock.
  mv renumbered/0.trace outside
  rm outside
  pair > renumbered/3.trace
  wait_for log '"3.trace"'
  mv renumbered/1.trace outside
  mv outside renumbered/4.trace
  expect_incomplete
  grep -q '^sda: 4 clean pairs$' out
  grep -q '1.trace.* was renamed to 4.trace' log
}

# A write to a mapped page that's already dirty changes neither the file's size nor its times.
mapped_chunk() {
  mkdir mapped
  : > step
  timeout 60 python3 - <<'END' &
import mmap, time
pair = b'0 sda 1 submit\n5000 sda 1 complete\n'
with open('mapped/0.trace', 'w+b') as file:
    file.truncate(2**20)
    with mmap.mmap(file.fileno(), 0) as chunk:
        chunk[:] = b'\n' * 2**20
        chunk.write(pair)
        time.sleep(3)
        print('filled', file=open('step', 'w'), flush=True)
        while 'read' not in open('step').read(): time.sleep(0.05)
        chunk.write(pair * 9999)
END
  writer=$!
  wait_for step filled
  start mapped
  kill -USR1 "$pid"
  wait_for out 'sda: 1 clean pair'
  echo read > step
  wait "$writer"
  kill -TERM "$collector"
  expect_incomplete
  grep -q '0.trace.* changed after it was read' log
}

# The path comes to lead to another folder, which Linux doesn't report.
replaced_folder() {
  mkdir parent
  start parent/run
  echo '0 sda 1 submit' > parent/run/0.trace
  kill -USR1 "$pid"
  wait_for out 'Interim report: 1 line,'
  kill -STOP "$pid"
  mv parent old_parent
  mkdir -p parent/run
  echo '9000000000 sda 1 complete' > parent/run/1.trace
  end_and_resume
  expect_incomplete
  grep -q '^sda: 0 clean pairs$' out
  grep -q 'leads to another folder' log
}

# Linux doesn't report the removal of a folder that's open.
removed_folder() {
  start removed
  rmdir removed
  wait_for log 'no such file or folder'
  expect_incomplete
}

run_scenes replaced_chunk renumbered_chunk mapped_chunk replaced_folder removed_folder
