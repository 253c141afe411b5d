# Reviews
Bugs 1 to 5 have been fixed since. Of the owner's points, 3 is settled as built, a long wait (8) is
now logged, and the rest stay as built.

## 2027-01-07, at 3f86826
Three bugs. Each gives a wrong final report, with exit code 0 and no warning. Only the first is
likely in ordinary use.

### What I tried
All of it was in the built program, and gave the right answer unless it's listed below.
- 3,000 random traces in random chunks, with and without `--lossy`, `--from` and `--first`, against
  a model of my own. They had bucket edges, times at NS and at 2^63, gaps, CRLF, junk bytes and
  names such as `gap` and `#`. The reports and the logs all agreed with it.
- Odd values of `--from`, and a closed or full standard output or log.
- Live: chunks that were renamed, swapped, copied over, truncated, compressed, archived or linked,
  odd file names, the folder moved or reached through a link, and README.md's `split` pipe under
  repeated SIGUSR1.
- Size: 10 million records, 97,000 chunks, a million open requests, 500,000 submits of one tag,
  200,000 devices with a gap each, and a 500 MB line. None took much over 2 s with `--once`.
- Not tried: another user's chunks, and network file systems.

### Bug 1: `--first` makes up a slow request when the chunk begins inside a time
    mkdir t
    printf '3600000000000 sda 1 submit\n3600000005000 sda 1 complete\n36000' > t/0.trace
    printf '00010000 sda 1 submit\n3600000015000 sda 1 complete\n' > t/1.trace
    tmp/main --once --first 1 t

**Right answer:** nothing in any bucket but 2, since both requests took 5 microseconds (rule 1), and
README.md says that chunks can be cut at any byte. The request whose submit was cut could fairly be
measured, or left out as an anomaly.

**It gave:** `1 clean pair` in bucket 31, which is a latency of an hour, and `0 anomalies`. With
`--from 3600000010000 --lossy` too, that request passes for warm-up: `0 submits` and `0 anomalies`.

It needs no contrived cut. I split a clean trace of 5,000,000 requests of 5 microseconds by
README.md's own `split -b 10M`. Three of the 27 choices of `--first` gave a request in bucket 31 and
no anomaly. One slow request among millions is just what the user is looking for.

### Bug 2: a change to the current chunk through `mmap` is missed
    import mmap, os, subprocess, time
    pair = b'0 sda 1 submit\n5000 sda 1 complete\n'
    os.mkdir('t')
    file = open('t/0.trace', 'w+b')
    file.truncate(2**20)
    chunk = mmap.mmap(file.fileno(), 0)
    chunk[:] = b'\n' * 2**20
    chunk.write(pair)
    time.sleep(3)
    collector = subprocess.Popen(['tmp/main', 't'])
    time.sleep(1)
    chunk.write(pair * 9999)
    chunk.close(); file.close()
    time.sleep(1)
    collector.terminate()
    print(collector.wait())

**Right answer:** an incomplete report and exit code 1, as it gives without the `sleep(3)`. A chunk
may only be appended to, but NOTES.md says that the report is incomplete if one that's been read
changes. The misses that it allows are all of an earlier chunk.

**It gave:** a final report with `1 clean pair` and `0 anomalies`, and exit code 0, on both ext4 and
tmpfs. `--once` then finds 10,000 pairs in the same folder.

### Bug 3: a chunk that's renamed to the next number counts twice
    mkdir t
    printf '0 sda 1 submit\n5000 sda 1 complete\n' > t/0.trace
    tmp/main t & sleep 1
    mv t/0.trace t/1.trace; sleep 1
    kill -TERM $!; wait

**Right answer:** 2 lines and 1 clean pair, or an incomplete report. Only one request was ever
written, and each chunk counts once (rule 6).

**It gave:** `Final report: 4 lines`, `2 clean pairs` and `0 anomalies`, with exit code 0.

### For the owner to decide
These aren't bugs, since README.md or NOTES.md allows them, but each could mislead. I saw each one.
1. **Should times be checked against the order of the lines?** One tag with a submit at 0, a
   completion at 5000, a submit at 3000 and a completion at 9000, in that order, gives 2 clean pairs
   and no anomaly. By the times it was reused. A tracer with a buffer for each CPU can write that.
2. **Should a malformed line count as a gap?** If a completion and its tag's next submit are both
   garbled, the two requests become one. Two of 5 microseconds gave one of 9 s, beside the two
   malformed lines.
3. **Should `--from` hide trouble in the warm-up?** This is NOTES.md's open question. A warm-up
   request can be listed as open under `0 submits: … 0 open`. And without `--lossy`, one completion
   that's dropped in the warm-up keeps its tag from being measured for the whole test.
4. **Should a report be final if no chunk was read?** A folder with only `0.trace.gz`, or `--first`
   past the last chunk, gives `Final report: 0 lines` and exit code 0, with no warning.
5. **Should these reports be final?** Each has exit code 0, with part of the trace left out:
   - An earlier chunk grows and is removed before the collector looks. There's no warning.
   - With `--once`, the last chunk is a symbolic link to a file that's still open for writing. Its
     requests in flight are listed as open, with no warning that the trace goes on.
   - The last chunk comes and goes while Linux is dropping the watch's events. Only the log warns.
   - A signal ends the trace in the middle of a record. Only the log says that this is why the
     report has an open request and a malformed line.

Two more that neither file mentions, and that don't give a wrong report:
- A chunk that links to a file inside the folder is refused as outside it if the link goes out and
  back, as `../t/raw/a` does. The report is incomplete.
- A program that opens a chunk for writing with `O_NONBLOCK` while the collector is running can get
  `EAGAIN`. That happened 6 times in 9 s of opening chunks in a tight loop.

## 2027-01-07, second review, at e5d1839
Two more bugs, both in following the folder live, and neither likely in ordinary use. One gives a
wrong final report with no warning, and the other stalls the run. The code hasn't changed since the
first review, so its three bugs stand, and the numbers here go on from there.

### What I tried
I looked where the first review didn't, in the built program. All was right unless it's listed below.
- Another user's chunks, with four writers racing. I stayed root, gave the chunks to another owner,
  and ran the collector under `setpriv --bounding-set -lease`, so that Linux wouldn't say what's open.
- Chunks delivered by `tar` and `cp -a`, a chunk that's held under a lease, three collectors on one
  folder, and a collector that starts while the writers are racing.
- Subfolders and other files that come and go, the log and the report written into the folder, and
  a last chunk that comes and goes and leaves the folder empty.
- A slow or non-blocking pipe for the log and the report, signals during the final report, SIGUSR1
  twice a second with 3 million anomalies, and 70 s of being suspended in the middle of a chunk.
- Odd folder names, `--first` with leading zeros or at 2^63 - 1, and quotes in logged names.
- Size: a 4.5 GB chunk (31 s), 1.1 million chunks (25 s), 3 million reuses of one tag (7 s, 900 MB),
  and 17 million live appends, over which memory stayed under 3 MB.
- Not tried: network file systems, and chunks that the collector may not read.

### Bug 4: the current chunk is replaced and then removed, and the report is final
    mkdir t
    pair='0 sda 1 submit\n5000 sda 1 complete\n'
    printf "$pair" > t/0.trace
    tmp/main t & sleep 1
    kill -STOP $!
    printf "$pair$pair$pair" > t/.new; mv t/.new t/0.trace
    printf "$pair" > t/1.trace; rm t/0.trace
    kill -CONT $!; sleep 1; kill -TERM $!; wait $!

**Right answer:** an incomplete report and exit code 1, as it gives without the `rm`. Four pairs
were delivered, and the report mustn't pass for the whole (rule 6). NOTES.md says that replacing a
chunk that's been read ends the run. It only excuses a miss for an earlier chunk, and this is the
current one.

**It gave:** `Final report: 4 lines`, `2 clean pairs` and `0 anomalies`, with exit code 0.

The collector needn't be suspended, just busy. While it read a chunk of 3 million pairs, I renamed
one of 4 million over it, and at once added the next chunk and moved the first out of the folder.
All 10 runs were final, with a million pairs missing.

### Bug 5: the collector waits forever for a chunk that nobody has open
    mkdir -p s/raw t
    printf '0 sda 1 submit\n5000 sda 1 complete\n' | tee s/raw/a > s/raw/b
    ln -s raw/a s/0.trace; ln -s raw/b s/1.trace
    tmp/main t & sleep 1
    tar c -C s raw 0.trace 1.trace | tar x -C t; sleep 1
    kill -TERM $!; sleep 60; kill -TERM $!; wait $!

**Right answer:** a final report of 4 lines and 2 clean pairs at the first signal, as it gives with
`cp -a` in place of `tar`, and as `--once` gives afterwards. `tar` has exited, and NOTES.md says that
a chunk is left behind once the next one exists and its writer has closed it.

**It gave:** no report for the whole minute. It never opened 1.trace, and the log didn't say why. The
second signal gave `Incomplete report: 2 lines` and exit code 1.

It needs no link if the chunk is another user's. Run `touch -c -m t/0.trace` while that's the current
chunk, or truncate it by its path to the size that it has, and no later chunk is read.

### For the owner to decide
These are allowed by README.md or NOTES.md, but each could mislead. I saw each one.

6. **Should a second test in the same folder be noticed?** I ran a test of 10 chunks through `split`,
   and then one of 2, which overwrote the first two. `--once` gave a final report with the new test's
   1,000 requests of 5 microseconds, the old test's last 4,000 of 900 microseconds, and 0 anomalies.
   The trace's clock goes back 1,000 s at the join. Of all that I saw, this is the likeliest mistake.
7. **Should `--once` be final when it can't tell whether the last chunk is finished?** If the chunk
   is another user's, as when root runs the tracer, and its writer has paused in the middle of a
   record, the report is final, with an open request and a malformed line that aren't real, exit
   code 0 and no warning that the trace goes on. README.md says with no exception that it's incomplete.
8. **Should waiting for a writer be logged, or have a limit with `--once`?** If any chunk but the last
   is open for writing, `--once` waits with no report and no reason in the log. I gave up after 10 s.
9. **Should chunks have to share a prefix?** `cpu0.trace` and `cpu1.trace`, written side by side, are
   read one after the other. With the submits in one and the completions in the other, two clean
   pairs gave none, and a reused tag.
10. **Should a gap for a device that has no records get a warning?** `gap /dev/sda` is listed, but
    does nothing for `sda`, so a request that spanned it was measured, at 9 s.
11. **Should the report be final once a removed chunk has been let go?** I removed 9 chunks, each
    before the next came, and then the first one's writer added 1,000 pairs. The report was final
    without them, with no warning. With 8 it's incomplete.

And one that gives no wrong report: renaming the folder, and renaming it back 0.1 s later, ends the
run as incomplete, though NOTES.md reads as if a path that's put back in time is forgiven.
