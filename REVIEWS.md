# Reviews

## 2027-01-07, at 3f86826
Three bugs. Each gives a wrong final report, with exit code 0 and no warning. Only the first is
likely in ordinary use.

### What I tried
All of it was in the built program, and gave the right answer unless it's listed below.
- 3,000 random traces in random chunks, with and without `--lossy`, `--from` and `--first`, against
  a model of my own. They had bucket edges, times at NS and at 2^63, gaps, CRLF, junk bytes and
  names such as `gap` and `#`. The reports and the logs all agreed with it.
- Odd values of `--from`, and a closed or full standard output or log.
- Live: chunks that were renamed, swapped, copied over, truncated, compressed, archived or linked,
  odd file names, the folder moved or reached through a link, and README.md's `split` pipe under
  repeated SIGUSR1.
- Size: 10 million records, 97,000 chunks, a million open requests, 500,000 submits of one tag,
  200,000 devices with a gap each, and a 500 MB line. None took much over 2 s with `--once`.
- Not tried: another user's chunks, and network file systems.

### Bug 1: `--first` makes up a slow request when the chunk begins inside a time
    mkdir t
    printf '3600000000000 sda 1 submit\n3600000005000 sda 1 complete\n36000' > t/0.trace
    printf '00010000 sda 1 submit\n3600000015000 sda 1 complete\n' > t/1.trace
    tmp/main --once --first 1 t

**Right answer:** nothing in any bucket but 2, since both requests took 5 microseconds (rule 1), and
README.md says that chunks can be cut at any byte. The request whose submit was cut could fairly be
measured, or left out as an anomaly.

**It gave:** `1 clean pair` in bucket 31, which is a latency of an hour, and `0 anomalies`. With
`--from 3600000010000 --lossy` too, that request passes for warm-up: `0 submits` and `0 anomalies`.

It needs no contrived cut. I split a clean trace of 5,000,000 requests of 5 microseconds by
README.md's own `split -b 10M`. Three of the 27 choices of `--first` gave a request in bucket 31 and
no anomaly. One slow request among millions is just what the user is looking for.

### Bug 2: a change to the current chunk through `mmap` is missed
    import mmap, os, subprocess, time
    pair = b'0 sda 1 submit\n5000 sda 1 complete\n'
    os.mkdir('t')
    file = open('t/0.trace', 'w+b')
    file.truncate(2**20)
    chunk = mmap.mmap(file.fileno(), 0)
    chunk[:] = b'\n' * 2**20
    chunk.write(pair)
    time.sleep(3)
    collector = subprocess.Popen(['tmp/main', 't'])
    time.sleep(1)
    chunk.write(pair * 9999)
    chunk.close(); file.close()
    time.sleep(1)
    collector.terminate()
    print(collector.wait())

**Right answer:** an incomplete report and exit code 1, as it gives without the `sleep(3)`. A chunk
may only be appended to, but NOTES.md says that the report is incomplete if one that's been read
changes. The misses that it allows are all of an earlier chunk.

**It gave:** a final report with `1 clean pair` and `0 anomalies`, and exit code 0, on both ext4 and
tmpfs. `--once` then finds 10,000 pairs in the same folder.

### Bug 3: a chunk that's renamed to the next number counts twice
    mkdir t
    printf '0 sda 1 submit\n5000 sda 1 complete\n' > t/0.trace
    tmp/main t & sleep 1
    mv t/0.trace t/1.trace; sleep 1
    kill -TERM $!; wait

**Right answer:** 2 lines and 1 clean pair, or an incomplete report. Only one request was ever
written, and each chunk counts once (rule 6).

**It gave:** `Final report: 4 lines`, `2 clean pairs` and `0 anomalies`, with exit code 0.

### For the owner to decide
These aren't bugs, since README.md or NOTES.md allows them, but each could mislead. I saw each one.
1. **Should times be checked against the order of the lines?** One tag with a submit at 0, a
   completion at 5000, a submit at 3000 and a completion at 9000, in that order, gives 2 clean pairs
   and no anomaly. By the times it was reused. A tracer with a buffer for each CPU can write that.
2. **Should a malformed line count as a gap?** If a completion and its tag's next submit are both
   garbled, the two requests become one. Two of 5 microseconds gave one of 9 s, beside the two
   malformed lines.
3. **Should `--from` hide trouble in the warm-up?** This is NOTES.md's open question. A warm-up
   request can be listed as open under `0 submits: … 0 open`. And without `--lossy`, one completion
   that's dropped in the warm-up keeps its tag from being measured for the whole test.
4. **Should a report be final if no chunk was read?** A folder with only `0.trace.gz`, or `--first`
   past the last chunk, gives `Final report: 0 lines` and exit code 0, with no warning.
5. **Should these reports be final?** Each has exit code 0, with part of the trace left out:
   - An earlier chunk grows and is removed before the collector looks. There's no warning.
   - With `--once`, the last chunk is a symbolic link to a file that's still open for writing. Its
     requests in flight are listed as open, with no warning that the trace goes on.
   - The last chunk comes and goes while Linux is dropping the watch's events. Only the log warns.
   - A signal ends the trace in the middle of a record. Only the log says that this is why the
     report has an open request and a malformed line.

Two more that neither file mentions, and that don't give a wrong report:
- A chunk that links to a file inside the folder is refused as outside it if the link goes out and
  back, as `../t/raw/a` does. The report is incomplete.
- A program that opens a chunk for writing with `O_NONBLOCK` while the collector is running can get
  `EAGAIN`. That happened 6 times in 9 s of opening chunks in a tight loop.
