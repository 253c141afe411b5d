# iolat

iolat is for a storage engineer who is chasing slow disks on Linux. While a test runs, a tracer
writes a record for each request's submit and another for its completion, in numbered files called
*chunks*. iolat follows the folder that they arrive in, and pairs each submit with its completion.
It prints a histogram of each device's latencies, in buckets that double in width, and lists the
anomalies that it found, such as a request that never completed.

## Running it
These commands build the program, start it on an empty folder, write two chunks as a tracer would,
and end the trace. Run them from the top of this project.

    stet build
    mkdir tmp/traces
    tmp/main tmp/traces 2> tmp/events.log &
    sleep 1
    printf '0 sda 1 submit\n0 sda 2 submit\n5000 sda 1 comp' > tmp/traces/0.trace
    printf 'lete\n9000 sda 2 complete\n9500 sda 3 complete\n' > tmp/traces/1.trace
    kill -TERM $!; wait

The program then prints this report.

    Final report: 5 lines

    sda: 2 clean pairs
      bucket  microseconds  count
           2           4-7      1  ########################################
           3          8-15      1  ########################################

    1 anomaly
      line 5: orphan completion: sda tag 3 at 9500 ns

Tag 1's request took 5 microseconds and tag 2's took 9, while tag 3 had no submit. Now that the
trace has finished, `tmp/main --once tmp/traces` prints the same report and exits.

While the program is following a folder, you control it by signals. The log's first line has its
pid.
- Send SIGUSR1 to see an *interim* report of what has been read so far.
- Press Ctrl-C, or send SIGTERM or SIGHUP, to end the trace. The program reads what's in the folder,
  and prints the *final* report. If you signal again before that, it gives up.

If the program couldn't read the whole trace, its last report is called *incomplete*, and the log
says why.

| Option | What it does |
|-|-|
| `--once` | It reports on a finished trace, and exits. If the trace is seen to be still being written, the report is incomplete. |
| `--first N` | It starts at chunk N, and not at chunk 0. See [Starting later](#starting-later). |
| `--from NS` | It leaves out the requests that were submitted before a time. See [The warm-up](#the-warm-up). |
| `--lossy` | It keeps measuring though the tracer drops records. See [Dropped records](#dropped-records). |

Reports go to standard output. The log goes to standard error, and gets a line of JSON for each
anomaly as it's found. If you send the reports to a file, a dropped connection still leaves you the
final one. Under `nohup`, SIGHUP does nothing, and the run goes on.

The exit code is 0 if the whole trace was read, even with anomalies, 1 if it wasn't, 2 for a wrong
command line or a folder that can't be watched, and 3 if a report couldn't be written.

## Traces
Each line of a trace is `TIME DEVICE TAG submit` or `TIME DEVICE TAG complete`, or else a
[gap line](#gap-lines). TIME is a whole number of nanoseconds below 2^63, and DEVICE and TAG are
words of printable ASCII. Blank lines and lines that begin with `#` are skipped. Records count in
the order of their lines, and aren't sorted by time.

A chunk's name ends with its number and `.trace`, as in `0.trace` or `nvme-0001.trace`, and the
numbers count up by one. Chunks can be cut at any byte and can arrive in any order. To make chunks
of a tracer's output, pipe it into `split -b 10M -d -a 6 --additional-suffix=.trace - FOLDER/`.

A report can list these anomalies.

| Anomaly | Meaning |
|-|-|
| reused tag | A tag was submitted while it was still open. None of the overlapping requests becomes a latency. |
| orphan completion | A completion had no open submit. |
| open request | A submit was still open when the trace ended. |
| early completion | A completion is timed before its submit, so it gives no latency. It isn't listed if the tag was reused, or if the request spans a gap, is warm-up or may have been truncated by `--first`. |
| malformed line | A line is neither a record nor a gap, and was skipped. |
| gap | A line says that records may be missing here. |

The program reads about 10 million records a second. Its memory grows with the anomalies, the open
requests, the number of chunks and the longest line, and not with the clean pairs.

## Limits
Each of these can give you a report that looks right and isn't.
- **Empty the folder before each test.** A second, shorter test in the same folder overwrites only
  the first chunks, and is joined to those that the first test left over.
- **Use `--once` only when the tracer has finished.** If the last chunk is another user's or is a
  symbolic link, the report can be final even though that chunk is still open for writing.
- **Give each trace its own folder.** Chunks with different prefixes are one sequence, so
  `cpu0.trace` and `cpu1.trace` are read one after the other, as chunks 0 and 1.
- **Spell a gap's device as the records do.** `gap /dev/sda` is listed as an anomaly, but does
  nothing for `sda`, so a request that spans it is still measured.
- **Look into any malformed lines.** They aren't taken for gaps. If a completion and its tag's next
  submit are both garbled, the two requests become one, which looks slow.

A `.trace` file with no number, such as `0a.trace` from `split -x`, isn't read. If one is there when
the trace ends, the log names it and the report is incomplete. The numbered chunks are still read,
so the pairs in such a report may span what was skipped, and its anomalies may not be real.

[NOTES.md](NOTES.md) has the rules for rarer cases, such as chunks that are changed or renamed.

## Starting later
A chunk can begin inside a record, and the digits that are left of a time look like a whole one. So
with `--first` above 0, a submit on line 1 is never measured, whatever the earlier chunks hold. That
can cost one real request.
- It's treated like a request that spans a gap. It stays open, and can be flagged as reused or open.
  Its completion ends it with no anomaly, and `--lossy` counts it as discarded.
- Line 1's time may be shown truncated, in the report and in the log. As written, it still decides
  whether the request is warm-up.
- The log warns once, with `time may be cut` and the line. That isn't an anomaly, and changes
  neither the title nor the exit code.

## The warm-up
`--from NS` leaves out the requests that were submitted before NS, which is a time on the trace's
own clock, in whole nanoseconds below 2^63. It's 0 by default, which leaves out nothing. If the
clock starts at 0, `--from 30000000000` leaves out the first 30 seconds. The option works live, and
with `--once`, `--first` and `--lossy`.
- A warm-up request isn't a clean pair, and is in no bucket, in no figure of the count of submits,
  and not among an interim report's requests in flight. Its completion causes no anomaly, whatever
  its time.
- Only the submit's own time decides, wherever its line is. One at exactly NS isn't warm-up.
- A device that has only warm-up requests keeps its heading, with 0 clean pairs.
- The option has no effect on line numbers, the count of lines, malformed lines, gaps or the exit
  code.
- Unless NS is 0, each report's first line ends as in
  `Final report: 8 lines, warm-up until 5000 ns`.

Trouble during the warm-up is still reported: a reused tag, an orphan completion, and a request
that's still open at the end, which an incomplete report counts as in flight. So with `--lossy`, a
report can list more open requests than its counts of submits have. And a later request that
overlaps a warm-up one on its tag isn't measured.

## Dropped records
### `--lossy`
Normally a reused tag stays spoiled until each of its submits has had a completion, so one dropped
completion spoils it for good. With `--lossy` you promise that a device never has one tag in flight
twice, so a repeat means a dropped completion. It works live, and with `--once` and `--first`.
- A submit whose tag is open is still a reused tag, and names the line of the submit that it
  replaces.
- The replaced request is *lost*. It's no longer open or in flight, and isn't listed again.
- The new request isn't measured either. The tag's next completion ends it, with no anomaly whatever
  its time, and the tag is clean again. A further completion is an orphan.

So if only completions are dropped, every latency is real, and each drop costs one anomaly and two
requests at most.

With `--lossy`, every report has a line under each device's heading that says how much of its work
the histogram covers:

    sda: 3 clean pairs
      7 submits: 3 measured, 1 lost, 2 discarded, 1 open

*Measured* is the clean pairs. *Discarded* is the requests that a completion ended without a
latency: after a reuse, a gap or a time that `--first` may have truncated, or by an early
completion. *Open* is those still open or in flight. With `--from`, no figure includes the warm-up.

### Gap lines
Where the tracer overflowed, write the line `gap` if records of any device may be missing, or
`gap DEVICE` if just that device's may be. Blanks and DEVICE are as in a record, and near misses
such as `Gap` or `gap sda sdb` are malformed. Gap lines work with or without `--lossy`.
- Each is an anomaly, listed as `line 5: gap: all devices` or `line 5: gap: sda`. It's logged as
  `gap`, with its line and any device.
- A request that's open on such a device at the gap is never measured. It stays open, since it may
  have hung, so its tag can still be flagged as reused or listed as open at the end. A completion
  ends it with no anomaly, whatever its time.
- A gap frees no tag, and a later submit on a free tag is measured as usual.
- A gap adds no device to the report, and changes neither its title nor the exit code.

100,000 gaps among 100,000 open requests take under a second.

### What dropped records can still do
- A latency can be wrong if the promise of `--lossy` is false, or if submits are dropped with no gap
  line. So put the gap line where the records are missing, before any that came after them.
- A request that really was slow is discarded too if it spans a gap. Slow requests are the likeliest
  to span one, so a histogram with gaps can look better than the disk was.
- Without `--lossy`, a completion that's dropped in a gap still spoils its tag for good.

## Waiting for a writer
The next chunk isn't read until this one's writer has closed it. For a symbolic link, it's the
target's writer that counts. Linux only tells root and a file's owner whether it's open. For anyone
else, a link counts as closed, and so does a file unless the program has seen a write to it since
its last close. Once a wait has held up the next chunk for two seconds, the log warns
`waiting for a chunk's writer`, with the awaited chunk's name. It does so once for each chunk, with
or without `--once`.

Linux also reports a write when just a file's time is set, as by `touch -c -m`. The program ignores
a write that gave a chunk a new time and kept its size. But it can't tell if it hadn't looked at the
chunk between the last real write and the touch, or if the time stayed the same. Then it goes on
waiting, even after the first signal to stop. To end that wait, open the chunk for writing and close
it, as a plain `touch` does, or signal again for an incomplete report.

## What's proved
A *clean pair* is a submit and its completion, unless the tag was reused, the request spans a gap
or is warm-up, `--first` may have truncated the submit's time, or the completion is timed before the
submit.

These rules about the histograms and the anomalies are proved.
- A line counts as a record or a gap exactly if it has the format above, and a record goes to its
  own device.
- Each device's histogram counts exactly its clean pairs, each in bucket floor(log2) of its
  microseconds, or in bucket zero if that's below one. So the counts add up to the clean pairs.
- A latency is only measured when just one submit could match the completion, so never for a tag
  that was reused while it was open. With `--lossy`, that takes your promise as true.
- No latency spans a gap line for its device.
- No histogram holds a request that was submitted before `--from`, and each later request gets the
  latency that it would without the option. The option adds no anomaly, and hides none but the early
  completions of warm-up requests.
- With `--first` above 0, no latency is measured from line 1, and each request on a later line gets
  the latency that it would from the same bytes without the option.
- With `--lossy`, a tag has one open submit at most. Each submit from `--from` on is counted exactly
  once, as measured, lost, discarded or open, and no other is counted.
- The anomalies are exactly those in the table above, each listed once with its line number.
- A submit that never completes is listed as an open request. With `--lossy`, if a later submit
  replaced it, that submit's reused tag names it instead.
- The same bytes give the same histograms and anomalies, wherever they were cut, both so far and at
  the end.

Those rules are about the bytes that were read, and go by the order of the lines. A reuse that shows
only in the times isn't noticed.

These rules about the chunks are proved too.
- Chunks are opened in the order of their numbers, with no number skipped or opened twice. It's only
  tested that a file isn't read again under a later number.
- A report is only called final if every chunk that the program had heard of when the trace was
  ended has been opened, even one whose file has gone since. With `--once`, that goes for every
  chunk that it heard of during the run.
- A report isn't called final if listing the folder, or reading on in a chunk, has failed.

The proofs say nothing about a run that panics or runs out of memory.

## What's only tested
- The reports and the log show what was found, and the exit code is right. On randomly drawn traces,
  the printed counts are read back, added up and compared with a plain model, as are the printed and
  logged anomalies.
- Each option on the command line turns its rules on, and `--from 0` leaves out nothing.
- The count of requests in flight is right.
- With `--lossy`, every latency is the real one if each drop is a completion or has a gap line, and
  a dropped completion costs one anomaly and two requests at most. This is tested on drawn disks and
  tracers.
- Many gaps are quick to read.
- A chunk's number is read correctly from its name, and each of its bytes is read once, in order, to
  its end.
- The program hears of every chunk, and a whole trace does get a final report. NOTES.md has the one
  known case in which it can't hear of a chunk.
- The trace ends with the chunks that were there, however fast more arrive.
- A file with no number makes the report incomplete. With `--once`, so does a last chunk that has
  grown, or that the program can tell is still open.
- All the chunks come from one folder, wherever its path comes to lead.
- The right writers are waited for, and the log warns of a long wait and of a time that may be
  truncated.
- The program copes with racing writers, links, signals, hangups and failing reads.

The program checks as it runs that no chunk has changed since it was read, within the limits in
NOTES.md. That check is tested on drawn rewrites, replacements, renames and removals, and on changes
that leave a file's times alone, as those through `mmap` can.

## Checking a change
`stet prove` proves the claims, and `stet test --scripts` runs the tests. Each module's tests are
beside it in src/, and those in src/end_to_end/ run the whole program on a simulated machine. The
scripts in test/ run the built program on the real one. One of them needs python3, and one skips its
scene of another user's chunk unless it's run as root.
