# iolat

Follows a folder of block-layer trace chunks on Linux, pairs each submit with its completion, and
prints a log2 latency histogram for each device, with the anomalies that it found.

Build it with `stet build`, which writes tmp/main. Then:

    mkdir traces
    tmp/main traces 2> events.log &
    sleep 1
    printf '0 sda 1 submit\n0 sda 2 submit\n5000 sda 1 comp' > traces/0.trace
    printf 'lete\n9000 sda 2 complete\n9500 sda 3 complete\n' > traces/1.trace
    kill -TERM $!; wait

prints

    Final report: 5 lines

    sda: 2 clean pairs
      bucket  microseconds  count
           2           4-7      1  ########################################
           3          8-15      1  ########################################

    1 anomaly
      line 5: orphan completion: sda tag 3 at 9500 ns

| To | Do |
|-|-|
| See a report so far | Send SIGUSR1. The log's first line has the pid |
| End the trace, and see the final report | Press Ctrl-C, or send SIGTERM or SIGHUP. It first reads what's in the folder, unless you do so again |
| Report on a finished trace | `tmp/main --once traces`. If it's seen to be still being written, the report is incomplete |
| Start at a chunk other than 0 | `tmp/main --first 1 traces`, and see [Starting later](#starting-later) |
| Leave out the first 30 s of a clock that starts at 0 | `tmp/main --from 30000000000 traces`, and see [The warm-up](#the-warm-up) |
| Keep measuring though the tracer drops records | `tmp/main --lossy traces`, and see [Dropped records](#dropped-records) |

Reports go to standard output. Standard error gets a line of JSON for each anomaly as it's found.
Send the reports to a file, and a dropped connection still leaves you the final one. Under `nohup`,
SIGHUP does nothing, and the run goes on.

The exit code is 0 if the whole trace was read, even with anomalies, 1 if it wasn't, 2 for a wrong
command line or a folder that can't be watched, and 3 if a report couldn't be written.

## Traces
Each line is `TIME DEVICE TAG submit` or `TIME DEVICE TAG complete`, or else a gap line. TIME is a
whole number of nanoseconds below 2^63, and DEVICE and TAG are words of printable ASCII. Blank lines
and lines that begin with `#` are skipped.

A chunk's name ends with its number and `.trace`, as in `0.trace` or `nvme-0001.trace`, and the
numbers count up by one. Chunks can be cut at any byte and can arrive in any order. To pipe a tracer
in, use `split -b 10M -d -a 6 --additional-suffix=.trace - traces/`.

A `.trace` file with no number, such as `0a.trace` from `split -x`, isn't read. If one is there when
the trace ends, the log names it and the report is incomplete. The numbered chunks are still read,
so beware: the pairs in such a report may span what was skipped, and its anomalies may not be real.

| Anomaly | Meaning |
|-|-|
| reused tag | A submit whose tag was still open. None of the overlapping requests becomes a latency |
| orphan completion | A completion with no open submit |
| open request | A submit that's still open when the trace ends |
| early completion | A completion that's timed before its submit, which gives no latency. Not if the tag was reused, or the request spans a gap, is warm-up or may have been cut by `--first` |
| malformed line | A line that isn't a record or a gap, and is skipped |
| gap | A line that says that records may be missing here |

It reads about 10 million records a second. Memory grows with the anomalies, the open requests, the
number of chunks and the longest line, and not with the clean pairs.

### Waiting for a writer
The next chunk isn't read until this one's writer has closed it, or for a symbolic link, its target.
Linux only tells root and a file's owner whether it's open. For anyone else, a link counts as closed,
and so does a file unless the collector has seen a write to it since its last close. Once a wait has
held up the next chunk for two seconds, the log warns `waiting for a chunk's writer`, with the awaited
chunk's name. It does so once for each chunk, with or without `--once`.

Linux also reports a write when just a file's time is set, as by `touch -c -m`. The collector ignores
a write that gave a chunk a new time and kept its size. But it can't tell if it hadn't looked at the
chunk between the last real write and the touch, or if the time stayed the same. Then it goes on
waiting, even after the first signal to stop. To end that wait, open the chunk for writing and close
it, as a plain `touch` does, or signal again for an incomplete report.

## Starting later
A chunk can begin inside a record, and the digits that are left of a time look like a whole one. So
with `--first` above 0, a submit on line 1 is never measured, whatever the earlier chunks hold. That
can cost one real request.
- It's treated like a request that spans a gap. It stays open, and can be flagged as reused or open.
  Its completion ends it with no anomaly, and `--lossy` counts it as discarded.
- Line 1's time may be shown cut short, in the report and in the log. As written, it still decides
  whether the request is warm-up.
- The log warns once, with `time may be cut` and the line. That isn't an anomaly, and changes neither
  the title nor the exit code.

## The warm-up
`--from NS` leaves out the requests that were submitted before NS, which is a time on the trace's
own clock, in whole nanoseconds below 2^63. It's 0 by default, which leaves out nothing. It works
live, and with `--once`, `--first` and `--lossy`.
- A warm-up request isn't a clean pair, and is in no bucket, in no figure of the count of submits,
  and not among an interim report's requests in flight. Its completion causes no anomaly, whatever
  its time.
- Only the submit's own time decides, wherever its line is. One at exactly NS isn't warm-up.
- A device that has only warm-up requests keeps its heading, with 0 clean pairs.
- Line numbers, the count of lines, malformed lines, gaps and the exit code are as without it.
- Unless NS is 0, each report's first line ends as in `Final report: 8 lines, warm-up until 5000 ns`.

Trouble during the warm-up is still reported: a reused tag, an orphan completion, and a request
that's still open at the end, which an incomplete report counts as in flight. So with `--lossy`, a
report can list more open requests than its counts of submits have. And a later request that
overlaps a warm-up one on its tag isn't measured.

## Dropped records
### `--lossy`
Normally a reused tag stays spoiled until each of its submits has had a completion, so one dropped
completion spoils it for good. With `--lossy` you promise that a device never has one tag in flight
twice, so a repeat means a dropped completion. It works live, and with `--once` and `--first`.
- A submit whose tag is open is still a reused tag, and names the line of the submit that it replaces.
- The replaced request is *lost*. It's no longer open or in flight, and isn't listed again.
- The new request isn't measured either. The tag's next completion ends it, with no anomaly whatever
  its time, and the tag is clean again. A further completion is an orphan.

So if only completions are dropped, every latency is real, and each drop costs one anomaly and two
requests at most.

With `--lossy`, every report has a line under each device's heading that says how much of its work
the histogram covers:

    sda: 3 clean pairs
      7 submits: 3 measured, 1 lost, 2 discarded, 1 open

*Measured* is the clean pairs. *Discarded* is the requests that a completion ended without a latency:
after a reuse, a gap or a cut by `--first`, or by an early completion. *Open* is those still open or
in flight. With `--from`, no figure includes the warm-up.

### Gap lines
Where the tracer overflowed, write the line `gap` if records of any device may be missing, or
`gap DEVICE` if just that device's may be. Blanks and DEVICE are as in a record, and near misses such
as `Gap` or `gap sda sdb` are malformed. Gap lines work with or without `--lossy`.
- Each is an anomaly, listed as `line 5: gap: all devices` or `line 5: gap: sda`. It's logged as
  `gap`, with its line and any device.
- A request that's open on such a device at the gap is never measured. It stays open, since it may
  have hung, so its tag can still be flagged as reused or listed as open at the end. A completion
  ends it with no anomaly, whatever its time.
- A gap frees no tag, and a later submit on a free tag is measured as usual.
- A gap adds no device to the report, and changes neither its title nor the exit code.

100,000 gaps among 100,000 open requests take under a second.

### Limits
- A latency can be wrong if the promise of `--lossy` is false, or if submits are dropped with no gap
  line. So put the gap line where the records are missing, before any that came after them.
- A request that really was slow is discarded too if it spans a gap. Slow requests are the likeliest
  to span one, so a histogram with gaps can look better than the disk was.
- Without `--lossy`, a completion that's dropped in a gap still spoils its tag for good.

## What's proved
A *clean pair* is a submit and its completion, unless the tag was reused, the request spans a gap
or is warm-up, `--first` may have cut the submit, or the completion is timed before the submit.

About the histograms and the anomalies:
- A line counts as a record or a gap exactly if it has the format above, and a record goes to its
  own device.
- Each device's histogram counts exactly its clean pairs, each in bucket floor(log2) of its
  microseconds, or in bucket zero if that's below one. So the counts add up to the clean pairs.
- A latency is only measured when just one submit could match the completion, so never for a tag
  that was reused while it was open. With `--lossy`, that takes your promise as true.
- No latency spans a gap line for its device.
- No histogram holds a request that was submitted before `--from`, and each later request gets the
  latency that it would without the option. The option adds no anomaly, and hides none but the early
  completions of warm-up requests.
- With `--first` above 0, no latency is measured from line 1, and each request on a later line gets
  the latency that it would from the same bytes without the option.
- With `--lossy`, a tag has one open submit at most. Each submit from `--from` on is counted exactly
  once, as measured, lost, discarded or open, and no other is counted.
- The anomalies are exactly those in the table above, each listed once with its line number.
- A submit that never completes is listed as an open request. With `--lossy`, if a later submit
  replaced it, that submit's reused tag names it instead.
- The same bytes give the same histograms and anomalies, wherever they were cut, both so far and at
  the end.

Those rules are about the bytes that were read, and go by the order of the lines. A reuse that shows
only in the times isn't noticed.

About the chunks:
- They're opened in the order of their numbers, with no number skipped or opened twice. That a file
  isn't read again under a later number is only tested.
- A report is only called final if every chunk that the collector had heard of when the trace was
  ended has been opened, even one whose file has gone since. With `--once`, that goes for every
  chunk that it heard of during the run.
- A report isn't called final if listing the folder, or reading on in a chunk, has failed.

The proofs say nothing about a run that panics or runs out of memory.

## What's only tested
- That the reports and the log show what was found, and that the exit code is right. On drawn
  traces, the printed counts are read back, added up and compared with a plain model, as are the
  printed and logged anomalies.
- That each option on the command line turns its rules on.
- The count of requests in flight, and that with `--from 0` or without the option, a report is as it
  was before there was one.
- That with `--lossy` every latency is the real one if each drop is a completion or has a gap line,
  and what a dropped completion costs. This is tested on drawn disks and tracers.
- That a trace with no gap line gets the same report without `--lossy` as it did before there were
  gap lines, and that many gaps are quick.
- Reading a chunk's number from its name, and reading each of its bytes once, in order, to its end.
- That the collector hears of every chunk, and that a whole trace does get a final report. NOTES.md
  has the one known case in which it can't hear of a chunk.
- That the trace ends with the chunks that were there, however fast more arrive.
- That a file with no number makes the report incomplete, and that with `--once` so does a last
  chunk that's still open or has grown.
- That all the chunks come from one folder, wherever its path comes to lead.
- Which writers are waited for, and the log's warnings of a long wait and of a time that may be cut.
- The rest of what touches the system: racing writers, links, signals, hangups and failing reads.

That a chunk hasn't changed since it was read is checked as the collector runs, within the limits in
NOTES.md. That check is tested on drawn rewrites, replacements, renames and removals, and on changes
that leave a file's times alone, as those through `mmap` can.
