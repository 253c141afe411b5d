# iolat

Follows a folder of block-layer trace chunks on Linux, pairs each submit with its completion, and
prints a log2 latency histogram for each device, with the anomalies that it found.

Build it with `stet build`, which writes tmp/main. Then:

    mkdir traces
    tmp/main traces 2> events.log &
    sleep 1
    printf '0 sda 1 submit\n0 sda 2 submit\n5000 sda 1 comp' > traces/0.trace
    printf 'lete\n9000 sda 2 complete\n9500 sda 3 complete\n' > traces/1.trace
    kill -TERM $!; wait

prints

    Final report: 5 lines

    sda: 2 clean pairs
      bucket  microseconds  count
           2           4-7      1  ########################################
           3          8-15      1  ########################################

    1 anomaly
      line 5: orphan completion: sda tag 3 at 9500 ns

| To | Do |
|-|-|
| See a report so far | Send SIGUSR1. The log's first line has the pid |
| End the trace, and see the final report | Press Ctrl-C or send SIGTERM. It first reads what's in the folder, unless you do so again |
| Report on a finished trace | `tmp/main --once traces` |
| Start at a chunk other than 0 | `tmp/main --first 1 traces` |

Reports go to standard output. Standard error gets a line of JSON for each anomaly as it's found.
The exit code is 0 if the whole trace was read, even with anomalies, 1 if it wasn't, 2 for a wrong
command line or a folder that can't be watched, and 3 if a report couldn't be written.

## Traces
Each line is `TIME DEVICE TAG submit` or `TIME DEVICE TAG complete`. TIME is a whole number of
nanoseconds below 2^63, and DEVICE and TAG are words of printable ASCII. Blank lines and lines that
begin with `#` are skipped.

A chunk's name ends with its number and `.trace`, as in `0.trace` or `nvme-0001.trace`, and the
numbers count up by one. Chunks can be cut at any byte and can arrive in any order. To pipe a tracer
in, use `split -b 10M -d -a 6 --additional-suffix=.trace - traces/`.

| Anomaly | Meaning |
|-|-|
| reused tag | A submit whose tag was still open. None of the overlapping requests becomes a latency |
| orphan completion | A completion with no open submit |
| open request | A submit that's still open when the trace ends |
| early completion | A completion that's timed before its submit, which gives no latency |
| malformed line | A line that isn't a record, and is skipped |

It reads about 10 million records a second. Memory grows with the anomalies, the open requests, the
number of chunks and the longest line, and not with the clean pairs.

## What's proved
- Each device's histogram counts exactly its clean pairs, each in bucket floor(log2) of its
  microseconds, or in bucket zero if that's below one. So the counts add up to the clean pairs.
- A latency is only measured when just one submit could match the completion, so never for a tag
  that was reused while it was open.
- A record that's passed on for pairing goes to its own device, and is added to the anomalies if
  it's a reused tag or an orphan completion.
- The same bytes give the same lines, wherever they were cut.

## What's only tested
- Parsing each line and passing its record on.
- Listing the open requests, early completions and malformed lines.
- The text of the reports and the log.
- That the histograms and anomalies as a whole don't depend on the cuts, and match a plain model.
- All that touches the system: the order of the chunks, racing writers, signals and failing reads.
