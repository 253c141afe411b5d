# Notes

## Open questions about the spec
None.

## Rules that must always hold
1. A latency lands in bucket floor(log2) of its microseconds, on its own device, and one below a microsecond lands in bucket zero.
2. If a tag is submitted again before it completes, I'm told, and neither request becomes a latency.
3. The bucket counts add up to exactly the number of clean pairs.
4. I'm told of every completion that has no submit, and of every submit that's still open at the end. With `--lossy`, a submit that was replaced is lost and not open, and its reused tag names it.
5. Where the trace was cut into chunks makes no difference to the histograms or the anomalies.
6. Each chunk counts once, and in order. If part of the trace couldn't be read, the report never passes for the whole.
7. If the collector can tell that it left out part of the trace that I asked for, the report isn't final and the exit code isn't 0.
8. A report never mixes the chunks of two folders.
9. No latency spans a gap on its device, or comes from either request of a reused tag, wherever the chunks are cut.
10. With `--lossy`, each submit from the time of `--from` on is counted exactly once, as measured, lost, discarded or open, and no other is counted.
11. Without `--lossy`, the rules for dropped records change nothing in the report on a trace with no gap line.
12. No histogram holds a request that was submitted before the time of `--from`, wherever the chunks are cut.
13. With `--from 0`, or without the option, the rules for the warm-up change nothing in any report.
14. No latency comes from a time that `--first` cut short.
15. A final report has what my chunks held, each chunk once, within the limits below and in README.md.
16. Checking for changes doesn't slow the reading of a finished trace.

## Other rules
- README.md gives the format of the records, the order of the chunks, the ways to ask for a report, and the rules for `--lossy`, gap lines, the count of submits, `--from` and `--first`.
- Records count in the order that they're written, and aren't sorted by time. Line numbers run through the whole trace, and the last line needs no newline.
- Tags are compared as text, so `7` and `07` differ. Devices don't share them: tag 7 on sda has nothing to do with tag 7 on sdb.
- Without `--lossy`, a reused tag is clean again once each of its submits has had a completion, since until then a completion could belong to any of them. So if the tracer drops a completion, every later request with that tag is flagged and none is measured, even after a gap line. With `--lossy`, the tag's next completion makes it clean.
- A completion that's timed before its submit is an anomaly, and not a latency below one microsecond, so that a clock fault can't pass for a fast disk. If the tag was reused, or the request spans a gap, is warm-up or may have been cut by `--first`, its time isn't looked at.
- Without `--lossy`, if only some of a reused tag's submits complete, the oldest are the ones listed as open.
- `--from` doesn't hide a warm-up request that hangs or whose tag is reused.
- A warm-up request holds its tag like any other, so a request that overlaps it on that tag isn't measured. With `--lossy`, each of the two is counted or left out by its own submit's time.
- A completion with no submit is an orphan even if it's timed before `--from`, since only a submit's time makes a request warm-up.
- A request spans a gap if the gap's line is between its two records, whatever their times. A malformed line isn't a gap, and a gap isn't something that the collector left out, so rules 6 and 7 don't apply to it.
- An interim or incomplete report counts open submits as "in flight", and not as anomalies. An interim report leaves the warm-up out of that count. It covers what's been read so far, which during a backlog isn't yet all that's in the folder.
- A chunk is read as it grows, so it may only be appended to. It's left behind once the next one exists and its writer has closed it. The end of the trace waits for that close too, but not for the last chunk's, which is read as far as it has got when its turn comes.
- The trace ends with the highest chunk that's known at the signal to stop, or at the start of `--once`. Later chunks aren't read. The log warns if there are any, if a `.trace` file with no number has come since, or if the last chunk has grown or is still open. With `--once` the report is then incomplete. After a signal it's still final, and may show the cut as open requests and a malformed line.
- README.md says how the collector tells whether a chunk's writer has finished. If the last chunk is a symbolic link, it counts as closed, so `--once` is final unless it grows.
- Reading waits at a missing number, which includes a chunk that was removed or renamed before it was read, even the last one. So a temporary name mustn't look like a chunk's. If it's still missing at the end, the report is incomplete.
- The run ends at once, with an incomplete report, if two chunks have one number, a chunk isn't a readable file (as with a link to nothing or to a file outside the folder), the folder is removed, or a chunk that's been read is replaced or changes. So it does when the turn comes of a later number that such a chunk was renamed to. A subfolder that's named like a chunk ends it too, but one that's made during the run may only be found at the next signal.
- A file that comes with the number of a chunk that's been read ends the run even if it's gone again before the collector looks. A chunk's own renames within the folder don't count, but one that's moved out, moved back and removed between two looks does. The watch doesn't report on a link's target, so one that's replaced and then removed can be missed.
- A copy of a chunk that's been read, or a link to it, is a chunk of its own. A chunk that gets a later number by way of another folder, or while the watch drops events, is known by its inode and birth time. On a disk with no birth times its modification time stands in, so it then counts twice if it was also touched. A new file with the same inode and time ends the run, unless the watch saw the old one removed.
- Only the folder that the path led to at the start is read. If the path comes to lead to another, the run ends with an incomplete report. The collector looks twice a second, at each signal and at the end, so it can miss a path that goes away and comes back. A path that leads nowhere ends the run too, at the latest at the next signal, unless it's put back first.
- To notice a change, a chunk that has been touched is read again and compared by checksum. For the current chunk that's put off until it's left behind or the trace ends, unless its last bytes change. A write to an earlier chunk is missed if the chunk is removed before the collector looks, or if it keeps the size and comes within a few milliseconds of the write before. The report can then be final.
- A write through a memory mapping needn't change a file's times. So a chunk is also read again after a writer closes it, and before it's left behind or the trace ends if it may have had a writer. Such a write can still be missed in an earlier chunk whose close the watch hasn't reported by the end: one that's still mapped, is behind a link, or was closed among dropped events. So can one behind a link that's mapped and closed between two looks, or in another user's last chunk that's still mapped when it's read at the end.
- Linux drops the watch's events after some 16,000 changes while the collector is suspended or far behind. The log warns, and the report can still be final, since a fresh look finds every chunk that's still there and every gap. But if the trace's last chunks, or a chunk's replacement, were both written and removed among the dropped events, nothing shows that they existed, and rule 6 can't be kept.
- A chunk can be removed once the next one is being read. If it's removed or moved sooner, the collector can't wait for its writer. So it keeps the last 8 such chunks open, which holds their space on the disk, and the report is incomplete if one of those changes. The collector itself changes no file, and saves nothing, so a new run starts over.
- A `.trace` file with no number makes the report incomplete if it's there when the trace ends, even if it's empty or is removed while the rest is being read. One that was renamed or removed before then only gets a warning. A link counts as such a file unless it leads to a subfolder, and a number of 2^63 or more counts as none.
- Hidden files, subfolders with no number, other suffixes and chunks below `--first` are ignored. A folder with no chunks is a trace of 0 lines.
- If the log can't be written, as when its terminal has gone, its lines are lost. That changes neither the report nor the exit code.
- A signal to stop doesn't cut off a report that nobody is reading, so behind a stalled pipe only a signal such as SIGKILL ends the run.
- Signals to stop that come within 200 ms of each other count as one, and so may a later one if the collector has been too busy to look since. With `--once`, the first one gives up.
