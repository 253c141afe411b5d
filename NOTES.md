# Notes

## Open questions about the spec
None.

## Rules that must always hold
1. A latency lands in bucket floor(log2) of its microseconds, on its own device, and one below a microsecond lands in bucket zero.
2. If a tag is submitted again before it completes, I'm told, and neither request becomes a latency. Nor does a request that spans a gap on its device, that was submitted before the time of `--from`, or whose time `--first` truncated.
3. The bucket counts add up to exactly the number of clean pairs.
4. I'm told of every completion that has no submit, and of every submit that's still open at the end. With `--lossy`, a submit that was replaced is lost and not open, and its reused tag names it.
5. Where the trace was cut into chunks makes no difference to the histograms or the anomalies.
6. A final report has what my chunks held, each chunk once and in order, within the limits below and in README.md. If part of the trace that I asked for couldn't be read, or the collector can tell that it left some out, the report isn't final and the exit code isn't 0.
7. A report never mixes the chunks of two folders.
8. With `--lossy`, each submit from the time of `--from` on is counted exactly once, as measured, lost, discarded or open, and no other is counted.

## Other rules
### Records
- Line numbers run through the whole trace, and the last line needs no newline.
- Tags are compared as text, so `7` and `07` differ. Devices don't share them: tag 7 on sda has nothing to do with tag 7 on sdb.
- Without `--lossy`, if only some of a reused tag's submits complete, the oldest are the ones listed as open.
- A request spans a gap if the gap's line is between its two records, whatever their times.
- An interim or incomplete report counts open submits as "in flight", and not as anomalies. An interim report covers what's been read so far, which during a backlog isn't yet all that's in the folder.

### Which chunks are read
- Hidden files, subfolders with no number, other suffixes and chunks below `--first` are ignored. A folder with no chunks is a trace of 0 lines.
- A `.trace` file with no number that's there when the trace ends makes the report incomplete even if it's empty, or is removed while the rest is being read. One that was renamed or removed before then only gets a warning. A link counts as such a file unless it leads to a subfolder, and a number of 2^63 or more counts as none.
- Reading waits at a missing number, which includes a chunk that was removed or renamed before it was read, even the last one. So a temporary name mustn't look like a chunk's. If it's still missing at the end, the report is incomplete.
- A chunk is read as it grows, so it may only be appended to. The end of the trace waits for the writer of each chunk but the last, which is read as far as it has got when its turn comes.
- The trace ends with the highest chunk that's known at the signal to stop, or at the start of `--once`. Later chunks aren't read. The log warns if there are any, if a `.trace` file with no number has come since, or if the last chunk has grown or is still open. With `--once` the report is then incomplete. After a signal it's still final, and may show that early end as open requests and a malformed line.
- A chunk can be removed once the next one is being read. If it's removed or moved sooner, the collector can't wait for its writer. So it keeps the last 8 such chunks open, which holds their space on the disk, and the report is incomplete if one of those changes. The collector itself changes no file, and saves nothing, so a new run starts over.

### Changes to the chunks and the folder
- The run ends at once, with an incomplete report, if two chunks have one number, a chunk isn't a readable file (as with a link to nothing or to a file outside the folder), the folder is removed, or a chunk that's been read is replaced or changes. So it does when the turn comes of a later number that such a chunk was renamed to. A subfolder that's named like a chunk ends it too, but one that's made during the run may only be found at the next signal.
- A file that comes with the number of a chunk that's been read ends the run even if it's gone again before the collector looks. A chunk's own renames within the folder don't count, but one that's moved out, moved back and removed between two looks does. The watch doesn't report on a link's target, so one that's replaced and then removed can be missed.
- A copy of a chunk that's been read, or a link to it, is a chunk of its own. A chunk that gets a later number by way of another folder, or while the watch drops events, is known by its inode and birth time. On a disk with no birth times its modification time stands in, so it then counts twice if it was also touched. A new file with the same inode and time ends the run, unless the watch saw the old one removed.
- To notice a change, a chunk that has been touched is read again and compared by checksum. For the current chunk that's put off until it's left behind or the trace ends, unless its last bytes change. A write to an earlier chunk is missed if the chunk is removed before the collector looks, or if it keeps the size and comes within a few milliseconds of the write before. The report can then be final.
- A write through a memory mapping needn't change a file's times. So a chunk is also read again after a writer closes it, and before it's left behind or the trace ends if it may have had a writer. Such a write can still be missed in an earlier chunk whose close the watch hasn't reported by the end: one that's still mapped, is behind a link, or was closed among dropped events. So can one behind a link that's mapped and closed between two looks, or in another user's last chunk that's still mapped when it's read at the end.
- Linux drops the watch's events after some 16,000 changes while the collector is suspended or far behind. The log warns, and the report can still be final, since a fresh look finds every chunk that's still there and every missing number. But if the trace's last chunks, or a chunk's replacement, were both written and removed among the dropped events, nothing shows that they existed, and rule 6 can't be kept.
- Only the folder that the path led to at the start is read. If the path comes to lead to another, the run ends with an incomplete report. The collector looks twice a second, at each signal and at the end, so it can miss a path that leads elsewhere only between two looks.
- Renaming the folder itself ends the run with an incomplete report, even if it's renamed back at once. If the path leads nowhere because a link in it was removed or a folder above was renamed, the run goes on, and the path can be put back. But the run ends if a signal or the end of the trace comes first, or if meanwhile a file in the folder is renamed or removed, or a chunk that's a link is looked at.

### Output and signals
- If the log can't be written, as when its terminal has gone, its lines are lost. That changes neither the report nor the exit code.
- A signal to stop doesn't cut off a report that nobody is reading, so behind a stalled pipe only a signal such as SIGKILL ends the run.
- Signals to stop that come within 200 ms of each other count as one, and so may a later one if the collector has been too busy to look since. With `--once`, the first one gives up.
