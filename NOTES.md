# Notes

## Open questions about the spec
- **When is a reused tag clean again?** The spec doesn't say. Here it's once each of its submits has had a completion, since until then a completion could belong to any of them. The cost: if the tracer drops a completion, every later request with that tag is flagged and none is measured.
- **What is a completion that's timed before its submit?** Here it's an anomaly, and not a latency "below one microsecond", so that a clock fault can't pass for a fast disk.
- **Do devices share tags?** Here they don't, as in the block layer: tag 7 on sda has nothing to do with tag 7 on sdb.
- **What does a trace look like, and how does it end?** The spec gives no record format, no order for the chunks and no way to ask for a report. README.md has the ones that were chosen.

## Rules that must always hold
1. A latency lands in bucket floor(log2) of its microseconds, on its own device, and one below a microsecond lands in bucket zero.
2. If a tag is submitted again before it completes, I'm told, and neither request becomes a latency.
3. The bucket counts add up to exactly the number of clean pairs.
4. I'm told of every completion that has no submit, and of every submit that's still open at the end.
5. Where the trace was cut into chunks makes no difference to the histograms or the anomalies.
6. Each chunk is read once and in order. If part of the trace couldn't be read, the report never passes for the whole.
