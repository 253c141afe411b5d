import ./device { Stamp }
import ./findings { Anomaly, Subject }
import ./model { Disk, Expected, Line, Tag, write_trace }

pub fn collect(trace: Str, measuring: Measuring = Measuring {}) -> Collector {
  var collector = Collector.new(measuring)
  collector.add(trace)
  collector
}

test "a request pairs across pieces, and the last line needs no newline" {
  var collector = collect("1000 sda 7 sub")
  for piece in ["mit\n50", "00 sda 7 complete"] { collector.add(piece) }
  found = collector.finish()
  expect found.devices["sda"].histogram.counts[2] == 1
  expect found.anomalies.is_empty() and found.line_count == 2
}

test "devices don't share tags" {
  found = collect("1 sda 7 submit\n2 sdb 7 complete\n").finish()
  expect found.anomalies == [
    :orphan_completion(Subject { device: "sdb", tag: "7", stamp: Stamp { line: 2, time: 2 } }),
    :open_request(Subject { device: "sda", tag: "7", stamp: Stamp { line: 1, time: 1 } }),
  ]
}

fn summary_of(found: Findings) -> Expected {
  var buckets = List<(Text, Int)>()
  for name, state in found.devices {
    for bucket, count in state.histogram.counts { buckets.grow_by(count, (name, bucket)) }
  }

  anomalies: List<(Int, Text)> = found.anomalies.map(anomaly => (anomaly.line(), word_for(anomaly)))
  Expected { buckets: buckets.sorted(), anomalies: anomalies.sorted() }
}

fn word_for(anomaly: Anomaly) -> Text {
  match anomaly {
    :reused_tag(_, _) => "reused"
    :orphan_completion(_) => "orphan"
    :early_completion(_, _) => "early"
    :open_request(_) => "open"
    :malformed_line(_) => "malformed"
    :gap(_, _) => "gap"
  }
}

test "a warm-up request that hangs or is reused is still an anomaly, and so is an orphan" {
  found = collect(
    "1 sda a submit\n2 sda b submit\n3 sda b submit\n4 sda b complete\n5 sda c complete\n",
    Measuring { from: 100 },
  ).finish()
  expect summary_of(found).anomalies == [(1, "open"), (2, "open"), (3, "reused"), (5, "orphan")]
}

test "matches a plain model" (generated: List<Line>, drawn: u16, starts_late: Bool) {
  (text, written) = write_trace(generated)
  for measuring in model.options_for(written, drawn, starts_late) {
    expect summary_of(collect(text, measuring).finish()) == model.expected(written, measuring)
  }
}

test "where the trace is cut makes no difference" (
  generated: List<Line>,
  sizes: List<u8>,
  drawn: u16,
  starts_late: Bool,
) {
  (text, written) = write_trace(generated)
  for measuring in model.options_for(written, drawn, starts_late) {
    var collector = Collector.new(measuring)
    for piece in model.cut(text, sizes) { collector.add(piece) }
    cut = collector.finish()
    whole = collect(text, measuring).finish()
    expect summary_of(cut) == summary_of(whole) and cut.anomalies == whole.anomalies
  }
}

// A disk that keeps the promise of --lossy: each turn submits its tag if it's free, and otherwise
// completes it. The tracer drops only completions, unless it overflows and writes a gap line.
data Turn { disk: Disk, tag: Tag, fate: Fate, pause: u32 }
type Fate = kept | dropped | overflow(names_disk: Bool)

test "when it's lossy, every latency is real, and a dropped completion costs little" (
  turns: List<Turn>,
  can_overflow: Bool,
) {
  var collector = Collector.new(Measuring { mode: :lossy }), in_flight = Map<(Disk, Tag), Int>()
  var time = 0, finished_count = 0, drop_count = 0, measured = List<(Text, Int)>()
  for turn in turns {
    time += turn.pause
    start = in_flight.swap_remove((turn.disk, turn.tag))
    if start is none { in_flight[(turn.disk, turn.tag)] = time } else { finished_count += 1 }

    if turn.fate is :overflow(names_disk) and can_overflow {
      collector.add(if names_disk { "gap {turn.disk.name}\n" } else { "gap\n" })
    } else if turn.fate is :dropped and start is not none {
      drop_count += 1
    } else {
      kind = if start is none { "submit" } else { "complete" }
      collector.add("{time} {turn.disk.name} {turn.tag.name} {kind}\n")
    }

    buckets = summary_of(collector.findings).buckets
    if buckets.size > measured.size and start is some(since) {
      measured.push((turn.disk.name, model.halvings((time - since) / 1000)))
    }

    expect buckets == measured.sorted()
  }

  if not can_overflow {
    expect collector.findings.anomalies.size <= drop_count
    expect finished_count - measured.size <= 2 * drop_count
  }
}
