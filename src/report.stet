// Writes the histograms and the anomalies for a person to read.
import ./device { Device }
import ./findings { Anomaly, Findings, Subject }
import ./histogram { Histogram }

// How much of the trace a report covers.
pub table Coverage | title: Str {
  interim          | "Interim report"
  whole            | "Final report"
  incomplete       | "Incomplete report"
}

const bar_width = 40

pub fn render(found: Findings, coverage: Coverage) -> Text {
  var text = "{coverage.title}: {found.line_count.with_noun("line")}"
  if coverage is not :whole {
    // An incomplete report is the run's last, so it can't keep quiet about a hung warm-up request.
    in_flight = found.open_submits()
      .count(submit => coverage is :incomplete or not found.measuring.is_warm_up(submit.stamp.time))
    text.add(", {in_flight.with_noun("request")} in flight")
  }

  if found.measuring.from > 0 { text.add(", warm-up until {found.measuring.from} ns") }
  text.add("\n")
  for name in found.devices.keys().sorted() {
    state = found.devices[name]
    text.add("\n{name}: {state.histogram.total().with_noun("clean pair")}\n")
    if found.measuring.mode is :lossy { text.add(render_submits(state)) }
    text.add(render_histogram(state.histogram))
  }

  text.add("\n{found.anomalies.size.with_noun("anomaly", "anomalies")}\n")
  for anomaly in found.anomalies.sorted_by(anomaly => anomaly.line()) {
    text.add("  line {anomaly.line()}: {describe(anomaly)}\n")
  }

  text
}

// When it's lossy, each open tag has just one open submit.
fn render_submits(state: Device) -> Text {
  "  {state.submit_count.with_noun("submit")}: {state.histogram.total().with_commas()} measured, "
    + "{state.lost_count.with_commas()} lost, {state.discarded_count.with_commas()} discarded, "
    + "{state.open_tag_count().with_commas()} open\n"
}

// Shows the buckets from the lowest that's used to the highest.
fn render_histogram(latencies: Histogram) -> Text {
  counts = latencies.counts
  first = counts.find_where(count => count > 0) else return ""
  last = counts.find_last_where(count => count > 0) else panic("a bucket is used")
  tallest = counts.max() else panic("a bucket is used")

  range_width = max("microseconds".size, range_of(last).size)
  count_width = max("count".size, "{tallest}".size)
  var text = "  bucket  {"microseconds".pad_start(range_width)}  {"count".pad_start(count_width)}\n"
  for bucket in first..=last {
    text.add("  {"{bucket}".pad_start("bucket".size)}")
    text.add("  {range_of(bucket).pad_start(range_width)}")
    text.add("  {"{counts[bucket]}".pad_start(count_width)}")

    // Bars round up, because one slow request among millions is what the reader is looking for.
    bar = "#".repeat((counts[bucket] * bar_width).ceil_div(tallest))
    text.add(if bar.is_empty() { "\n" } else { "  {bar}\n" })
  }

  text
}

fn range_of(bucket: histogram.Bucket) -> Text {
  (low, high) = histogram.bounds(bucket)
  "{low}-{high}"
}

fn describe(anomaly: Anomaly) -> Text {
  match anomaly {
    :reused_tag(subject, earlier) =>
      "reused tag: {identify(subject)}, still open from line {earlier.line}"
    :orphan_completion(subject) => "orphan completion: {identify(subject)}"
    :early_completion(subject, submit) =>
      "early completion: {identify(subject)}, before its submit on line {submit.line}"
    :open_request(subject) => "open request: {identify(subject)}"
    :malformed_line(_) => "malformed line"
    :gap(_, none) => "gap: all devices"
    :gap(_, some(device)) => "gap: {device}"
  }
}

fn identify(subject: Subject) -> Text {
  "{subject.device} tag {subject.tag} at {subject.stamp.time} ns"
}
