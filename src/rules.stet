// What should be found in a trace, in terms of its lines alone. Only proofs use this.
import ./device { Event, Stamp, clean_latencies, clean_submit, matching_submit, open_stamps }
import ./findings { Anomaly, Findings, LineNumber, Subject }
import ./measuring { Measuring, Mode }
import ./record { Record, gap_in, is_malformed, record_in }

// One device's records.
pub spec fn events_in(lines: [[u8]], name: Str) -> [Event] {
  last = lines.last() else return []
  earlier = lines[..lines.size - 1]
  before = events_in(earlier, name)
  if record_in(last) is some(found) and found.device == name {
    before + [event_on(last_number(lines), found, last_gap_in(earlier, name))]
  } else {
    before
  }
}

pub spec fn event_on(line: LineNumber, found: Record, last_gap: Int) -> Event {
  stamp = Stamp { line, time: found.time }
  match found.kind {
    :submit => Event { kind: :submit, tag: found.tag, stamp }
    :complete => Event { kind: :complete, tag: found.tag, stamp, last_gap }
  }
}

// The line of the latest gap on this device, or 0.
pub spec fn last_gap_in(lines: [[u8]], name: Str) -> LineNumber {
  claim result <= lines.size

  last = lines.last() else return 0
  if is_gap_on(last, name) {
    last_number(lines)
  } else {
    last_gap_in(lines[..lines.size - 1], name)
  }
}

spec fn is_gap_on(line: [u8], name: Str) -> Bool {
  gap_in(line) is some(gap) and (gap.device is none or gap.device == name)
}

// All the anomalies but the open requests.
pub spec fn anomalies_in(lines: [[u8]], measuring: Measuring) -> [Anomaly] {
  last = lines.last() else return []
  earlier = lines[..lines.size - 1]
  if is_malformed(last) {
    return anomalies_in(earlier, measuring) + [:malformed_line(last_number(lines))]
  }

  if gap_in(last) is some(gap) {
    return anomalies_in(earlier, measuring) + [:gap(last_number(lines), gap.device)]
  }

  found = record_in(last) else return anomalies_in(earlier, measuring)
  before = events_in(earlier, found.device)
  anomalies_in(earlier, measuring)
    + anomalies_of(found, last_number(lines), before, last_gap_in(earlier, found.device), measuring)
}

// What's wrong with a record, if anything, given what its device had before it.
pub spec fn anomalies_of(
  found: Record,
  line: LineNumber,
  before: [Event],
  last_gap: Int,
  measuring: Measuring,
) -> [Anomaly] {
  subject = subject_on(line, found)
  event = event_on(line, found, last_gap)
  match (found.kind, open_stamps(before, found.tag, measuring.mode).last()) {
    (:submit, none) => []
    (:submit, some(earlier)) => [:reused_tag(subject, earlier)]
    (:complete, none) => [:orphan_completion(subject)]
    (:complete, some(_)) => if matching_submit(before, event, measuring) is some(submit)
        and found.time < submit.time {
      [:early_completion(subject, submit)]
    } else {
      []
    }
  }
}

// The submits that are still open after these lines, in the trace's order.
pub spec fn open_requests_in(lines: [[u8]], mode: Mode) -> [Subject] {
  submits_in(lines).filter(submit => times_open(lines, submit, mode) > 0)
}

spec fn submits_in(lines: [[u8]]) -> [Subject] {
  last = lines.last() else return []
  before = submits_in(lines[..lines.size - 1])
  if record_in(last) is some(found) and found.kind is :submit {
    before + [subject_on(last_number(lines), found)]
  } else {
    before
  }
}

pub spec fn times_open(lines: [[u8]], submit: Subject, mode: Mode) -> Int {
  times_open_in(events_in(lines, submit.device), submit, mode)
}

pub spec fn times_open_in(history: [Event], submit: Subject, mode: Mode) -> Int {
  open_stamps(history, submit.tag, mode).count_of(submit.stamp)
}

spec fn subject_on(line: LineNumber, found: Record) -> Subject {
  Subject { device: found.device, tag: found.tag, stamp: Stamp { line, time: found.time } }
}

// A proof's lists can be any size, but a line's number has to fit in an Int.
spec fn last_number(lines: [[u8]]) -> LineNumber { min(lines.size, Int.max_value()) }

// No request that hung goes unreported: a submit that no completion follows is in the final list.
// When it's lossy, that's unless a later submit replaces it.
pub proof fn hung_request_is_listed(found: Findings, lines: [[u8]], at: Int, hung: Record) {
  require found.is_final_for(lines), hangs(lines, at, hung, found.measuring.mode)
  claim found.anomalies.has(:open_request(subject_on(at + 1, hung)))

  hung_request_is_open(lines, at, hung, found.measuring.mode)
  open_at_most_once(lines, subject_on(at + 1, hung), found.measuring.mode)
}

spec fn hangs(lines: [[u8]], at: Int, hung: Record, mode: Mode) -> Bool {
  0 <= at < lines.size <= Int.max_value()
    and record_in(lines[at]) == hung
    and hung.kind is :submit
    and every later in at + 1..lines.size {
      if record_in(lines[later]) is some(found) and (found.kind is :complete or mode is :lossy) {
        found.device != hung.device or found.tag != hung.tag
      }
    }
}

proof fn hung_request_is_open(lines: [[u8]], at: Int, hung: Record, mode: Mode) {
  require hangs(lines, at, hung, mode)
  claim open_stamps(events_in(lines, hung.device), hung.tag, mode)
    .has(Stamp { line: at + 1, time: hung.time })

  if at < lines.size - 1 {
    hung_request_is_open(lines[..lines.size - 1], at, hung, mode)
  }
}

// Nor does one that's replaced: the tag's next submit is listed as a reuse, and names it.
pub proof fn replaced_request_is_named(
  lines: [[u8]],
  at: Int,
  hung: Record,
  next: Record,
  measuring: Measuring,
) {
  require 0 < lines.size <= Int.max_value(), hangs(lines[..lines.size - 1], at, hung, :lossy)
  require record_in(lines[lines.size - 1]) == next, next == Record { ..hung, time: next.time }
  claim anomalies_in(lines, measuring).last()
    == :reused_tag(subject_on(lines.size, next), Stamp { line: at + 1, time: hung.time })

  hung_request_is_newest(lines[..lines.size - 1], at, hung, measuring.mode)
}

proof fn hung_request_is_newest(lines: [[u8]], at: Int, hung: Record, mode: Mode) {
  require hangs(lines, at, hung, :lossy)
  claim open_stamps(events_in(lines, hung.device), hung.tag, mode).last()
    == Stamp { line: at + 1, time: hung.time }

  if at < lines.size - 1 {
    hung_request_is_newest(lines[..lines.size - 1], at, hung, mode)
  }
}

// No latency spans a gap or a reuse. If a line adds one, it's a completion, and no gap on its
// device or record of its tag has come since the submit that it's measured from.
pub proof fn no_latency_spans_a_gap(earlier: [[u8]], line: [u8], name: Str, measuring: Measuring) {
  require earlier.size < Int.max_value()

  spec before = clean_latencies(events_in(earlier, name), measuring)
  spec after = clean_latencies(events_in(earlier + [line], name), measuring)
  claim after == before
    or (record_in(line) is some(found)
      and found.kind is :complete
      and found.device == name
      and clean_submit(events_in(earlier, name), found.tag, measuring.mode) is some(submit)
      and after == before + [found.time - submit.time]
      and is_latest_record(earlier, name, found.tag, submit)
      and every later in submit.line..earlier.size { not is_gap_on(earlier[later], name) })

  no_gap_follows_the_last(earlier, name)
  if record_in(line) is some(found) {
    clean_submit_is_latest(earlier, name, found.tag, measuring.mode)
  }
}

spec fn is_latest_record(lines: [[u8]], name: Str, tag: Str, submit: Stamp) -> Bool {
  submit.line > 0
    and hangs(
      lines,
      submit.line - 1,
      Record { time: submit.time, device: name, tag, kind: :submit },
      :lossy,
    )
}

proof fn clean_submit_is_latest(lines: [[u8]], name: Str, tag: Str, mode: Mode) {
  require lines.size <= Int.max_value()
  claim if clean_submit(events_in(lines, name), tag, mode) is some(submit) {
    is_latest_record(lines, name, tag, submit)
  }

  if lines.size > 0 {
    clean_submit_is_latest(lines[..lines.size - 1], name, tag, mode)
  }
}

proof fn no_gap_follows_the_last(lines: [[u8]], name: Str) {
  require lines.size <= Int.max_value()
  claim every later in last_gap_in(lines, name)..lines.size { not is_gap_on(lines[later], name) }

  if lines.size > 0 { no_gap_follows_the_last(lines[..lines.size - 1], name) }
}

spec fn without_warm_up(measuring: Measuring) -> Measuring { Measuring { ..measuring, from: 0 } }

// No histogram holds a warm-up request, and the warm-up costs no other its latency. A line adds
// the latency that it would with no warm-up if its submit's line has a time from `from` on, and
// otherwise adds none.
pub proof fn only_the_warm_up_is_left_out(
  earlier: [[u8]],
  line: [u8],
  name: Str,
  measuring: Measuring,
) {
  require earlier.size < Int.max_value()

  spec (history, longer) = (events_in(earlier, name), events_in(earlier + [line], name))
  spec (before, after) = (clean_latencies(history, measuring), clean_latencies(longer, measuring))
  claim if clean_latencies(longer, without_warm_up(measuring))
      == clean_latencies(history, without_warm_up(measuring)) {
    after == before
  } else {
    record_in(line) is some(found)
      and clean_submit(history, found.tag, measuring.mode) is some(submit)
      and is_latest_record(earlier, name, found.tag, submit)
      and after
        == if submit.time < measuring.from { before } else { before + [found.time - submit.time] }
  }

  if record_in(line) is some(found) {
    clean_submit_is_latest(earlier, name, found.tag, measuring.mode)
  }
}

// No latency comes from a time that --first truncated, and starting late costs no other request its
// latency. A line adds the one that it would otherwise, unless its submit is the first line.
pub proof fn only_a_truncated_time_is_left_out(
  earlier: [[u8]],
  line: [u8],
  name: Str,
  measuring: Measuring,
) {
  require earlier.size < Int.max_value(), measuring.starts_late

  spec from_the_start = Measuring { ..measuring, starts_late: false }
  spec (history, longer) = (events_in(earlier, name), events_in(earlier + [line], name))
  spec (before, after) = (clean_latencies(history, measuring), clean_latencies(longer, measuring))
  claim if clean_latencies(longer, from_the_start) == clean_latencies(history, from_the_start) {
    after == before
  } else {
    record_in(line) is some(found)
      and clean_submit(history, found.tag, measuring.mode) is some(submit)
      and is_latest_record(earlier, name, found.tag, submit)
      and after == if submit.line > 1 { before + [found.time - submit.time] } else { before }
  }

  if record_in(line) is some(found) {
    clean_submit_is_latest(earlier, name, found.tag, measuring.mode)
  }
}

// A warm-up adds no anomaly, and hides none but the early completions of its own requests.
pub proof fn warm_up_hides_no_other_anomaly(lines: [[u8]], measuring: Measuring) {
  claim anomalies_in(lines, measuring) == anomalies_in(lines, without_warm_up(measuring)).filter(
    anomaly => not (anomaly is :early_completion(_, submit) and submit.time < measuring.from)
  )

  if lines.size > 0 {
    warm_up_hides_no_other_anomaly(lines[..lines.size - 1], measuring)
  }
}

// No two submits share a line, so sorting by line leaves nothing to the order of the Maps.
pub proof fn open_requests_have_one_order(lines: [[u8]], listed: [Subject], mode: Mode) {
  require lines.size <= Int.max_value()
  require every submit: Subject { listed.count_of(submit) == times_open(lines, submit, mode) }
  require listed.sorted((a, b) => a.stamp.line < b.stamp.line)
  claim listed == open_requests_in(lines, mode)

  submits_ascend(lines)
  prove every submit: Subject {
    open_requests_in(lines, mode).count_of(submit) == times_open(lines, submit, mode)
  } by {
    open_at_most_once(lines, submit, mode)
  }

  permutation_sorted(listed, open_requests_in(lines, mode), (a, b) => a.stamp.line < b.stamp.line)
}

proof fn submits_ascend(lines: [[u8]]) {
  require lines.size <= Int.max_value()
  claim every submit in submits_in(lines) { submit.stamp.line <= lines.size }
  claim submits_in(lines).strictly_sorted((a, b) => a.stamp.line < b.stamp.line)

  if lines.size > 0 { submits_ascend(lines[..lines.size - 1]) }
}

// No open request is made up or listed twice: each is one of the trace's submits.
pub proof fn open_at_most_once(lines: [[u8]], submit: Subject, mode: Mode) {
  require lines.size <= Int.max_value()
  claim times_open(lines, submit, mode) <= submits_in(lines).count_of(submit) <= 1

  if lines.size > 0 {
    open_at_most_once(lines[..lines.size - 1], submit, mode)
    submits_ascend(lines[..lines.size - 1])
  }
}
