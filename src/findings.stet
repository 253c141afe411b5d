// Takes a trace a line at a time, and keeps each device's histogram and the anomalies.
import ./device { Device, Event, Stamp, clean_submit, open_count, open_stamps }
import ./record { Record, is_malformed, record_in }

// The record that an anomaly is about.
pub data Subject { device: Text, tag: Text, stamp: Stamp }

pub type Anomaly =
  | reused_tag(Subject, earlier: Stamp)
  | orphan_completion(Subject)
  | early_completion(Subject, submit: Stamp)
  | open_request(Subject)
  | malformed_line(Int)

pub fn Anomaly.line(self) -> Int {
  match self {
    :reused_tag(subject, _) | :early_completion(subject, _) => subject.stamp.line
    :orphan_completion(subject) | :open_request(subject) => subject.stamp.line
    :malformed_line(line) => line
  }
}

type LineNumber = Int where 0 <= it

pub type Findings {
  pub readonly devices: Map<Text, Device> = Map(),
  pub readonly anomalies: List<Anomaly> = [],  // in the order that they were found
  pub readonly line_count: LineNumber = 0,
  pub readonly lines: ProofOnly<List<List<u8>>> = proof_only([]),
}

pub fn Findings.new() -> Findings {
  claim result.lines.size == 0 and result.is_up_to_date()

  Findings {}
}

// Makes an anomaly of each submit that's still open.
pub fn Findings.add_open_requests(edit self) {
  proved require @is_up_to_date()
  claim @is_final_for(old @lines)

  in_order = @open_submits().sorted_by(submit => submit.stamp.line)
  prove every submit: Subject { in_order.count_of(submit) == times_open(@lines, submit) }
  proof open_requests_have_one_order(@lines, in_order)
  @anomalies.append(in_order.map(submit => Anomaly.open_request(submit)))
}

pub fn Findings.open_submits(self) -> List<Subject> {
  claim every submit: Subject {
    result.count_of(submit) == times_open_in(history_of(@devices, submit.device), submit)
  }

  var submits = List<Subject>()
  for name, state in @devices {
    invariant every submit: Subject {
      submits.count_of(submit)
        == if _rest.has(submit.device) {
          0
        } else {
          times_open_in(history_of(@devices, submit.device), submit)
        }
    }

    add_open_submits(edit submits, name, state)
  }

  submits
}

fn add_open_submits(edit submits: List<Subject>, name: Str, state: Device) {
  claim every submit: Subject {
    submits.count_of(submit)
      == (old submits).count_of(submit)
        + if submit.device == name { times_open_in(state.history, submit) } else { 0 }
  }

  for tag, open in state.open {
    invariant every submit: Subject {
      submits.count_of(submit)
        == (old submits).count_of(submit)
          + if submit.device == name and not _rest.has(submit.tag) {
            times_open_in(state.history, submit)
          } else {
            0
          }
    }

    spec before = submits
    match open {
      :alone(stamp) => submits.push(Subject { device: name, tag, stamp })
      :reused(stamps) => for at, stamp in stamps {
        invariant every submit: Subject {
          submits.count_of(submit)
            == before.count_of(submit)
              + if submit.device == name and submit.tag == tag {
                stamps[..at].count_of(submit.stamp)
              } else {
                0
              }
        }

        submits.push(Subject { device: name, tag, stamp })
      }
    }
  }
}

pub fn Findings.add_line(edit self, line: [u8]) {
  proved require @is_up_to_date()
  claim @lines == old @lines + [line] and @is_up_to_date()

  @lines = proof_only(@lines + [line])
  @line_count += 1
  parsed = record.parse(line) catch _ {
    @anomalies.push(:malformed_line(@line_count))
    return
  }

  if parsed is some(found) { @add_record(found) }
}

fn Findings.add_record(edit self, found: Record) {
  // A record goes to its own device, and to no other.
  spec before = history_of(old @devices, found.device)
  spec here = Stamp { line: old @line_count, time: found.time }
  claim history_of(@devices, found.device)
    == before + [Event { kind: found.kind, tag: found.tag, stamp: here }]
  claim every other: Text {
    other == found.device or history_of(@devices, other) == history_of(old @devices, other)
  }

  claim every name: Text {
    @devices.has(name) == (name == found.device or (old @devices).has(name))
  }

  claim @line_count == old @line_count and @lines == old @lines

  // It adds just the anomaly that the rules give, and none if it's clean.
  claim @anomalies == old @anomalies + anomalies_of(found, old @line_count, before)

  // Every reuse and every orphan is listed, and no earlier anomaly is lost.
  spec subject = Subject { device: found.device, tag: found.tag, stamp: here }
  spec was_open = open_count(before, found.tag) > 0
  spec known = (old @anomalies).size
  claim @anomalies.size >= known and @anomalies[..known] == old @anomalies
  claim (found.kind is :submit and was_open)
    == (@anomalies[known..] is [:reused_tag(listed, _)] and listed == subject)
  claim (found.kind is :complete and not was_open)
    == (@anomalies[known..] is [:orphan_completion(listed)] and listed == subject)

  stamp = Stamp { line: @line_count, time: found.time }
  edit state = @devices.get_or_insert_by(found.device, () => Device.new())
  outcome = match found.kind {
    :submit => state.submit(found.tag, stamp)
    :complete => state.complete(found.tag, stamp)
  }

  match outcome {
    :opened | :paired | :discarded => {}
    :reused(earlier) => @anomalies.push(:reused_tag(subject_of(found, stamp), earlier))
    :orphan => @anomalies.push(:orphan_completion(subject_of(found, stamp)))
    :backwards(submit) => @anomalies.push(:early_completion(subject_of(found, stamp), submit))
  }
}

fn subject_of(found: Record, stamp: Stamp) -> Subject {
  Subject { device: found.device, tag: found.tag, stamp }
}

// What should be found in a trace, in terms of its lines alone.

pub spec fn Findings.is_up_to_date(self) -> Bool {
  @has_measured(@lines) and @anomalies == anomalies_in(@lines)
}

pub spec fn Findings.is_final_for(self, lines: [[u8]]) -> Bool {
  @has_measured(lines)
    and @anomalies
      == anomalies_in(lines) + open_requests_in(lines).map(submit => Anomaly.open_request(submit))
}

// A device's own claims say what its histogram and its open submits are, given its history.
pub spec fn Findings.has_measured(self, lines: [[u8]]) -> Bool {
  @line_count == lines.size
    and (every name: Text { history_of(@devices, name) == events_in(lines, name) })
    and (every name: Text { @devices.has(name) == (events_in(lines, name).size > 0) })
}

// One device's records.
pub spec fn events_in(lines: [[u8]], name: Str) -> [Event] {
  last = lines.last() else return []
  before = events_in(lines[..lines.size - 1], name)
  if record_in(last) is some(found) and found.device == name {
    stamp = Stamp { line: last_number(lines), time: found.time }
    before + [Event { kind: found.kind, tag: found.tag, stamp }]
  } else {
    before
  }
}

// All the anomalies but the open requests.
pub spec fn anomalies_in(lines: [[u8]]) -> [Anomaly] {
  last = lines.last() else return []
  earlier = lines[..lines.size - 1]
  if is_malformed(last) {
    return anomalies_in(earlier) + [:malformed_line(last_number(lines))]
  }

  found = record_in(last) else return anomalies_in(earlier)
  anomalies_in(earlier) + anomalies_of(found, last_number(lines), events_in(earlier, found.device))
}

// What's wrong with a record, if anything, given what its device had before it.
spec fn anomalies_of(found: Record, line: LineNumber, before: [Event]) -> [Anomaly] {
  subject = Subject {
    device: found.device,
    tag: found.tag,
    stamp: Stamp { line, time: found.time },
  }

  match (found.kind, open_stamps(before, found.tag).last()) {
    (:submit, none) => []
    (:submit, some(earlier)) => [:reused_tag(subject, earlier)]
    (:complete, none) => [:orphan_completion(subject)]
    (:complete, some(_)) => if clean_submit(before, found.tag) is some(submit)
        and found.time < submit.time {
      [:early_completion(subject, submit)]
    } else {
      []
    }
  }
}

// The submits that are still open after these lines, in the trace's order.
pub spec fn open_requests_in(lines: [[u8]]) -> [Subject] {
  submits_in(lines).filter(submit => times_open(lines, submit) > 0)
}

spec fn submits_in(lines: [[u8]]) -> [Subject] {
  last = lines.last() else return []
  before = submits_in(lines[..lines.size - 1])
  if record_in(last) is some(found) and found.kind is :submit {
    stamp = Stamp { line: last_number(lines), time: found.time }
    before + [Subject { device: found.device, tag: found.tag, stamp }]
  } else {
    before
  }
}

spec fn times_open(lines: [[u8]], submit: Subject) -> Int {
  times_open_in(events_in(lines, submit.device), submit)
}

spec fn times_open_in(history: [Event], submit: Subject) -> Int {
  open_stamps(history, submit.tag).count_of(submit.stamp)
}

// A proof's lists can be any size, but a line's number has to fit in an Int.
spec fn last_number(lines: [[u8]]) -> LineNumber { min(lines.size, Int.max_value()) }

spec fn history_of(devices: Map<Text, Device>, name: Str) -> [Event] {
  if devices.get(name) is some(state) { state.history } else { [] }
}

// No request that hung goes unreported: a submit that no completion follows is in the final list.
pub proof fn hung_request_is_listed(found: Findings, lines: [[u8]], at: Int, hung: Record) {
  require found.is_final_for(lines), hangs(lines, at, hung)
  claim found.anomalies.has(:open_request(subject_of(hung, Stamp {
    line: at + 1,
    time: hung.time,
  })))

  hung_request_is_open(lines, at, hung)
  open_at_most_once(lines, subject_of(hung, Stamp { line: at + 1, time: hung.time }))
}

spec fn hangs(lines: [[u8]], at: Int, hung: Record) -> Bool {
  0 <= at < lines.size <= Int.max_value()
    and record_in(lines[at]) == hung
    and hung.kind is :submit
    and every later in at + 1..lines.size {
      if record_in(lines[later]) is some(found) and found.kind is :complete {
        found.device != hung.device or found.tag != hung.tag
      }
    }
}

proof fn hung_request_is_open(lines: [[u8]], at: Int, hung: Record) {
  require hangs(lines, at, hung)
  claim open_stamps(events_in(lines, hung.device), hung.tag)
    .has(Stamp { line: at + 1, time: hung.time })

  if at < lines.size - 1 { hung_request_is_open(lines[..lines.size - 1], at, hung) }
}

// No two submits share a line, so sorting by line leaves nothing to the order of the Maps.
proof fn open_requests_have_one_order(lines: [[u8]], listed: [Subject]) {
  require lines.size <= Int.max_value()
  require every submit: Subject { listed.count_of(submit) == times_open(lines, submit) }
  require listed.sorted((a, b) => a.stamp.line < b.stamp.line)
  claim listed == open_requests_in(lines)

  submits_ascend(lines)
  prove every submit: Subject {
    open_requests_in(lines).count_of(submit) == times_open(lines, submit)
  } by {
    open_at_most_once(lines, submit)
  }

  permutation_sorted(listed, open_requests_in(lines), (a, b) => a.stamp.line < b.stamp.line)
}

proof fn submits_ascend(lines: [[u8]]) {
  require lines.size <= Int.max_value()
  claim every submit in submits_in(lines) { submit.stamp.line <= lines.size }
  claim submits_in(lines).strictly_sorted((a, b) => a.stamp.line < b.stamp.line)

  if lines.size > 0 { submits_ascend(lines[..lines.size - 1]) }
}

proof fn open_at_most_once(lines: [[u8]], submit: Subject) {
  require lines.size <= Int.max_value()
  claim times_open(lines, submit) <= submits_in(lines).count_of(submit) <= 1

  if lines.size > 0 {
    open_at_most_once(lines[..lines.size - 1], submit)
    submits_ascend(lines[..lines.size - 1])
  }
}
