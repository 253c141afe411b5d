// Takes a trace a line at a time, and keeps each device's histogram and the anomalies.
import ./device { Device, Event, Stamp, open_count }
import ./record { Record }

// The record that an anomaly is about.
pub data Subject { device: Text, tag: Text, stamp: Stamp }

pub type Anomaly =
  | reused_tag(Subject, earlier: Stamp)
  | orphan_completion(Subject)
  | early_completion(Subject, submit: Stamp)
  | open_request(Subject)
  | malformed_line(Int)

pub fn Anomaly.line(self) -> Int {
  match self {
    :reused_tag(subject, _) | :early_completion(subject, _) => subject.stamp.line
    :orphan_completion(subject) | :open_request(subject) => subject.stamp.line
    :malformed_line(line) => line
  }
}

pub type Findings {
  pub readonly devices: Map<Text, Device> = Map(),
  pub readonly anomalies: List<Anomaly> = [],  // in the order that they were found
  pub readonly line_count: Int = 0,
}

pub fn Findings.new() -> Findings { Findings {} }

// Makes an anomaly of each submit that's still open.
pub fn Findings.add_open_requests(edit self) {
  @anomalies.append(
    @open_submits()
      .sorted_by(submit => submit.stamp.line)
      .map(submit => Anomaly.open_request(submit))
  )
}

pub fn Findings.open_submits(self) -> List<Subject> {
  var submits = List<Subject>()
  for name, state in @devices {
    for tag, open in state.open {
      match open {
        :alone(stamp) => submits.push(Subject { device: name, tag, stamp })
        :reused(stamps) => for stamp in stamps {
          submits.push(Subject { device: name, tag, stamp })
        }
      }
    }
  }

  submits
}

pub fn Findings.add_line(edit self, line: [u8]) {
  @line_count += 1
  parsed = record.parse(line) catch _ {
    @anomalies.push(:malformed_line(@line_count))
    return
  }

  if parsed is some(found) { @add_record(found) }
}

fn Findings.add_record(edit self, found: Record) {
  // A record goes to its own device, and to no other.
  spec before = history_of(old @devices, found.device)
  spec here = Stamp { line: old @line_count, time: found.time }
  claim history_of(@devices, found.device)
    == before + [Event { kind: found.kind, tag: found.tag, stamp: here }]
  claim every other: Text {
    other == found.device or history_of(@devices, other) == history_of(old @devices, other)
  }

  // Every reuse and every orphan is listed, and no earlier anomaly is lost.
  spec subject = Subject { device: found.device, tag: found.tag, stamp: here }
  spec was_open = open_count(before, found.tag) > 0
  spec known = (old @anomalies).size
  claim @anomalies.size >= known and @anomalies[..known] == old @anomalies
  claim (found.kind is :submit and was_open)
    == (@anomalies[known..] is [:reused_tag(listed, _)] and listed == subject)
  claim (found.kind is :complete and not was_open)
    == (@anomalies[known..] is [:orphan_completion(listed)] and listed == subject)

  stamp = Stamp { line: @line_count, time: found.time }
  edit state = @devices.get_or_insert_by(found.device, () => Device.new())
  outcome = match found.kind {
    :submit => state.submit(found.tag, stamp)
    :complete => state.complete(found.tag, stamp)
  }

  match outcome {
    :opened | :paired | :discarded => {}
    :reused(earlier) => @anomalies.push(:reused_tag(subject_of(found, stamp), earlier))
    :orphan => @anomalies.push(:orphan_completion(subject_of(found, stamp)))
    :backwards(submit) => @anomalies.push(:early_completion(subject_of(found, stamp), submit))
  }
}

fn subject_of(found: Record, stamp: Stamp) -> Subject {
  Subject { device: found.device, tag: found.tag, stamp }
}

spec fn history_of(devices: Map<Text, Device>, name: Str) -> [Event] {
  if devices.get(name) is some(state) { state.history } else { [] }
}
