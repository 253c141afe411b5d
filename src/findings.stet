// Takes a trace a line at a time, and keeps each device's histogram and the anomalies.
import ./device { Device, Event, Stamp, open_count }
import ./gaps { Gaps }
import ./measuring { Measuring }
import ./record { Record }
import ./rules {
  anomalies_in, anomalies_of, event_on, events_in, last_gap_in, open_requests_in, times_open,
  times_open_in,
}

// The record that an anomaly is about.
pub data Subject { device: Text, tag: Text, stamp: Stamp }

pub type Anomaly =
  | reused_tag(Subject, earlier: Stamp)
  | orphan_completion(Subject)
  | early_completion(Subject, submit: Stamp)
  | open_request(Subject)
  | malformed_line(Int)
  | gap(Int, device: Text?)

pub fn Anomaly.line(self) -> Int {
  match self {
    :reused_tag(subject, _) | :early_completion(subject, _) => subject.stamp.line
    :orphan_completion(subject) | :open_request(subject) => subject.stamp.line
    :malformed_line(line) | :gap(line, _) => line
  }
}

pub type LineNumber = Int where 0 <= it

pub type Findings {
  pub readonly measuring: Measuring,
  pub readonly truncated_submit: Subject? = none,  // a submit whose time may be truncated
  pub readonly devices: Map<Text, Device> = Map(),
  pub readonly anomalies: List<Anomaly> = [],  // in the order that they were found
  pub readonly line_count: LineNumber = 0,
  pub readonly lines: ProofOnly<List<List<u8>>> = proof_only([]),
  gaps: Gaps = Gaps.new(),
}
  claim every _, state in @devices { state.measuring == @measuring }

pub fn Findings.new(measuring: Measuring) -> Findings {
  claim result.measuring == measuring and result.lines.size == 0 and result.is_up_to_date()

  Findings { measuring }
}

// Makes an anomaly of each submit that's still open.
pub fn Findings.add_open_requests(edit self) {
  proved require @is_up_to_date()
  claim @is_final_for(old @lines)

  in_order = @open_submits().sorted_by(submit => submit.stamp.line)
  proof rules.open_requests_have_one_order(@lines, in_order, @measuring.mode)
  @anomalies.append(in_order.map(submit => Anomaly.open_request(submit)))
}

pub fn Findings.open_submits(self) -> List<Subject> {
  claim every submit: Subject {
    result.count_of(submit)
      == times_open_in(history_of(@devices, submit.device), submit, @measuring.mode)
  }

  var submits = List<Subject>()
  for name, state in @devices {
    invariant every submit: Subject {
      submits.count_of(submit)
        == if _rest.has(submit.device) {
          0
        } else {
          times_open_in(history_of(@devices, submit.device), submit, @measuring.mode)
        }
    }

    add_open_submits(edit submits, name, state)
  }

  submits
}

fn add_open_submits(edit submits: List<Subject>, name: Str, state: Device) {
  claim every submit: Subject {
    submits.count_of(submit)
      == (old submits).count_of(submit)
        + if submit.device == name {
          times_open_in(state.history, submit, state.measuring.mode)
        } else {
          0
        }
  }

  for tag, open in state.open {
    invariant every submit: Subject {
      submits.count_of(submit)
        == (old submits).count_of(submit)
          + if submit.device == name and not _rest.has(submit.tag) {
            times_open_in(state.history, submit, state.measuring.mode)
          } else {
            0
          }
    }

    spec before = submits
    match open {
      :alone(stamp) => submits.push(Subject { device: name, tag, stamp })
      :reused(stamps) => for at, stamp in stamps {
        invariant every submit: Subject {
          submits.count_of(submit)
            == before.count_of(submit)
              + if submit.device == name and submit.tag == tag {
                stamps[..at].count_of(submit.stamp)
              } else {
                0
              }
        }

        submits.push(Subject { device: name, tag, stamp })
      }
    }
  }
}

pub fn Findings.add_line(edit self, line: [u8]) {
  proved require @is_up_to_date()
  claim @lines == old @lines + [line] and @is_up_to_date()

  @lines = proof_only(@lines + [line])
  @line_count += 1
  parsed = record.parse(line) catch _ {
    @anomalies.push(:malformed_line(@line_count))
    return
  }

  match parsed {
    some(:record(found)) => @add_record(found)
    some(:gap(gap)) => {
      @gaps.add(gap, @line_count)
      @anomalies.push(:gap(@line_count, gap.device))
    }
    none => {}
  }
}

fn Findings.add_record(edit self, found: Record) {
  // A record goes to its own device, and to no other.
  spec before = history_of(old @devices, found.device)
  spec here = Stamp { line: old @line_count, time: found.time }
  spec last_gap = (old @gaps).latest(found.device)
  claim history_of(@devices, found.device) == before + [event_on(old @line_count, found, last_gap)]
  claim every other: Text {
    other == found.device or history_of(@devices, other) == history_of(old @devices, other)
  }

  claim every name: Text {
    @devices.has(name) == (name == found.device or (old @devices).has(name))
  }

  claim @line_count == old @line_count and @lines == old @lines and identical(@gaps, old @gaps)

  // It adds just the anomaly that the rules give, and none if it's clean.
  claim @anomalies
    == old @anomalies + anomalies_of(found, old @line_count, before, last_gap, @measuring)

  // Every reuse and every orphan is listed, and nothing else passes for one. This doesn't use
  // anomalies_of, so it's an independent check against a slip that's made both there and here.
  spec subject = Subject { device: found.device, tag: found.tag, stamp: here }
  spec was_open = open_count(before, found.tag, (old @measuring).mode) > 0
  spec known = (old @anomalies).size
  claim (found.kind is :submit and was_open)
    == (@anomalies[known..] is [:reused_tag(listed, _)] and listed == subject)
  claim (found.kind is :complete and not was_open)
    == (@anomalies[known..] is [:orphan_completion(listed)] and listed == subject)

  stamp = Stamp { line: @line_count, time: found.time }
  if @measuring.may_be_truncated(stamp.line) and found.kind is :submit {
    @truncated_submit = subject_of(found, stamp)
  }

  edit state = @devices.get_or_insert_by(found.device, () => Device.new(@measuring))
  outcome = match found.kind {
    :submit => state.submit(found.tag, stamp)
    :complete => state.complete(found.tag, stamp, @gaps.latest(found.device))
  }

  match outcome {
    :opened | :paired | :discarded => {}
    :reused_tag(earlier) => @anomalies.push(:reused_tag(subject_of(found, stamp), earlier))
    :orphan_completion => @anomalies.push(:orphan_completion(subject_of(found, stamp)))
    :early_completion(submit) =>
      @anomalies.push(:early_completion(subject_of(found, stamp), submit))
  }
}

fn subject_of(found: Record, stamp: Stamp) -> Subject {
  Subject { device: found.device, tag: found.tag, stamp }
}

pub spec fn Findings.is_up_to_date(self) -> Bool {
  @has_measured(@lines)
    and @anomalies == anomalies_in(@lines, @measuring)
    and every name: Text { @gaps.latest(name) == last_gap_in(@lines, name) }
}

pub spec fn Findings.is_final_for(self, lines: [[u8]]) -> Bool {
  @has_measured(lines)
    and @anomalies
      == anomalies_in(lines, @measuring)
        + open_requests_in(lines, @measuring.mode).map(submit => Anomaly.open_request(submit))
}

// A device's own claims say what its histogram and its open submits are, given its history.
pub spec fn Findings.has_measured(self, lines: [[u8]]) -> Bool {
  @line_count == lines.size
    and (every name: Text { history_of(@devices, name) == events_in(lines, name) })
    and (every name: Text { @devices.has(name) == (events_in(lines, name).size > 0) })
}

spec fn history_of(devices: Map<Text, Device>, name: Str) -> [Event] {
  if devices.get(name) is some(state) { state.history } else { [] }
}
