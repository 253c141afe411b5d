// Logs what's found as structured events.
import logging
import ./findings { Anomaly, Findings, Subject }

// How much of the findings has been logged.
pub type Events { anomaly_count: Size = 0, has_logged_cut: Bool = false }

pub fn Events.new() -> Events { Events {} }

pub fn Events.log_new(edit self, found: Findings) {
  if not @has_logged_cut and found.cut_submit is some(submit) {
    warn("time may be cut", submit)
    @has_logged_cut = true
  }

  for anomaly in found.anomalies[@anomaly_count..] { log_anomaly(anomaly) }
  @anomaly_count = found.anomalies.size
}

fn log_anomaly(anomaly: Anomaly) {
  match anomaly {
    :reused_tag(subject, earlier) => warn("reused tag", subject, [("earlier_line", earlier.line)])
    :orphan_completion(subject) => warn("orphan completion", subject)
    :early_completion(subject, submit) =>
      warn("early completion", subject, [("submit_line", submit.line)])
    :open_request(subject) => warn("open request", subject)
    :malformed_line(line) => logging.log(:warn, "malformed line", numbers: [("line", line)])
    :gap(line, none) => logging.log(:warn, "gap", numbers: [("line", line)])
    :gap(line, some(device)) =>
      logging.log(:warn, "gap", [("device", "{device}")], [("line", line)])
  }
}

fn warn(message: LogLine, subject: Subject, extra: [(LogLine, Int)] = []) {
  var numbers: List<(LogLine, Int)> = [
    ("line", subject.stamp.line),
    ("time_ns", subject.stamp.time),
  ]
  numbers.extend(extra)
  logging.log(:warn, message, [("device", "{subject.device}"), ("tag", "{subject.tag}")], numbers)
}
