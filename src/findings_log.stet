// Logs each finding once, with its fields.
import logging
import ./findings { Anomaly, Findings, Subject }

// How much of the findings has been logged.
pub type FindingsLog { anomaly_count: Size = 0, has_logged_truncation: Bool = false }

pub fn FindingsLog.new() -> FindingsLog { FindingsLog {} }

pub fn FindingsLog.log_new(edit self, found: Findings) {
  if not @has_logged_truncation and found.truncated_submit is some(submit) {
    warn("time may be cut", submit)
    @has_logged_truncation = true
  }

  for anomaly in found.anomalies[@anomaly_count..] { log_anomaly(anomaly) }
  @anomaly_count = found.anomalies.size
}

fn log_anomaly(anomaly: Anomaly) {
  match anomaly {
    :reused_tag(subject, earlier) => warn("reused tag", subject, [("earlier_line", earlier.line)])
    :orphan_completion(subject) => warn("orphan completion", subject)
    :early_completion(subject, submit) =>
      warn("early completion", subject, [("submit_line", submit.line)])
    :open_request(subject) => warn("open request", subject)
    :malformed_line(line) => logging.log(:warn, "malformed line", numbers: [("line", line)])
    :gap(line, none) => logging.log(:warn, "gap", numbers: [("line", line)])
    :gap(line, some(device)) =>
      logging.log(:warn, "gap", [("device", "{device}")], [("line", line)])
  }
}

fn warn(message: LogLine, subject: Subject, extra: [(LogLine, Int)] = []) {
  var numbers: List<(LogLine, Int)> = [
    ("line", subject.stamp.line),
    ("time_ns", subject.stamp.time),
  ]
  numbers.extend(extra)
  logging.log(:warn, message, [("device", "{subject.device}"), ("tag", "{subject.tag}")], numbers)
}
