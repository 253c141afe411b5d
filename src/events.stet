// Logs anomalies as structured events.
import logging
import ./findings { Anomaly, Subject }

pub fn log_anomaly(anomaly: Anomaly) {
  match anomaly {
    :reused_tag(subject, earlier) => warn("reused tag", subject, [("earlier_line", earlier.line)])
    :orphan_completion(subject) => warn("orphan completion", subject)
    :early_completion(subject, submit) =>
      warn("early completion", subject, [("submit_line", submit.line)])
    :open_request(subject) => warn("open request", subject)
    :malformed_line(line) => logging.log(:warn, "malformed line", numbers: [("line", line)])
    :gap(line, none) => logging.log(:warn, "gap", numbers: [("line", line)])
    :gap(line, some(device)) =>
      logging.log(:warn, "gap", [("device", "{device}")], [("line", line)])
  }
}

fn warn(message: LogLine, subject: Subject, extra: [(LogLine, Int)] = []) {
  var numbers: List<(LogLine, Int)> = [
    ("line", subject.stamp.line),
    ("time_ns", subject.stamp.time),
  ]
  numbers.extend(extra)
  logging.log(:warn, message, [("device", "{subject.device}"), ("tag", "{subject.tag}")], numbers)
}
