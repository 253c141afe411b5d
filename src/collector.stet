// Takes a trace a piece at a time, and passes its lines on.
import ./findings { Findings }
import ./lines { Lines }

pub type Collector { pub readonly findings: Findings, lines: Lines }

pub fn Collector.new() -> Collector { Collector { findings: Findings.new(), lines: Lines.new() } }

// Takes the next bytes of the trace. They can begin and end anywhere, even inside a record.
pub fn Collector.add(edit self, piece: [u8]) {
  for line in @lines.add(piece) { @findings.add_line(line) }
}

// Ends the trace, which makes an anomaly of each submit that's still open.
pub fn Collector.finish(take self) -> Findings {
  Collector { findings, lines } = take self
  var final = findings
  if not lines.partial.is_empty() { final.add_line(lines.partial) }
  final.add_open_requests()
  final
}
