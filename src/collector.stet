// Takes a trace a piece at a time, and passes its lines on.
import ./findings { Findings }
import ./lines { Lines, all_lines, ended_lines }
import ./measuring { Measuring }

pub type Collector { pub readonly findings: Findings, lines: Lines }
  // The findings so far depend only on the bytes so far, and not on where they were cut.
  claim @findings.lines == ended_lines(@lines.seen) and @findings.is_up_to_date()

pub spec fn Collector.seen(self) -> [u8] { @lines.seen }

pub fn Collector.new(measuring: Measuring) -> Collector {
  claim result.seen().size == 0 and result.findings.measuring == measuring

  Collector { findings: Findings.new(measuring), lines: Lines.new() }
}

// Takes the next bytes of the trace. They can begin and end anywhere, even inside a record.
pub fn Collector.add(edit self, piece: [u8]) {
  claim @seen() == (old self).seen() + piece

  ended = @lines.add(piece)
  for at, line in ended {
    invariant @findings.lines == old @findings.lines + ended[..at] and @findings.is_up_to_date()

    @findings.add_line(line)
  }
}

// Ends the trace, which makes an anomaly of each submit that's still open.
pub fn Collector.finish(take self) -> Findings {
  claim result.is_final_for(all_lines((old self).seen()))

  Collector { findings, lines } = take self
  var final = findings
  if not lines.partial.is_empty() { final.add_line(lines.partial) }
  final.add_open_requests()
  final
}

// Two collectors that were given the same options and bytes agree, both so far and at the end.
pub proof fn cuts_make_no_difference(one: Collector, other: Collector) {
  require one.seen() == other.seen(), one.findings.measuring == other.findings.measuring
  claim agree(one.findings, other.findings)
  claim if one.finish() returns first and other.finish() returns second { agree(first, second) }
}

spec fn agree(one: Findings, other: Findings) -> Bool {
  one.line_count == other.line_count
    and one.anomalies == other.anomalies
    and every name: Text { counts_of(one, name) == counts_of(other, name) }
}

spec fn counts_of(found: Findings, name: Str) -> [Int]? {
  if found.devices.get(name) is some(state) { state.histogram.counts } else { none }
}
