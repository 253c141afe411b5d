// One run of the collector: it reads the trace, logs what it finds and prints the report.
import io
import logging
import tasks
import ./chunks { Broken, Chunks }
import ./collector { Collector }
import ./events
import ./report { Coverage }

// How often to ask whether a chunk's writer has finished.
const writer_poll = 50ms

pub data OutputLost { cause: io.Error }

type Session { chunks: Chunks, collector: Collector, logged_count: Size = 0 }

// Returns how much of the trace the last report covers.
pub fn run(folder: Path, first: chunks.Number) -> Coverage {
  var session = Session { chunks: Chunks.new(folder, first), collector: Collector.new() }
  session.read_to_end() catch e {
    logging.error("the trace is incomplete", [("reason", "{e}")])
    session.print_report(:incomplete)
    return :incomplete
  }

  session.collector.finish()
  session.log_new_anomalies()
  session.print_report(:whole)
  :whole
}

fn Session.read_to_end(edit self) {
  @chunks.scan()
  loop {
    match @chunks.next() {
      :piece(piece) => {
        @collector.add(piece)
        @log_new_anomalies()
      }
      :paused(:writer_is_busy) => _ = tasks.sleep(writer_poll)
      :paused(:caught_up) => break
    }
  }

  if @chunks.gap() is some(number) { fail Broken.missing(number) }
}

fn Session.log_new_anomalies(edit self) {
  for anomaly in @collector.anomalies[@logged_count..] { events.log_anomaly(anomaly) }
  @logged_count = @collector.anomalies.size
}

fn Session.print_report(self, coverage: Coverage) {
  io.write_stdout(report.render(@collector, coverage)) catch cause { fail OutputLost { cause } }
}
