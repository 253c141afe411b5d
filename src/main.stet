// iolat FOLDER [--once] [--first N] [--lossy] [--from NS]
import cli
import io
import logging
import sockets
import ./histogram { Nanoseconds }
import ./measuring { Measuring }
import ./names
import ./session

// Pairs the submits and completions in a folder of trace chunks, and prints latency histograms.
// SIGUSR1 prints a report so far. Ctrl-C, SIGTERM or SIGHUP ends the trace, with a final report.
data Options {
  folder: cli.File,
  once: Bool,               // end the trace with the chunks that are there now
  first: names.Number = 0,  // the number of the first chunk
  lossy: Bool,              // take a reused tag to mean that a completion was dropped
  from: Nanoseconds = 0,    // leave out the warm-up: the requests submitted before this time
}

Options is cli.Cli { folder as "FOLDER", from as "--from NS" }

fn run(options: Options) -> u8 {
  measuring = Measuring {
    mode: if options.lossy { :lossy } else { :strict },
    from: options.from,
    starts_late: options.first > 0,
  }

  // Under nohup, receive_signals leaves SIGHUP ignored.
  coverage = sockets.receive_signals([:usr1, :int, :term, :hup], signals => {
    session.run(options.folder.path(), options.first, options.once, measuring, signals)
  }) catch e {
    return match e {
      io.Error(cause) => log_failure(2, "can't watch the folder", cause)
      session.OutputLost(lost) => log_failure(3, "the report was lost", lost.cause)
    }
  }

  if coverage is :whole { 0 } else { 1 }
}

fn log_failure(exit_code: u8, message: LogLine, cause: io.Error) -> u8 {
  logging.error(message, [("reason", "{cause}")])
  exit_code
}

fn main() -> u8 {
  options = cli.read<Options>("iolat") catch e { return cli.report(e) }
  with Log = logging.JsonLogger.new() { run(options) }
}
