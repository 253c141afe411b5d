// iolat FOLDER [--first N]
import cli
import logging
import ./chunks
import ./session

// Pairs the submits and completions in a folder of trace chunks, and prints latency histograms.
data Options {
  folder: cli.File,
  first: chunks.Number = 0,  // the number of the first chunk
}

Options is cli.Cli { folder as "FOLDER" }

fn run(options: Options) -> u8 {
  coverage = session.run(options.folder.path(), options.first) catch session.OutputLost(lost) {
    logging.error("the report was lost", [("reason", "{lost.cause}")])
    return 3
  }

  if coverage is :whole { 0 } else { 1 }
}

fn main() -> u8 {
  options = cli.read<Options>("iolat") catch e { return cli.report(e) }
  with Log = logging.JsonLogger.new() { run(options) }
}
