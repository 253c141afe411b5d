// Helpers for the tests in end_to_end/, which run the real main on a simulated machine.
import server/scenarios {
  CommandResult, HostProcess, becomes_true, run_command, start_command, write_file,
}

pub fn with_tool(scene: fn()) {
  scenarios.run(main, autostart: false, files: [("t/notes", "")], scene)
}

// Runs the tool on a folder t that holds these files.
pub fn run_on(files: [(Str, Str)], arguments: Str = "--once t") -> CommandResult {
  for (name, contents) in files { write_file("t/{name}", contents) }
  run_command(arguments)
}

// Asks a run to end the trace. If it's suspended, the signal is waiting for it when it resumes.
pub fn end_and_resume(process: HostProcess) {
  process.signal(:term)
  process.signal(:cont)
}

pub fn start_watching() -> HostProcess {
  process = start_command("t")
  expect_logged(process, "watching")
  process
}

pub fn expect_logged(process: HostProcess, text: Str) {
  expect becomes_true(1s, () => process.stderr().contains(text))
}

// Returns the warnings and errors in a log, each from its message on.
pub fn complaints(log: Str) -> List<Text> {
  log.lines()
    .filter(line => not line.contains(`"level":"info"`))
    .map(line => copy (line.cut_text(`"msg":`).1 else line))
}

// With so few positions in the trace, drawn steps often meet.
pub type Position = Int where 0 <= it < 3

pub const pair_text = "0 sda 1 submit\n5000 sda 1 complete\n"

pub const pair_histogram = """
  sda: 1 clean pair
    bucket  microseconds  count
         2           4-7      1  ########################################

  """

// The reports on one such pair, on a submit alone, and on no lines.
pub const final_on_pair: Text = "Final report: 2 lines\n\n{pair_histogram}\n0 anomalies\n"

pub const incomplete_on_pair: Text =
  "Incomplete report: 2 lines, 0 requests in flight\n\n{pair_histogram}\n0 anomalies\n"

pub const incomplete_on_submit =
  "Incomplete report: 1 line, 1 request in flight\n\nsda: 0 clean pairs\n\n0 anomalies\n"

pub const incomplete_on_nothing =
  "Incomplete report: 0 lines, 0 requests in flight\n\n0 anomalies\n"

// Each of these records is an orphan, so the report shows its time.
pub fn orphans(times: [Int]) -> Text { times.map(time => "{time} sda 7 complete\n").join("") }

pub fn expect_report_on(process: HostProcess, title: Str, times: [Int]) {
  rows = process.stdout().lines().map(row => copy row)
  expect rows[0].starts_with("{title} report: {times.size} line")
  for index, time in times {
    expect rows.has("  line {index + 1}: orphan completion: sda tag 7 at {time} ns")
  }
}
