// Helpers for the tests in end_to_end/, which run the real main on a simulated machine.
import file_details
import io
import server/scenarios {
  CommandResult, HostProcess, becomes_true, main_host, run_command, start_command, wait, write_file,
}

pub fn with_tool(scene: fn()) {
  scenarios.run(main, autostart: false, files: [("t/notes", "")], scene)
}

// Runs the tool on a folder t that holds these files.
pub fn run_on(files: [(Str, Str)], arguments: Str = "--once t") -> CommandResult {
  for (name, contents) in files { write_file("t/{name}", contents) }
  run_command(arguments)
}

// Asks a run to end the trace. If it's suspended, the signal is waiting for it when it resumes.
pub fn end_and_resume(process: HostProcess) {
  process.signal(:term)
  process.signal(:cont)
}

pub fn start_watching() -> HostProcess {
  process = start_command("t")
  expect_logged(process, "watching")
  process
}

pub fn expect_logged(process: HostProcess, text: Str) {
  expect becomes_true(1s, () => process.stderr().contains(text))
}

// Returns the warnings and errors in a log, each from its message on.
pub fn complaints(log: Str) -> List<Text> {
  log.lines()
    .filter(line => not line.contains(`"level":"info"`))
    .map(line => copy (line.cut_text(`"msg":`).1 else line))
}

// With so few positions in the trace, drawn steps often meet.
pub type Position = Int where 0 <= it < 3

pub const pair_text = "0 sda 1 submit\n5000 sda 1 complete\n"

pub const pair_histogram = """
  sda: 1 clean pair
    bucket  microseconds  count
         2           4-7      1  ########################################

  """

// The reports on one such pair, on a submit alone, and on no lines.
pub const final_on_pair: Text = "Final report: 2 lines\n\n{pair_histogram}\n0 anomalies\n"

pub const incomplete_on_pair: Text =
  "Incomplete report: 2 lines, 0 requests in flight\n\n{pair_histogram}\n0 anomalies\n"

pub const incomplete_on_submit =
  "Incomplete report: 1 line, 1 request in flight\n\nsda: 0 clean pairs\n\n0 anomalies\n"

pub const incomplete_on_nothing =
  "Incomplete report: 0 lines, 0 requests in flight\n\n0 anomalies\n"

// Each of these records is an orphan, so the report shows its time.
pub fn orphans(times: [Int]) -> Text { times.map(time => "{time} sda 7 complete\n").join("") }

pub fn expect_report_on(process: HostProcess, title: Str, times: [Int]) {
  rows = process.stdout().lines().map(row => copy row)
  expect rows[0].starts_with("{title} report: {times.size} line")
  for index, time in times {
    expect rows.has("  line {index + 1}: orphan completion: sda tag 7 at {time} ns")
  }
}

// Fails each of the disk's calls in turn, while `run` reads a trace of one pair. The run has to
// give the whole report, unless the call did fail and its exit code says so.
fn with_each_call_failing(run: fn() -> CommandResult) -> CommandResult {
  calls_before_failure = each(0..60)
  main_host().edit_disk((edit disk) => { disk.failing_calls = [calls_before_failure] })
  result = run()
  has_failed = main_host().edit_disk((edit disk) => disk.failing_calls.is_empty())
  if calls_before_failure == 59 { expect not has_failed }  // Every call has had its turn.
  if result.exit_code == 0 { expect result.stdout == final_on_pair } else { expect has_failed }
  result
}

test "whatever call fails while watching, a final report covers the whole trace" with scenarios {
  with_tool(() => {
    write_file("t/0.trace", "1000 sda 7 submit\n")
    process = start_watching()
    process.signal(:stop)
    write_file("t/1.trace", "5000 sda 7 complete\n")
    result = with_each_call_failing(() => {
      process.signal(:cont)
      wait(1s)
      if process.exit_code() is none { process.signal(:term) }
      exit_code = process.wait_for_exit(1s) else panic("the run didn't end")
      CommandResult { exit_code, stdout: process.stdout() }
    })

    if result.exit_code != 0 {
      expect result.exit_code == 1 and result.stdout.starts_with("Incomplete report")
    }
  })
}

test "whatever read fails, a final report covers the whole trace" with scenarios {
  with_tool(() => {
    for number, text in ["1000 sda 7 submit\n", "5000 sda", " 7 complete\n"] {
      write_file("t/{number}.trace", text)
    }

    result = with_each_call_failing(() => run_command("t --once"))
    if result.exit_code != 0 {
      expect result.stderr.contains(`"level":"error"`)
      expect (result.exit_code == 1 and result.stdout.starts_with("Incomplete report"))
        or (result.exit_code == 2 and result.stdout == "")
    }
  })
}

type Switch = repoint_link | move_parent | remove_and_remake

// Sets up runs/now/t, which the path that this returns leads to.
fn set_up_switch(switch: Switch) -> Str {
  io.make_folders("runs/now/t")
  if switch is not :repoint_link { return "runs/now/t" }
  file_details.make_symlink("runs/now/t", "cur")
  "cur"
}

// Makes that path lead to a new folder, and returns the new folder's own path.
fn switch_folder(switch: Switch) -> Path {
  match switch {
    :repoint_link => {
      io.make_folders("runs/next")
      file_details.make_symlink("runs/next", "new")
      io.rename("new", "cur")
      return "runs/next"
    }
    :move_parent => io.rename("runs/now", "runs/old")
    :remove_and_remake => io.remove_tree("runs/now/t")
  }

  io.make_folders("runs/now/t")
  "runs/now/t"
}

test "a submit isn't paired with a completion in the folder that took its place" with scenarios {
  with_tool(() => {
    switch = each(Switch.all)
    main_host().run_function(() => {
      process = start_command(set_up_switch(switch))
      io.save("runs/now/t/0.trace", "0 sda 1 submit\n")
      expect_logged(process, "0.trace")
      wait(100ms)
      process.signal(:stop)
      io.save("{switch_folder(switch)}/1.trace", "9000000000 sda 1 complete\n")
      end_and_resume(process)
      expect process.wait_for_exit(1s) == 1
      expect process.stdout() == incomplete_on_submit
    })
  })
}

type Aftermath = write(Position) | ask_for_report | resume
type Aftermaths = List<Aftermath> where it.size <= 5

test "once the path leads elsewhere, nothing there counts, and the last report is incomplete" (
  switch: Switch,
  old_count: Position,
  is_once: Bool,
  is_unseen: Bool,
  aftermath: Aftermaths,
) with scenarios {
  with_tool(() => main_host().run_function(() => {
    path = set_up_switch(switch)
    for number in 0..old_count { io.save("runs/now/t/{number}.trace", orphans([number])) }

    // --once is only still running if a chunk's writer holds it up.
    runs_once = is_once and old_count == 2
    writer = if runs_once { some(io.open_to_write("runs/now/t/0.trace")) } else { none }
    process = start_command(if runs_once { "{path} --once" } else { path })
    wait(100ms)
    if is_unseen { process.signal(:stop) }
    folder = switch_folder(switch)
    for after in aftermath {
      match after {
        :write(number) => io.save("{folder}/{number}.trace", "0 intruder 1 complete\n")
        :ask_for_report => if process.exit_code() is none { process.signal(:usr1) }
        :resume => if process.exit_code() is none { process.signal(:cont) }
      }

      wait(100ms)
    }

    if take writer is some(file) { file.close() }
    if process.exit_code() is none {
      if runs_once { process.signal(:cont) } else { end_and_resume(process) }
    }

    expect process.wait_for_exit(1s) == 1
    expect not process.stdout().contains("intruder") and not process.stderr().contains("intruder")
    titles = process.stdout().lines().filter(row => row.contains(" report: ")).map(row => copy row)
    expect titles.last() is some(title) and title.starts_with("Incomplete")
  }))
}

test "a folder that's replaced or removed ends the run with no signal, and says why"
    with scenarios {
  with_tool(() => main_host().run_function(() => {
    process = start_command(set_up_switch(:repoint_link))
    expect_logged(process, "watching")
    is_replaced = each(true, false)
    if is_replaced { _ = switch_folder(:repoint_link) } else { io.remove("runs/now/t") }
    expect process.wait_for_exit(1s) == 1
    expect process.stderr().contains(if is_replaced { "another folder" } else { "no such file" })
  }))
}

test "a link that's made again, to the same folder, loses nothing" with scenarios {
  with_tool(() => main_host().run_function(() => {
    process = start_command(set_up_switch(:repoint_link))
    expect_logged(process, "watching")
    io.remove("cur")
    io.open_to_write("runs/now/t/0.trace").add(pair_text)  // A rename now would end the watch.
    wait(2s)
    file_details.make_symlink("runs/now/t", "cur")
    process.signal(:term)
    expect process.wait_for_exit(1s) == 0
    expect process.stdout() == final_on_pair
  }))
}

test "renaming the folder away and back ends the run, unless it's a folder above it"
    with scenarios {
  with_tool(() => main_host().run_function(() => {
    process = start_command(set_up_switch(:move_parent))
    expect_logged(process, "watching")
    is_above = each(true, false)
    renamed: Path = if is_above { "runs/now" } else { "runs/now/t" }
    io.rename(renamed, "away")
    io.rename("away", renamed)
    expect process.wait_for_exit(1s) == if is_above { none } else { 1 }
    if is_above {
      process.signal(:term)
      expect process.wait_for_exit(1s) == 0
    }
  }))
}
