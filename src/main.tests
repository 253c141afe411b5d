// Helpers for the tests in end_to_end/, which run the real main on a simulated machine.
import file_details
import io
import sim
import server/scenarios {
  CommandResult, HostProcess, becomes_true, main_host, run_command, start_command, wait, write_file,
}

pub fn with_tool(scene: fn()) {
  scenarios.run(main, autostart: false, files: [("t/notes", "")], scene)
}

// Runs the tool on a folder t that holds these files.
pub fn run_on(files: [(Str, Str)], arguments: Str = "--once t") -> CommandResult {
  for (name, contents) in files { write_file("t/{name}", contents) }
  run_command(arguments)
}

// Asks a run to end the trace. If it's suspended, the signal is waiting for it when it resumes.
pub fn end_and_resume(process: HostProcess) {
  process.signal(:term)
  process.signal(:cont)
}

pub fn start_watching() -> HostProcess {
  process = start_command("t")
  expect_logged(process, "watching")
  process
}

pub fn expect_logged(process: HostProcess, text: Str) {
  expect becomes_true(1s, () => process.stderr().contains(text))
}

// Returns the warnings and errors in a log, each from its message on.
pub fn complaints(log: Str) -> List<Text> {
  log.lines()
    .filter(line => not line.contains(`"level":"info"`))
    .map(line => copy (line.cut_text(`"msg":`).1 else line))
}

// With so few positions in the trace, drawn steps often meet.
pub type Position = Int where 0 <= it < 3

pub const pair_text = "0 sda 1 submit\n5000 sda 1 complete\n"

pub const pair_histogram = """
  sda: 1 clean pair
    bucket  microseconds  count
         2           4-7      1  ########################################

  """

// The reports on one such pair, on a submit alone, and on no lines.
pub const final_on_pair: Text = "Final report: 2 lines\n\n{pair_histogram}\n0 anomalies\n"

pub const incomplete_on_pair: Text =
  "Incomplete report: 2 lines, 0 requests in flight\n\n{pair_histogram}\n0 anomalies\n"

pub const incomplete_on_submit =
  "Incomplete report: 1 line, 1 request in flight\n\nsda: 0 clean pairs\n\n0 anomalies\n"

pub const incomplete_on_nothing =
  "Incomplete report: 0 lines, 0 requests in flight\n\n0 anomalies\n"

// Each of these records is an orphan, so the report shows its time.
pub fn orphans(times: [Int]) -> Text { times.map(time => "{time} sda 7 complete\n").join("") }

pub fn expect_report_on(process: HostProcess, title: Str, times: [Int]) {
  rows = process.stdout().lines().map(row => copy row)
  expect rows[0].starts_with("{title} report: {times.size} line")
  for index, time in times {
    expect rows.has("  line {index + 1}: orphan completion: sda tag 7 at {time} ns")
  }
}

test "losing the folder or a chunk's contents ends the run with what was read" with scenarios {
  with_tool(() => {
    process = start_watching()
    write_file("t/0.trace", pair_text)
    expect_logged(process, "reading a chunk")
    if each(true, false) {
      main_host().run_function(() => io.remove_tree("t"))
    } else {
      write_file("t/0.trace", "another trace")
    }

    expect process.wait_for_exit(1s) == 1
    expect process.stdout() == incomplete_on_pair
  })
}

test "a chunk that's overwritten and keeps its size makes the report incomplete" with scenarios {
  with_tool(() => {
    padding = "#\n".repeat(50)
    for number in 0..2 { write_file("t/{number}.trace", pair_text + padding) }

    process = start_watching()
    expect_logged(process, "1.trace")
    wait(100ms)
    name = each("0.trace", "1.trace")
    changed = pair_text.replace("5000", "9000")
    main_host().run_function(() => io.open_to_write("t/{name}").write_at(0, changed))
    process.signal(:term)
    expect process.wait_for_exit(1s) == 1 and process.stdout().starts_with("Incomplete report")
    expect complaints(process.stderr())
      == [`"the trace is incomplete","reason":"\"` + name + `\" changed after it was read"}`]
  })
}

test "what's added to a chunk after its removal and its turn makes the report incomplete"
    with scenarios {
  with_tool(() => {
    process = start_watching()
    main_host().run_function(() => {
      writer = io.open_to_write("t/0.trace")
      writer.add(pair_text)
      expect_logged(process, "0.trace")
      if each(true, false) { io.remove("t/0.trace") } else { io.rename("t/0.trace", "elsewhere") }
      io.save("t/1.trace", "")
      expect_logged(process, "1.trace")
      writer.add("6000 sda 7 submit\n900000000 sda 7 complete\n")
      writer.close()
    })

    process.signal(:term)
    expect process.wait_for_exit(1s) == 1
    expect process.stdout() == incomplete_on_pair
    expect complaints(process.stderr())
      == [`"the trace is incomplete","reason":"\"0.trace\" changed after it was read"}`]
  })
}

type Revision = overwrite(line: u8) | recreate(line: u8) | append | shorten | touch
data Revised { position: Position, revision: Revision, is_unseen: Bool }
type Revisions = List<Revised> where it.size <= 4

test "however the chunks are revised, a final report is about what they hold at the end" (
  revisions: Revisions,
) with scenarios {
  with_tool(() => {
    var times = List.filled_by(3, _ => List.filled(8, 100)), is_harmless = true
    for number, held in times { write_file("t/{number}.trace", orphans(held)) }
    process = start_watching()
    expect_logged(process, "2.trace")
    for step, it in revisions {
      wait(100ms)
      if process.exit_code() is not none { break }
      process.signal(if it.is_unseen { :stop } else { :cont })
      edit held = times[it.position]
      match it.revision {
        :overwrite(line) | :recreate(line) => held[line % held.size] = 200 + step
        :append => held.push(200 + step)
        :shorten => held.truncate(held.size - 1)
        :touch => {}
      }

      if it.revision is not :touch and (it.revision, it.position) != (:append, 2) {
        is_harmless = false
      }

      text = orphans(held)
      main_host().run_function(() => {
        path: Path = "t/{it.position}.trace"
        if it.revision is :recreate(_) { io.remove(path) }
        file = io.open_to_write(path)
        file.write_at(0, text)
        file.resize(text.size)
      })
    }

    if process.exit_code() is none { end_and_resume(process) }

    exit_code = process.wait_for_exit(1s)
    if exit_code == 0 {
      expect_report_on(process, "Final", times.flat_map(held => copy held))
    } else {
      expect not is_harmless and exit_code == 1
      expect process.stdout().starts_with("Incomplete report")
      expect process.stderr().contains("changed after it was read")
    }
  })
}

type Turn = add(Position) | close(Position) | remove(Position) | move_away(Position)
type Turns = List<Turn> where it.size <= 8

test "a final report has all that the writers wrote, whatever became of the names" (turns: Turns)
    with scenarios {
  with_tool(() => {
    process = start_watching()
    var times = List.filled(3, List<Int>()), gone = Set<Int>()
    main_host().run_function(() => {
      var writers = Map<Int, io.File>()
      for number in 0..3 { writers[number] = io.open_to_write("t/{number}.trace") }
      for step, turn in turns {
        wait(100ms)
        match turn {
          :add(number) => if writers.get(number) is some(writer) {
            writer.add(orphans([step]))
            times[number].push(step)
          }
          :close(number) => _ = writers.swap_remove(number)
          :remove(number) => if gone.add(number) { io.remove("t/{number}.trace") }
          :move_away(number) => if gone.add(number) { io.rename("t/{number}.trace", "./{number}") }
        }
      }
    })

    if process.exit_code() is none { process.signal(:term) }
    exit_code = process.wait_for_exit(2s)
    if exit_code == 0 {
      expect_report_on(process, "Final", times.flat_map(held => copy held))
    } else {
      expect not gone.is_empty() and exit_code == 1
      expect process.stdout().starts_with("Incomplete report")
    }
  })
}

// Fails each of the disk's calls in turn, while `run` reads a trace of one pair. The run has to
// give the whole report, unless the call did fail and its exit code says so.
fn with_each_call_failing(run: fn() -> CommandResult) -> CommandResult {
  calls_before_failure = each(0..60)
  main_host().edit_disk((edit disk) => { disk.failing_calls = [calls_before_failure] })
  result = run()
  has_failed = main_host().edit_disk((edit disk) => disk.failing_calls.is_empty())
  if calls_before_failure == 59 { expect not has_failed }  // Every call has had its turn.
  if result.exit_code == 0 { expect result.stdout == final_on_pair } else { expect has_failed }
  result
}

test "whatever call fails while watching, a final report covers the whole trace" with scenarios {
  with_tool(() => {
    write_file("t/0.trace", "1000 sda 7 submit\n")
    process = start_watching()
    process.signal(:stop)
    write_file("t/1.trace", "5000 sda 7 complete\n")
    result = with_each_call_failing(() => {
      process.signal(:cont)
      wait(1s)
      if process.exit_code() is none { process.signal(:term) }
      exit_code = process.wait_for_exit(1s) else panic("the run didn't end")
      CommandResult { exit_code, stdout: process.stdout() }
    })

    if result.exit_code != 0 {
      expect result.exit_code == 1 and result.stdout.starts_with("Incomplete report")
    }
  })
}

test "whatever read fails, a final report covers the whole trace" with scenarios {
  with_tool(() => {
    for number, text in ["1000 sda 7 submit\n", "5000 sda", " 7 complete\n"] {
      write_file("t/{number}.trace", text)
    }

    result = with_each_call_failing(() => run_command("t --once"))
    if result.exit_code != 0 {
      expect result.stderr.contains(`"level":"error"`)
      expect (result.exit_code == 1 and result.stdout.starts_with("Incomplete report"))
        or (result.exit_code == 2 and result.stdout == "")
    }
  })
}

type Switch = repoint_link | move_parent | remove_and_remake

// Sets up runs/now/t, which the path that this returns leads to.
fn set_up_switch(switch: Switch) -> Str {
  io.make_folders("runs/now/t")
  if switch is not :repoint_link { return "runs/now/t" }
  file_details.make_symlink("runs/now/t", "cur")
  "cur"
}

// Makes that path lead to a new folder, and returns the new folder's own path.
fn switch_folder(switch: Switch) -> Path {
  match switch {
    :repoint_link => {
      io.make_folders("runs/next")
      file_details.make_symlink("runs/next", "new")
      io.rename("new", "cur")
      return "runs/next"
    }
    :move_parent => io.rename("runs/now", "runs/old")
    :remove_and_remake => io.remove_tree("runs/now/t")
  }

  io.make_folders("runs/now/t")
  "runs/now/t"
}

test "a submit isn't paired with a completion in the folder that took its place" with scenarios {
  with_tool(() => {
    switch = each(Switch.all)
    main_host().run_function(() => {
      process = start_command(set_up_switch(switch))
      io.save("runs/now/t/0.trace", "0 sda 1 submit\n")
      expect_logged(process, "0.trace")
      wait(100ms)
      process.signal(:stop)
      io.save("{switch_folder(switch)}/1.trace", "9000000000 sda 1 complete\n")
      end_and_resume(process)
      expect process.wait_for_exit(1s) == 1
      expect process.stdout() == incomplete_on_submit
    })
  })
}

type Aftermath = write(Position) | ask_for_report | resume
type Aftermaths = List<Aftermath> where it.size <= 5

test "once the path leads elsewhere, nothing there counts, and the last report is incomplete" (
  switch: Switch,
  old_count: Position,
  is_once: Bool,
  is_unseen: Bool,
  aftermath: Aftermaths,
) with scenarios {
  with_tool(() => main_host().run_function(() => {
    path = set_up_switch(switch)
    for number in 0..old_count { io.save("runs/now/t/{number}.trace", orphans([number])) }

    // --once is only still running if a chunk's writer holds it up.
    runs_once = is_once and old_count == 2
    writer = if runs_once { some(io.open_to_write("runs/now/t/0.trace")) } else { none }
    process = start_command(if runs_once { "{path} --once" } else { path })
    wait(100ms)
    if is_unseen { process.signal(:stop) }
    folder = switch_folder(switch)
    for after in aftermath {
      match after {
        :write(number) => io.save("{folder}/{number}.trace", "0 intruder 1 complete\n")
        :ask_for_report => if process.exit_code() is none { process.signal(:usr1) }
        :resume => if process.exit_code() is none { process.signal(:cont) }
      }

      wait(100ms)
    }

    if take writer is some(file) { file.close() }
    if process.exit_code() is none {
      if runs_once { process.signal(:cont) } else { end_and_resume(process) }
    }

    expect process.wait_for_exit(1s) == 1
    expect not process.stdout().contains("intruder") and not process.stderr().contains("intruder")
    titles = process.stdout().lines().filter(row => row.contains(" report: ")).map(row => copy row)
    expect titles.last() is some(title) and title.starts_with("Incomplete")
  }))
}

test "a folder that's replaced or removed ends the run with no signal, and says why"
    with scenarios {
  with_tool(() => main_host().run_function(() => {
    process = start_command(set_up_switch(:repoint_link))
    expect_logged(process, "watching")
    is_replaced = each(true, false)
    if is_replaced { _ = switch_folder(:repoint_link) } else { io.remove("runs/now/t") }
    expect process.wait_for_exit(1s) == 1
    expect process.stderr().contains(if is_replaced { "another folder" } else { "no such file" })
  }))
}

test "a link that's made again, to the same folder, loses nothing" with scenarios {
  with_tool(() => main_host().run_function(() => {
    process = start_command(set_up_switch(:repoint_link))
    expect_logged(process, "watching")
    io.remove("cur")
    io.open_to_write("runs/now/t/0.trace").add(pair_text)  // A rename now would end the watch.
    wait(2s)
    file_details.make_symlink("runs/now/t", "cur")
    process.signal(:term)
    expect process.wait_for_exit(1s) == 0
    expect process.stdout() == final_on_pair
  }))
}

test "a chunk that's replaced and then removed makes the report incomplete" with scenarios {
  with_tool(() => main_host().run_function(() => {
    io.save("t/0.trace", pair_text)
    process = start_watching()
    expect_logged(process, "0.trace")
    process.signal(:stop)
    io.save("t/0.trace", pair_text.repeat(3))
    io.save("t/1.trace", pair_text)
    io.remove("t/0.trace")
    end_and_resume(process)
    expect process.wait_for_exit(1s) == 1
    expect process.stdout() == incomplete_on_pair
    expect complaints(process.stderr())
      == [`"the trace is incomplete","reason":"\"0.trace\" changed after it was read"}`]
  }))
}

// The names that a chunk's file can have without changing its number.
table Spot | prefix: Str {
  usual    | ""
  marked   | "done-"
  hidden   | "."
}

type Handling = move(Spot) | deliver(Spot, is_renamed_in: Bool) | remove
data Handled { is_current: Bool, handling: Handling, is_unseen: Bool }
type Handlings = List<Handled> where it.size <= 6

// Chunks 0 and 1 have been read. Each number has one file at most, which may be a newcomer.
test "the report is final exactly if no other file ever had the number of a chunk that was read" (
  handlings: Handlings,
) with scenarios {
  with_tool(() => main_host().run_function(() => {
    for number in 0..2 { io.save("t/{number}.trace", orphans([number])) }
    process = start_watching()
    expect_logged(process, "1.trace")
    var names: List<Text?> = ["0.trace", "1.trace"], newcomers = Set<Int>(), is_whole = true
    for it in handlings {
      if process.exit_code() is none {
        process.signal(if it.is_unseen { :stop } else { :cont })
      }

      wait(100ms)
      number = if it.is_current { 1 } else { 0 }
      before = names[number].take()
      match it.handling {
        :move(spot) => if before is some(from) {
          name = "{spot.prefix}{number}.trace"
          io.rename("t/{from}", "t/{name}")
          names[number] = name
        }
        :deliver(spot, is_renamed_in) => {
          name = "{spot.prefix}{number}.trace"
          if before is some(other) and (other != name or not is_renamed_in) {
            io.remove("t/{other}")
          }

          text = orphans([100])
          if is_renamed_in {
            io.save("t/{name}", text)
          } else {
            io.open_to_write("t/{name}").add(text)
          }

          names[number] = name
          _ = newcomers.add(number)
        }
        :remove => if before is some(name) { io.remove("t/{name}") }
      }

      if newcomers.has(number) and names[number] is some(name) and not name.starts_with(".") {
        is_whole = false
      }

      wait(100ms)
    }

    io.save("t/2.trace", orphans([2]))
    if process.exit_code() is none { end_and_resume(process) }

    expect process.wait_for_exit(1s) == if is_whole { 0 } else { 1 }
    if is_whole { expect_report_on(process, "Final", [0, 1, 2]) }
  }))
}

test "a chunk that's renamed to the next number doesn't count twice" with scenarios {
  with_tool(() => main_host().run_function(() => {
    io.save("t/0.trace", pair_text)
    process = start_watching()
    expect_logged(process, "0.trace")
    io.rename("t/0.trace", "t/1.trace")
    expect process.wait_for_exit(1s) == 1
    expect process.stdout() == incomplete_on_pair
    expect complaints(process.stderr()) == [
      `"the trace is incomplete","reason":"\"0.trace\" was renamed to 1.trace after it was read"}`,
    ]
  }))
}

// How a chunk that has been read may leave its name, and what may then come as the next chunk.
type Route = direct | by_hidden_name | by_way_of_outside
type Successor = itself(is_touched: Bool) | copy_of_it(is_removed: Bool) | link_to_it

test "each file that was delivered counts once, whatever numbers it goes by" (
  read_count: Position,
  drawn: u8,
  route: Route,
  successor: Successor,
  is_unseen: Bool,
) with scenarios {
  with_tool(() => main_host().run_function(() => {
    for number in 0..=read_count { io.save("t/{number}.trace", orphans([7])) }
    process = start_watching()
    expect_logged(process, "{read_count}.trace")
    if is_unseen { process.signal(:stop) }

    earlier: Path = "t/{drawn % (read_count + 1)}.trace"
    next: Path = "t/{read_count + 1}.trace"
    stopover: Path = match route {
      :by_hidden_name if successor is not :link_to_it => "t/.moving"
      :by_way_of_outside if successor is not :link_to_it => "moving"
      else => earlier
    }

    io.rename(earlier, stopover)
    wait(100ms)
    match successor {
      :itself(is_touched) => {
        // This disk has no birth times, so one that was touched outside is just like a new file.
        if is_touched and route is not :by_way_of_outside {
          io.open_to_write(stopover).write_at(0, "7")
        }

        io.rename(stopover, next)
      }
      :copy_of_it(is_removed) => {
        if is_removed { io.remove(stopover) }
        io.save(next, orphans([7]))
      }
      :link_to_it => file_details.make_hard_link(earlier, next)
    }

    end_and_resume(process)
    if successor is :itself(_) {
      expect process.wait_for_exit(1s) == 1
      expect_report_on(process, "Incomplete", List.filled(read_count + 1, 7))
    } else {
      expect process.wait_for_exit(1s) == 0
      expect_report_on(process, "Final", List.filled(read_count + 2, 7))
    }
  }))
}

// What a writer does once it has written through its mapping. Only the last chunk's has a choice.
type Unmapping = close | close_and_go_on | keep_open | move_away | move_away_and_go_on

test "a change that leaves a chunk's size and times alone still makes the report incomplete" (
  is_changed: Bool,
  is_last: Bool,
  is_mapped_first: Bool,
  is_another_users: Bool,
  is_large: Bool,
  unmapping: Unmapping,
) with scenarios {
  // A simulated watch takes 2 ms to give what's queued, which is longer than the end asks it for.
  sim.set_max_delay(0ms)
  with_tool(() => main_host().run_function(() => {
    padding = "#".repeat(if is_large { 70_000 } else { 100 }) + "\n"
    for number in 0..2 { io.save("t/{number}.trace", pair_text + padding) }
    name = if is_last { "1.trace" } else { "0.trace" }
    var writer: io.File? = if is_mapped_first { io.open_to_write("t/{name}") } else { none }
    if is_another_users {
      main_host().edit_disk((edit disk) => { disk.user = 1000 })
    }

    wait(3s)
    process = start_watching()
    if not is_mapped_first { writer = io.open_to_write("t/{name}") }

    ending = if is_last { unmapping } else { Unmapping.close }
    is_moved = ending is :move_away | :move_away_and_go_on
    if is_moved { io.rename("t/{name}", "away") }
    if ending is :move_away_and_go_on { io.save("t/2.trace", "") }
    wait(100ms)
    if is_changed {
      text = pair_text.replace("5000", "9000") + padding
      path: Text = if is_moved { "away" } else { "t/{name}" }
      main_host().edit_disk((edit disk) => { disk.files[path] = copy text.bytes })
    }

    if ending is not :keep_open { writer = none }
    if ending is :close_and_go_on { io.save("t/2.trace", "") }
    process.signal(:term)
    expect process.wait_for_exit(1s) == if is_changed { 1 } else { 0 }
    expect process.stderr().contains("changed after it was read") == is_changed
    if take writer is some(file) { file.close() }
  }))
}

test "renaming the folder away and back ends the run, unless it's a folder above it"
    with scenarios {
  with_tool(() => main_host().run_function(() => {
    process = start_command(set_up_switch(:move_parent))
    expect_logged(process, "watching")
    is_above = each(true, false)
    renamed: Path = if is_above { "runs/now" } else { "runs/now/t" }
    io.rename(renamed, "away")
    io.rename("away", renamed)
    expect process.wait_for_exit(1s) == if is_above { none } else { 1 }
    if is_above {
      process.signal(:term)
      expect process.wait_for_exit(1s) == 0
    }
  }))
}
