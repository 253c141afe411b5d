// A path that stops leading to the folder that's being read.
import file_details
import io
import server/scenarios { main_host, start_command, wait }
import /src/main {
  Position, end_and_resume, expect_logged, final_on_pair, incomplete_on_submit, orphans, pair_text,
  with_tool,
}

type Switch = repoint_link | move_parent | remove_and_remake

// Sets up runs/now/t, which the path that this returns leads to.
fn set_up_switch(switch: Switch) -> Str {
  io.make_folders("runs/now/t")
  if switch is not :repoint_link { return "runs/now/t" }
  file_details.make_symlink("runs/now/t", "cur")
  "cur"
}

// Makes that path lead to a new folder, and returns the new folder's own path.
fn switch_folder(switch: Switch) -> Path {
  match switch {
    :repoint_link => {
      io.make_folders("runs/next")
      file_details.make_symlink("runs/next", "new")
      io.rename("new", "cur")
      return "runs/next"
    }
    :move_parent => io.rename("runs/now", "runs/old")
    :remove_and_remake => io.remove_tree("runs/now/t")
  }

  io.make_folders("runs/now/t")
  "runs/now/t"
}

test "a submit isn't paired with a completion in the folder that took its place" with scenarios {
  with_tool(() => {
    switch = each(Switch.all)
    main_host().run_function(() => {
      process = start_command(set_up_switch(switch))
      io.save("runs/now/t/0.trace", "0 sda 1 submit\n")
      expect_logged(process, "0.trace")
      wait(100ms)
      process.signal(:stop)
      io.save("{switch_folder(switch)}/1.trace", "9000000000 sda 1 complete\n")
      end_and_resume(process)
      expect process.wait_for_exit(1s) == 1
      expect process.stdout() == incomplete_on_submit
    })
  })
}

type Aftermath = write(Position) | ask_for_report | resume
type Aftermaths = List<Aftermath> where it.size <= 5

test "once the path leads elsewhere, nothing there counts, and the last report is incomplete" (
  switch: Switch,
  old_count: Position,
  is_once: Bool,
  is_unseen: Bool,
  aftermath: Aftermaths,
) with scenarios {
  with_tool(() => main_host().run_function(() => {
    path = set_up_switch(switch)
    for number in 0..old_count { io.save("runs/now/t/{number}.trace", orphans([number])) }

    // --once is only still running if a chunk's writer holds it up.
    runs_once = is_once and old_count == 2
    writer = if runs_once { some(io.open_to_write("runs/now/t/0.trace")) } else { none }
    process = start_command(if runs_once { "{path} --once" } else { path })
    wait(100ms)
    if is_unseen { process.signal(:stop) }
    folder = switch_folder(switch)
    for after in aftermath {
      match after {
        :write(number) => io.save("{folder}/{number}.trace", "0 intruder 1 complete\n")
        :ask_for_report => if process.exit_code() is none { process.signal(:usr1) }
        :resume => if process.exit_code() is none { process.signal(:cont) }
      }

      wait(100ms)
    }

    if take writer is some(file) { file.close() }
    if process.exit_code() is none {
      if runs_once { process.signal(:cont) } else { end_and_resume(process) }
    }

    expect process.wait_for_exit(1s) == 1
    expect not process.stdout().contains("intruder") and not process.stderr().contains("intruder")
    titles = process.stdout().lines().filter(row => row.contains(" report: ")).map(row => copy row)
    expect titles.last() is some(title) and title.starts_with("Incomplete")
  }))
}

test "a folder that's replaced or removed ends the run with no signal, and says why"
    with scenarios {
  with_tool(() => main_host().run_function(() => {
    process = start_command(set_up_switch(:repoint_link))
    expect_logged(process, "watching")
    is_replaced = each(true, false)
    if is_replaced { _ = switch_folder(:repoint_link) } else { io.remove("runs/now/t") }
    expect process.wait_for_exit(1s) == 1
    expect process.stderr().contains(if is_replaced { "another folder" } else { "no such file" })
  }))
}

test "a link that's made again, to the same folder, loses nothing" with scenarios {
  with_tool(() => main_host().run_function(() => {
    process = start_command(set_up_switch(:repoint_link))
    expect_logged(process, "watching")
    io.remove("cur")
    io.open_to_write("runs/now/t/0.trace").add(pair_text)  // A rename now would end the watch.
    wait(2s)
    file_details.make_symlink("runs/now/t", "cur")
    process.signal(:term)
    expect process.wait_for_exit(1s) == 0
    expect process.stdout() == final_on_pair
  }))
}

test "renaming the folder away and back ends the run, unless it's a folder above it"
    with scenarios {
  with_tool(() => main_host().run_function(() => {
    process = start_command(set_up_switch(:move_parent))
    expect_logged(process, "watching")
    is_above = each(true, false)
    renamed: Path = if is_above { "runs/now" } else { "runs/now/t" }
    io.rename(renamed, "away")
    io.rename("away", renamed)
    expect process.wait_for_exit(1s) == if is_above { none } else { 1 }
    if is_above {
      process.signal(:term)
      expect process.wait_for_exit(1s) == 0
    }
  }))
}
