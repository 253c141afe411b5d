// Chunks whose contents change after they're read.
import io
import sim
import server/scenarios { main_host, wait, write_file }
import /src/main {
  Position, complaints, end_and_resume, expect_logged, expect_report_on, incomplete_on_pair,
  orphans, pair_text, start_watching, with_tool,
}

test "losing the folder or a chunk's contents ends the run with what was read" with scenarios {
  with_tool(() => {
    process = start_watching()
    write_file("t/0.trace", pair_text)
    expect_logged(process, "reading a chunk")
    if each(true, false) {
      main_host().run_function(() => io.remove_tree("t"))
    } else {
      write_file("t/0.trace", "another trace")
    }

    expect process.wait_for_exit(1s) == 1
    expect process.stdout() == incomplete_on_pair
  })
}

test "a chunk that's overwritten and keeps its size makes the report incomplete" with scenarios {
  with_tool(() => {
    padding = "#\n".repeat(50)
    for number in 0..2 { write_file("t/{number}.trace", pair_text + padding) }

    process = start_watching()
    expect_logged(process, "1.trace")
    wait(100ms)
    name = each("0.trace", "1.trace")
    changed = pair_text.replace("5000", "9000")
    main_host().run_function(() => io.open_to_write("t/{name}").write_at(0, changed))
    process.signal(:term)
    expect process.wait_for_exit(1s) == 1 and process.stdout().starts_with("Incomplete report")
    expect complaints(process.stderr())
      == [`"the trace is incomplete","reason":"\"` + name + `\" changed after it was read"}`]
  })
}

test "what's added to a chunk after its removal and its turn makes the report incomplete"
    with scenarios {
  with_tool(() => {
    process = start_watching()
    main_host().run_function(() => {
      writer = io.open_to_write("t/0.trace")
      writer.add(pair_text)
      expect_logged(process, "0.trace")
      if each(true, false) { io.remove("t/0.trace") } else { io.rename("t/0.trace", "elsewhere") }
      io.save("t/1.trace", "")
      expect_logged(process, "1.trace")
      writer.add("6000 sda 7 submit\n900000000 sda 7 complete\n")
      writer.close()
    })

    process.signal(:term)
    expect process.wait_for_exit(1s) == 1
    expect process.stdout() == incomplete_on_pair
    expect complaints(process.stderr())
      == [`"the trace is incomplete","reason":"\"0.trace\" changed after it was read"}`]
  })
}

type Revision = overwrite(line: u8) | recreate(line: u8) | append | shorten | touch
data Revised { position: Position, revision: Revision, is_unseen: Bool }
type Revisions = List<Revised> where it.size <= 4

test "however the chunks are revised, a final report is about what they hold at the end" (
  revisions: Revisions,
) with scenarios {
  with_tool(() => {
    var times = List.filled_by(3, _ => List.filled(8, 100)), is_harmless = true
    for number, held in times { write_file("t/{number}.trace", orphans(held)) }
    process = start_watching()
    expect_logged(process, "2.trace")
    for step, it in revisions {
      wait(100ms)
      if process.exit_code() is not none { break }
      process.signal(if it.is_unseen { :stop } else { :cont })
      edit held = times[it.position]
      match it.revision {
        :overwrite(line) | :recreate(line) => held[line % held.size] = 200 + step
        :append => held.push(200 + step)
        :shorten => held.truncate(held.size - 1)
        :touch => {}
      }

      if it.revision is not :touch and (it.revision, it.position) != (:append, 2) {
        is_harmless = false
      }

      text = orphans(held)
      main_host().run_function(() => {
        path: Path = "t/{it.position}.trace"
        if it.revision is :recreate(_) { io.remove(path) }
        file = io.open_to_write(path)
        file.write_at(0, text)
        file.resize(text.size)
      })
    }

    if process.exit_code() is none { end_and_resume(process) }

    exit_code = process.wait_for_exit(1s)
    if exit_code == 0 {
      expect_report_on(process, "Final", times.flat_map(held => copy held))
    } else {
      expect not is_harmless and exit_code == 1
      expect process.stdout().starts_with("Incomplete report")
      expect process.stderr().contains("changed after it was read")
    }
  })
}

type Turn = add(Position) | close(Position) | remove(Position) | move_away(Position)
type Turns = List<Turn> where it.size <= 8

test "a final report has all that the writers wrote, whatever became of the names" (turns: Turns)
    with scenarios {
  with_tool(() => {
    process = start_watching()
    var times = List.filled(3, List<Int>()), gone = Set<Int>()
    main_host().run_function(() => {
      var writers = Map<Int, io.File>()
      for number in 0..3 { writers[number] = io.open_to_write("t/{number}.trace") }
      for step, turn in turns {
        wait(100ms)
        match turn {
          :add(number) => if writers.get(number) is some(writer) {
            writer.add(orphans([step]))
            times[number].push(step)
          }
          :close(number) => _ = writers.swap_remove(number)
          :remove(number) => if gone.add(number) { io.remove("t/{number}.trace") }
          :move_away(number) => if gone.add(number) { io.rename("t/{number}.trace", "./{number}") }
        }
      }
    })

    if process.exit_code() is none { process.signal(:term) }
    exit_code = process.wait_for_exit(2s)
    if exit_code == 0 {
      expect_report_on(process, "Final", times.flat_map(held => copy held))
    } else {
      expect not gone.is_empty() and exit_code == 1
      expect process.stdout().starts_with("Incomplete report")
    }
  })
}

// What a writer does once it has written through its mapping. Only the last chunk's has a choice.
type Unmapping = close | close_and_go_on | keep_open | move_away | move_away_and_go_on

test "a change that leaves a chunk's size and times alone still makes the report incomplete" (
  is_changed: Bool,
  is_last: Bool,
  is_mapped_first: Bool,
  is_another_users: Bool,
  is_large: Bool,
  unmapping: Unmapping,
) with scenarios {
  // A simulated watch takes 2 ms to give what's queued, which is longer than the end asks it for.
  sim.set_max_delay(0ms)
  with_tool(() => main_host().run_function(() => {
    padding = "#".repeat(if is_large { 70_000 } else { 100 }) + "\n"
    for number in 0..2 { io.save("t/{number}.trace", pair_text + padding) }
    name = if is_last { "1.trace" } else { "0.trace" }
    var writer: io.File? = if is_mapped_first { io.open_to_write("t/{name}") } else { none }
    if is_another_users {
      main_host().edit_disk((edit disk) => { disk.user = 1000 })
    }

    wait(3s)
    process = start_watching()
    if not is_mapped_first { writer = io.open_to_write("t/{name}") }

    ending = if is_last { unmapping } else { Unmapping.close }
    is_moved = ending is :move_away | :move_away_and_go_on
    if is_moved { io.rename("t/{name}", "away") }
    if ending is :move_away_and_go_on { io.save("t/2.trace", "") }
    wait(100ms)
    if is_changed {
      text = pair_text.replace("5000", "9000") + padding
      path: Text = if is_moved { "away" } else { "t/{name}" }
      main_host().edit_disk((edit disk) => { disk.files[path] = copy text.bytes })
    }

    if ending is not :keep_open { writer = none }
    if ending is :close_and_go_on { io.save("t/2.trace", "") }
    process.signal(:term)
    expect process.wait_for_exit(1s) == if is_changed { 1 } else { 0 }
    expect process.stderr().contains("changed after it was read") == is_changed
    if take writer is some(file) { file.close() }
  }))
}
