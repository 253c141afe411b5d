// Where the trace ends if it's still being written, and the waits for its writers.
import file_details
import io
import server/scenarios { main_host, run_command, start_command, wait, write_file }
import /src/main {
  Position, complaints, expect_logged, expect_report_on, final_on_pair, incomplete_on_submit,
  orphans, pair_text, start_watching, with_tool,
}

test "the end doesn't wait for the last chunk's writer" with scenarios {
  with_tool(() => {
    process = start_watching()
    main_host().run_function(() => {
      writer = io.open_to_write("t/0.trace")
      writer.add(pair_text)
      process.signal(:term)
      expect process.wait_for_exit(1s) == 0
      writer.close()
    })

    expect process.stdout() == final_on_pair
    expect complaints(process.stderr())
      == [`"the trace was ended while it was still being written"}`]
  })
}

test "the end waits for a chunk's writer, unless a second signal gives up" with scenarios {
  with_tool(() => {
    process = start_watching()
    main_host().run_function(() => {
      writer = io.open_to_write("t/0.trace")
      writer.add("1000 sda 7 submit\n")
      io.save("t/1.trace", "complete\n")
      for _ in 0..2 {
        process.signal(:term)
        wait(10ms)
      }

      expect process.wait_for_exit(1s) is none
      if each(true, false) {
        process.signal(:int)
        expect process.wait_for_exit(1s) == 1
        expect process.stdout().starts_with("Incomplete report: 1 line,")
      } else {
        writer.add("5000 sda 7 ")
        writer.close()
        expect process.wait_for_exit(1s) == 0
        expect process.stdout() == final_on_pair
      }
    })
  })
}

data Latecomer { offset: Position, is_removed: Bool }
type Latecomers = List<Latecomer> where it.size <= 4

test "the trace ends with the chunks that were there, whatever comes while they're read" (
  is_once: Bool,
  last: Position,
  latecomers: Latecomers,
) with scenarios {
  with_tool(() => {
    for number in 0..=last + 1 { write_file("t/{number}.trace", orphans([number])) }
    main_host().run_function(() => {
      writer = io.open_to_write("t/0.trace")  // This holds up the end.
      process = start_command(if is_once { "t --once" } else { "t" })
      expect_logged(process, "0.trace")
      if not is_once { process.signal(:term) }
      for late in latecomers {
        wait(100ms)
        path: Path = "t/{last + 2 + late.offset}.trace"
        io.save(path, orphans([100]))
        if late.is_removed { io.remove(path) }
      }

      wait(100ms)
      writer.close()
      is_whole = not is_once or latecomers.is_empty()
      expect process.wait_for_exit(1s) == if is_whole { 0 } else { 1 }
      title = if is_whole { "Final" } else { "Incomplete" }
      expect_report_on(process, title, List.filled_by(last + 2, number => number))
      expect process.stderr().contains("still being written") == not latecomers.is_empty()
    })
  })
}

test "--once doesn't take a record that's half written for the end of the trace" with scenarios {
  with_tool(() => {
    main_host().run_function(() => {
      writer = io.open_to_write("t/0.trace")
      writer.add("0 sda 1 submit\n5000 sda 1 comp")
      result = run_command("t --once")
      writer.close()
      expect result.exit_code == 1 and result.stderr.contains("still being written")
      expect result.stdout == incomplete_on_submit
    })
  })
}

test "--once can't tell that the last chunk is open if it's a link or another user's"
    with scenarios {
  with_tool(() => main_host().run_function(() => {
    is_link = each(true, false)
    writer = io.open_to_write(if is_link { "t/raw" } else { "t/0.trace" })
    writer.add(pair_text)
    if is_link {
      file_details.make_symlink("raw", "t/0.trace")
    } else {
      main_host().edit_disk((edit disk) => { disk.user = 1000 })
    }

    result = run_command("t --once")
    writer.close()
    expect result.exit_code == 0 and result.stdout == final_on_pair
  }))
}

type Tracing = append | close | next_chunk | fleeting_chunk | unnumbered_file
type Tracings = List<Tracing> where it.size <= 4

// The tracer acts while the collector is suspended, so that it has only its last look to go by.
test "--once is final exactly if the tracer has finished, and all that it wrote was read" (
  tracings: Tracings,
  is_another_users: Bool,
) with scenarios {
  with_tool(() => {
    main_host().run_function(() => {
      earlier = io.open_to_write("t/0.trace")  // This holds up the end.
      var writer: io.File? = io.open_to_write("t/1.trace"), times: List<Int> = [0]
      if is_another_users {
        // The collector runs as the owner of 0.trace, and 1.trace is root's.
        file_details.chown("t/0.trace", 1000, none)
        main_host().edit_disk((edit disk) => { disk.user = 1000 })
      }

      process = start_command("t --once")
      expect_logged(process, "0.trace")
      if writer is some(file) { file.add(orphans(times)) }
      wait(100ms)
      process.signal(:stop)
      for step, tracing in tracings {
        match tracing {
          :append => if writer is some(file) {
            file.add(orphans([step]))
            times.push(step)
          }
          :close => writer = none
          :next_chunk | :fleeting_chunk => io.save("t/2.trace", orphans([100]))
          :unnumbered_file => io.save("t/aa.trace", orphans([100]))
        }

        if tracing is :fleeting_chunk { io.remove("t/2.trace") }
      }

      earlier.close()
      wait(100ms)
      process.signal(:cont)
      is_whole = writer is none and tracings.all(tracing => tracing is :append | :close)
      expect process.wait_for_exit(1s) == if is_whole { 0 } else { 1 }
      expect_report_on(process, if is_whole { "Final" } else { "Incomplete" }, times)
      expect process.stderr().contains("still being written") == not is_whole
    })
  })
}

test "a writer that holds up the next chunk for two seconds is logged, once for each chunk"
    with scenarios {
  with_tool(() => main_host().run_function(() => {
    is_once = each(false, true)
    var writers = Map<Int, io.File>(), expected = List<Text>()
    for number in 0..2 { writers[number] = io.open_to_write("t/{number}.trace") }
    io.save("t/2.trace", "")
    process = start_command(if is_once { "t --once" } else { "t" })
    for number in 0..2 {
      wait(1s)
      writers[number].add("#\n")  // Reading more doesn't start the wait again.
      wait(800ms)
      expect complaints(process.stderr()) == expected
      expected.push(`"waiting for a chunk's writer","file":"` + "{number}" + `.trace"}`)
      for pause in [400ms, 5s] {
        wait(pause)
        expect complaints(process.stderr()) == expected
      }

      _ = writers.swap_remove(number)
    }

    if not is_once { process.signal(:term) }
    expect process.wait_for_exit(1s) == 0 and process.stdout().starts_with("Final report: 2 lines")
  }))
}

test "a writer isn't logged for the time before there was a next chunk" with scenarios {
  with_tool(() => main_host().run_function(() => {
    writer = io.open_to_write("t/0.trace")
    process = start_watching()
    wait(5s)
    io.save("t/1.trace", "")
    wait(1800ms)
    writer.close()
    wait(5s)
    expect complaints(process.stderr()).is_empty()
  }))
}
