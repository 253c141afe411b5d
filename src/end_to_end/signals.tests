// Following the folder live, and the signals that ask for a report or for the end.
import io
import server/scenarios { HostProcess, becomes_true, main_host, start_command, wait, write_file }
import /src/main {
  expect_logged, final_on_pair, incomplete_on_pair, pair_text, start_watching, with_tool,
}

test "a chunk is read as soon as it appears" with scenarios {
  with_tool(() => {
    process = start_watching()
    write_file("t/0.trace", "1 sda 7 complete\n")
    expect_logged(process, "orphan completion")
    expect process.stdout() == "" and process.exit_code() is none
  })
}

test "SIGUSR1 reports so far, and a signal to stop reports on all that was written" with scenarios {
  with_tool(() => {
    process = start_watching()
    write_file("t/0.trace", "1000 sda 7 submit\n50")
    process.signal(:usr1)
    interim = "Interim report: 1 line, 1 request in flight\n\nsda: 0 clean pairs\n\n0 anomalies\n"
    expect becomes_true(1s, () => process.stdout() == interim)

    write_file("t/1.trace", "00 sda 7 complete\n")
    process.signal(each(:int, :term, :hup))
    expect process.wait_for_exit(1s) == 0
    expect process.stdout() == "{interim}{final_on_pair}"
  })
}

test "a report that's asked for just before the end is printed once" with scenarios {
  with_tool(() => {
    process = start_watching()
    main_host().run_function(() => {
      writer = io.open_to_write("t/0.trace")
      io.save("t/1.trace", "")
      process.signal(:term)
      wait(10ms)
      process.signal(:stop)
      writer.close()
      process.signal(:usr1)
      process.signal(:cont)
    })

    expect process.wait_for_exit(1s) == 0
    expect process.stdout().count("Interim report") == 1
  })
}

test "two close signals count as one, however late the second is looked at" with scenarios {
  with_tool(() => {
    process = start_watching()
    main_host().run_function(() => {
      writer = io.open_to_write("t/0.trace")
      io.save("t/1.trace", "")
      process.signal(:term)
      wait(10ms)
      process.signal(:stop)
      process.signal(:term)
      wait(1s)
      process.signal(:cont)
      expect process.wait_for_exit(1s) is none
      writer.close()
      expect process.wait_for_exit(1s) == 0
    })
  })
}

type Stop = int | term | hup
type Stops = List<Stop> where 1 <= it.size <= 3

fn send(process: HostProcess, stop: Stop) {
  process.signal(match stop {
    :int => :int
    :term => :term
    :hup => :hup
  })
}

// A hangup often comes twice, from the shell and from Linux.
test "whichever signals ask it to stop, and whenever, what was read is reported" (
  burst: Stops,
  later: Stop?,
  is_once: Bool,
) with scenarios {
  with_tool(() => main_host().run_function(() => {
    writer = io.open_to_write("t/0.trace")  // This holds up the end.
    writer.add(pair_text)
    io.save("t/1.trace", "")
    process = start_command(if is_once { "t --once" } else { "t" })
    expect_logged(process, "0.trace")
    for stop in burst {
      if process.exit_code() is none { send(process, stop) }
      wait(10ms)
    }

    wait(1s)
    if later is some(stop) and not is_once { send(process, stop) }
    wait(100ms)
    writer.close()
    if is_once or later is not none {
      expect process.wait_for_exit(1s) == 1
      expect process.stdout() == incomplete_on_pair
    } else {
      expect process.wait_for_exit(1s) == 0
      expect process.stdout() == final_on_pair
    }
  }))
}
