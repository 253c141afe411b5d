// Chunks that come late, or go before they're read.
import io
import server/scenarios { main_host, wait, write_file }
import /src/main {
  Position, complaints, end_and_resume, expect_logged, final_on_pair, incomplete_on_submit, run_on,
  start_watching, with_tool,
}

test "nothing is paired across a missing chunk" with scenarios {
  with_tool(() => {
    result = run_on(
      [("1.trace", "1000 sda 7 submit\n"), ("3.trace", "5000 sda 7 complete\n")],
      "t --once --first 1",
    )
    expect result.exit_code == 1
    expect result.stdout == incomplete_on_submit
    expect complaints(result.stderr) == [
      `"time may be cut","device":"sda","tag":"7","line":1,"time_ns":1000}`,
      `"the trace is incomplete","reason":"chunk 2 is missing, so the later ones weren't read"}`,
    ]
  })
}

test "a missing chunk is logged once, and waited for" with scenarios {
  with_tool(() => {
    process = start_watching()
    write_file("t/2.trace", "complete\n")
    expect_logged(process, "missing chunk")
    write_file("t/1.trace", "5000 sda 7 ")
    wait(1s)
    write_file("t/0.trace", "1000 sda 7 submit\n")
    process.signal(:term)
    expect process.wait_for_exit(1s) == 0
    expect process.stdout() == final_on_pair
    expect complaints(process.stderr()) == [`"waiting for a missing chunk","number":0}`]
  })
}

test "a last chunk that came and went unread makes the report incomplete" with scenarios {
  with_tool(() => {
    write_file("t/0.trace", "1000 sda 7 submit\n")
    process = start_watching()
    expect_logged(process, "reading a chunk")
    process.signal(:stop)
    write_file("t/1.trace", "5000 sda 7 complete\n")
    main_host().run_function(() => {
      if each(true, false) { io.remove("t/1.trace") } else { io.rename("t/1.trace", "elsewhere") }
    })

    process.signal(:cont)
    expect_logged(process, "missing chunk")
    process.signal(:term)
    expect process.wait_for_exit(1s) == 1
    expect process.stdout() == incomplete_on_submit
    expect complaints(process.stderr()) == [
      `"waiting for a missing chunk","number":1}`,
      `"the trace is incomplete","reason":"\"1.trace\" was removed before it was read"}`,
    ]
  })
}

type Happening = write(Position) | remove(Position) | suspend | resume
type Happenings = List<Happening> where it.size <= 12

// Each chunk is one line. A chunk is only written while it's neither there nor read.
test "the report is final exactly if every chunk that was written was read" (happenings: Happenings)
    with scenarios {
  with_tool(() => {
    process = start_watching()
    var present = Set<Int>(), written_count = 0, read_count = 0, is_suspended = false
    for happening in happenings {
      match happening {
        :write(number) => if number >= read_count and present.add(number) {
          write_file("t/{number}.trace", "{number} sda 7 complete\n")
          written_count = max(written_count, number + 1)
        }
        :remove(number) => {
          main_host().run_function(() => io.remove("t/{number}.trace"))
          _ = present.swap_remove(number)
        }
        :suspend | :resume => {
          is_suspended = happening is :suspend
          process.signal(if is_suspended { :stop } else { :cont })
        }
      }

      wait(100ms)
      while not is_suspended and present.has(read_count) { read_count += 1 }
    }

    end_and_resume(process)
    while present.has(read_count) { read_count += 1 }
    is_whole = read_count == written_count
    expect process.wait_for_exit(1s) == if is_whole { 0 } else { 1 }
    rows = process.stdout().lines().map(row => copy row)
    expect rows[0].starts_with(
      "{if is_whole { "Final" } else { "Incomplete" }} report: {read_count} line"
    )
    for number in 0..read_count {
      expect rows.has("  line {number + 1}: orphan completion: sda tag 7 at {number} ns")
    }
  })
}
