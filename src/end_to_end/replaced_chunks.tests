// Chunks that are replaced, or get another number, after they're read.
import file_details
import io
import server/scenarios { main_host, wait }
import /src/main {
  Position, complaints, end_and_resume, expect_logged, expect_report_on, incomplete_on_pair,
  orphans, pair_text, start_watching, with_tool,
}

test "a chunk that's replaced and then removed makes the report incomplete" with scenarios {
  with_tool(() => main_host().run_function(() => {
    io.save("t/0.trace", pair_text)
    process = start_watching()
    expect_logged(process, "0.trace")
    process.signal(:stop)
    io.save("t/0.trace", pair_text.repeat(3))
    io.save("t/1.trace", pair_text)
    io.remove("t/0.trace")
    end_and_resume(process)
    expect process.wait_for_exit(1s) == 1
    expect process.stdout() == incomplete_on_pair
    expect complaints(process.stderr())
      == [`"the trace is incomplete","reason":"\"0.trace\" changed after it was read"}`]
  }))
}

// The names that a chunk's file can have without changing its number.
table Spot | prefix: Str {
  usual    | ""
  marked   | "done-"
  hidden   | "."
}

type Handling = move(Spot) | deliver(Spot, is_renamed_in: Bool) | remove
data Handled { is_current: Bool, handling: Handling, is_unseen: Bool }
type Handlings = List<Handled> where it.size <= 6

// Chunks 0 and 1 have been read. Each number has one file at most, which may be a newcomer.
test "the report is final exactly if no other file ever had the number of a chunk that was read" (
  handlings: Handlings,
) with scenarios {
  with_tool(() => main_host().run_function(() => {
    for number in 0..2 { io.save("t/{number}.trace", orphans([number])) }
    process = start_watching()
    expect_logged(process, "1.trace")
    var names: List<Text?> = ["0.trace", "1.trace"], newcomers = Set<Int>(), is_whole = true
    for it in handlings {
      if process.exit_code() is none {
        process.signal(if it.is_unseen { :stop } else { :cont })
      }

      wait(100ms)
      number = if it.is_current { 1 } else { 0 }
      before = names[number].take()
      match it.handling {
        :move(spot) => if before is some(from) {
          name = "{spot.prefix}{number}.trace"
          io.rename("t/{from}", "t/{name}")
          names[number] = name
        }
        :deliver(spot, is_renamed_in) => {
          name = "{spot.prefix}{number}.trace"
          if before is some(other) and (other != name or not is_renamed_in) {
            io.remove("t/{other}")
          }

          text = orphans([100])
          if is_renamed_in {
            io.save("t/{name}", text)
          } else {
            io.open_to_write("t/{name}").add(text)
          }

          names[number] = name
          _ = newcomers.add(number)
        }
        :remove => if before is some(name) { io.remove("t/{name}") }
      }

      if newcomers.has(number) and names[number] is some(name) and not name.starts_with(".") {
        is_whole = false
      }

      wait(100ms)
    }

    io.save("t/2.trace", orphans([2]))
    if process.exit_code() is none { end_and_resume(process) }

    expect process.wait_for_exit(1s) == if is_whole { 0 } else { 1 }
    if is_whole { expect_report_on(process, "Final", [0, 1, 2]) }
  }))
}

test "a chunk that's renamed to the next number doesn't count twice" with scenarios {
  with_tool(() => main_host().run_function(() => {
    io.save("t/0.trace", pair_text)
    process = start_watching()
    expect_logged(process, "0.trace")
    io.rename("t/0.trace", "t/1.trace")
    expect process.wait_for_exit(1s) == 1
    expect process.stdout() == incomplete_on_pair
    expect complaints(process.stderr()) == [
      `"the trace is incomplete","reason":"\"0.trace\" was renamed to 1.trace after it was read"}`,
    ]
  }))
}

// How a chunk that has been read may leave its name, and what may then come as the next chunk.
type Route = direct | by_hidden_name | by_way_of_outside
type Successor = itself(is_touched: Bool) | copy_of_it(is_removed: Bool) | link_to_it

test "each file that was delivered counts once, whatever numbers it goes by" (
  read_count: Position,
  drawn: u8,
  route: Route,
  successor: Successor,
  is_unseen: Bool,
) with scenarios {
  with_tool(() => main_host().run_function(() => {
    for number in 0..=read_count { io.save("t/{number}.trace", orphans([7])) }
    process = start_watching()
    expect_logged(process, "{read_count}.trace")
    if is_unseen { process.signal(:stop) }

    earlier: Path = "t/{drawn % (read_count + 1)}.trace"
    next: Path = "t/{read_count + 1}.trace"
    stopover: Path = match route {
      :by_hidden_name if successor is not :link_to_it => "t/.moving"
      :by_way_of_outside if successor is not :link_to_it => "moving"
      else => earlier
    }

    io.rename(earlier, stopover)
    wait(100ms)
    match successor {
      :itself(is_touched) => {
        // This disk has no birth times, so one that was touched outside is just like a new file.
        if is_touched and route is not :by_way_of_outside {
          io.open_to_write(stopover).write_at(0, "7")
        }

        io.rename(stopover, next)
      }
      :copy_of_it(is_removed) => {
        if is_removed { io.remove(stopover) }
        io.save(next, orphans([7]))
      }
      :link_to_it => file_details.make_hard_link(earlier, next)
    }

    end_and_resume(process)
    if successor is :itself(_) {
      expect process.wait_for_exit(1s) == 1
      expect_report_on(process, "Incomplete", List.filled(read_count + 1, 7))
    } else {
      expect process.wait_for_exit(1s) == 0
      expect_report_on(process, "Final", List.filled(read_count + 2, 7))
    }
  }))
}
