// Which files count as chunks.
import file_details
import io
import server/scenarios { main_host, start_command, wait, write_file }
import /src/main {
  complaints, end_and_resume, final_on_pair, incomplete_on_nothing, incomplete_on_pair, pair_text,
  run_on, start_watching, with_tool,
}

test "chunks with different prefixes are one sequence" with scenarios {
  with_tool(() => {
    result = run_on([
      ("cpu0.trace", "0 sda 1 submit\n50"),
      ("b-001.trace", "00 sda 1 complete\n6000 sda 1 sub"),
      ("a2.trace", "mit\n15000 sda 1 complete"),
    ])
    expect result.exit_code == 0
    expect result.stdout == """
      Final report: 4 lines

      sda: 2 clean pairs
        bucket  microseconds  count
             2           4-7      1  ########################################
             3          8-15      1  ########################################

      0 anomalies

      """
  })
}

test "two chunks with one number make the report incomplete" with scenarios {
  with_tool(() => {
    result = run_on([("a0.trace", "0 sda 1 submit\n"), ("b00.trace", "5000 sda 1 complete\n")])
    expect result.exit_code == 1 and result.stderr.contains("have the same number")
    expect result.stdout == incomplete_on_nothing
  })
}

test "hidden files, other suffixes, subfolders and chunks below --first are ignored"
    with scenarios {
  with_tool(() => {
    result = run_on(
      [
        ("0.trace", "1 sdb 9 complete\n"),
        ("1.trace", "{pair_text}6000 sda 2 submit"),
        (".all.trace", pair_text),
        ("all.trace.bak", pair_text),
        ("notes.txt", "fio\n"),
        ("old.trace/2.trace", pair_text),
      ],
      "--once --first 1 t",
    )
    expect result.exit_code == 0
    expect result.stdout
      == "Final report: 3 lines\n\nsda: 0 clean pairs\n\n"
        + "1 anomaly\n  line 3: open request: sda tag 2 at 6000 ns\n"
  })
}

test "the log says that a subfolder that's named like a chunk is a folder" with scenarios {
  with_tool(() => {
    result = run_on([("0.trace/notes.txt", "fio\n")])
    expect result.exit_code == 1
    expect result.stdout == incomplete_on_nothing
    expect complaints(result.stderr)
      == [`"the trace is incomplete","reason":"\"t/0.trace\": it's a folder"}`]
  })
}

test "a last chunk that's a link to nothing makes the report incomplete" with scenarios {
  with_tool(() => {
    main_host().run_function(() => file_details.make_symlink("nowhere", "t/1.trace"))
    result = run_on([("0.trace", "1000 sda 7 submit\n")])
    expect result.exit_code == 1 and result.stdout.starts_with("Incomplete report")
    expect complaints(result.stderr)
      == [`"the trace is incomplete","reason":"\"t/1.trace\": no such file or folder"}`]
  })
}

test "the numbered chunks from split -x are read, but aren't the whole trace" with scenarios {
  with_tool(() => {
    result = run_on(
      [
        ("09.trace", "{pair_text}6000 sda 2 submit\n"),
        ("0a.trace", "7000 sda 2 complete\n7500 sda 3 submit\n"),
        ("10.trace", "8000 sda 3 complete\n"),
      ],
      "--once --first 9 t",
    )
    expect result.exit_code == 1 and result.stderr.contains("0a.trace")
    expect result.stdout
      == "Incomplete report: 4 lines, 1 request in flight\n\nsda: 0 clean pairs\n\n"
        + "1 anomaly\n  line 4: orphan completion: sda tag 3 at 8000 ns\n"
  })
}

test "chunks that all lack numbers aren't a trace of 0 lines" with scenarios {
  with_tool(() => {
    result = run_on([("aa.trace", "0 sda 1 submit\n"), ("ab.trace", "5000 sda 1 complete\n")])
    expect result.exit_code == 1
    expect result.stdout == incomplete_on_nothing
    expect result.stderr.contains("aa.trace") and result.stderr.contains("ab.trace")
  })
}

test "even an empty file with no number makes the report incomplete" with scenarios {
  with_tool(() => {
    result = run_on([("0.trace", pair_text), ("run.trace", "")])
    expect result.exit_code == 1 and result.stderr.contains("run.trace")
    expect result.stdout == incomplete_on_pair
  })
}

table Extra | file: Str                    | looks_like_trace: Bool {
  letters   | "aa.trace"                   | true
  hex       | "0a.trace"                   | true
  too_large | "99999999999999999999.trace" | true
  hidden    | ".aa.trace"                  | false
  temporary | "1.trace.tmp"                | false
}

type ExtraKind = file | folder | link_to_folder | link_to_nothing
type Clutter = make(Extra, ExtraKind) | remove(Extra) | rename(Extra, Extra)
type Clutters = List<Clutter> where it.size <= 6
type Ending = once | signal | signal_while_suspended

fn apply_clutter(clutter: Clutter, edit present: Map<Extra, ExtraKind>) {
  match clutter {
    :make(extra, kind) => if not present.has(extra) {
      present[extra] = kind
      path: Path = "t/{extra.file}"
      match kind {
        :file => io.save(path, pair_text)
        :folder => io.make_folders(path)
        :link_to_folder => file_details.make_symlink(".", path)
        :link_to_nothing => file_details.make_symlink("nowhere", path)
      }
    }
    :remove(extra) => if present.swap_remove(extra) is not none { io.remove("t/{extra.file}") }
    :rename(from, to) => if not present.has(to) and present.swap_remove(from) is some(kind) {
      present[to] = kind
      io.rename("t/{from.file}", "t/{to.file}")
    }
  }
}

test "the report is final exactly if it covers each trace file that was there at the end" (
  clutters: Clutters,
  ending: Ending,
  is_cleared_afterwards: Bool,
) with scenarios {
  with_tool(() => {
    write_file("t/0.trace", pair_text)
    write_file("t/1.trace", "")
    main_host().run_function(() => {
      writer = io.open_to_write("t/0.trace")  // This holds up the report.
      watcher = if ending is :once { none } else { start_watching() }
      if watcher is some(process) and ending is :signal_while_suspended { process.signal(:stop) }
      var present = Map<Extra, ExtraKind>()
      for clutter in clutters {
        apply_clutter(clutter, edit present)
        wait(100ms)
      }

      process = watcher else start_command("t --once")
      if ending is not :once { end_and_resume(process) }

      wait(100ms)
      if is_cleared_afterwards {
        for extra, _ in present { io.remove("t/{extra.file}") }
      }

      writer.close()

      left_out = present.keys()
        .filter(extra => extra.looks_like_trace and present[extra] is :file | :link_to_nothing)
      if left_out.is_empty() {
        expect process.wait_for_exit(1s) == 0
        expect process.stdout() == final_on_pair
      } else {
        expect process.wait_for_exit(1s) == 1
        expect process.stdout() == incomplete_on_pair
        expect left_out.all(extra => process.stderr().contains(extra.file))
      }
    })
  })
}
