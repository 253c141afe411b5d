// What the report and the log say of a finished trace.
import server/scenarios { run_command, write_file }
import /src/main { Position, complaints, final_on_pair, run_on, with_tool }
import /src/measuring { Measuring, Mode }
import /src/model

test "a request is paired across chunks" with scenarios {
  with_tool(() => {
    result = run_on([("0.trace", "1000 sda 7 submit\n50"), ("1.trace", "00 sda 7 complete\n")])
    expect result.exit_code == 0 and complaints(result.stderr).is_empty()
    expect result.stdout == final_on_pair
  })
}

test "a latency on a bucket's edge goes by its whole microseconds" with scenarios {
  with_tool(() => {
    var text = ""
    for tag, end in [1000, 1999, 2999, 3000, 4999, 16_999, 17_000] {
      text.add("1000 sda {tag} submit\n{end} sda {tag} complete\n")
    }

    result = run_on([("0.trace", text)])
    expect result.exit_code == 0
    expect result.stdout == """
      Final report: 14 lines

      sda: 7 clean pairs
        bucket  microseconds  count
             0           0-1      3  ########################################
             1           2-3      2  ###########################
             2           4-7      0
             3          8-15      1  ##############
             4         16-31      1  ##############

      0 anomalies

      """
  })
}

test "tags are compared as text, on their own device, whatever blanks are around them"
    with scenarios {
  with_tool(() => {
    text = "# fio\r\n0 sda 7 submit\r\n\r\n \t0\tsda  07 submit \r\n3000 259,0 7 complete\r\n"
      + "5000 sda 07 complete\r\n"
    result = run_on([("0.trace", text)])
    expect result.exit_code == 0
    expect result.stdout == """
      Final report: 6 lines

      259,0: 0 clean pairs

      sda: 1 clean pair
        bucket  microseconds  count
             2           4-7      1  ########################################

      2 anomalies
        line 2: open request: sda tag 7 at 0 ns
        line 5: orphan completion: 259,0 tag 7 at 3000 ns

      """
  })
}

test "a reused tag is clean again once each of its submits has had a completion" with scenarios {
  with_tool(() => {
    result = run_on([
      (
        "0.trace",
        "0 sda 1 submit\n1000 sda 1 submit\n2000 sda 1 complete\n3000 sda 1 submit\n4000 sda 1 complete\n",
      ),
      ("1.trace", "5000 sda 1 complete\n6000 sda 1 submit\n14000 sda 1 complete\n"),
    ])
    expect result.exit_code == 0
    expect result.stdout == """
      Final report: 8 lines

      sda: 1 clean pair
        bucket  microseconds  count
             3          8-15      1  ########################################

      2 anomalies
        line 2: reused tag: sda tag 1 at 1000 ns, still open from line 1
        line 4: reused tag: sda tag 1 at 3000 ns, still open from line 1

      """
  })
}

test "two requests become one if the records between them are malformed" with scenarios {
  with_tool(() => {
    text = "0 sda 1 submit\n5000 sda 1 comp1ete\n-8995000 sda 1 submit\n9000000 sda 1 complete\n"
      + "9223372036854775808 sda 1 submit\n"
    result = run_on([("0.trace", text)])
    expect result.exit_code == 0
    expect result.stdout == """
      Final report: 5 lines

      sda: 1 clean pair
        bucket  microseconds  count
            13    8192-16383      1  ########################################

      3 anomalies
        line 2: malformed line
        line 3: malformed line
        line 5: malformed line

      """
  })
}

test "each anomaly is logged once, with its fields" with scenarios {
  with_tool(() => {
    result = run_on([
      ("0.trace", "1 sda 7 submit\n2 sda 7 submit\n3 sda 7 complete\n4 sda 8 complete\n"),
      ("1.trace", "6 sdb 1 submit\n5 sdb 1 complete\n7 sda 7 compl"),
    ])
    expect result.exit_code == 0
    expect complaints(result.stderr) == [
      `"reused tag","device":"sda","tag":"7","line":2,"time_ns":2,"earlier_line":1}`,
      `"orphan completion","device":"sda","tag":"8","line":4,"time_ns":4}`,
      `"early completion","device":"sdb","tag":"1","line":6,"time_ns":5,"submit_line":5}`,
      `"malformed line","line":7}`,
      `"open request","device":"sda","tag":"7","line":1,"time_ns":1}`,
    ]
  })
}

type Cuts = List<u8> where it.size <= 8

test "a drawn trace in drawn chunks gives the model's report and log" (
  generated: List<model.Line>,
  sizes: Cuts,
  has_last_newline: Bool,
  mode: Mode,
  from: u16?,
  first: Position,
) with scenarios {
  (text, written) = model.write_trace(generated)
  trace_text = if has_last_newline { text[..] } else { text.trim_suffix("\n") }
  measuring = Measuring { mode, from: from else 0, starts_late: first > 0 }
  with_tool(() => {
    for number, piece in model.cut(trace_text, sizes) {
      write_file("t/{first + number}.trace", piece)
    }

    var arguments: Text = if mode is :lossy { "t --once --lossy" } else { "t --once" }
    if from is some(time) { arguments.add(" --from {time}") }
    if first > 0 { arguments.add(" --first {first}") }
    result = run_command(arguments)
    expect result.exit_code == 0
    model.expect_report(result.stdout, written, measuring)

    var logged = complaints(result.stderr)
    if first > 0 and written.first() is some(:record(_, _, _, :submit)) {
      warning = logged.remove(0)
      expect warning.starts_with(`"time may be cut"`) and warning.contains(`"line":1,`)
    }

    anomalies = model.expected(written, measuring).anomalies
    expect logged.size == anomalies.size
    for (line, word) in anomalies {
      start = if word == "gap" { "\"gap\"," } else { "\"{word} " }
      expect logged.any(
        event => event.starts_with(start) and event.replace("}", ",").contains("\"line\":{line},")
      )
    }
  })
}
