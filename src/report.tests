import ./collector { collect }
import ./measuring { Measuring, Mode }
import ./model

test "a report has each device's histogram, and the anomalies in the trace's order" {
  collector = collect("""
    0 sdb 1 submit
    0 sda 1 submit
    0 sda 2 submit
    0 sda 3 submit
    500 sda 1 complete
    1999 sda 2 complete
    4000 sda 3 complete
    5000 sdb 1 submit
    6000 sdb 1 complete
    7000 sdb 2 complete
    9000 sdb 3 submit
    8000 sdb 3 complete
    oops
    """)
  expect render(collector.finish(), :whole) == """
    Final report: 13 lines

    sda: 3 clean pairs
      bucket  microseconds  count
           0           0-1      2  ########################################
           1           2-3      0
           2           4-7      1  ####################

    sdb: 0 clean pairs

    5 anomalies
      line 1: open request: sdb tag 1 at 0 ns
      line 8: reused tag: sdb tag 1 at 5000 ns, still open from line 1
      line 10: orphan completion: sdb tag 2 at 7000 ns
      line 12: early completion: sdb tag 3 at 8000 ns, before its submit on line 11
      line 13: malformed line

    """
}

test "until the trace ends, an open submit is in flight and isn't an anomaly" {
  expect render(collect("0 sda 1 submit\n").findings, :interim)
    == "Interim report: 1 line, 1 request in flight\n\nsda: 0 clean pairs\n\n0 anomalies\n"
}

test "one slow request among many still has a bar, and the columns widen for it" {
  fast = "0 sda 1 submit\n0 sda 1 complete\n".repeat(100)
  text =
    render(collect("{fast}0 sda 1 submit\n{Int.max_value()} sda 1 complete\n").finish(), :whole)
  expect text.contains("  bucket                        microseconds  count\n")
  expect text.contains("      53  9007199254740992-18014398509481983      1  #\n")
}

test "the printed counts add up to the printed clean pairs, and match a plain model" (
  generated: List<model.Line>,
  drawn: u16,
  starts_late: Bool,
) {
  (text, written) = model.write_trace(generated)
  for measuring in model.options_for(written, drawn, starts_late) {
    model.expect_report(render(collect(text, measuring).finish(), :whole), written, measuring)
  }
}

test "each count of submits has commas" {
  var text = "0 sda a submit\n0 sda a complete\n".repeat(1001)
  text.add("1 sda b submit\n0 sda b complete\n".repeat(1003))
  for tag in 0..1004 { text.add("0 sda {tag} submit\n") }
  text.add("0 sda 0 submit\n".repeat(1002))
  expect render(collect(text, Measuring { mode: :lossy }).findings, :interim).lines()[3]
    == "  4,010 submits: 1,001 measured, 1,002 lost, 1,003 discarded, 1,004 open"
}

test "each submit of a reused tag is counted or left out by its own time" {
  (first, second, ending, counts) = each(
    (1, 2, "9 sda a complete\n", "0 submits: 0 measured, 0 lost, 0 discarded, 0 open"),
    (1, 2, "", "0 submits: 0 measured, 0 lost, 0 discarded, 0 open"),
    (1, 5, "9 sda a complete\n", "1 submit: 0 measured, 0 lost, 1 discarded, 0 open"),
    (1, 5, "", "1 submit: 0 measured, 0 lost, 0 discarded, 1 open"),
    (5, 1, "9 sda a complete\n", "1 submit: 0 measured, 1 lost, 0 discarded, 0 open"),
    (5, 1, "", "1 submit: 0 measured, 1 lost, 0 discarded, 0 open"),
  )
  collector = collect("{first} sda a submit\n{second} sda a submit\n{ending}", Measuring {
    mode: :lossy,
    from: 5,
  })

  expect render(collector.finish(), :whole).lines()[3] == "  {counts}"
}

test "an open warm-up request is left out of an interim report, but not of the run's last" {
  collector =
    collect("4 sda a submit\n5 sda b submit\n", Measuring { mode: each(Mode.all), from: 5 })
  expect render(collector.findings, :interim).lines()[0]
    == "Interim report: 2 lines, 1 request in flight, warm-up until 5 ns"
  expect render(collector.findings, :incomplete).lines()[0]
    == "Incomplete report: 2 lines, 2 requests in flight, warm-up until 5 ns"
  expect render(collector.finish(), :whole).contains("line 1: open request: sda tag a at 4 ns\n")
}
