// Gap lines and --lossy.
import server/scenarios { becomes_true, start_command, write_file }
import /src/main { complaints, expect_logged, pair_text, run_on, with_tool }

test "each gap is listed and logged, and changes neither the title nor the exit code"
    with scenarios {
  with_tool(() => {
    result = run_on([("0.trace", "gap\ngap sd"), ("1.trace", "a\ngap\n")])
    expect result.exit_code == 0
    expect result.stdout == """
      Final report: 3 lines

      3 anomalies
        line 1: gap: all devices
        line 2: gap: sda
        line 3: gap: all devices

      """
    expect complaints(result.stderr)
      == [`"gap","line":1}`, `"gap","device":"sda","line":2}`, `"gap","line":3}`]
  })
}

test "a gap on one device spoils only that device's requests, and adds no device" with scenarios {
  with_tool(() => {
    text = "0 sda 1 submit\n0 sdb 1 submit\n \tgap  sda \ngap sdc\nGap\ngap sda sdb\n7 gap\n"
      + "# gap\n5000 sda 1 complete\n5000 sdb 1 complete\n6000 gap 1 submit\n"
      + "7000 gap 1 complete\ngap"
    result = run_on([("0.trace", text)])
    expect result.exit_code == 0
    expect result.stdout == """
      Final report: 13 lines

      gap: 1 clean pair
        bucket  microseconds  count
             0           0-1      1  ########################################

      sda: 0 clean pairs

      sdb: 1 clean pair
        bucket  microseconds  count
             2           4-7      1  ########################################

      6 anomalies
        line 3: gap: sda
        line 4: gap: sdc
        line 5: malformed line
        line 6: malformed line
        line 7: malformed line
        line 13: gap: all devices

      """
  })
}

test "a gap's device has to be spelled as in the records" with scenarios {
  with_tool(() => {
    result = run_on([("0.trace", "0 sda 1 submit\ngap /dev/sda\n9000000000 sda 1 complete\n")])
    expect result.exit_code == 0
    expect result.stdout == """
      Final report: 3 lines

      sda: 1 clean pair
        bucket      microseconds  count
            23  8388608-16777215      1  ########################################

      1 anomaly
        line 2: gap: /dev/sda

      """
  })
}

test "a gap frees no tag, and what's open stays open" with scenarios {
  with_tool(() => {
    text = "0 sda 1 submit\n0 sda 2 submit\ngap\n1000 sda 1 submit\n2000 sda 1 complete\n"
      + "3000 sda 1 submit\n4000 sda 1 complete\n5000 sda 2 complete\n6000 sda 2 submit\n"
      + "6500 sda 2 complete\n"
    result = run_on([("0.trace", text)])
    expect result.exit_code == 0
    expect result.stdout == """
      Final report: 10 lines

      sda: 1 clean pair
        bucket  microseconds  count
             0           0-1      1  ########################################

      4 anomalies
        line 1: open request: sda tag 1 at 0 ns
        line 3: gap: all devices
        line 4: reused tag: sda tag 1 at 1000 ns, still open from line 1
        line 6: reused tag: sda tag 1 at 3000 ns, still open from line 1

      """
  })
}

test "with --lossy, a tag is measured again after a dropped completion" with scenarios {
  with_tool(() => {
    chunk_1 = "25000 sda 1 complete\n26000 sda 1 submit\n35000 sda 1 complete\n36000 sda 1 submit\n"
      + "41000 sda 1 complete\n"
    result = run_on(
      [("0.trace", "{pair_text}6000 sda 1 submit\n20000 sda 1 submit\n"), ("1.trace", chunk_1)],
      "--once --lossy t",
    )
    expect result.exit_code == 0 and result.stderr.contains("reused tag")
    expect result.stdout == """
      Final report: 9 lines

      sda: 3 clean pairs
        5 submits: 3 measured, 1 lost, 1 discarded, 0 open
        bucket  microseconds  count
             2           4-7      2  ########################################
             3          8-15      1  ####################

      1 anomaly
        line 4: reused tag: sda tag 1 at 20000 ns, still open from line 3

      """
  })
}

test "with --lossy, a lost request isn't open, and a further completion is an orphan"
    with scenarios {
  with_tool(() => {
    text = "0 sda 1 submit\n1000 sda 1 submit\n2000 sda 1 submit\n1500 sda 1 complete\n"
      + "4000 sda 1 complete\n5000 sdb 1 submit\n6000 sdb 1 submit\n"
    result = run_on([("0.trace", text)], "--once --lossy t")
    expect result.exit_code == 0
    expect result.stdout == """
      Final report: 7 lines

      sda: 0 clean pairs
        3 submits: 0 measured, 2 lost, 1 discarded, 0 open

      sdb: 0 clean pairs
        2 submits: 0 measured, 1 lost, 0 discarded, 1 open

      5 anomalies
        line 2: reused tag: sda tag 1 at 1000 ns, still open from line 1
        line 3: reused tag: sda tag 1 at 2000 ns, still open from line 2
        line 5: orphan completion: sda tag 1 at 4000 ns
        line 7: reused tag: sdb tag 1 at 6000 ns, still open from line 6
        line 7: open request: sdb tag 1 at 6000 ns

      """
  })
}

test "with --lossy, a gap that's cut in two spoils what's open on every device" with scenarios {
  with_tool(() => {
    chunk_0 =
      "0 sda 1 submit\n0 sda 2 submit\n0 sdb 1 submit\n0 sdb 2 submit\n3000 sdb 2 complete\ng"
    chunk_1 = "ap\n9000000 sda 1 complete\n9001000 sda 2 submit\n9002000 sda 1 submit\n"
      + "9006000 sda 2 complete\n9007000 sda 1 complete\n9008000 sdb 2 complete\n"
    result = run_on([("0.trace", chunk_0), ("1.trace", chunk_1)], "--once --lossy t")
    expect result.exit_code == 0 and result.stderr.contains("gap")
    expect result.stdout == """
      Final report: 12 lines

      sda: 1 clean pair
        4 submits: 1 measured, 1 lost, 2 discarded, 0 open
        bucket  microseconds  count
             2           4-7      1  ########################################

      sdb: 1 clean pair
        2 submits: 1 measured, 0 lost, 0 discarded, 1 open
        bucket  microseconds  count
             1           2-3      1  ########################################

      4 anomalies
        line 3: open request: sdb tag 1 at 0 ns
        line 6: gap: all devices
        line 8: reused tag: sda tag 2 at 9001000 ns, still open from line 2
        line 12: orphan completion: sdb tag 2 at 9008000 ns

      """
  })
}

test "with --lossy, an early completion is discarded, and is no anomaly after a gap"
    with scenarios {
  with_tool(() => {
    text = "9000 sda 1 submit\ngap sda\ngap\n9000 sda 2 submit\n8000 sda 1 complete\n"
      + "8000 sda 2 complete\n100 sdb 4 complete\n200 sdc 4 submit\n2200 sdc 4 complete\n"
    result = run_on([("0.trace", text)], "--once --lossy t")
    expect result.exit_code == 0
    expect result.stdout == """
      Final report: 9 lines

      sda: 0 clean pairs
        2 submits: 0 measured, 0 lost, 2 discarded, 0 open

      sdb: 0 clean pairs
        0 submits: 0 measured, 0 lost, 0 discarded, 0 open

      sdc: 1 clean pair
        1 submit: 1 measured, 0 lost, 0 discarded, 0 open
        bucket  microseconds  count
             1           2-3      1  ########################################

      4 anomalies
        line 2: gap: sda
        line 3: gap: all devices
        line 6: early completion: sda tag 2 at 8000 ns, before its submit on line 4
        line 7: orphan completion: sdb tag 4 at 100 ns

      """
  })
}

test "with --lossy and --first, an incomplete report has the count of submits" with scenarios {
  with_tool(() => {
    chunk_1 = "0 sda 1 submit\n1000 sda 1 submit\n1000 sda 2 submit\n17000 sda 2 complete\n"
      + "18000 sda 3 submit\ngap\n"
    result = run_on(
      [("1.trace", chunk_1), ("3.trace", "50000 sda 1 complete\n50000 sda 3 complete\n")],
      "--once --lossy --first 1 t",
    )
    expect result.exit_code == 1
    expect result.stdout == """
      Incomplete report: 6 lines, 2 requests in flight

      sda: 1 clean pair
        4 submits: 1 measured, 1 lost, 0 discarded, 2 open
        bucket  microseconds  count
             4         16-31      1  ########################################

      2 anomalies
        line 2: reused tag: sda tag 1 at 1000 ns, still open from line 1
        line 6: gap: all devices

      """
  })
}

test "--lossy works live, and an interim report has the count of submits" with scenarios {
  with_tool(() => {
    process = start_command("t --lossy")
    expect_logged(process, "watching")
    write_file("t/0.trace", "0 sda 1 submit\n1 sda 1 submit\n")
    expect_logged(
      process,
      `"reused tag","device":"sda","tag":"1","line":2,"time_ns":1,"earlier_line":1}`,
    )
    process.signal(:usr1)
    reuse = "1 anomaly\n  line 2: reused tag: sda tag 1 at 1 ns, still open from line 1\n"
    interim = "Interim report: 2 lines, 1 request in flight\n\nsda: 0 clean pairs\n"
      + "  2 submits: 0 measured, 1 lost, 0 discarded, 1 open\n\n{reuse}"
    expect becomes_true(1s, () => process.stdout() == interim)

    write_file("t/1.trace", "2 sda 1 complete\n")
    process.signal(:term)
    expect process.wait_for_exit(1s) == 0
    expect process.stdout()
      == "{interim}Final report: 3 lines\n\nsda: 0 clean pairs\n"
        + "  2 submits: 0 measured, 1 lost, 1 discarded, 0 open\n\n{reuse}"
  })
}
