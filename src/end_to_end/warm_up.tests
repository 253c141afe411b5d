// Leaving out the warm-up, with --from.
import server/scenarios { becomes_true, run_command, start_command, write_file }
import /src/main { complaints, expect_logged, final_on_pair, pair_text, run_on, with_tool }

test "--from leaves out the warm-up, however late it completes and wherever the chunks are cut"
    with scenarios {
  with_tool(() => {
    result = run_on(
      [
        ("0.trace", "0 sda 1 submit\n4000 sda 1 complete\n4999 sda 2 submit\n50"),
        ("1.trace", "00 sda 1 submit\n6000 sda 3 submit\n7000 sda 1 complete\n"),
        ("2.trace", "11000 sda 3 complete\n9000000 sda 2 complete\n"),
      ],
      "t --once --from 5000",
    )
    expect result.exit_code == 0
    expect result.stdout == """
      Final report: 8 lines, warm-up until 5000 ns

      sda: 2 clean pairs
        bucket  microseconds  count
             1           2-3      1  ########################################
             2           4-7      1  ########################################

      0 anomalies

      """
  })
}

test "only a submit's own time makes it warm-up, and a device with nothing else keeps its heading"
    with scenarios {
  with_tool(() => {
    text = "6000 sda 1 submit\n4000 sda 2 submit\n100 sdb 1 submit\n50 sdb 1 complete\n"
      + "8000 sda 3 submit\n4500 sda 3 complete\n14000 sda 1 complete\n20000 sda 2 complete\n"
    result = run_on([("0.trace", text)], "t --once --from 5000")
    expect result.exit_code == 0
    expect result.stdout == """
      Final report: 8 lines, warm-up until 5000 ns

      sda: 1 clean pair
        bucket  microseconds  count
             3          8-15      1  ########################################

      sdb: 0 clean pairs

      1 anomaly
        line 6: early completion: sda tag 3 at 4500 ns, before its submit on line 5

      """
  })
}

test "with --lossy, the count of submits leaves out the warm-up" with scenarios {
  with_tool(() => {
    chunk_0 = "0 sda 1 submit\n1000 sdb 1 submit\n2000 sda 2 submit\n8000 sda 1 complete\n"
      + "9000 sdb 1 complete\n10000 sda 1 submit\n"
    chunk_1 = "12000 sda 2 complete\n13000 sda 1 complete\n14000 sda 2 submit\n15000 sda 2 submit\n"
      + "16000 sda 2 complete\n17000 sda 3 submit\n"
    result = run_on([("0.trace", chunk_0), ("1.trace", chunk_1)], "t --once --lossy --from 10000")
    expect result.exit_code == 0
    expect result.stdout == """
      Final report: 12 lines, warm-up until 10000 ns

      sda: 1 clean pair
        4 submits: 1 measured, 1 lost, 1 discarded, 1 open
        bucket  microseconds  count
             1           2-3      1  ########################################

      sdb: 0 clean pairs
        0 submits: 0 measured, 0 lost, 0 discarded, 0 open

      2 anomalies
        line 10: reused tag: sda tag 2 at 15000 ns, still open from line 9
        line 12: open request: sda tag 3 at 17000 ns

      """
  })
}

test "with --from and --first, lines, gaps and malformed lines count as usual" with scenarios {
  with_tool(() => {
    chunk_1 = "0 sda 1 submit\noops\ngap sdb\n2000 sda 1 complete\n5000 sda 1 submit\ngap\n"
      + "6000 sda 2 submit\n7000 sda 1 complete\n7500 sda 2 complete\n8000 sda 9 complete\n"
    result = run_on(
      [("0.trace", "# not asked for\n"), ("1.trace", chunk_1)],
      "t --once --first 1 --from 5000",
    )
    expect result.exit_code == 0
    expect result.stdout == """
      Final report: 10 lines, warm-up until 5000 ns

      sda: 1 clean pair
        bucket  microseconds  count
             0           0-1      1  ########################################

      4 anomalies
        line 2: malformed line
        line 3: gap: sdb
        line 6: gap: all devices
        line 10: orphan completion: sda tag 9 at 8000 ns

      """
  })
}

test "--first, --from and --lossy work together" with scenarios {
  with_tool(() => {
    text = "4000 sda 1 submit\n5000 sda 1 submit\n6000 sda 1 complete\n7000 sda 1 submit\n"
      + "9000 sda 1 complete\n"
    result = run_on(
      [("0.trace", "1 sdb 9 submit\n"), ("1.trace", text)],
      "--once --lossy --first 1 --from 5000 t",
    )
    expect result.exit_code == 0
    expect result.stdout == """
      Final report: 5 lines, warm-up until 5000 ns

      sda: 1 clean pair
        2 submits: 1 measured, 0 lost, 1 discarded, 0 open
        bucket  microseconds  count
             1           2-3      1  ########################################

      1 anomaly
        line 2: reused tag: sda tag 1 at 5000 ns, still open from line 1

      """
  })
}

test "--from 0 changes nothing" with scenarios {
  with_tool(() => {
    result = run_on([("0.trace", "0 sda 1 submit\n4000 sda 1 complete\n")], "t --once --from 0")
    expect result.exit_code == 0
    expect result.stdout == final_on_pair
  })
}

test "--from can be the last time on the clock" with scenarios {
  with_tool(() => {
    text = "0 sda 1 submit\n9223372036854775806 sda 2 submit\n4000 sda 1 complete\n"
      + "9223372036854775807 sda 2 complete\n"
    result = run_on([("0.trace", text)], "t --once --from 9223372036854775807")
    expect result.exit_code == 0
    expect result.stdout == """
      Final report: 4 lines, warm-up until 9223372036854775807 ns

      sda: 0 clean pairs

      0 anomalies

      """
  })
}

test "an incomplete report says when the warm-up ended" with scenarios {
  with_tool(() => {
    chunk_0 = "0 sda 1 submit\n4000 sda 1 complete\n5000 sda 1 submit\n6000 sda 2 submit\n"
      + "21000 sda 1 complete\n"
    result =
      run_on([("0.trace", chunk_0), ("2.trace", "30000 sda 2 complete\n")], "t --once --from 5000")
    expect result.exit_code == 1
    expect result.stdout == """
      Incomplete report: 5 lines, 1 request in flight, warm-up until 5000 ns

      sda: 1 clean pair
        bucket  microseconds  count
             4         16-31      1  ########################################

      0 anomalies

      """
  })
}

test "a missing, negative or unreadable --from is a wrong command line" with scenarios {
  with_tool(() => {
    for ending in ["", "=", " -1", "=-1", " 5s", " 1.5", " 9223372036854775808", " --lossy"] {
      result = run_on([("0.trace", pair_text)], "t --once --from{ending}")
      expect result.exit_code == 2 and result.stdout == "" and result.stderr.contains("--from")
    }

    expect run_command("--help").stdout.contains("--from NS")
  })
}

test "--from works live, and a warm-up request that hangs is logged at the end" with scenarios {
  with_tool(() => {
    process = start_command("t --lossy --from 5000")
    expect_logged(process, "watching")
    write_file("t/0.trace", "0 sda 1 submit\n1 sda 2 submit\n5000 sda 3 submit\n")
    process.signal(:usr1)
    interim = "Interim report: 3 lines, 1 request in flight, warm-up until 5000 ns\n\n"
      + "sda: 0 clean pairs\n  1 submit: 0 measured, 0 lost, 0 discarded, 1 open\n\n0 anomalies\n"
    expect becomes_true(1s, () => process.stdout() == interim)

    write_file("t/1.trace", "9000 sda 1 complete\n9000 sda 3 complete\n")
    process.signal(:term)
    expect process.wait_for_exit(1s) == 0
    expect process.stdout() == interim + """
      Final report: 5 lines, warm-up until 5000 ns

      sda: 1 clean pair
        1 submit: 1 measured, 0 lost, 0 discarded, 0 open
        bucket  microseconds  count
             2           4-7      1  ########################################

      1 anomaly
        line 2: open request: sda tag 2 at 1 ns

      """
    expect complaints(process.stderr())
      == [`"open request","device":"sda","tag":"2","line":2,"time_ns":1}`]
  })
}
