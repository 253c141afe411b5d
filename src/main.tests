// These tests run the real main on a simulated machine.
import server/scenarios { run_command, start_command, write_file }

fn with_tool(scene: fn()) {
  scenarios.run(main, autostart: false, files: [("t/notes", "")], scene)
}

// Returns the warnings and errors in a log, each from its message on.
fn complaints(log: Str) -> List<Text> {
  log.lines()
    .filter(line => not line.contains(`"level":"info"`))
    .map(line => copy (line.cut_text(`"msg":`).1 else line))
}

const one_pair = """
  sda: 1 clean pair
    bucket  microseconds  count
         2           4-7      1  ########################################

  0 anomalies

  """

test "a request is paired across chunks" with scenarios {
  with_tool(() => {
    write_file("t/0.trace", "1000 sda 7 submit\n50")
    write_file("t/1.trace", "00 sda 7 complete\n")
    result = run_command("t")
    expect result.exit_code == 0 and complaints(result.stderr).is_empty()
    expect result.stdout == "Final report: 2 lines\n\n{one_pair}"
  })
}

test "each anomaly is logged once, with its fields" with scenarios {
  with_tool(() => {
    write_file("t/0.trace", "1 sda 7 submit\n2 sda 7 submit\n3 sda 7 complete\n4 sda 8 complete\n")
    write_file("t/1.trace", "6 sdb 1 submit\n5 sdb 1 complete\n7 sda 7 compl")
    result = run_command("t")
    expect result.exit_code == 0
    expect complaints(result.stderr) == [
      `"reused tag","device":"sda","tag":"7","line":2,"time_ns":2,"earlier_line":1}`,
      `"orphan completion","device":"sda","tag":"8","line":4,"time_ns":4}`,
      `"early completion","device":"sdb","tag":"1","line":6,"time_ns":5,"submit_line":5}`,
      `"malformed line","line":7}`,
      `"open request","device":"sda","tag":"7","line":1,"time_ns":1}`,
    ]
  })
}

test "nothing is paired across a missing chunk" with scenarios {
  with_tool(() => {
    write_file("t/1.trace", "1000 sda 7 submit\n")
    write_file("t/3.trace", "5000 sda 7 complete\n")
    result = run_command("t --first 1")
    expect result.exit_code == 1
    expect result.stdout
      == "Incomplete report: 1 line, 1 request in flight\n\nsda: 0 clean pairs\n\n0 anomalies\n"
    expect complaints(result.stderr) == [
      `"the trace is incomplete","reason":"chunk 2 is missing, so the later ones weren't read"}`,
    ]
  })
}

test "a wrong command line exits with 2" with scenarios {
  with_tool(() => {
    expect run_command("").exit_code == 2 and run_command("t --first=-1").exit_code == 2
    expect run_command("--help").stdout.contains("usage")
  })
}

test "a report that can't be written exits with 3" with scenarios {
  with_tool(() => {
    process = start_command("t")
    process.close_output()
    expect process.wait_for_exit(1m) == 3
  })
}
