// The command line and the exit codes.
import server/scenarios { run_command, start_command, write_file }
import /src/main { start_watching, with_tool }

test "a wrong command line or folder exits with 2" with scenarios {
  with_tool(() => {
    expect run_command("").exit_code == 2 and run_command("t --first=-1").exit_code == 2
    expect run_command("nowhere").exit_code == 2 and run_command("t/notes").exit_code == 2
    expect run_command("--help").stdout.contains("usage")
  })
}

test "a report that can't be written exits with 3" with scenarios {
  with_tool(() => {
    process = start_command("t --once")
    process.close_output()
    expect process.wait_for_exit(1m) == 3
  })
}

test "losing an interim or an incomplete report exits with 3 too" with scenarios {
  with_tool(() => {
    process = start_watching()
    process.close_output()
    write_file("t/1.trace", "")
    process.signal(each(:usr1, :term))
    expect process.wait_for_exit(1s) == 3
  })
}
