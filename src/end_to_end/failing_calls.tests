// A disk whose calls fail.
import server/scenarios { CommandResult, main_host, run_command, wait, write_file }
import /src/main { final_on_pair, start_watching, with_tool }

// Fails each of the disk's calls in turn, while `run` reads a trace of one pair. The run has to
// give the whole report, unless the call did fail and its exit code says so.
fn with_each_call_failing(run: fn() -> CommandResult) -> CommandResult {
  calls_before_failure = each(0..60)
  main_host().edit_disk((edit disk) => { disk.failing_calls = [calls_before_failure] })
  result = run()
  has_failed = main_host().edit_disk((edit disk) => disk.failing_calls.is_empty())
  if calls_before_failure == 59 { expect not has_failed }  // Every call has had its turn.
  if result.exit_code == 0 { expect result.stdout == final_on_pair } else { expect has_failed }
  result
}

test "whatever call fails while watching, a final report covers the whole trace" with scenarios {
  with_tool(() => {
    write_file("t/0.trace", "1000 sda 7 submit\n")
    process = start_watching()
    process.signal(:stop)
    write_file("t/1.trace", "5000 sda 7 complete\n")
    result = with_each_call_failing(() => {
      process.signal(:cont)
      wait(1s)
      if process.exit_code() is none { process.signal(:term) }
      exit_code = process.wait_for_exit(1s) else panic("the run didn't end")
      CommandResult { exit_code, stdout: process.stdout() }
    })

    if result.exit_code != 0 {
      expect result.exit_code == 1 and result.stdout.starts_with("Incomplete report")
    }
  })
}

test "whatever read fails, a final report covers the whole trace" with scenarios {
  with_tool(() => {
    for number, text in ["1000 sda 7 submit\n", "5000 sda", " 7 complete\n"] {
      write_file("t/{number}.trace", text)
    }

    result = with_each_call_failing(() => run_command("t --once"))
    if result.exit_code != 0 {
      expect result.stderr.contains(`"level":"error"`)
      expect (result.exit_code == 1 and result.stdout.starts_with("Incomplete report"))
        or (result.exit_code == 2 and result.stdout == "")
    }
  })
}
