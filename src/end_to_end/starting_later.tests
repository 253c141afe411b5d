// Starting at a later chunk, with --first.
import server/scenarios
import /src/main { complaints, pair_histogram, pair_text, run_on, with_tool }
import /src/model

const cut_in_a_time: [(Str, Str)] = [
  ("0.trace", "3600000000000 sda 1 submit\n3600000005000 sda 1 complete\n36000"),
  ("1.trace", "00010000 sda 1 submit\n3600000015000 sda 1 complete\n"),
]

test "--first makes up no slow request from a time that it cut short" with scenarios {
  with_tool(() => {
    result = run_on(cut_in_a_time, "--once --first 1 t")
    expect result.exit_code == 0
    expect result.stdout == "Final report: 2 lines\n\nsda: 0 clean pairs\n\n0 anomalies\n"
    expect complaints(result.stderr)
      == [`"time may be cut","device":"sda","tag":"1","line":1,"time_ns":10000}`]
  })
}

test "--first 0 cuts nothing" with scenarios {
  with_tool(() => {
    result = run_on(cut_in_a_time, "--once --first 0 t")
    expect result.exit_code == 0 and complaints(result.stderr).is_empty()
    expect result.stdout == """
      Final report: 4 lines

      sda: 2 clean pairs
        bucket  microseconds  count
             2           4-7      2  ########################################

      0 anomalies

      """
  })
}

test "--first past the last chunk gives a trace of 0 lines" with scenarios {
  with_tool(() => {
    result = run_on([("0.trace", pair_text)], "--once --first 1 t")
    expect result.exit_code == 0 and result.stdout == "Final report: 0 lines\n\n0 anomalies\n"
  })
}

test "line 1's submit is discarded and warned of once, even if it comes in a later chunk"
    with scenarios {
  with_tool(() => {
    result = run_on(
      [
        ("7.trace", ""),
        ("8.trace", "10000 sda 1 sub"),
        (
          "9.trace",
          "mit\n3600000011000 sda 2 submit\n3600000015000 sda 1 complete\n"
            + "3600000016000 sda 2 complete\n3600000020000 sda 1 submit\n"
            + "3600000029000 sda 1 complete\n",
        ),
      ],
      "--once --lossy --first 7 t",
    )
    expect result.exit_code == 0 and result.stderr.count("time may be cut") == 1
    expect result.stdout == """
      Final report: 6 lines

      sda: 2 clean pairs
        3 submits: 2 measured, 0 lost, 1 discarded, 0 open
        bucket  microseconds  count
             2           4-7      1  ########################################
             3          8-15      1  ########################################

      0 anomalies

      """
  })
}

test "a submit whose time may be cut can still be reused and open" with scenarios {
  with_tool(() => {
    result = run_on(
      [("2.trace", "7000 sda 1 submit\n8000 sda 1 submit\n9000 sda 1 complete\n")],
      "--once --first 2 t",
    )
    expect result.exit_code == 0
    expect result.stdout == """
      Final report: 3 lines

      sda: 0 clean pairs

      2 anomalies
        line 1: open request: sda tag 1 at 7000 ns
        line 2: reused tag: sda tag 1 at 8000 ns, still open from line 1

      """
  })
}

test "after a blank line 1, the first submit is whole" with scenarios {
  with_tool(() => {
    result = run_on(
      [
        ("0.trace", "0 sda 9 submit"),
        ("1.trace", "\n1000 sda 1 submit\n6000 sda 1 complete\n7000 sda 9 complete\n"),
      ],
      "--once --first 1 t",
    )
    expect result.exit_code == 0 and not result.stderr.contains("time may be cut")
    expect result.stdout
      == "Final report: 4 lines\n\n{pair_histogram}\n"
        + "1 anomaly\n  line 4: orphan completion: sda tag 9 at 7000 ns\n"
  })
}

test "a time that may be cut still decides what's warm-up, but not what's early" with scenarios {
  with_tool(() => {
    result = run_on(
      [
        (
          "1.trace",
          "9000 sda 1 submit\n4000 sda 2 submit\n8000 sda 1 complete\n9500 sda 2 complete\n",
        ),
      ],
      "--once --lossy --first 1 --from 5000 t",
    )
    expect result.exit_code == 0
    expect result.stdout == """
      Final report: 4 lines, warm-up until 5000 ns

      sda: 0 clean pairs
        1 submit: 0 measured, 0 lost, 1 discarded, 0 open

      0 anomalies

      """
  })
}

type Latencies = List<u32> where 1 <= it.size <= 4

// All the requests are in flight at once, an hour into the clock. The cut is among the submits.
test "wherever --first cuts a healthy trace, each later line's request has its real latency" (
  latencies: Latencies,
  drawn: u8,
) with scenarios {
  start = 3_600_000_010_000
  var submits = "", completions = ""
  for tag, latency in latencies {
    submits.add("{start} sda {tag} submit\n")
    completions.add("{start + latency} sda {tag} complete\n")
  }

  cut = drawn % submits.size
  first_line = submits[..cut].count("\n")
  with_tool(() => {
    result = run_on(
      [("0.trace", submits[..cut]), ("1.trace", submits[cut..]), ("2.trace", completions)],
      "--once --first 1 t",
    )
    expect result.exit_code == 0
    expect model.buckets_in(result.stdout)
      == latencies[first_line + 1..].map(latency => model.halvings(latency / 1000)).sorted()
  })
}
