const no_gap = 0

// A stamp whose line is the same as its time in microseconds.
fn at(microseconds: Size) -> Stamp { Stamp { line: microseconds, time: microseconds * 1000 } }

test "completions find their submits by tag, in any order" {
  var device = Device.new(Measuring { mode: :strict })
  expect device.submit("a", at(0)) == :opened and device.submit("b", at(1)) == :opened
  expect device.complete("b", at(3), no_gap) == :paired
    and device.complete("a", at(8), no_gap) == :paired
  expect device.histogram.counts[..5] == [0, 1, 0, 1, 0] and device.open.is_empty()
}

test "neither request with a reused tag becomes a latency" {
  var device = Device.new(Measuring { mode: :strict })
  _ = device.submit("a", at(0))
  expect device.submit("a", at(1)) == :reused_tag(at(0))
  expect device.complete("a", at(2), no_gap) == :discarded
    and device.complete("a", at(3), no_gap) == :discarded
  expect device.histogram.total() == 0

  // Both have now completed, so the tag is clean again.
  expect device.submit("a", at(4)) == :opened and device.complete("a", at(5), no_gap) == :paired
}

test "a tag stays reused while any of its submits is open" {
  var device = Device.new(Measuring { mode: :strict })
  for time in [0, 1] { _ = device.submit("a", at(time)) }
  _ = device.complete("a", at(2), no_gap)
  expect device.submit("a", at(3)) == :reused_tag(at(0))
  expect device.complete("a", at(4), no_gap) == :discarded
  expect device.open.get("a") == :reused([at(0)]) and device.histogram.total() == 0
}

test "a completion with no submit is an orphan, and doesn't answer a later submit" {
  var device = Device.new(Measuring { mode: :strict })
  expect device.complete("a", at(0), no_gap) == :orphan_completion
  expect device.submit("a", at(1)) == :opened and device.complete("a", at(2), no_gap) == :paired
  expect device.complete("a", at(3), no_gap) == :orphan_completion
}

test "a completion may tie with its submit, but not come before it" {
  var device = Device.new(Measuring { mode: :strict })
  for tag in ["a", "b"] { _ = device.submit(tag, at(5)) }
  expect device.complete("a", at(5), no_gap) == :paired
  expect device.complete("b", at(4), no_gap) == :early_completion(at(5))
  expect device.histogram.total() == 1 and device.open.is_empty()
}

test "a completion ends a request that spans a gap, whatever its time, and frees its tag" {
  var device = Device.new(Measuring { mode: :strict })
  _ = device.submit("a", at(5))
  expect device.complete("a", Stamp { line: 7, time: each(0, 9000) }, last_gap: 6) == :discarded
  expect device.histogram.total() == 0 and device.open.is_empty()
  expect device.submit("a", at(8)) == :opened
    and device.complete("a", at(9), last_gap: 6) == :paired
}

test "when it's lossy, a submit replaces the open one, and one completion makes the tag clean" {
  var device = Device.new(Measuring { mode: :lossy })
  _ = device.submit("a", at(1))
  expect device.submit("a", at(2)) == :reused_tag(at(1))
    and device.submit("a", at(3)) == :reused_tag(at(2))
  expect device.open.get("a") == :reused([at(3)])
  expect device.complete("a", at(each(0, 4)), no_gap) == :discarded
  expect device.complete("a", at(5), no_gap) == :orphan_completion and device.histogram.total() == 0
  expect device.submit("a", at(6)) == :opened and device.complete("a", at(7), no_gap) == :paired
}

test "a warm-up request isn't measured, whatever its completion's time, and frees its tag" {
  var device = Device.new(Measuring { mode: each(Mode.all), from: 5000 })
  _ = device.submit("a", Stamp { line: 1, time: 4999 })
  expect device.complete("a", Stamp { line: 2, time: each(0, 4999, 9000) }, no_gap) == :discarded
  expect device.histogram.total() == 0 and device.open.is_empty()
  expect device.submit("a", at(5)) == :opened and device.complete("a", at(6), no_gap) == :paired
}

test "a request that overlaps a warm-up one on its tag isn't measured" {
  var device = Device.new(Measuring { mode: each(Mode.all), from: 5000 })
  _ = device.submit("a", at(1))
  expect device.submit("a", at(6)) == :reused_tag(at(1))
  for time in [7, 8] { _ = device.complete("a", at(time), no_gap) }
  expect device.histogram.total() == 0 and device.open.is_empty()
}
