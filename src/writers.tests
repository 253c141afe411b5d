fn after(changes: [unix.ChangeKind], now: MonotonicTime) -> Writers {
  var writers = Writers.new()
  for change in changes { writers.note("a", change, now) }
  writers
}

test "a file that the system says is open is busy" (changes: List<unix.ChangeKind>) {
  now = Clock.monotonic()
  expect after(changes, now).is_busy("a", true, now + 1h)
}

test "if the system can't tell, a file is busy from a write until its close" {
  now = Clock.monotonic()
  writers = after([:created, :written], now)
  expect writers.is_busy("a", none, now + 1h) and not writers.is_busy("b", none, now)
  expect not writers.is_busy("a", false, now)

  last = each(unix.ChangeKind.closed_after_write, :moved_here, :events_lost)
  expect not after([:created, :written, last], now).is_busy("a", none, now)
}

test "a file that's only linked in is busy for a second" {
  now = Clock.monotonic()
  writers = after([:created], now)
  is_open: Bool? = each(none, false)
  expect writers.is_busy("a", is_open, now + 999ms) and not writers.is_busy("a", is_open, now + 1s)
}
