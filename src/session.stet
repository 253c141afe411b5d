// One run of the collector: it follows the folder, logs what it finds and prints the reports.
import file_watch
import io
import logging
import sockets { SignalQueue }
import tasks
import unix
import ./broken { Broken }
import ./chunks { Chunks, Pause }
import ./collector { Collector }
import ./findings { Findings }
import ./findings_log { FindingsLog }
import ./measuring { Measuring }
import ./names
import ./report { Coverage }

// How long to read for before looking for signals and changes again.
const batch_time = 100ms

// How often to ask whether a chunk's writer has finished. Waiting for the watch isn't enough, since
// Linux reports a close just before the file stops counting as open.
const writer_poll = 50ms

// How long a chunk's writer may hold up the next chunk before the log says so.
const writer_patience = 2s

// How often to look at where the folder's path leads. The watch can't tell, and may not even report
// the removal of a folder that's open.
const folder_poll = 500ms

// Signals to stop that are this close together count as one. `timeout`, for one, sends two.
const repeat_window = 200ms

// The watch gives its queue in batches, and can't say that it's empty. So before the trace ends
// it's asked until it has had nothing a few times. The limit is for a writer that never pauses, and
// is enough for Linux's usual queue of 16,384 changes, even if they have the longest names.
const quiet_polls = 5
const max_polls = 100

pub data OutputLost { cause: io.Error }

type Unfinished = interrupted | still_growing

Unfinished is Shown {
  fn text(self) -> LogLine {
    match self {
      :interrupted => "interrupted before all of it was read"
      :still_growing => "--once needs a trace that has finished"
    }
  }
}

// A wait for a chunk's writer that's holding up the next chunk.
data Wait { chunk: Text, since: MonotonicTime }

type Session {
  chunks: Chunks,
  collector: Collector,
  is_once: Bool,
  is_ending: Bool,  // The trace ends with what's in the folder.
  last_stop: MonotonicTime? = none,
  findings_log: FindingsLog = FindingsLog.new(),
  logged_missing: Int? = none,
  wait: Wait? = none,
  logged_wait: Text? = none,
}
  // Each byte that's read is collected, once and in order.
  claim @collector.seen() == @chunks.given

// Returns how much of the trace the last report covers.
pub fn run(
  folder: Path,
  first: names.Number,
  once: Bool,
  measuring: Measuring,
  signals: SignalQueue,
) -> Coverage {
  proved require measuring.starts_late == (first > 0)

  // A report is only called final once the whole trace has been read.
  claim before print_report(_, coverage) { coverage is not :whole or Session.follow returned _ }
  claim before Session.follow(started, _, _) { started.is_once == once }
  claim before print_report(found, _) { found.measuring == measuring }
  claim if succeeds {
    last print_report(_, coverage) returned _ and coverage == result
  }

  var session = Session {
    chunks: Chunks.new(folder, first),
    collector: Collector.new(measuring),
    is_once: once,
    is_ending: once,
  }

  // The watch begins before the first scan, so that no chunk can arrive unseen between the two.
  var watch = file_watch.watch_tree_filtered(folder, [], is_subfolder)
  logging.log(:info, "watching", numbers: [("pid", Process.pid())])

  session.follow(edit watch, signals) catch e {
    if e is OutputLost(lost) { fail lost }
    logging.error("the trace is incomplete", [("reason", "{e}")])
    print_report(session.collector.findings, :incomplete)
    return :incomplete
  }

  found = (take session.collector).finish()
  session.findings_log.log_new(found)
  print_report(found, :whole)
  :whole
}

fn is_subfolder(_name: [u8], is_folder: Bool) -> Bool { is_folder }

// Returns when the trace has ended, and all of it has been read.
fn Session.follow(edit self, edit watch: file_watch.TreeWatch, signals: SignalQueue) {
  claim if succeeds {
    @chunks.has_opened_all() and last Chunks.next returned :paused(:caught_up)
  }

  claim before print_report(found, _) { found.measuring == old @collector.findings.measuring }
  claim @collector.findings.measuring == old @collector.findings.measuring
  claim if succeeds { @chunks.skipped is none }
  claim if succeeds and old @is_once { @chunks.has_opened_all_known() }
  claim if succeeds {
    not has_read_failed() and last Chunks.check_at_end returned _
  }

  @look(edit watch)
  var is_report_due = false, last_look = Clock.monotonic()
  loop {
    invariant not has_read_failed()

    if @is_ending and not @chunks.has_ended() { @chunks.end() }
    pause = @read_batch()
    if is_report_due { print_report(@collector.findings, :interim) }
    is_report_due = false
    if @is_ending and pause == :caught_up {
      // A chunk may have changed since the last scan, and that scan can have missed one that
      // arrived while it ran, and still seen a later one.
      @chunks.scan()
      if @chunks.has_opened_all() { break }
      @chunks.refuse_missing()
      @catch_up(edit watch)
      continue
    }

    @log_newly_missing()
    @log_long_wait(pause)
    (changes, signal) = wait_for_news(edit watch, signals, wait_after(pause))
    previous_look = replace(edit last_look, Clock.monotonic())
    @chunks.folder.check_not_lost()
    for change in changes { @chunks.handle_change(change) }
    is_report_due = signal == :usr1
    if signal is some(:int | :term | :hup) { @handle_stop(previous_look, last_look) }

    // What was written before a signal belongs in its report, even if the watch hasn't said so yet.
    if signal is not none { @look(edit watch) }
  }

  @check_end(edit watch)
}

// Once the last chunk has been read, fails if that still isn't the whole trace.
fn Session.check_end(edit self, edit watch: file_watch.TreeWatch) {
  proved require @chunks.has_opened_all()
  claim if succeeds { @chunks.has_opened_all() and @chunks.skipped is none }
  claim if succeeds and old @is_once { @chunks.has_opened_all_known() }
  claim if succeeds {
    not has_read_failed() and last Chunks.check_at_end returned _
  }

  // This comes first, since a close may be the only sign of a change.
  @catch_up(edit watch)
  @chunks.check_at_end()
  if @chunks.skipped is some(name) { fail Broken.unnumbered(name) }
  @chunks.folder.check_path()
  if @chunks.has_outrun_end() {
    logging.warn("the trace was ended while it was still being written")

    // A signal asks for the trace so far, but --once asks for all of it.
    if @is_once { fail Unfinished.still_growing }
  }
}

// The watch is heard out before a chunk that the scan found is opened. Otherwise late news of the
// chunk's own arrival could pass for its replacement's.
fn Session.look(edit self, edit watch: file_watch.TreeWatch) {
  claim if succeeds { not has_read_failed() }

  @chunks.scan()
  @catch_up(edit watch)
}

// Only the watch knows of a chunk that came and went, or of another user's writes.
fn Session.catch_up(edit self, edit watch: file_watch.TreeWatch) {
  claim if succeeds { not has_read_failed() }

  for change in queued_changes(edit watch) { @chunks.handle_change(change) }
}

spec fn has_read_failed() -> Bool {
  Chunks.scan failed _ or Chunks.handle_change failed _ or Chunks.next failed _
}

// Returns none if there's more to read right away.
fn Session.read_batch(edit self) -> Pause? {
  claim if succeeds and result == :caught_up { last Chunks.next returned :paused(:caught_up) }
  claim if succeeds { not has_read_failed() }

  deadline = Clock.monotonic() + batch_time
  while Clock.monotonic() < deadline {
    match @chunks.next() {
      :paused(pause) => return pause
      :piece(piece) => {
        @collector.add(piece)
        @findings_log.log_new(@collector.findings)
      }
    }
  }

  none
}

fn wait_for_news(
  edit watch: file_watch.TreeWatch,
  signals: SignalQueue,
  wait: Duration,
) -> (List<unix.Change>, unix.SignalKind?) {
  var failure: io.Error? = none
  (changes, signal) = tasks.race(
    () => watch.next_skipping(is_subfolder) catch e {
      failure = e
      none
    },
    () => signals.next(wait),
  )
  if failure is some(e) { fail e }
  (changes else [], signal)
}

fn queued_changes(edit watch: file_watch.TreeWatch) -> List<unix.Change> {
  var changes = List<unix.Change>(), quiet_count = 0
  for _ in 0..max_polls {
    match tasks.limit_waits(1ms, () => watch.next_skipping(is_subfolder)) {
      some(batch) => changes.extend(batch)
      none => quiet_count += 1
    }

    if quiet_count == quiet_polls { break }
    if changes.last()?.kind == :watch_ended { break }
  }

  changes
}

table wait_after(pause: Pause?) -> Duration {
  none                  => 1ms
  some(:writer_is_busy) => writer_poll
  some(:caught_up)      => folder_poll
}

// The first signal ends the trace, and another gives up on reading the rest of it. A signal has no
// time of its own, so it counts as a repeat if it could be one, however late it's seen.
fn Session.handle_stop(edit self, sent_after: MonotonicTime, seen_at: MonotonicTime) {
  if @last_stop is some(last) and sent_after - last < repeat_window { return }
  if @is_ending { fail Unfinished.interrupted }
  logging.info("ending once the folder has been read")
  @is_ending = true
  @last_stop = seen_at
}

fn Session.log_newly_missing(edit self) {
  missing = @chunks.missing_number()
  if missing is some(number) and missing != @logged_missing {
    logging.log(:warn, "waiting for a missing chunk", numbers: [("number", number)])
  }

  @logged_missing = missing
}

fn Session.log_long_wait(edit self, pause: Pause?) {
  if pause == :caught_up { @wait = none }
  if pause != :writer_is_busy { return }
  chunk = @chunks.current_name() else panic("a chunk is being waited for")
  now = Clock.monotonic()
  since = if @wait is some(wait) and wait.chunk == chunk { wait.since } else { now }
  @wait = Wait { chunk, since }
  if now - since >= writer_patience and @logged_wait != chunk {
    logging.warn("waiting for a chunk's writer", [("file", "{chunk}")])
    @logged_wait = chunk
  }
}

fn print_report(found: Findings, coverage: Coverage) {
  io.write_stdout(report.render(found, coverage)) catch cause { fail OutputLost { cause } }
}
