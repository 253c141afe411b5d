// Puts a folder's numbered chunks in order, and gives them as one stream of bytes.
//
// A chunk is read as it grows, and is left behind once the next one exists and its own writer has
// finished. Reading stops at a missing chunk, since pairing across one would make up latencies.
import io
import logging
import system
import unix
import ./broken { Broken }
import ./folder { Folder }
import ./names { Number, is_trace_name, number_in, position_of }
import ./opened { Opened }
import ./writers { Writers }

pub type Pause =
  | caught_up
  | writer_is_busy  // The next chunk is there, but this one may still grow.

pub type Step = piece(List<u8>) | paused(Pause)

// A chunk's position is its number less `first`.
pub type Chunks {
  pub readonly folder: Folder,
  first: Number,
  writers: Writers,
  opened: Opened = Opened.new(),
  unopened: Map<Int, Text> = Map(),  // names by position
  removed: Map<Int, Text> = Map(),  // names that were gone before they could be opened
  unnumbered: Set<Text> = Set(),  // .trace files with no number, seen at the last scan or since
  pub readonly skipped: Text? = none,  // one of those, if there were any when the trace was ended
  last: Int? = none,  // the last position, once the trace has been ended, or -1 if it's empty
  pub readonly given: ProofOnly<List<u8>> = proof_only([]),  // all that `next` has returned
}
  // Chunks are opened in the order of their numbers, with none skipped and none twice.
  claim every position in 0..@opened.count() {
    @opened.name_at(position) is some(name) and position_of(name, @first) == position
  }
  claim every position, name in @unopened { position_of(name, @first) == position }

  // The end never moves, and no chunk after it is opened.
  claim every method {
    old @last is none or (@last == old @last and @skipped == old @skipped)
  }
  claim if @last is some(last) { @opened.count() - 1 <= last }

  // No chunk is forgotten, whatever becomes of its file.
  claim every method { @opened.count() >= (old @opened).count() }
  claim every method {
    @first == old @first and every position: Number {
      if (old self).knows(position) { @knows(position) }
    }
  }

pub fn Chunks.new(path: Path, first: Number) -> Chunks {
  claim if succeeds { result.given.size == 0 }

  Chunks { folder: Folder.new(path), first, writers: Writers.new() }
}

pub fn Chunks.scan(edit self) {
  claim if succeeds {
    any io.Folder.list_names(_, _) returned listing {
      every name in listing { @has_noticed(name) }
    }
  }

  @folder.check_path()

  // This comes before the listing, so that a file that's renamed is seen by one name or the other.
  @unnumbered = Set.of(@unnumbered.keys().filter(name => @has_file(name)))

  listed = @folder.list_names()
  for at, name in listed {
    invariant every done in listed[..at] { @has_noticed(done) }

    @notice(name)
  }
}

pub fn Chunks.handle_change(edit self, change: unix.Change) {
  claim if succeeds and change.kind is not (:metadata_changed | :unreadable | :events_lost) {
    @has_noticed(system.decode_file_name(change.name))
  }

  claim if succeeds and change.kind is :events_lost { Chunks.scan returned _ }

  name = system.decode_file_name(change.name)
  by_number = @opened_position(name)
  @writers.hear(@folder, name, change.kind)
  @opened.hear(@folder, name, change, by_number)

  match change.kind {
    :written | :closed_after_write | :removed | :moved_away => @notice(name)
    :created | :moved_here => {
      @notice(name)

      // This comes after the look at the name, in case the file goes in between.
      if by_number is some(position) { @opened.check_newcomer(@folder, position, name) }
    }
    :events_lost => {
      logging.warn("the watch lost events, so a last chunk that came and went would be missed")
      @scan()
    }
    :watch_ended => fail @folder.error("", :missing)
    :metadata_changed | :unreadable => {}
  }
}

// Returns the position of the chunk that has this name's number, if that has been opened.
fn Chunks.opened_position(self, name: Str) -> Int? {
  if not is_trace_name(name) { return none }
  position = (try number_in(name)) - @first
  if 0 <= position < @opened.count() { position } else { none }
}

// Looks at a name in the folder that may have appeared, changed or gone.
fn Chunks.notice(edit self, name: Str) {
  claim if succeeds { @has_noticed(name) }

  if not is_trace_name(name) { return }
  number = number_in(name) else {
    if not @unnumbered.has(name) and @has_file(name) {
      _ = @unnumbered.add(name)
      logging.warn("ignoring a file with no number", [("file", "{name}")])
    }

    return
  }

  if number < @first { return }
  position = number - @first
  now = @folder.target(name) else return @notice_absent(position, name)
  if now.kind is :folder { fail @folder.error(name, :is_folder) }
  if now.kind is not :file { fail @folder.error(name, :not_file) }
  if position >= @opened.count() - 1 { @writers.see(name, now) }
  if position < @opened.count() { return @opened.check_file(@folder, position, name, now) }

  // The other name may be gone, if the chunk was renamed.
  if @unopened.get(position) is some(other) and other != name and @folder.entry(other) is not none {
    fail Broken.duplicate(other, name)
  }

  @unopened[position] = name
}

// Returns whether the name is taken by anything but a subfolder, even a link that can't be
// followed.
fn Chunks.has_file(self, name: Str) -> Bool {
  entry = @folder.entry(name) else return false
  if entry.kind is not :link { return entry.kind is not :folder }
  target = @folder.target(name) catch _ { return true }
  target?.kind != :folder
}

// Deals with a chunk's name that leads to no file.
fn Chunks.notice_absent(edit self, position: Number, name: Str) {
  claim if succeeds { @knows(position) }

  if @opened.name_at(position) == name { return }  // Removing it lost nothing.
  if @folder.entry(name)?.kind == :link { fail @folder.error(name, :missing) }

  // The trace is known to go this far, though there may be no later chunk to show it.
  if position >= @opened.count() { @removed[position] = name }
  if @unopened.get(position) == name { _ = @unopened.swap_remove(position) }
}

// Ends the trace with the chunks that are known now. Otherwise a tracer that's faster than the
// reader would put the end off forever.
pub fn Chunks.end(edit self) {
  proved require not @has_ended()
  claim @last is some(last) and every position: Number {
    if @knows(position) { position <= last }
  }

  claim (@skipped is none) == @unnumbered.is_empty()

  @last = max(@opened.count() - 1, max(highest_in(@unopened), highest_in(@removed)))
  @skipped = @unnumbered.keys().first()
}

fn highest_in(names: Map<Int, Text>) -> Int {
  claim every position: Int {
    if names.has(position) { position <= result }
  }

  names.keys().max() else -1
}

pub fn Chunks.current_name(self) -> Str? { (try @opened.current).chunk.name }

pub fn Chunks.has_ended(self) -> Bool { @last is not none }

pub fn Chunks.has_opened_all(self) -> Bool {
  claim if result {
    @last is some(last) and every position: Number {
      if position <= last { @opened.name_at(position) is not none }
    }
  }

  @last is some(last) and last < @opened.count()
}

// Returns whether there are signs of more than was read, once all the chunks have been.
pub fn Chunks.has_outrun_end(self) -> Bool {
  claim if succeeds and not result { @has_opened_all_known() }

  if @knows_of_more() or not @unnumbered.is_empty() { return true }
  current = @opened.current else return false

  // The size comes last, since a writer may add to the chunk and close it between the two looks.
  @writers.has_last_open(@folder, current.chunk.name) or current.has_unread_bytes()
}

// Returns the next bytes of the trace, or why there are none for now.
pub fn Chunks.next(edit self) -> Step {
  claim if succeeds and result is :paused(:caught_up) { not @has_next() }
  claim if succeeds { io.File.next_at never failed _ }  // A failed read isn't a chunk's end.
  claim @given == if succeeds and result is :piece(piece) { old @given + piece } else { old @given }

  loop {
    if @read_piece() is some(piece) { return :piece(piece) }
    if not @has_next() {
      if not @has_ended() { @opened.note_wait() }
      return :paused(:caught_up)
    }

    if @current_name() is some(name) and @writers.holds_up_next(@folder, name) {
      @opened.note_wait()
      return :paused(:writer_is_busy)
    }

    // The writer may have added its last bytes since the read above.
    if @read_piece() is some(piece) { return :piece(piece) }
    @open_next()
  }
}

fn Chunks.read_piece(edit self) -> List<u8>? {
  claim if succeeds { io.File.next_at never failed _ }
  claim @given == if succeeds and result is some(piece) { old @given + piece } else { old @given }

  piece = try @opened.read_piece(is_last: @has_opened_all())
  @given = proof_only(@given + piece)
  piece
}

// If the name has gone since it was noticed, the chunk is missing.
fn Chunks.open_next(edit self) {
  proved require not @has_opened_all()

  position = @opened.count()
  name = @unopened.get(position) else panic("the next chunk is there")
  file = @folder.open(name) catch io.Error { reason: :missing, .. } {
    return @notice_absent(position, name)
  }

  if @opened.current is some(current) { @writers.forget_look(current.chunk.name) }
  @opened.add(@folder, name, file)
  logging.info("reading a chunk", [("file", "{name}")])
  _ = @unopened.swap_remove(position)
  _ = @removed.swap_remove(position)
}

// Once the trace has been read, fails unless the chunks that are still open are as they were read.
pub fn Chunks.check_at_end(edit self) { @opened.check_open_files(@folder, is_end: true) }

// Returns the number of the next chunk, if that isn't there and the trace is known to go on.
pub fn Chunks.missing_number(self) -> Number? {
  goes_on = if @has_ended() { not @has_opened_all() } else { @knows_of_more() }
  if goes_on and not @has_next() { @first + @opened.count() } else { none }
}

pub fn Chunks.refuse_missing(self) {
  number = @missing_number() else return
  if @removed.get(@opened.count()) is some(name) { fail Broken.removed(name) }
  fail Broken.missing(number)
}

fn Chunks.knows_of_more(self) -> Bool { not @unopened.is_empty() or not @removed.is_empty() }

fn Chunks.has_next(self) -> Bool { @unopened.has(@opened.count()) and not @has_opened_all() }

// Whether the trace is known to have a chunk at this position.
spec fn Chunks.knows(self, position: Number) -> Bool {
  position < @opened.count() or @unopened.has(position) or @removed.has(position)
}

pub spec fn Chunks.has_opened_all_known(self) -> Bool {
  every position: Number {
    if @knows(position) { position < @opened.count() }
  }
}

spec fn Chunks.has_noticed(self, name: Str) -> Bool {
  if position_of(name, @first) is some(position) { @knows(position) } else { true }
}
