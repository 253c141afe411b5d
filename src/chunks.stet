// Reads a folder's numbered chunks as one stream of bytes.
//
// A chunk is read as it grows, and is left behind once the next one exists and its own writer has
// finished. Reading stops at a gap, since pairing across one would make up latencies.
import file_details
import io
import logging
import streams
import system
import unix
import ./broken { Broken }
import ./fingerprint { Fingerprint }
import ./folder { Folder }
import ./identities { Identities }
import ./names { Number, is_trace_name, number_in, position_of }
import ./writers { Writers }

// How much of what was last read from a chunk is read again, to notice early that it was
// overwritten. All of it is checked before it's left behind.
const overlap_bytes = 64

// Each chunk that's kept open after its removal keeps its space on the disk too.
const max_nameless = 8

pub type Pause =
  | caught_up
  | writer_is_busy  // The next chunk is there, but this one may still grow.

pub type Step = piece(List<u8>) | paused(Pause)

// A chunk that has been opened, and what has been read of it.
data Opened { name: Text, contents: Fingerprint }

// The chunk that's being read. It stays open, so it can be read even once it's removed.
type Current {
  file: io.File,
  recent: streams.Tail,
  final_size: Size? = none,   // for the trace's last chunk, how far it had got when its turn came
  was_awaited: Bool = false,  // The collector has paused on it, for its writer or for more.
}

// A chunk whose name was gone when it was left behind. Without one, Linux can't say whether its
// writer has finished, so it's kept open to see whether it grows.
type Nameless { position: Int, file: io.File }

// A chunk's position is its number less `first`.
pub type Chunks {
  pub readonly folder: Folder,
  first: Number,
  writers: Writers,
  identities: Identities = Identities.new(),
  opened: List<Opened> = [],
  current: Current? = none,
  nameless: List<Nameless> = [],  // oldest first
  unopened: Map<Int, Text> = Map(),  // names by position
  removed: Map<Int, Text> = Map(),  // names that were gone before they could be opened
  unnumbered: Set<Text> = Set(),  // .trace files with no number, seen at the last scan or since
  pub readonly skipped: Text? = none,  // one of those, if there were any when the trace was ended
  last: Int? = none,  // the last position, once the trace has been ended, or -1 if it's empty
  pub readonly given: ProofOnly<List<u8>> = proof_only([]),  // all that `next` has returned
}
  // Chunks are opened in the order of their numbers, with none skipped and none twice.
  claim every position, chunk in @opened { position_of(chunk.name, @first) == position }
  claim every position, name in @unopened { position_of(name, @first) == position }

  // The end never moves, and no chunk after it is opened.
  claim every method {
    old @last is none or (@last == old @last and @skipped == old @skipped)
  }
  claim if @last is some(last) { @opened.size - 1 <= last }

  // No chunk is forgotten, whatever becomes of its file.
  claim every method {
    @first == old @first and every position: Number {
      if (old self).knows(position) { @knows(position) }
    }
  }

pub fn Chunks.new(path: Path, first: Number) -> Chunks {
  claim if succeeds { result.given.size == 0 }

  Chunks { folder: Folder.new(path), first, writers: Writers.new() }
}

pub fn Chunks.scan(edit self) {
  claim if succeeds {
    any io.Folder.list_names(_, _) returned listing {
      every name in listing { @has_noticed(name) }
    }
  }

  @folder.check_path()

  // This comes before the listing, so that a file that's renamed is seen by one name or the other.
  @unnumbered = Set.of(@unnumbered.keys().filter(name => @has_file(name)))

  listed = @folder.list_names()
  for at, name in listed {
    invariant every done in listed[..at] { @has_noticed(done) }

    @notice(name)
  }
}

pub fn Chunks.handle_change(edit self, change: unix.Change) {
  claim if succeeds and change.kind is not (:metadata_changed | :unreadable | :events_lost) {
    @has_noticed(system.decode_file_name(change.name))
  }

  claim if succeeds and change.kind is :events_lost { Chunks.scan returned _ }

  name = system.decode_file_name(change.name)
  @writers.hear(@folder, name, change.kind)
  by_number = @opened_position(name)
  subject = @identities.follow(name, change, by_number)
  if subject is some(position) and change.kind is :closed_after_write {
    @opened[position].contents.doubt()
  }

  match change.kind {
    :created | :written | :closed_after_write | :moved_here | :removed | :moved_away =>
      @notice(name)
    :events_lost => {
      logging.warn("the watch lost events, so a last chunk that came and went would be missed")
      if @current is not none { @opened[@opened.size - 1].contents.doubt() }
      @scan()
    }
    :watch_ended => fail @folder.error("", :missing)
    :metadata_changed | :unreadable => {}
  }

  // This comes after the look at the name, in case the file goes in between.
  if change.kind is :created | :moved_here and by_number is some(position) and subject != position {
    @refuse_newcomer(position, name)
  }

  if change.kind is :removed and subject is some(position) { @forget_inode(position, name) }
}

// A new file may get a removed chunk's inode, so soon that even their birth times are the same.
fn Chunks.forget_inode(edit self, position: Int, name: Str) {
  if @folder.entry(name) is not none { return }  // The news may be of an earlier file.
  @identities.forget_inode(@opened[position].contents.inode(), position)
}

// Returns the position of the chunk that has this name's number, if that has been opened.
fn Chunks.opened_position(self, name: Str) -> Int? {
  if not is_trace_name(name) { return none }
  position = (try number_in(name)) - @first
  if 0 <= position < @opened.size { position } else { none }
}

// A file has come with the number of a chunk that's been opened. It may be the chunk itself, if
// it's back from outside the folder, but once it has gone again nothing can show that.
fn Chunks.refuse_newcomer(self, position: Int, name: Str) {
  if @folder.target(name) is none { fail @opened[position].displaced_by(name) }
}

// Looks at a name in the folder that may have appeared, changed or gone.
fn Chunks.notice(edit self, name: Str) {
  claim if succeeds { @has_noticed(name) }

  if not is_trace_name(name) { return }
  number = number_in(name) else {
    if not @unnumbered.has(name) and @has_file(name) {
      _ = @unnumbered.add(name)
      logging.warn("ignoring a file with no number", [("file", "{name}")])
    }

    return
  }

  if number < @first { return }
  position = number - @first
  now = @folder.target(name) else return @notice_absent(position, name)
  if now.kind is :folder { fail @folder.error(name, :is_folder) }
  if now.kind is not :file { fail @folder.error(name, :not_file) }
  if position >= @opened.size - 1 { @writers.see(name, now) }
  if position < @opened.size { return @check_unchanged(position, name, now) }

  // The other name may be gone, if the chunk was renamed.
  if @unopened.get(position) is some(other) and other != name and @folder.entry(other) is not none {
    fail Broken.duplicate(other, name)
  }

  @unopened[position] = name
}

// Returns whether the name is taken by anything but a subfolder, even a link that can't be
// followed.
fn Chunks.has_file(self, name: Str) -> Bool {
  entry = @folder.entry(name) else return false
  if entry.kind is not :link { return entry.kind is not :folder }
  target = @folder.target(name) catch _ { return true }
  target?.kind != :folder
}

// Deals with a chunk's name that leads to no file.
fn Chunks.notice_absent(edit self, position: Number, name: Str) {
  claim if succeeds { @knows(position) }

  if @opened.get(position)?.name == name { return }  // Removing it lost nothing.
  if @folder.entry(name)?.kind == :link { fail @folder.error(name, :missing) }

  // The trace is known to go this far, though there may be no later chunk to show the gap.
  if position >= @opened.size { @removed[position] = name }
  if @unopened.get(position) == name { _ = @unopened.swap_remove(position) }
}

// Ends the trace with the chunks that are known now. Otherwise a tracer that's faster than the
// reader would put the end off forever.
pub fn Chunks.end(edit self) {
  proved require not @has_ended()
  claim @last is some(last) and every position: Number {
    if @knows(position) { position <= last }
  }

  claim (@skipped is none) == @unnumbered.is_empty()

  @last = max(@opened.size - 1, max(highest_in(@unopened), highest_in(@removed)))
  @skipped = @unnumbered.keys().first()
}

fn highest_in(names: Map<Int, Text>) -> Int {
  claim every position: Int {
    if names.has(position) { position <= result }
  }

  names.keys().max() else -1
}

pub fn Chunks.current_name(self) -> Str? { (try @opened.last()).name }

pub fn Chunks.has_ended(self) -> Bool { @last is not none }

pub fn Chunks.has_opened_all(self) -> Bool {
  claim if result {
    @last is some(last) and every position: Number {
      if position <= last { @opened.get(position) is not none }
    }
  }

  @last is some(last) and last < @opened.size
}

// Returns whether there are signs of more than was read, once all the chunks have been.
pub fn Chunks.has_outrun_end(self) -> Bool {
  claim if succeeds and not result { @has_opened_all_known() }

  if @knows_of_more() or not @unnumbered.is_empty() { return true }
  current = @current else return false
  chunk = @opened[@opened.size - 1]

  // The size comes last, since a writer may add to the chunk and close it between the two looks.
  @writers.has_last_open(@folder, chunk.name) or current.file.size() > chunk.contents.size
}

// Returns the next bytes of the trace, or why there are none for now.
pub fn Chunks.next(edit self) -> Step {
  claim if succeeds and result is :paused(:caught_up) { not @has_next() }
  claim if succeeds { io.File.next_at never failed _ }  // A failed read isn't a chunk's end.
  claim @given == if succeeds and result is :piece(piece) { old @given + piece } else { old @given }

  loop {
    if @read_piece() is some(piece) { return :piece(piece) }
    if not @has_next() {
      if not @has_ended() { @note_wait() }
      return :paused(:caught_up)
    }

    if @opened.last() is some(chunk) and @writers.holds_up_next(@folder, chunk.name) {
      @note_wait()
      return :paused(:writer_is_busy)
    }

    // The writer may have added its last bytes since the read above.
    if @read_piece() is some(piece) { return :piece(piece) }
    @open_next()
  }
}

fn Chunks.note_wait(edit self) {
  if edit @current is some(current) { current.was_awaited = true }
}

// Fails unless the chunks that are still open hold what was read from them. That can take another
// read of the whole current chunk, so it isn't done each time that the chunk grows.
pub fn Chunks.verify(edit self) {
  // Nothing reports on the writers of these.
  for left in @nameless { @opened[left.position].contents.doubt() }
  @verify_open_chunks()
}

fn Chunks.verify_open_chunks(edit self) {
  for left in @nameless {
    edit chunk = @opened[left.position]
    if chunk.needs_verifying(file_details.metadata_of(left.file)) { chunk.verify(left.file) }
  }

  current = @current else return
  position = @opened.size - 1
  if current.was_awaited and @may_have_been_mapped(@opened[position]) {
    @opened[position].contents.doubt()
  }

  @opened[position].verify(current.file)
}

// A large chunk was asked about when it was opened, but a small one's writer may have gone unseen.
fn Chunks.may_have_been_mapped(self, chunk: Opened) -> Bool {
  chunk.contents.is_small()
    or @folder.target_has_writer(chunk.name) != false
    or not @has_its_name(chunk)
}

// Returns the number of the next chunk, if that isn't there and the trace is known to go on.
pub fn Chunks.gap(self) -> Number? {
  goes_on = if @has_ended() { not @has_opened_all() } else { @knows_of_more() }
  if goes_on and not @has_next() { @first + @opened.size } else { none }
}

pub fn Chunks.refuse_gap(self) {
  number = @gap() else return
  if @removed.get(@opened.size) is some(name) { fail Broken.removed(name) }
  fail Broken.missing(number)
}

fn Chunks.knows_of_more(self) -> Bool { not @unopened.is_empty() or not @removed.is_empty() }

fn Chunks.has_next(self) -> Bool { @unopened.has(@opened.size) and not @has_opened_all() }

fn Chunks.leave_current(edit self) {
  @verify_open_chunks()
  current = @current.take() else return
  position = @opened.size - 1
  @writers.forget_look(@opened[position].name)
  if @has_its_name(@opened[position]) { return }
  if @nameless.size == max_nameless { _ = @nameless.remove(0) }
  @nameless.push(Nameless { position, file: take current.file })
}

fn Chunks.has_its_name(self, chunk: Opened) -> Bool {
  @folder.target(chunk.name) is some(now) and chunk.contents.is_same_file(now)
}

// Returns the position of the chunk that this file was read as, before it was renamed.
fn Chunks.former_position(self, name: Str, contents: Fingerprint) -> Int? {
  if @identities.renamed_to(name) is some(position) { return position }
  position = try @identities.with_inode(contents.inode())
  chunk = @opened[position]

  // A link to a chunk that's still there is a chunk of its own.
  if chunk.contents.is_as_old_as(contents) and not @has_its_name(chunk) { position } else { none }
}

// If the name has gone since it was noticed, this leaves a gap.
fn Chunks.open_next(edit self) {
  proved require not @has_opened_all()

  position = @opened.size
  name = @unopened.get(position) else panic("the next chunk is there")
  file = @folder.open(name) catch io.Error { reason: :missing, .. } {
    return @notice_absent(position, name)
  }

  @leave_current()
  var contents = Fingerprint.new(file)
  if @former_position(name, contents) is some(former) {
    fail Broken.renumbered(@opened[former].name, name)
  }

  if not contents.is_small() and @folder.target_has_writer(name) == true { contents.doubt() }
  logging.info("reading a chunk", [("file", "{name}")])
  @identities.add_inode(contents.inode(), position)
  @opened.push(Opened { name, contents })
  _ = @unopened.swap_remove(position)
  _ = @removed.swap_remove(position)
  @current = Current { file, recent: streams.Tail.new(overlap_bytes) }
}

fn Chunks.read_piece(edit self) -> List<u8>? {
  claim if succeeds { io.File.next_at never failed _ }
  claim @given == if succeeds and result is some(piece) { old @given + piece } else { old @given }

  is_last = @has_opened_all()
  edit current = @current else return none
  edit chunk = @opened[@opened.size - 1]
  if is_last and current.final_size is none { current.final_size = current.file.size() }
  if current.final_size is some(size) and chunk.contents.size >= size { return none }

  recent = current.recent.bytes()
  var at = chunk.contents.size
  recent_at = at - recent.size
  piece = current.file.next_at(edit at)
  if current.file.read_exact(recent_at, recent.size) is not some(again) or again != recent {
    fail Broken.changed(chunk.name)
  }

  if piece is some(bytes) {
    current.recent.add(bytes)
    chunk.contents.add(bytes)
    @given = proof_only(@given + bytes)
  }

  piece
}

// Only the current chunk may still grow, and none may be replaced.
fn Chunks.check_unchanged(edit self, position: Int, name: Str, now: unix.Metadata) {
  is_current = position == @opened.size - 1
  edit chunk = @opened[position]
  if not chunk.contents.is_same_file(now) { fail chunk.displaced_by(name) }
  if is_current or not chunk.needs_verifying(now) { return }

  // It may be removed.
  file = @folder.open(name) catch io.Error { reason: :missing, .. } { return }
  chunk.verify(file)
}

fn Opened.displaced_by(self, name: Str) -> Broken {
  if name == @name { :changed(name) } else { :duplicate(@name, name) }
}

// This is for a chunk that has been left behind, so it fails if the size is wrong.
fn Opened.needs_verifying(self, now: unix.Metadata) -> Bool {
  if now.size != @contents.size { fail Broken.changed(@name) }
  not @contents.is_untouched(now)
}

fn Opened.verify(edit self, file: io.File) {
  if not @contents.verify(file) { fail Broken.changed(@name) }
}

// Whether the trace is known to have a chunk at this position.
spec fn Chunks.knows(self, position: Number) -> Bool {
  position < @opened.size or @unopened.has(position) or @removed.has(position)
}

pub spec fn Chunks.has_opened_all_known(self) -> Bool {
  every position: Number {
    if @knows(position) { position < @opened.size }
  }
}

spec fn Chunks.has_noticed(self, name: Str) -> Bool {
  if position_of(name, @first) is some(position) { @knows(position) } else { true }
}
