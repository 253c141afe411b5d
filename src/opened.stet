// The chunks that have been opened, by position. This is where it's decided whether a file is still
// the one that was read: Identities says which chunk a file is, and Chunk compares its contents.
import file_details
import io
import unix
import ./broken { Broken }
import ./chunk { Chunk }
import ./current { Current }
import ./fingerprint { Fingerprint }
import ./folder { Folder }
import ./identities { Identities }

// Each chunk that's kept open after its removal keeps its space on the disk too.
const max_nameless = 8

// A chunk whose name was gone when it was left behind. Without one, Linux can't say whether its
// writer has finished, so it's kept open to see whether it grows.
type Nameless { position: Int, file: io.File }

pub type Opened {
  earlier: List<Chunk> = [],  // those that have been left behind
  pub readonly current: Current? = none,
  nameless: List<Nameless> = [],  // oldest first
  identities: Identities = Identities.new(),
}

pub fn Opened.new() -> Opened { Opened {} }

pub fn Opened.count(self) -> Int {
  @earlier.size + if @current is none { 0 } else { 1 }
}

pub fn Opened.name_at(self, position: Int) -> Str? { (try @get(position)).name }

fn Opened.get(self, position: Int) -> edit Chunk? {
  if position != @earlier.size { return @earlier.get(position) }
  if edit @current is some(current) { current.chunk } else { none }
}

fn Opened.at(self, position: Int) -> edit Chunk {
  @get(position) else panic("the chunk has been opened")
}

// Leaves the current chunk behind, and makes this file the current one.
pub fn Opened.add(edit self, folder: Folder, name: Str, take file: io.File) {
  spec position = (old self).count()
  claim @count() == position + if succeeds { 1 } else { 0 }
  claim if succeeds { @name_at(position) == name }
  claim every earlier in 0..position { @name_at(earlier) == (old self).name_at(earlier) }

  @leave_current(folder)
  contents = Fingerprint.new(file)
  if @former_position(folder, name, contents) is some(former) {
    fail Broken.renumbered(@earlier[former].name, name)
  }

  @identities.add_inode(contents.inode(), @earlier.size)
  @current = Current.new(Chunk.new(folder, name, contents), file)
}

fn Opened.leave_current(edit self, folder: Folder) {
  claim @has_same_chunks(old self)

  @check_open_files(folder, is_end: false)
  current = @current.take() else return
  (chunk, file) = current.into_parts()
  position = @earlier.size
  @earlier.push(chunk)
  if @earlier[position].has_its_name(folder) { return }
  if @nameless.size == max_nameless { _ = @nameless.remove(0) }
  @nameless.push(Nameless { position, file })
}

// Returns the position of the chunk that this file was read as, before it was renamed.
fn Opened.former_position(self, folder: Folder, name: Str, contents: Fingerprint) -> Int? {
  if @identities.renamed_to(name) is some(position) { return position }
  position = try @identities.with_inode(contents.inode())
  chunk = @earlier[position]

  // A link to a chunk that's still there is a chunk of its own.
  if chunk.contents.is_as_old_as(contents) and not chunk.has_its_name(folder) {
    position
  } else {
    none
  }
}

pub fn Opened.read_piece(edit self, is_last: Bool) -> List<u8>? {
  claim if succeeds { io.File.next_at never failed _ }
  claim @has_same_chunks(old self)

  edit current = @current else return none
  current.read_piece(is_last)
}

pub fn Opened.note_wait(edit self) {
  if edit @current is some(current) { current.note_wait() }
}

// Takes note of a change that the watch has reported. `by_number` is the opened chunk that has the
// name's number, if there is one.
pub fn Opened.hear(edit self, folder: Folder, name: Str, change: unix.Change, by_number: Int?) {
  claim @has_same_chunks(old self)

  subject = @identities.follow(name, change, by_number)
  match (change.kind, subject) {
    (:closed_after_write, some(position)) => @at(position).doubt()
    (:removed, some(position)) => @forget_inode(folder, position, name)

    // A close may be among them.
    (:events_lost, _) => if edit @current is some(current) { current.chunk.doubt() }
    else => {}
  }
}

// A new file may get a removed chunk's inode, so soon that even their birth times are the same.
fn Opened.forget_inode(edit self, folder: Folder, position: Int, name: Str) {
  if folder.entry(name) is not none { return }  // The news may be of an earlier file.
  @identities.forget_inode(@at(position).contents.inode(), position)
}

// Fails unless the file that has this chunk's number is the chunk itself. The current chunk's
// contents are checked later.
pub fn Opened.check_file(edit self, folder: Folder, position: Int, name: Str, now: unix.Metadata) {
  claim @has_same_chunks(old self)

  chunk = @at(position)
  if not chunk.contents.is_same_file(now) { fail chunk.displaced_by(name) }
  if position < @earlier.size { @earlier[position].check_in_folder(folder, name, now) }
}

// Fails if a file came with this chunk's number, other than by the chunk's own rename, and has gone
// again. It may have been the chunk, back from outside the folder, but nothing can show that now.
pub fn Opened.check_newcomer(self, folder: Folder, position: Int, name: Str) {
  if @identities.renamed_to(name) != position and folder.target(name) is none {
    fail @at(position).displaced_by(name)
  }
}

// Fails unless the chunks that are still open hold what was read from them.
pub fn Opened.check_open_files(edit self, folder: Folder, is_end: Bool) {
  claim @has_same_chunks(old self)

  for left in @nameless {
    edit chunk = @earlier[left.position]
    now = file_details.metadata_of(left.file)
    chunk.check_size(now)

    // Nothing reports on the writers of these, so each is read again at the end.
    if is_end or chunk.needs_rereading(now) { chunk.check_by_rereading(left.file, now) }
  }

  if edit @current is some(current) { current.check_contents(folder) }
}

spec fn Opened.has_same_chunks(self, other: Opened) -> Bool {
  @count() == other.count()
    and every position in 0..@count() { @name_at(position) == other.name_at(position) }
}
