// Reads the current chunk as it grows. It stays open, so it can be read even once it's removed.
import file_details
import io
import streams
import ./broken { Broken }
import ./chunk { Chunk }
import ./folder { Folder }

// How much of what was last read from a chunk is read again, to notice early that it was
// overwritten. All of it is checked before it's left behind.
pub const overlap_bytes = 64

pub type Current {
  pub chunk: Chunk,
  file: io.File,
  recent: streams.Tail,
  final_size: Size? = none,   // for the trace's last chunk, how far it had got when its turn came
  was_awaited: Bool = false,  // The collector has paused on it, for its writer or for more.
}

pub fn Current.new(take chunk: Chunk, take file: io.File) -> Current {
  Current { chunk, file, recent: streams.Tail.new(overlap_bytes) }
}

pub fn Current.into_parts(take self) -> (Chunk, io.File) { (take @chunk, take @file) }

// Returns none if there's no more for now. The trace's last chunk is only read as far as it had got
// when its turn came.
pub fn Current.read_piece(edit self, is_last: Bool) -> List<u8>? {
  claim if succeeds { io.File.next_at never failed _ }

  if is_last and @final_size is none { @final_size = @file.size() }
  if @final_size is some(size) and @chunk.contents.size >= size { return none }

  recent = @recent.bytes()
  var at = @chunk.contents.size
  recent_at = at - recent.size
  piece = @file.next_at(edit at)
  if @file.read_exact(recent_at, recent.size) is not some(again) or again != recent {
    fail Broken.changed(@chunk.name)
  }

  if piece is some(bytes) {
    @recent.add(bytes)
    @chunk.add(bytes)
  }

  piece
}

pub fn Current.has_unread_bytes(self) -> Bool { @file.size() > @chunk.contents.size }

pub fn Current.note_wait(edit self) { @was_awaited = true }

// Fails unless the file holds what was read from it. That can take another read of all of it, so it
// isn't done each time that the chunk grows.
pub fn Current.check_contents(edit self, folder: Folder) {
  may_be_stale = @may_have_had_unseen_writer(folder)
  now = file_details.metadata_of(@file)
  if may_be_stale or @chunk.needs_rereading(now) { @chunk.check_by_rereading(@file, now) }
}

// A large chunk was asked about when it was opened, but a small one's writer may have gone unseen.
fn Current.may_have_had_unseen_writer(self, folder: Folder) -> Bool {
  if not @was_awaited { return false }
  @chunk.contents.is_small()
    or folder.target_has_writer(@chunk.name) != false
    or not @chunk.has_its_name(folder)
}
