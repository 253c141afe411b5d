// A chunk that has been opened, and the checks that its file still holds what was read from it.
//
// Reading a file again is slow, so that's only done if it has been touched, or if it's *doubted*,
// which means that it may have had a write that left its times alone. That can be so of one that
// comes soon after another, or goes through a memory mapping.
import file_details
import io
import unix
import ./broken { Broken }
import ./fingerprint { Fingerprint }
import ./folder { Folder }

pub type Chunk { pub readonly name: Text, pub readonly contents: Fingerprint, is_doubted: Bool }

// Call this before the first read.
pub fn Chunk.new(folder: Folder, name: Str, contents: Fingerprint) -> Chunk {
  is_doubted = not contents.is_settled(Clock.now())
    or (not contents.is_small() and folder.target_has_writer(name) == true)
  Chunk { name, contents, is_doubted }
}

pub fn Chunk.add(edit self, piece: [u8]) { @contents.add(piece) }

// Call this when it may have had a writer since it was read.
pub fn Chunk.doubt(edit self) { @is_doubted = true }

pub fn Chunk.has_its_name(self, folder: Folder) -> Bool {
  folder.target(@name) is some(now) and @contents.is_same_file(now)
}

// The failure for another file that has this chunk's number.
pub fn Chunk.displaced_by(self, name: Str) -> Broken {
  if name == @name { :changed(name) } else { :duplicate(@name, name) }
}

// This is for a chunk that has been left behind, since only the current one may still grow.
pub fn Chunk.check_size(self, now: unix.Metadata) {
  if now.size != @contents.size { fail Broken.changed(@name) }
}

pub fn Chunk.needs_rereading(self, now: unix.Metadata) -> Bool {
  @is_doubted or not @contents.is_untouched(now)
}

// Fails unless the file still begins with all that was read.
pub fn Chunk.check_by_rereading(edit self, file: io.File, now: unix.Metadata) {
  if not @contents.reread(file, now) { fail Broken.changed(@name) }
  @is_doubted = false
}

// Checks a chunk that has been left behind, and is in the folder by this name.
pub fn Chunk.check_in_folder(edit self, folder: Folder, name: Str, now: unix.Metadata) {
  @check_size(now)
  if not @needs_rereading(now) { return }

  // It may be removed.
  file = folder.open(name) catch io.Error { reason: :missing, .. } { return }
  @check_by_rereading(file, file_details.metadata_of(file))
}
