// Remembers what has been read of a file, to tell later whether the file still holds it.
import crc
import file_details
import io
import unix { FileInfo }

// Writes that are closer together than this may leave a file with the same times.
const coarsest_tick = 2s

// Up to this size, asking Linux about a file's writer would add noticeably to reading it.
const small_bytes = 65_536

pub data Inode { device: Int, number: Int }

pub type Fingerprint {
  pub readonly size: Size = 0,
  checksum: u32 = 0,
  born: Int?,              // when the file was created, if the disk says
  trusted: unix.Metadata,  // from before the last time that the file was read
}

// Call this before the first read.
pub fn Fingerprint.new(file: io.File) -> Fingerprint {
  trusted = file_details.metadata_of(file)
  born = match FileInfo.id_of(file.handle) {
    :ok(identity) => identity.created
    :unsupported => none
    :failed(reason) => fail file.error(reason)
  }

  Fingerprint { born, trusted }
}

// Returns whether its last write was so long ago that another would give it different times.
pub fn Fingerprint.is_settled(self, now: Moment) -> Bool {
  now - @trusted.changed.moment() > coarsest_tick
}

pub fn Fingerprint.is_small(self) -> Bool { @trusted.size <= small_bytes }

pub fn Fingerprint.add(edit self, piece: [u8]) {
  @size += piece.size
  @checksum = crc.crc32(@checksum, piece)
}

// A new file can get the inode of one that was removed, so this isn't enough by itself.
pub fn Fingerprint.is_same_file(self, now: unix.Metadata) -> Bool { now.is_same_file(@trusted) }

pub fn Fingerprint.inode(self) -> Inode {
  Inode { device: @trusted.device, number: @trusted.inode }
}

// Tells this file from a later one that has got its inode. A rename leaves `modified` as it was.
pub fn Fingerprint.is_as_old_as(self, other: Fingerprint) -> Bool {
  if @born is none { @trusted.modified == other.trusted.modified } else { @born == other.born }
}

// This goes by `changed`, since a program such as `cp -p` can put `modified` back.
pub fn Fingerprint.is_untouched(self, now: unix.Metadata) -> Bool {
  @is_same_file(now) and now.size == @trusted.size and now.changed == @trusted.changed
}

// Reads the file again, and returns whether it still begins with all that was read. If it does,
// `now`, which is the file's metadata, is trusted from here on.
pub fn Fingerprint.reread(edit self, file: io.File, now: unix.Metadata) -> Bool {
  if not @is_same_file(now) or now.size < @size { return false }

  var checksum: u32 = 0
  file.read_with(max_bytes: @size, piece => { checksum = crc.crc32(checksum, piece) })
  if checksum != @checksum { return false }
  @trusted = now
  true
}
