// Remembers what has been read of a file, to tell later whether the file still holds it.
import crc
import file_details
import io
import unix

// Writes that are closer together than this may leave a file with the same times.
const coarsest_tick = 2s

pub type Fingerprint {
  pub readonly size: Size = 0,
  checksum: u32 = 0,
  trusted: unix.Metadata,  // from before the last time that the file was read
  was_settled: Bool,       // When it was opened, any further write was sure to change its times.
}

// Call this before the first read.
pub fn Fingerprint.new(file: io.File) -> Fingerprint {
  trusted = file_details.metadata_of(file)
  Fingerprint { trusted, was_settled: Clock.now() - trusted.changed.moment() > coarsest_tick }
}

pub fn Fingerprint.add(edit self, piece: [u8]) {
  @size += piece.size
  @checksum = crc.crc32(@checksum, piece)
}

// A new file can get the inode of one that was removed, so this isn't enough by itself.
pub fn Fingerprint.is_same_file(self, now: unix.Metadata) -> Bool { now.is_same_file(@trusted) }

// This goes by `changed`, since a program such as `cp -p` can put `modified` back.
pub fn Fingerprint.is_untouched(self, now: unix.Metadata) -> Bool {
  @is_same_file(now) and now.size == @trusted.size and now.changed == @trusted.changed
}

// Returns whether the file still begins with all that was read.
pub fn Fingerprint.verify(edit self, file: io.File) -> Bool {
  now = file_details.metadata_of(file)
  if @was_settled and @is_untouched(now) { return true }
  if not @is_same_file(now) or now.size < @size { return false }

  var checksum: u32 = 0
  file.read_with(max_bytes: @size, piece => { checksum = crc.crc32(checksum, piece) })
  if checksum != @checksum { return false }
  @trusted = now
  true
}
