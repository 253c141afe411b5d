import file_details
import system { FakeDisk, FakeLog }
import tasks
import ./current { overlap_bytes }

with Fs, Disk, FileInfo, FileControl = FakeDisk.new(), Log = FakeLog.new()

fn put(name: Str, text: Str) {
  io.make_folders("t")
  io.save("t/{name}", text)
}

fn append(name: Str, text: Str) { io.open_to_write("t/{name}").add(text) }

// Looks at the folder, and returns all that can be read now.
fn Chunks.drain(edit self) -> Text {
  @scan()
  var bytes = List<u8>()
  while @next() is :piece(piece) { bytes.extend(piece) }
  bytes.utf8_lossy()
}

test "chunks are read once each, in the order of their numbers" {
  for number in 8..=11 { put("nvme0-{number}.trace", "{number} ") }
  put("012.trace", "")
  put("13.trace", "13")
  var chunks = Chunks.new("t", 9)
  expect chunks.drain() == "9 10 11 13" and chunks.missing_number() is none
  expect chunks.drain() == ""
}

test "other files are ignored, with one warning if they look like chunks" {
  for name in [".0.trace", "0.trace.tmp", "fio0.json", "all.trace"] { put(name, "x") }
  var chunks = Chunks.new("t", 0)
  expect chunks.drain() == "" and chunks.drain() == ""
  expect Log.lines == ["warn: ignoring a file with no number file=\"all.trace\""]
}

test "a chunk that comes early waits for the one before it" {
  put("0.trace", "a")
  put("2.trace", "c")
  var chunks = Chunks.new("t", 0)
  expect chunks.drain() == "a" and chunks.missing_number() == 1
  put("1.trace", "b")
  expect chunks.drain() == "bc" and chunks.missing_number() is none
}

test "a chunk isn't left behind while its writer has it open" {
  put("1.trace", "c")
  writer = io.open_to_write("t/0.trace")
  writer.add("a")
  var chunks = Chunks.new("t", 0)
  expect chunks.drain() == "a" and chunks.next() == :paused(:writer_is_busy)
  writer.add("b")
  writer.close()
  expect chunks.drain() == "bc" and chunks.next() == :paused(:caught_up)
}

test "removing a chunk that has been opened loses nothing" {
  put("0.trace", "a")
  var chunks = Chunks.new("t", 0)
  expect chunks.drain() == "a"
  append("0.trace", "b")
  io.remove("t/0.trace")
  put("1.trace", "c")
  expect chunks.drain() == "bc"
}

test "only chunks that were removed before they were left stay open, and only a few" {
  is_removed_early = each(false, true)
  io.make_folders("t")
  var chunks = Chunks.new("t", 0)
  for number in 0..20 {
    put("{number}.trace", "a")
    expect chunks.drain() == "a"
    if is_removed_early { io.remove("t/{number}.trace") }
  }

  expect Fs.open_count() == 1 + (if is_removed_early { 9 } else { 1 })  // The folder is open too.
}

test "the last chunk is read as far as it had got when its turn came" {
  put("0.trace", "a")
  put("1.trace", "b")
  var chunks = Chunks.new("t", 0)
  chunks.scan()
  chunks.end()
  append("1.trace", "c")
  expect chunks.drain() == "abc" and not chunks.has_outrun_end()
  append("1.trace", "d")
  expect chunks.drain() == "" and chunks.has_outrun_end()
}

fn Chunks.hear(edit self, kind: unix.ChangeKind, name: Str) {
  @handle_change(unix.Change { id: 1, kind, name: copy name.bytes })
}

test "a chunk that came and went unread is missing until it's put back" {
  put("0.trace", "a")
  var chunks = Chunks.new("t", 0)
  if each(false, true) {
    put("1.trace", "b")
    chunks.scan()
    io.remove("t/1.trace")
  }

  chunks.hear(
    each(:created, :written, :closed_after_write, :moved_here, :removed, :moved_away),
    "1.trace",
  )
  expect chunks.drain() == "a" and chunks.missing_number() == 1
  expect chunks.refuse_missing() fails Broken.removed("1.trace")
  put(each("1.trace", "01.trace"), "b")
  expect chunks.drain() == "b" and chunks.missing_number() is none
}

test "a chunk that's renamed just before its turn is missing until the watch says so" {
  put("0.trace", "a")
  put("tmp1.trace", "b")
  var chunks = Chunks.new("t", 0)
  chunks.scan()
  io.rename("t/tmp1.trace", "t/1.trace")
  expect chunks.next() == :piece("a") and chunks.next() == :paused(:caught_up)
  expect chunks.missing_number() == 1
  chunks.hear(:moved_here, "1.trace")
  expect chunks.next() == :piece("b")
}

type Position = Int where 0 <= it < 3
type Place = usual | renamed | hidden
type Shuffle = move(Position, Place) | scan | read
type Shuffles = List<Shuffle> where it.size <= 12

fn path_in(place: Place, number: Int) -> Path {
  prefix = match place {
    :usual => ""
    :renamed => "b"
    :hidden => "."
  }

  name = "{prefix}{number}.trace"
  "t/{name}"
}

test "wherever chunks go between two looks, they're all read once they're back" (
  shuffles: Shuffles,
) {
  for number in 0..3 { put("{number}.trace", "{number}") }
  var chunks = Chunks.new("t", 0), places = List.filled(3, Place.usual), bytes = List<u8>()
  chunks.scan()
  for shuffle in shuffles {
    match shuffle {
      :move(number, place) => {
        io.rename(path_in(places[number], number), path_in(place, number))
        places[number] = place
      }
      :scan => chunks.scan()
      :read => if chunks.next() is :piece(piece) { bytes.extend(piece) }
    }
  }

  for number, place in places { io.rename(path_in(place, number), path_in(:usual, number)) }
  expect bytes.utf8_lossy() + chunks.drain() == "012" and chunks.missing_number() is none
}

test "late news of a name that's gone changes nothing, if that chunk is there or isn't wanted" {
  for name in ["1.trace", "b2.trace"] { put(name, "x") }
  var chunks = Chunks.new("t", 1)
  chunks.scan()
  chunks.hear(:moved_away, "a2.trace")
  expect chunks.drain() == "xx"
  io.remove("t/1.trace")
  for name in ["0.trace", "1.trace", "a2.trace", "3.trace.tmp"] { chunks.hear(:removed, name) }
  expect chunks.drain() == "" and chunks.missing_number() is none
}

test "two chunks can't have one number, whether or not the first has been read" {
  put("a0.trace", "a")
  var chunks = Chunks.new("t", 0)
  if each(false, true) { _ = chunks.drain() }
  put("b0.trace", "b")
  expect chunks.drain() fails Broken.duplicate("a0.trace", "b0.trace")
}

type Tampering = grow_earlier | replace | shrink | overwrite

test "a change to what has been read is a failure" {
  put("0.trace", "aa")
  put("1.trace", "bb")
  var chunks = Chunks.new("t", 0)
  _ = chunks.drain()
  tampering = each(Tampering.all)
  match tampering {
    :grow_earlier => append("0.trace", "a")
    :replace => put("1.trace", "bb")
    :shrink => io.open_to_write("t/1.trace").resize(1)
    :overwrite => io.open_to_write("t/1.trace").write_at(0, "ccc")
  }

  name = if tampering is :grow_earlier { "0.trace" } else { "1.trace" }
  expect chunks.drain() fails Broken.changed(name)
}

test "a chunk that's filled out of order isn't left behind as it was read" {
  put("1.trace", "")
  writer = io.open_to_write("t/0.trace")
  writer.write_at(1, "b".repeat(overlap_bytes))
  var chunks = Chunks.new("t", 0)
  _ = chunks.drain()
  writer.write_at(0, "a")
  writer.close()
  expect chunks.drain() fails Broken.changed("0.trace")
}

test "a change is noticed even if the chunk's time is put back" {
  for name in ["0.trace", "1.trace"] { put(name, "aa") }
  before = file_details.metadata_of(io.open("t/0.trace"))
  var chunks = Chunks.new("t", 0)
  _ = chunks.drain()
  io.open_to_write("t/0.trace").write_at(0, "b")
  file_details.set_times("t/0.trace", before.modified, before.accessed)
  expect chunks.drain() fails Broken.changed("0.trace")
}

test "a folder can't be a chunk, and nor can a link to one" {
  io.make_folders("t/sub")
  if each(true, false) {
    io.rename("t/sub", "t/0.trace")
  } else {
    file_details.make_symlink("sub", "t/0.trace")
  }

  var chunks = Chunks.new("t", 0)
  expect chunks.drain() fails io.Error { reason: :is_folder, .. }
}

test "a pipe can't be a chunk" {
  io.make_folders("t")
  file_details.make_pipe("t/0.trace", 0o644)
  var chunks = Chunks.new("t", 0)
  expect chunks.drain() fails io.Error { reason: :not_file, .. }
}

test "a link to nothing can't be a chunk, wherever it comes" {
  put("0.trace", "a")
  var chunks = Chunks.new("t", 0)
  if each(false, true) { _ = chunks.drain() }
  name = each("b0.trace", "1.trace", "2.trace")
  file_details.make_symlink("nowhere", "t/{name}")
  expect chunks.drain() fails io.Error { reason: :missing, .. }
}

test "a link that can't be followed is named in the failure" {
  io.make_folders("t")
  file_details.make_symlink("0.trace", "t/0.trace")
  var chunks = Chunks.new("t", 0)
  expect chunks.drain() fails io.Error { path: "t/0.trace", reason: :invalid, .. }
}

test "a link is read through, and its target can be removed afterwards" {
  put("data", "a")
  file_details.make_symlink("data", "t/0.trace")
  put("1.trace", "b")
  var chunks = Chunks.new("t", 0)
  expect chunks.drain() == "ab"
  io.remove("t/data")
  expect chunks.drain() == "" and chunks.missing_number() is none
}

test "another user's chunk isn't left behind until the watch reports its close" {
  put("0.trace", "a")
  put("1.trace", "c")
  writer = io.open_to_write("t/0.trace")
  Fs.user = 1000
  expect io.is_open_for_writing("t/0.trace") is none

  var chunks = Chunks.new("t", 0)
  change = unix.Change { id: 1, kind: :written, name: "0.trace" }
  chunks.handle_change(change)
  expect chunks.drain() == "a"
  writer.add("b")
  chunks.handle_change(unix.Change { ..change, kind: :closed_after_write })
  expect chunks.drain() == "bc"
}

test "a chunk whose arrival was among lost events is found" {
  put("0.trace", "a")
  var chunks = Chunks.new("t", 0)
  chunks.handle_change(unix.Change { id: -1, kind: :events_lost })
  expect chunks.next() is :piece(piece) and piece == "a"
  expect Log.lines[0].starts_with("warn: the watch lost events")
}

type Look = repoint | scan | hear(Position) | read
type Looks = List<Look> where it.size <= 16

test "however the path goes back and forth, all the bytes are from the first folder" (
  looks: Looks,
  first_count: Position,
  are_links: Bool,
) {
  for (folder, count) in [("a", first_count + 1), ("b", 3)] {
    io.make_folders("./{folder}")
    for number in 0..count {
      name = if are_links { "{folder}{number}" } else { "{number}.trace" }
      io.save("./{folder}/{name}", "{folder}{number}")
      if are_links {
        file_details.make_symlink_below(
          io.Folder.open_to_edit("./{folder}"),
          "{number}.trace",
          name,
        )
      }
    }
  }

  file_details.make_symlink("a", "cur")
  var chunks = Chunks.new("cur", 0), bytes = List<u8>(), is_first = true
  for look in looks {
    // Reading on after a failure stands for a path that's put back before the collector's check.
    {
      match look {
        :repoint => {
          is_first = not is_first
          io.remove("cur")
          file_details.make_symlink(if is_first { "a" } else { "b" }, "cur")
        }
        :scan => chunks.scan()
        :hear(number) => chunks.hear(:closed_after_write, "{number}.trace")
        :read => if chunks.next() is :piece(piece) { bytes.extend(piece) }
      }
    } catch _ {
      expect not is_first
    }
  }

  expect "a0a1a2".bytes.starts_with(bytes)
}

// Sets just the time of modification, by name, as `touch -c -m` and `tar` do. Linux reports that as
// a write, and no close follows.
fn touch(name: Str) {
  later = file_details.metadata_of(io.open("t/{name}")).modified.moment() + 1s
  file_details.set_metadata(io.Folder.open_to_edit("t"), name, modified: system.FileTime.of(later))
}

type Doing = add | close | touch
type Doings = List<Doing> where it.size <= 8
type Owner = this_user | another_user

// The watch reports each step at once. It says nothing of a link's target.
test "the next chunk waits exactly while a writer that has added to this one has it open" (
  doings: Doings,
  owner: Owner,
  is_link: Bool,
  is_current: Bool,
) {
  path: Path = if is_link { "t/raw/0" } else { "t/0.trace" }
  io.make_folders("t/raw")
  io.save(path, "a")
  if is_link { file_details.make_symlink("raw/0", "t/0.trace") }
  var chunks = Chunks.new("t", 0), writer: io.File? = none
  chunks.scan()
  if is_current { _ = chunks.drain() }
  for doing in doings {
    match doing {
      :add => {
        if writer is none { writer = io.open_to_write(path) }
        if writer is some(file) { file.add("a") }
        if not is_link { chunks.hear(:written, "0.trace") }
      }
      :close => if writer is not none {
        writer = none
        if not is_link { chunks.hear(:closed_after_write, "0.trace") }
      }
      :touch => {
        touch("0.trace")
        chunks.hear(:written, "0.trace")
      }
    }
  }

  put("1.trace", "b")
  if owner is :another_user { Fs.user = 1000 }
  shows_writer = owner is :this_user or not is_link
  expect chunks.drain().ends_with("b") == not (writer is not none and shows_writer)
}

test "a touch that can't be told from a write is waited for" {
  put("0.trace", "a")
  var chunks = Chunks.new("t", 0)
  _ = chunks.drain()
  append("0.trace", "b")
  touch("0.trace")
  put("1.trace", "c")
  Fs.user = 1000
  for kind in [unix.ChangeKind.written, :closed_after_write, :written] {
    chunks.hear(kind, "0.trace")
  }

  expect chunks.drain() == "b" and chunks.next() == :paused(:writer_is_busy)
}

test "a finished chunk isn't read again, and one whose writer went unreported is" {
  has_writer = each(false, true)
  text = "a".repeat(each(100, 70_000))
  put("data", text)
  file_details.make_symlink("data", "t/0.trace")
  writer = if has_writer { some(io.open_to_write("t/data")) } else { none }
  _ = tasks.sleep(3s)
  var chunks = Chunks.new("t", 0)
  chunks.scan()
  if not has_writer { chunks.end() }
  expect chunks.drain() == text

  // Only a second read could see this.
  Fs.files["t/data"][0] = 'b'
  if take writer is some(file) {
    file.close()
    expect chunks.check_at_end() fails Broken.changed("0.trace")
  } else {
    chunks.check_at_end()
  }
}
