// The one folder that a run reads.
//
// Its path can come to lead to another folder at any moment, and Linux doesn't tell the watch. So
// the folder is kept open, and every name is looked up in it, and not by the path.
import file_details
import io
import system
import unix

pub data Replaced { path: Text }

pub Replaced is Shown {
  fn text(self) -> LogLine { "{@path} now leads to another folder" }
}

pub type Folder { path: Path, handle: io.Folder }

pub fn Folder.new(path: Path) -> Folder { Folder { path, handle: io.Folder.open_to_read(path) } }

// Fails unless the path still leads to this folder.
pub fn Folder.check_path(self) {
  now = file_details.metadata(@path, follow: true) else fail @error("", :missing)
  if not now.is_same_file(file_details.metadata_of(@handle)) {
    fail Replaced { path: @handle.name }
  }
}

// Like check_path, but allows for a path that leads nowhere and may yet be put back.
pub fn Folder.check_not_lost(self) {
  is_removed = file_details.metadata_of(@handle).links == 0
  if is_removed or file_details.metadata(@path, follow: true) is not none { @check_path() }
}

pub fn Folder.list_names(self) -> List<Text> { @handle.list_names() }

// Describes the name itself, even if it's a link.
pub fn Folder.entry(self, name: Str) -> unix.Metadata? { file_details.metadata_in(@handle, name) }

// Describes what the name leads to.
pub fn Folder.target(self, name: Str) -> unix.Metadata? {
  entry = try @entry(name)
  if entry.kind is not :link { return entry }
  @entry(try @target_name(name))
}

pub fn Folder.open(self, name: Str) -> io.File {
  @handle.open(name) catch io.Error { reason: :link, .. } { @handle.open(@resolve(name)) }
}

// Returns whether the name itself is open for writing, or none if Linux won't say, as for a link.
pub fn Folder.entry_has_writer(self, name: Str) -> Bool? { @handle.is_open_for_writing(name) }

// Asks the same about what the name leads to.
pub fn Folder.target_has_writer(self, name: Str) -> Bool? {
  if @entry_has_writer(name) is some(answer) { return answer }
  if @entry(name)?.kind != :link { return none }
  @entry_has_writer(try @target_name(name))
}

pub fn Folder.error(self, name: Str, reason: system.FsError) -> io.Error {
  @handle.error(name, reason)
}

fn Folder.target_name(self, link: Str) -> Text? {
  @resolve(link) catch io.Error { reason: :missing | :not_folder, .. } { return none }
}

// An open folder follows no links, so this goes by the path. It only gives a name to look up.
fn Folder.resolve(self, link: Str) -> Text {
  file_details.resolve_inside_text(@path, link, :follow) catch e { fail @error(link, e.reason) }
}
