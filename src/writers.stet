// Decides whether a file's writer has finished.
//
// Linux only says whether a file is open for writing to its owner and to root, and traces are often
// written by root for someone else to read. So this also goes by what the watch has reported.
import system
import unix
import ./folder { Folder }
import ./names { is_trace_name }

// A file that's created and left alone for this long is taken to be a link, which has no close.
const link_wait = 1s

type Activity = created(MonotonicTime) | written

// How a file was when it was first seen to have its latest size.
data Look { size: Int, modified: system.FileTime }

pub type Writers { unclosed: Map<Text, Activity> = Map(), looks: Map<Text, Look> = Map() }

pub fn Writers.new() -> Writers { Writers {} }

pub fn Writers.see(edit self, name: Str, file: unix.Metadata) {
  if @looks.get(name)?.size != file.size {
    @looks[name] = Look { size: file.size, modified: file.modified }
  }
}

pub fn Writers.forget_look(edit self, name: Str) { _ = @looks.swap_remove(name) }

pub fn Writers.hear(edit self, folder: Folder, name: Str, change: unix.ChangeKind) {
  if change is :written and @is_only_touched(folder, name) { return }
  @note(name, change, Clock.monotonic())
}

// Returns whether the next chunk has to wait for this one's writer.
pub fn Writers.holds_up_next(self, folder: Folder, name: Str) -> Bool {
  @is_busy(name, folder.target_has_writer(name), Clock.monotonic())
}

// This is for the trace's last chunk, where a link counts as closed whatever has its target open.
pub fn Writers.has_last_open(self, folder: Folder, name: Str) -> Bool {
  @is_open(name, folder.entry_has_writer(name))
}

// Linux reports a write, with no close, when just a file's time is set. That's all that can happen
// to a link itself. If a file is still as it was at the last look, the write came before that look,
// and may have been a real one.
fn Writers.is_only_touched(self, folder: Folder, name: Str) -> Bool {
  if not is_trace_name(name) { return false }
  entry = folder.entry(name) else return false
  if entry.kind is :link { return true }
  @looks.get(name) is some(look) and entry.size == look.size and entry.modified != look.modified
}

fn Writers.note(edit self, name: Str, change: unix.ChangeKind, now: MonotonicTime) {
  if change is :created | :moved_here | :moved_away | :removed { @forget_look(name) }
  match change {
    :created => @unclosed[name] = :created(now)
    :written => @unclosed[name] = :written
    :closed_after_write | :moved_here | :moved_away | :removed => @unclosed.swap_remove(name)
    :events_lost => @unclosed.clear()  // Closes may be among them.
    :metadata_changed | :unreadable | :watch_ended => {}
  }
}

// `answer` is the system's, if it gave one.
fn Writers.is_open(self, name: Str, answer: Bool?) -> Bool {
  answer else (@unclosed.get(name) is some(:written))
}

fn Writers.is_busy(self, name: Str, answer: Bool?, now: MonotonicTime) -> Bool {
  if @is_open(name, answer) { return true }

  // A new file is reported just before it starts to count as open, so a "no" isn't trusted yet.
  @unclosed.get(name) is some(:created(at)) and now - at < link_wait
}
