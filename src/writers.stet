// Decides whether a file's writer has finished.
//
// Linux only says whether a file is open for writing to its owner and to root, and traces are often
// written by root for someone else to read. So this also goes by what the watch has reported.
import system
import unix

// A file that's created and left alone for this long is taken to be a link, which has no close.
const link_wait = 1s

type Activity = created(MonotonicTime) | written

// How a file was when it was first seen to have its latest size.
data Look { size: Int, modified: system.FileTime }

pub type Writers { unclosed: Map<Text, Activity> = Map(), looks: Map<Text, Look> = Map() }

pub fn Writers.new() -> Writers { Writers {} }

pub fn Writers.see(edit self, name: Str, file: unix.Metadata) {
  if @looks.get(name)?.size != file.size {
    @looks[name] = Look { size: file.size, modified: file.modified }
  }
}

pub fn Writers.forget_look(edit self, name: Str) { _ = @looks.swap_remove(name) }

// Linux reports a write, with no close, when just a file's time is set. That's all that can happen
// to a link itself. If a file is still as it was at the last look, the write came before that look,
// and may have been a real one.
pub fn Writers.is_only_touched(self, name: Str, entry: unix.Metadata) -> Bool {
  if entry.kind is :link { return true }
  @looks.get(name) is some(look) and entry.size == look.size and entry.modified != look.modified
}

pub fn Writers.note(edit self, name: Str, change: unix.ChangeKind, now: MonotonicTime) {
  if change is :created | :moved_here | :moved_away | :removed { @forget_look(name) }
  match change {
    :created => @unclosed[name] = :created(now)
    :written => @unclosed[name] = :written
    :closed_after_write | :moved_here | :moved_away | :removed => @unclosed.swap_remove(name)
    :events_lost => @unclosed.clear()  // Closes may be among them.
    :metadata_changed | :unreadable | :watch_ended => {}
  }
}

// `answer` is the system's, if it gave one.
pub fn Writers.is_open(self, name: Str, answer: Bool?) -> Bool {
  answer else (@unclosed.get(name) is some(:written))
}

pub fn Writers.is_busy(self, name: Str, answer: Bool?, now: MonotonicTime) -> Bool {
  if @is_open(name, answer) { return true }

  // A new file is reported just before it starts to count as open, so a "no" isn't trusted yet.
  @unclosed.get(name) is some(:created(at)) and now - at < link_wait
}
