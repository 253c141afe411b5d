// Decides whether a file's writer has finished.
//
// Linux only says whether a file is open for writing to its owner and to root, and traces are often
// written by root for someone else to read. So this also goes by what the watch has reported.
import unix

// A file that's created and left alone for this long is taken to be a link, which has no close.
const link_wait = 1s

type Activity = created(MonotonicTime) | written

pub type Writers { unclosed: Map<Text, Activity> = Map() }

pub fn Writers.new() -> Writers { Writers {} }

pub fn Writers.note(edit self, name: Str, change: unix.ChangeKind, now: MonotonicTime) {
  match change {
    :created => @unclosed[name] = :created(now)
    :written => @unclosed[name] = :written
    :closed_after_write | :moved_here | :moved_away | :removed => @unclosed.swap_remove(name)
    :events_lost => @unclosed.clear()  // Closes may be among them.
    :metadata_changed | :unreadable | :watch_ended => {}
  }
}

// `answer` is the system's, if it gave one.
pub fn Writers.is_open(self, name: Str, answer: Bool?) -> Bool {
  answer else (@unclosed.get(name) is some(:written))
}

pub fn Writers.is_busy(self, name: Str, answer: Bool?, now: MonotonicTime) -> Bool {
  if @is_open(name, answer) { return true }

  // A new file is reported just before it starts to count as open, so a "no" isn't trusted yet.
  @unclosed.get(name) is some(:created(at)) and now - at < link_wait
}
