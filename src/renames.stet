// Follows the chunks that have been opened from name to name, as the watch reports their renames.
//
// By the time that a change is heard of, its name may be gone. Then this is all that can say which
// file the change was to.
import unix

data Move { id: Int, position: Int }

pub type Renames { positions: Map<Text, Int> = Map(), leaving: Move? = none }

pub fn Renames.new() -> Renames { Renames {} }

// Returns the position of the opened chunk that was renamed to this.
pub fn Renames.position_at(self, name: Str) -> Int? { @positions.get(name) }

// Returns the position of the opened chunk that the change is to, or none if it's to another file.
// `by_number` is the opened chunk that has the name's number, if there is one.
pub fn Renames.follow(edit self, name: Str, change: unix.Change, by_number: Int?) -> Int? {
  holder = @positions.get(name) else by_number
  match change.kind {
    :written | :closed_after_write | :metadata_changed => holder
    :removed | :moved_away => {
      _ = @positions.swap_remove(name)
      if change.kind is :moved_away {
        @leaving = holder.map(position => Move { id: change.move_id, position })
      }

      holder
    }
    :moved_here if @leaving is some(move) and move.id == change.move_id => {
      @positions[name] = move.position
      move.position
    }
    :moved_here | :created => {
      _ = @positions.swap_remove(name)
      none
    }
    :events_lost | :unreadable | :watch_ended => {
      self = Renames.new()
      none
    }
  }
}
