// Tells which opened chunk a file is, whatever name it has now.
//
// By the time that a change is heard of, its name may be gone. Then the renames that the watch has
// reported are all that can say which file the change was to. But the watch can't follow a file by
// way of another folder, and may not have reported a rename yet, so inodes are kept too.
import unix
import ./fingerprint { Inode }

data Move { id: Int, position: Int }

// Both Maps give a chunk's position.
pub type Identities {
  by_new_name: Map<Text, Int> = Map(),
  by_inode: Map<Inode, Int> = Map(),  // for the chunks that aren't known to be removed
  leaving: Move? = none,              // the first half of a rename
}

pub fn Identities.new() -> Identities { Identities {} }

pub fn Identities.renamed_to(self, name: Str) -> Int? { @by_new_name.get(name) }

pub fn Identities.with_inode(self, inode: Inode) -> Int? { @by_inode.get(inode) }

pub fn Identities.add_inode(edit self, inode: Inode, position: Int) { @by_inode[inode] = position }

pub fn Identities.forget_inode(edit self, inode: Inode, position: Int) {
  if @by_inode.get(inode) == position { _ = @by_inode.swap_remove(inode) }
}

// Returns the position of the opened chunk that the change is to, or none if it's to another file.
// `by_number` is the opened chunk that has the name's number, if there is one.
pub fn Identities.follow(edit self, name: Str, change: unix.Change, by_number: Int?) -> Int? {
  holder = @by_new_name.get(name) else by_number
  match change.kind {
    :written | :closed_after_write | :metadata_changed => holder
    :removed | :moved_away => {
      _ = @by_new_name.swap_remove(name)
      if change.kind is :moved_away {
        @leaving = holder.map(position => Move { id: change.move_id, position })
      }

      holder
    }
    :moved_here if @leaving is some(move) and move.id == change.move_id => {
      @by_new_name[name] = move.position
      move.position
    }
    :moved_here | :created => {
      _ = @by_new_name.swap_remove(name)
      none
    }
    :events_lost | :unreadable | :watch_ended => {
      @by_new_name.clear()
      @leaving = none
      none
    }
  }
}
