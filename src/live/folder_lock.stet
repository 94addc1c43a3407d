// Only one arbiter may use a folder at a time, since two would each overwrite the other's limits.
import io

// The screen's state is copied for each event, and a lock can't be, so it's kept behind a port.
pub shared port HeldLock = LockHolder { hold, release, covers }

pub type LockHolder { locked: (io.Lock, io.Stat)? }

pub fn LockHolder.new() -> LockHolder { LockHolder { locked: none } }
fn LockHolder.hold(edit self, take lock: io.Lock, folder: io.Stat) { @locked = (lock, folder) }
fn LockHolder.release(edit self) { @locked = none }

fn LockHolder.covers(self, folder: io.Stat?) -> Bool {
  @locked is some((_, locked)) and folder is some(found) and locked.is_same_file(found)
}

// What's written through the result goes to the very folder that was checked, even if another takes
// its name meanwhile.
pub fn open_if_locked(path: Path) -> io.Folder {
  claim if succeeds {
    last io.Folder.stat(asked, name) returned some(found)
      and identical(asked, result)
      and name == ""
      and last HeldLock.covers(checked) returned true
      and checked == found
  }

  folder = io.Folder.open_to_edit(path)
  if not HeldLock.covers(folder.stat()) { fail io.error(path, :changed) }
  folder
}
