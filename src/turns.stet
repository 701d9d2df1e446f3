// How commands take turns at a job, and pick up after one that was killed.
import file_details
import io

// A turn takes milliseconds, so a wait this long means that its holder has been suspended.
const lock_wait = 30s

// The folder that a command opened is no longer the job's.
pub data JobReplaced { path: Text }

// A lock goes with its folder, which whoever held it may have moved away and replaced.
pub fn take_turn(path: Path, top: io.Folder, is_shared: Bool = false) -> io.Lock {
  lock = top.lock(wait: lock_wait, shared: is_shared)
  (locked, named) = (file_details.metadata_of(top), file_details.metadata(path, follow: true))
  if named?.is_same_file(locked) != true { fail JobReplaced { path: top.name } }
  lock
}

// A command that was killed may have left a name that a power cut could still take back. So sync
// before anything is shown or decided on the strength of it.
pub fn settle(folder: io.Folder) { folder.sync() }

pub fn durable_names(folder: io.Folder) -> List<Text> {
  settle(folder)
  folder.list_names()
}
