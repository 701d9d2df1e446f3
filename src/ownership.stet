// Who could have written a file or a folder, going by its owner and its mode.
import file_details
import io
import unix { Metadata }
import ./damage { damage }
import ./layout { changes_folder, id_file, orders_folder, policy_file }
import ./shared_files { max_file_bytes }

const root_uid = 0

const sticky = 0o1000
const writable_by_others = 0o022

// The account that can rewrite a file, or replace what's in a folder. It's none if others can too.
fn keeper(metadata: Metadata) -> Int? {
  is_sticky_folder = metadata.kind is :folder and (metadata.mode & sticky) != 0
  if is_sticky_folder { metadata.user } else { sole_writer(metadata) }
}

// Like `keeper`, but it's also none for a folder that others can add to.
fn sole_writer(metadata: Metadata) -> Int? {
  if (metadata.mode & writable_by_others) == 0 { metadata.user } else { none }
}

// `author` is the account that owns the file, or none if others could have written to it.
pub data Authored { contents: List<u8>, author: Int? }

pub fn read_authored(folder: io.Folder, name: Str) -> Authored {
  file = folder.open(name)
  author = keeper(file_details.metadata_of(file))
  Authored { contents: file.read_all(max_file_bytes), author }
}

// Keeps those who may write in a folder from replacing what its owner has put there.
pub fn protect(folder: io.Folder) {
  metadata = file_details.metadata_of(folder)
  if keeper(metadata) is none {
    file_details.set_metadata(folder, mode: metadata.mode | sticky)
  }
}

pub fn is_owner_or_root(top: io.Folder, uid: Int?) -> Bool {
  uid == root_uid or uid == file_details.metadata_of(top).user
}

fn check_is_owner(top: io.Folder, name: Str, keeper: Int?) {
  if not is_owner_or_root(top, keeper) {
    fail damage(top, name, "someone other than the job's owner could have changed it")
  }
}

// Whoever controls one of these could choose the approvers, or take an order back.
pub fn check_keepers(top: io.Folder) {
  for name in ["", policy_file, id_file, changes_folder, orders_folder] {
    metadata = file_details.metadata_in(top, name) else continue
    check_is_owner(top, name, keeper(metadata))
  }
}

// This is stricter, since whoever could even add a kept policy could clear a forged order of doubt.
pub fn check_writer(top: io.Folder, name: Str) {
  metadata = file_details.metadata_in(top, name) else fail top.error(name, :missing)
  check_is_owner(top, name, sole_writer(metadata))
}
