// Adds files to folders that several accounts share. Each appears whole or not at all, replaces
// nothing, and gets its mode whatever the caller's umask. Callers hold the job's lock.
import codec
import file_details
import io
import unix { Process }

// The group may add files, which join that group (setgid), but not remove each other's (sticky).
const shared_folder_mode = 0o3775

const owned_folder_mode = 0o755

// Linux allows a title or a scope 128 KB, so this holds an order with the longest for 100 roles.
pub const max_file_bytes = 64 * 1024 * 1024

// The name is random, since nobody can remove what another member has planted in a sticky folder.
fn new_draft_name(folder: io.Folder) -> Text {
  uid = Process.user()
  stem = ".draft-{uid}"

  // This account's earlier commands may have left some. One that can't be removed does no harm.
  for name in folder.list_names() {
    if name == stem or name.starts_with("{stem}-") {
      remove_if_owned(folder, name, uid) catch _ {}
    }
  }

  "{stem}-{codec.hex(Random.bytes(16))}"
}

fn remove_if_owned(folder: io.Folder, name: Str, uid: Int) {
  if file_details.metadata_in(folder, name)?.user == uid {
    folder.remove_tree(name, durable: false)
  }
}

pub fn publish(folder: io.Folder, name: Str, contents: [u8], is_editable: Bool = false) {
  // The file is on the disk before it has its name, and nothing but a draft is removed.
  claim before io.Folder.rename_new(_, _, to, _, _) { to == name and io.File.sync returned _ }
  claim if succeeds { io.Folder.rename_new returned _ }
  claim before io.Folder.remove_tree(_, removed, _) { removed.starts_with(".draft-") }

  // Nothing is saved that couldn't be read back.
  claim if succeeds { contents.size <= max_file_bytes }

  if contents.size > max_file_bytes { fail folder.error(name, :too_large) }
  draft = new_draft_name(folder)
  mode = if is_editable { 0o644 } else { 0o444 }
  file = folder.create_new(draft, replacing: none, mode: mode)
  file_details.set_metadata(file, mode: mode)
  file.add(contents)
  file.sync()
  folder.rename_new(draft, name)
}

// Makes a folder that the parent's group can add to.
pub fn make_shared_folder(parent: io.Folder, name: Str) {
  parent.make_folders(name)
  group = file_details.metadata_of(parent).group
  file_details.set_metadata(parent, name, mode: shared_folder_mode, group: group)
  parent.sync(name)
}

// Makes a shared folder that has its first file from the moment that it appears.
pub fn publish_folder(parent: io.Folder, name: Str, first_name: Str, contents: [u8]) {
  draft = new_draft_name(parent)
  make_shared_folder(parent, draft)
  publish(parent.subfolder(draft), first_name, contents)
  parent.rename_new(draft, name)
}

// Makes an empty folder that only `owner` can write in, from the moment that it appears.
pub fn publish_owned_folder(parent: io.Folder, name: Str, owner: Int) {
  draft = new_draft_name(parent)
  parent.make_folders(draft, mode: owned_folder_mode)
  file_details.set_metadata(parent, draft, mode: owned_folder_mode, user: owner)
  parent.sync(draft)
  parent.rename_new(draft, name)
}
