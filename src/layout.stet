// A job's folder:
//
//     policy.json
//     kept-policies/            the policies that it has replaced (see policy_files.stet)
//     id                        random text, which tells this job's entries from another's
//     changes/NAME/0001.json    a file for each entry, which is never changed
//     changes/.NAME.0001.…      a receipt for that entry, which is added afterward
//     orders/0001-NAME.json     a change's last entry, together with its order
//     orders/.issued-0001       a marker that the number is used, which is added afterward
import io

pub const policy_file = "policy.json"
pub const kept_folder = "kept-policies"
pub const id_file = "id"
pub const changes_folder = "changes"
pub const orders_folder = "orders"

// There are none if the folder is missing, or a plain file is in its place.
pub fn names_in(parent: io.Folder, folder: Str) -> List<Text> {
  parent.list_names(folder) catch io.Error { reason: :missing | :not_folder, .. } { [] }
}
