// A job's folder:
//
//     policy.json
//     changes/
//     orders/
import io
import ./policy { Policy }
import ./shared_files

const policy_file = "policy.json"
const changes_folder = "changes"
const orders_folder = "orders"

// A turn takes milliseconds, so a wait this long means that its holder has been suspended.
const lock_wait = 30s

pub type JobError = already_a_job

// Running this again with the same policy finishes a run that was cut short.
pub fn init(path: Path, policy_source: [u8]) -> Policy {
  policy = Policy.parse(policy_source)
  top = io.Folder.open_or_create(path)
  _lock = top.lock(wait: lock_wait)
  has_policy = top.exists(policy_file)
  if has_policy and top.read(policy_file) != policy_source { fail JobError.already_a_job }

  shared_files.protect(top)
  shared_files.make_shared_folder(top, changes_folder)
  shared_files.make_shared_folder(top, orders_folder)
  if not has_policy {
    shared_files.publish(top, policy_file, policy_source, is_editable: true)
  }

  policy
}
