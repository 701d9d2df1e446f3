// Sets up a job's folder.
import io
import ./damage { damage }
import ./job { JobError }
import ./job_id
import ./layout { changes_folder, id_file, orders_folder, policy_file }
import ./ownership
import ./policy { Policy }
import ./shared_files
import ./turns { take_turn }

// Running this again with the same policy finishes a run that was cut short.
pub fn init(path: Path, policy_source: [u8]) -> Policy {
  policy = Policy.parse(policy_source)
  top = io.Folder.open_or_create(path)
  _lock = take_turn(path, top)
  needs_id = job_id.read_from(top) is none
  if needs_id { job_id.check_not_lost(top) }

  has_policy = top.exists(policy_file)
  if has_policy and top.read(policy_file) != policy_source { fail JobError.already_a_job }

  // orders/ is made first, so here it's been lost. An empty one would reopen the issued changes.
  for later in [changes_folder, id_file] {
    if top.exists(later) and not top.exists(orders_folder) {
      fail damage(top, orders_folder, "it has gone missing, though {top.name_of(later)} is there")
    }
  }

  ownership.protect(top)
  shared_files.make_shared_folder(top, orders_folder)
  shared_files.make_shared_folder(top, changes_folder)
  if needs_id { job_id.create(top) }

  if not has_policy {
    shared_files.publish(top, policy_file, policy_source, is_editable: true)
  }

  if not policy.practice { ownership.check_keepers(top) }
  policy
}
