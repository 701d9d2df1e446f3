// The files of a job's policies:
//
//     policy.json                                  the current one
//     kept-policies/0001-through-order-0007.json   the first, which was replaced after order 7
import file_details
import io
import ./job { damage }
import ./kept_policies { KeptPolicy }
import ./policy { Policy }
import ./shared_files

pub const policy_file = "policy.json"
const kept_folder = "kept-policies"

fn kept_file(edition: Int, last_order: Int) -> Text {
  "{edition.zero_pad(4)}-through-order-{last_order.zero_pad(4)}.json"
}

fn parse_kept_file(file: Str) -> (Int, Int)? {
  (before, after) = (try file.strip_suffix(".json")).cut_text("-through-order-")
  (edition, last_order) = (try before.parse_digits(10), try after?.parse_digits(10))
  if file == kept_file(edition, last_order) { (edition, last_order) } else { none }
}

pub data Current { source: List<u8>, policy: Policy }

pub fn read_current(top: io.Folder) -> Current {
  claim before Policy.parse(parsed) {
    last io.Folder.read(_, file, _) returned contents and file == policy_file and parsed == contents
  }

  claim if succeeds {
    last Policy.parse(parsed) returned policy
      and parsed == result.source
      and identical(policy, result.policy)
  }

  source = top.read(policy_file)
  Current { policy: Policy.parse(source), source }
}

pub fn read_kept(top: io.Folder, order_count: Int) -> List<KeptPolicy> {
  // So the next order comes under the current policy.
  claim if succeeds {
    every earlier in result { earlier.last_order <= order_count }
  }

  if not top.exists(kept_folder) { return [] }
  check_writer(top, kept_folder)
  folder = top.subfolder(kept_folder)
  found = job.durable_names(folder).filter_map(name => parse_kept_file(name)).sorted()

  var kept = List<KeptPolicy>()
  for position, (edition, last_order) in found {
    file = kept_file(edition, last_order)
    if found.get(position - 1) is some(previous) and previous.0 == edition {
      fail damage(folder, file, "{kept_file(edition, previous.1)} has the same number")
    }

    if edition != position + 1 {
      fail damage(folder, file, "kept policy {position + 1} should have come next")
    }

    if last_order > order_count { fail damage(folder, file, "order {last_order} is missing") }
    check_writer(top, "{kept_folder}/{file}")
    source = folder.read(file)
    policy = Policy.parse(source) catch e { fail damage(folder, file, e.reason) }
    kept.push(KeptPolicy { policy, last_order })
  }

  kept
}

// Whoever could add, alter or remove a kept policy could clear a forged order of doubt.
fn check_writer(top: io.Folder, name: Str) {
  metadata = file_details.metadata_in(top, name) else fail top.error(name, :missing)
  job.check_is_owner(top, name, shared_files.sole_writer(metadata))
}
