// The files of a job's policies:
//
//     policy.json                                  the current one
//     kept-policies/0001-through-order-0007.json   the first, which was replaced after order 7
//
// While the second is being replaced, there are also:
//
//     .incoming-0002                               its replacement
//     kept-policies/.unfinished-0002               an empty file
//
// A kept policy doesn't count while both of those are there. So the one rename that puts the new
// policy in force also keeps the old one, and a crash can't divide that. The replacement waits
// beside policy.json, since a power cut may divide a rename between folders. Members may be able to
// plant a file there, which is why it means nothing without the other.
import file_details
import io
import ./damage { damage }
import ./layout { kept_folder, policy_file }
import ./ownership { check_writer }
import ./policy { Policy }
import ./policy_history { KeptPolicy }
import ./shared_files
import ./turns { durable_names }

fn kept_file(edition: Int, last_order: Int) -> Text {
  "{edition.zero_pad(4)}-through-order-{last_order.zero_pad(4)}.json"
}

fn incoming_file(edition: Int) -> Text { ".incoming-{edition.zero_pad(4)}" }

fn unfinished_file(edition: Int) -> Text { ".unfinished-{edition.zero_pad(4)}" }

fn parse_kept_file(file: Str) -> (Int, Int)? {
  (before, after) = (try file.strip_suffix(".json")).cut_text("-through-order-")
  (edition, last_order) = (try before.parse_digits(10), try after?.parse_digits(10))
  if file == kept_file(edition, last_order) { (edition, last_order) } else { none }
}

pub data Current { source: List<u8>, policy: Policy }

pub fn read_current(top: io.Folder) -> Current {
  claim before Policy.parse(parsed) {
    last io.Folder.read(_, file, _) returned contents and file == policy_file and parsed == contents
  }

  claim if succeeds {
    last Policy.parse(parsed) returned policy
      and parsed == result.source
      and identical(policy, result.policy)
  }

  source = top.read(policy_file)
  Current { policy: Policy.parse(source), source }
}

pub fn read_kept(top: io.Folder, order_count: Int) -> List<KeptPolicy> {
  // So the next order comes under the current policy.
  claim if succeeds {
    every earlier in result { earlier.last_order <= order_count }
  }

  if not top.exists(kept_folder) { return [] }
  check_writer(top, kept_folder)
  folder = top.subfolder(kept_folder)
  names = durable_names(folder)
  var found = names.filter_map(name => parse_kept_file(name)).sorted()
  if found.last() is some((edition, _))
      and names.has(unfinished_file(edition))
      and top.exists(incoming_file(edition)) {
    check_writer(top, incoming_file(edition))
    _ = found.pop()
  }

  var kept = List<KeptPolicy>()
  for position, (edition, last_order) in found {
    file = kept_file(edition, last_order)
    if found.get(position - 1) is some(previous) and previous.0 == edition {
      fail damage(folder, file, "{kept_file(edition, previous.1)} has the same number")
    }

    if edition != position + 1 {
      fail damage(folder, file, "kept policy {position + 1} should have come next")
    }

    if last_order > order_count { fail damage(folder, file, "order {last_order} is missing") }
    check_writer(top, "{kept_folder}/{file}")
    source = folder.read(file)
    policy = Policy.parse(source) catch e { fail damage(folder, file, e.reason) }
    kept.push(KeptPolicy { policy, last_order })
  }

  kept
}

// `edition` is the outgoing policy's number, counting from 1. The caller holds the job's lock.
pub fn replace_current(
  top: io.Folder,
  outgoing: [u8],
  edition: Int,
  last_order: Int,
  incoming: [u8],
) {
  // The policy is replaced only once its copy is safe.
  claim before io.Folder.rename(_, _, _, _, _) {
    any shared_files.publish(_, file, contents, _) returned _ {
      file == kept_file(edition, last_order) and contents == outgoing
    }
  }

  // What root makes is given to the job's owner, who has to be able to carry on from there.
  owner = file_details.metadata_of(top).user
  if not top.exists(kept_folder) { shared_files.publish_owned_folder(top, kept_folder, owner) }
  folder = top.subfolder(kept_folder)

  // An earlier try may have been cut short. Its copy goes first, since alone it would count.
  for name in folder.list_names() {
    if parse_kept_file(name) is some(found) and found.0 == edition { folder.remove(name) }
  }

  (staged, unfinished) = (incoming_file(edition), unfinished_file(edition))
  top.remove(staged)
  folder.remove(unfinished)

  shared_files.publish(top, staged, incoming, is_editable: true)
  file_details.set_metadata(top, staged, user: owner)
  top.sync(staged)
  shared_files.publish(folder, unfinished, [])
  shared_files.publish(folder, kept_file(edition, last_order), outgoing)
  top.rename(staged, policy_file)
  folder.remove(unfinished)
}
