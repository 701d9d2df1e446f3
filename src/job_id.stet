// A job's id, which its entries name so that they're no good in another job.
import io
import uuid
import ./damage { damage }
import ./entry_files { SavedEntry, entry_file }
import ./layout { changes_folder, id_file, names_in, orders_folder }
import ./order_index { parse_order_file }
import ./ownership
import ./shared_files
import ./terms { Name }

// It's none if the job is from before there were ids, or if its id has been lost.
pub fn read_from(top: io.Folder) -> Text? {
  if not top.exists(id_file) { return none }
  id = top.read_text(id_file).trim()
  if id.is_empty() { fail damage(top, id_file, "it's empty") }
  id
}

pub fn create(top: io.Folder) {
  shared_files.publish(top, id_file, "{uuid.v4(Random.bytes(16))}\n")
}

// A new id would split the job for good, so an entry that's out of reach stops this too.
pub fn check_not_lost(top: io.Folder) {
  found = find_file_that_names_id(top) catch e {
    fail damage(top, id_file, "it's missing, and an entry may name one ({e.unquoted()})")
  }

  if found is some(file) {
    fail damage(top, id_file, "it has gone missing, though {top.name_of(file)} names one")
  }
}

fn find_file_that_names_id(top: io.Folder) -> Text? {
  var files = names_in(top, orders_folder)
    .filter(name => parse_order_file(name) is not none)
    .map(name => "{orders_folder}/{name}")
  for change in names_in(top, changes_folder).filter_map(name => Name.of(name)) {
    folder = "{changes_folder}/{change}"
    files += entry_files.positions(top, folder).map(position => "{folder}/{entry_file(position)}")
  }

  files.first_where(file => names_an_id(ownership.read_authored(top, file).contents))
}

fn names_an_id(contents: [u8]) -> Bool {
  // A damaged entry may yet be mended.
  saved = SavedEntry.decode(contents) catch _ { return contents.contains(`"job_id"`) }
  saved.job_id is not none
}
