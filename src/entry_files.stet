// The files that hold a change's entries: their names, and what's in them.
import io
import json { Json }
import ./change { Entry }
import ./damage { damage }
import ./layout { names_in }
import ./order { Order }
import ./terms { Name }

pub fn entry_file(position: Int) -> Text { "{position.zero_pad(4)}.json" }

// Other files, such as drawings and quotes, may be kept beside the entries.
fn parse_entry_file(name: Str) -> Int? {
  position = try name.strip_suffix(".json")?.parse_digits(10)
  if name == entry_file(position) { position } else { none }
}

// The positions of the entries that are in a change's folder, whether or not there's a gap.
pub fn positions(parent: io.Folder, folder: Str = "") -> List<Int> {
  names_in(parent, folder).filter_map(name => parse_entry_file(name))
}

// Fails at a gap.
pub fn count(folder: io.Folder) -> Int {
  found = positions(folder).sorted()
  for earlier, position in found {
    if position != earlier + 1 {
      fail damage(folder, entry_file(position), "{entry_file(earlier + 1)} should have come next")
    }
  }

  found.size
}

// An entry says where it belongs, so that it's no good under another name.
pub data SavedEntry {
  job_id: Text? = none,
  is_practice: Bool = false,
  change: Name,
  position: Int,
  entry: Entry,
  order: Order?,
}

SavedEntry is Json { is_saved = true }

// An entry that names no job always comes back with a `job_id` of none.
pub fn SavedEntry.decode(contents: [u8]) -> SavedEntry {
  var saved = json.decode_saved<SavedEntry>(contents)

  // Earlier builds saved an empty one while the job's id was empty.
  if saved.job_id == "" { saved.job_id = none }
  saved
}
