// The files that hold a change's entries: their names, and what's in them.
import io
import json { Json }
import ./change { Entry }
import ./damage { Damage, damage }
import ./layout { names_in }
import ./order { Order, OrderNumber }
import ./ownership
import ./terms { Name }

pub fn entry_file(position: Int) -> Text { "{position.zero_pad(4)}.json" }

// Other files, such as drawings and quotes, may be kept beside the entries.
fn parse_entry_file(name: Str) -> Int? {
  position = try name.strip_suffix(".json")?.parse_digits(10)
  if name == entry_file(position) { position } else { none }
}

// The positions of the entries that are in a change's folder, whether or not there's a gap.
pub fn positions(parent: io.Folder, folder: Str = "") -> List<Int> {
  names_in(parent, folder).filter_map(name => parse_entry_file(name))
}

// Fails at a gap.
pub fn count(folder: io.Folder) -> Int {
  found = positions(folder).sorted()
  for earlier, position in found {
    if position != earlier + 1 {
      fail damage(folder, entry_file(position), "{entry_file(earlier + 1)} should have come next")
    }
  }

  found.size
}

// An entry says where it belongs, so that it's no good under another name.
pub data SavedEntry {
  job_id: Text? = none,
  is_practice: Bool = false,
  change: Name,
  position: Int,
  entry: Entry,
  order: Order?,
}

SavedEntry is Json { is_saved = true }

// An entry that names no job always comes back with a `job_id` of none.
pub fn SavedEntry.decode(contents: [u8]) -> SavedEntry {
  var saved = json.decode_saved<SavedEntry>(contents)

  // Earlier builds saved an empty one while the job's id was empty.
  if saved.job_id == "" { saved.job_id = none }
  saved
}

// An entry as it was read. `author` owns the file, and is none if others could have written it.
pub data EntryFile { path: Text, author: Int?, saved: SavedEntry }

pub fn EntryFile.read(folder: io.Folder, file: Str, job_id: Text?) -> EntryFile {
  claim if succeeds { result.saved.job_id is none or result.saved.job_id == job_id }
  claim if succeeds {
    last ownership.read_authored returned authored and authored.author == result.author
  }

  found = ownership.read_authored(folder, file)
  saved = SavedEntry.decode(found.contents) catch e { fail damage(folder, file, "{e}") }
  if saved.job_id is some(named) and named != job_id {
    fail damage(folder, file, "it belongs to another job")
  }

  EntryFile { path: folder.name_of(file), author: found.author, saved }
}

pub fn EntryFile.damage(self, problem: Str) -> Damage { Damage { path: @path, problem } }

// It wasn't made for practice, and only the account that it names could have written it.
pub spec fn EntryFile.is_real(self) -> Bool {
  not @saved.is_practice and @author == @saved.entry.by.uid
}

pub fn EntryFile.why_not_real(self) -> Damage? {
  claim (result is none) == @is_real()

  if @author != @saved.entry.by.uid {
    return @damage("someone other than {@saved.entry.by.name} could have written it")
  }

  if @saved.is_practice { @damage("it was only practice") } else { none }
}

pub fn EntryFile.check_is_real(self) {
  if @why_not_real() is some(flaw) { fail flaw }
}

// The order that this entry issued. Fails with `disagreement` if it has another number, or doesn't
// go with the entry.
pub fn EntryFile.order(self, number: OrderNumber, disagreement: Str) -> Order {
  order = @saved.order else fail @damage("it holds no order")
  if order.number != number or order.change != @saved.change or not order.can_follow(@saved.entry) {
    fail @damage(disagreement)
  }

  order
}
