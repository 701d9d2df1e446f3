// A change's folder belongs to its proposer, who can remove anything in it. So whoever adds an
// entry also leaves a receipt in changes/, where no other member can remove it.
import json
import sha256 { Sha256 }
import ./change { Change }
import ./digest
import ./terms { Name }

// An empty, hidden file, whose name says what a change's history was as far as this position. Each
// account leaves its own, since another's could be taken back. The tag only keeps their names
// apart.
pub data Receipt { change: Name, position: Int, tag: Int, digest: Text }

pub fn Receipt.of(change: Change, uid: Int) -> Receipt {
  latest = digests(change).last() else panic("a change begins with its proposal")
  Receipt { change: change.name, position: change.history.size, tag: uid, digest: latest }
}

// A tag has room for ten digits, which make too many names for anyone to plant them all.
const tag_count = 10_000_000_000

pub fn Receipt.with_random_tag(self) -> Receipt { Receipt { ..self, tag: Random.below(tag_count) } }

// One for each entry, which covers the entries before it too. Jobs hold these in their receipts, so
// a later build has to work out the same ones.
fn digests(change: Change) -> List<Text> {
  var hash = Sha256(), found = List<Text>()
  for event in change.history {
    hash.add(json.encode(event.entry))
    found.push(digest.short(hash))
  }

  found
}

pub fn Receipt.file(self) -> Text { ".{@change}.{@position.zero_pad(4)}.{@tag}.{@digest}" }

pub fn Receipt.parse(file: Str) -> Receipt? {
  ["", name, position, tag, hex] = file.split('.').list() else return none
  Receipt {
    change: try Name.of(name),
    position: try position.parse_digits(10),
    tag: try tag.parse_digits(10),
    digest: hex,
  }
}

// The earliest of a change's receipts that its history no longer bears out.
pub fn first_unmet(receipts: [Receipt], change: Change) -> Receipt? {
  found = digests(change)
  receipts
    .filter(receipt => found.get(receipt.position - 1) != receipt.digest)
    .min_by(receipt => receipt.position)
}
