// A change's folder belongs to its proposer, who can remove anything in it. So whoever adds an
// entry also leaves a receipt in changes/, where no other member can remove it.
import json
import sha256 { Sha256 }
import ./change { Change }
import ./digest
import ./terms { Name }

// An empty, hidden file, whose name says what a change's history was as far as this position. Each
// account leaves its own, since another's could be taken back.
pub data Receipt { change: Name, position: Int, uid: Int, digest: Text }

pub fn Receipt.of(change: Change, uid: Int) -> Receipt {
  latest = digests(change).last() else panic("a change begins with its proposal")
  Receipt { change: change.name, position: change.history.size, uid, digest: latest }
}

// One for each entry, which covers the entries before it too. Jobs hold these in their receipts, so
// a later build has to work out the same ones.
fn digests(change: Change) -> List<Text> {
  var hash = Sha256(), found = List<Text>()
  for event in change.history {
    hash.add(json.encode(event.entry))
    found.push(digest.short(hash))
  }

  found
}

pub fn Receipt.file(self) -> Text { ".{@change}.{@position.zero_pad(4)}.{@uid}.{@digest}" }

pub fn Receipt.parse(file: Str) -> Receipt? {
  ["", name, position, uid, hex] = file.split('.').list() else return none
  Receipt {
    change: try Name.of(name),
    position: try position.parse_digits(10),
    uid: try uid.parse_digits(10),
    digest: hex,
  }
}

// The earliest of a change's receipts that its history no longer bears out.
pub fn first_unmet(receipts: [Receipt], change: Change) -> Receipt? {
  found = digests(change)
  receipts
    .filter(receipt => found.get(receipt.position - 1) != receipt.digest)
    .min_by(receipt => receipt.position)
}
