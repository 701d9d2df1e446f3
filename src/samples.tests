// The job, people and terms that the tests share.
import ./change { Action, Change, Entry }
import ./policy { Person, Policy }
import ./requests { Reading }
import ./terms { Terms }

pub const school_json: [u8] = embed "../examples/policy.json"

pub fn school() -> Policy { Policy.parse(school_json) }

pub fn person(name: Str) -> Person {
  policy = school()
  policy.people.first_where(listed => listed.name == name) else panic("no such person")
}

// These need only the manager and the architect.
pub fn doors() -> Terms {
  Terms { title: "Gym doors", scope: "Widen both", trade: "general", cost: 900, days: 0 }
}

pub fn entry(name: Str, action: Action) -> Entry {
  Entry { by: person(name), at: Moment.epoch(), action }
}

pub fn proposed(terms: Terms) -> Change { Change.new("doors", entry("fay", :revised(terms))) }

pub fn reading(revision: Int, terms: Terms) -> Reading {
  Reading { revision, fingerprint: terms.fingerprint() }
}

pub const contract_json = `{"sum": 4200000, "contingency": 75000, "completion": "2027-08-13"}`

// Gives a policy a contract, which is the one above with one edit.
pub fn with_contract(policy: [u8], replacing: Str = "sum", by: Str = "sum") -> List<u8> {
  policy.replace(`"roles":`, `"contract": ` + contract_json.replace(replacing, by) + `, "roles":`)
}
