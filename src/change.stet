// A change's history, and the terms and approvals that it adds up to. None of this reads the
// policy, so an edit to the policy can't alter what happened.
import json { Json }
import ./policy { Person }
import ./terms { Name, Terms, Value }

pub type Action = revised(Terms) | approved(role: Name, values: List<Value>) | withdrew(role: Name)

// Something that a person did. A change's first entry is its proposal, which is revision 1.
pub data Entry is Json { by: Person, at: Moment, action: Action }

pub data Approval { role: Name, by: Person, at: Moment, values: List<Value> }

pub fn Approval.matches(self, terms: Terms) -> Bool { @values.all(value => terms.has(value)) }

pub spec fn Approval.is_from(self, person: Person) -> Bool {
  @by.name == person.name or @by.uid == person.uid
}

// An entry, with the earlier approvals that it ended.
pub data Event { entry: Entry, canceled: List<Approval> }

pub type Change {
  pub readonly name: Name,
  pub readonly terms: Terms,
  pub readonly revisions: List<Terms>,
  pub readonly approvals: List<Approval>,
  pub readonly history: List<Event>,
}
  claim @revisions.last() == @terms

  // No approval outlives a value that it recorded.
  claim every approval in @approvals { approval.matches(@terms) }

  // A person has one approval at most, and so has a role.
  claim every first in @approvals {
    every second in @approvals {
      first == second or (first.role != second.role and not first.by.is_same_as(second.by))
    }
  }

// The entry can't have followed the ones before it, so someone has altered the history.
pub data ImpossibleEntry {}

pub fn Change.new(name: Name, proposal: Entry) -> Change {
  :revised(terms) = proposal.action else fail ImpossibleEntry {}
  history: List<Event> = [Event { entry: proposal, canceled: [] }]
  Change { name, terms, revisions: [terms], approvals: [], history }
}

fn Entry.cancels(self, approval: Approval) -> Bool {
  match @action {
    :revised(terms) => not approval.matches(terms)
    :approved(role, _) => approval.role == role or approval.by.is_same_as(@by)
    :withdrew(role) => approval.role == role and approval.by.is_same_as(@by)
  }
}

// Whether there's any policy under which this entry could come next.
pub spec fn Change.allows(self, entry: Entry) -> Bool {
  match entry.action {
    :revised(terms) => terms != @terms
    :approved(_, values) => values.size > 0 and every value in values { @terms.has(value) }
    :withdrew(role) => any given in @approvals { given.role == role and given.is_from(entry.by) }
  }
}

pub fn Change.add(edit self, entry: Entry) {
  claim succeeds == (old self).allows(entry)
  claim if fails { self == old self }
  claim if succeeds { @history.last() is some(event) and event.entry == entry }
  claim @name == old @name
  claim @terms == if entry.action is :revised(terms) { terms } else { old @terms }

  // A revision keeps exactly those approvals whose fields it leaves as they were.
  claim if entry.action is :revised(_) {
    every approval in old @approvals {
      @approvals.has(approval) == every value in approval.values {
        @terms.get(value.field()) == (old @terms).get(value.field())
      }
    }
  }

  // An approval only ever comes from its own entry, so one that was canceled doesn't come back.
  claim every approval in @approvals {
    (old @approvals).has(approval)
      or (approval.by == entry.by and entry.action == :approved(approval.role, approval.values))
  }

  var approvals = @approvals.filter(approval => not entry.cancels(approval))
  canceled = @approvals.filter(approval => entry.cancels(approval))
  match entry.action {
    :revised(terms) => {
      if terms == @terms { fail ImpossibleEntry {} }
      @terms = terms
      @revisions.push(terms)
    }
    :approved(role, values) => {
      approval = Approval { role, by: entry.by, at: entry.at, values }
      if values.is_empty() or not approval.matches(@terms) { fail ImpossibleEntry {} }
      approvals.push(approval)
    }
    :withdrew(_) => if canceled.is_empty() { fail ImpossibleEntry {} }
  }

  @history.push(Event { entry, canceled })
  @approvals = approvals
}
