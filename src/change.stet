// A change's history, and the terms and approvals that it adds up to. None of this reads the
// policy, so an edit to the policy can't alter what happened.
import json { Json }
import ./policy { Person }
import ./terms { Name, Terms, Value }

pub type Action =
  | revised(Terms)
  | approved(role: Name, values: List<Value>)
  | withdrew(role: Name)
  | undid(revision: Int)  // What it gives back follows from the history, so it can't be forged.

// Something that a person did. A change's first entry is its proposal, which is revision 1.
pub data Entry is Json { by: Person, at: Moment, action: Action }

pub data Approval { role: Name, by: Person, at: Moment, values: List<Value> }

pub fn Approval.matches(self, terms: Terms) -> Bool { @values.all(value => terms.has(value)) }

pub spec fn Approval.is_from(self, person: Person) -> Bool {
  @by.name == person.name or @by.uid == person.uid
}

fn Approval.clashes_with(self, other: Approval) -> Bool {
  @role == other.role or @by.is_same_as(other.by)
}

// An entry, with the earlier approvals that it ended, and those that it gave back.
pub data Event { entry: Entry, canceled: List<Approval>, restored: List<Approval> = [] }

// The latest revision canceled it, and its approver hasn't withdrawn from that role since.
pub spec fn is_restorable(history: [Event], approval: Approval) -> Bool {
  event = history.last() else return false
  match event.entry.action {
    :revised(_) | :undid(_) => event.canceled.has(approval)
    :withdrew(role) if role == approval.role and approval.is_from(event.entry.by) => false
    else => is_restorable(history[..history.size - 1], approval)
  }
}

pub type Change {
  pub readonly name: Name,
  pub readonly terms: Terms,
  pub readonly revisions: List<Terms>,
  pub readonly approvals: List<Approval>,  // oldest first
  pub readonly history: List<Event>,

  // The approvals that stood just before the latest revision, except those withdrawn since.
  prior: List<Approval> = [],
}
  claim @revisions.last() == @terms

  // No approval outlives a value that it recorded.
  claim every approval in @approvals { approval.matches(@terms) }

  // A person has one approval at most, and so has a role.
  claim every first in @approvals {
    every second in @approvals {
      first == second or (first.role != second.role and not first.by.is_same_as(second.by))
    }
  }

// The entry can't have followed the ones before it, so someone has altered the history.
pub data ImpossibleEntry {}

pub fn Change.new(name: Name, proposal: Entry) -> Change {
  :revised(terms) = proposal.action else fail ImpossibleEntry {}
  history: List<Event> = [Event { entry: proposal, canceled: [] }]
  Change { name, terms, revisions: [terms], approvals: [], history }
}

// The values that an undo of this revision would go back to, if it can be undone.
pub fn Change.terms_before(self, revision: Int) -> Terms? {
  if revision == @revisions.size and revision > 1 { @revisions[revision - 2] } else { none }
}

// The approvals that the latest revision canceled, except where their approvers have since
// withdrawn from those roles.
pub fn Change.restorable(self) -> List<Approval> {
  @prior.filter(approval => not approval.matches(@terms))
}

// `terms` are the change's values once this entry has been added.
fn Entry.cancels(self, approval: Approval, terms: Terms) -> Bool {
  match @action {
    :revised(_) | :undid(_) => not approval.matches(terms)
    :approved(role, _) => approval.role == role or approval.by.is_same_as(@by)
    :withdrew(role) => approval.role == role and approval.by.is_same_as(@by)
  }
}

// Whether there's any policy under which this entry could come next.
pub spec fn Change.allows(self, entry: Entry) -> Bool {
  match entry.action {
    :revised(terms) => terms != @terms
    :undid(revision) => revision == @revisions.size and revision > 1
    :approved(_, values) => values.size > 0 and every value in values { @terms.has(value) }
    :withdrew(role) => any given in @approvals { given.role == role and given.is_from(entry.by) }
  }
}

pub fn Change.add(edit self, entry: Entry) {
  claim succeeds == (old self).allows(entry)
  claim if fails { self == old self }
  claim if succeeds { @history.last() is some(event) and event.entry == entry }
  claim @name == old @name
  claim @terms == if entry.action is :revised(terms) { terms } else { old @terms }

  // A revision keeps exactly those approvals whose fields it leaves as they were.
  claim if entry.action is :revised(_) {
    every approval in old @approvals {
      @approvals.has(approval) == every value in approval.values {
        @terms.get(value.field()) == (old @terms).get(value.field())
      }
    }
  }

  // An approval only ever comes from its own entry, so one that was canceled doesn't come back.
  claim every approval in @approvals {
    (old @approvals).has(approval)
      or (approval.by == entry.by and entry.action == :approved(approval.role, approval.values))
  }

  terms = match entry.action {
    :revised(revised) => revised
    :undid(revision) => @terms_before(revision) else fail ImpossibleEntry {}
    :approved(_, _) | :withdrew(_) => @terms
  }

  var approvals = @approvals.filter(approval => not entry.cancels(approval, terms))
  canceled = @approvals.filter(approval => entry.cancels(approval, terms))
  var restored = List<Approval>()
  match entry.action {
    :revised(_) => if terms == @terms { fail ImpossibleEntry {} }
    :undid(_) => {
      // A newer approval that still stands keeps its person and its role.
      restored = @restorable().filter(ended => not approvals.any(kept => kept.clashes_with(ended)))
      approvals = (restored + approvals).sorted_by(given => @prior.find(given) else @prior.size)
    }
    :approved(role, values) => {
      approval = Approval { role, by: entry.by, at: entry.at, values }
      if values.is_empty() or not approval.matches(@terms) { fail ImpossibleEntry {} }
      approvals.push(approval)
    }
    :withdrew(_) => {
      if canceled.is_empty() { fail ImpossibleEntry {} }
      @prior.retain(approval => not entry.cancels(approval, terms))
    }
  }

  if entry.action is :revised(_) | :undid(_) {
    @terms = terms
    @revisions.push(terms)
    @prior = @approvals
  }

  @history.push(Event { entry, canceled, restored })
  @approvals = approvals
}
