// A change's history, and the terms and approvals that it adds up to. None of this reads the
// policy, so an edit to the policy can't alter what happened.
import json { Json }
import ./policy { Person }
import ./terms { Name, Terms, Value }

pub type Action =
  | revised(Terms)
  | approved(role: Name, values: List<Value>)
  | withdrew(role: Name)
  | undid(revision: Int)  // What it gives back follows from the history, so it can't be forged.

// Something that a person did. A change's first entry is its proposal, which is revision 1.
pub data Entry is Json { by: Person, at: Moment, action: Action }

pub data Approval { role: Name, by: Person, at: Moment, values: List<Value> }

pub fn Approval.matches(self, terms: Terms) -> Bool { @values.all(value => terms.has(value)) }

pub spec fn Approval.is_from(self, person: Person) -> Bool {
  @by.name == person.name or @by.uid == person.uid
}

fn Approval.is_own(self, role: Name, by: Person) -> Bool { @role == role and @by.is_same_as(by) }

fn Approval.clashes_with(self, other: Approval) -> Bool {
  @role == other.role or @by.is_same_as(other.by)
}

// An entry, with the earlier approvals that it ended, and those that it gave back. A withdrawal
// that finds none standing ends the one that an undo could have given back.
pub data Event { entry: Entry, canceled: List<Approval>, restored: List<Approval> = [] }

// The latest revision canceled it, and its approver hasn't withdrawn from that role since.
pub spec fn is_restorable(history: [Event], approval: Approval) -> Bool {
  event = history.last() else return false
  match event.entry.action {
    :revised(_) | :undid(_) => event.canceled.has(approval)
    :withdrew(role) if role == approval.role and approval.is_from(event.entry.by) => false
    else => is_restorable(history[..history.size - 1], approval)
  }
}

pub type Change {
  pub readonly name: Name,
  pub readonly terms: Terms,
  pub readonly revisions: List<Terms>,
  pub readonly approvals: List<Approval>,  // oldest first
  pub readonly history: List<Event>,

  // The approvals that stood just before the latest revision, except those withdrawn since. The
  // ones that it canceled are `restorable`. The ones that it kept are here only so that an undo
  // knows which are older.
  before_revision: List<Approval> = [],
}
  claim @revisions.last() == @terms

  // No approval outlives a value that it recorded.
  claim every approval in @approvals { approval.matches(@terms) }

  // A person has one approval at most, and so has a role.
  claim are_separate(@approvals) and are_separate(@before_revision)

  // Nobody is shown with an approval that they didn't give, of those values and at that time, or
  // that they've withdrawn since.
  claim every approval in @approvals { was_given_and_kept(@history, approval) }
  claim every approval in @before_revision { was_given_and_kept(@history, approval) }

  // What an undo can give back is of the values that it returns to, and is what the history says.
  claim every approval in @before_revision {
    @revisions.size > 1 and approval.matches(@revisions[@revisions.size - 2])
  }

  claim every approval: Approval {
    is_restorable(@history, approval)
      == (@before_revision.has(approval) and not approval.matches(@terms))
  }

spec fn are_separate(approvals: [Approval]) -> Bool {
  every first in approvals {
    every second in approvals {
      first == second or (first.role != second.role and not first.by.is_same_as(second.by))
    }
  }
}

spec fn was_given_and_kept(history: [Event], approval: Approval) -> Bool {
  entry = history.last()?.entry else return false
  match entry.action {
    :approved(role, values) if approval == Approval { role, by: entry.by, at: entry.at, values } =>
      true
    :withdrew(role) if role == approval.role and approval.is_from(entry.by) => false
    else => was_given_and_kept(history[..history.size - 1], approval)
  }
}

// The entry can't have followed the ones before it, so someone has altered the history.
pub data ImpossibleEntry {}

pub fn Change.new(name: Name, proposal: Entry) -> Change {
  :revised(terms) = proposal.action else fail ImpossibleEntry {}
  history: List<Event> = [Event { entry: proposal, canceled: [] }]
  Change { name, terms, revisions: [terms], approvals: [], history }
}

// The values that an undo of this revision would go back to, if it can be undone.
pub fn Change.terms_before(self, revision: Int) -> Terms? {
  if revision == @revisions.size and revision > 1 { @revisions[revision - 2] } else { none }
}

// The approvals that an undo could give back.
fn Change.restorable(self) -> List<Approval> {
  claim every approval: Approval { result.has(approval) == is_restorable(@history, approval) }

  @before_revision.filter(approval => not approval.matches(@terms))
}

// What this person's withdrawal from this role would end.
pub fn Change.withdrawable(self, role: Name, by: Person) -> List<Approval> {
  standing = @approvals.filter(given => given.is_own(role, by))
  if not standing.is_empty() { return standing }
  @restorable().filter(given => given.is_own(role, by))
}

// Whether there's any policy under which this entry could come next.
pub spec fn Change.allows(self, entry: Entry) -> Bool {
  match entry.action {
    :revised(terms) => terms != @terms
    :undid(revision) => revision == @revisions.size and revision > 1
    :approved(_, values) => values.size > 0 and every value in values { @terms.has(value) }
    :withdrew(role) => not @is_rid_of(role, entry.by)
  }
}

// The person has no approval in this role, and no undo could give them one.
pub spec fn Change.is_rid_of(self, role: Name, by: Person) -> Bool {
  every given: Approval {
    if given.role == role and given.is_from(by) {
      not @approvals.has(given) and not is_restorable(@history, given)
    }
  }
}

// An undo that goes back to these terms keeps the approvals that they match. It gives back those
// that the undone revision canceled, except where one that it keeps has the same person or role.
pub spec fn stands_after_undo(before: Change, terms: Terms, given: Approval) -> Bool {
  if before.approvals.has(given) { return given.matches(terms) }
  is_restorable(before.history, given) and every kept in before.approvals {
    if kept.matches(terms) { kept.role != given.role and not kept.is_from(given.by) }
  }
}

pub fn Change.add(edit self, entry: Entry) {
  claim succeeds == (old self).allows(entry)
  claim if fails { self == old self }

  // What becomes of the history, the name, the values and the revisions.
  claim if succeeds {
    @history.last() is some(event) and event.entry == entry and @history == old @history + [event]
  }

  claim @name == old @name
  claim if succeeds {
    @terms == match entry.action {
      :revised(terms) => terms
      :undid(revision) => (old @revisions)[revision - 2]
      :approved(_, _) | :withdrew(_) => old @terms
    }
  }

  claim if succeeds {
    @revisions
      == if entry.action is :revised(_) | :undid(_) {
        old @revisions + [@terms]
      } else {
        old @revisions
      }
  }

  // The history says just which approvals each entry ended, and which it gave back.
  claim if succeeds and @history.last() is some(event) {
    every approval: Approval {
      stood = (old @approvals).has(approval)
      stands = @approvals.has(approval)
      event.restored.has(approval) == (entry.action is :undid(_) and stands and not stood)
        and match entry.action {
          // Nobody is told that they've lost a role which they still fill.
          :approved(_, _) => event.canceled.has(approval)
            == (stood and every given in @approvals {
              given.role != approval.role or not given.is_from(approval.by)
            })
          :withdrew(_) if @approvals == old @approvals => event.canceled.has(approval)
            == (is_restorable(old @history, approval) and not is_restorable(@history, approval))
          else => event.canceled.has(approval) == (stood and not stands)
        }
    }
  }

  // A revision keeps exactly those approvals whose fields it leaves as they were. The next claim
  // covers this, but by way of `matches`, which the code uses too.
  claim if entry.action is :revised(_) | :undid(_) {
    every approval in old @approvals {
      @approvals.has(approval) == every value in approval.values {
        @terms.get(value.field()) == (old @terms).get(value.field())
      }
    }
  }

  // These are just the approvals that each kind of entry leaves.
  claim if succeeds {
    every given: Approval {
      stood = (old @approvals).has(given)
      @approvals.has(given) == match entry.action {
        :revised(_) => stood and given.matches(@terms)
        :undid(_) => stands_after_undo(old self, @terms, given)
        :withdrew(role) => stood and not (given.role == role and given.is_from(entry.by))
        :approved(role, values) => given == Approval { role, by: entry.by, at: entry.at, values }
          or (stood and given.role != role and not given.is_from(entry.by))
      }
    }
  }

  match entry.action {
    :revised(terms) => @add_revision(entry, terms)
    :undid(revision) => @add_undo(entry, revision)
    :approved(role, values) => @add_approval(entry, role, values)
    :withdrew(role) => @add_withdrawal(entry, role)
  }
}

fn Change.add_revision(edit self, entry: Entry, terms: Terms) {
  proved require entry.action == :revised(terms)

  if terms == @terms { fail ImpossibleEntry {} }
  canceled = @approvals.filter(given => not given.matches(terms))

  @before_revision = @approvals
  @approvals.retain(given => given.matches(terms))
  @terms = terms
  @revisions.push(terms)
  @history.push(Event { entry, canceled })
}

fn Change.add_undo(edit self, entry: Entry, revision: Int) {
  proved require entry.action == :undid(revision)

  terms = @terms_before(revision) else fail ImpossibleEntry {}
  canceled = @approvals.filter(given => not given.matches(terms))
  kept = @approvals.filter(given => given.matches(terms))

  // A newer approval that still stands keeps its person and its role.
  restored = @restorable().filter(ended => not kept.any(newer => newer.clashes_with(ended)))
  oldest_first =
    (restored + kept).sorted_by(given => @before_revision.find(given) else @before_revision.size)
  prove every given: Approval {
    oldest_first.has(given) == stands_after_undo(self, terms, given)
  }

  @before_revision = replace(edit @approvals, oldest_first)
  @terms = terms
  @revisions.push(terms)
  @history.push(Event { entry, canceled, restored })
}

fn Change.add_approval(edit self, entry: Entry, role: Name, values: [Value]) {
  proved require entry.action == :approved(role, values)

  approval = Approval { role, by: entry.by, at: entry.at, values }
  if values.is_empty() or not approval.matches(@terms) { fail ImpossibleEntry {} }

  // Approving again only renews an approval, so that one isn't shown as canceled.
  canceled =
    @approvals.filter(given => given.clashes_with(approval) and not given.is_own(role, entry.by))

  @approvals.retain(given => not given.clashes_with(approval))
  @approvals.push(approval)
  @history.push(Event { entry, canceled })
}

fn Change.add_withdrawal(edit self, entry: Entry, role: Name) {
  proved require entry.action == :withdrew(role)

  canceled = @withdrawable(role, entry.by)
  if canceled.is_empty() { fail ImpossibleEntry {} }

  @approvals.retain(given => not given.is_own(role, entry.by))
  @before_revision.retain(given => not given.is_own(role, entry.by))
  @history.push(Event { entry, canceled })
}
