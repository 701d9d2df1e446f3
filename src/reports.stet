// The text that commands print.
import time
import unicode
import ./change { Change, Event }
import ./contract { Figures }
import ./doubts { Doubt, is_in_doubt, is_vouched_for }
import ./ledger { Ledger }
import ./order { Order, approval_for, missing_roles }
import ./policy { Person, Policy, Role }
import ./policy_history { PolicyHistory }
import ./requests { ChangeState }
import ./terms { Field, Terms, Value }
import ./totals { Totals, money_text }

fn time_text(at: Moment) -> Text { "{time.format_ms(at).cut('.').0}Z" }

fn issuer_of(change: Change) -> Person { last_event(change).entry.by }

fn person_text(person: Person) -> Text { "{person.name} (uid {person.uid})" }

fn fields_text(values: [Value]) -> Text { values.map(value => value.field().name).join(", ") }

fn last_event(change: Change) -> read Event {
  change.history.last() else panic("a change begins with its proposal")
}

fn indented_table(rows: [List<Text>], alignments: [unicode.Align] = []) -> Text {
  unicode.format_table(rows, alignments).lines().map(line => "  {line}\n").join("")
}

fn values_table(values: [Value]) -> Text {
  var rows = List<List<Text>>()
  for value in values { rows.push([value.field().name, value.printed()]) }
  indented_table(rows)
}

// A change's values, and under a contract, where they leave that.
fn terms_text(terms: Terms, figures: Figures?) -> Text {
  values = values_table(Field.all.map(field => terms.get(field)))
  shown = figures else return values
  rows: List<List<Text>> = [
    ["original sum", money_text(shown.original_sum.units)],
    ["earlier orders", money_text(shown.earlier_cents)],
    ["this change", terms.get(:cost).printed()],
    ["new sum", money_text(shown.new_sum_cents)],
    ["contingency left", money_text(shown.left_cents)],
    ["completion", shown.completion?.text() else "out of range"],
  ]

  "{values}\nContract\n{indented_table(rows, [:left, :right])}"
}

fn role_status(policy: Policy, change: Change, earlier: Totals, role: Role) -> Text {
  if approval_for(policy, change, role) is some(given) {
    return "approved by {given.by.name} on {time.date(given.at)}"
  }

  needed = policy.needed_roles(change.terms, earlier)
  free = role.held_by.filter(holder => {
    not needed.any(other => approval_for(policy, change, other)?.by.name == holder)
  })

  if free.is_empty() {
    "waiting for {role.held_by.join(" or ")}, who would have to withdraw from another role"
  } else {
    "waiting for {free.join(" or ")}"
  }
}

fn open_status(policy: Policy, change: Change, earlier: Totals) -> Text {
  var rows = List<List<Text>>()
  for role in policy.needed_roles(change.terms, earlier) {
    rows.push([role.name, role_status(policy, change, earlier, role)])
  }

  advice = if missing_roles(policy, change, earlier).is_empty() {
    "\nThis set is complete. Any of these can approve again to issue it.\n"
  } else {
    ""
  }

  values = terms_text(change.terms, policy.figures(change.terms, earlier))
  "{change.name}, revision {change.revisions.size}, fingerprint {change.terms.fingerprint()}\n"
    + "{values}\nApprovals\n{indented_table(rows)}{advice}"
}

fn order_text(order: Order, change: Change) -> Text {
  var rows = List<List<Text>>()
  for given in order.approvals {
    rows.push([
      given.role,
      person_text(given.by),
      "{time.date(given.at)}",
      fields_text(given.values),
    ])
  }

  issuing = last_event(change).entry
  stamp = if order.is_practice { " (PRACTICE, NOT VALID)" } else { "" }
  """
    CHANGE ORDER {order.number}{stamp}
    {order.job}: {order.change}, revision {order.revision}
    {terms_text(order.terms, order.figures)}
    Approved by
    {indented_table(rows)}
    Issued by {person_text(issuing.by)} on {time.date(issuing.at)}.

    """
}

const todays_policy = "today's policy"

// `source` is what the note calls the policy.
fn note(doubt: Doubt, source: Str) -> Text {
  sentence = match doubt {
    :unbacked_approval(given) =>
      "by {source}, {person_text(given.by)} doesn't count as {given.role}"
    :unfilled_role(role) => "by {source}, this would still need approval as {role}"
    :other_job(job) => "by {source}, this job is {job}"
    :other_practice_mark(true) => "by {source}, this is a practice job"
    :other_practice_mark(false) => "by {source}, this is a real job"
    :unlisted_trade(trade) => "{source} doesn't list the trade {trade}"
    :unlisted_person(person) => "{source} doesn't list {person_text(person)}"
    :over_contingency(excess) =>
      "by {source}, this overspends the contingency by {money_text(excess)}"
    :missing_figures => "by {source}, this lacks the contract's figures"
    :wrong_figures => "by {source}, this misstates the contract's figures"
  }

  "Note: {sentence}.\n"
}

fn doubt_notes(
  policies: PolicyHistory,
  order: Order,
  issuer: Person,
  earlier: Totals,
) -> List<Text> {
  // An order has notes just if it's in doubt.
  claim result.is_empty() == is_vouched_for(policies, order, issuer, earlier)

  found = doubts.about(policies, order, issuer, earlier)
  if found.is_empty() { return [] }

  source = if policies.is_current_for(order.number) {
    todays_policy
  } else {
    "the policy then in force"
  }

  var lines = found.map(doubt => note(doubt, source))
  lines.push("Either the policy has been edited since, or this order was written by hand.\n")
  lines
}

pub fn status(policies: PolicyHistory, state: ChangeState, earlier: Totals) -> Text {
  order = state.order else return open_status(policies.current, state.change, earlier)
  order_text(order, state.change)
    + doubt_notes(policies, order, issuer_of(state.change), earlier).join("")
}

fn effects(event: Event) -> List<Text> {
  event.canceled.map(ended => "Canceled: {ended.by.name}'s approval as {ended.role}.\n")
    + event.restored.map(given => "Restored: {given.by.name}'s approval as {given.role}.\n")
}

// What the latest entry did, and where that leaves the change.
pub fn outcome(policies: PolicyHistory, state: ChangeState, earlier: Totals) -> Text {
  effects(last_event(state.change)).join("") + status(policies, state, earlier)
}

// A change's row in the list.
pub fn summary(policies: PolicyHistory, state: ChangeState, earlier: Totals) -> List<Text> {
  missing = missing_roles(policies.current, state.change, earlier).map(role => role.name)
  progress = if state.order is some(order) {
    warning = if is_in_doubt(policies, order, issuer_of(state.change), earlier) {
      " (in doubt, status says why)"
    } else {
      ""
    }

    "order {order.number}{warning}"
  } else if missing.is_empty() {
    "ready to issue"
  } else {
    "needs {missing.join(", ")}"
  }

  terms = state.change.terms
  [state.change.name, terms.title, terms.get(:cost).printed(), progress]
}

pub fn list(summaries: [List<Text>]) -> Text {
  unicode.format_table(summaries, [:left, :left, :right])
}

// The ledger has all of the job's orders, and `open` has the values of each open change.
pub fn log(policies: PolicyHistory, ledger: Ledger, open: [Terms]) -> Text {
  var rows: List<List<Text>> = [["order", "issued", "change", "title", "cost", "days", "total"]]
  for issued in ledger.orders {
    order = issued.order
    earlier = ledger.totals_before(order.number)
    var row: List<Text> = [
      "{order.number}",
      "{time.date(issued.issuing.at)}",
      order.change,
      order.terms.title,
      order.terms.get(:cost).printed(),
      order.terms.get(:days).printed(),
      money_text(earlier.plus(order.terms).cost),
    ]

    if is_in_doubt(policies, order, issued.issuing.by, earlier) { row.push("in doubt") }

    rows.push(row)
  }

  var pending = Totals {}
  for terms in open { pending = pending.plus(terms) }

  var text = unicode.format_table(rows, [:right, :left, :left, :left, :right, :right, :right])
  text.add("\nOpen changes: {open.size}, costing {money_text(pending.cost)}\n")
  if policies.current.contract is some(contract) {
    left = contract.left_after(ledger.totals_before(ledger.next_number()))
    text.add("Contingency left: {money_text(left)}\n")
  }

  text
}

pub fn history(policies: PolicyHistory, change: Change) -> Text {
  var text = "", revision = 0
  for event in change.history {
    text.add("{time_text(event.entry.at)} {person_text(event.entry.by)} ")
    match event.entry.action {
      :revised(_) | :undid(_) => {
        var values = Field.all.map(field => change.revisions[revision].get(field))
        if revision > 0 {
          values.retain(value => not change.revisions[revision - 1].has(value))
        }

        revision += 1
        text.add("made revision {revision}")
        if event.entry.action is :undid(undone) { text.add(", undoing revision {undone}") }
        text.add("\n{values_table(values)}")
      }
      :approved(role, values) => text.add("approved as {role}\n{values_table(values)}")
      :withdrew(role) => text.add("withdrew as {role}\n")
    }

    for line in effects(event) { text.add("  {line}") }

    // A file's owner shows whose account wrote it, but only a policy says whose name goes with
    // that.
    if not policies.ever_listed(event.entry.by) {
      text.add("  {note(:unlisted_person(event.entry.by), todays_policy)}")
    }
  }

  text
}

// What ends the history of a change that has been issued.
pub fn issuance(policies: PolicyHistory, order: Order, change: Change, earlier: Totals) -> Text {
  notes = doubt_notes(policies, order, issuer_of(change), earlier)
  "  That issued order {order.number}.\n{notes.join("")}"
}
