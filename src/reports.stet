// The text that commands print.
import time
import unicode
import ./change { Change, Event }
import ./order { Order, approval_for, missing_roles }
import ./policy { Person, Policy, Role }
import ./requests { ChangeState }
import ./terms { Field, Terms, Value }

fn value_text(value: Value) -> Text {
  match value {
    :title(text) | :scope(text) => text
    :trade(trade) => trade
    :cost(cost) => cost.text().with_commas()
    :days(days) => "{days}"
  }
}

fn person_text(person: Person) -> Text { "{person.name} (uid {person.uid})" }

fn fields_text(values: [Value]) -> Text { values.map(value => value.field().name).join(", ") }

fn last_event(change: Change) -> read Event {
  change.history.last() else panic("a change begins with its proposal")
}

fn indented_table(rows: [List<Text>]) -> Text {
  unicode.format_table(rows, []).lines().map(line => "  {line}\n").join("")
}

fn terms_table(terms: Terms) -> Text {
  var rows = List<List<Text>>()
  for field in Field.all { rows.push([field.name, value_text(terms.get(field))]) }
  indented_table(rows)
}

fn role_status(policy: Policy, change: Change, role: Role) -> Text {
  if approval_for(policy, change, role) is some(given) {
    return "approved by {given.by.name} on {time.date(given.at)}"
  }

  needed = policy.needed_roles(change.terms)
  free = role.held_by.filter(holder => {
    not needed.any(other => approval_for(policy, change, other)?.by.name == holder)
  })

  if free.is_empty() {
    "waiting for {role.held_by.join(" or ")}, who would have to withdraw from another role"
  } else {
    "waiting for {free.join(" or ")}"
  }
}

fn open_status(policy: Policy, change: Change) -> Text {
  var rows = List<List<Text>>()
  for role in policy.needed_roles(change.terms) {
    rows.push([role.name, role_status(policy, change, role)])
  }

  "{change.name}, revision {change.revisions.size}\n{terms_table(change.terms)}"
    + "\nApprovals\n{indented_table(rows)}"
}

fn order_text(order: Order, change: Change) -> Text {
  var rows = List<List<Text>>()
  for given in order.approvals {
    rows.push([
      given.role,
      person_text(given.by),
      "{time.date(given.at)}",
      fields_text(given.values),
    ])
  }

  issuing = last_event(change).entry
  stamp = if order.is_practice { " (PRACTICE, NOT VALID)" } else { "" }
  """
    CHANGE ORDER {order.number}{stamp}
    {order.job}: {order.change}, revision {order.revision}
    {terms_table(order.terms)}
    Approved by
    {indented_table(rows)}
    Issued by {person_text(issuing.by)} on {time.date(issuing.at)}.

    """
}

pub fn status(policy: Policy, state: ChangeState) -> Text {
  order = state.order else return open_status(policy, state.change)
  var text = order_text(order, state.change)

  // Either the policy has been edited since, or someone wrote this order by hand.
  for role in missing_roles(policy, state.change) {
    text.add("Note: by today's policy, this would still need approval as {role.name}.\n")
  }

  text
}

// What the latest entry did, and where that leaves the change.
pub fn outcome(policy: Policy, state: ChangeState) -> Text {
  var text = ""
  for ended in last_event(state.change).canceled {
    text.add("Canceled: {ended.by.name}'s approval as {ended.role}.\n")
  }

  text + status(policy, state)
}
