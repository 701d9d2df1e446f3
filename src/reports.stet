// The text that commands print.
import time
import unicode
import ./change { Change }
import ./order { approval_for }
import ./policy { Policy, Role }
import ./requests { ChangeState }
import ./terms { Field, Terms, Value }

fn value_text(value: Value) -> Text {
  match value {
    :title(text) | :scope(text) => text
    :trade(trade) => trade
    :cost(cost) => cost.text().with_commas()
    :days(days) => "{days}"
  }
}

fn indented_table(rows: [List<Text>]) -> Text {
  unicode.format_table(rows, []).lines().map(line => "  {line}\n").join("")
}

fn terms_table(terms: Terms) -> Text {
  var rows = List<List<Text>>()
  for field in Field.all { rows.push([field.name, value_text(terms.get(field))]) }
  indented_table(rows)
}

fn role_status(policy: Policy, change: Change, role: Role) -> Text {
  if approval_for(policy, change, role) is some(given) {
    return "approved by {given.by.name} on {time.date(given.at)}"
  }

  needed = policy.needed_roles(change.terms)
  free = role.held_by.filter(holder => {
    not needed.any(other => approval_for(policy, change, other)?.by.name == holder)
  })

  if free.is_empty() {
    "waiting for {role.held_by.join(" or ")}, who would have to withdraw from another role"
  } else {
    "waiting for {free.join(" or ")}"
  }
}

pub fn status(policy: Policy, state: ChangeState) -> Text {
  change = state.change
  var rows = List<List<Text>>()
  for role in policy.needed_roles(change.terms) {
    rows.push([role.name, role_status(policy, change, role)])
  }

  "{change.name}, revision {change.revisions.size}\n{terms_table(change.terms)}"
    + "\nApprovals\n{indented_table(rows)}"
}
