import ./samples { doors, entry, proposed, school, school_json }

fn Change.sign(edit self, name: Str, role_name: Str) {
  policy = school()
  role = policy.roles.first_where(listed => listed.name == role_name) else panic("no such role")
  @add(entry(name, :approved(role.name, role.values_in(@terms))))
}

fn signed(terms: Terms) -> Change {
  var change = proposed(terms)
  change.sign("bob", "architect")
  change.sign("ann", "manager")
  change
}

fn signers(policy: Policy, change: Change) -> Text? {
  order = try Order.issue(policy, change, 1, Totals {})
  order.approvals.map(approval => "{approval.role}={approval.by.name}").join(" ")
}

test "an order needs every role that its terms call for" {
  var change = signed(Terms { ..doors(), days: 5 })
  expect signers(school(), change) is none

  change.sign("dee", "principal")
  expect signers(school(), change) == "manager=ann architect=bob principal=dee"
}

test "an order leaves out an approval that isn't needed" {
  var change = signed(doors())
  change.sign("dee", "principal")
  expect signers(school(), change) == "manager=ann architect=bob"
}

test "an approval stops counting when the policy no longer backs it" {
  (before, after) =
    each((`["ann", "bob"]`, `["bob"]`), ("1001", "2001"), (`["scope"]`, `["scope", "title"]`))

  expect signers(Policy.parse(school_json.replace(before, after)), signed(doors())) is none
}
