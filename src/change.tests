import ./samples { doors, entry, proposed }

fn with_two_approvals() -> Change {
  var change = proposed(doors())
  change.add(entry("ann", :approved("manager", [:cost(900), :days(0)])))
  change.add(entry("bob", :approved("architect", [:scope("Widen both")])))
  change
}

fn Change.roles(self) -> Text { @approvals.map(approval => "{approval.role}").join(" ") }

test "a revision cancels only the approvals that recorded what it changes" {
  var change = with_two_approvals()
  change.add(entry("fay", :revised(Terms { ..doors(), title: "Doors" })))
  expect change.roles() == "manager architect"

  change.add(entry("fay", :revised(Terms { ..doors(), cost: 900.01 })))
  expect change.roles() == "architect"
}

test "going back to the old values doesn't revive an approval" {
  var change = with_two_approvals()
  change.add(entry("fay", :revised(Terms { ..doors(), days: 1 })))
  change.add(entry("fay", :revised(doors())))
  expect change.roles() == "architect"
}

test "only the approver can withdraw an approval" {
  var change = with_two_approvals()
  expect change.add(entry("bob", :withdrew("manager"))) fails ImpossibleEntry {}
  expect change.roles() == "manager architect"

  change.add(entry("ann", :withdrew("manager")))
  expect change.roles() == "architect"
}

test "an approval replaces any earlier one of its person or its role" {
  var change = with_two_approvals()
  change.add(entry("bob", :approved("manager", [:cost(900)])))
  expect change.roles() == "manager" and change.approvals[0].by.name == "bob"
}

test "a history that can't have happened is refused" {
  expect Change.new("doors", entry("ann", :withdrew("manager"))) fails ImpossibleEntry {}

  var change = proposed(doors())
  expect change.add(entry("ann", :approved("manager", [:cost(1)]))) fails ImpossibleEntry {}
}
