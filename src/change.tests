import ./samples { doors, entry, proposed }

fn with_two_approvals() -> Change {
  var change = proposed(doors())
  change.add(entry("ann", :approved("manager", [:cost(900), :days(0)])))
  change.add(entry("bob", :approved("architect", [:scope("Widen both")])))
  change
}

fn Change.roles(self) -> Text { @approvals.map(approval => "{approval.role}").join(" ") }

test "a revision cancels only the approvals that recorded what it changes" {
  var change = with_two_approvals()
  change.add(entry("fay", :revised(Terms { ..doors(), title: "Doors" })))
  expect change.roles() == "manager architect"

  change.add(entry("fay", :revised(Terms { ..doors(), cost: 900.01 })))
  expect change.roles() == "architect"
}

test "going back to the old values doesn't revive an approval" {
  var change = with_two_approvals()
  change.add(entry("fay", :revised(Terms { ..doors(), days: 1 })))
  change.add(entry("fay", :revised(doors())))
  expect change.roles() == "architect"
}

test "only the approver can withdraw an approval" {
  var change = with_two_approvals()
  expect change.add(entry("bob", :withdrew("manager"))) fails ImpossibleEntry {}
  expect change.roles() == "manager architect"

  change.add(entry("ann", :withdrew("manager")))
  expect change.roles() == "architect"
}

test "an approval replaces any earlier one of its person or its role" {
  var change = with_two_approvals()
  change.add(entry("bob", :approved("manager", [:cost(900)])))
  expect change.roles() == "manager" and change.approvals[0].by.name == "bob"
}

test "a history that can't have happened is refused" {
  expect Change.new("doors", entry("ann", :withdrew("manager"))) fails ImpossibleEntry {}

  var change = proposed(doors())
  expect change.add(entry("ann", :approved("manager", [:cost(1)]))) fails ImpossibleEntry {}
}

// Revision 2 has canceled ann's approval, and kept bob's.
fn with_mistake() -> Change {
  var change = with_two_approvals()
  change.add(entry("fay", :revised(Terms { ..doors(), cost: 9000 })))
  change
}

test "an undo gives back the values and the approvals, in their places, and can be undone" {
  var change = with_mistake()
  change.add(entry("eli", :approved("board", [:cost(9000)])))
  before = copy change
  change.add(entry("fay", :undid(2)))
  expect change.terms == doors() and change.approvals == with_two_approvals().approvals

  change.add(entry("fay", :undid(3)))
  expect change.terms == before.terms and change.approvals == before.approvals
}

test "an undo gives back nothing that an earlier revision canceled" {
  var change = with_mistake()
  change.add(entry("fay", :revised(doors())))
  change.add(entry("fay", :revised(Terms { ..doors(), days: 1 })))
  change.add(entry("fay", :undid(4)))
  expect change.terms == doors() and change.roles() == "architect"
}

test "a newer approval keeps its person and its role, unless the undo cancels it" {
  (name, role): (Str, Name) = each(("ann", "board"), ("cho", "manager"), ("ann", "manager"))
  is_canceled = each(false, true)
  var change = with_mistake()
  change.add(entry(name, :approved(role, [if is_canceled { :cost(9000) } else { :days(0) }])))
  before = copy change
  change.add(entry("fay", :undid(2)))
  expected = if is_canceled { with_two_approvals() } else { before }
  expect change.approvals == expected.approvals
}

test "an undo gives nobody back a role that they've withdrawn from" {
  (name, role, expected): (Str, Name, Str) = each(
    ("ann", "manager", "architect"),
    ("ann", "board", "manager architect"),
    ("cho", "manager", "manager architect"),
  )

  var change = with_mistake()
  change.add(entry(name, :approved(role, [:cost(9000)])))
  change.add(entry(name, :withdrew(role)))
  change.add(entry("fay", :undid(2)))
  expect change.roles() == expected
}

test "withdrawing a canceled approval spares whoever has filled the role since" {
  var change = with_mistake()
  change.add(entry("cho", :approved("manager", [:cost(9000)])))
  change.add(entry("ann", :withdrew("manager")))
  expect change.roles() == "architect manager"
  expect change.add(entry("ann", :withdrew("manager"))) fails ImpossibleEntry {}

  change.add(entry("fay", :undid(2)))
  expect change.roles() == "architect"
}

test "an approval that's given back and then withdrawn stays gone, however often that's undone" {
  var change = with_mistake()
  change.add(entry("ann", :approved("manager", [:cost(9000)])))
  change.add(entry("fay", :undid(2)))
  change.add(entry("ann", :withdrew("manager")))
  for revision in 3..=5 {
    change.add(entry("fay", :undid(revision)))
    expect change.roles() == "architect"
  }
}

test "only the latest revision can have been undone, and never the first" {
  var change = with_two_approvals()
  expect change.add(entry("fay", :undid(1))) fails ImpossibleEntry {}

  change = with_mistake()
  expect change.add(entry("fay", :undid(each(Int.min_value(), 0, 1, 3)))) fails ImpossibleEntry {}
}
