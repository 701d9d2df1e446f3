import random
import ./terms { Money }
import ./model { Model, Rulebook }
import ./samples { doors, person, proposed, reading, school, school_json, with_contract }

type Desk { policy: Policy, state: ChangeState, earlier: Totals = Totals {} }

fn desk_with(edits: Edits) -> Desk {
  change = proposed(doors().edited(edits))
  Desk { policy: school(), state: ChangeState { change, order: none } }
}

fn Desk.ask(edit self, name: Str, request: Request) { @ask_as(person(name), request) }

fn Desk.ask_as(edit self, by: Person, request: Request) {
  @state = decide(@policy, @state, request, by, Moment.epoch(), 7, @earlier).after
}

// This gives no fingerprint, which a practice job allows.
fn approval(role: Name, revision: Int) -> Request { :approve(role, Reading { revision }) }

fn Desk.edit_policy(edit self, replacing: Str, by: Str) {
  @policy = Policy.parse(school_json.replace(replacing, by))
}

test "the last approver issues the order, and then everything is too late" {
  var desk = desk_with(Edits {})
  desk.ask("ann", approval("manager", 1))
  expect desk.state.order is none

  desk.ask("bob", approval("architect", 1))
  expect desk.state.order?.number == 7

  late: Request = each(
    :revise(Edits { cost: 1 }),
    :undo(each(1, 2)),
    approval("manager", 1),
    :withdraw("manager"),
  )

  expect desk.ask("ann", late) fails :too_late(7)
}

test "requests that make no sense are refused" {
  var desk = desk_with(Edits {})
  expect desk.ask("ann", approval("mayor", 1)) fails :unknown_role(_)
  expect desk.ask("ann", approval("architect", 1)) fails :not_your_role(_)
  expect desk.ask("eli", approval("board", 1)) fails :role_not_needed(_)
  expect desk.ask("ann", approval("manager", each(Int.min_value(), 0, 2))) fails :unknown_revision(
    _
  )
  expect desk.ask("ann", :revise(Edits { cost: 900 })) fails :nothing_revised
  expect desk.ask("ann", :revise(Edits { trade: "fyre" })) fails :unknown_trade(_)

  desk.ask("ann", approval("manager", 1))
  expect desk.ask(each("ann", "bob"), approval("manager", 1)) fails :role_is_filled(_, _)
  expect desk.ask("bob", :withdraw("manager")) fails :nothing_to_withdraw(_)
}

test "a fingerprint is no good with another revision's number" {
  var desk = desk_with(Edits {})
  desk.ask("fay", :revise(Edits { title: "Doors" }))
  seen = reading(each(Int.min_value(), 0, 2, 3), doors())
  expect desk.ask("ann", :approve("manager", seen)) fails :wrong_fingerprint(_)
}

test "someone with two roles has to withdraw from one to fill the other" {
  var desk = desk_with(Edits {})
  desk.ask("bob", approval("manager", 1))
  expect desk.ask("bob", approval("architect", 1)) fails :second_role(_)

  desk.ask("bob", :withdraw("manager"))
  desk.ask("bob", approval("architect", 1))
  expect desk.state.order is none
}

test "a role that's no longer needed doesn't tie up its approver" {
  var desk = desk_with(Edits { cost: 30_000, days: 5 })
  desk.edit_policy(`["cost", "days"]`, `["scope"]`)
  desk.ask("dee", approval("board", 1))
  desk.ask("fay", :revise(Edits { cost: 100 }))
  desk.ask("dee", approval("principal", 2))
  desk.ask("fay", :revise(Edits { cost: 30_000 }))
  expect missing_roles(desk.policy, desk.state.change, desk.earlier)
    .any(role => role.name == "board")
}

test "a revision that comes first stops only the approvals that it would have canceled" {
  var desk = desk_with(Edits {})
  desk.ask("fay", :revise(Edits { cost: 9000 }))
  expect desk.ask("ann", approval("manager", 1)) fails :revised_since_seen(:cost)
  desk.ask("bob", approval("architect", 1))

  desk.ask("fay", :revise(Edits { cost: 900 }))
  expect desk.ask("ann", approval("manager", 1)) fails :revised_since_seen(:cost)
}

test "a revision that drops the last missing role issues the order" {
  var desk = desk_with(Edits { days: 5 })
  desk.edit_policy(`"trade", "cost", "days"`, `"trade", "cost"`)
  desk.ask("ann", approval("manager", 1))
  desk.ask("bob", approval("architect", 1))
  desk.ask("fay", :revise(Edits { days: 4 }))
  expect desk.state.order is some(order) and order.terms.days == 4 and order.revision == 2
}

test "a set that a policy edit completes is issued by approving again" {
  var desk = desk_with(Edits { days: 5 })
  desk.ask("ann", approval("manager", 1))
  desk.ask("bob", approval("architect", 1))
  desk.edit_policy(`"days_at_least": 5`, `"days_at_least": 6`)
  desk.ask("ann", approval("manager", 1))
  expect desk.state.order is not none
}

test "only a request that would issue a charge beyond the contingency is refused for that" {
  (cents, cost, excess): (Int, Money, Cents?) = each(
    (7_499_999, 0.01, none),
    (7_499_999, 0.02, 1),
    (8_000_000, 0.01, 500_001),
    (8_000_000, 0, none),
    (8_000_000, -0.01, none),
  )

  var desk = desk_with(Edits { cost, days: 5 })
  desk.policy =
    Policy.parse(with_contract(school_json.replace(`"trade", "cost", "days"`, `"cost"`)))
  desk.earlier = Totals { cost: cents }
  desk.ask("ann", approval("manager", 1))
  desk.ask("bob", approval("architect", 1))
  expect desk.ask("fay", approval("principal", 1)) fails :not_your_role(_)
  expect desk.ask("fay", :revise(Edits { days: 4, trade: "fyre" })) fails :unknown_trade(_)

  last: Request = each(approval("principal", 1), :revise(Edits { days: 4 }))
  desk.ask("dee", last) catch refusal {
    expect refusal is :over_contingency(found) and found == excess
    return
  }

  expect excess is none and desk.state.order is not none
}

test "a change whose trade has been renamed has to be revised first" {
  var desk = desk_with(Edits { trade: "fire" })
  desk.edit_policy("fire", "fire-safety")
  expect desk.ask("ann", approval("manager", 1)) fails :unknown_trade(_)
}

test "an undo has to name the latest revision, and go back to a trade that's in the policy" {
  var desk = desk_with(Edits { trade: "fire" })
  expect desk.ask("fay", :undo(each(Int.min_value(), 0, 2))) fails :not_latest(1)
  expect desk.ask("fay", :undo(1)) fails :nothing_to_undo

  desk.ask("fay", :revise(Edits { trade: "general" }))
  desk.edit_policy("fire", "fire-safety")
  expect desk.ask("fay", :undo(1)) fails :not_latest(2)
  expect desk.ask("fay", :undo(2)) fails :unknown_trade(_)
}

test "an undo that completes the set issues the order, but not with one person in two roles" {
  manager = each("ann", "bob")
  var desk = desk_with(Edits {})
  desk.ask(manager, approval("manager", 1))
  desk.ask("fay", :revise(Edits { cost: 9000 }))
  desk.ask("bob", approval("architect", 2))
  desk.ask("fay", :undo(2))
  if manager == "ann" {
    expect desk.state.order is some(order) and order.terms == doors() and order.revision == 3
  } else {
    expect desk.state.order is none
    expect desk.state.change.approvals.map(given => "{given.role}") == ["architect"]
  }
}

test "an approval that's given back counts only if its approver still holds the role" {
  var desk = desk_with(Edits {})
  desk.ask("ann", approval("manager", 1))
  desk.ask("fay", :revise(Edits { cost: 9000 }))
  desk.ask("bob", approval("architect", 2))
  desk.edit_policy(`["ann", "bob"]`, `["cho"]`)
  desk.ask("fay", :undo(2))
  expect desk.state.order is none and desk.state.change.approvals.size == 2
}

test "requests are granted, and orders issued, as in a plain model" (seed: u32, is_amended: Bool) {
  var rng = random.new(seed), desk = desk_with(Edits { days: 5 })
  var book = Rulebook(), model = Model(desk.state.change.terms)
  desk.policy = Policy.parse(book.policy_json())

  for _ in 0..80 {
    if is_amended and rng.below(5) == 0 {
      book.amend(edit rng)
      desk.policy = Policy.parse(book.policy_json())
    }

    if is_amended and rng.below(20) == 0 {
      other = Terms {
        ..doors(),
        cost: if rng.below(2) == 0 { 25_000 } else { -24_999.99 },
        days: 3,
      }

      book.record_order(other)
      desk.earlier = desk.earlier.plus(other)
    }

    move = model.play(edit rng, book)
    var was_granted = true
    desk.ask_as(move.by, move.request) catch _ { was_granted = false }
    expect was_granted == move.is_granted
    model.expect_to_match(desk.state)
  }
}
