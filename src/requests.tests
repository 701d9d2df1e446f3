import random
import ./samples { doors, person, proposed, school, school_json }
import ./terms { Line, Money }

type Desk { policy: Policy, state: ChangeState }

fn desk_with(edits: Edits) -> Desk {
  change = proposed(doors().edited(edits))
  Desk { policy: school(), state: ChangeState { change, order: none } }
}

fn Desk.ask(edit self, name: Str, request: Request) {
  @state = decide(@policy, @state, request, person(name), Moment.epoch(), 7).after
}

fn Desk.edit_policy(edit self, replacing: Str, by: Str) {
  @policy = Policy.parse(school_json.replace(replacing, by))
}

test "the last approver issues the order, and then everything is too late" {
  var desk = desk_with(Edits {})
  desk.ask("ann", :approve("manager", 1))
  expect desk.state.order is none

  desk.ask("bob", :approve("architect", 1))
  expect desk.state.order?.number == 7

  late: Request = each(:revise(Edits { cost: 1 }), :approve("manager", 1), :withdraw("manager"))
  expect desk.ask("ann", late) fails :too_late(7)
}

test "requests that make no sense are refused" {
  var desk = desk_with(Edits {})
  expect desk.ask("ann", :approve("mayor", 1)) fails :unknown_role(_)
  expect desk.ask("ann", :approve("architect", 1)) fails :not_your_role(_)
  expect desk.ask("eli", :approve("board", 1)) fails :role_not_needed(_)
  expect desk.ask("ann", :approve("manager", each(Int.min_value(), 0, 2))) fails :unknown_revision(
    _
  )
  expect desk.ask("ann", :revise(Edits { cost: 900 })) fails :nothing_revised
  expect desk.ask("ann", :revise(Edits { trade: "fyre" })) fails :unknown_trade(_)

  desk.ask("ann", :approve("manager", 1))
  expect desk.ask(each("ann", "bob"), :approve("manager", 1)) fails :role_is_filled(_, _)
  expect desk.ask("bob", :withdraw("manager")) fails :nothing_to_withdraw(_)
}

test "someone with two roles has to withdraw from one to fill the other" {
  var desk = desk_with(Edits {})
  desk.ask("bob", :approve("manager", 1))
  expect desk.ask("bob", :approve("architect", 1)) fails :second_role(_)

  desk.ask("bob", :withdraw("manager"))
  desk.ask("bob", :approve("architect", 1))
  expect desk.state.order is none
}

test "a role that's no longer needed doesn't tie up its approver" {
  var desk = desk_with(Edits { cost: 30_000, days: 5 })
  desk.edit_policy(`["cost", "days"]`, `["scope"]`)
  desk.ask("dee", :approve("board", 1))
  desk.ask("fay", :revise(Edits { cost: 100 }))
  desk.ask("dee", :approve("principal", 2))
  desk.ask("fay", :revise(Edits { cost: 30_000 }))
  expect missing_roles(desk.policy, desk.state.change).any(role => role.name == "board")
}

test "a revision that comes first stops only the approvals that it would have canceled" {
  var desk = desk_with(Edits {})
  desk.ask("fay", :revise(Edits { cost: 9000 }))
  expect desk.ask("ann", :approve("manager", 1)) fails :revised_since_seen(:cost)
  desk.ask("bob", :approve("architect", 1))

  desk.ask("fay", :revise(Edits { cost: 900 }))
  expect desk.ask("ann", :approve("manager", 1)) fails :revised_since_seen(:cost)
}

test "a revision that drops the last missing role issues the order" {
  var desk = desk_with(Edits { days: 5 })
  desk.edit_policy(`"trade", "cost", "days"`, `"trade", "cost"`)
  desk.ask("ann", :approve("manager", 1))
  desk.ask("bob", :approve("architect", 1))
  desk.ask("fay", :revise(Edits { days: 4 }))
  expect desk.state.order is some(order) and order.terms.days == 4 and order.revision == 2
}

test "a set that a policy edit completes is issued by approving again" {
  var desk = desk_with(Edits { days: 5 })
  desk.ask("ann", :approve("manager", 1))
  desk.ask("bob", :approve("architect", 1))
  desk.edit_policy(`"days_at_least": 5`, `"days_at_least": 6`)
  desk.ask("ann", :approve("manager", 1))
  expect desk.state.order is not none
}

test "a change whose trade has been renamed has to be revised first" {
  var desk = desk_with(Edits { trade: "fire" })
  desk.edit_policy("fire", "fire-safety")
  expect desk.ask("ann", :approve("manager", 1)) fails :unknown_trade(_)
}

// A plain model of SPEC.md for the example policy, except that the manager ignores the days. It
// tracks which fields were touched and when, where the code compares recorded values.
table Seat  | holders: Str | fields: Str {
  manager   | "ann bob"    | "scope trade cost"
  architect | "bob"        | "scope"
  inspector | "cho"        | "scope trade"
  principal | "dee"        | "days"
  board     | "dee eli"    | "cost days"
}

type Model {
  terms: Terms,
  touched: List<Text> = [""],  // the field that each revision changed
  signed: Map<Seat, Text> = Map(),
  is_issued: Bool = false,
}

fn Model.needs(self, seat: Seat) -> Bool {
  match seat {
    :manager | :architect => true
    :inspector => @terms.trade == "fire"
    :principal => @terms.days.abs() >= 5
    :board => @terms.cost.abs() >= 25_000 or @terms.days.abs() >= 30
  }
}

fn Model.settle(edit self) {
  @is_issued = Seat.all.all(seat => not @needs(seat) or @signed.has(seat))
}

fn Model.approve(edit self, name: Str, seat: Seat, seen: Int) -> Bool {
  if @is_issued or not seat.holders.contains(name) or not @needs(seat) { return false }
  if @signed.any((other, signer) => other == seat or (signer == name and @needs(other))) {
    return false
  }

  if @touched[seen..].any(field => seat.fields.contains(field)) { return false }

  @signed.retain((_, signer) => signer != name)
  @signed[seat] = name
  @settle()
  true
}

fn Model.revise(edit self, field: Str, terms: Terms) -> Bool {
  if @is_issued or terms == @terms { return false }
  @terms = terms
  @touched.push(field)
  @signed.retain((seat, _) => not seat.fields.contains(field))
  @settle()
  true
}

fn Model.withdraw(edit self, name: Str, seat: Seat) -> Bool {
  if @is_issued or @signed.get(seat) != name { return false }
  @signed.retain((other, _) => other != seat)
  true
}

// Makes up a request and applies it to the model. Returns it, and whether the model granted it.
fn Model.play(edit self, edit rng: random.Rng, name: Str, seat: Seat) -> (Request, Bool) {
  pick = rng.below(3)
  match rng.below(16) {
    0 => {
      scope: Line = if pick == 0 { "Widen one" } else { "Widen both" }
      (:revise(Edits { scope }), @revise("scope", Terms { ..@terms, scope }))
    }
    1 => {
      trade: Name = if pick == 0 { "general" } else { "fire" }
      (:revise(Edits { trade }), @revise("trade", Terms { ..@terms, trade }))
    }
    2 => {
      cost = Money.units([2_499_999, 2_500_000, -2_500_000][pick])
      (:revise(Edits { cost }), @revise("cost", Terms { ..@terms, cost }))
    }
    3 | 4 => {
      days = [4, 5, -30][pick]
      (:revise(Edits { days }), @revise("days", Terms { ..@terms, days }))
    }
    5 | 6 => (:withdraw(role_name(seat)), @withdraw(name, seat))
    else => {
      seen = max(1, @touched.size - pick)
      (:approve(role_name(seat), seen), @approve(name, seat, seen))
    }
  }
}

fn role_name(seat: Seat) -> Name { Name.of(seat.name) else panic("each seat has a plain name") }

test "requests are granted, and orders issued, as in a plain model" (seed: u32) {
  var rng = random.new(seed), desk = desk_with(Edits { days: 5 })
  var model = Model { terms: Terms { ..doors(), days: 5 } }
  desk.edit_policy(`"trade", "cost", "days"`, `"trade", "cost"`)

  for _ in 0..80 {
    seat = Seat.all[rng.below(5)]
    names = "{seat.holders} {seat.holders} fay".words().map(name => "{name}")
    name = names[rng.below(names.size)]
    (request, should_be_granted) = model.play(edit rng, name, seat)
    var was_granted = true
    desk.ask(name, request) catch _ { was_granted = false }
    expect was_granted == should_be_granted

    expect desk.state.change.terms == model.terms
    expect desk.state.change.approvals.map(given => "{given.role} {given.by.name}")
      == model.signed.map((signed, signer) => "{signed.name} {signer}")
    expect (desk.state.order is not none) == model.is_issued
    if desk.state.order is some(order) {
      expect order.terms == model.terms
      expect order.approvals.map(given => given.role)
        == Seat.all.filter(needed => model.needs(needed)).map(role_name)
    }
  }
}
