// A plain model of SPEC.md and NOTES.md, which makes up requests and edits to the policy. It tracks
// which fields were touched and when, where the code compares recorded values.
import json
import random { Rng }
import time
import ./change { Approval }
import ./contract { Figures }
import ./policy { Person }
import ./requests { ChangeState, Reading, Request }
import ./terms { Edits, Line, Money, Name, Terms }

const names: List<Name> = ["ann", "bob", "cho", "dee", "eli", "fay"]
const all_fields: List<Text> = ["title", "scope", "trade", "cost", "days"]

data Seat {
  role: Name,
  holders: List<Name>,
  fields: List<Text>,
  is_always: Bool = false,
  is_for_fire: Bool = false,
  dollars: Int? = none,
  days: Int? = none,
  total: Int? = none,
}

// It starts as the example policy, except that the manager ignores the days.
pub type Rulebook {
  uids: List<Int> = [1001, 1002, 1003, 1004, 1005, 1006],
  has_fire_trade: Bool = true,
  contingency: Int? = none,
  pub readonly orders: List<Terms> = [],  // those that the job has issued
  seats: List<Seat> = [
    Seat {
      role: "manager",
      holders: ["ann", "bob"],
      fields: ["scope", "trade", "cost"],
      is_always: true,
    },
    Seat { role: "architect", holders: ["bob"], fields: ["scope"], is_always: true },
    Seat { role: "inspector", holders: ["cho"], fields: ["scope", "trade"], is_for_fire: true },
    Seat { role: "principal", holders: ["dee"], fields: ["days"], days: 5 },
    Seat {
      role: "board",
      holders: ["dee", "eli"],
      fields: ["cost", "days"],
      dollars: 25_000,
      days: 30,
    },
  ],
}

pub fn Rulebook.new() -> Rulebook { Rulebook {} }

pub fn Rulebook.record_order(edit self, terms: Terms) { @orders.push(terms) }

fn Rulebook.total(self) -> Money { @orders.sum(terms => terms.cost) }

fn dollars(amount: Int) -> Money { Money.units(100 * amount) }

fn pick<T: Copy>(edit rng: Rng, choices: [T]) -> T { choices[rng.below(choices.size)] }

fn pick_some<T: Copy>(edit rng: Rng, choices: [T]) -> List<T> {
  var picked = copy choices
  rng.shuffle(edit picked)
  picked.truncate(1 + rng.below(3))
  picked
}

pub fn Rulebook.amend(edit self, edit rng: Rng) {
  edit seat = @seats[rng.below(@seats.size)]
  match rng.below(13) {
    0 | 1 => seat.holders = pick_some(edit rng, names)
    2 | 3 => seat.fields = pick_some(edit rng, all_fields)
    4 | 5 => {
      seat.is_always = seat.role == "manager" or rng.below(4) == 0
      seat.is_for_fire = rng.below(3) == 0
      seat.dollars = if rng.below(3) == 0 { pick(edit rng, [0, 25_000]) } else { none }
      seat.days = if rng.below(3) == 0 { pick(edit rng, [5, 30]) } else { none }
    }
    6 => @uids[rng.below(names.size)] += 100
    7 => @uids.swap(rng.below(names.size), rng.below(names.size))
    8 | 9 => seat.total = if rng.below(3) == 0 { none } else { pick(edit rng, [0, 25_000, 50_000]) }
    10 | 11 => {
      @contingency = if rng.below(4) == 0 { none } else { pick(edit rng, [0, 25_000, 50_000]) }
    }
    else => @has_fire_trade = not @has_fire_trade
  }
}

pub fn Rulebook.person(self, name: Name) -> Person {
  Person { name, uid: @uids[names.find(name) else panic("no such person")] }
}

pub fn Rulebook.policy_json(self) -> Text {
  people = names.map(name => "\{\"name\": \"{name}\", \"uid\": {@person(name).uid}}")
  trades = if @has_fire_trade { `["general", "fire"]` } else { `["general"]` }
  contract = @contingency.map(amount => {
    "\"contract\": \{\"sum\": 100, \"contingency\": {amount}, \"completion\": \"1970-01-01\"},"
  })

  """
    \{"job": "School", {contract else ""} "trades": {trades}, "people": [{people.join(",")}],
      "roles": [{@seats.map(seat => @role_json(seat)).join(",")}]}
    """
}

fn Rulebook.role_json(self, seat: Seat) -> Text {
  var needed = List<Text>()
  if seat.is_always { needed.push(`"always"`) }
  if seat.is_for_fire and @has_fire_trade { needed.push(`{"trade": "fire"}`) }
  if seat.dollars is some(limit) { needed.push("\{\"cost_at_least\": {limit}}") }
  if seat.days is some(limit) { needed.push("\{\"days_at_least\": {limit}}") }
  if seat.total is some(limit) { needed.push("\{\"total_at_least\": {limit}}") }
  """
    \{"name": "{seat.role}", "held_by": {json.encode(seat.holders)},
      "cares_about": {json.encode(seat.fields)}, "needed": [{needed.join(",")}]}
    """
}

fn Rulebook.needs(self, seat: Seat, terms: Terms) -> Bool {
  seat.is_always
    or (seat.is_for_fire and @has_fire_trade and terms.trade == "fire")
    or (seat.dollars is some(limit) and terms.cost.abs() >= dollars(limit))
    or (seat.days is some(limit) and terms.days.abs() >= limit)
    or (seat.total is some(limit) and terms.cost > 0 and @total() + terms.cost >= dollars(limit))
}

fn Rulebook.can_afford(self, terms: Terms) -> Bool {
  limit = @contingency else return true
  terms.cost <= 0 or @total() + terms.cost <= dollars(limit)
}

fn Rulebook.figures(self, terms: Terms) -> Figures? {
  limit = try @contingency
  Figures {
    original_sum: 100,
    earlier_cents: @total().units,
    new_sum_cents: (dollars(100) + @total() + terms.cost).units,
    left_cents: (dollars(limit) - @total() - terms.cost).units,
    completion: time.date(Moment.epoch()).plus_days(@orders.sum(order => order.days) + terms.days),
  }
}

data Signature { role: Name, by: Person, fields: List<Text> }

// A signature, with how many came before it.
data Numbered { number: Int, given: Signature }

fn Signature.is_by(self, person: Person) -> Bool {
  @by.name == person.name or @by.uid == person.uid
}

// One change.
pub type Model {
  terms: Terms,
  shown: List<Terms>,                // each revision's values
  touched: List<List<Text>> = [[]],  // the fields that each revision changed
  signed: List<Numbered> = [],
  signature_count: Int = 0,
  lost: List<Numbered> = [],  // what the latest revision canceled
  pub readonly is_issued: Bool = false,
  ordered: List<Signature> = [],
  figures: Figures? = none,
}

pub fn Model.new(terms: Terms) -> Model { Model { terms, shown: [terms] } }

fn Model.signatures(self) -> List<Signature> { @signed.map(numbered => numbered.given) }

fn Model.occupant(self, book: Rulebook, seat: Seat) -> Signature? {
  @signatures().first_where(given => {
    given.role == seat.role
      and given.by == book.person(given.by.name)
      and seat.holders.has(given.by.name)
      and seat.fields.all(field => given.fields.has(field))
  })
}

fn Model.needed(self, book: Rulebook) -> List<Seat> {
  book.seats.filter(seat => book.needs(seat, @terms))
}

fn Model.is_complete(self, book: Rulebook) -> Bool {
  @needed(book).all(seat => @occupant(book, seat) is not none)
}

fn Model.settle(edit self, book: Rulebook) {
  @is_issued = @is_complete(book)
  if @is_issued {
    @ordered = @needed(book).filter_map(seat => @occupant(book, seat))
    @figures = book.figures(@terms)
  }
}

fn Model.approve(edit self, book: Rulebook, by: Person, seat: Seat, seen: Int) -> Bool {
  if @is_issued or not seat.holders.has(by.name) or not book.needs(seat, @terms) { return false }
  if @terms.trade == "fire" and not book.has_fire_trade { return false }
  if @touched[seen..].any(fields => fields.any(field => seat.fields.has(field))) { return false }

  for other in @needed(book) {
    given = @occupant(book, other) else continue
    is_repeat = other == seat and given.by == by and @is_complete(book)
    if (other == seat or given.by == by) and not is_repeat { return false }
  }

  @signed.retain(held => held.given.role != seat.role and not held.given.is_by(by))
  given = Signature { role: seat.role, by, fields: seat.fields }
  @signed.push(Numbered { number: @signature_count, given })
  @signature_count += 1
  @settle(book)
  true
}

fn Model.revise(edit self, book: Rulebook, terms: Terms, returning: List<Numbered> = []) -> Bool {
  if @is_issued or terms == @terms { return false }
  if terms.trade == "fire" and not book.has_fire_trade { return false }

  var fields = List<Text>()
  if terms.title != @terms.title { fields.push("title") }
  if terms.scope != @terms.scope { fields.push("scope") }
  if terms.trade != @terms.trade { fields.push("trade") }
  if terms.cost != @terms.cost { fields.push("cost") }
  if terms.days != @terms.days { fields.push("days") }

  @terms = terms
  @shown.push(terms)
  @touched.push(fields)
  @lost = @signed.filter(held => held.given.fields.any(field => fields.has(field)))
  @signed.retain(held => not @lost.has(held))
  for back in returning {
    if @signatures()
        .all(given => given.role != back.given.role and not given.is_by(back.given.by)) {
      @signed.push(back)
    }
  }

  @signed.sort_by(held => held.number)
  @settle(book)
  true
}

fn Model.undo(edit self, book: Rulebook, revision: Int) -> Bool {
  revision == @shown.size and revision != 1 and @revise(book, @shown[revision - 2], @lost)
}

fn Model.withdraw(edit self, by: Person, seat: Seat) -> Bool {
  theirs = (@signed + @lost).filter(held => held.given.role == seat.role and held.given.is_by(by))
  if @is_issued or theirs.is_empty() { return false }

  @signed.retain(held => not theirs.has(held))
  @lost.retain(held => not theirs.has(held))
  true
}

// Sets up to three fields, and returns the terms that this should give too.
fn make_up_edits(edit rng: Rng, before: Terms) -> (Edits, Terms) {
  titles: [Line; 2] = ["Gym doors", "Doors"]
  scopes: [Line; 2] = ["Widen both", "Widen one"]
  trades: [Name; 2] = ["general", "fire"]
  costs: [Money; 3] = [24_999.99, 25_000, -25_000]

  var edits = Edits {}, terms = before
  for _ in 0..pick(edit rng, [1, 1, 2, 3]) {
    match rng.below(6) {
      0 => {
        terms.title = pick(edit rng, titles)
        edits.title = terms.title
      }
      1 => {
        terms.scope = pick(edit rng, scopes)
        edits.scope = terms.scope
      }
      2 => {
        terms.trade = pick(edit rng, trades)
        edits.trade = terms.trade
      }
      3 => {
        terms.cost = pick(edit rng, costs)
        edits.cost = terms.cost
      }
      else => {
        terms.days = pick(edit rng, [4, 5, -30])
        edits.days = terms.days
      }
    }
  }

  (edits, terms)
}

pub data Move { by: Person, request: Request, is_granted: Bool }

// Makes up a request, and applies it to the model.
pub fn Model.play(edit self, edit rng: Rng, book: Rulebook) -> Move {
  before = copy self
  move = @play_at_any_cost(edit rng, book)
  if before.is_issued or not @is_issued or book.can_afford(@terms) { return move }

  self = before
  Move { ..move, is_granted: false }
}

fn Model.play_at_any_cost(edit self, edit rng: Rng, book: Rulebook) -> Move {
  seat = pick(edit rng, book.seats)
  by = book.person(pick(edit rng, if rng.below(4) == 0 { names } else { seat.holders }))
  match rng.below(19) {
    0..=3 => {
      (edits, terms) = make_up_edits(edit rng, @terms)
      Move { by, request: :revise(edits), is_granted: @revise(book, terms) }
    }
    4 | 5 => Move { by, request: :withdraw(seat.role), is_granted: @withdraw(by, seat) }
    6..=8 => {
      revision = @shown.size + pick(edit rng, [0, 0, 0, 0, -1, 1])
      Move { by, request: :undo(revision), is_granted: @undo(book, revision) }
    }
    else => {
      seen = max(1, @touched.size - pick(edit rng, [0, 0, 1, 2]))
      quoted: Terms? = match rng.below(16) {
        0 => none
        1 => pick(edit rng, @shown)
        2 => make_up_edits(edit rng, @shown[seen - 1]).1
        else => @shown[seen - 1]
      }

      reading = Reading { revision: seen, fingerprint: quoted?.fingerprint() }
      is_granted = quoted == @shown[seen - 1] and @approve(book, by, seat, seen)
      Move { by, request: :approve(seat.role, reading), is_granted }
    }
  }
}

fn signature(approval: Approval) -> Signature {
  fields = approval.values.map(value => "{value.field().name}")
  Signature { role: approval.role, by: approval.by, fields }
}

pub fn Model.expect_to_match(self, state: ChangeState) {
  expect state.change.terms == @terms
  expect state.change.approvals.map(signature) == @signatures()
  expect (state.order is not none) == @is_issued
  if state.order is some(order) {
    expect order.terms == @terms and order.revision == @touched.size
    expect order.approvals.map(signature) == @ordered and order.figures == @figures
  }
}
