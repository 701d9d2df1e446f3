// What a change asks for, and the fields of it that an approval can record.
import decimal { Unbounded }
import json { Json }
import sha256 { Sha256 }
import ./digest

// A change's name goes into its order's file name, which Linux limits to 255 bytes.
const max_name_bytes = 200

// The name of a change, a person, a role or a trade. Each has one spelling, and is a safe file
// name.
pub type Name = Text
  where is_name(it), "has to be 1 to 200 of a-z, 0-9, - and _, and can't start with -"

// Free text. It can't start a new line, so it can't pass for another part of a printed order.
pub type Line = Text where is_line(it), "has to be one line of printable text"

pub type Money = Decimal(2)

// It's a number, but beyond the largest charge or credit that Money holds.
pub fn is_too_large(written: Str) -> Bool {
  number = Unbounded.read(written) else return false
  number.compare(Unbounded.of(Money.units(Int.max_value()))) > 0
    or number.compare(Unbounded.of(Money.units(Int.min_value()))) < 0
}

fn is_name(text: Str) -> Bool {
  1 <= text.size <= max_name_bytes
    and not text.starts_with("-")
    and text.bytes.all(byte => byte is 'a'..='z' | '0'..='9' | '-' | '_')
}

fn is_line(text: Str) -> Bool {
  not text.is_blank() and text.chars.all(char => not char.is_unsafe_to_print())
}

// A negative cost is a credit, and negative days shorten the schedule.
pub data Terms is Json { title: Line, scope: Line, trade: Name, cost: Money, days: Int }

pub type Field = title | scope | trade | cost | days

// One field, with what it holds.
pub type Value = title(Line) | scope(Line) | trade(Name) | cost(Money) | days(Int)

pub fn Value.field(self) -> Field {
  match self {
    :title(_) => :title
    :scope(_) => :scope
    :trade(_) => :trade
    :cost(_) => :cost
    :days(_) => :days
  }
}

// Fingerprints are made from this too, so that anyone can work one out from what's printed.
pub fn Value.printed(self) -> Text {
  match self {
    :title(text) | :scope(text) => text
    :trade(trade) => trade
    :cost(cost) => cost.text().with_commas()
    :days(days) => "{days}"
  }
}

// What an approver quotes to say which values they read. No value has a newline, so none can run
// into the next.
pub fn Terms.fingerprint(self) -> Text {
  var hash = Sha256()
  for field in Field.all { hash.add("{@get(field).printed()}\n") }
  digest.short(hash)
}

pub fn Terms.get(self, field: Field) -> Value {
  claim result.field() == field and @has(result)

  match field {
    :title => :title(@title)
    :scope => :scope(@scope)
    :trade => :trade(@trade)
    :cost => :cost(@cost)
    :days => :days(@days)
  }
}

pub fn Terms.has(self, value: Value) -> Bool {
  // Most claims about approvals rest on this and `get`.
  claim result
    == (value == :title(@title)
      or value == :scope(@scope)
      or value == :trade(@trade)
      or value == :cost(@cost)
      or value == :days(@days))

  match value {
    :title(title) => title == @title
    :scope(scope) => scope == @scope
    :trade(trade) => trade == @trade
    :cost(cost) => cost == @cost
    :days(days) => days == @days
  }
}

// The fields that a revision sets. It leaves the rest alone, so that two people who revise
// different fields at the same time both get their way.
pub data Edits {
  title: Line? = none,
  scope: Line? = none,
  trade: Name? = none,
  cost: Money? = none,
  days: Int? = none,
}

pub fn Terms.edited(self, edits: Edits) -> Terms {
  Terms {
    title: edits.title else @title,
    scope: edits.scope else @scope,
    trade: edits.trade else @trade,
    cost: edits.cost else @cost,
    days: edits.days else @days,
  }
}
