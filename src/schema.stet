// What definitions mean: which messages a sender may send, and which ones a reader accepts.
import ./message { Member, Message, has_member, tag_value }
import ./names { Definitions, Names, is_alias_or_empty }
import ./number { integers, units_in_one }
import ./shape { Name, Record, Shape }

// A sender sends only the fields that it declares, whereas a reader may ignore unknown ones.
pub type Role = sender | reader

// Some definitions, and all those that they refer to.
pub type Schema {
  // As they were written. A name allows null if its aliases end at a nullable shape.
  pub readonly written: Names,
  // With any outermost `or null` left out, for all other messages. That makes `a or null` an alias,
  // so a circle of those allows nothing but null.
  pub readonly non_null: Names,
}

// `definitions` has to have every name that it mentions.
pub fn Schema.new(take definitions: Definitions) -> Schema {
  claim terminates

  // Each name allows what its definition does, through any number of aliases and `or null`s.
  claim every name, definition in definitions {
    every role: Role, message: Message {
      result.permits(role, :named(name), message) == result.permits(role, definition.value, message)
    }
  }

  // A circle meets that with any meaning, so these say that none is made up.
  claim every name, definition in result.written.definitions {
    identical(definitions.get(name), some(definition)) or is_alias_or_empty(definition.value)
  }

  claim every name, definition in result.non_null.definitions {
    is_alias_or_empty(definition.value)
      or (definitions.get(name) is some(whole)
        and identical(definition.value, whole.value.without_null()))
  }

  var non_null = copy definitions
  for name, definition in definitions {
    invariant every other: Name { non_null.has(other) == definitions.has(other) }
    invariant every other, whole in definitions {
      identical(
        non_null[other].value,
        if _rest.has(other) { whole.value } else { whole.value.without_null() },
      )
    }

    if definition.value is :nullable(inner) { non_null[name] = Frozen.of(inner) }
  }

  Schema { written: Names(definitions), non_null: Names(non_null) }
}

// README.md's table of definitions, for claims to use.
pub spec fn Schema.permits(self, role: Role, shape: Shape, message: Message) -> Bool {
  decreases (message.value_count(), 0)

  if message is :null { return @written.spelled_out(shape) is some(:nullable(_)) }
  expected = @non_null.spelled_out(shape.without_null()) else return false
  match (expected, message) {
    (:bool, :bool(_)) => true
    (:int(range), :number(number)) => range.low * units_in_one
        <= number.units
        <= range.high * units_in_one
      and number.units % units_in_one == 0
    (:decimal(numbers), :number(number)) => numbers.includes(number)
    (:text(lengths), :text(text)) => lengths.low <= text.char_count() <= lengths.high
    (:list(item_shape, lengths), :list(items)) => lengths.low <= items.size <= lengths.high
      and every item in items { @permits(role, item_shape, item) }
    (:record(record), :object(members)) => @permits_record(role, record, members, none)
    (:map(values), :object(members)) => members.all_distinct(member => member.label)
      and every member in members { @permits(role, values, member.value) }
    (:choice(cases), :text(label)) => cases.get(label) is some(none)
    (:choice(cases), :object([member])) =>
      cases.get(member.label) is some(some(payload)) and @permits(role, payload, member.value)
    (:tagged(tag, cases), :object(members)) => tag_value(members, tag) is some(label)
      and cases.get(label) is some(record)
      and @permits_record(role, record, members, tag)
    else => false
  }
}

// The members are the record's, apart from any tag.
pub spec fn Schema.permits_record(
  self,
  role: Role,
  record: Record,
  members: [Member],
  tag: Text?,
) -> Bool {
  decreases (members.sum(member => member.value.value_count()), 1)

  members.all_distinct(member => member.label)
    and (every label, _ in record.required { has_member(members, label) })
    and every member in members {
      tag == member.label
        or match record.required.get(member.label) else record.optional.get(member.label) {
          some(field) => @permits(role, field, member.value)
          none => role == :reader and record.ignores_unknown
        }
    }
}

// Returns whether the definition called `name` lets a program in that role send or read `message`.
pub fn Schema.allows(self, role: Role, name: Name, message: Message) -> Bool {
  claim result == @permits(role, :named(name), message)

  @fits(role, :named(name), message)
}

fn Schema.fits(self, role: Role, shape: Shape, message: Message) -> Bool {
  claim terminates
  claim result == @permits(role, shape, message)
  decreases (message.value_count(), 0)

  if message is :null { return @written.resolve(shape) is :nullable(_) }
  match @non_null.resolve(shape.without_null()) {
    :bool => message is :bool(_)
    :int(range) => message is :number(number) and integers(range).has(number)
    :decimal(numbers) => message is :number(number) and numbers.has(number)
    :text(lengths) => message is :text(text) and lengths.has(text.char_count())
    :list(item_shape, lengths) => {
      :list(items) = message else return false
      for item in items {
        if not @fits(role, item_shape, item) { return false }
      }

      lengths.has(items.size)
    }
    :record(record) => message is :object(members) and @fits_record(role, record, members, none)
    :map(values) => message is :object(members) and @fits_map(role, values, members)
    :choice(cases) => match message {
      :text(label) => cases.get(label) is some(none)
      :object([member]) =>
        cases.get(member.label) is some(some(payload)) and @fits(role, payload, member.value)
      else => false
    }
    :tagged(tag, cases) => message is :object(members)
      and tag_value(members, tag) is some(label)
      and cases.get(label) is some(record)
      and @fits_record(role, record, members, tag)
    :named(_) | :nullable(_) => panic("names have been looked up, and null has been left out")
  }
}

fn Schema.fits_record(self, role: Role, record: Record, members: [Member], tag: Text?) -> Bool {
  claim result == @permits_record(role, record, members, tag)
  decreases (members.sum(member => member.value.value_count()), 1)

  for member in members {
    if tag == member.label { continue }
    fits = match record.field(member.label) {
      some(field) => @fits(role, field, member.value)
      none => role == :reader and record.ignores_unknown
    }

    if not fits { return false }
  }

  labels = labels_of(members)
  labels.size == members.size and record.required.all((label, _) => labels.has(label))
}

fn Schema.fits_map(self, role: Role, values: Shape, members: [Member]) -> Bool {
  claim result == @permits(role, :map(values), :object(members))
  decreases (members.sum(member => member.value.value_count()), 1)

  for member in members {
    if not @fits(role, values, member.value) { return false }
  }

  labels_of(members).size == members.size
}

fn labels_of(members: [Member]) -> Set<Text> {
  claim (result.size == members.size) == members.all_distinct(member => member.label)
  claim every label: Text { result.has(label) == has_member(members, label) }

  Set.of(members.map(member => member.label))
}
