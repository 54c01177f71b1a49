// What definitions mean: which messages a sender may send, and which ones a reader accepts.
import ./message { Member, Message, has_member }
import ./shape { Name, Record, Shape }

pub type Definitions = Map<Name, Frozen<Shape>>

// A sender sends only the fields that it declares, whereas a reader may ignore unknown ones.
pub type Role = sender | reader

// Some definitions, and all those that they refer to. An alias is a definition that's just another
// name. Here each alias leads straight to a definition that isn't one.
pub type Schema { pub readonly definitions: Definitions }
  claim every name, _ in @definitions { is_direct(@definitions, name) }

spec fn alias_target(definitions: Definitions, name: Name) -> Name? {
  definition = try definitions.get(name)
  if definition.value is :named(target) { target } else { none }
}

// Where one step along any alias leads.
spec fn step_from(definitions: Definitions, name: Name) -> Name {
  alias_target(definitions, name) else name
}

spec fn is_direct(definitions: Definitions, name: Name) -> Bool {
  end = step_from(definitions, name)
  definitions.has(end) and alias_target(definitions, end) is none
}

// The name's definition is as it was written, or is an alias that now ends where its target does.
spec fn keeps_meaning(written: Definitions, now: Definitions, name: Name) -> Bool {
  if identical(now.get(name), written.get(name)) { return true }
  target = alias_target(written, name) else return false
  is_direct(now, name)
    and is_direct(now, target)
    and step_from(now, name) == step_from(now, target)
    and is_alias_or_empty(now[name].value)
}

spec fn is_alias_or_empty(shape: Shape) -> Bool {
  shape is :named(_) or (shape is :choice(cases) and cases.is_empty())
}

// `definitions` has to have every name that it mentions.
pub fn Schema.new(take definitions: Definitions) -> Schema {
  claim terminates

  // Each name means what its definition says, however many aliases that goes through.
  claim every name, definition in definitions {
    identical(result.spelled_out(:named(name)), result.spelled_out(definition.value))
  }

  // A circle of aliases meets that with any meaning, so this says that none is made up.
  claim every name, definition in result.definitions {
    identical(definitions.get(name), some(definition)) or is_alias_or_empty(definition.value)
  }

  spec written = definitions
  names = definitions.keys()
  for at, name in names {
    invariant every other: Name { definitions.has(other) == written.has(other) }
    invariant every other: Name { keeps_meaning(written, definitions, other) }
    invariant every done in names[..at] { is_direct(definitions, done) }

    shorten_aliases(edit definitions, name)
  }

  Schema { definitions }
}

// Points each alias on the way from `start` at the end of that way.
fn shorten_aliases(edit definitions: Definitions, start: Name) {
  claim terminates
  claim is_direct(definitions, start)
  claim every name: Name { definitions.has(name) == (old definitions).has(name) }
  claim every name: Name { keeps_meaning(old definitions, definitions, name) }
  claim every name: Name {
    if is_direct(old definitions, name) {
      is_direct(definitions, name)
        and step_from(definitions, name) == step_from(old definitions, name)
    }
  }

  spec before = definitions
  var aliases = Set<Name>(), end = start
  while definitions[end].value is :named(next) {
    invariant identical(definitions, before)
    invariant aliases.has(start) or end == start
    invariant every alias in aliases {
      alias_target(before, alias) is some(target) and (aliases.has(target) or target == end)
    }

    decreases definitions.size - aliases.size

    proof pigeonhole(aliases.keys(), name => name, definitions.keys())
    if not aliases.add(end) {
      // Aliases that go round in a circle describe no message, like a choice with no cases.
      definitions[end] = Frozen.of(Shape.choice(Map()))
      break
    }

    end = next
  }

  spec ended = definitions
  for alias in aliases {
    invariant every name: Name {
      if aliases.has(name) and name != end and not _rest.has(name) {
        alias_target(definitions, name) == end
      } else {
        identical(definitions.get(name), ended.get(name))
      }
    }

    if alias != end { definitions[alias] = Frozen.of(Shape.named(end)) }
  }
}

// Returns the name of the definition that spells out what `name` means.
pub fn Schema.original(self, name: Name) -> Name {
  if @definitions[name].value is :named(original) { original } else { name }
}

fn Schema.resolve(self, shape: Shape) -> read Shape {
  if shape is :named(name) { @definitions[@original(name)].value } else { shape }
}

// What a shape stands for, once any name has been looked up.
pub spec fn Schema.spelled_out(self, shape: Shape) -> Shape? {
  :named(name) = shape else return shape
  definition = try @definitions.get(name)
  :named(original) = definition.value else return definition.value
  (try @definitions.get(original)).value
}

// README.md's table of definitions, for claims to use.
pub spec fn Schema.permits(self, role: Role, shape: Shape, message: Message) -> Bool {
  decreases message.value_count()

  expected = @spelled_out(shape) else return false
  match (expected, message) {
    (:bool, :bool(_)) => true
    (:int(range), :number(number)) => range.low <= number <= range.high
    (:text(lengths), :text(text)) => lengths.low <= text.char_count() <= lengths.high
    (:list(item_shape, lengths), :list(items)) => lengths.low <= items.size <= lengths.high
      and every item in items { @permits(role, item_shape, item) }
    (:record(record), :object(members)) => members.all_distinct(member => member.label)
      and (every label, _ in record.required { has_member(members, label) })
      and every member in members {
        match record.required.get(member.label) else record.optional.get(member.label) {
          some(field) => @permits(role, field, member.value)
          none => role == :reader and record.ignores_unknown
        }
      }
    (:choice(cases), :text(label)) => cases.get(label) is some(none)
    (:choice(cases), :object([member])) =>
      cases.get(member.label) is some(some(payload)) and @permits(role, payload, member.value)
    else => false
  }
}

// Returns whether the definition called `name` lets a program in that role send or read `message`.
pub fn Schema.allows(self, role: Role, name: Name, message: Message) -> Bool {
  claim result == @permits(role, :named(name), message)

  @fits(role, :named(name), message)
}

fn Schema.fits(self, role: Role, shape: Shape, message: Message) -> Bool {
  claim terminates
  claim result == @permits(role, shape, message)
  decreases (message.value_count(), 0)

  match @resolve(shape) {
    :bool => message is :bool(_)
    :int(range) => message is :number(number) and range.has(number)
    :text(lengths) => message is :text(text) and lengths.has(text.char_count())
    :list(item_shape, lengths) => {
      :list(items) = message else return false
      for item in items {
        if not @fits(role, item_shape, item) { return false }
      }

      lengths.has(items.size)
    }
    :record(record) => message is :object(members) and @fits_record(role, record, members)
    :choice(cases) => match message {
      :text(label) => cases.get(label) is some(none)
      :object([member]) =>
        cases.get(member.label) is some(some(payload)) and @fits(role, payload, member.value)
      else => false
    }
    :named(_) => panic("an alias leads straight to a definition that isn't one")
  }
}

fn Schema.fits_record(self, role: Role, record: Record, members: [Member]) -> Bool {
  claim result == @permits(role, :record(record), :object(members))
  decreases (members.sum(member => member.value.value_count()), 1)

  for member in members {
    fits = match record.field(member.label) {
      some(field) => @fits(role, field, member.value)
      none => role == :reader and record.ignores_unknown
    }

    if not fits { return false }
  }

  labels = Set.of(members.map(member => member.label))
  labels.size == members.size and record.required.all((label, _) => labels.has(label))
}
