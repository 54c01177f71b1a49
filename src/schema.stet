// What definitions mean: which messages a sender may send, and which ones a reader accepts.
import ./message { Member, Message }
import ./shape { Name, Record, Shape }

pub type Definitions = Map<Name, Frozen<Shape>>

// A sender sends only the fields that it declares, whereas a reader may ignore unknown ones.
pub type Role = sender | reader

// Some definitions, and all those that they refer to. An alias is a definition that's just another
// name. Here each alias leads straight to a definition that isn't one.
pub type Schema { pub readonly definitions: Definitions }

// `definitions` has to have every name that it mentions.
pub fn Schema.new(take definitions: Definitions) -> Schema {
  for name in definitions.keys() { shorten_aliases(edit definitions, name) }
  Schema { definitions }
}

// Points each alias on the way from `start` at the end of that way.
fn shorten_aliases(edit definitions: Definitions, start: Name) {
  var aliases = Set<Name>(), end = start
  for _ in 0..=definitions.size {
    :named(next) = definitions[end].value else break
    if not aliases.add(end) {
      // Aliases that go round in a circle describe no message, like a choice with no cases.
      definitions[end] = Frozen.of(Shape.choice(Map()))
      break
    }

    end = next
  }

  for alias in aliases {
    if alias != end { definitions[alias] = Frozen.of(Shape.named(end)) }
  }
}

// Returns the name of the definition that spells out what `name` means.
pub fn Schema.original(self, name: Name) -> Name {
  if @definitions[name].value is :named(original) { original } else { name }
}

fn Schema.resolve(self, shape: Shape) -> read Shape {
  if shape is :named(name) { @definitions[@original(name)].value } else { shape }
}

// Returns whether the definition called `name` lets a program in that role send or read `message`.
pub fn Schema.allows(self, role: Role, name: Name, message: Message) -> Bool {
  @fits(role, :named(name), message)
}

fn Schema.fits(self, role: Role, shape: Shape, message: Message) -> Bool {
  claim terminates
  decreases (message.value_count(), 0)

  match @resolve(shape) {
    :bool => message is :bool(_)
    :int(range) => message is :number(number) and range.has(number)
    :text(lengths) => message is :text(text) and lengths.has(text.char_count())
    :list(item_shape, lengths) => {
      :list(items) = message else return false
      lengths.has(items.size) and items.all(item => @fits(role, item_shape, item))
    }
    :record(record) => message is :object(members) and @fits_record(role, record, members)
    :choice(cases) => match message {
      :text(label) => cases.get(label) is some(none)
      :object([member]) =>
        cases.get(member.label) is some(some(payload)) and @fits(role, payload, member.value)
      else => false
    }
    :named(_) => panic("an alias leads straight to a definition that isn't one")
  }
}

fn Schema.fits_record(self, role: Role, record: Record, members: [Member]) -> Bool {
  decreases (members.sum(member => member.value.value_count()), 1)

  labels = Set.of(members.map(member => member.label))
  labels.size == members.size
    and record.required.all((label, _) => labels.has(label))
    and members.all(member => match record.field(member.label) {
      some(field) => @fits(role, field, member.value)
      none => role == :reader and record.ignores_unknown
    })
}
