// What each name stands for, once its aliases have been followed.
import ./shape { Name, Shape }

pub type Definitions = Map<Name, Frozen<Shape>>

// Some definitions, and all those that they refer to. An alias is a definition that's just another
// name. Here each alias leads straight to a definition that isn't one.
pub type Names { pub readonly definitions: Definitions }
  claim every name, _ in @definitions { is_direct(@definitions, name) }

spec fn alias_target(definitions: Definitions, name: Name) -> Name? {
  definition = try definitions.get(name)
  if definition.value is :named(target) { target } else { none }
}

// Where one step along any alias leads.
spec fn step_from(definitions: Definitions, name: Name) -> Name {
  alias_target(definitions, name) else name
}

spec fn is_direct(definitions: Definitions, name: Name) -> Bool {
  end = step_from(definitions, name)
  definitions.has(end) and alias_target(definitions, end) is none
}

// The name's definition is as it was written, or is an alias that now ends where its target does.
spec fn keeps_meaning(written: Definitions, now: Definitions, name: Name) -> Bool {
  if identical(now.get(name), written.get(name)) { return true }
  target = alias_target(written, name) else return false
  is_direct(now, name)
    and is_direct(now, target)
    and step_from(now, name) == step_from(now, target)
    and is_alias_or_empty(now[name].value)
}

pub spec fn is_alias_or_empty(shape: Shape) -> Bool {
  shape is :named(_) or (shape is :choice(cases) and cases.is_empty())
}

// `definitions` has to have every name that it mentions.
pub fn Names.new(take definitions: Definitions) -> Names {
  claim terminates

  // Each name means what its definition says, however many aliases that goes through.
  claim every name, definition in definitions {
    identical(result.spelled_out(:named(name)), result.spelled_out(definition.value))
  }

  // A circle of aliases meets that with any meaning, so this says that none is made up.
  claim every name, definition in result.definitions {
    identical(definitions.get(name), some(definition)) or is_alias_or_empty(definition.value)
  }

  spec written = definitions
  names = definitions.keys()
  for at, name in names {
    invariant every other: Name { definitions.has(other) == written.has(other) }
    invariant every other: Name { keeps_meaning(written, definitions, other) }
    invariant every done in names[..at] { is_direct(definitions, done) }

    shorten_aliases(edit definitions, name)
  }

  Names { definitions }
}

// Points each alias on the way from `start` at the end of that way.
fn shorten_aliases(edit definitions: Definitions, start: Name) {
  claim terminates
  claim is_direct(definitions, start)
  claim every name: Name { definitions.has(name) == (old definitions).has(name) }
  claim every name: Name { keeps_meaning(old definitions, definitions, name) }
  claim every name: Name {
    if is_direct(old definitions, name) {
      is_direct(definitions, name)
        and step_from(definitions, name) == step_from(old definitions, name)
    }
  }

  spec before = definitions
  var aliases = Set<Name>(), end = start
  while definitions[end].value is :named(next) {
    invariant identical(definitions, before)
    invariant aliases.has(start) or end == start
    invariant every alias in aliases {
      alias_target(before, alias) is some(target) and (aliases.has(target) or target == end)
    }

    decreases definitions.size - aliases.size

    proof pigeonhole(aliases.keys(), name => name, definitions.keys())
    if not aliases.add(end) {
      // Aliases that go round in a circle describe no message.
      definitions[end] = Frozen.of(shape.nothing())
      break
    }

    end = next
  }

  spec ended = definitions
  for alias in aliases {
    invariant every name: Name {
      if aliases.has(name) and name != end and not _rest.has(name) {
        alias_target(definitions, name) == end
      } else {
        identical(definitions.get(name), ended.get(name))
      }
    }

    if alias != end { definitions[alias] = Frozen.of(Shape.named(end)) }
  }
}

// Returns the name of the definition that spells out what `name` means.
pub fn Names.original(self, name: Name) -> Name {
  if @definitions[name].value is :named(original) { original } else { name }
}

pub fn Names.resolve(self, shape: Shape) -> read Shape {
  if shape is :named(name) { @definitions[@original(name)].value } else { shape }
}

// What a shape stands for, once any name has been looked up.
pub spec fn Names.spelled_out(self, shape: Shape) -> Shape? {
  :named(name) = shape else return shape
  definition = try @definitions.get(name)
  :named(original) = definition.value else return definition.value
  (try @definitions.get(original)).value
}
