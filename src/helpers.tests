// Helpers that several modules' tests share.
import json
import ./message { Member, Message }
import ./number
import ./schema { Schema }
import ./shape { Name }

// Reads definitions that are written as `name = type; name = type`.
pub fn schema_of(source: Str) -> Schema {
  Schema(Map.of(source.split(';').list(), part => {
    (name, definition) = part.cut('=')
    (Name.of(name.trim()) else panic("bad name"), Frozen.of(shape.parse(definition else "")))
  }))
}

pub fn message_of(source: Str) -> Message { read_message(json.parse(source).root()) }

fn read_message(node: json.Node) -> Message {
  match node.value() {
    :null => :null
    :bool(value) => :bool(value)
    :number(text) => :number(number.parse(text) else panic("not a message"))
    :text(text) => :text(text)
    :list(items) => :list(items.map(item => read_message(item)))
    :object(members) => :object(members.map(member => Member {
      label: member.name,
      value: read_message(member.value),
    }))
    :missing | :raw => panic("not a message")
  }
}
