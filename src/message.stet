// Messages, which are the JSON values that definitions describe.
import json
import ./number { Number }

// How deeply an example's lists and objects may be nested.
pub const max_levels = 500

pub type Message =
  | null
  | bool(Bool)
  | number(Number)
  | text(Text)
  | list(List<Message>)
  | object(List<Member>)

pub data Member { label: Text, value: Message }

pub spec fn has_member(members: [Member], label: Str) -> Bool {
  any member in members { member.label == label }
}

// Returns the text that an object has in its field `tag`.
pub fn tag_value(members: [Member], tag: Str) -> Text? {
  claim if members.all_distinct(member => member.label) {
    every text: Text {
      (result == text) == any member in members {
        member.label == tag and member.value is :text(value) and value == text
      }
    }
  }

  member = try members.first_where(each => each.label == tag)
  if member.value is :text(text) { text } else { none }
}

// How many values the message has, counting itself.
pub spec fn Message.value_count(self) -> Int {
  claim result >= 1

  match self {
    :null | :bool(_) | :number(_) | :text(_) => 1
    :list(items) => 1 + items.sum(item => item.value_count())
    :object(members) => 1 + members.sum(member => member.value.value_count())
  }
}

pub fn Message.levels(self) -> Int {
  match self {
    :null | :bool(_) | :number(_) | :text(_) => 0
    :list(items) => 1 + (items.map(item => item.levels()).max() else 0)
    :object(members) => 1 + (members.map(member => member.value.levels()).max() else 0)
  }
}

// Returns the message as JSON, with no spaces.
pub fn Message.json(self) -> Text {
  var output = ""
  @write_json(edit output)
  output
}

fn Message.write_json(self, edit output: Text) {
  match self {
    :null => output.add("null")
    :bool(value) => output.add("{value}")
    :number(number) => number.write(edit output)
    :text(text) => output.add(json.quote(text))
    :list(items) => {
      output.push('[')
      for index, item in items {
        if index > 0 { output.push(',') }
        item.write_json(edit output)
      }

      output.push(']')
    }
    :object(members) => {
      output.push('{')
      for index, member in members {
        if index > 0 { output.push(',') }
        output.add("{json.quote(member.label)}:")
        member.value.write_json(edit output)
      }

      output.push('}')
    }
  }
}

test "a message is written as JSON" {
  items = Message.list([:number(number.whole(-1)), :text("a\"b"), :object([])])
  message = Message.object([
    Member { label: "ok", value: :bool(true) },
    Member { label: "items", value: items },
  ])
  expect message.json() == `{"ok":true,"items":[-1,"a\"b",{}]}`
}
