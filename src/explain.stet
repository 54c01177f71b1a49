// Turns a finding of the search into what a person needs: where, why, and an example.
import json
import ./graph { Graph, Id, Node }
import ./leads { Step }
import ./message { Member, Message, max_levels }
import ./number { Numbers, widest }
import ./range { Lengths }
import ./search { Finding, Findings }
import ./shortest { Shortest }
import ./spelling

// Returns the position of the rejected value, as in $.items[0].count, or none if it's too deep.
pub fn path(findings: Findings, found: Finding) -> Text? {
  if findings.depth(found.place) > max_levels { return none }
  steps = findings.way_out(found.place).map(place => match place.step {
    :field(key) => if spelling.can_be_bare(key) { ".{key}" } else { "[{json.quote(key)}]" }
    :item => "[0]"
    :not_null | :tag(_) => ""
  })

  "$" + steps.reversed().join("")
}

pub fn reason(graph: Graph, findings: Findings, found: Finding) -> Text {
  match found.fault {
    :missing_field(label) => "the reader requires the field {json.quote(label)}"
    :unknown_field(label) => unknown_field_reason(label)
    :unknown_key(key) => unknown_field_reason(key)
    :unknown_case | :unknown_word(_) => "the reader has no such case"
    :null | :number(_) | :text_length(_) | :word_length | :list_length(_) | :wrong_type => {
      allows_null = found.place is some(id) and findings.places[id].step is :not_null
      "the reader expects {describe(graph.nodes[found.pair.reader])}"
        + if allows_null { ", or null" } else { "" }
    }
  }
}

fn unknown_field_reason(label: Str) -> Text {
  "the reader doesn't know the field {json.quote(label)}"
}

fn describe(node: Node) -> Text {
  match node {
    :bool => "true or false"
    :number(numbers) => describe_numbers(numbers)
    :text(lengths) => "a text{length_bounds(lengths)}"
    :word(word) => "the text {json.quote(word)}"
    :list(_, lengths) => "a list{length_bounds(lengths)}"
    :record(_) => "an object"
    :choice(_) => "one of its cases"
    :tagged(tagged) => "an object whose field {json.quote(tagged.tag)} names one of its cases"
    :nullable(_) => "null"  // If it allowed more, the fault would be at the node inside.
  }
}

fn describe_numbers(numbers: Numbers) -> Text {
  all = widest(numbers.places)
  ends = bounds((numbers.low, numbers.high), (all.low, all.high), "that's")
  if numbers.places == 0 { return "a whole number{ends}" }
  "a number with at most {numbers.places.with_noun("decimal place", "decimal places")}{ends}"
}

fn length_bounds(lengths: Lengths) -> Text {
  all = range.all_lengths
  bounds((lengths.low, lengths.high), (all.low, all.high), "whose length is")
}

fn bounds<T: Equal + Shown>(allowed: (T, T), all: (T, T), opening: Str) -> Text {
  (low, high) = allowed
  if allowed == all { return "" }
  if low == high { return " {opening} {low}" }
  if low == all.0 { return " {opening} at most {high}" }
  if high == all.1 { return " {opening} at least {low}" }
  " {opening} from {low} to {high}"
}

pub spec fn is_too_deep(graph: Graph, sizes: Shortest, findings: Findings, found: Finding) -> Bool {
  (found.place is some(id)
      and findings.places.get(Int(id)) is some(place)
      and place.depth > max_levels)
    or ((whole_message(graph, sizes, findings, found).levels() > max_levels) catch TooDeep(_) {
      true
    })
}

// Builds the shortest message that has the fault, or returns none if it's nested too deeply. Look
// at `found.size` first.
pub fn example(graph: Graph, sizes: Shortest, findings: Findings, found: Finding) -> Message? {
  claim (result is none) == is_too_deep(graph, sizes, findings, found)

  if findings.depth(found.place) > max_levels { return none }
  whole = whole_message(graph, sizes, findings, found) catch TooDeep(_) { return none }
  if whole.levels() <= max_levels { whole } else { none }
}

fn whole_message(graph: Graph, sizes: Shortest, findings: Findings, found: Finding) -> Message {
  var value = rejected_value(graph, sizes, found)
  for place in findings.way_out(found.place) {
    value = shortest_around(graph, sizes, place.container, place.step, value)
  }

  value
}

fn rejected_value(graph: Graph, sizes: Shortest, found: Finding) -> Message {
  sender = found.pair.sender
  match found.fault {
    :wrong_type | :unknown_case | :word_length | :missing_field(_) => sizes.message(graph, sender)
    :null => :null
    :number(number) => :number(number)
    :text_length(length) => :text(shortest.text_of(length))
    :unknown_word(word) => :text(word)
    :list_length(length) => {
      :list(item, _) = graph.nodes[sender] else panic("only a list has this fault")
      :list(List.filled_by(length, _ => sizes.message(graph, item)))
    }
    :unknown_field(label) => shortest_with(graph, sizes, sender, label)
    :unknown_key(key) => shortest_with(graph, sizes, sender, key)
  }
}

// Builds the shortest value of `sender` that has that field.
fn shortest_with(graph: Graph, sizes: Shortest, sender: Id, label: Str) -> Message {
  :record(fields) = graph.nodes[sender] else panic("only a record has this fault")
  field = fields.get(label) else panic("the sender has the field")
  shortest_around(graph, sizes, sender, :field(label), sizes.message(graph, field))
}

// Builds the shortest value of `container` that has `inner` at `step`.
fn shortest_around(
  graph: Graph,
  sizes: Shortest,
  container: Id,
  step: Step,
  take inner: Message,
) -> Message {
  match (graph.nodes[container], step) {
    (_, :not_null) => inner
    (_, :tag(tag)) => {
      var members = match take inner {
        :object(others) => others
        else => panic("only an object has a tag")
      }

      members.retain(member => member.label != tag.field)
      members.insert(0, Member { label: tag.field, value: :text(tag.label) })
      :object(members)
    }
    (:list(item, lengths), :item) => {
      var items: List<Message> = [inner]
      for _ in 1..lengths.low { items.push(sizes.message(graph, item)) }
      :list(items)
    }
    (:record(fields), :field(label)) => {
      var members = List<Member>()
      for other, field in fields.required {
        if other != label {
          members.push(Member { label: other, value: sizes.message(graph, field) })
        }
      }

      // The fields are in the order that they were declared, with an optional one last.
      position = fields.required.keys().find(label) else members.size
      members.insert(position, Member { label, value: inner })
      :object(members)
    }
    else => panic("a step goes into a list or a record")
  }
}
