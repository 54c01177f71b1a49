// Tests verdicts against a slow model, which tries every short message that the sender may send.
// Definitions here have bounds from -1 to 2, so the model needs few numbers, texts and lengths.
import random { Rng }
import ./compare
import ./explain
import ./graph { Graph }
import ./leads { Pair }
import ./message { Member, Message }
import ./number { Number, Numbers, units_in_one, whole }
import ./range { Lengths, Range }
import ./names { Definitions }
import ./schema { Schema }
import ./search
import ./shape { Name, Record, Shape }
import ./shortest { Shortest }
import ./twins { Twins }

const max_bytes = 22
const labels: List<Text> = ["a", "b"]
const texts: List<Text> = ["", "z", "zz", "zzz"]
const definitions_per_side = 2

// Words to use in place of `labels`. They're what an example would use, or aren't a byte a letter.
const awkward_words: List<List<Text>> = [
  ["", "*"],
  ["*", ""],
  ["**", "\""],
  ["\u{1}", "é"],
  ["€", "\n"],
]

// In hundredths: the whole numbers, and between each two, one with one place and one with two.
const amounts: List<Int> = [-200, -100, 0, 100, 200, 300].flat_map(n => [n, n + 50, n + 25])

fn hundredths(count: Int) -> Number { Number { units: i128(count) * (units_in_one / 100) } }

fn name_of(side: Str, index: Int) -> Name { Name.of("{side}{index}") else panic("bad name") }

fn any_lengths(edit rng: Rng) -> Lengths {
  low = max(0, rng.below(5) - 2)
  Range { low, high: if rng.below(2) == 0 { Int.max_value() } else { low + rng.below(3 - low) } }
}

// Makes a shape from `rng`, and now and then a part of it from `noise`. So two calls with the same
// `rng` give shapes that are alike, as two versions are.
fn any_shape(edit rng: Rng, edit noise: Rng, side: Str, depth: Int) -> Shape {
  var own = random.new(rng.below(1 << 30))
  if noise.below(8) == 0 { own = random.new(noise.below(1 << 30)) }
  allows_null = (own.below(8) == 0) != (noise.below(16) == 0)
  if allows_null and own.below(4) == 0 { return shape.nothing().or_null() }
  inner = any_shape_without_null(edit own, edit noise, side, depth)
  if allows_null { inner.or_null() } else { inner }
}

fn any_shape_without_null(edit own: Rng, edit noise: Rng, side: Str, depth: Int) -> Shape {
  match own.below(if depth == 0 { 5 } else { 18 }) {
    0 => :bool
    1 => {
      low = own.below(3) - 1
      range = Range {
        low: if noise.below(6) == 0 { Int.min_value() } else { low },
        high: low + own.below(2),
      }

      places = [0, 0, 1, 2][if noise.below(3) == 0 { noise.below(4) } else { own.below(4) }]
      if places == 0 { :int(range) } else { :decimal(Numbers { ..number.integers(range), places }) }
    }
    2 => :text(any_lengths(edit own))
    3 | 4 => :named(name_of(side, own.below(definitions_per_side)))
    5 | 6 => {
      item = any_shape(edit own, edit noise, side, depth - 1)
      :list(item, if noise.below(4) == 0 { any_lengths(edit noise) } else { any_lengths(edit own) })
    }
    14..=17 => any_tagged(edit own, edit noise, side, depth)
    kind => {
      parts = labels.map(label => {
        presence = own.below(3)
        (
          label,
          if noise.below(8) == 0 { noise.below(3) } else { presence },
          any_shape(edit own, edit noise, side, depth - 1),
        )
      })

      if (kind == 13) != (noise.below(16) == 0) { return :map(parts[0].2) }
      is_choice = (kind < 10) != (noise.below(8) == 0)
      var record = Record { ignores_unknown: noise.below(3) == 0 }, cases = Map<Text, Shape?>()
      for (label, presence, part) in parts {
        if presence == 0 {
          record.required[label] = part
          cases[label] = part
        }

        if presence == 1 {
          record.optional[label] = part
          cases[label] = none
        }
      }

      if is_choice { :choice(cases) } else { :record(record) }
    }
  }
}

// Makes a tagged choice, or now and then a record or a map that sends tags too. The other field is
// often one that a choice with the other tag could read.
fn any_tagged(edit own: Rng, edit noise: Rng, side: Str, depth: Int) -> Shape {
  (tag, other) = if noise.below(4) == 0 { ("b", "a") } else { ("a", "b") }
  var cases = Map<Text, Record>()
  for label in labels {
    field = if own.below(2) == 0 {
      any_tag(edit noise)
    } else {
      any_shape(edit own, edit noise, side, depth - 1)
    }

    var record = Record { ignores_unknown: noise.below(3) == 0 }
    presence = (own.below(4) + Int(noise.below(8) == 0)) % 4
    if presence < 2 { record.required[other] = field }
    if presence == 2 { record.optional[other] = field }
    if cases.is_empty() or noise.below(6) > 0 { cases[label] = record }
  }

  var record = cases.values()[noise.below(cases.size)]
  match noise.below(12) {
    0 => return :map(any_tag(edit noise))
    1 => record.optional[tag] = any_tag(edit noise)
    2..=4 => record.required[tag] = any_tag(edit noise)
    else => return :tagged(tag, cases)
  }

  :record(record)
}

fn any_tag(edit rng: Rng) -> Shape {
  sources = [
    "<a>", "<b>", "<a | b>", "<a | b>", "<a | b: int(0..0)>", "<b> or null", "text", "text(2..)",
  ]
  shape.parse(sources[rng.below(sources.size)])
}

fn word_for(label: Str, words: [Text]) -> Text { words[Int(label == labels[1])] }

fn relabeled(shape: Shape, words: [Text]) -> Shape {
  match shape {
    :bool | :int(_) | :decimal(_) | :text(_) | :named(_) => shape
    :nullable(inner) => :nullable(relabeled(inner, words))
    :list(item, lengths) => :list(relabeled(item, words), lengths)
    :map(values) => :map(relabeled(values, words))
    :record(record) => :record(relabeled_record(record, words))
    :tagged(tag, cases) => :tagged(
      word_for(tag, words),
      Map.of_pairs(cases.map((label, record) => {
        (word_for(label, words), relabeled_record(record, words))
      })),
    )
    :choice(cases) => :choice(Map.of_pairs(cases.map((label, payload) => {
      (word_for(label, words), payload.map(it => relabeled(it, words)))
    })))
  }
}

fn relabeled_record(record: Record, words: [Text]) -> Record {
  var changed = Record { ignores_unknown: record.ignores_unknown }
  for label, field in record.required {
    changed.required[word_for(label, words)] = relabeled(field, words)
  }

  for label, field in record.optional {
    changed.optional[word_for(label, words)] = relabeled(field, words)
  }

  changed
}

fn any_definitions(seed: Int, words: [Text]) -> Definitions {
  var definitions: Definitions = Map(), noise = random.new(seed + 1)
  for side in ["s", "r"] {
    var rng = random.new(seed)
    for index in 0..definitions_per_side {
      made = any_shape(edit rng, edit noise, side, 2)
      definitions[name_of(side, index)] = Frozen.of(relabeled(made, words))
    }
  }

  definitions
}

// Lists the messages of at most `room` bytes that a sender may send. `aliases` counts the names
// that led straight here, and more of them than there are definitions make a circle.
fn sendable(
  definitions: Definitions,
  words: [Text],
  shape: Shape,
  room: Int,
  aliases: Int = 0,
) -> List<Message> {
  if room <= 0 or aliases > definitions.size { return [] }
  var found = List<Message>()
  match shape {
    :bool => found = [:bool(true), :bool(false)]
    :int(range) => for n in -2..=3 {
      if range.low <= n <= range.high { found.push(:number(whole(n))) }
    }
    :decimal(numbers) => for amount in amounts {
      if misfit(numbers, hundredths(amount), "").is_empty() {
        found.push(:number(hundredths(amount)))
      }
    }
    :text(lengths) => for text in texts + words {
      if lengths.low <= text.char_count() <= lengths.high { found.push(:text(text)) }
    }
    :named(name) => return sendable(definitions, words, definitions[name].value, room, aliases + 1)
    :nullable(inner) => found = sendable(definitions, words, inner, room, aliases) + [Message.null]
    :list(item, lengths) => {
      var lists: List<List<Message>> = [[]]
      for length in 0..=min(3, lengths.high) {
        if length >= lengths.low { found.append(lists.map(items => Message.list(items))) }
        if length == min(3, lengths.high) { break }

        // One item is as good as another to make up a length, so only the first one varies.
        lists = lists.flat_map(items => {
          options = sendable(definitions, words, item, room - Message.list(items).json().size)
          shortest = options.sorted_by(option => option.json().size).first_items(1)
          (if length == 0 { options[..] } else { shortest }).map(option => items + [option])
        })
      }
    }
    :choice(cases) => for label, payload in cases {
      found.append(match payload {
        some(field) =>
          with_field(definitions, words, [[]], label, field, room).map(it => Message.object(it))
        none => [:text(label)]
      })
    }
    :map(values) => {
      var objects: List<List<Member>> = [[]]
      for key in words + texts.filter(text => not words.has(text))[..1] {
        objects.append(with_field(definitions, words, objects, key, values, room))
      }

      found = objects.map(members => Message.object(members))
    }
    :record(record) => found = with_record(definitions, words, [], record, room)
    :tagged(tag, cases) => for label, record in cases {
      found.append(
        with_record(definitions, words, [Member { label: tag, value: :text(label) }], record, room)
      )
    }
  }

  found.filter(message => message.json().size <= room)
}

fn with_record(
  definitions: Definitions,
  words: [Text],
  start: List<Member>,
  record: Record,
  room: Int,
) -> List<Message> {
  var objects: List<List<Member>> = [start]
  for label, field in record.required {
    objects = with_field(definitions, words, objects, label, field, room)
  }

  for label, field in record.optional {
    objects.append(with_field(definitions, words, objects, label, field, room))
  }

  objects.map(members => Message.object(members))
}

fn with_field(
  definitions: Definitions,
  words: [Text],
  objects: [List<Member>],
  label: Str,
  field: Shape,
  room: Int,
) -> List<List<Member>> {
  objects.flat_map(members => {
    values = sendable(
      definitions,
      words,
      field,
      room - Message.object(members).json().size - label.size - 3,
    )
    values.map(value => members + [Member { label, value }])
  })
}

// The sizes that decide whether examples are left out.
fn predicted_sizes(schema: Schema) -> List<Int> {
  graph = Graph(schema)
  start = Pair { sender: graph.root("s0"), reader: graph.root("r0") }
  search.find_faults(graph, Shortest(graph), start, search.Limits {}).faults.map(it => Int(it.size))
}

// The examples of the second search, which small definitions never need.
fn examples_with_twins(schema: Schema) -> List<Message> {
  graph = Graph(schema)
  sizes = Shortest(graph)
  start = Pair { sender: graph.root("s0"), reader: graph.root("r0") }
  findings = search.find_faults(graph, sizes, start, search.Limits {}, Twins(graph))
  findings.faults.map(it => explain.example(graph, sizes, findings, it) else panic("no example"))
}

type Outcome = readable | unreadable | sends_nothing

fn check_against_model(seed: Int, words: [Text] = labels) -> Outcome {
  definitions = any_definitions(seed, words)
  schema = Schema(definitions)
  verdict = compare.compare(schema, "s0", "r0")
  sizes = verdict.incompatibilities.map(each => (each.example else panic("no example")).json().size)
  expect verdict.is_complete and sizes.is_sorted()
  expect verdict.sends_nothing or sizes == predicted_sizes(schema)
  if not verdict.sends_nothing {
    examples = examples_with_twins(schema)
    expect examples.first().map(it => it.json().size) == sizes.first()
    expect examples.all(
      it => schema.allows(:sender, "s0", it) and not schema.allows(:reader, "r0", it)
    )
  }

  sent = sendable(definitions, words, :named("s0"), max_bytes)
  expect sent.all(message => schema.allows(:sender, "s0", message))
  expect sent.is_empty() or not verdict.sends_nothing

  // If any short message is rejected, then the first example is as short as the shortest of them.
  rejected = sent.filter(message => not schema.allows(:reader, "r0", message))
  expect rejected.map(message => message.json().size).min()
    == sizes.first_where(it => it <= max_bytes)
  if verdict.sends_nothing {
    :sends_nothing
  } else if sizes.is_empty() {
    :readable
  } else {
    :unreadable
  }
}

test "verdicts agree with trying every short message" (seed: u32) {
  for offset in 0..10 { _ = check_against_model(Int(seed) * 20 + offset * 2) }
}

test "they agree on thousands of fixed seeds, which reach every kind of verdict" {
  set_time_limit(120s)
  outcomes = List.filled_by(10_000, seed => check_against_model(seed * 2))
  expect Outcome.all.all(outcome => outcomes.count(each => each == outcome) >= 100)
}

test "they agree when the labels need quotes" {
  set_time_limit(120s)
  for seed in 0..10_000 {
    _ = check_against_model(seed * 2, awkward_words[seed % awkward_words.size])
  }
}

// The rest tests that no incompatibility is missing from a verdict.

// Spells out `levels` of names, since a difference in a shared definition is only listed once.
fn unrolled(definitions: Definitions, shape: Shape, levels: Int) -> Shape {
  match shape {
    :bool | :int(_) | :decimal(_) | :text(_) => shape
    :named(name) => if levels == 0 {
      :bool
    } else {
      unrolled(definitions, definitions[name].value, levels - 1)
    }
    :nullable(inner) => unrolled(definitions, inner, levels).or_null()
    :list(item, lengths) => :list(unrolled(definitions, item, levels), lengths)
    :map(values) => :map(unrolled(definitions, values, levels))
    :record(record) => :record(unrolled_record(definitions, record, levels))
    :tagged(tag, cases) => :tagged(tag, Map.of_pairs(cases.map((label, record) => {
      (label, unrolled_record(definitions, record, levels))
    })))
    :choice(cases) => :choice(Map.of_pairs(cases.map((label, payload) => {
      (label, payload.map(it => unrolled(definitions, it, levels)))
    })))
  }
}

fn unrolled_record(definitions: Definitions, take record: Record, levels: Int) -> Record {
  for _, edit field in record.required { field = unrolled(definitions, field, levels) }
  for _, edit field in record.optional { field = unrolled(definitions, field, levels) }
  record
}

fn outside(range: Range, amount: Int, at: Str) -> List<Text> {
  if amount < range.low {
    ["{at} is too small"]
  } else if amount > range.high {
    ["{at} is too large"]
  } else {
    []
  }
}

fn misfit(numbers: Numbers, amount: Number, at: Str) -> List<Text> {
  if amount.units < numbers.low.units { return ["{at} is too small"] }
  if amount.units > numbers.high.units { return ["{at} is too large"] }
  written = "{amount}"
  if (written.cut('.').1 else "").size > numbers.places { ["{at} has too many places"] } else { [] }
}

// Lists all that a reader has against a message of the sender's. Their shapes have no names.
fn objections(sender: Shape, reader: Shape, message: Message, at: Str = "$") -> List<Text> {
  match (reader, message) {
    (:nullable(_), :null) => []
    (:nullable(inner), _) => if inner == shape.nothing() {
      ["{at} isn't null"]
    } else {
      objections(sender, inner, message, at)
    }
    (_, :null) => ["{at} is null"]
    (:bool, :bool(_)) => []
    (:int(range), :number(amount)) => misfit(number.integers(range), amount, at)
    (:decimal(numbers), :number(amount)) => misfit(numbers, amount, at)
    (:text(lengths), :text(text)) => outside(lengths, text.char_count(), at)
    (:list(item, lengths), :list(items)) => {
      :list(sent, _) = sender.without_null() else panic("the sender sent a list")
      outside(lengths, items.size, at) + items.flat_map(it => objections(sent, item, it, "{at}[]"))
    }
    (:choice(cases), :text(label)) => if cases.get(label) is some(none) {
      []
    } else {
      ["{at} is no case"]
    }
    (_, :object(members)) => object_objections(
      untagged(sender.without_null(), members),
      untagged(reader, members),
      members,
      at,
    )
    else => ["{at} doesn't fit"]
  }
}

// To one object, a tagged choice is a record: the case that it names, or else just the tag.
fn untagged(shape: Shape, members: [Member]) -> Shape {
  :tagged(tag, cases) = shape else return shape
  var record = Record { ignores_unknown: true }
  for label, case in cases {
    if members.has(Member { label: tag, value: :text(label) }) { record = case }
  }

  record.required[tag] = :choice(Map<Text, Shape?>.of(cases.keys(), label => (label, none)))
  :record(record)
}

fn object_objections(sender: Shape, reader: Shape, members: [Member], at: Str) -> List<Text> {
  match (reader, members) {
    (:record(record), _) => {
      missing = record.required.keys().filter(label => members.all(it => it.label != label))
      missing.map(label => "{at} lacks {label}")
        + members.flat_map(member => match record.field(member.label) {
          some(field) => member_objections(sender, field, member, "{at}.{member.label}")
          none => if record.ignores_unknown {
            []
          } else {
            ["{at} has {undeclared(sender, member)}"]
          }
        })
    }
    (:map(values), _) => members.flat_map(member => {
      member_objections(sender, values, member, "{at}.{undeclared(sender, member)}")
    })
    (:choice(cases), [member]) => match cases.get(member.label) {
      some(some(payload)) => member_objections(sender, payload, member, "{at}.{member.label}")
      else => ["{at} has {undeclared(sender, member)}", "{at} doesn't fit"]
    }
    else => ["{at} doesn't fit"]
  }
}

// Names a key that the reader doesn't declare. All those that a map sends are one part of it.
fn undeclared(sender: Shape, member: Member) -> Text {
  if sender is :map(_) { "*" } else { member.label }
}

fn member_objections(sender: Shape, reader: Shape, member: Member, at: Str) -> List<Text> {
  sent: Shape? = match sender {
    :map(values) => values
    :record(record) => record.field(member.label)
    :choice(cases) => cases[member.label]
    else => none
  }

  objections(sent else panic("the sender has the field"), reader, member.value, at)
}

fn check_nothing_is_missing(seed: Int, words: [Text] = labels) {
  written = any_definitions(seed, words)
  definitions: Definitions = Map.of([name_of("s", 0), name_of("r", 0)], name => {
    (name, Frozen.of(unrolled(written, written[name].value, 1)))
  })

  (sender, reader) = (definitions["s0"].value, definitions["r0"].value)
  verdict = compare.compare(Schema(definitions), "s0", "r0")
  shown = verdict.incompatibilities.flat_map(
    each => objections(sender, reader, each.example else panic("no example"))
  )
  for message in sendable(definitions, words, :named("s0"), max_bytes) {
    for objection in objections(sender, reader, message) { expect shown.has(objection) }
  }
}

test "whatever a reader has against a short message, an example shows it" (seed: u32) {
  for offset in 0..10 { check_nothing_is_missing(Int(seed) * 20 + offset * 2) }
}

test "an example shows it on thousands of fixed seeds too" {
  set_time_limit(120s)
  for seed in 0..6000 { check_nothing_is_missing(seed * 2) }
}

test "an example shows it when the labels need quotes" {
  set_time_limit(120s)
  for seed in 0..6000 {
    check_nothing_is_missing(seed * 2, awkward_words[seed % awkward_words.size])
  }
}
