// Compares one node of the sender's with one of the reader's, without going into their parts.
part proofs/leads

import ./graph { Fields, Graph, Id, Node, Tagged, top_layer }
import ./message { Message, tag_value }
import ./number { Number }
import ./range { Lengths }
import ./shape { max_label_length }
import ./shortest { Bytes, Shortest }
import ./spare
import ./twins { Twins }

pub data Pair { sender: Id, reader: Id }

// A way to have the reader's node reject a value of the sender's. The first four happen to the
// sender's shortest value, and each of the others says what to send instead.
pub type Fault =
  | wrong_type
  | unknown_case
  | word_length
  | missing_field(Str)
  // These two are reported alike. A field's label is borrowed from a definition, since copying a
  // long one for every lead would be slow. A map's key is made up, so the fault has to own it.
  | unknown_field(Str)
  | unknown_key(Text)
  | unknown_word(Text)
  | null
  | number(Number)
  | text_length(Int)
  | list_length(Int)

// From a value to one that's inside it, or to the same one with more known about it.
pub type Step =
  | field(Str)
  | item
  | not_null       // The value isn't null, which the reader would have accepted.
  | tag(Box<Tag>)  // The object has this tag, which picks one of the reader's cases.

pub data Tag { field: Str, label: Str }

pub fn Step.goes_inside(self) -> Bool { self is (:field(_) | :item) }

pub type Target =
  | fault(Fault)
  | part(Step, Pair)  // what that step leads to, which that pair has to agree on
  | case(Pair)        // the same value, as one of a node's alternatives

// Something that makes the reader reject a value, or that may. `size` is that of the sender's
// shortest value that goes this way.
pub data Lead { size: Bytes, target: Target }

// For a sender's field and a tagged choice that reads it as its tag, the labels that it may be. Of
// cases that are twins, only the one with the shortest label is there.
type TagLabels = Map<Pair, List<Str>>

// For a reader's choice and a length, the shortest such text that isn't one of its words.
type SpareTexts = Map<(Id, Int), Text?>

// What `find` remembers during one search, since many pairs would work it out again.
pub data Cache { tag_labels: TagLabels = Map(), spare_texts: SpareTexts = Map() }

pub spec fn Pair.agrees_on(self, graph: Graph, message: Message) -> Bool {
  not graph.permits(:sender, @sender, message) or graph.permits(:reader, @reader, message)
}

// This gets smaller along each lead. One that goes to an alternative has the same message and a
// lower layer. One that goes to a part of the message has fewer values, but both of its layers may
// be higher, so a value has to count for more than any two layers.
pub spec fn Pair.rank(self, graph: Graph, message: Message) -> Int {
  (2 * top_layer + 1) * message.value_count() + graph.layer(@sender) + graph.layer(@reader)
}

pub spec fn Pair.agrees_below(self, graph: Graph, rank: Int) -> Bool {
  every message: Message { @rank(graph, message) >= rank or @agrees_on(graph, message) }
}

pub spec fn Target.is_harmless_below(self, graph: Graph, rank: Int) -> Bool {
  match self {
    :fault(_) => false
    :part(_, pair) | :case(pair) => pair.agrees_below(graph, rank)
  }
}

// If the pair disagrees on a message, one of the leads is a fault or goes to a smaller
// disagreement.
pub spec fn miss_nothing(graph: Graph, pair: Pair, leads: [Lead]) -> Bool {
  every message: Message {
    pair.agrees_on(graph, message) or any lead in leads {
      not lead.target.is_harmless_below(graph, pair.rank(graph, message))
    }
  }
}

// The labels that are remembered for a field leave out no case that it may name, except twins.
pub spec fn are_complete(graph: Graph, twins: Twins, tag_labels: TagLabels) -> Bool {
  every pair, labels in tag_labels {
    if graph.nodes.get(Int(pair.reader)) is some(:tagged(read)) {
      cover_cases(graph, twins, pair.sender, read, labels)
    }
  }
}

// Returns every way in which the reader might reject what the sender sends. The sender's node has
// to have a message, and so does the sender's node in each lead.
pub fn find(
  take graph: read Graph,
  sizes: Shortest,
  twins: Twins,
  edit cache: Cache,
  pair: Pair,
) -> List<Lead> {
  proved require sizes.misses_no_message(graph)
  proved require twins.are_alike(graph) and are_complete(graph, twins, cache.tag_labels)
  claim miss_nothing(graph, pair, result) and are_complete(graph, twins, cache.tag_labels)

  size = sizes.known_size(pair.sender)
  match (graph.nodes[pair.sender], graph.nodes[pair.reader]) {
    (:nullable(inner), :nullable(_)) => alternative_leads(sizes, [inner], pair.reader)
    (:nullable(inner), _) =>
      [fault(shortest.null_size, :null)] + alternative_leads(sizes, [inner], pair.reader)
    (_, :nullable(reader)) if not graph.nodes[reader].is_nothing() => [
      Lead { size, target: :part(:not_null, Pair { ..pair, reader }) },
    ]
    (:bool, :bool) => []
    (:number(sent), :number(read)) => sent.shortest_outside(read)
      .map(number => fault(shortest.number_size(number), :number(number)))
    (:text(sent), :text(read)) =>
      sent.outside(read).map(part => fault(shortest.text_size(part.low), :text_length(part.low)))
    (:word(word), :text(read)) => if read.has(word.char_count()) {
      []
    } else {
      [fault(size, :word_length)]
    }
    (:word(sent), :word(read)) => if sent == read { [] } else { [fault(size, :unknown_case)] }
    (:list(item, sent), :list(read_item, read)) =>
      list_leads(sizes, Pair { sender: item, reader: read_item }, sent, read)
    (:record(sent), :record(read)) => {
      leads = record_leads(sizes, size, sent, read)
      proof records_miss_nothing(graph, sizes, pair, leads)
      leads
    }
    (:choice(cases), :choice(_) | :tagged(_) | :record(_) | :text(_) | :word(_)) => {
      leads = alternative_leads(sizes, cases.values(), pair.reader)
      proof cases_miss_nothing(graph, sizes, pair, leads)
      leads
    }
    (:tagged(sent), :choice(_) | :tagged(_) | :record(_)) => {
      leads = alternative_leads(sizes, sent.cases.values(), pair.reader)
      proof cases_miss_nothing(graph, sizes, pair, leads)
      leads
    }
    (:record(sent), :tagged(read)) => {
      leads = tag_leads(graph, sizes, twins, edit cache.tag_labels, pair, sent, read)
      proof tags_miss_nothing(graph, sizes, twins, pair, leads)
      leads
    }
    (:word(word), :choice(cases)) => [case_lead(size, pair, cases.get(word))]
    (:record(sent), :choice(cases)) if sent.required.is_empty() =>
      [fault(size, :unknown_case)] + lone_field_leads(graph, sizes, sent, cases)
    (:record(sent), :choice(cases)) => {
      // With several required fields, no value is a case at all.
      case = if sent.required.size == 1 { cases.get(sent.required.key_at(0)) } else { none }
      [case_lead(size, pair, case)]
    }
    (:text(sent), :choice(cases)) => if sent.high == 0 and has_word(graph, cases, "") {
      proof empty_text_is_read(graph, pair, cases[""])
      []
    } else {
      [text_fault(graph, edit cache.spare_texts, sent, pair.reader, cases)]
    }
    else => [fault(size, :wrong_type)]
  }
}

// How many fields and cases `find` looks at, besides those that it's sure to make leads of.
pub fn cost(graph: Graph, cache: Cache, pair: Pair) -> Int {
  match (graph.nodes[pair.sender], graph.nodes[pair.reader]) {
    (:record(sent), :tagged(read)) => {
      field = sent.get(read.tag) else return 0
      if cache.tag_labels.has(Pair { ..pair, sender: field }) { return 0 }
      tag = graph.nodes[graph.without_null(field)]
      if tag is :text(_) { read.cases.size } else { tag.width() }
    }
    (:record(sent), reader) if sent.map_values is not none => reader.width()
    (sender, _) => sender.width()
  }
}

// The size of one of the sender's objects, to which a lead may add a member.
data ObjectSize { bytes: Bytes, is_empty: Bool }

const empty_object = ObjectSize { bytes: `{}`.size, is_empty: true }

fn ObjectSize.with_member(self, label: Str, value_size: Bytes) -> Bytes {
  // A member's size includes a comma, which the first one doesn't need.
  shortest.bytes(@bytes + shortest.member_size(label, value_size) - Int(@is_empty))
}

fn fault(size: Bytes, take why: Fault) -> Lead { Lead { size, target: :fault(why) } }

// The reader has to accept each of the sender's alternatives.
fn alternative_leads(sizes: Shortest, alternatives: [Id], reader: Id) -> List<Lead> {
  claim every sender in alternatives {
    not sizes.is_settled(sender) or has_pair(result, sender, reader)
  }

  alternatives.filter_map(sender => {
    Lead { size: try sizes.size(sender), target: :case(Pair { sender, reader }) }
  })
}

fn case_lead(size: Bytes, pair: Pair, reader_case: Id?) -> Lead {
  reader = reader_case else return fault(size, :unknown_case)
  Lead { size, target: :case(Pair { ..pair, reader }) }
}

fn has_word(graph: Graph, cases: Map<Str, Id>, label: Str) -> Bool {
  cases.get(label) is some(case) and graph.nodes[case] is :word(_)
}

// Sends the shortest text that's none of the reader's cases.
fn text_fault(
  graph: Graph,
  edit spare_texts: SpareTexts,
  sent: Lengths,
  reader: Id,
  cases: Map<Str, Id>,
) -> Lead {
  claim result.target is :fault(_)

  if sent.low > max_label_length or not has_word(graph, cases, shortest.text_of(sent.low)) {
    return fault(shortest.text_size(sent.low), :unknown_case)
  }

  text = spare.shortest_among(sent, length => spare_texts.get_or_insert_by((reader, length), () => {
    spare.of_length(length, word => has_word(graph, cases, word))
  }))

  fault(shortest.word_size(text), :unknown_word(text))
}

// A record with no required field can send any one of its fields alone, as a case is sent.
fn lone_field_leads(
  graph: Graph,
  sizes: Shortest,
  sent: Fields,
  cases: Map<Str, Id>,
) -> List<Lead> {
  var fields = sent.optional.map((label, field) => (label, field))

  // A map can send the label of each case that's an object.
  if sent.map_values is some(values) {
    for label, case in cases {
      if graph.nodes[case] is :record(_) { fields.push((label, values)) }
    }
  }

  var leads = fields.filter_map(((label, field)) => {
    size = empty_object.with_member(label, try sizes.size(field))
    if cases.get(label) is some(case) and graph.nodes[case] is :record(read) {
      Lead { size, target: try field_target(label, field, read) }
    } else {
      fault(size, :unknown_field(label))
    }
  })

  // All the other keys of a map are rejected alike, so the shortest stands for them.
  if sent.map_values is some(values) and sizes.size(values) is some(value_size) {
    key = spare.key(it => cases.has(it) and not has_word(graph, cases, it))
    leads.push(key_fault(empty_object, key, value_size))
  }

  leads
}

fn key_fault(object: ObjectSize, take key: Text, value_size: Bytes) -> Lead {
  size = object.with_member(key, value_size)
  fault(size, :unknown_key(key))
}

// For a record or a map that's read by a tagged choice. Its fields don't depend on each other, so
// whatever its tag is, the others may be anything that the sender allows.
fn tag_leads(
  take graph: read Graph,
  sizes: Shortest,
  twins: Twins,
  edit tag_labels: TagLabels,
  pair: Pair,
  sent: Fields,
  take read: read Tagged,
) -> List<Lead> {
  proved require identical(graph.nodes.get(Int(pair.reader)), some(Node.tagged(read)))
  proved require are_complete(graph, twins, tag_labels)
  claim are_complete(graph, twins, tag_labels)
    and cover_tag(graph, sizes, twins, pair.sender, sent, read, result)

  size = sizes.known_size(pair.sender)
  var leads = List<Lead>()
  if not sent.required.has(read.tag) { leads.push(fault(size, :missing_field(read.tag))) }
  field = sent.get(read.tag) else return leads
  shortest_tag = sizes.size(field) else return leads
  object = ObjectSize { bytes: size, is_empty: sent.required.is_empty() }
  with_tag = if sent.required.has(read.tag) {
    size
  } else {
    object.with_member(read.tag, shortest_tag)
  }

  // The tag has to name a case.
  leads.push(Lead {
    size: with_tag,
    target: :part(:field(read.tag), Pair { sender: field, reader: read.labels }),
  })

  // Each case that it may name has to accept the rest of the object.
  key = Pair { ..pair, sender: field }
  if not tag_labels.has(key) {
    tag_labels[key] = without_twins(twins, read, named_cases(graph, field, read))
  }

  for at, label in tag_labels[key] {
    invariant (sent.required.has(read.tag) or has_fault(leads))
      and has_pair(leads, field, read.labels)
    invariant every done in tag_labels[key][..at] {
      read.cases.get(done) is some(case) and has_pair(leads, pair.sender, case)
    }

    step = Step.tag(Box.of(Tag { field: read.tag, label }))
    leads.push(Lead {
      size: shortest.bytes(with_tag - shortest_tag + shortest.word_size(label)),
      target: :part(step, Pair { ..pair, reader: read.cases[label] }),
    })
  }

  leads
}

// Returns the labels of the reader's cases that the sender's `field` may be.
fn named_cases(graph: Graph, field: Id, read: Tagged) -> List<Str> {
  claim every label, _ in read.cases {
    result.has(label) or not graph.permits(:sender, field, :text(label))
  }

  sent = graph.without_null(field)
  match graph.nodes[sent] {
    :word(word) => if read.cases.has(word) { [word] } else { [] }
    :text(lengths) => read.cases.keys().filter(label => lengths.has(label.char_count()))
    :choice(cases) => {
      prove every label, _ in read.cases {
        if graph.permits(:sender, field, :text(label)) {
          cases.get(label) is some(case) and graph.nodes.get(Int(case)) is some(:word(_))
        }
      }

      cases.keys().filter(label => read.cases.has(label) and graph.nodes[cases[label]] is :word(_))
    }
    else => []
  }
}

// Of the labels whose cases are twins, keeps the shortest.
fn without_twins(twins: Twins, read: Tagged, labels: [Str]) -> List<Str> {
  from labels
  claim every label in labels { has_twin(twins, read, result, label) }

  var kept = Map<Id, Str>()
  for at, label in labels {
    invariant every first, other in kept {
      read.cases.get(other) is some(case) and twins.first_like(case) == first
    }

    invariant every done in labels[..at] {
      read.cases.get(done) is some(case) and kept.has(twins.first_like(case))
    }

    case = twins.first_like(read.cases[label])
    if not kept.has(case) or shortest.word_size(label) < shortest.word_size(kept[case]) {
      kept[case] = label
    }
  }

  kept.values()
}

fn list_leads(sizes: Shortest, items: Pair, sent: Lengths, read: Lengths) -> List<Lead> {
  item_size = sizes.size(items.sender) else {
    // There's no item to send, so the list is always empty.
    return if read.has(0) { [] } else { [fault("[]".size, :list_length(0))] }
  }

  var leads = sent.outside(read).map(part => {
    fault(shortest.list_size(part.low, item_size), :list_length(part.low))
  })

  if sent.high > 0 {
    size = shortest.list_size(max(sent.low, 1), item_size)
    leads.push(Lead { size, target: :part(:item, items) })
  }

  leads
}

// `size` is that of the sender's shortest record, which has only its required fields.
fn record_leads(sizes: Shortest, size: Bytes, sent: Fields, read: Fields) -> List<Lead> {
  claim cover_record(sizes, sent, read, result)

  var leads = List<Lead>()
  for label, _ in read.required {
    invariant every other, _ in read.required {
      _rest.has(other) or sent.required.has(other) or read.tag == other or has_fault(leads)
    }

    if not sent.required.has(label) and read.tag != label {
      leads.push(fault(size, :missing_field(label)))
    }
  }

  for label, field in sent.required {
    invariant cover_missing(sent, read, leads)
    invariant every other, id in sent.required {
      _rest.has(other) or cover_field(id, read, other, leads)
    }

    if field_target(label, field, read) is some(target) { leads.push(Lead { size, target }) }
  }

  // If the reader is a tagged case, the object already has its tag, which `tag_leads` has counted.
  object = ObjectSize { bytes: size, is_empty: sent.required.is_empty() and read.tag is none }
  for label, field in sent.optional {
    invariant cover_missing(sent, read, leads)
    invariant every other, id in sent.required { cover_field(id, read, other, leads) }
    invariant every other, id in sent.optional {
      _rest.has(other) or not sizes.is_settled(id) or cover_field(id, read, other, leads)
    }

    value_size = sizes.size(field) else continue
    target = field_target(label, field, read) else continue
    leads.push(Lead { size: object.with_member(label, value_size), target })
  }

  if sent.map_values is some(values) { leads.append(map_leads(sizes, object, values, read)) }

  leads
}

// A map may send each field that the reader declares, and keys that it doesn't.
fn map_leads(sizes: Shortest, object: ObjectSize, values: Id, read: Fields) -> List<Lead> {
  claim if sizes.is_settled(values) {
    every label: Text { cover_field(values, read, label, result) }
  }

  value_size = sizes.size(values) else return []
  var leads = List<Lead>()
  declared = read.required.keys() + read.optional.keys()
  for at, label in declared {
    invariant every done in declared[..at] { cover_field(values, read, done, leads) }

    size = object.with_member(label, value_size)
    leads.push(Lead { size, target: field_target(label, values, read) else continue })
  }

  // The shortest key that the reader doesn't declare stands for them all. A map declares none.
  if read.map_values is some(reader) {
    size = object.with_member("", value_size)
    leads.push(Lead { size, target: :part(:field(""), Pair { sender: values, reader }) })
  } else if not read.ignores_unknown {
    key = spare.key(it => read.get(it) is not none)
    leads.push(key_fault(object, key, value_size))
  }

  leads
}

// Returns none if the reader ignores the field, or leaves it to its choice because it's the tag. A
// map has a node for any label.
fn field_target(label: Str, field: Id, read: Fields) -> Target? {
  if read.tag == label { return none }
  match read.get(label) {
    some(reader) => :part(:field(label), Pair { sender: field, reader })
    none => if read.ignores_unknown { none } else { :fault(:unknown_field(label)) }
  }
}
