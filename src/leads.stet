// Compares one node of the sender's with one of the reader's, without going into their parts.
part leads/records, leads/tags, proofs/leads

import ./graph { Fields, Graph, Id, Node, Tagged, top_layer }
import ./message { Message, tag_value }
import ./number { Number }
import ./range { Lengths }
import ./shape { max_label_length }
import ./shortest { Bytes, Shortest }
import ./spare
import ./twins { Twins }

pub data Pair { sender: Id, reader: Id }

// A way to have the reader's node reject a value of the sender's. The first four happen to the
// sender's shortest value, and each of the others says what to send instead.
pub type Fault =
  | wrong_type
  | unknown_case
  | word_length
  | missing_field(Str)
  // These two are reported alike. A field's label is borrowed from a definition, since copying a
  // long one for every lead would be slow. A map's key is made up, so the fault has to own it.
  | unknown_field(Str)
  | unknown_key(Text)
  | unknown_word(Text)
  | null
  | number(Number)
  | text_length(Int)
  | list_length(Int)

// From a value to one that's inside it, or to the same one with more known about it.
pub type Step =
  | field(Str)
  | item
  | not_null       // The value isn't null, which the reader would have accepted.
  | tag(Box<Tag>)  // The object has this tag, which picks one of the reader's cases.

pub data Tag { field: Str, label: Str }

pub fn Step.goes_inside(self) -> Bool { self is (:field(_) | :item) }

pub type Target =
  | fault(Fault)
  | part(Step, Pair)  // what that step leads to, which that pair has to agree on
  | case(Pair)        // the same value, as one of a node's alternatives

// Something that makes the reader reject a value, or that may. `size` is that of the sender's
// shortest value that goes this way.
pub data Lead { size: Bytes, target: Target }

// For a reader's choice and a length, the shortest such text that isn't one of its words.
type SpareTexts = Map<(Id, Int), Text?>

// What `find` remembers during one search, since many pairs would work it out again.
pub data Cache { tag_labels: TagLabels = Map(), spare_texts: SpareTexts = Map() }

pub spec fn Pair.agrees_on(self, graph: Graph, message: Message) -> Bool {
  not graph.permits(:sender, @sender, message) or graph.permits(:reader, @reader, message)
}

// This gets smaller along each lead. One that goes to an alternative has the same message and a
// lower layer. One that goes to a part of the message has fewer values, but both of its layers may
// be higher, so a value has to count for more than any two layers.
pub spec fn Pair.rank(self, graph: Graph, message: Message) -> Int {
  (2 * top_layer + 1) * message.value_count() + graph.layer(@sender) + graph.layer(@reader)
}

pub spec fn Pair.agrees_below(self, graph: Graph, rank: Int) -> Bool {
  every message: Message { @rank(graph, message) >= rank or @agrees_on(graph, message) }
}

pub spec fn Target.is_harmless_below(self, graph: Graph, rank: Int) -> Bool {
  match self {
    :fault(_) => false
    :part(_, pair) | :case(pair) => pair.agrees_below(graph, rank)
  }
}

// If the pair disagrees on a message, one of the leads is a fault or goes to a smaller
// disagreement.
pub spec fn miss_nothing(graph: Graph, pair: Pair, leads: [Lead]) -> Bool {
  every message: Message {
    pair.agrees_on(graph, message) or any lead in leads {
      not lead.target.is_harmless_below(graph, pair.rank(graph, message))
    }
  }
}

// Returns every way in which the reader might reject what the sender sends. The sender's node has
// to have a message, and so does the sender's node in each lead.
pub fn find(
  take graph: read Graph,
  sizes: Shortest,
  twins: Twins,
  edit cache: Cache,
  pair: Pair,
) -> List<Lead> {
  proved require sizes.misses_no_message(graph)
  proved require twins.are_alike(graph) and are_complete(graph, twins, cache.tag_labels)
  claim miss_nothing(graph, pair, result) and are_complete(graph, twins, cache.tag_labels)

  size = sizes.known_size(pair.sender)
  match (graph.nodes[pair.sender], graph.nodes[pair.reader]) {
    (:nullable(inner), :nullable(_)) => alternative_leads(sizes, [inner], pair.reader)
    (:nullable(inner), _) =>
      [fault(shortest.null_size, :null)] + alternative_leads(sizes, [inner], pair.reader)
    (_, :nullable(reader)) if not graph.nodes[reader].is_nothing() => [
      Lead { size, target: :part(:not_null, Pair { ..pair, reader }) },
    ]
    (:bool, :bool) => []
    (:number(sent), :number(read)) => sent.shortest_outside(read)
      .map(number => fault(shortest.number_size(number), :number(number)))
    (:text(sent), :text(read)) =>
      sent.outside(read).map(part => fault(shortest.text_size(part.low), :text_length(part.low)))
    (:word(word), :text(read)) => if read.has(word.char_count()) {
      []
    } else {
      [fault(size, :word_length)]
    }
    (:word(sent), :word(read)) => if sent == read { [] } else { [fault(size, :unknown_case)] }
    (:list(item, sent), :list(read_item, read)) =>
      list_leads(sizes, Pair { sender: item, reader: read_item }, sent, read)
    (:record(sent), :record(read)) => {
      leads = record_leads(sizes, size, sent, read)
      proof records_miss_nothing(graph, sizes, pair, leads)
      leads
    }
    (:choice(cases), :choice(_) | :tagged(_) | :record(_) | :text(_) | :word(_)) => {
      leads = alternative_leads(sizes, cases.values(), pair.reader)
      proof cases_miss_nothing(graph, sizes, pair, leads)
      leads
    }
    (:tagged(sent), :choice(_) | :tagged(_) | :record(_)) => {
      leads = alternative_leads(sizes, sent.cases.values(), pair.reader)
      proof cases_miss_nothing(graph, sizes, pair, leads)
      leads
    }
    (:record(sent), :tagged(read)) => {
      leads = tag_leads(graph, sizes, twins, edit cache.tag_labels, pair, sent, read)
      proof tags_miss_nothing(graph, sizes, twins, pair, leads)
      leads
    }
    (:word(word), :choice(cases)) => [case_lead(size, pair, cases.get(word))]
    (:record(sent), :choice(cases)) if sent.required.is_empty() =>
      [fault(size, :unknown_case)] + lone_field_leads(graph, sizes, sent, cases)
    (:record(sent), :choice(cases)) => {
      // With several required fields, no value is a case at all.
      case = if sent.required.size == 1 { cases.get(sent.required.key_at(0)) } else { none }
      [case_lead(size, pair, case)]
    }
    (:text(sent), :choice(cases)) => if sent.high == 0 and has_word(graph, cases, "") {
      proof empty_text_is_read(graph, pair, cases[""])
      []
    } else {
      [text_fault(graph, edit cache.spare_texts, sent, pair.reader, cases)]
    }
    else => [fault(size, :wrong_type)]
  }
}

// How many fields and cases `find` looks at, besides those that it's sure to make leads of.
pub fn cost(graph: Graph, cache: Cache, pair: Pair) -> Int {
  match (graph.nodes[pair.sender], graph.nodes[pair.reader]) {
    (:record(sent), :tagged(read)) => {
      field = sent.get(read.tag) else return 0
      if cache.tag_labels.has(Pair { ..pair, sender: field }) { return 0 }
      tag = graph.nodes[graph.without_null(field)]
      if tag is :text(_) { read.cases.size } else { tag.width() }
    }
    (:record(sent), reader) if sent.map_values is not none => reader.width()
    (sender, _) => sender.width()
  }
}

fn fault(size: Bytes, take why: Fault) -> Lead { Lead { size, target: :fault(why) } }

// The reader has to accept each of the sender's alternatives.
fn alternative_leads(sizes: Shortest, alternatives: [Id], reader: Id) -> List<Lead> {
  claim every sender in alternatives {
    not sizes.is_settled(sender) or has_pair(result, sender, reader)
  }

  alternatives.filter_map(sender => {
    Lead { size: try sizes.size(sender), target: :case(Pair { sender, reader }) }
  })
}

fn case_lead(size: Bytes, pair: Pair, reader_case: Id?) -> Lead {
  reader = reader_case else return fault(size, :unknown_case)
  Lead { size, target: :case(Pair { ..pair, reader }) }
}

fn has_word(graph: Graph, cases: Map<Str, Id>, label: Str) -> Bool {
  cases.get(label) is some(case) and graph.nodes[case] is :word(_)
}

// Sends the shortest text that's none of the reader's cases.
fn text_fault(
  graph: Graph,
  edit spare_texts: SpareTexts,
  sent: Lengths,
  reader: Id,
  cases: Map<Str, Id>,
) -> Lead {
  claim result.target is :fault(_)

  if sent.low > max_label_length or not has_word(graph, cases, shortest.text_of(sent.low)) {
    return fault(shortest.text_size(sent.low), :unknown_case)
  }

  text = spare.shortest_among(sent, length => spare_texts.get_or_insert_by((reader, length), () => {
    spare.of_length(length, word => has_word(graph, cases, word))
  }))

  fault(shortest.word_size(text), :unknown_word(text))
}

fn list_leads(sizes: Shortest, items: Pair, sent: Lengths, read: Lengths) -> List<Lead> {
  item_size = sizes.size(items.sender) else {
    // There's no item to send, so the list is always empty.
    return if read.has(0) { [] } else { [fault("[]".size, :list_length(0))] }
  }

  var leads = sent.outside(read).map(part => {
    fault(shortest.list_size(part.low, item_size), :list_length(part.low))
  })

  if sent.high > 0 {
    size = shortest.list_size(max(sent.low, 1), item_size)
    leads.push(Lead { size, target: :part(:item, items) })
  }

  leads
}
