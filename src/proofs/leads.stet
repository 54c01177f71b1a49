// Why the leads of records and choices miss nothing.
part of leads

spec fn has_fault(leads: [Lead]) -> Bool {
  any lead in leads { lead.target is :fault(_) }
}

spec fn has_pair(leads: [Lead], sender: Id, reader: Id) -> Bool {
  any lead in leads {
    lead.target is (:part(_, pair) | :case(pair))
      and pair.sender == sender
      and pair.reader == reader
  }
}

spec fn cover_missing(sent: Fields, read: Fields, leads: [Lead]) -> Bool {
  every label, _ in read.required {
    sent.required.has(label) or read.tag == label or has_fault(leads)
  }
}

spec fn cover_field(field: Id, read: Fields, label: Text, leads: [Lead]) -> Bool {
  if read.tag == label { return true }
  reader = read.get(label) else return read.ignores_unknown or has_fault(leads)
  has_pair(leads, field, reader)
}

spec fn cover_record(sizes: Shortest, sent: Fields, read: Fields, leads: [Lead]) -> Bool {
  cover_missing(sent, read, leads)
    and (every label, field in sent.required { cover_field(field, read, label, leads) })
    and (every label: Text {
      if sent.map_values is some(values) and sizes.is_settled(values) {
        cover_field(values, read, label, leads)
      }
    })
    and every label, field in sent.optional {
      not sizes.is_settled(field) or cover_field(field, read, label, leads)
    }
}

spec fn has_twin(twins: Twins, read: Tagged, labels: [Str], label: Text) -> Bool {
  read.cases.get(label) is some(case) and any other in labels {
    read.cases.get(other) is some(twin) and twins.first_like(twin) == twins.first_like(case)
  }
}

spec fn cover_cases(graph: Graph, twins: Twins, field: Id, read: Tagged, labels: [Str]) -> Bool {
  every label, _ in read.cases {
    has_twin(twins, read, labels, label) or not graph.permits(:sender, field, :text(label))
  }
}

spec fn cover_tag(
  graph: Graph,
  sizes: Shortest,
  twins: Twins,
  sender: Id,
  sent: Fields,
  read: Tagged,
  leads: [Lead],
) -> Bool {
  field = sent.required.get(read.tag) else return has_fault(leads)
  if not sizes.is_settled(field) { return true }
  has_pair(leads, field, read.labels) and every label, case in read.cases {
    if graph.permits(:sender, field, :text(label)) {
      any twin: Id {
        has_pair(leads, sender, twin) and twins.first_like(twin) == twins.first_like(case)
      }
    }
  }
}

spec fn are_harmless(graph: Graph, pair: Pair, leads: [Lead], message: Message) -> Bool {
  every lead in leads {
    lead.target.is_harmless_below(graph, pair.rank(graph, message))
  }
}

proof fn cases_miss_nothing(graph: Graph, sizes: Shortest, pair: Pair, leads: [Lead]) {
  require sizes.misses_no_message(graph)
  require graph.nodes.get(Int(pair.sender)) is some(:choice(cases) | :tagged(Tagged { cases, .. }))
    and every _, case in cases {
      not sizes.is_settled(case) or has_pair(leads, case, pair.reader)
    }

  claim miss_nothing(graph, pair, leads)
}

proof fn empty_text_is_read(graph: Graph, pair: Pair, case: Id) {
  require graph.nodes.get(Int(pair.sender)) is some(:text(sent)) and sent.high == 0
  require graph.nodes.get(Int(pair.reader)) is some(:choice(cases)) and cases.get("") == case
  require graph.nodes.get(Int(case)) is some(:word(""))
  claim every message: Message { pair.agrees_on(graph, message) } by {
    if message is :text(text) and text.char_count() == 0 {
      prove text.size == 0
      prove text == ""
      prove graph.permits(:reader, case, message)
    }
  }
}

proof fn records_miss_nothing(graph: Graph, sizes: Shortest, pair: Pair, leads: [Lead]) {
  require sizes.misses_no_message(graph)
  require graph.nodes.get(Int(pair.sender)) is some(:record(sent))
    and graph.nodes.get(Int(pair.reader)) is some(:record(read))
    and cover_record(sizes, sent, read, leads)
  claim miss_nothing(graph, pair, leads)
}

proof fn tags_miss_nothing(graph: Graph, sizes: Shortest, twins: Twins, pair: Pair, leads: [Lead]) {
  require sizes.misses_no_message(graph), twins.are_alike(graph)
  require graph.nodes.get(Int(pair.sender)) is some(:record(sent))
    and graph.nodes.get(Int(pair.reader)) is some(:tagged(read))
    and cover_tag(graph, sizes, twins, pair.sender, sent, read, leads)
  claim miss_nothing(graph, pair, leads)

  prove every message: Message {
    if graph.permits(:sender, pair.sender, message) and are_harmless(graph, pair, leads, message) {
      graph.permits(:reader, pair.reader, message)
    }
  } by {
    if graph.nodes[pair.sender] is :record(sent)
        and graph.nodes[pair.reader] is :tagged(read)
        and message is :object(members)
        and sent.required.get(read.tag) is some(field)
        and members.first_where(each => each.label == read.tag) is some(tag) {
      prove graph.permits(:sender, field, tag.value)
      prove Pair { sender: field, reader: read.labels }.agrees_on(graph, tag.value)
      prove tag.value is :text(label)
        and read.cases.has(label)
        and tag_value(members, read.tag) == label
      prove every twin: Id {
        if has_pair(leads, pair.sender, twin) and graph.layer(twin) == 0 {
          Pair { ..pair, reader: twin }.agrees_on(graph, message)
        }
      }
    }
  }
}
