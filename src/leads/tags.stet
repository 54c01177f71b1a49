// The leads of a record or a map that's read by a tagged choice.
part of leads

// For a sender's field and a tagged choice that reads it as its tag, the labels that it may be. Of
// cases that are twins, only the one with the shortest label is there.
type TagLabels = Map<Pair, List<Str>>

// The labels that are remembered for a field leave out no case that it may name, except twins.
pub spec fn are_complete(graph: Graph, twins: Twins, tag_labels: TagLabels) -> Bool {
  every pair, labels in tag_labels {
    if graph.nodes.get(Int(pair.reader)) is some(:tagged(read)) {
      cover_cases(graph, twins, pair.sender, read, labels)
    }
  }
}

// An object's fields don't depend on each other, so whatever its tag is, the others may be anything
// that the sender allows.
fn tag_leads(
  take graph: read Graph,
  sizes: Shortest,
  twins: Twins,
  edit tag_labels: TagLabels,
  pair: Pair,
  sent: Fields,
  take read: read Tagged,
) -> List<Lead> {
  proved require identical(graph.nodes.get(Int(pair.reader)), some(Node.tagged(read)))
  proved require are_complete(graph, twins, tag_labels)
  claim are_complete(graph, twins, tag_labels)
    and cover_tag(graph, sizes, twins, pair.sender, sent, read, result)

  size = sizes.known_size(pair.sender)
  var leads = List<Lead>()
  if not sent.required.has(read.tag) { leads.push(fault(size, :missing_field(read.tag))) }
  field = sent.get(read.tag) else return leads
  shortest_tag = sizes.size(field) else return leads
  object = ObjectSize { bytes: size, is_empty: sent.required.is_empty() }
  with_tag = if sent.required.has(read.tag) {
    size
  } else {
    object.with_member(read.tag, shortest_tag)
  }

  // The tag has to name a case.
  leads.push(Lead {
    size: with_tag,
    target: :part(:field(read.tag), Pair { sender: field, reader: read.labels }),
  })

  // Each case that it may name has to accept the rest of the object.
  key = Pair { ..pair, sender: field }
  if not tag_labels.has(key) {
    tag_labels[key] = without_twins(twins, read, named_cases(graph, field, read))
  }

  for at, label in tag_labels[key] {
    invariant (sent.required.has(read.tag) or has_fault(leads))
      and has_pair(leads, field, read.labels)
    invariant every done in tag_labels[key][..at] {
      read.cases.get(done) is some(case) and has_pair(leads, pair.sender, case)
    }

    step = Step.tag(Box.of(Tag { field: read.tag, label }))
    leads.push(Lead {
      size: shortest.bytes(with_tag - shortest_tag + shortest.word_size(label)),
      target: :part(step, Pair { ..pair, reader: read.cases[label] }),
    })
  }

  leads
}

// Returns the labels of the reader's cases that the sender's `field` may be.
fn named_cases(graph: Graph, field: Id, read: Tagged) -> List<Str> {
  claim every label, _ in read.cases {
    result.has(label) or not graph.permits(:sender, field, :text(label))
  }

  sent = graph.without_null(field)
  match graph.nodes[sent] {
    :word(word) => if read.cases.has(word) { [word] } else { [] }
    :text(lengths) => read.cases.keys().filter(label => lengths.has(label.char_count()))
    :choice(cases) => {
      prove every label, _ in read.cases {
        if graph.permits(:sender, field, :text(label)) {
          cases.get(label) is some(case) and graph.nodes.get(Int(case)) is some(:word(_))
        }
      }

      cases.keys().filter(label => read.cases.has(label) and graph.nodes[cases[label]] is :word(_))
    }
    else => []
  }
}

// Of the labels whose cases are twins, keeps the shortest.
fn without_twins(twins: Twins, read: Tagged, labels: [Str]) -> List<Str> {
  from labels
  claim every label in labels { has_twin(twins, read, result, label) }

  var kept = Map<Id, Str>()
  for at, label in labels {
    invariant every first, other in kept {
      read.cases.get(other) is some(case) and twins.first_like(case) == first
    }

    invariant every done in labels[..at] {
      read.cases.get(done) is some(case) and kept.has(twins.first_like(case))
    }

    case = twins.first_like(read.cases[label])
    if not kept.has(case) or shortest.word_size(label) < shortest.word_size(kept[case]) {
      kept[case] = label
    }
  }

  kept.values()
}
