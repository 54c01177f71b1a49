// The leads of a record or a map that's read by a record, a map or a plain choice.
part of leads

// The size of one of the sender's objects, to which a lead may add a member.
data ObjectSize { bytes: Bytes, is_empty: Bool }

const empty_object = ObjectSize { bytes: `{}`.size, is_empty: true }

fn ObjectSize.with_member(self, label: Str, value_size: Bytes) -> Bytes {
  // A member's size includes a comma, which the first one doesn't need.
  shortest.bytes(@bytes + shortest.member_size(label, value_size) - Int(@is_empty))
}

// `size` is that of the sender's shortest record, which has only its required fields.
fn record_leads(sizes: Shortest, size: Bytes, sent: Fields, read: Fields) -> List<Lead> {
  claim cover_record(sizes, sent, read, result)

  var leads = List<Lead>()
  for label, _ in read.required {
    invariant every other, _ in read.required {
      _rest.has(other) or sent.required.has(other) or read.tag == other or has_fault(leads)
    }

    if not sent.required.has(label) and read.tag != label {
      leads.push(fault(size, :missing_field(label)))
    }
  }

  for label, field in sent.required {
    invariant cover_missing(sent, read, leads)
    invariant every other, id in sent.required {
      _rest.has(other) or cover_field(id, read, other, leads)
    }

    if field_target(label, field, read) is some(target) { leads.push(Lead { size, target }) }
  }

  // If the reader is a tagged case, the object already has its tag, which `tag_leads` has counted.
  object = ObjectSize { bytes: size, is_empty: sent.required.is_empty() and read.tag is none }
  for label, field in sent.optional {
    invariant cover_missing(sent, read, leads)
    invariant every other, id in sent.required { cover_field(id, read, other, leads) }
    invariant every other, id in sent.optional {
      _rest.has(other) or not sizes.is_settled(id) or cover_field(id, read, other, leads)
    }

    value_size = sizes.size(field) else continue
    target = field_target(label, field, read) else continue
    leads.push(Lead { size: object.with_member(label, value_size), target })
  }

  if sent.map_values is some(values) { leads.append(map_leads(sizes, object, values, read)) }

  leads
}

// A map may send each field that the reader declares, and keys that it doesn't.
fn map_leads(sizes: Shortest, object: ObjectSize, values: Id, read: Fields) -> List<Lead> {
  claim if sizes.is_settled(values) {
    every label: Text { cover_field(values, read, label, result) }
  }

  value_size = sizes.size(values) else return []
  var leads = List<Lead>()
  declared = read.required.keys() + read.optional.keys()
  for at, label in declared {
    invariant every done in declared[..at] { cover_field(values, read, done, leads) }

    size = object.with_member(label, value_size)
    leads.push(Lead { size, target: field_target(label, values, read) else continue })
  }

  // The shortest key that the reader doesn't declare stands for them all. A map declares none.
  if read.map_values is some(reader) {
    size = object.with_member("", value_size)
    leads.push(Lead { size, target: :part(:field(""), Pair { sender: values, reader }) })
  } else if not read.ignores_unknown {
    key = spare.key(it => read.get(it) is not none)
    leads.push(key_fault(object, key, value_size))
  }

  leads
}

// A record with no required field can send any one of its fields alone, as a case is sent.
fn lone_field_leads(
  graph: Graph,
  sizes: Shortest,
  sent: Fields,
  cases: Map<Str, Id>,
) -> List<Lead> {
  var fields = sent.optional.map((label, field) => (label, field))

  // A map can send the label of each case that's an object.
  if sent.map_values is some(values) {
    for label, case in cases {
      if graph.nodes[case] is :record(_) { fields.push((label, values)) }
    }
  }

  var leads = fields.filter_map(((label, field)) => {
    size = empty_object.with_member(label, try sizes.size(field))
    if cases.get(label) is some(case) and graph.nodes[case] is :record(read) {
      Lead { size, target: try field_target(label, field, read) }
    } else {
      fault(size, :unknown_field(label))
    }
  })

  // All the other keys of a map are rejected alike, so the shortest stands for them.
  if sent.map_values is some(values) and sizes.size(values) is some(value_size) {
    key = spare.key(it => cases.has(it) and not has_word(graph, cases, it))
    leads.push(key_fault(empty_object, key, value_size))
  }

  leads
}

// Returns none if the reader ignores the field, or leaves it to its choice because it's the tag. A
// map has a node for any label.
fn field_target(label: Str, field: Id, read: Fields) -> Target? {
  if read.tag == label { return none }
  match read.get(label) {
    some(reader) => :part(:field(label), Pair { sender: field, reader })
    none => if read.ignores_unknown { none } else { :fault(:unknown_field(label)) }
  }
}

fn key_fault(object: ObjectSize, take key: Text, value_size: Bytes) -> Lead {
  size = object.with_member(key, value_size)
  fault(size, :unknown_key(key))
}
