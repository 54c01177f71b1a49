// Why a graph permits just the messages that its schema does.
part of graph

spec fn Graph.grew_from(self, before: Graph) -> Bool {
  identical(@roots, before.roots)
    and before.nodes.is_prefix_of(@nodes)
    and before.origins.is_prefix_of(@origins)
}

spec fn has_origin(origins: [Origin], id: Id, origin: Origin) -> Bool {
  0 <= Int(id) < origins.size and identical(origins[Int(id)], origin)
}

// The edge `id` is the right one for this shape.
spec fn stands_for(roots: Roots, origins: [Origin], id: Id, shape: Shape) -> Bool {
  :named(name) = shape else return has_origin(origins, id, :part(shape))
  (roots.nullable.get(name) else roots.non_null.get(name)) == id
}

// It's the right one for the shape's messages other than null.
spec fn stands_for_non_null(roots: Roots, origins: [Origin], id: Id, shape: Shape) -> Bool {
  if shape is :named(name) { return roots.non_null.get(name) == id }
  shape is not :nullable(_) and has_origin(origins, id, :part(shape))
}

spec fn stand_for(
  roots: Roots,
  origins: [Origin],
  ids: Map<Str, Id>,
  fields: Map<Text, Shape>,
) -> Bool {
  (every label, _ in fields { ids.has(label) }) and every label, id in ids {
    fields.get(label) is some(field) and stands_for(roots, origins, id, field)
  }
}

// The node says what the shape does, and its edges stand for the shape's parts.
spec fn spells(roots: Roots, origins: [Origin], node: Node, shape: Shape) -> Bool {
  match (node, shape) {
    (:bool, :bool) => true
    (:number(numbers), :int(range)) => numbers == integers(range)
    (:number(numbers), :decimal(written)) => numbers == written
    (:text(lengths), :text(written)) => lengths == written
    (:list(id, lengths), :list(item, written)) =>
      lengths == written and stands_for(roots, origins, id, item)
    (:record(fields), :record(record)) => spells_record(roots, origins, fields, record)
    (:record(fields), :map(values)) => fields.required.is_empty()
      and fields.optional.is_empty()
      and fields.tag is none
      and fields.map_values is some(id)
      and stands_for(roots, origins, id, values)
    (:tagged(tagged), :tagged(tag, records)) => spells_tagged(origins, tagged, tag, records)
    (:nullable(id), :nullable(inner)) => stands_for_non_null(roots, origins, id, inner)
    (:choice(ids), :choice(cases)) => (every label, _ in cases { ids.has(label) })
      and every label, id in ids {
        cases.get(label) is some(payload) and has_origin(origins, id, :case(label, payload))
      }
    else => false
  }
}

spec fn spells_record(roots: Roots, origins: [Origin], fields: Fields, record: Record) -> Bool {
  fields.ignores_unknown == record.ignores_unknown
    and fields.map_values is none
    and fields.tag is none
    and stand_for(roots, origins, fields.required, record.required)
    and stand_for(roots, origins, fields.optional, record.optional)
}

spec fn spells_tagged(
  origins: [Origin],
  tagged: Tagged,
  tag: Text,
  records: Map<Text, Record>,
) -> Bool {
  tagged.tag == tag
    and has_origin(origins, tagged.labels, :labels(records))
    and (every label, _ in records { tagged.cases.has(label) })
    and every label, id in tagged.cases {
      records.get(label) is some(record)
        and has_origin(origins, id, :tagged_case(tag, label, record))
    }
}

// The fields are the record's, and the tag.
spec fn spells_case(
  roots: Roots,
  origins: [Origin],
  fields: Fields,
  tag: Text,
  record: Record,
) -> Bool {
  fields.ignores_unknown == record.ignores_unknown
    and fields.map_values is none
    and fields.tag == tag
    and stand_for(roots, origins, fields.optional, record.optional)
    and (every label, _ in record.required { fields.required.has(label) })
    and every label, id in fields.required {
      label == tag
        or (record.required.get(label) is some(field) and stands_for(roots, origins, id, field))
    }
}

spec fn comes_from(roots: Roots, origins: [Origin], node: Node, origin: Origin) -> Bool {
  match origin {
    :definition(_) => node is not :nullable(_)
    :part(shape) => spells(roots, origins, node, shape)
    :case(label, none) => node is :word(word) and word == label
    :case(label, some(payload)) => node is :record(fields)
      and fields.has_only(label)
      and fields.required.get(label) is some(id)
      and stands_for(roots, origins, id, payload)
    :tagged_case(tag, label, record) => node is :record(fields)
      and spells_case(roots, origins, fields, tag, record)
      and fields.required.get(tag) is some(word)
      and has_origin(origins, word, :case(label, none))
    :labels(records) => node is :choice(words) and every label, word in words {
      records.has(label) and has_origin(origins, word, :case(label, none))
    }
    :or_null(id) =>
      node is :nullable(inner) and inner == id and origins.get(Int(id)) is some(:definition(_))
  }
}

// The node's alternatives are of kinds that have a lower layer.
spec fn is_layered(origins: [Origin], node: Node) -> Bool {
  match node {
    :choice(cases) => every label, case in cases {
      origins.get(Int(case)) is some(:case(own, _)) and own == label
    }
    :tagged(tagged) => has_its_labels(origins, tagged)
      and every _, case in tagged.cases { origins.get(Int(case)) is some(:tagged_case(_, _, _)) }
    :nullable(inner) => match origins.get(Int(inner)) {
      some(:definition(_)) => true
      some(:part(shape)) => shape is not :nullable(_)
      else => false
    }
    else => true
  }
}

// A tagged choice has a case for each word of its `labels`.
spec fn has_its_labels(origins: [Origin], tagged: Tagged) -> Bool {
  origins.get(Int(tagged.labels)) is some(:labels(records))
    and every label, _ in records { tagged.cases.has(label) }
}

spec fn are_all_roots(origins: [Origin]) -> Bool {
  every origin in origins { origin is (:definition(_) | :or_null(_)) }
}

spec fn allows_null(written: Names, name: Name) -> Bool {
  written.spelled_out(:named(name)) is some(:nullable(_))
}

spec fn are_nullable_roots(
  non_null: Map<Name, Id>,
  origins: [Origin],
  nullable: Map<Name, Id>,
  written: Names,
) -> Bool {
  (every name: Name { nullable.has(name) == allows_null(written, name) })
    and every name, root in nullable {
      non_null.get(name) is some(inner) and has_origin(origins, root, :or_null(inner))
    }
}

spec fn Fields.has_only(self, label: Text) -> Bool {
  @required.size == 1
    and @required.has(label)
    and @optional.is_empty()
    and not @ignores_unknown
    and @map_values is none
    and @tag is none
}

spec fn Graph.defines(self, name: Name, shape: Shape) -> Bool {
  @roots.non_null.get(name) is some(root)
    and @nodes.get(Int(root)) is some(node)
    and spells(@roots, @origins, node, shape)
}

pub proof fn Graph.means_the_same(self, schema: Schema, role: Role, name: Name, root: Id) {
  require @is_made_from(schema), stands_for(@roots, @origins, root, :named(name))
  claim every message: Message {
    @permits(role, root, message) == schema.permits(role, :named(name), message)
  } by {
    edge_means_the_same(self, schema, role, root, :named(name), message)
  }
}

proof fn edge_means_the_same(
  graph: Graph,
  schema: Schema,
  role: Role,
  id: Id,
  shape: Shape,
  message: Message,
) {
  require graph.is_made_from(schema), stands_for(graph.roots, graph.origins, id, shape)
  claim graph.permits(role, id, message) == schema.permits(role, shape, message)
  decreases (message.value_count(), 3)

  if graph.nodes.get(Int(id)) is some(:nullable(inner)) {
    non_null_means_the_same(graph, schema, role, inner, shape.without_null(), message)
  } else {
    non_null_means_the_same(graph, schema, role, id, shape, message)
  }
}

proof fn non_null_means_the_same(
  graph: Graph,
  schema: Schema,
  role: Role,
  id: Id,
  shape: Shape,
  message: Message,
) {
  require graph.is_made_from(schema), stands_for_non_null(graph.roots, graph.origins, id, shape)
  claim graph.permits(role, id, message)
    == (message is not :null and schema.permits(role, shape, message))
  decreases (message.value_count(), 2)

  if schema.non_null.spelled_out(shape) is some(spelled) {
    prove 0 <= Int(id) < graph.nodes.size
      and spells(graph.roots, graph.origins, graph.nodes[id], spelled)
    if graph.nodes[id] is :list(item_id, _)
        and spelled is :list(item_shape, _)
        and message is :list(items) {
      prove every item in items {
        graph.permits(role, item_id, item) == schema.permits(role, item_shape, item)
      } by {
        edge_means_the_same(graph, schema, role, item_id, item_shape, item)
      }
    }

    if graph.nodes[id] is :record(fields) and message is :object(members) {
      if spelled is :record(record) {
        record_means_the_same(graph, schema, role, id, fields, record, members, message)
      }

      if spelled is :map(values) and fields.map_values is some(values_id) {
        prove every member in members {
          graph.permits(role, values_id, member.value) == schema.permits(role, values, member.value)
        } by {
          edge_means_the_same(graph, schema, role, values_id, values, member.value)
        }
      }
    }

    if graph.nodes[id] is :tagged(tagged)
        and spelled is :tagged(tag, records)
        and message is :object(members)
        and tag_value(members, tag) is some(label)
        and tagged.cases.get(label) is some(case) {
      prove graph.nodes.get(Int(case)) is some(:record(_))
      if graph.nodes[case] is :record(fields) {
        record_means_the_same(graph, schema, role, case, fields, records[label], members, message)
      }
    }

    if graph.nodes[id] is :choice(ids) and spelled is :choice(cases) {
      prove every label, case in ids {
        graph.permits(role, case, message) == is_sent_as(schema, role, label, cases[label], message)
      } by {
        case_means_the_same(graph, schema, role, case, label, cases[label], message)
      }
    }
  }
}

// The node is a record, or is the tagged case that the object names.
proof fn record_means_the_same(
  graph: Graph,
  schema: Schema,
  role: Role,
  id: Id,
  fields: Fields,
  record: Record,
  members: List<Member>,
  message: Message,
) {
  require graph.is_made_from(schema), identical(message, Message.object(members))
  require identical(graph.nodes.get(Int(id)), some(Node.record(fields)))
  require match fields.tag {
    none => spells_record(graph.roots, graph.origins, fields, record)
    some(tag) => tag_value(members, tag) is some(label)
      and has_origin(graph.origins, id, :tagged_case(tag, label, record))
  }

  claim graph.permits(role, id, message) == schema.permits_record(role, record, members, fields.tag)
  decreases (message.value_count(), 1)

  if fields.tag is some(tag) {
    prove spells_case(graph.roots, graph.origins, fields, tag, record) and has_member(members, tag)
  }

  prove every member in members {
    fields.tag == member.label
      or match (
        fields.get(member.label),
        record.required.get(member.label) else record.optional.get(member.label),
      ) {
        (some(field_id), some(field)) =>
          graph.permits(role, field_id, member.value) == schema.permits(role, field, member.value)
        (none, none) => true
        else => false
      }
  } by {
    if fields.tag != member.label
        and fields.get(member.label) is some(field_id)
        and record.field(member.label) is some(field) {
      edge_means_the_same(graph, schema, role, field_id, field, member.value)
    }
  }
}

spec fn is_sent_as(
  schema: Schema,
  role: Role,
  label: Text,
  payload: Shape?,
  message: Message,
) -> Bool {
  shape = payload else return message is :text(text) and text == label
  message is :object([member])
    and member.label == label
    and schema.permits(role, shape, member.value)
}

proof fn case_means_the_same(
  graph: Graph,
  schema: Schema,
  role: Role,
  id: Id,
  label: Text,
  payload: Shape?,
  message: Message,
) {
  require graph.is_made_from(schema), has_origin(graph.origins, id, :case(label, payload))
  claim graph.permits(role, id, message) == is_sent_as(schema, role, label, payload, message)
  decreases (message.value_count(), 1)

  if payload is some(shape) and graph.nodes[id] is :record(fields) and message is :object(members) {
    if members.size == 1 {
      edge_means_the_same(graph, schema, role, fields.required[label], shape, members[0].value)
    }
  }
}
