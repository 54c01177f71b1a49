// Why a graph permits just the messages that its schema does.
part of graph

spec fn Graph.grew_from(self, before: Graph) -> Bool {
  identical(@roots, before.roots)
    and before.nodes.is_prefix_of(@nodes)
    and before.origins.is_prefix_of(@origins)
}

spec fn has_origin(origins: [Origin], id: Id, origin: Origin) -> Bool {
  0 <= Int(id) < origins.size and identical(origins[Int(id)], origin)
}

// The edge `id` is the right one for this shape.
spec fn stands_for(roots: Roots, origins: [Origin], id: Id, shape: Shape) -> Bool {
  if shape is :named(name) {
    roots.non_null.get(name) == id
  } else {
    has_origin(origins, id, :part(shape))
  }
}

spec fn stand_for(
  roots: Roots,
  origins: [Origin],
  ids: Map<Text, Id>,
  fields: Map<Text, Shape>,
) -> Bool {
  (every label, _ in fields { ids.has(label) }) and every label, id in ids {
    fields.get(label) is some(field) and stands_for(roots, origins, id, field)
  }
}

// The node says what the shape does, and its edges stand for the shape's parts.
spec fn spells(roots: Roots, origins: [Origin], node: Node, shape: Shape) -> Bool {
  match (node, shape) {
    (:bool, :bool) => true
    (:number(numbers), :int(range)) => numbers == integers(range)
    (:number(numbers), :decimal(written)) => numbers == written
    (:text(lengths), :text(written)) => lengths == written
    (:list(id, lengths), :list(item, written)) =>
      lengths == written and stands_for(roots, origins, id, item)
    (:record(fields), :record(record)) => fields.ignores_unknown == record.ignores_unknown
      and stand_for(roots, origins, fields.required, record.required)
      and stand_for(roots, origins, fields.optional, record.optional)
    (:choice(ids), :choice(cases)) => (every label, _ in cases { ids.has(label) })
      and every label, id in ids {
        cases.get(label) is some(payload) and has_origin(origins, id, :case(label, payload))
      }
    else => false
  }
}

spec fn comes_from(roots: Roots, origins: [Origin], node: Node, origin: Origin) -> Bool {
  match origin {
    :definition(_) | :tagged_case(_, _, _) | :labels(_) => true
    :part(shape) => spells(roots, origins, node, shape)
    :case(label, none) => node is :word(word) and word == label
    :case(label, some(payload)) => node is :record(fields)
      and fields.has_only(label)
      and fields.required.get(label) is some(id)
      and stands_for(roots, origins, id, payload)
  }
}

spec fn Fields.has_only(self, label: Text) -> Bool {
  @required.size == 1 and @required.has(label) and @optional.is_empty() and not @ignores_unknown
}

spec fn Graph.defines(self, name: Name, shape: Shape) -> Bool {
  @roots.non_null.get(name) is some(root)
    and @nodes.get(Int(root)) is some(node)
    and spells(@roots, @origins, node, shape)
}

pub proof fn Graph.means_the_same(self, schema: Schema, role: Role, name: Name) {
  require @is_made_from(schema), @roots.non_null.has(name)
  claim every message: Message {
    @permits(role, @root(name), message) == schema.permits(role, :named(name), message)
  } by {
    edge_means_the_same(self, schema, role, @root(name), :named(name), message)
  }
}

proof fn edge_means_the_same(
  graph: Graph,
  schema: Schema,
  role: Role,
  id: Id,
  shape: Shape,
  message: Message,
) {
  require graph.is_made_from(schema), stands_for(graph.roots, graph.origins, id, shape)
  claim graph.permits(role, id, message) == schema.permits(role, shape, message)
  decreases (message.value_count(), 2)

  if schema.non_null.spelled_out(shape) is some(spelled) {
    prove 0 <= Int(id) < graph.nodes.size
      and spells(graph.roots, graph.origins, graph.nodes[id], spelled)
    if graph.nodes[id] is :list(item_id, _)
        and spelled is :list(item_shape, _)
        and message is :list(items) {
      prove every item in items {
        graph.permits(role, item_id, item) == schema.permits(role, item_shape, item)
      } by {
        edge_means_the_same(graph, schema, role, item_id, item_shape, item)
      }
    }

    if graph.nodes[id] is :record(fields)
        and spelled is :record(record)
        and message is :object(members) {
      prove every member in members {
        if fields.get(member.label) is some(field_id)
            and record.field(member.label) is some(field) {
          graph.permits(role, field_id, member.value) == schema.permits(role, field, member.value)
        }
      } by {
        if fields.get(member.label) is some(field_id)
            and record.field(member.label) is some(field) {
          edge_means_the_same(graph, schema, role, field_id, field, member.value)
        }
      }
    }

    if graph.nodes[id] is :choice(ids) and spelled is :choice(cases) {
      prove every label, case in ids {
        graph.permits(role, case, message) == is_sent_as(schema, role, label, cases[label], message)
      } by {
        case_means_the_same(graph, schema, role, case, label, cases[label], message)
      }
    }
  }
}

spec fn is_sent_as(
  schema: Schema,
  role: Role,
  label: Text,
  payload: Shape?,
  message: Message,
) -> Bool {
  shape = payload else return message is :text(text) and text == label
  message is :object([member])
    and member.label == label
    and schema.permits(role, shape, member.value)
}

proof fn case_means_the_same(
  graph: Graph,
  schema: Schema,
  role: Role,
  id: Id,
  label: Text,
  payload: Shape?,
  message: Message,
) {
  require graph.is_made_from(schema), has_origin(graph.origins, id, :case(label, payload))
  claim graph.permits(role, id, message) == is_sent_as(schema, role, label, payload, message)
  decreases (message.value_count(), 1)

  if payload is some(shape) and graph.nodes[id] is :record(fields) and message is :object(members) {
    if members.size == 1 {
      edge_means_the_same(graph, schema, role, fields.required[label], shape, members[0].value)
    }
  }
}
