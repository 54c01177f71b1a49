// A schema as a graph, with a node for each part of each definition. Names become edges, so a
// definition that refers to itself becomes a cycle. Labels are borrowed from the schema, here and
// in the search, since a long one may be used millions of times.
part proofs/graph

import ./message { Member, Message, has_member, tag_value }
import ./names { Names }
import ./number { Numbers, integers }
import ./range { Lengths }
import ./schema { Role, Schema }
import ./shape { Name, Record, Shape }

pub type Id = index of Graph.nodes

pub type Node =
  | bool
  | number(Numbers)
  | text(Lengths)
  | word(Str)  // exactly this text
  | list(item: Id, lengths: Lengths)
  | record(Fields)  // or a map
  // Each case is what it's sent as: a word, or a record with one field.
  | choice(Map<Str, Id>)
  | tagged(Tagged)
  | nullable(Id)  // That node isn't nullable itself.

pub data Fields {
  required: Map<Str, Id>,
  optional: Map<Str, Id> = Map(),
  ignores_unknown: Bool = false,
  map_values: Id? = none,  // A map is a record in which every key is an optional field like this.
  // A tagged case sends its tag as a required field. As a reader, it leaves that to its choice.
  tag: Str? = none,
}

// Each case is a record, and `labels` is a choice of the words that the tag may be.
pub data Tagged { tag: Str, labels: Id, cases: Map<Str, Id> }

pub fn Fields.get(self, label: Str) -> Id? {
  @required.get(label) else @optional.get(label) else @map_values
}

pub fn Node.is_nothing(self) -> Bool { self is :choice(cases) and cases.is_empty() }

// The number of a record's fields or a choice's cases.
pub fn Node.width(self) -> Int {
  match self {
    :record(fields) => fields.required.size + fields.optional.size
    :choice(cases) => cases.size
    :tagged(tagged) => tagged.cases.size
    :bool | :number(_) | :text(_) | :word(_) | :list(_, _) | :nullable(_) => 0
  }
}

// What a node was made from. A definition's own node is filled in last.
type Origin =
  | definition(Name)
  | part(Shape)
  | case(label: Text, payload: Shape?)
  | tagged_case(tag: Text, label: Text, record: Record)
  | labels(Map<Text, Record>)
  | or_null(Id)

// Each name has a node for its messages other than null, and one that allows null has a second.
data Roots { non_null: Map<Name, Id> = Map(), nullable: Map<Name, Id> = Map() }

pub type Graph {
  pub readonly nodes: List<Node> = [],
  roots: Roots = Roots {},
  origins: ProofOnly<List<Origin>> = proof_only([]),
}
  claim @origins.size == @nodes.size
  claim every i, node in @nodes { comes_from(@roots, @origins, node, @origins[i]) }
  claim every node in @nodes { is_layered(@origins, node) }
  claim every _, root in @roots.non_null { @origins.get(Int(root)) is some(:definition(_)) }

pub const top_layer = 2

// This gets smaller along each edge that stays with the same value.
pub spec fn Graph.layer(self, id: Id) -> Int {
  match @nodes.get(Int(id)) {
    some(:nullable(_)) => top_layer
    some(:choice(_) | :tagged(_)) => 1
    else => 0
  }
}

pub spec fn Fields.skips(self, role: Role, label: Text) -> Bool {
  role == :reader and @tag == label
}

// Whether a node lets a program in that role send or read the message.
pub spec fn Graph.permits(self, role: Role, id: Id, message: Message) -> Bool {
  decreases (message.value_count(), @layer(id))

  node = @nodes.get(Int(id)) else return false
  match (node, message) {
    (:bool, :bool(_)) => true
    (:number(numbers), :number(number)) => numbers.includes(number)
    (:text(lengths), :text(text)) => lengths.low <= text.char_count() <= lengths.high
    (:word(word), :text(text)) => text == word
    (:list(item_id, lengths), :list(items)) => lengths.low <= items.size <= lengths.high
      and every item in items { @permits(role, item_id, item) }
    (:record(fields), :object(members)) => members.all_distinct(member => member.label)
      and (every label, _ in fields.required {
        fields.skips(role, label) or has_member(members, label)
      })
      and every member in members {
        fields.skips(role, member.label) or match fields.get(member.label) {
          some(field) => @permits(role, field, member.value)
          none => role == :reader and fields.ignores_unknown
        }
      }
    (:choice(cases), _) => any _, case in cases { @permits(role, case, message) }
    (:tagged(tagged), :object(members)) => tag_value(members, tagged.tag) is some(label)
      and tagged.cases.get(label) is some(case)
      and @permits(role, case, message)
    (:nullable(inner), _) => message is :null or @permits(role, inner, message)
    else => false
  }
}

pub spec fn Graph.is_made_from(self, schema: Schema) -> Bool {
  (every name, _ in @roots.non_null { schema.non_null.definitions.has(name) })
    and (every name, _ in schema.non_null.definitions {
      schema.non_null.spelled_out(:named(name)) is some(shape) and @defines(name, shape)
    })
    and are_nullable_roots(@roots.non_null, @origins, @roots.nullable, schema.written)
}

pub fn Graph.new(schema: Schema) -> Graph {
  claim result.is_made_from(schema)

  // Every name gets a placeholder first, since a definition can refer to any of them.
  var graph = Graph {}
  for name, _ in schema.non_null.definitions {
    invariant every origin in graph.origins { origin is :definition(_) }
    invariant every other, root in graph.roots.non_null {
      schema.non_null.definitions.has(other)
        and has_origin(graph.origins, root, :definition(schema.non_null.original(other)))
        and graph.roots.non_null.get(schema.non_null.original(other)) == root
    }

    invariant every other, _ in schema.non_null.definitions {
      _rest.has(other) or graph.roots.non_null.has(other)
    }

    original = schema.non_null.original(name)
    root = graph.roots.non_null.get(original)
      else graph.add(:bool, proof_only(Origin.definition(original)))
    graph.roots.non_null[name] = root
    graph.roots.non_null[original] = root
  }

  graph.roots.nullable = graph.add_nullable_roots(schema.written)
  spec start = graph
  for name, definition in schema.non_null.definitions {
    invariant identical(graph.roots, start.roots) and start.origins.is_prefix_of(graph.origins)
    invariant every other, written in schema.non_null.definitions {
      _rest.has(other) or written.value is :named(_) or graph.defines(other, written.value)
    }

    if definition.value is :named(_) { continue }
    spec before = graph
    node = graph.node_for(definition.value)
    prove every other, written in schema.non_null.definitions {
      if before.defines(other, written.value) { graph.defines(other, written.value) }
    }

    graph.nodes[graph.roots.non_null[name]] = node
  }

  graph
}

pub fn Graph.root(self, name: Name) -> Id {
  claim stands_for(@roots, @origins, result, :named(name))

  @roots.nullable.get(name) else @roots.non_null[name]
}

// Returns the node for the messages of `id` other than null.
pub fn Graph.without_null(self, id: Id) -> Id {
  if @nodes[id] is :nullable(inner) { inner } else { id }
}

// Aliases share their original's node, so that its null is only reported once.
fn Graph.add_nullable_roots(edit self, written: Names) -> Map<Name, Id> {
  proved require are_all_roots(@origins)
  claim @grew_from(old self) and are_all_roots(@origins)
  claim are_nullable_roots(@roots.non_null, @origins, result, written)

  var roots = Map<Name, Id>(), added = Map<(Name, Id), Id>()
  for name, _ in written.definitions {
    invariant @grew_from(old self) and are_all_roots(@origins)
    invariant every key, root in added { has_origin(@origins, root, :or_null(key.1)) }
    invariant every other, root in roots {
      @roots.non_null.get(other) is some(inner) and has_origin(@origins, root, :or_null(inner))
    }

    invariant every other: Name {
      roots.has(other) == (allows_null(written, other) and not _rest.has(other))
    }

    original = written.original(name)
    if written.definitions[original].value is not :nullable(_) { continue }
    inner = @roots.non_null[name]
    root =
      added.get((original, inner)) else @add(:nullable(inner), proof_only(Origin.or_null(inner)))
    added[(original, inner)] = root
    roots[name] = root
  }

  roots
}

fn Graph.add(edit self, take node: Node, origin: ProofOnly<Origin>) -> Id {
  proved require comes_from(@roots, @origins, node, origin)
  proved require origin is not :definition(_) or node is :bool
  claim @grew_from(old self) and has_origin(@origins, result, origin)

  @nodes.push(node)
  @origins = proof_only(@origins + [origin])
  Id.at(@nodes, @nodes.size - 1)
}

fn Graph.add_shape(edit self, take shape: read Shape) -> Id {
  claim @grew_from(old self) and stands_for(@roots, @origins, result, shape)

  match shape {
    :named(name) => @root(name)
    :nullable(inner) => {
      node = Node.nullable(@add_non_null(inner))
      @add(node, proof_only(Origin.part(shape)))
    }
    else => @add_non_null(shape)
  }
}

fn Graph.add_non_null(edit self, take shape: read Shape) -> Id {
  claim @grew_from(old self) and stands_for_non_null(@roots, @origins, result, shape)

  if shape is :named(name) { return @roots.non_null[name] }
  node = @node_for(shape)
  @add(node, proof_only(Origin.part(shape)))
}

fn Graph.node_for(edit self, take shape: read Shape) -> Node {
  claim @grew_from(old self) and spells(@roots, @origins, result, shape)
  claim shape is not :nullable(_) and result is not :nullable(_)

  match shape {
    :bool => :bool
    :int(range) => :number(integers(range))
    :decimal(numbers) => :number(numbers)
    :text(lengths) => :text(lengths)
    :list(item, lengths) => :list(@add_shape(item), lengths)
    :record(record) => :record(@add_record(record))
    :map(values) => :record(Fields { required: Map(), map_values: @add_shape(values) })
    :choice(cases) => {
      var ids = Map<Str, Id>()
      for label, payload in cases {
        invariant every other: Text {
          ids.has(other) == (cases.has(other) and not _rest.has(other))
        }

        invariant every other, id in ids { has_origin(@origins, id, :case(other, cases[other])) }

        node: Node = match payload {
          some(field) => :record(Fields { required: Map.of_pairs([(label, @add_shape(field))]) })
          none => :word(label)
        }

        ids[label] = @add(node, proof_only(Origin.case(label, payload)))
      }

      :choice(ids)
    }
    :tagged(tag, cases) => :tagged(@add_tagged(tag, cases))
    :named(_) => panic("a name is an edge, and has no node of its own")
    :nullable(_) => panic("null has been left out")
  }
}

fn Graph.add_tagged(edit self, take tag: Str, take records: read Map<Text, Record>) -> Tagged {
  claim @grew_from(old self) and spells_tagged(@origins, result, tag, records)

  var words = Map<Str, Id>(), cases = Map<Str, Id>()
  for label, record in records {
    invariant @grew_from(old self)
    invariant every other: Text {
      words.has(other) == (records.has(other) and not _rest.has(other))
    }

    invariant every other: Text { cases.has(other) == words.has(other) }
    invariant every other, id in words { has_origin(@origins, id, :case(other, none)) }
    invariant every other, id in cases {
      has_origin(@origins, id, :tagged_case(tag, other, records[other]))
    }

    words[label] = @add(:word(label), proof_only(Origin.case(label, none)))
    fields = @add_record(record).with_tag(tag, words[label])
    cases[label] = @add(:record(fields), proof_only(Origin.tagged_case(tag, label, record)))
  }

  Tagged { tag, labels: @add(:choice(words), proof_only(Origin.labels(records))), cases }
}

// The tag comes first, as it then does in examples.
fn Fields.with_tag(take self, tag: Str, value: Id) -> Fields {
  claim identical(result, Fields { ..self, required: result.required, tag })
  claim every label: Text {
    result.required.get(label) == if label == tag { some(value) } else { @required.get(label) }
  }

  var required = Map.of_pairs([(tag, value)])
  for label, field in @required {
    invariant every other: Text {
      required.get(other)
        == if other == tag {
          some(value)
        } else if _rest.has(other) {
          none
        } else {
          @required.get(other)
        }
    }

    _ = required.get_or_insert(label, field)
  }

  Fields { ..self, required, tag }
}

fn Graph.add_record(edit self, take record: read Record) -> Fields {
  claim @grew_from(old self) and spells_record(@roots, @origins, result, record)

  Fields {
    required: @add_fields(record.required),
    optional: @add_fields(record.optional),
    ignores_unknown: record.ignores_unknown,
  }
}

fn Graph.add_fields(edit self, take fields: read Map<Text, Shape>) -> Map<Str, Id> {
  claim @grew_from(old self) and stand_for(@roots, @origins, result, fields)

  var ids = Map<Str, Id>()
  for label, field in fields {
    invariant every other: Text {
      ids.has(other) == (fields.has(other) and not _rest.has(other))
    }

    invariant every other, id in ids { stands_for(@roots, @origins, id, fields[other]) }

    ids[label] = @add_shape(field)
  }

  ids
}
