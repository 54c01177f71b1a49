// A schema as a graph, with a node for each part of each definition. Names become edges, so a
// definition that refers to itself becomes a cycle.
import ./range { Lengths, Range }
import ./schema { Schema }
import ./shape { Name, Shape }

pub type Id = index of Graph.nodes

pub type Node =
  | bool
  | int(Range)
  | text(Lengths)
  | word(Text)  // exactly this text
  | list(item: Id, lengths: Lengths)
  | record(Fields)
  // Each case is what it's sent as: a word, or a record with one field.
  | choice(Map<Text, Id>)

pub data Fields {
  required: Map<Text, Id>,
  optional: Map<Text, Id> = Map(),
  ignores_unknown: Bool = false,
}

pub fn Fields.get(self, label: Str) -> Id? { @required.get(label) else @optional.get(label) }

// The number of a record's fields or a choice's cases.
pub fn Node.width(self) -> Int {
  match self {
    :record(fields) => fields.required.size + fields.optional.size
    :choice(cases) => cases.size
    :bool | :int(_) | :text(_) | :word(_) | :list(_, _) => 0
  }
}

pub type Graph { pub readonly nodes: List<Node> = [], roots: Map<Name, Id> = Map() }

pub fn Graph.new(schema: Schema) -> Graph {
  // Every name gets a placeholder first, since a definition can refer to any of them.
  var graph = Graph {}
  for name, _ in schema.definitions {
    original = schema.original(name)
    graph.roots[name] = graph.roots.get(original) else graph.add(:bool)
    graph.roots[original] = graph.roots[name]
  }

  for name, definition in schema.definitions {
    if definition.value is :named(_) { continue }
    node = graph.node_for(definition.value)
    graph.nodes[graph.root(name)] = node
  }

  graph
}

pub fn Graph.root(self, name: Name) -> Id { @roots[name] }

fn Graph.add(edit self, take node: Node) -> Id {
  @nodes.push(node)
  Id.at(@nodes, @nodes.size - 1)
}

fn Graph.add_shape(edit self, shape: Shape) -> Id {
  if shape is :named(name) { return @root(name) }
  node = @node_for(shape)
  @add(node)
}

fn Graph.node_for(edit self, shape: Shape) -> Node {
  match shape {
    :bool => :bool
    :int(range) => :int(range)
    :text(lengths) => :text(lengths)
    :list(item, lengths) => :list(@add_shape(item), lengths)
    :record(record) => {
      var fields = Fields { required: Map(), ignores_unknown: record.ignores_unknown }
      for label, field in record.required { fields.required[label] = @add_shape(field) }
      for label, field in record.optional { fields.optional[label] = @add_shape(field) }
      :record(fields)
    }
    :choice(cases) => {
      var ids = Map<Text, Id>()
      for label, payload in cases {
        node: Node = match payload {
          some(field) => :record(Fields { required: Map.of_pairs([(label, @add_shape(field))]) })
          none => :word(label)
        }

        ids[label] = @add(node)
      }

      :choice(ids)
    }
    :named(_) => panic("a name is an edge, and has no node of its own")
  }
}
