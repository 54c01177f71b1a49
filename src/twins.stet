// Finds nodes that are written alike, so that as readers one of them can stand for the rest.
part proofs/twins

import ./graph { Fields, Graph, Id, Node, Tagged }
import ./message { Message }

// Has each node that's like an earlier one, with the first that it's like.
pub data Twins { earlier: Map<Id, Id> = Map() }

pub fn Twins.first_like(self, id: Id) -> Id { @earlier.get(id) else id }

// Each node accepts just what the one which stands for it does.
pub spec fn Twins.are_alike(self, graph: Graph) -> Bool {
  every id: Id { can_stand_for(graph, @first_like(id), id) }
}

pub spec fn can_stand_for(graph: Graph, first: Id, id: Id) -> Bool {
  graph.layer(first) == graph.layer(id) and every message: Message {
    graph.permits(:reader, first, message) == graph.permits(:reader, id, message)
  }
}

// A node's parts come before it, so one pass finds what's written in place. It may miss that two
// named definitions are alike.
pub fn Twins.new(graph: Graph) -> Twins {
  claim result.are_alike(graph)

  var twins = Twins {}, firsts = Map<Text, Id>()
  for id: Id, node in graph.nodes {
    outline = twins.outline(node)
    first = firsts.get_or_insert("{outline}", id)
    if first != id and twins.outline(graph.nodes[first]) == outline {
      proof same_outline(graph, twins, first, id)
      twins.earlier[id] = first
    }
  }

  twins
}

// Returns the node with each part replaced by the first that's like it.
fn Twins.outline(self, node: Node) -> Node {
  claim @is_outline(node, result)

  match node {
    :bool | :number(_) | :text(_) | :word(_) => node
    :list(item, lengths) => :list(@first_like(item), lengths)
    :record(fields) => {
      var required = @firsts_like(fields.required)
      if fields.tag is some(tag) { _ = required.swap_remove(tag) }  // A case doesn't read its tag.
      :record(Fields {
        required,
        optional: @firsts_like(fields.optional),
        ignores_unknown: fields.ignores_unknown,
        map_values: fields.map_values.map(values => @first_like(values)),
        tag: fields.tag,
      })
    }
    :choice(cases) => :choice(@firsts_like(cases))
    :tagged(tagged) => :tagged(Tagged {
      tag: tagged.tag,
      labels: @first_like(tagged.labels),
      cases: @firsts_like(tagged.cases),
    })
    :nullable(inner) => :nullable(@first_like(inner))
  }
}

fn Twins.firsts_like(self, take parts: Map<Str, Id>) -> Map<Str, Id> {
  claim every label: Text { result.get(label) == @part_like(parts.get(label)) }

  for _, edit part in parts { part = @first_like(part) }
  parts
}
