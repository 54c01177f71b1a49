// Why readers that have the same outline accept the same messages.
part of twins

spec fn Twins.part_like(self, part: Id?) -> Id? { @first_like(try part) }

spec fn Twins.are_outlines(self, parts: Map<Str, Id>, outlines: Map<Str, Id>) -> Bool {
  every label: Text { outlines.get(label) == @part_like(parts.get(label)) }
}

spec fn Twins.is_outline(self, node: Node, outline: Node) -> Bool {
  match (node, outline) {
    (:bool | :number(_) | :text(_) | :word(_), _) => identical(node, outline)
    (:list(item, lengths), :list(like, same)) => like == @first_like(item) and same == lengths
    (:record(fields), :record(like)) => like.tag == fields.tag
      and like.ignores_unknown == fields.ignores_unknown
      and like.map_values == @part_like(fields.map_values)
      and @are_outlines(fields.optional, like.optional)
      and every label: Text {
        fields.tag == label or like.required.get(label) == @part_like(fields.required.get(label))
      }
    (:choice(cases), :choice(like)) => @are_outlines(cases, like)
    (:tagged(tagged), :tagged(like)) =>
      like.tag == tagged.tag and @are_outlines(tagged.cases, like.cases)
    (:nullable(inner), :nullable(like)) => like == @first_like(inner)
    else => false
  }
}

spec fn Twins.parts_match(self, a: Map<Str, Id>, b: Map<Str, Id>) -> Bool {
  every label: Text { @part_like(a.get(label)) == @part_like(b.get(label)) }
}

spec fn Twins.nodes_match(self, one: Node, other: Node) -> Bool {
  match (one, other) {
    (:list(a, a_lengths), :list(b, b_lengths)) =>
      @first_like(a) == @first_like(b) and a_lengths == b_lengths
    (:record(a), :record(b)) => a.tag == b.tag
      and a.ignores_unknown == b.ignores_unknown
      and every label: Text {
        a.tag == label
          or (a.required.has(label) == b.required.has(label)
            and @part_like(a.get(label)) == @part_like(b.get(label)))
      }
    (:choice(a), :choice(b)) => @parts_match(a, b)
    (:tagged(a), :tagged(b)) => a.tag == b.tag and @parts_match(a.cases, b.cases)
    (:nullable(a), :nullable(b)) => @first_like(a) == @first_like(b)
    else => identical(one, other)
  }
}

proof fn same_outline(graph: Graph, twins: Twins, first: Id, id: Id) {
  require twins.are_alike(graph), Int(first) < graph.nodes.size, Int(id) < graph.nodes.size
  require twins.nodes_match(graph.nodes[first], graph.nodes[id])
  claim can_stand_for(graph, first, id)
}
