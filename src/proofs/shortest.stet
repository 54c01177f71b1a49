// Why each node that has a message gets a size.
part of shortest

spec fn parts_of(node: Node) -> [Id] {
  match node {
    :bool | :number(_) | :text(_) | :word(_) => []
    :list(item, lengths) => if lengths.low > 0 { [item] } else { [] }
    :record(fields) => fields.required.entry_list().map(entry => entry.value)
    :choice(cases) => cases.entry_list().map(entry => entry.value)
    :tagged(tagged) => tagged.cases.entry_list().map(entry => entry.value)
    :nullable(inner) => [inner]
  }
}

spec fn Shortest.unsettled(self, parts: [Id]) -> Int { parts.count(part => not @is_settled(part)) }

spec fn Shortest.can_settle(self, node: Node) -> Bool {
  parts = parts_of(node)
  match node {
    :nullable(_) => true
    :choice(_) | :tagged(_) => @unsettled(parts) < parts.size
    else => @unsettled(parts) == 0
  }
}

spec fn is_candidate(candidates: Heap<Found>, id: Id) -> Bool {
  any found in candidates.items() { found.node == id }
}

proof fn one_more_settled(before: Shortest, after: Shortest, settled: Id, parts: [Id]) {
  require not before.is_settled(settled)
  require every id: Id {
    after.is_settled(id) == (before.is_settled(id) or id == settled)
  }

  claim before.unsettled(parts) == after.unsettled(parts) + parts.count_of(settled)
}

proof fn settles_each_sender(graph: Graph, shortest: Shortest, id: Id, message: Message) {
  require every each: Id {
    if Int(each) < graph.nodes.size and shortest.can_settle(graph.nodes[each]) {
      shortest.is_settled(each)
    }
  }

  require graph.permits(:sender, id, message)
  claim shortest.is_settled(id)
  decreases (message.value_count(), graph.layer(id))

  if graph.nodes[id] is :list(item, lengths) and lengths.low > 0 and message is :list(items) {
    settles_each_sender(graph, shortest, item, items[0])
  }

  if graph.nodes[id] is :record(fields) and message is :object(members) {
    prove every label, field in fields.required { shortest.is_settled(field) } by {
      if members.first_where(member => member.label == label) is some(member) {
        settles_each_sender(graph, shortest, field, member.value)
      }
    }
  }

  if graph.nodes[id] is :tagged(tagged)
      and message is :object(members)
      and tag_value(members, tagged.tag) is some(label) {
    settles_each_sender(graph, shortest, tagged.cases[label], message)
  }

  if graph.nodes[id] is :choice(cases) {
    prove every _, case in cases {
      if graph.permits(:sender, case, message) { shortest.is_settled(case) }
    } by {
      settles_each_sender(graph, shortest, case, message)
    }
  }
}
