// Why a search that follows every lead, and finds no fault, has missed none.
part of search

spec fn is_queued(queue: Heap<Waiting>, target: Target) -> Bool {
  any waiting in queue.items() { identical(waiting.lead.target, target) }
}

spec fn is_known(twins: Twins, visited: Set<Pair>, pair: Pair) -> Bool {
  reader = twins.first_like(pair.reader)
  pair.sender == reader or visited.has(Pair { ..pair, reader })
}

spec fn is_followed(findings: Findings, twins: Twins, visited: Set<Pair>, target: Target) -> Bool {
  match target {
    :fault(_) => not findings.faults.is_empty()
    :part(_, pair) | :case(pair) => is_known(twins, visited, pair)
  }
}

// A disagreement at one of these pairs would lead to a smaller one at another, without end.
proof fn all_agree(
  graph: Graph,
  twins: Twins,
  visited: Set<Pair>,
  met: [Lead],
  pair: Pair,
  message: Message,
) {
  require every lead in met {
    lead.target is (:part(_, inner) | :case(inner)) and is_known(twins, visited, inner)
  }

  require every each in visited { leads.miss_nothing(graph, each, met) }
  require twins.are_alike(graph), is_known(twins, visited, pair)
  claim pair.agrees_on(graph, message)
  decreases pair.rank(graph, message)

  first = Pair { ..pair, reader: twins.first_like(pair.reader) }
  if first.sender == first.reader {
    reads_itself(graph, pair.sender, message)
  } else {
    rank = pair.rank(graph, message)
    prove every lead in met { lead.target.is_harmless_below(graph, rank) } by {
      if lead.target is (:part(_, inner) | :case(inner)) {
        prove every smaller: Message {
          if inner.rank(graph, smaller) < rank { inner.agrees_on(graph, smaller) }
        } by {
          all_agree(graph, twins, visited, met, inner, smaller)
        }
      }
    }
  }
}

proof fn reads_itself(graph: Graph, id: Id, message: Message) {
  claim if graph.permits(:sender, id, message) { graph.permits(:reader, id, message) }
}
