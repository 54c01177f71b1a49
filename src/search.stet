// Follows leads from a pair of nodes to the faults that they end in, shortest message first. This
// is Dijkstra's algorithm. It visits each pair once, so a cycle in the definitions is no trouble.
part proofs/search

import ./graph { Graph, Id }
import ./leads { Fault, Lead, Pair, Step, Target }
import ./message { Message }
import ./shortest { Bytes, Shortest }
import ./twins { Twins }

pub data Limits {
  max_faults: Size = 100,
  // Two cycles of m and n nodes can have m * n pairs. A step is a pair, a field, a case or a lead.
  max_steps: Size = 2_000_000,
}

// A position inside a message. It's reached by `step` from a value of the sender's `container`,
// which is at `outer`, or else is the whole message. `depth` counts the steps that go inside.
pub type PlaceId = index of Findings.places
pub data Place { outer: PlaceId?, container: Id, step: Step, depth: Int }

// `size` is that of the shortest whole message that has this fault.
pub data Finding { size: Bytes, place: PlaceId?, pair: Pair, fault: Fault }

// `is_complete` is false if the search stopped at one of its limits, or may have passed over a
// twin's fault.
pub data Findings {
  places: List<Place> = [],
  faults: List<Finding> = [],
  is_complete: Bool = false,
}

pub fn Findings.is_undecided(self) -> Bool { @faults.is_empty() and not @is_complete }

pub fn Findings.depth(self, place: PlaceId?) -> Int { @places[place else return 0].depth }

// Returns a place, and each one that it's inside.
pub fn Findings.way_out(self, innermost: PlaceId?) -> List<Place> {
  var way = List<Place>(), next = innermost
  for _ in @places {  // No place is on the way twice.
    place = @places[next else break]
    way.push(place)
    next = place.outer
  }

  way
}

// A lead of the pair at `place`, whose size is now that of the whole message.
data Waiting { lead: Lead, order: Int, place: PlaceId?, pair: Pair }

fn comes_first(a: Waiting, b: Waiting) -> Bool { (a.lead.size, a.order) < (b.lead.size, b.order) }

// The sender's node in `start` has to have a message. A fault is only found at the first of the
// reader's `twins` that has it.
pub fn find_faults(
  graph: Graph,
  sizes: Shortest,
  start: Pair,
  limits: Limits,
  twins: Twins = Twins {},
) -> Findings {
  proved require sizes.misses_no_message(graph) and twins.are_alike(graph)
  claim if result.is_complete and result.faults.is_empty() {
    every message: Message { start.agrees_on(graph, message) }
  }

  var findings = Findings {}, visited = Set<Pair>(), queue = Heap<Waiting>(), steps = 0
  var cache = leads.Cache {}
  first = Lead { size: sizes.known_size(start.sender), target: :case(start) }
  spec var met: [Lead] = [first]  // every lead so far
  queue.push(Waiting { lead: first, order: 0, place: none, pair: start }, comes_first)

  while queue.pop(comes_first) is some(next) {
    invariant not findings.is_complete
      and met.size > 0
      and met[0].target is :case(root)
      and root == start
    invariant every lead in met {
      is_queued(queue, lead.target) or is_followed(findings, twins, visited, lead.target)
    }

    invariant every each in visited { leads.miss_nothing(graph, each, met) }
    decreases (limits.max_steps - steps, queue.size)

    var place = next.place
    pair = match next.lead.target {
      :part(_, inner) | :case(inner) => Pair { ..inner, reader: twins.first_like(inner.reader) }
      :fault(fault) => {
        if findings.faults.size == limits.max_faults { return findings }
        findings.faults.push(Finding { size: next.lead.size, place, pair: next.pair, fault })
        continue
      }
    }

    // A node can always read itself.
    if pair.sender == pair.reader or not visited.add(pair) { continue }
    if next.lead.target is :part(step, _) {
      depth = findings.depth(place) + Int(step.goes_inside())
      findings.places.push(Place { outer: place, container: next.pair.sender, step, depth })
      place = PlaceId.at(findings.places, findings.places.size - 1)
    }

    size_around = next.lead.size - sizes.known_size(pair.sender)
    steps += 1 + leads.cost(graph, cache, pair)

    // Each of a tagged choice's cases may have to be compared with many of the reader's. So in a
    // tie, what one case leads to comes before the next, and its faults before the steps run out.
    delay = if graph.nodes[pair.sender] is :tagged(_) { limits.max_steps } else { 0 }
    found = leads.find(graph, sizes, twins, edit cache, pair)
    spec met = met + found
    for at, lead in found {
      invariant every each in met[..met.size - found.size + at] {
        is_queued(queue, each.target) or is_followed(findings, twins, visited, each.target)
      }

      steps += 1
      whole = Lead { ..lead, size: shortest.bytes(size_around + lead.size) }
      queue.push(Waiting { lead: whole, order: steps + delay, place, pair }, comes_first)
    }

    if steps > limits.max_steps { return findings }
  }

  prove if findings.faults.is_empty() {
    every message: Message { start.agrees_on(graph, message) }
  } by {
    prove every message: Message { start.agrees_on(graph, message) } by {
      all_agree(graph, twins, visited, met, start, message)
    }
  }

  findings.is_complete = findings.faults.is_empty() or twins.earlier.is_empty()
  findings
}
