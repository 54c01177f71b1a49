// The shortest message that each node of a graph can send. Sizes are bytes of JSON.
part proofs/shortest

import ./graph { Graph, Id, Node }
import ./message { Member, Message, tag_value }
import ./number { Number }
import ./spelling

// A few short definitions can describe a message of 2^1000 bytes. All sizes from here up count as
// this one, which is far more than any example may have.
const huge = 1 << 40

pub type Bytes = Int where 0 <= it <= huge

// What a text is made of, where only its length matters.
const filler = "*"

pub const null_size: Bytes = "null".size

pub fn bytes(size: i128) -> Bytes { Bytes(min(size, huge)) }

pub fn number_size(number: Number) -> Bytes { "{number}".size }

pub fn text_size(length: Int) -> Bytes { bytes(i128(length) + 2) }

pub fn word_size(word: Str) -> Bytes { bytes(spelling.json_size(word)) }

// Each item and member is counted with the comma or the bracket after it.
pub fn list_size(length: Int, item_size: Bytes) -> Bytes {
  bytes(max(2, 1 + i128(length) * (i128(item_size) + 1)))
}

pub fn member_size(label: Str, value_size: Bytes) -> Bytes {
  bytes(word_size(label) + value_size + 2)
}

pub fn text_of(length: Size) -> Text { filler.repeat(length) }

// The size of a node's shortest message. For a node that has alternatives, `case` is the one that
// has it, or is the node itself if the message is null.
data Found { size: Bytes, node: Id, case: Id }

fn is_shorter(a: Found, b: Found) -> Bool { (a.size, a.case) < (b.size, b.case) }

pub type Shortest { found: SideTable<Id, Found?> }

// This is Knuth's extension of Dijkstra's algorithm. Nodes are settled in order of size, each once
// the parts that it needs have been. One that's never settled has only endless messages.
pub fn Shortest.new(graph: Graph) -> Shortest {
  claim result.misses_no_message(graph)

  var shortest = Shortest { found: SideTable<Id, Found?>.filled(graph.nodes, none) }
  var users = SideTable<Id, List<Id>>.filled(graph.nodes, [])
  var unsettled_parts = SideTable<Id, Int>.filled(graph.nodes, 0)
  var candidates = Heap<Found>()
  for id: Id, node in graph.nodes {
    invariant users.items.size == graph.nodes.size
      and unsettled_parts.items.size == graph.nodes.size
    invariant every user: Id, part: Id {
      if Int(part) < graph.nodes.size {
        users[part].count_of(user)
          == if Int(user) < id { parts_of(graph.nodes[user]).count_of(part) } else { 0 }
      }
    }

    invariant every user: Id {
      if Int(user) < id { unsettled_parts[user] == parts_of(graph.nodes[user]).size }
    }

    invariant every user: Id {
      if Int(user) < id and shortest.can_settle(graph.nodes[user]) {
        is_candidate(candidates, user)
      }
    }

    parts = needed_parts(node)
    spec before = users
    for at, part in parts {
      invariant users.items.size == graph.nodes.size
      invariant every done in parts[..at] { Int(done) < graph.nodes.size }
      invariant every user: Id, other: Id {
        if Int(other) < graph.nodes.size {
          users[other].count_of(user)
            == before[other].count_of(user)
              + if user == id { parts[..at].count_of(other) } else { 0 }
        }
      }

      users[part].push(id)
    }

    unsettled_parts[id] = parts.size
    if shortest.size_from_parts(node) is some(size) {
      candidates.push(Found { size, node: id, case: id }, is_shorter)
    }
  }

  while candidates.pop(is_shorter) is some(found) {
    invariant shortest.found.items.size == graph.nodes.size
      and unsettled_parts.items.size == graph.nodes.size
    invariant every id: Id {
      if Int(id) < graph.nodes.size {
        unsettled_parts[id] == shortest.unsettled(parts_of(graph.nodes[id]))
      }
    }

    invariant every id: Id {
      if Int(id) < graph.nodes.size and shortest.can_settle(graph.nodes[id]) {
        shortest.is_settled(id) or is_candidate(candidates, id)
      }
    }

    decreases (shortest.found.items.count(each => each is none), candidates.size)

    if shortest.found[found.node] is not none { continue }
    spec before = shortest
    shortest.found[found.node] = found
    prove every id: Id {
      if Int(id) < graph.nodes.size {
        unsettled_parts[id]
          == shortest.unsettled(parts_of(graph.nodes[id])) + users[found.node].count_of(id)
      }
    } by {
      if Int(id) < graph.nodes.size {
        one_more_settled(before, shortest, found.node, parts_of(graph.nodes[id]))
      }
    }

    for at, user in users[found.node] {
      invariant unsettled_parts.items.size == graph.nodes.size
      invariant every id: Id {
        if Int(id) < graph.nodes.size {
          unsettled_parts[id]
            == shortest.unsettled(parts_of(graph.nodes[id])) + users[found.node][at..].count_of(id)
        }
      }

      invariant every id: Id {
        if Int(id) < graph.nodes.size and shortest.can_settle(graph.nodes[id]) {
          shortest.is_settled(id)
            or is_candidate(candidates, id)
            or users[found.node][at..].count_of(id) > 0
        }
      }

      unsettled_parts[user] -= 1
      if has_alternatives(graph.nodes[user]) {
        candidates.push(Found { size: found.size, node: user, case: found.node }, is_shorter)
      } else if unsettled_parts[user] == 0 {
        size = shortest.size_from_parts(graph.nodes[user]) else panic("its parts are settled")
        candidates.push(Found { size, node: user, case: user }, is_shorter)
      }
    }
  }

  prove every id: Id, message: Message {
    if graph.permits(:sender, id, message) { shortest.is_settled(id) }
  } by {
    settles_each_sender(graph, shortest, id, message)
  }

  shortest
}

fn has_alternatives(node: Node) -> Bool { node is (:choice(_) | :tagged(_) | :nullable(_)) }

// A node that has alternatives can use any one of these, and another node needs them all.
fn needed_parts(node: Node) -> List<Id> {
  claim result == parts_of(node)

  match node {
    :bool | :number(_) | :text(_) | :word(_) => []
    :list(item, lengths) => if lengths.low > 0 { [item] } else { [] }
    :record(fields) => fields.required.values()
    :choice(cases) => cases.values()
    :tagged(tagged) => tagged.cases.values()
    :nullable(inner) => [inner]
  }
}

// Returns none for a choice, or if a part that the node needs isn't settled.
fn Shortest.size_from_parts(self, node: Node) -> Bytes? {
  match node {
    :bool => "true".size
    :number(numbers) => number_size(numbers.shortest())
    :text(lengths) => text_size(lengths.low)
    :word(word) => word_size(word)
    :list(item, lengths) => if lengths.low == 0 {
      2
    } else {
      list_size(lengths.low, try @size(item))
    }
    :record(fields) => {
      var total: i128 = 1
      for label, field in fields.required { total += member_size(label, try @size(field)) }
      bytes(max(2, total))
    }
    :choice(_) | :tagged(_) => none
    :nullable(_) => null_size
  }
}

// A node that has no size has no message that a sender may send.
pub spec fn Shortest.misses_no_message(self, graph: Graph) -> Bool {
  every id: Id, message: Message {
    if graph.permits(:sender, id, message) { @is_settled(id) }
  }
}

pub spec fn Shortest.is_settled(self, id: Id) -> Bool { @found.items.get(Int(id)) is some(some(_)) }

// Returns none if the node has no message at all.
pub fn Shortest.size(self, id: Id) -> Bytes? { @found[id]?.size }

// The size of the shortest message of a node that's known to have one.
pub fn Shortest.known_size(self, id: Id) -> Bytes {
  @size(id) else panic("the node has no message")
}

// Builds the node's shortest message. Look at its size first.
pub fn Shortest.message(self, graph: Graph, id: Id) -> Message {
  max_depth 3 * message.max_levels + 3  // One level can be a nullable node, a choice and its case.

  found = @found[id] else panic("the node has no message")
  match graph.nodes[id] {
    :bool => :bool(true)
    :number(numbers) => :number(numbers.shortest())
    :text(lengths) => :text(text_of(lengths.low))
    :word(word) => :text(word)
    :list(item, lengths) => :list(List.filled_by(lengths.low, _ => @message(graph, item)))
    :record(fields) => :object(fields.required.map((label, field) => Member {
      label,
      value: @message(graph, field),
    }))
    :choice(_) | :tagged(_) => @message(graph, found.case)
    :nullable(inner) => if found.case == id { :null } else { @message(graph, inner) }
  }
}
