// Decides whether a reader accepts all that a sender may send, and shows what it doesn't.
import ./explain
import ./graph { Graph }
import ./leads { Pair }
import ./message { Message }
import ./schema { Schema }
import ./search { Findings }
import ./shape { Name }
import ./shortest { Shortest }
import ./twins { Twins }

// The most JSON that one verdict's examples may have in all.
const max_example_bytes = 1 << 20

// `at` and `example` are none if they're too large to show.
pub data Incompatibility { at: Text?, reason: Text, example: Message? }

// The incompatibilities are in order of their examples' sizes, and `is_complete` is false if there
// may be more.
pub data Verdict {
  incompatibilities: List<Incompatibility> = [],
  is_complete: Bool = true,
  sends_nothing: Bool = false,
}

pub fn Verdict.is_readable(self) -> Bool { @incompatibilities.is_empty() }

// The search reached its limit before it had found anything.
pub data TooComplex {}

spec fn reads_all(schema: Schema, sender: Name, reader: Name) -> Bool {
  every message: Message {
    if schema.permits(:sender, :named(sender), message) {
      schema.permits(:reader, :named(reader), message)
    }
  }
}

// The verdict lists each fault that was found, and only leaves out an example that's too large.
spec fn Verdict.shows(self, graph: Graph, sizes: Shortest, findings: Findings) -> Bool {
  @is_complete == findings.is_complete
    and @incompatibilities.size == findings.faults.size
    and every at, each in @incompatibilities {
      (each.example is none) == is_too_large(graph, sizes, findings, at)
    }
}

// This goes by the sizes that the search works out, which are only tested.
spec fn is_too_large(graph: Graph, sizes: Shortest, findings: Findings, at: Int) -> Bool {
  require 0 <= at < findings.faults.size

  findings.faults[..=at].sum(found => found.size) > max_example_bytes
    or explain.is_too_deep(graph, sizes, findings, findings.faults[at])
}

pub fn compare(schema: Schema, sender: Name, reader: Name) -> Verdict fails TooComplex {
  claim terminates

  // "Readable" is right about every message, however long.
  claim if succeeds and result.is_readable() { reads_all(schema, sender, reader) }
  claim if succeeds and result.sends_nothing {
    every message: Message { not schema.permits(:sender, :named(sender), message) }
  }

  claim if succeeds {
    every each in result.incompatibilities {
      if each.example is some(example) {
        schema.permits(:sender, :named(sender), example)
          and not schema.permits(:reader, :named(reader), example)
      }
    }
  }

  claim if succeeds and not result.is_readable() {
    any search.find_faults(graph, sizes, _, _, _) returned findings {
      result.shows(graph, sizes, findings)
    }
  }

  // The check uses the definitions as they were written, and nothing of the graph or the search.
  verdict = propose(schema, sender, reader)
  for each in verdict.incompatibilities {
    example = each.example else continue
    if not schema.allows(:sender, sender, example) { panic("the sender can't send an example") }
    if schema.allows(:reader, reader, example) { panic("the reader accepts an example") }
  }

  verdict
}

fn propose(schema: Schema, sender: Name, reader: Name) -> Verdict fails TooComplex {
  claim if succeeds and result.is_readable() { reads_all(schema, sender, reader) }
  claim if succeeds and result.sends_nothing {
    every message: Message { not schema.permits(:sender, :named(sender), message) }
  }

  claim if succeeds and not result.is_readable() {
    any search.find_faults(graph, sizes, _, _, _) returned findings {
      result.shows(graph, sizes, findings)
    }
  }

  graph = Graph(schema)
  sizes = Shortest(graph)
  start = Pair { sender: graph.root(sender), reader: graph.root(reader) }
  proof {
    graph.means_the_same(schema, :sender, sender, start.sender)
    graph.means_the_same(schema, :reader, reader, start.reader)
  }

  if sizes.size(start.sender) is none { return Verdict { sends_nothing: true } }

  var findings = search.find_faults(graph, sizes, start, search.Limits {})

  // Thousands of tagged cases can repeat the same work. Doing it once still gives a verdict, though
  // not every incompatibility.
  if findings.is_undecided() and graph.nodes.any(node => node is :tagged(_)) {
    findings = search.find_faults(graph, sizes, start, search.Limits {}, Twins(graph))
  }

  if findings.is_undecided() { fail TooComplex {} }

  explain_all(graph, sizes, findings)
}

fn explain_all(graph: Graph, sizes: Shortest, findings: Findings) -> Verdict {
  claim result.shows(graph, sizes, findings) and not result.sends_nothing

  var verdict = Verdict { is_complete: findings.is_complete }, total_bytes = 0
  for at, found in findings.faults {
    invariant verdict.incompatibilities.size == at
      and total_bytes == findings.faults[..at].sum(it => it.size)

    total_bytes += found.size
    verdict.incompatibilities.push(Incompatibility {
      at: explain.path(findings, found),
      reason: explain.reason(graph, findings, found),
      example: if total_bytes <= max_example_bytes {
        explain.example(graph, sizes, findings, found)
      } else {
        none
      },
    })
  }

  verdict
}
