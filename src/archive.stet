// Definitions that have been forgotten, which are kept for the comparisons that began before that.
import shared_state { Table, Visitor }
import ./definition { Definition }
import ./rpc
import ./shape { Name }
import ./state { ComparisonNumber }

const max_bytes = 64 << 20

// What a name meant to the comparisons up to `last_comparison`, apart from those that have an older
// version.
data Version { last_comparison: ComparisonNumber, definition: Frozen<Definition> }

pub type Archive {
  versions: Table<Name, List<Version>> = Table(),  // oldest first
  bytes: Int = 0,
  pub readonly last_comparison: ComparisonNumber = 0,
}
  claim every name: Name {
    if @versions.get(name) is some(kept) {
      every version in kept { version.last_comparison <= @last_comparison }
    }
  }

pub fn Archive.new() -> Archive { Archive {} }

pub fn Archive.visit_tables(edit self, edit visitor: Visitor) {
  claim @last_comparison == old @last_comparison
  claim every comparison: ComparisonNumber, name: Name {
    identical(@get(comparison, name), (old self).get(comparison, name))
  }

  @versions.visit(edit visitor)
}

// Returns the first definition of the name that was forgotten after the comparison began.
pub fn Archive.get(self, comparison: ComparisonNumber, name: Name) -> Frozen<Definition>? {
  (try @versions.get(name)).first_where(
    version => comparison <= version.last_comparison
  )?.definition
}

// Keeps a definition for each comparison up to `last_comparison` that has none kept under that
// name.
pub fn Archive.keep(
  edit self,
  last_comparison: ComparisonNumber,
  name: Name,
  definition: Frozen<Definition>,
) fails rpc.Error {
  claim @last_comparison <= max(last_comparison, old @last_comparison)
  claim if fails { identical(self, old self) }
  claim every comparison: ComparisonNumber, other: Name {
    if succeeds
        and other == name
        and comparison <= last_comparison
        and (old self).get(comparison, name) is none {
      identical(@get(comparison, other), some(definition))
    } else {
      identical(@get(comparison, other), (old self).get(comparison, other))
    }
  }

  if @get(last_comparison, name) is not none { return }
  if @bytes + definition.size > max_bytes {
    fail rpc.Error { kind: :full, message: "too much has been forgotten during comparisons" }
  }

  @last_comparison = max(@last_comparison, last_comparison)
  @bytes += definition.size
  @versions.get_or_insert(name, []).push(Version { last_comparison, definition })
}

// Drops what's only kept for comparisons that are older than `first_comparison`.
pub fn Archive.drop_before(edit self, first_comparison: ComparisonNumber) {
  claim @last_comparison == old @last_comparison
  claim every comparison: ComparisonNumber, name: Name {
    comparison < first_comparison
      or identical(@get(comparison, name), (old self).get(comparison, name))
  }

  for name in @versions.keys_where(
    (_, kept) => kept.any(it => it.last_comparison < first_comparison)
  ) {
    kept = @versions.at(name)
    count = kept.find_where(it => it.last_comparison >= first_comparison) else kept.size
    @bytes -= kept[..count].sum(it => it.definition.size)
    if count == kept.size {
      @versions.remove(name)
    } else {
      @versions.put(name, copy kept[count..])
    }
  }
}
