// Definitions that have been forgotten, which are kept for the comparisons that began before that.
import shared_state { Table, Visitor }
import ./definition { Definition }
import ./rpc
import ./shape { Name }
import ./state { CallNumber }

const max_bytes = 64 << 20

// What a name meant to the calls up to `last_call`, apart from those that have an older version.
data Version { last_call: CallNumber, definition: Frozen<Definition> }

pub type Archive {
  versions: Table<Name, List<Version>> = Table(),  // oldest first
  bytes: Int = 0,
  pub readonly last_call: CallNumber = 0,
}
  claim every name: Name {
    if @versions.get(name) is some(kept) {
      every version in kept { version.last_call <= @last_call }
    }
  }

pub fn Archive.new() -> Archive { Archive {} }

pub fn Archive.visit_tables(edit self, edit visitor: Visitor) {
  claim @last_call == old @last_call
  claim every call: CallNumber, name: Name {
    identical(@get(call, name), (old self).get(call, name))
  }

  @versions.visit(edit visitor)
}

// Returns the first definition of the name that was forgotten after the call began.
pub fn Archive.get(self, call: CallNumber, name: Name) -> Frozen<Definition>? {
  (try @versions.get(name)).first_where(version => call <= version.last_call)?.definition
}

// Keeps a definition for each call up to `last_call` that has none kept under that name.
pub fn Archive.keep(edit self, last_call: CallNumber, name: Name, definition: Frozen<Definition>)
    fails rpc.Error {
  claim @last_call <= max(last_call, old @last_call)
  claim if fails { identical(self, old self) }
  claim every call: CallNumber, other: Name {
    if succeeds and other == name and call <= last_call and (old self).get(call, name) is none {
      identical(@get(call, other), some(definition))
    } else {
      identical(@get(call, other), (old self).get(call, other))
    }
  }

  if @get(last_call, name) is not none { return }
  if @bytes + definition.size > max_bytes {
    fail rpc.Error { kind: :full, message: "too much has been forgotten during comparisons" }
  }

  @last_call = max(@last_call, last_call)
  @bytes += definition.size
  @versions.get_or_insert(name, []).push(Version { last_call, definition })
}

// Drops what's only kept for calls that are older than `first_call`.
pub fn Archive.drop_before(edit self, first_call: CallNumber) {
  claim @last_call == old @last_call
  claim every call: CallNumber, name: Name {
    call < first_call or identical(@get(call, name), (old self).get(call, name))
  }

  for name in @versions.keys_where((_, kept) => kept.any(it => it.last_call < first_call)) {
    kept = @versions.at(name)
    count = kept.find_where(it => it.last_call >= first_call) else kept.size
    @bytes -= kept[..count].sum(it => it.definition.size)
    if count == kept.size {
      @versions.remove(name)
    } else {
      @versions.put(name, copy kept[count..])
    }
  }
}
