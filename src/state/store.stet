// The definitions that the server has, and what a name means to each comparison.
part of state

const max_stored_bytes = 64 << 20

spec fn State.keeps_definitions(self, before: State) -> Bool {
  every name: Name {
    if before.definitions.has(name) {
      identical(@definitions.get(name), before.definitions.get(name))
    }
  }
}

spec fn State.keeps_meanings(self, before: State) -> Bool {
  every comparison: ComparisonNumber, name: Name {
    if before.comparisons.has(comparison) and before.meaning(comparison, name) is some(definition) {
      identical(@meaning(comparison, name), some(definition)) or not @comparisons.has(comparison)
    }
  }
}

// Gives a name its meaning. Repeating a definition is harmless, but changing one is refused.
pub fn State.define(edit self, edit tx: Tx, name: Name, definition: Frozen<Definition>)
    fails rpc.Error {
  claim if succeeds and (old @definitions).get(name) is some(known) {
    known.shape == definition.shape
  }

  // A new name gets just what was submitted, if there's room.
  claim if not (old @definitions).has(name) {
    succeeds == (old @stored_bytes + definition.size <= max_stored_bytes)
      and (fails or identical(@definitions.get(name), some(definition)))
  }

  claim every other: Name {
    other == name or @definitions.has(other) == (old @definitions).has(other)
  }

  claim if succeeds and (old self).is_consistent_except(name) and not (old @definitions).has(name) {
    @is_consistent()
  }

  if @definitions.get(name) is some(known) {
    if known.shape == definition.shape { return }
    fail rpc.Error { kind: :conflict, message: "{name} already has another definition" }
  }

  if @stored_bytes + definition.size > max_stored_bytes {
    fail rpc.Error { kind: :full, message: "there's no room for more definitions" }
  }

  @definitions.put(name, definition)
  @stored_bytes += definition.size
  if not @requests.has(name) { return }
  spec stored = self
  waiters = all_keys(@withdraw(edit tx, name))
  prove every comparison: ComparisonNumber {
    waiters.has(comparison) or stored.waiter(comparison, name) is none
  }

  spec withdrawn = self
  for at, comparison in waiters {
    invariant identical(self, State { ..withdrawn, comparisons: @comparisons })
    invariant every other: ComparisonNumber {
      @comparisons.get(other)?.client == withdrawn.comparisons.get(other)?.client
        and @comparisons.get(other)?.id == withdrawn.comparisons.get(other)?.id
    }

    invariant every other: ComparisonNumber, wanted: Name {
      @wants(other, wanted)
        == (withdrawn.wants(other, wanted) and not (wanted == name and waiters[..at].has(other)))
    }

    edit waiter = @comparisons.at_to_edit(comparison)
    waiter.wanted.swap_remove(name)
    if waiter.wanted.is_empty() { tx.wake_all(comparison_changed(comparison)) }
  }

  prove if (old self).comparisons_are_filed() { @comparisons_are_filed() }
  prove if (old self).waiters_agree() { @waiters_agree() }
  prove if (old self).requests_are_filed(name) {
    stored.requests_are_filed(name) and @requests_are_filed(none)
  }

  prove if (old self).numbers_are_issued() { @numbers_are_issued() }
}

// The comparisons that are in progress go on using the definition.
pub fn State.forget(edit self, name: Name) fails rpc.Error {
  claim if succeeds { not @definitions.has(name) }
  claim if fails {
    any comparison: ComparisonNumber { @comparisons.has(comparison) }
  }

  claim every other: Name {
    other == name or identical(@definitions.get(other), (old @definitions).get(other))
  }

  known = @definitions.get(name) else return
  if all_keys(@comparisons).max() is some(newest) { @forgotten.keep(newest, name, known) }
  @stored_bytes -= known.size
  @definitions.remove(name)
}

// Frees the forgotten definitions whose comparisons have all ended.
pub fn State.free_forgotten(edit self) {
  @forgotten.drop_before(all_keys(@comparisons).min() else @last_number + 1)
}

// The definition that the name had when the comparison began, or else the first that it's had
// since.
fn State.meaning(self, comparison: ComparisonNumber, name: Name) -> Frozen<Definition>? {
  @forgotten.get(comparison, name) else @definitions.get(name)
}
