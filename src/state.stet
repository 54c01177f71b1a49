// The state that all connections share, and its rules. A change runs on a draft, so if it fails or
// panics, the state stays as it was and the other connections carry on.
import shared_state { SharedState, Table, Visitor }
import ./rpc
import ./shape { Name, Shape }

pub shared port Shared = SharedState<State>

pub type State { definitions: Table<Name, Shape> = Table() }

fn State.visit_tables(edit self, edit visitor: Visitor) { @definitions.visit(edit visitor) }

pub fn new() -> SharedState<State> { shared_state.new(State {}, State.visit_tables) }

// Gives a name its meaning. Repeating a definition is harmless, but changing one is refused.
pub fn State.define(edit self, name: Name, take definition: Shape) fails rpc.Error {
  if @definitions.get(name) is some(known) {
    if known == definition { return }
    fail rpc.Error { kind: :conflict, message: "{name} already has another definition" }
  }

  @definitions.put(name, definition)
}
