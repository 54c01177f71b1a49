// A definition as the server keeps it, for all the comparisons that use it to share.
import ./rpc
import ./shape { Name, Shape }

pub data Definition { shape: Frozen<Shape>, references: List<Name> }

pub fn parse(source: Str) -> Frozen<Definition> fails rpc.Error {
  parsed = shape.parse(source) catch e {
    fail rpc.Error { kind: :invalid_definition, message: "{e}" }
  }

  references = Set.of(parsed.references()).keys()
  Frozen.of(Definition { shape: Frozen.of(parsed), references })
}
