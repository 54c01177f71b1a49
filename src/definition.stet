// A definition as the server keeps it, for all the comparisons that use it to share.
import ./rpc
import ./shape { Name, Shape }

// What a definition counts for in a quota, besides the bytes of its source.
pub const overhead = 256

pub data Definition { shape: Frozen<Shape>, references: List<Name>, size: Int }
  where size >= overhead

pub fn parse(source: Str) -> Frozen<Definition> fails rpc.Error {
  parsed = shape.parse(source) catch e {
    fail rpc.Error { kind: :invalid_definition, message: "{e}" }
  }

  references = Set.of(parsed.references()).keys()

  // Quotes and escapes mustn't decide whether a comparison is too large.
  size = shape.respelled_size(source) + overhead
  Frozen.of(Definition { shape: Frozen.of(parsed), references, size })
}
