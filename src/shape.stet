// The language of message definitions, and its parser.
import scan

// Which messages a definition, or a part of one, describes.
pub type Shape = bool | int | text

const name_characters = ascii_set_where(c => c.is_letter() or c.is_digit() or "_-./@".has(c))

pub fn parse(source: Str) -> Shape {
  var input = scan.new(source)
  shape = Shape.from_name(input.eat_word(name_characters)) else fail input.error("expected a type")
  input.expect_end()
  shape
}
