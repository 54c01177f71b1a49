// Ranges of whole numbers, which include both of their ends.

pub data Range { low: Int, high: Int } where low <= high

// A range for the length of a text or a list.
pub type Lengths = Range where it.low >= 0

pub const all_numbers: Range = Range { low: Int.min_value(), high: Int.max_value() }
pub const all_lengths: Lengths = Range { low: 0, high: Int.max_value() }

pub fn Range.has(self, number: Int) -> Bool { @low <= number <= @high }

// Returns the numbers that `other` lacks: those below it, and those above it.
pub fn Range.outside(self, other: Range) -> List<Range> {
  claim every number: Int {
    (@has(number) and not other.has(number)) == any part in result { part.has(number) }
  }

  var parts = List<Range>()
  if @low < other.low {
    parts.push(Range { low: @low, high: min(@high, other.low - 1) })
  }

  if @high > other.high {
    parts.push(Range { low: max(@low, other.high + 1), high: @high })
  }

  parts
}
