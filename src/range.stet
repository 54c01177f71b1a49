// Ranges of whole numbers, which include both of their ends.

pub data Range { low: Int, high: Int } where low <= high

// A range for the length of a text or a list.
pub type Lengths = Range where it.low >= 0

pub const all_numbers: Range = Range { low: Int.min_value(), high: Int.max_value() }
pub const all_lengths: Lengths = Range { low: 0, high: Int.max_value() }

pub fn Range.has(self, number: Int) -> Bool { @low <= number <= @high }
