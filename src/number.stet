// Exact numbers with up to 18 decimal places, and the sets of them that definitions describe.
import ./range { Range }

pub const max_places = 18
pub type Places = Int where 0 <= it <= max_places

// A number is kept as a count of 10^-18, so each value has just one form.
pub data Number { units: i128 }

pub const units_in_one = 1_000_000_000_000_000_000

pub fn whole(value: Int) -> Number { Number { units: i128(value) * units_in_one } }

// How many units there are between neighbors with that many places.
fn spacing(places: Places) -> Int { 10.pow(max_places - places) }

// Reads a number such as -19.990. Returns none if it isn't written like that, or isn't one that a
// definition could allow.
pub fn parse(text: Str) -> Number? {
  (before, after) = text.cut('.')
  digits = after else "0"
  if digits.is_empty() or not digits.bytes.all(byte => byte.is_digit()) { return none }
  kept = digits.first_bytes(max_places)
  if digits.bytes[kept.size..].any(byte => byte != '0') { return none }

  fraction = (try kept.to_int()) * spacing(kept.size)
  sign = if before.starts_with("-") { -1 } else { 1 }
  number = Number { units: whole(try before.to_int()).units + sign * fraction }
  if widest(max_places).has(number) { number } else { none }
}

// There's no exponent, no zero at the end of a fraction, and no point in a whole number.
pub fn Number.write(self, edit output: Text) {
  before = Int(@units / units_in_one)
  fraction = Int(@units - whole(before).units)
  if before == 0 and fraction < 0 { output.push('-') }
  output.add_int(before)
  if fraction != 0 {
    output.add(".{fraction.abs().zero_pad(max_places)}".trim_chars("0"))
  }
}

pub Number is Shown {
  fn text(self) -> Text {
    var output = ""
    @write(edit output)
    output
  }
}

pub fn Number.fits_in(self, places: Places) -> Bool { @units % spacing(places) == 0 }

// The numbers from `low` to `high` that have at most that many places, as both ends do.
pub data Numbers { places: Places, low: Number, high: Number } where low.units <= high.units

pub fn integers(range: Range) -> Numbers {
  claim every number: Number {
    result.includes(number)
      == (range.low * units_in_one <= number.units <= range.high * units_in_one
        and number.units % units_in_one == 0)
  }

  Numbers { places: 0, low: whole(range.low), high: whole(range.high) }
}

pub fn widest(places: Places) -> Numbers { Numbers { ..integers(range.all_numbers), places } }

// What the set means, for claims to use.
pub spec fn Numbers.includes(self, number: Number) -> Bool {
  @low.units <= number.units <= @high.units and number.units % Int(10).power(18 - @places) == 0
}

pub fn Numbers.has(self, number: Number) -> Bool {
  claim result == @includes(number)

  @low.units <= number.units <= @high.units and number.fits_in(@places)
}

pub fn Numbers.shortest(self) -> Number {
  shortest_between(@low.units, @high.units, 0, @places) else panic("the ends are in the set")
}

// Returns the shortest of each kind of number that `other` lacks: those below it, those above it,
// and those in its range that have too many places.
pub fn Numbers.shortest_outside(self, other: Numbers) -> List<Number> {
  claim if result.is_empty() {
    every number: Number { other.includes(number) or not @includes(number) }
  }

  if @is_within(other) { return [] }
  (low, high) = (@low.units, @high.units)
  found = [
    shortest_between(low, min(high, other.low.units - 1), 0, @places),
    shortest_between(max(low, other.high.units + 1), high, 0, @places),
    shortest_between(
      max(low, other.low.units),
      min(high, other.high.units),
      other.places + 1,
      @places,
    ),
  ].filter_map(number => number)

  if found.is_empty() {
    panic("a set that isn't within another has a number outside it")
  }

  found
}

fn Numbers.is_within(self, other: Numbers) -> Bool {
  claim if result {
    every number: Number { other.includes(number) or not @includes(number) }
  }

  // Of any two neighbors, one needs all the places.
  if @places > other.places { return @low == @high and other.has(@low) }
  proof power_of_sum(10, 18 - other.places, other.places - @places)
  other.low.units <= @low.units and @high.units <= other.high.units
}

// Returns the shortest number from `low` to `high` units that needs `fewest` to `most` places.
// Another place costs a character, and by getting nearer to 0 it can't save more than one.
fn shortest_between(low: i128, high: i128, fewest: Int, most: Places) -> Number? {
  if low > high { return none }
  for places in fewest..=most {
    if least_needing(places, max(low, 0), high) is some(units) { return Number { units } }
    if least_needing(places, max(-high, 0), -low) is some(units) { return Number { units: -units } }
  }

  none
}

// Returns the least number from `low` to `high` units that needs exactly that many places.
fn least_needing(places: Places, low: i128, high: i128) -> i128? {
  step = spacing(places)
  var count = (low + step - 1) / step
  if places > 0 and count % 10 == 0 { count += 1 }
  if count * step <= high { count * step } else { none }
}
