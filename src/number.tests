import random

fn rewritten(text: Str) -> Text { "{parse(text) else return "refused"}" }

test rewritten {
  "0"                      => "0"
  "-0.0"                   => "0"
  "100"                    => "100"
  "100.0"                  => "100"
  "1.50"                   => "1.5"
  "-0.05"                  => "-0.05"
  "-10.01"                 => "-10.01"
  "1.5" + "0".repeat(40)   => "1.5"
  "0.000000000000000001"   => "0.000000000000000001"
  "0.0000000000000000001"  => "refused"
  "-9223372036854775808.0" => "-9223372036854775808"
  "-9223372036854775808.1" => "refused"
  "9223372036854775807.1"  => "refused"
  "9".repeat(50)           => "refused"
}

test "a number has digits on both sides of any point, and nothing else" {
  expect parse(each("", "-", ".", "1.", ".5", "-.5", "1.-5", "1.5.5", "1e3", "1.5e3", "--1"))
    is none
}

test "any number reads back as it was written" (before: Int, after: Int) {
  number = Number { units: whole(before).units + after % units_in_one }
  expect parse("{number}") == if widest(max_places).has(number) { some(number) } else { none }
}

fn hundredths(count: Int) -> Number { Number { units: i128(count) * (units_in_one / 100) } }

// The ends are near 0 and ±10, where numbers change in length.
fn any_numbers(edit rng: random.Rng) -> Numbers {
  places = rng.below(3)
  ends = List
    .filled_by(2, _ => (rng.below(3) - 1) * 1000 + (rng.below(25) - 12) * 10.pow(2 - places))
    .sorted()
  Numbers { places, low: hundredths(ends[0]), high: hundredths(ends[1]) }
}

test "the shortest numbers are as short as any that trying them all finds" {
  var rng = random.new(1)
  all = List.filled_by(4401, at => hundredths(at - 2200)).sorted_by(number => "{number}".size)
  for _ in 0..2000 {
    (sent, read) = (any_numbers(edit rng), any_numbers(edit rng))
    sendable = all.filter(number => sent.has(number))
    expect sent.has(sent.shortest()) and "{sent.shortest()}".size == "{sendable[0]}".size

    expected = [
      sendable.find_where(it => it.units < read.low.units),
      sendable.find_where(it => it.units > read.high.units),
      sendable.find_where(it => read.low.units <= it.units <= read.high.units and not read.has(it)),
    ].filter_map(at => "{sendable[try at]}".size)
    found = sent.shortest_outside(read)
    expect found.map(number => "{number}".size) == expected
    expect found.all(number => sent.has(number) and not read.has(number))
  }
}
