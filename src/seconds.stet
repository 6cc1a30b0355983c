// Lengths of time as people write them: 5400, 90m or 1h30m.
import big { Integer }
import ./modular { max_modulus }

pub type Seconds = Int where 0 <= it <= max_modulus

// From the longest to the shortest, which is the order that they're written in.
table Unit | letter: Str | seconds: Int {
  year     | "y"         | 365 * 86_400
  day      | "d"         | 86_400
  hour     | "h"         | 3600
  minute   | "m"         | 60
  second   | "s"         | 1
}

pub table Problem | message: Str {
  malformed       | "isn't a time such as 90, 45m or 1d12h"
  too_long        | "is more than 10^18 seconds"
  zero            | "has to be at least one second"
}

const digits = ascii_set("0123456789")

pub fn parse(text: Str) -> Seconds {
  if text.skip(0, digits) == text.size { return parse_count(text) }

  var rest = text, total: Seconds = 0
  for unit in Unit.all {
    (count, some(after)) = rest.cut_text(unit.letter) else continue
    sum = i128(parse_count(count)) * unit.seconds + total
    if sum > max_modulus { fail Problem.too_long }
    total = Int(sum)
    rest = after
  }

  if not rest.is_empty() { fail Problem.malformed }
  total
}

pub fn parse_positive(text: Str) -> Seconds {
  claim if succeeds { result >= 1 }

  total = parse(text)
  if total == 0 { fail Problem.zero }
  total
}

fn parse_count(text: Str) -> Seconds {
  if text.is_empty() or text.skip(0, digits) < text.size { fail Problem.malformed }
  count = text.to_int() else fail Problem.too_long
  Seconds.of(count) else fail Problem.too_long
}

pub fn format(total: Int) -> Text { format_big(Integer.from_int(total)) }

pub fn format_big(total: Integer) -> Text {
  require total.sign() >= 0

  if total.is_zero() { return "0s" }
  var text = "", rest = total
  for unit in Unit.all {
    division = rest.div_rem_floor(Integer.from_int(unit.seconds)) else panic("no unit is 0")
    if not division.quotient.is_zero() { text.add("{division.quotient}{unit.letter}") }
    rest = division.remainder
  }

  text
}
