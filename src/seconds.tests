test "a time is plain seconds, or units from long to short" {
  expect parse(each("5400", "5400s", "90m", "1h30m", "0d1h29m60s")) == 5400
  expect parse("1y1d") == 366 * 86_400
  expect format(366 * 86_400 + 61) == "1y1d1m1s"
}

test "anything else is refused" {
  expect parse(
    each("", "h", "-5", "+5", "1.5h", "30m1h", "1h30", "1h1h", "5ms", "1w", " 1", "é")
  ) fails :malformed
}

test "the limits" {
  expect parse("1000000000000000000") == max_modulus
  expect parse(
    each("1000000000000000001", "99999999999999999999", "99999999999999y")
  ) fails :too_long
  expect parse_positive("0m") fails :zero
}

test "what's printed reads back" (total: Seconds) { expect parse(format(total)) == total }
