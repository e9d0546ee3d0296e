fn of(number: Int) -> Integer { Integer.from_int(number) }

test "commas go where they do in an Int" (number: Size) {
  expect with_commas(of(number)) == number.with_commas()
}

expect quotient(of(8000), of(3), 2) == "2,666.67"
expect quotient(of(1), of(200), 2) == "0.01"
expect quotient(of(1999), of(200), 2) == "10.00"
expect quotient(of(1), of(0), 2) == "-"
expect percent(of(1), of(8000)) == "0.0125%"
expect percent(of(0), of(0)) == "-"

test "a share is over 100% just if it's printed that way" {
  (part, whole) = (of(each(9_999_980..10_000_020)), of(10_000_000))
  printed = percent(part, whole).trim_suffix("%").replace(".", "").to_int() else panic("no digits")
  expect shows_over_100_percent(part, whole) == (printed > 1_000_000)
}
