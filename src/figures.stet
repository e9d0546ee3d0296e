// Writes exact numbers for people to read. Nothing passes through a float.
import big { Integer }

pub fn with_commas(number: Integer) -> Text {
  digits = number.decimal()
  var text = ""
  for at, digit in digits.char_list() {
    if at > 0 and (digits.size - at) % 3 == 0 { text.add(",") }
    text.push_char(digit)
  }

  text
}

// Rounds to the nearest, with halves going up. It's a dash if there's nothing to divide by.
pub fn quotient(dividend: Integer, divisor: Integer, places: Size) -> Text {
  scale = Integer.from_int(10).pow(places)
  scaled = dividend.mul(scale).div_rounded(divisor, :half_up) else return "-"
  parts = scaled.div_rem_floor(scale) else panic("a power of ten isn't zero")
  "{with_commas(parts.quotient)}.{parts.remainder.decimal().pad_start(places, '0')}"
}

pub fn percent(part: Integer, whole: Integer) -> Text {
  if whole.is_zero() { "-" } else { "{quotient(part.mul_int(100), whole, 4)}%" }
}

// Whether `percent` gives more than 100.0000%, which it does from 100.00005% up.
pub fn shows_over_100_percent(part: Integer, whole: Integer) -> Bool {
  part.mul_int(2_000_000).compare(whole.mul_int(2_000_001)) >= 0
}
