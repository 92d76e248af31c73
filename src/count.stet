// How many starting particles a search has. It may be written as any JSON number.
import decimal
import json

pub type Count = Int where it >= 1

// JSON's reader only takes plain digits for an Int, and a short exponent for a Decimal.
pub type WrittenCount = json.Number
  where try_read(it) is not none, "must be a whole number from 1 to 9223372036854775807"

pub fn of(written: WrittenCount) -> Count {
  try_read(written) else panic("a WrittenCount is a count")
}

// Goes by the number's exact value, so 4.71e8 is a count and 1.0000000000000000001e18 isn't.
fn try_read(number: json.Number) -> Count? {
  written = try decimal.split(number.source)
  if written.is_negative { return none }
  (digits, exponent) = written.significant()
  Count.of(try decimal.from_digits(try digits.to_int(), exponent, places: 0))
}
