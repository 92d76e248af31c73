// Writes numbers of any length in decimal, with nothing rounded.
import big { Nat }

// Returns `units` divided by 10 to the power of `places`, with no zeros at the end of its fraction.
pub fn decimal(units: Nat, places: Size) -> Text {
  digits = units.decimal().pad_start(places + 1, '0')
  if places == 0 { return digits }
  point = digits.size - places
  "{digits[..point]}.{digits[point..]}".without_trailing_zeros()
}
