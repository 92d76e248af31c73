// Makes, adds up and writes numbers of any length, with nothing rounded.
import big { Nat }

pub fn nat(number: Int) -> Nat { Nat.from_u64(u64(number)) }

pub fn total<T>(items: [T], weight_of: fn(T) -> Nat) -> Nat {
  claim result.value() == items.sum(item => weight_of(item).value())

  var sum = Nat.zero()
  for item in items { sum = sum.add(weight_of(item)) }

  sum
}

// Returns `units` divided by 10 to the power of `places`, with no zeros at the end of its fraction.
pub fn decimal(units: Nat, places: Size) -> Text {
  digits = units.decimal().pad_start(places + 1, '0')
  if places == 0 { return digits }
  point = digits.size - places
  "{digits[..point]}.{digits[point..]}".without_trailing_zeros()
}
