test "a number is written in full, and no longer than it needs to be" {
  expect decimal(Nat.from_u64(25), 4) == "0.0025"
  expect decimal(Nat.from_u64(1_050), 2) == "10.5"
  expect decimal(Nat.from_u64(10_000), 2) == "100"
  expect decimal(Nat.from_u64(100), 0) == "100"
  expect decimal(Nat.zero(), 18) == "0"
  expect decimal(Nat.from_u64(1), 600) == "0.{"0".repeat(599)}1"
}

type Places = Size where it <= 60

test "a number reads back as the same units" (limbs: [u64; 3], zeros: Places, places: Places) {
  units = Nat.from_limbs(limbs).mul(Nat.from_u64(10).pow(zeros))
  text = decimal(units, places)
  (whole, fraction) = text.cut('.')
  expect Nat.parse_decimal(whole + (fraction else "").pad_end(places, '0')) == units
  expect whole == "0" or whole[0] != '0'
  if fraction is some(digits) { expect not digits.is_empty() and not digits.ends_with("0") }
}
