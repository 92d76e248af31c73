test "a number is written in full, and no longer than it needs to be" {
  expect decimal(Nat.from_u64(25), 4) == "0.0025"
  expect decimal(Nat.from_u64(1_050), 2) == "10.5"
  expect decimal(Nat.from_u64(10_000), 2) == "100"
  expect decimal(Nat.from_u64(100), 0) == "100"
  expect decimal(Nat.zero(), 18) == "0"
  expect decimal(Nat.from_u64(1), 600) == "0.{"0".repeat(599)}1"
}
