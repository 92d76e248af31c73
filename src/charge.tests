test "a charge is read in whole units or in thirds" {
  for (text, thirds) in [("0", 0), ("+1", 3), ("-2", -6), ("2/3", 2), ("-1/3", -1), ("3/3", 3)] {
    expect Charge.read(text)?.thirds == thirds
  }
}

test "anything else is refused, and never rounded" {
  text = each("", "0.33", "1/2", "1/", "/3", "1/3/3", "1/-3", "1001", "9223372036854775807")
  expect Charge.read(text) is none
}

test "every charge reads back from its text" {
  for thirds in -3_000..=3_000 {
    charge = Charge { thirds }
    expect Charge.read("{charge}") == charge
  }
}
