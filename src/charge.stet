// Electric charge, kept as a whole number of thirds of a proton's, so that quarks add up exactly.

const max_charge = 1_000

pub type Thirds = Int where -3 * max_charge <= it <= 3 * max_charge

// A charge as people write it, such as 1, "+1" or "-2/3".
pub data Charge { thirds: Thirds }

pub Charge is Shown {
  fn text(self) -> Text {
    if @thirds % 3 == 0 { "{@thirds / 3}" } else { "{@thirds}/3" }
  }
}

pub Charge is FromText {
  is_number = true
  misfit = `must be a whole number or thirds, such as 1 or "-2/3", from -1000 to 1000`

  fn read(text: Str) -> Charge? {
    (numerator, denominator) = text.cut('/')
    number = try numerator.to_int()
    thirds = match denominator {
      none => try number.checked_mul(3)
      some("3") => number
      else => return none
    }

    Charge { thirds: try Thirds.of(thirds) }
  }
}
