import ./search_request { NewSearch }

// Returns the count that a search would use, or none if it's refused.
fn count_read_from(text: Str) -> Int? {
  body = `{"start":"A","final":["B"],"cutoff":0,"count":` + text + "}"
  new = try json.try_decode<NewSearch>(body)
  of(new.count)
}

type Digits = Int where 0 <= it <= 1_200

// One of the ways to write a number. `exponent` says how far to move its point, and which way.
data Spelling {
  exponent: Digits,
  is_exponent_negative: Bool,
  exponent_zeros: Digits,
  final_zeros: Digits,
  is_loud: Bool,
}

// Writes the number that has these digits before and after its point.
fn Spelling.write(self, whole: Str, fraction: Str = "") -> Text {
  padding = "0".repeat(@exponent)
  digits = padding + whole + fraction + padding
  point = whole.size + if @is_exponent_negative { 2 * @exponent } else { 0 }
  before = digits[..point].trim_start_chars("0").pad_start(1, '0')
  after = digits[point..].trim_end_chars("0") + "0".repeat(@final_zeros)
  mantissa = if after.is_empty() { before } else { "{before}.{after}" }
  sign = if @is_exponent_negative { "-" } else if @is_loud { "+" } else { "" }
  "{mantissa}{if @is_loud { "E" } else { "e" }}{sign}{"0".repeat(@exponent_zeros)}{@exponent}"
}

test "a count is read exactly, or refused, whatever its spelling" (
  number: u64,
  spelling: Spelling,
) {
  for whole in [number, 0, 1, (1 << 63) - 1, 1 << 63] {
    text = spelling.write("{whole}")
    expect count_read_from(text) == if whole == 0 { none } else { Int.of(whole) }
    expect count_read_from("-{text}") is none and count_read_from("\"{text}\"") is none
    expect count_read_from(spelling.write("{whole}{"0".repeat(40)}")) is none
    for fraction in ["5", "{"0".repeat(40)}1", "9".repeat(40)] {
      expect count_read_from(spelling.write("{whole}", fraction)) is none
    }
  }
}
