// Times, and how they are written.

// A timecode has two digits for its hours.
const max_millis = 100 * 3_600_000 - 1

// A time in milliseconds from the start of the picture.
pub type Millis = Int where 0 <= it <= max_millis

// Reads seconds, such as "12" or "12.48", to the nearest millisecond.
pub fn parse_seconds(text: Str) -> Millis? {
  (whole, fraction) = text.cut('.')
  seconds = Millis.of(try whole.parse_digits(10)) else return none
  digits = fraction else "0"
  if digits.is_empty() or not digits.bytes.all(byte => byte.is_digit()) { return none }

  ten_thousandths = try digits.first_bytes(4).pad_end(4, '0').to_int()
  Millis.of(seconds * 1000 + (ten_thousandths + 5) / 10)
}
