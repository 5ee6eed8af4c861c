// When two names in a table mean the same thing, which is when a reader would say that they do.
import unicode

// Whether there's nothing in the name to see.
pub fn is_blank(name: Str) -> Bool {
  name.chars.all(char => char.is_space() or unicode.is_default_ignorable(char))
}

// The same for names that differ only in case, in spacing, or in marks that can't be seen.
pub fn key(name: Str) -> Text {
  var visible = ""
  for char in name.chars {
    if not unicode.is_default_ignorable(char) { visible.push_char(char) }
  }

  unicode.name_key(unicode.words(visible).join(" "))
}

// The same for names of one year. If it's numbered, that's however its number is written.
pub fn year_key(name: Str) -> Text {
  text = key(name)
  if whole_number(text) is some(number) { "{number}" } else { text }
}

pub fn year_number(name: Str) -> Int? { whole_number(key(name)) }

// Reads 1, 01, 1.0 or 1e+05 from a key. Other numbers are labels, since 1.1 and 1.10 may be two
// samples of one run.
fn whole_number(text: Str) -> Int? {
  if text.cut_text("e+") is (digits, some(exponent)) { return times_power_of_ten(digits, exponent) }

  (digits, places) = text.cut('.')
  if places is some(zeros) and not zeros.bytes.all(digit => digit == '0') { return none }
  digits.to_int()
}

// Returns none unless both are just digits, and the number fits in an Int.
fn times_power_of_ten(digits: Str, exponent: Str) -> Int? {
  if exponent.is_empty() or not exponent.bytes.all(byte => byte.is_digit()) { return none }
  number = try digits.parse_digits(10)
  if number == 0 { return 0 }  // However large the exponent is.
  number.checked_mul(try Int(10).checked_pow(try exponent.to_int()))
}
