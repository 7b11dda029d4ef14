// A phone number is kept as it was typed.

pub fn is_phone_number(text: Str) -> Bool {
  text.size <= 30
    and text.bytes.count(it => it.is_digit()) >= 5
    and text.bytes.all(it => it is '0'..='9' | '+' | ' ' | '-' | '.' | '/' | '(' | ')')
}

// The lengths of a whole number, and of its country and area codes. Both allow for a leading 00.
const most_digits = 17
const most_code_digits = 8

// Returns none if this may be more than one number. A slash after an area code is just a gap.
pub fn call_link(phone: Str) -> Href? {
  // The 0 in "+44 (0)7700" isn't dialed, but the one in "(0)7700" is.
  packed = phone.replace(" ", "")
  number = if packed.starts_with("(0)") { packed } else { packed.replace("(0)", "") }
  if digits(number).size > most_digits
      or digits_before(number, '/') > most_code_digits
      or digits_before(number, '+') > 0 {
    return none
  }

  // The plus is written out here, since a hole would escape it.
  if number.has('+') { "tel:+{digits(number)}" } else { "tel:{digits(number)}" }
}

fn digits(text: Str) -> Text { text.bytes.filter(it => it.is_digit()).utf8_lossy() }

fn digits_before(text: Str, mark: u8) -> Int {
  at = text.bytes.find_last(mark) else return 0
  text.bytes[..at].count(it => it.is_digit())
}
