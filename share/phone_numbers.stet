// A phone number is kept as it was typed.

pub fn is_phone_number(text: Str) -> Bool {
  text.size <= 30
    and text.bytes.count(it => it.is_digit()) >= 5
    and text.bytes.all(it => it is '0'..='9' | '+' | ' ' | '-' | '.' | '/' | '(' | ')')
}

// The most digits in one number, after a leading + or 00, and with neither.
const most_international_digits = 15
const most_national_digits = 12

// Returns none if this may be more than one number, or has a 0 that may not be dialed.
pub fn call_link(phone: Str) -> Href? {
  // The 0 in "+44 (0)7700" isn't dialed, but the one in "(0)7700" is.
  packed = phone.replace(" ", "")
  number = if packed.starts_with("(0)") { packed } else { packed.replace("(0)", "") }
  if number.has('/') or digits_before(number, '+') > 0 { return none }

  if international_part(number) is some(part) {
    if digits(part).size > most_international_digits or has_bracketed_zero(part) { return none }
  } else if digits(number).size > most_national_digits {
    return none
  }

  // The plus is written out here, since a hole would escape it.
  if number.has('+') { "tel:+{digits(number)}" } else { "tel:{digits(number)}" }
}

// What follows a leading + or 00, if there is one.
fn international_part(number: Str) -> Str? {
  if number.has('+') { return number.cut('+').1 }
  if not digits(number).starts_with("00") { return none }
  (try number.cut('0').1).cut('0').1
}

// Whether a bracket after the country code has a 0 and then more digits. Italy dials that 0, and
// Britain doesn't.
fn has_bracketed_zero(international: Str) -> Bool {
  country_at = international.bytes.find_where(it => it.is_digit()) else return false
  international[country_at..].split('(').list()[1..].any(opened => {
    inside = digits(opened.cut(')').0)
    inside.size > 1 and inside.starts_with("0")
  })
}

fn digits(text: Str) -> Text { text.bytes.filter(it => it.is_digit()).utf8_lossy() }

fn digits_before(text: Str, mark: u8) -> Int {
  at = text.bytes.find_last(mark) else return 0
  text.bytes[..at].count(it => it.is_digit())
}
