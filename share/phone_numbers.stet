// A phone number is kept as it was typed.

pub fn is_phone_number(text: Str) -> Bool {
  text.size <= 30
    and text.bytes.count(it => it.is_digit()) >= 5
    and text.bytes.all(it => it is '0'..='9' | '+' | ' ' | '-' | '.' | '/' | '(' | ')')
}

// The plus is written out here, since a hole would escape it. The 0 in "+44 (0)7700" isn't dialed.
pub fn call_link(phone: Str) -> Href {
  if phone.has('+') { "tel:+{digits(phone.replace("(0)", ""))}" } else { "tel:{digits(phone)}" }
}

fn digits(text: Str) -> Text { text.bytes.filter(it => it.is_digit()).utf8_lossy() }

expect "{call_link("+44 (0)7700 900-123")}" == "tel:+447700900123"
expect "{call_link("07700 900123")}" == "tel:07700900123"
