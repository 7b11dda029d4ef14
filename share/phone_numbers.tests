fn dialed(phone: Str) -> Text? {
  link: Href? = call_link(phone)
  "{try link}"
}

test "a link doesn't dial the (0) after a country code, or two numbers as one" {
  expect dialed("0044 (0)7700 900123") == "tel:00447700900123"
  expect is_phone_number("07700 900123 / 01632 960123")
  expect dialed("07700 900123 / 01632 960123") is none
}
