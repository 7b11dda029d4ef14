fn dialed(phone: Str) -> Text? {
  link: Href? = call_link(phone)
  "{try link}"
}

expect dialed("+44 (0)7700 900-123") == "tel:+447700900123"
expect dialed("07700 900123") == "tel:07700900123"

test "a link doesn't dial the (0) after a country code, or two numbers as one" {
  expect dialed("0044 (0)7700 900123") == "tel:00447700900123"
  expect is_phone_number("07700 900123 / 01632 960123")
  expect dialed("07700 900123 / 01632 960123") is none
}

type Country = Int where 1 <= it <= 999
type Area = Int where 10 <= it <= 999
type Local = Int where 100_000 <= it <= 99_999_999

test "however a number is written, its link dials just that number" (
  country: Country,
  area: Area,
  local: Local,
) {
  for gap in ["", " ", "-", ".", "/", " / "] {
    national = "0{area}{gap}{local}"
    expect dialed(national) == "tel:0{area}{local}"
    expect dialed("(0){area}{gap}{local}") == "tel:0{area}{local}"

    for exit in ["+", "00"] {
      for zero in ["", "(0)", "( 0 ) "] {
        expect dialed("{exit}{country} {zero}{area}{gap}{local}")
          == "tel:{exit}{country}{area}{local}"
      }
    }

    // With a second number, or another ending, it's not for the link to choose.
    for more in [" {national}", " / {national}", " + {national}", "/{area}"] {
      expect dialed("{national}{more}") is none
    }
  }
}
