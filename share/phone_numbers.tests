fn dialed(phone: Str) -> Text? {
  link: Href? = call_link(phone)
  "{try link}"
}

expect dialed("+44 (0)7700 900-123") == "tel:+447700900123"
expect dialed("07700 900123") == "tel:07700900123"

test "a link doesn't dial the (0) after a country code, or two numbers as one" {
  expect dialed("0044 (0)7700 900123") == "tel:00447700900123"
  expect is_phone_number("07700 900123 / 01632 960123")
  expect dialed("07700 900123 / 01632 960123") is none
}

type Country = Int where 1 <= it <= 999
type Area = Int where 10 <= it <= 999
type Local = Int where 100_000 <= it <= 99_999_999

test "however a number is written, its link dials just that number" (
  country: Country,
  area: Area,
  local: Local,
) {
  for gap in ["", " ", "-", "."] {
    national = "0{area}{gap}{local}"
    expect dialed(national) == "tel:0{area}{local}"
    expect dialed("(0){area}{gap}{local}") == "tel:0{area}{local}"

    for exit in ["+", "00"] {
      for zero in ["", "(0)", "( 0 ) "] {
        expect dialed("{exit}{country} {zero}{area}{gap}{local}")
          == "tel:{exit}{country}{area}{local}"
      }
    }

    // With a second number, or another ending, it's not for the link to choose.
    for more in [" {national}", " / {national}", " + {national}", "/{area}"] {
      expect dialed("{national}{more}") is none
    }
  }
}

test "two short numbers, or any with a slash, are saved and have no link" {
  phone = each(
    "2012 3456 / 3312 3456",
    "555-1234/555-9876",
    "555-1234 555-9876",
    "900123 / 07700 900456",
    "0211/123456",
  )
  expect is_phone_number(phone) and dialed(phone) is none
}

test dialed {
  "(020) 7946 0000"    => "tel:02079460000"
  "+44 (0)7700 900123" => "tel:+447700900123"
  "+1 (202) 555-0123"  => "tel:+12025550123"
  "+39 06 6982 1234"   => "tel:+390669821234"
}

type Digit = Int where 0 <= it <= 9
type Gap = Text where it is "" | " " | "-" | "." | " - "
type Written = List<(Digit, Gap)> where it.size == 18

test "digits are a link only while they're few enough for one number, and have no slash" (
  written: Written,
) {
  // How a number starts, what's dialed for that, and how many more digits it may have.
  starts: [(Str, Str, Int)] = [
    ("5", "5", 11),
    ("07", "07", 10),
    ("(0)7", "07", 10),
    ("+4", "+4", 14),
    ("(+4)", "+4", 14),
    ("+4 (0)", "+4", 14),
    ("004", "004", 14),
    ("(004)", "004", 14),
    ("004 (0)", "004", 14),
  ]

  for (start, first_dialed, room) in starts {
    var typed = Text(start), wanted = "tel:{first_dialed}"
    for i, (digit, gap) in written {
      typed.add("{gap}{digit}")
      wanted.add("{digit}")
      expect dialed(typed) == if i < room { some(wanted) } else { none }
      for at in 0..=typed.size {
        expect dialed(concat([typed.bytes[..at], "/", typed.bytes[at..]]).utf8_lossy()) is none
      }
    }
  }
}

test "a 0 in a bracketed area code, after a country code, is saved and has no link" {
  phone = each("+44 (020) 7946 0000", "0049 (0211) 123456", "+39 (06) 6982 1234")
  expect is_phone_number(phone) and dialed(phone) is none
}

test "a link never guesses whether to dial a bracketed 0, and other brackets keep theirs" (
  country: Country,
  area: Area,
  local: Local,
  gap: Gap,
) {
  for exit in ["+", "00"] {
    for code in ["{exit}{country}", "({exit}{country})", "{exit}({country})"] {
      for bracket in ["(0{area})", "( 0{area} )", "(0{gap}{area})", "(0)(0{area})"] {
        expect dialed("{code}{gap}{bracket}{gap}{local}") is none
      }

      whole = "tel:{exit}{country}{area}{local}"
      expect dialed("{code}{gap}({area}){gap}{local}") == whole
      expect dialed("{code}{gap}(0){gap}({area}){gap}{local}") == whole
      expect dialed("{code}{gap}0{area}{gap}{local}") == "tel:{exit}{country}0{area}{local}"
    }
  }

  // With no country code, the 0 is always dialed.
  expect dialed("(0{area}){gap}{local}") == "tel:0{area}{local}"
}
