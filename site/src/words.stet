// Phrases that several screens use.
import locale
import ../../share/seating { Walker }

pub fn names(walkers: [Walker]) -> Text { locale.list(walkers.map(it => it.name)) }

pub fn ordinal(number: Int) -> Text { "{number}{ordinal_ending(number % 100, number % 10)}" }

table ordinal_ending(last_two_digits: Int, last_digit: Int) -> Str {
  11..=13 | _ => "th"
  _ | 1 => "st"
  _ | 2 => "nd"
  _ | 3 => "rd"
  _ | _ => "th"
}

expect [1, 2, 3, 4, 11, 13, 21, 112].map(ordinal).join(" ") == "1st 2nd 3rd 4th 11th 13th 21st 112th"
