// Phrases that several screens use.
import locale
import ../../share/changes { Moves }
import ../../share/lineups { Standing }
import ../../share/seating { Walker }

pub fn names(walkers: [Walker]) -> Text { locale.list(walkers.map(it => it.name)) }

pub fn seats(count: Int) -> Text { count.with_noun("seat", "seats") }

// This follows "You're" or "You'd be".
pub fn standing(place: Standing) -> Text {
  match place {
    :driving => "going, and driving"
    :riding(driver) => "going, in {driver}'s car"
    :waiting(position) => "{ordinal(position)} on the waiting list"
  }
}

// Says who a change would move, before it's made. It's empty if nobody would.
pub fn would_move(moves: Moves) -> Text {
  var sentences = List<Text>()
  if not moves.promoted.is_empty() { sentences.push("{names(moves.promoted)} would get a place.") }
  if not moves.bumped.is_empty() {
    sentences.push("{names(moves.bumped)} would go back to the waiting list.")
  }

  sentences.join(" ")
}

fn ordinal(number: Int) -> Text { "{number}{ordinal_ending(number % 100, number % 10)}" }

table ordinal_ending(last_two_digits: Int, last_digit: Int) -> Str {
  11..=13 | _ => "th"
  _       | 1 => "st"
  _       | 2 => "nd"
  _       | 3 => "rd"
  _       | _ => "th"
}

expect [1, 2, 3, 4, 11, 13, 21, 112].map(ordinal).join(" ")
  == "1st 2nd 3rd 4th 11th 13th 21st 112th"
