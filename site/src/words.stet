// Phrases that several screens use.
import locale
import ../../share/changes
import ../../share/lineups { Lineup, Standing }
import ../../share/seating { Plan, Walker }

pub fn names(walkers: [Walker]) -> Text { locale.list(walkers.map(it => it.name)) }

pub fn seats(count: Int) -> Text { count.with_noun("seat", "seats") }

// This follows "You're" or "You'd be".
pub fn standing(place: Standing) -> Text {
  match place {
    :driving => "going, and driving"
    :riding(driver) => "going, in {driver}'s car"
    :waiting(position) => "{ordinal(position)} on the waiting list"
  }
}

// Says who a change of plan would move, before it's made. It's empty if nobody would. Someone who's
// changing their own sign-up is "you".
pub fn would_move(before: Lineup, after: Plan, own_id: Str = "") -> Text {
  var sentences = List<Text>()
  moves = changes.moves(before.plan, after)
  if moves.bumped.any(it => it.id == own_id) { sentences.push("You'd lose your place.") }
  if moves.promoted.any(it => it.id == own_id) { sentences.push("You'd be going.") }

  others = moves.apart_from(own_id)
  if not others.promoted.is_empty() {
    sentences.push("{names(others.promoted)} would get a place.")
  }

  if not others.bumped.is_empty() {
    sentences.push("{names(others.bumped)} would go back to the waiting list.")
  }

  for car in changes.arrivals(before, lineups.seat(after, before.rides)) {
    var riders = car.riders.filter(it => it.id != own_id).map(it => it.name)
    if riders.size < car.riders.size { riders.insert(0, "You") }
    sentences.push("{locale.list(riders)} would move to {car.driver.name}'s car.")
  }

  sentences.join(" ")
}

fn ordinal(number: Int) -> Text { "{number}{ordinal_ending(number % 100, number % 10)}" }

table ordinal_ending(last_two_digits: Int, last_digit: Int) -> Str {
  11..=13 | _ => "th"
  _       | 1 => "st"
  _       | 2 => "nd"
  _       | 3 => "rd"
  _       | _ => "th"
}

expect [1, 2, 3, 4, 11, 13, 21, 112].map(ordinal).join(" ")
  == "1st 2nd 3rd 4th 11th 13th 21st 112th"
