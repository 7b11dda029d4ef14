// What a mail about a hike says.
import unicode
import ../share/lineups { Lineup }
import ../share/seating { Walker }
import ./account
import ./hike_mail { News, Notice }
import ./state { Hike, State }

pub table subject(news: News) -> Str {
  :got_place        => "You have a place"
  :lost_place       => "You're back on the waiting list"
  :new_meeting      => "New time or meeting place"
  :canceled         => "Canceled"
  :new_driver       => "You have a new driver"
  :new_riders       => "Your riders have changed"
  :swap_asked       => "Will you swap seats?"
  :swap_declined    => "Your swap was declined"
  :back_and_waiting => "You're on the waiting list"
}

// What every mail with this news says.
pub table stock_text(news: News) -> Str {
  :got_place        => "You're off the waiting list, and going. If you can't come, please withdraw."
  :lost_place       => "There's no longer a place for you. You've kept your turn, and we'll write if that changes."
  :new_meeting      => "When or where we meet has changed. Please check that you can still come."
  :canceled         => "This hike has been called off. Its page says why."
  :new_driver       => "You're still going, in a different car."
  :new_riders       => "There's a change to who's in your car."
  :swap_asked       => "You can accept or decline on the hike's page."
  :swap_declined    => "You've kept your seat."
  :back_and_waiting => "Your sign-up is no longer on hold, and you're on the waiting list. You've kept your turn, and we'll write if you get a place."
}

pub fn describe(db: State, notice: Notice, hike: Hike) -> Text {
  (text, other_rider) =
    (stock_text(notice.news), on_one_line(account.name_of(db, notice.other_rider_id)))
  match notice.news {
    :got_place | :new_driver | :new_riders =>
      "{text}\n\n{describe_car(db.lineup(notice.hike_id, hike), notice.member_id)}"
    :lost_place | :back_and_waiting | :new_meeting | :canceled => text
    :swap_asked => "{other_rider} has asked to swap seats with you. {text}"
    :swap_declined => "{other_rider} has declined to swap. {text}"
  }
}

fn describe_car(lineup: Lineup, member_id: Str) -> Text {
  companions = lineup.companions(member_id)
  if lineup.rides.has(member_id) { return "You're in {names(companions)}'s car." }
  if companions.is_empty() { return "You're driving, and have no riders." }
  "You're driving {names(companions)}."
}

// People choose their own names, and a line break in one could pass for the club's words.
fn on_one_line(name: Str) -> Text { unicode.words(name).join(" ") }

fn names(walkers: [Walker]) -> Text {
  var listed = walkers.map(it => on_one_line(it.name))
  last = listed.pop() else return ""
  if listed.is_empty() { last } else { "{listed.join(", ")} and {last}" }
}
