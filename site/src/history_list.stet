// A hike's history, newest first.
import locale
import widgets/relative_time { RelativeTime }
import ../../share/hike { Deed }
import ../../src/history { Entry }
import ./words

const shown_at_first = 5

pub view History(entries: List<Entry>) {
  var is_unfolded = false

  <div class="stack">
    <h2>"What's happened"</h2>
    <ol class="history">
      for i, entry in entries key i {
        if @is_unfolded or i < shown_at_first { <Line entry={entry}/> }
      }
    </ol>
    if entries.size > shown_at_first {
      <div>
        <button class="small" on.click={@is_unfolded = not @is_unfolded}>
          if @is_unfolded { "Show less" } else { "Show earlier changes" }
        </button>
      </div>
    }
  </div>
}

view Line(entry: Entry) {
  <li>
    <p>
      if entry.actor.is_empty() { "The app" } else { <strong>{entry.actor}</strong> }
      " {describe(entry.deed)}."
    </p>
    if not entry.promoted.is_empty() {
      <p class="success">"{locale.list(entry.promoted)} got a place."</p>
    }
    if not entry.bumped.is_empty() {
      <p class="warning">"{locale.list(entry.bumped)} went back to the waiting list."</p>
    }
    if entry.deed is not :moved(_) | :left_car(_) {
      for i, change in entry.car_changes key i {
        <p>"{locale.list(change.riders)} moved to {change.driver}'s car."</p>
      }
    }
    <RelativeTime at={entry.at} is_past={true}/>
  </li>
}

fn describe(deed: Deed) -> Text {
  match deed {
    :posted(:rider) => "posted the hike, and asked for a seat"
    :posted(:driver(spare)) => "posted the hike, and offered {words.seats(spare)}"
    :signed_up(:rider) => "asked for a seat"
    :signed_up(:driver(spare)) => "offered {words.seats(spare)}"
    :changed_travel(:rider) => "stopped driving, and asked for a seat"
    :changed_travel(:driver(spare)) => "changed to offering {words.seats(spare)}"
    :withdrew(:rider) => "withdrew"
    :withdrew(:driver(spare)) => "withdrew, along with {words.seats(spare)}"
    :changed_limit(limit) => "changed the limit to {limit}"
    :changed_meeting => "changed when or where to meet"
    :canceled => "canceled the hike"
    :put_on_hold(member) => "put {member}'s sign-up on hold"
    :took_off_hold(member) => "took {member}'s sign-up off hold"
    :moved(driver) => "moved to {driver}'s car"
    :swapped(asker) => "agreed to swap seats with {asker}"
    :left_car(driver) => "left their car at home, and joined {driver}'s"
  }
}
