// A list of hikes, each with how full it is and where the reader stands.
import icons { Icon }
import locale
import ../../share/changes
import ../../share/hike { GroupLimit }
import ../../share/seating { Plan, most_spare_seats }
import ../../src/hikes { Listing }
import ./places { PlacesMeter }
import ./words

pub view HikeCards(listings: List<Listing>, if_empty: Str) {
  if listings.is_empty() {
    <p class="empty">{if_empty}</p>
  } else {
    <ul class="hike-cards">
      for listing in listings { <HikeCard listing={listing}/> }
    </ul>
  }
}

view HikeCard(listing: Listing) {
  live details = listing.details

  <li class="card hike-card" class.canceled={listing.status is :canceled(_)}>
    <DateTile at={@details.starts}/>
    <div class="summary">
      <h2><a href="/hikes/{listing.id}">{@details.title}</a></h2>
      <ul class="facts">
        <li><Icon name={icons.clock}/>{locale.moment_time(@details.starts)}</li>
        <li><Icon name={icons.mountain}/>{@details.grade.label}</li>
        if not @details.length.is_blank() { <li><Icon name={icons.route}/>{@details.length}</li> }
        <li><Icon name={icons.compass}/>"Led by {listing.leader}"</li>
      </ul>
      if listing.status is :open and listing.standing is some(standing) {
        <p class="standing status {if standing is :waiting(_) { "warning" } else { "success" }}">
          "You're {words.standing(standing)}"
        </p>
      }
      if listing.is_asked_to_swap {
        <p class="asked status warning">"A request to swap seats awaits your answer"</p>
      }
    </div>
    <div class="fullness">
      match listing.status {
        :open => <Need plan={listing.plan} limit={@details.limit}/>
        :set_off => <span class="need badge">"Set off"</span>
        :canceled(_) => <span class="need badge danger">"Canceled"</span>
      }
      if listing.status is not :canceled(_) { <Tally plan={listing.plan} limit={@details.limit}/> }
    </div>
  </li>
}

view DateTile(at: Moment) {
  day = locale.local_date(at) else return

  <div class="date-tile">
    <span>{locale.date(day, :short_weekday)}</span>
    <strong>"{day.day}"</strong>
    <span>"{locale.date(day, :short_month)} {day.year}"</span>
  </div>
}

view Need(plan: Plan, limit: GroupLimit) {
  live brought = changes.brought_along(plan, limit, most_spare_seats)
  live free_seats = plan.free_seats(limit)

  if plan.going() == limit {
    <span class="need badge">"Full"</span>
  } else if @free_seats > 0 {
    <span class="need badge success">{@free_seats.with_noun("free seat", "free seats")}</span>
  } else if @brought.is_empty() {
    <span class="need badge">"Room for a driver"</span>
  } else {
    <span class="need badge warning">"A driver could bring {@brought.size} more"</span>
  }
}

view Tally(plan: Plan, limit: GroupLimit) {
  <PlacesMeter plan={plan} limit={limit}/>
  <p class="tally">
    "{plan.going()} of {limit} going"
    if not plan.waiting.is_empty() { ", {plan.waiting.size} waiting" }
  </p>
}
