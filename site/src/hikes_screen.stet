// The club's coming hikes, which is the first screen, and its past ones.
import icons { Icon }
import widgets/tabs
import ../../src/account
import ../../src/hikes
import ./hike_cards { HikeCards }
import ./layout { Shell }

table Shown  | label: Str | if_empty: Str {
  everything | "All"      | "No hikes are planned yet."
  mine       | "Mine"     | "You haven't signed up for any of the coming hikes."
}

view HikesScreen(edit show: Shown = :everything) at "/" in Shell {
  live listings = await Server.hikes.upcoming()
  live is_leader = await Server.account.is_leader()
  live shown = @listings.filter(it => @show is :everything or it.is_signed_up)

  <div class="banner">
    <div class="row">
      <h1>"Coming hikes"</h1>
      if @is_leader {
        <a class="button end" href="/post"><Icon name={icons.plus}/>"Post a hike"</a>
      }
    </div>
    <p>"The places come from our cars, so every driver lets more of us go."</p>
  </div>
  <tabs.Tabs
    id="shown"
    aria-label="Hikes to show"
    items={Shown.all}
    selected={@show}
    on.select={@show = value}
  >
    view label(choice) { {choice.label} }
  </tabs.Tabs>
  <tabs.Panel id="shown"><HikeCards listings={@shown} if_empty={@show.if_empty}/></tabs.Panel>
}

view PastScreen(before: Text? = none) at "/past" in Shell {
  live page = await Server.hikes.past(before)

  <title>"Past hikes"</title>
  <h1>"Past hikes"</h1>
  <HikeCards
    listings={@page.listings}
    if_empty="A hike is listed here from the day after it sets off."
  />
  <div class="row">
    if before is not none { <a href="/past">"Latest hikes"</a> }
    if @page.next is some(next) {
      <a href="/past?before={next}" class="end">"Earlier hikes"</a>
    }
  </div>
}
