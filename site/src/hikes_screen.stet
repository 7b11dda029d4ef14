// The first screen, which lists the club's hikes.
import icons { Icon }
import locale
import ../../src/account
import ../../src/hikes
import ./layout { Shell }

view HikesScreen() at "/" in Shell {
  live listings = await Server.hikes.upcoming()
  live is_leader = await Server.account.is_leader()

  <header>
    <h1>"Hikes"</h1>
    if @is_leader {
      <a class="button primary" href="/post"><Icon name={icons.plus}/>"Post a hike"</a>
    }
  </header>
  if @listings.is_empty() { <p class="empty">"No hikes are planned yet."</p> }
  <ul class="list">
    for listing in @listings {
      <li>
        <h2><a href="/hikes/{listing.id}">{listing.details.title}</a></h2>
        <p>"{locale.date_time(listing.details.starts)}, led by {listing.leader}"</p>
      </li>
    }
  </ul>
}
