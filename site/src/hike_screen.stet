// One hike: who's going, in whose car, and who's waiting.
import icons { Icon }
import locale
import ../../src/hikes { HikePage }
import ../../src/history
import ./car_lists { Cars, OnHold, WaitingList }
import ./history_list { History }
import ./layout { Shell }
import ./own_place { OwnPlace }
import ./places { DriverWanted, Figures, PlacesMeter }
import ./words

view HikeScreen(id: Text) at "/hikes/{id}" in Shell {
  live hike = await Server.hikes.one(id)
  live entries = await Server.history.of_hike(id)
  live details = @hike.details

  <title>{@details.title}</title>
  <Banner hike={@hike}/>
  if @hike.status is :set_off {
    <p class="alert">"This hike has set off, so its list is closed."</p>
  }
  <div class="hike-layout">
    if @hike.status is :open { <OwnPlace hike={@hike}/> }
    <div class="hike-main">
      if @hike.status is :canceled(reason) {
        <Canceled hike={@hike} reason={reason}/>
      } else {
        <Lists hike={@hike}/>
      }
      <OnHold hike={@hike}/>
    </div>
    <div class="hike-notes">
      if not @details.description.is_blank() {
        <div class="stack">
          <h2>"About this hike"</h2>
          <p class="description">{@details.description}</p>
        </div>
      }
      <History entries={@entries}/>
      <HowItWorks/>
    </div>
  </div>
}

view Lists(hike: HikePage) {
  live limit = hike.details.limit

  <div class="stack">
    <Figures plan={hike.lineup.plan} limit={@limit}/>
    <PlacesMeter plan={hike.lineup.plan} limit={@limit} has_legend={true}/>
    if hike.status is :open { <DriverWanted plan={hike.lineup.plan} limit={@limit}/> }
  </div>
  <Cars hike={hike}/>
  <WaitingList hike={hike}/>
}

// A canceled hike shows no cars, so that nobody takes themselves to be going.
view Canceled(hike: HikePage, reason: Str) {
  <p class="alert danger">"This hike has been canceled: {reason}"</p>
  if not hike.queue.is_empty() {
    <p class="muted">"{words.names(hike.queue)} had signed up."</p>
  }
}

view Banner(hike: HikePage) {
  live details = hike.details

  <div class="banner">
    <div class="row">
      <h1>{@details.title}</h1>
      if hike.may_manage {
        <a class="button small end" href="/hikes/{hike.id}/edit">
          <Icon name={icons.pencil}/>"Edit hike"
        </a>
      }
    </div>
    <ul class="facts">
      <li><Icon name={icons.calendar}/>{locale.date_time(@details.starts, :full)}</li>
      <li><Icon name={icons.map_pin}/>{@details.meeting_place}</li>
      <li><Icon name={icons.compass}/>"Led by {hike.leader}"</li>
      <li><Icon name={icons.mountain}/>{@details.grade.label}</li>
      if not @details.length.is_blank() { <li><Icon name={icons.route}/>{@details.length}</li> }
    </ul>
  </div>
}

view HowItWorks() {
  <details class="how">
    <summary>"How places are given out"</summary>
    <p>
      "Each place goes to the first person in line who can get there. A rider needs a free seat, so when the cars are full, the first waiting driver moves ahead. Drivers count toward the limit."
    </p>
    <p>
      "If a driver withdraws, the latest riders go back to the front of the waiting list, whichever car they were in."
    </p>
    <p>
      "Riders keep their car while it can carry them. Moving or swapping never changes who's going, so an empty seat may stay empty when the group is full."
    </p>
  </details>
}
