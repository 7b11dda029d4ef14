// How full a hike is, and what one more driver would do for it.
import icons { Icon }
import ../../share/changes
import ../../share/hike { GroupLimit }
import ../../share/seating { Plan, most_spare_seats }
import ./words

pub view Figures(plan: Plan, limit: GroupLimit) {
  <dl class="stats">
    <div><dt>"Going"</dt><dd>"{plan.going()} of {limit}"</dd></div>
    <div><dt>"Cars"</dt><dd>"{plan.drivers.size}"</dd></div>
    <div><dt>"Free seats"</dt><dd>"{plan.free_seats(limit)}"</dd></div>
    <div><dt>"Waiting"</dt><dd>"{plan.waiting.size}"</dd></div>
  </dl>
}

table Place | label: Str {
  driver    | "Driving"
  rider     | "Riding"
  free      | "Free seat"
  seatless  | "Needs a car"
}

fn count(kind: Place, plan: Plan, limit: GroupLimit) -> Int {
  match kind {
    :driver => plan.drivers.size
    :rider => plan.riders.size
    :free => plan.free_seats(limit)
    :seatless => limit - plan.going() - plan.free_seats(limit)
  }
}

// Draws a mark for each place in the group.
pub view PlacesMeter(plan: Plan, limit: GroupLimit, has_legend: Bool = false) {
  <div class="places" role="img" aria-label="{plan.going()} of {limit} places are taken">
    for kind in Place.all {
      for i in 0..count(kind, plan, limit) key i { <span class="place place-{kind.name}"></span> }
    }
  </div>
  if has_legend {
    <ul class="legend" aria-hidden="true">
      for kind in Place.all {
        <li><span class="place place-{kind.name}"></span>{kind.label}</li>
      }
    </ul>
  }
}

pub view DriverWanted(plan: Plan, limit: GroupLimit) {
  live brought = changes.brought_along(plan, limit, most_spare_seats)

  <div class="driver-wanted" class.needed={not @brought.is_empty()}>
    <Icon name={icons.car}/>
    <div>
      if @brought.is_empty() {
        <strong>"One more driver wouldn't bring anyone else along"</strong>
        <p>{why_nobody(limit - plan.going())}</p>
      } else {
        more = @brought.size.with_noun("more person", "more people")
        <strong>"One more driver could bring {more} along"</strong>
        <p>
          "With {@brought.size.with_noun("spare seat", "spare seats")}, that's {words.names(@brought)}."
        </p>
      }
    </div>
  </div>
}

table why_nobody(places_left: Int) -> Str {
  0    => "The group is full."
  1    => "There's one place left, and the driver would take it."
  else => "Nobody is waiting for a seat."
}
