// Who's in each car, who's waiting, and who's on hold.
import avatar { Avatar }
import icons { Icon }
import widgets/dialog
import ../../share/lineups { Car, Ride }
import ../../share/phone_numbers { call_link }
import ../../share/seating { Walker }
import ../../src/empty_cars
import ../../src/hikes { HikePage }
import ../../src/seats
import ./swap_requests { SwapButtons }
import ./words

// The car that a driver has chosen to ride in, and the turn of the sign-up that they chose it for.
data Lift { driver: Walker, turn: Int }

pub view Cars(hike: HikePage) {
  live cars = hike.lineup.cars()
  var to_confirm: Lift? = none

  action answer(lift: Lift, is_sure: Bool) {
    overlap if running

    @to_confirm = none
    if is_sure {
      await Server.empty_cars.ride_instead(hike.id, lift.turn, lift.driver.id)
    }
  }

  <div class="stack">
    <hgroup>
      <h2>"Cars"</h2>
      if may_change_car(hike) and @cars.size > 1 {
        <p>
          "Move to an empty seat, or ask a rider to swap. A new request replaces your last one."
        </p>
      } else if @cars.any(car => could_join(hike, car)) {
        <p>
          if hike.lineup.plan.has_moved_ahead(hike.viewer_id) {
            "You can't leave your car at home while someone who signed up before you is waiting."
          } else {
            "You have no riders, so you can leave your car at home and ride in another."
          }
        </p>
      }
    </hgroup>
    if @cars.is_empty() {
      <p class="empty">"Nobody can go until someone offers a car."</p>
    } else {
      <ul class="cars" aria-busy={if answer.running { true }}>
        for car in @cars key car.driver.id {
          <CarCard car={car} hike={hike} on.ride_instead={@to_confirm = value}/>
        }
      </ul>
    }
  </div>
  if @to_confirm is some(lift) {
    <LeaveCarDialog driver={lift.driver} on.answer={answer(lift, value)}/>
  }
}

fn may_change_car(hike: HikePage) -> Bool {
  hike.status is :open and hike.lineup.rides.has(hike.viewer_id)
}

// Whether the reader is driving alone, while this car has a seat to spare.
fn could_join(hike: HikePage, car: Car) -> Bool {
  hike.status is :open
    and hike.lineup.drives_alone(hike.viewer_id)
    and car.driver.id != hike.viewer_id
    and hike.lineup.has_empty_seat(car.driver.id)
}

view CarCard(car: Car, hike: HikePage, on.ride_instead: Lift) {
  live offered = car.driver.spare_seats()
  live is_on_offer = may_change_car(hike) and not car.carries(hike.viewer_id)
  live may_ride_instead =
    could_join(hike, car) and not hike.lineup.plan.has_moved_ahead(hike.viewer_id)

  <li class="car" class.own={car.carries(hike.viewer_id)} aria-label="{car.driver.name}'s car">
    <div class="walker at-the-wheel">
      <Person walker={car.driver} hike={hike}/>
      <Icon name={icons.car}/>
    </div>
    <ul>
      for rider in car.riders {
        <RiderRow rider={rider} driver={car.driver} hike={hike} is_on_offer={@is_on_offer}/>
      }
    </ul>
    <footer>
      <p class="seats-taken">"{car.riders.size} of {words.seats(@offered)} taken"</p>
      if @is_on_offer and car.riders.size < @offered and hike.own is some(own) {
        <button
          class="small"
          aria-label="Move here, to {car.driver.name}'s car"
          on.click={await Server.seats.move_to(hike.id, own.turn, car.driver.id)}
        >
          "Move here"
        </button>
      }
      if @may_ride_instead and hike.own is some(own) {
        <button
          class="small"
          aria-label="Ride here instead, in {car.driver.name}'s car"
          on.click={on.ride_instead(Lift { driver: car.driver, turn: own.turn })}
        >
          "Ride here instead"
        </button>
      }
    </footer>
  </li>
}

// A `dialog.confirm` would vanish with its button, as when the seat is taken. This stays, so that
// the driver is told why they're refused.
view LeaveCarDialog(driver: Walker, on.answer: Bool) {
  <dialog.AlertDialog
    aria-label="Leave your car at home?"
    aria-describedby="leaving-car"
    on.close={on.answer(false)}
  >
    <form class="leave-car" on.submit={on.answer(true)}>
      <h2>"Leave your car at home?"</h2>
      <p id="leaving-car">
        "Your seat offer will end, and you'll ride in {driver.name}'s car. You keep your place."
      </p>
      <footer>
        <button type="button" autofocus on.click={on.answer(false)}>"Keep driving"</button>
        <button class="primary">"Yes, leave it at home"</button>
      </footer>
    </form>
  </dialog.AlertDialog>
}

view RiderRow(rider: Walker, driver: Walker, hike: HikePage, is_on_offer: Bool) {
  live swaps = hike.own_swaps.filter(it => it.rider_id == rider.id)
  live wanted = Ride { rider_id: rider.id, driver_id: driver.id }

  <li>
    <div class="walker">
      <Person walker={rider} hike={hike}/>
      if is_on_offer and @swaps.is_empty() and hike.own is some(own) {
        <button
          class="small"
          aria-label="Ask to swap with {rider.name}"
          on.click={await Server.seats.ask(hike.id, own.turn, @wanted)}
        >
          "Ask to swap"
        </button>
      }
    </div>
    for swap in @swaps {
      <div class="swap">
        <p>
          if swap.is_received { "Wants to swap" } else { "You've asked to swap" }
        </p>
        <SwapButtons hike_id={hike.id} swap={swap}/>
      </div>
    }
  </li>
}

pub view WaitingList(hike: HikePage) {
  if hike.lineup.plan.waiting.is_empty() { return }
  <div class="stack">
    <hgroup>
      <h2>"Waiting list"</h2>
      <p>
        if hike.lineup.plan.going() < hike.details.limit {
          "There's room in the group, but the cars are full."
        } else {
          "The group has reached its limit."
        }
      </p>
    </hgroup>
    <ol class="waiting">
      for i, walker in hike.lineup.plan.waiting {
        <li class="walker">
          <span class="position">"{i + 1}"</span>
          <Person walker={walker} hike={hike}/>
          <Offer walker={walker}/>
        </li>
      }
    </ol>
  </div>
}

pub view OnHold(hike: HikePage) {
  if hike.on_hold.is_empty() { return }
  <div class="stack">
    <hgroup>
      <h2>"On hold"</h2>
      <p>
        if hike.status is :open {
          "While they're out of the club, they take no place and give no seats. They keep their turn."
        } else {
          "They were out of the club when this list closed."
        }
      </p>
    </hgroup>
    <ul class="on-hold">
      for walker in hike.on_hold {
        <li class="walker">
          <Person walker={walker} hike={hike}/>
          <Offer walker={walker}/>
        </li>
      }
    </ul>
  </div>
}

view Offer(walker: Walker) {
  if walker.is_driver() {
    <span class="badge">"Offers {words.seats(walker.spare_seats())}"</span>
  }
}

view Person(walker: Walker, hike: HikePage) {
  <Avatar name={walker.name}/>
  <div class="who">
    <span class="name">{walker.name}</span>
    if walker.id == hike.viewer_id { " " <span class="badge primary">"You"</span> }
    if not walker.note.is_blank() { <small>{walker.note}</small> }
    if hike.contacts.first_where(it => it.member_id == walker.id) is some(contact) {
      <small>
        if call_link(contact.phone) is some(link) {
          <a class="phone" href={link}>{contact.phone}</a>
        } else {
          <span class="phone">{contact.phone}</span>
        }
      </small>
    }
  </div>
}
