// What the scenes share.
import calls { Edit, ExportCall, Seen }
import time
import server/scenarios { TestClient, wait }
import ../share/hike { Choice, Details }
import ../share/seating { Travel, Walker }
import ./hikes
import ./leading { NewHike }
import ./people { invited }
import ./profile { Profile }
import ./sign_ups { OwnSignUp }
import ./state { Phone }

// A scene starts on Monday, March 1, 2027.
pub fn march(day: Int) -> Moment {
  time.parse("2027-03-{day.zero_pad(2)}T08:00:00Z") else panic("March has no such day")
}

pub fn ridge_walk(limit: Int = 8, day: Int = 6) -> Details {
  Details { title: "Ridge Walk", starts: march(day), meeting_place: "Station car park", limit }
}

pub fn member(name: Str) -> TestClient { invited(name).0 }

// Lee, a leader, posts the ridge walk. Returns Lee and the hike's id.
pub fn lees_hike(limit: Int = 8, travel: Travel = :rider) -> (TestClient, Text) {
  (lee, _) = invited("lee", :leader)
  id = lee.send(Server.leading.post(NewHike { details: ridge_walk(limit), travel }))
  (lee, id)
}

// The call that this person's screen would make now.
pub fn signing_up(person: TestClient, hike_id: Str, travel: Travel) -> ExportCall<()> {
  meeting = person.send(Server.hikes.one(hike_id)).meeting
  Server.sign_ups.add(Seen.of(meeting), Choice { travel })
}

pub fn ride(person: TestClient, hike_id: Str) { person.send(signing_up(person, hike_id, :rider)) }

pub fn drive(person: TestClient, hike_id: Str, seats: Int) {
  person.send(signing_up(person, hike_id, :driver(seats)))
}

pub fn own_sign_up(person: TestClient, hike_id: Str) -> OwnSignUp {
  person.send(Server.hikes.one(hike_id)).own else panic("they haven't signed up")
}

pub fn changing(person: TestClient, hike_id: Str, travel: Travel) -> ExportCall<Choice> {
  own = own_sign_up(person, hike_id)
  Server.sign_ups.change(hike_id, own.turn, Edit.of(own.choice, Choice { travel }))
}

pub fn withdraw(person: TestClient, hike_id: Str) {
  person.send(Server.sign_ups.withdraw(Seen.of(own_sign_up(person, hike_id))))
}

pub fn update_hike(leader: TestClient, hike_id: Str, details: Details) {
  seen = leader.send(Server.hikes.one(hike_id)).details
  _ = leader.send(Server.leading.update(hike_id, Edit.of(seen, details)))
}

pub fn cancel_hike(leader: TestClient, hike_id: Str) {
  meeting = leader.send(Server.hikes.one(hike_id)).meeting
  leader.send(Server.leading.cancel(Seen.of(meeting), "Storms are forecast."))
}

pub fn setting_phone(person: TestClient, phone: Str) -> ExportCall<Profile> {
  seen = person.send(Server.profile.mine())
  Server.profile.update(Edit.of(seen, Profile { ..seen, phone: Phone.of(Text(phone)) }))
}

// Gives each car, with its driver first, and then the waiting list, as in "[lee ann] bo cy".
pub fn seating_of(person: TestClient, hike_id: Str) -> Text {
  page = person.send(Server.hikes.one(hike_id))
  cars = page.lineup.cars().map(car => "[{names([car.driver] + car.riders).join(" ")}]")
  (cars + names(page.lineup.plan.waiting)).join(" ")
}

fn names(walkers: [Walker]) -> List<Text> { walkers.map(it => it.name) }

pub const three_cars = "[lee ann bo] [cy dee eve] [fay gus] hal"

// A full group, in which Fay has two empty seats. Returns Lee, who leads it, and the hike's id.
pub fn three_car_hike() -> (TestClient, Text) {
  (lee, hike) = lees_hike(limit: 8, travel: :driver(2))
  for name in ["ann", "bo"] { ride(member(name), hike) }
  drive(member("cy"), hike, 2)
  for name in ["dee", "eve"] { ride(member(name), hike) }
  drive(member("fay"), hike, 3)
  for name in ["gus", "hal"] { ride(member(name), hike) }
  wait(1m)  // for the mail about those
  expect seating_of(lee, hike) == three_cars
  (lee, hike)
}
