// What the scenes share, apart from `play` in main.tests, and the model in paper_list.tests, with
// its actions.
//
// `Server.FILE.NAME(…)` makes the call that the page would. A client's `send` sends it and returns
// the result, or fails as it would on the page. `post_call` returns the whole reply. A helper that
// returns an ExportCall gives the call that this person's screen would make now, to be sent later.
import calls { Edit, ExportCall, Seen }
import test_tabs { BrowserTab }
import time
import server/scenarios {
  Checkpoint, Reply, TestClient, anonymous, as_user, becomes_true, checkpoint, last_as_reply,
  set_peer, wait,
}
import ../share/hike { CarChange, Choice, Deed, Details }
import ../share/lineups { Ride }
import ../share/seating { Travel, Walker }
import ./account
import ./empty_cars
import ./hike_mail { News }
import ./hike_mail_words { stock_text }
import ./hikes { HikePage }
import ./history
import ./leading { NewHike }
import ./people
import ./profile { Profile }
import ./reset
import ./roles { Role }
import ./seats
import ./sign_ups { OwnSignUp }
import ./state { Phone }

// ## Accounts

// The settings in `play` add an admin, who is `signed_in("admin")`.
pub fn signed_in(name: Str) -> TestClient {
  signing_in = Server.account.sign_in("{name}@example.com", "a-password")
  as_user(name).with_login(anonymous().post_call(signing_in))
}

// Returns someone whom the admin has invited, and their account's id.
pub fn invited(name: Str, role: Role = :member) -> (TestClient, Text) {
  (admin, since) = (signed_in("admin"), checkpoint())
  admin.send(Server.people.invite(name, "{name}@example.com", role))
  anonymous().send(Server.reset.set_password(mailed_code(name, since), "a-password"))
  (signed_in(name), id_of(admin, name))
}

pub fn member(name: Str) -> TestClient { invited(name).0 }

// Returns a newcomer, who has made their own account.
pub fn joined(name: Str) -> TestClient { joined_at(name, "{name}@example.com") }

pub fn joined_at(name: Str, address: Str) -> TestClient {
  since = checkpoint()
  _ = post_join(name, address, none)
  as_user(name).with_login(post_join(name, address, code_mailed_to(address, since)))
}

pub fn post_join(name: Str, address: Str, code: Text?) -> Reply {
  anonymous().post_call(Server.account.join(name, address, "a-password", code))
}

// Returns the code in the newest mail to them, which starts with that or with a link that ends in
// it.
pub fn mailed_code(name: Str, since: Checkpoint) -> Text {
  code_mailed_to("{name}@example.com", since)
}

fn code_mailed_to(address: Str, since: Checkpoint) -> Text {
  to_them: Text = "MAIL {address.lower_ascii()}"
  expect becomes_true(20s, () => not since.outgoing_calls(to_them).is_empty())
  line = copy last_as_reply(since.outgoing_calls(to_them)).body.lines()[0]
  Text(line.cut('#').1 else line)
}

pub fn sign_in_by_form(tab: BrowserTab, name: Str, password: Str) {
  tab.type("Email", "{name}@example.com")
  tab.type("Password", password)
  tab.click("Sign in")
}

pub fn id_of(staff: TestClient, name: Str) -> Text {
  everyone = staff.send(Server.people.list())
  copy (everyone.first_where(it => it.email == "{name}@example.com") else panic("not listed")).id
}

pub type AccountChange = disable | enable | let_in | demote | give(Role)

pub fn change_account(admin: TestClient, id: Str, change: AccountChange) {
  admin.send(match change {
    :disable => Server.people.set_disabled(id, true)
    :enable => Server.people.set_disabled(id, false)
    :let_in => Server.people.let_in(id)
    :demote => Server.people.set_role(id, :newcomer)
    :give(role) => Server.people.set_role(id, role)
  })
}

pub fn disable(staff: TestClient, name: Str) { change_account(staff, id_of(staff, name), :disable) }

pub fn enable(staff: TestClient, name: Str) { change_account(staff, id_of(staff, name), :enable) }

// Returns false if the name is refused as someone else's.
pub fn rename(person: TestClient, name: Str) -> Bool {
  seen = person.send(Server.profile.mine())
  _ = person.send(Server.profile.update(Edit.of(seen, Profile { ..seen, name }))) catch refusal {
    expect refusal.message.contains("already has that name")
    return false
  }

  true
}

pub fn setting_phone(person: TestClient, phone: Str) -> ExportCall<Profile> {
  seen = person.send(Server.profile.mine())
  Server.profile.update(Edit.of(seen, Profile { ..seen, phone: Phone.of(Text(phone)) }))
}

// ## Hikes

// A scene starts on Monday, March 1, 2027.
pub fn march(day: Int) -> Moment {
  time.parse("2027-03-{day.zero_pad(2)}T08:00:00Z") else panic("March has no such day")
}

pub fn ridge_walk(limit: Int = 8, day: Int = 6) -> Details {
  Details { title: "Ridge Walk", starts: march(day), meeting_place: "Station car park", limit }
}

// Lee, a leader, posts the ridge walk. Returns Lee and the hike's id.
pub fn lees_hike(limit: Int = 8, travel: Travel = :rider) -> (TestClient, Text) {
  (lee, _) = invited("lee", :leader)
  id = lee.send(Server.leading.post(NewHike { details: ridge_walk(limit), travel }))
  (lee, id)
}

pub const three_cars = "[lee ann bo] [cy dee eve] [fay gus] hal"
pub const three_car_lines = 9  // of history, one for each sign-up

// A full group, in which Fay has two empty seats. Returns Lee, who leads it, and the hike's id.
pub fn three_car_hike() -> (TestClient, Text) {
  (lee, hike) = lees_hike(limit: 8, travel: :driver(2))
  for name in ["ann", "bo"] { ride(member(name), hike) }
  drive(member("cy"), hike, 2)
  for name in ["dee", "eve"] { ride(member(name), hike) }
  drive(member("fay"), hike, 3)
  for name in ["gus", "hal"] { ride(member(name), hike) }
  wait(1m)  // for the mail about those
  expect seating_of(lee, hike) == three_cars
  (lee, hike)
}

// A full group, in which Ann has the last seat. Returns Lee, who leads it, and the hike's id.
pub fn anns_hike() -> (TestClient, Text) {
  (lee, hike) = lees_hike(limit: 4, travel: :driver(3))
  for name in ["bo", "cy", "ann", "dee"] { ride(member(name), hike) }
  wait(1m)  // for the mail about those
  expect seating_of(lee, hike) == "[lee bo cy ann] dee"
  (lee, hike)
}

// Ann's hike, with another meeting place.
pub fn at_the_pub(day: Int = 6) -> Details {
  Details { ..ridge_walk(limit: 4, day), meeting_place: "The pub" }
}

// For a ridge walk that's on its usual day.
pub fn wait_until_it_sets_off() { wait(ridge_walk().starts - Clock.now()) }

pub fn update_hike(leader: TestClient, hike_id: Str, details: Details) {
  seen = leader.send(Server.hikes.one(hike_id)).details
  _ = leader.send(Server.leading.update(hike_id, Edit.of(seen, details)))
}

pub fn cancel_hike(leader: TestClient, hike_id: Str) {
  meeting = leader.send(Server.hikes.one(hike_id)).meeting
  leader.send(Server.leading.cancel(Seen.of(meeting), "Storms are forecast."))
}

// ## Sign-ups

pub fn signing_up(person: TestClient, hike_id: Str, travel: Travel) -> ExportCall<()> {
  meeting = person.send(Server.hikes.one(hike_id)).meeting
  Server.sign_ups.add(Seen.of(meeting), Choice { travel })
}

pub fn ride(person: TestClient, hike_id: Str) { person.send(signing_up(person, hike_id, :rider)) }

pub fn drive(person: TestClient, hike_id: Str, seats: Int) {
  person.send(signing_up(person, hike_id, :driver(seats)))
}

pub fn own_sign_up(person: TestClient, hike_id: Str) -> OwnSignUp {
  person.send(Server.hikes.one(hike_id)).own else panic("they haven't signed up")
}

pub fn changing(person: TestClient, hike_id: Str, travel: Travel) -> ExportCall<Choice> {
  own = own_sign_up(person, hike_id)
  Server.sign_ups.change(hike_id, own.turn, Edit.of(own.choice, Choice { travel }))
}

pub fn withdraw(person: TestClient, hike_id: Str) {
  person.send(Server.sign_ups.withdraw(Seen.of(own_sign_up(person, hike_id))))
}

// ## Cars

pub fn id_on(page: HikePage, name: Str) -> Text {
  page.queue.first_where(it => it.name == name)?.id else "nobody"
}

pub fn moving(person: TestClient, hike: Str, driver: Str) -> ExportCall<()> {
  page = person.send(Server.hikes.one(hike))
  Server.seats.move_to(hike, page.own?.turn else 0, id_on(page, driver))
}

pub fn move_into(person: TestClient, hike: Str, driver: Str) {
  person.send(moving(person, hike, driver))
}

pub fn asking(person: TestClient, hike: Str, other: Str) -> ExportCall<()> {
  page = person.send(Server.hikes.one(hike))
  rider_id = id_on(page, other)
  wanted = Ride { rider_id, driver_id: page.lineup.rides.get(rider_id) else rider_id }
  Server.seats.ask(hike, page.own?.turn else 0, wanted)
}

// Returns the request's id.
pub fn ask_to_swap(person: TestClient, hike: Str, other: Str) -> Text {
  person.send(asking(person, hike, other))
  swaps_seen(person, hike).last() else panic("it wasn't saved")
}

pub fn swaps_seen(person: TestClient, hike: Str) -> List<Text> {
  person.send(Server.hikes.one(hike)).own_swaps.map(it => it.id)
}

pub fn leaving_car(person: TestClient, hike: Str, driver: Str) -> ExportCall<()> {
  page = person.send(Server.hikes.one(hike))
  Server.empty_cars.ride_instead(hike, page.own?.turn else 0, id_on(page, driver))
}

pub fn leave_car(person: TestClient, hike: Str, driver: Str) {
  person.send(leaving_car(person, hike, driver))
}

// ## What a hike's page shows

// Gives each car, with its driver first, and then the waiting list, as in "[lee ann] bo cy".
pub fn seating_of(person: TestClient, hike_id: Str) -> Text {
  page = person.send(Server.hikes.one(hike_id))
  cars = page.lineup.cars().map(car => "[{names([car.driver] + car.riders).join(" ")}]")
  (cars + names(page.lineup.plan.waiting)).join(" ")
}

fn names(walkers: [Walker]) -> List<Text> { walkers.map(it => it.name) }

pub fn phones_seen(person: TestClient, hike_id: Str) -> List<Text> {
  person.send(Server.hikes.one(hike_id)).contacts.map(it => it.phone)
}

pub data Line {
  actor: Text,
  deed: Deed,
  promoted: List<Text> = [],
  bumped: List<Text> = [],
  car_changes: List<CarChange> = [],
}

// A hike's history, oldest first, `after` that many lines.
pub fn lines_of(client: TestClient, hike_id: Str, after: Int = 0) -> List<Line> {
  client.send(Server.history.of_hike(hike_id)).reversed()[after..].map(it => {
    Line {
      actor: it.actor,
      deed: it.deed,
      promoted: it.promoted,
      bumped: it.bumped,
      car_changes: it.car_changes,
    }
  })
}

// ## Mail

// `mail_after` sees only these people's mail, and only these names in it.
const mail_readers: List<Text> = ["lee", "ann", "bo", "cy", "di", "dee", "eve", "fay", "gus", "hal"]

// Does something, and gives the mail that it led to, all of which has to be about this hike. Each
// has its reader, its news and anyone whom it names, as in "ann got_place lee". They're in the
// order of `mail_readers`.
pub fn mail_after(hike_id: Str, act: fn()) -> List<Text> {
  mail_linking_to("/hikes/{hike_id}", act)
}

pub fn mail_on_any_hike_after(act: fn()) -> List<Text> { mail_linking_to("/hikes/", act) }

fn mail_linking_to(path: Str, act: fn()) -> List<Text> {
  since = checkpoint()
  act()
  wait(1m)
  var sent = List<Text>()
  for name in mail_readers {
    for body in mail_to(name, since) {
      news =
        News.all.first_where(it => body.contains(stock_text(it))) else panic("it has other news")
      expect body.contains("https://app.example{path}")
      expect not body.contains("@") and not body.cut_text("https:").0.bytes.any(it => it.is_digit())

      bare = body.replace("'s", "").replace(",", "").replace(".", "")
      named = bare.words().list().filter(word => mail_readers.any(it => it == word))
      sent.push("{name} {news.name} {named.join(" ")}".trim())
    }
  }

  sent
}

// The same as `mail_after`, but none can be sent until it's all done.
pub fn held_mail_after(hike_id: Str, act: fn()) -> List<Text> {
  mail_after(hike_id, () => {
    set_peer("smtp", :down)
    act()
    wait(1s)
    set_peer("smtp", :ok)
    wait(1h)
  })
}

pub fn mail_to(name: Str, since: Checkpoint) -> List<Text> {
  to_them: Text = "MAIL {name}@example.com"
  since.outgoing_calls(to_them).map(message => last_as_reply([message]).body)
}
