// A hike as a leader would keep it on paper, with none of the real code, and a test that the server
// agrees with that. The proofs cover the parts one by one, and this covers how they're joined.
import calls { Edit, Seen }
import server/scenarios { TestClient, kill, start }
import ../share/hike { CarChange, Choice, Deed }
import ../share/lineups { Ride, Standing }
import ../share/seating { Plan, Travel, Walker, plan_by_hand }
import ./helpers {
  Line, id_of, id_on, invited, lines_of, mail_after, mail_on_any_hike_after, member, ridge_walk,
  seating_of, setting_phone, signed_in,
}
import ./hikes { HikePage }
import ./leading { NewHike }
import ./main { play }
import ./people
import ./seats
import ./sign_ups { OwnSignUp }
import ./empty_cars

// Lee is the leader. Most tests need only the first five.
pub type Person = lee | ann | bo | cy | di | eve | fay | gus | hal

pub type Action =
  | sign_up(Person, Travel)
  | change(Person, Travel)
  | withdraw(Person)
  | set_limit(Int)
  | cancel
  | disable(Person)
  | enable(Person)
  | move_to(rider: Person, driver: Person)
  | ask(asker: Person, asked: Person)
  | accept(asked: Person, asker: Person)
  | decline(asked: Person, asker: Person)
  | take_back(Person)
  | ride_instead(Person, driver: Person)

pub fn Action.actor(self) -> Person {
  match self {
    :sign_up(person, _) | :change(person, _) | :withdraw(person) => person
    :move_to(person, _) | :ask(person, _) | :take_back(person) => person
    :accept(person, _) | :decline(person, _) | :ride_instead(person, _) => person
    :set_limit(_) | :cancel | :disable(_) | :enable(_) => :lee
  }
}

// ## On paper

pub data Seat { rider: Text, driver: Text }
pub data Request { asker: Text, asked: Text }

pub data PaperList {
  limit: Int,
  queue: List<Walker>,
  lines: List<Line>,
  is_canceled: Bool = false,
  out: List<Text> = [],
  seats: List<Seat> = [],
  requests: List<Request> = [],
  askers: List<Text> = [],  // of every request that was ever made
}

fn walker(person: Person, travel: Travel) -> Walker {
  Walker { id: person.name, name: person.name, turn: 0, travel }
}

pub fn PaperList.new(limit: Int, travel: Travel) -> PaperList {
  PaperList {
    limit,
    queue: [walker(:lee, travel)],
    lines: [Line { actor: "lee", deed: :posted(travel) }],
  }
}

fn PaperList.counted(self) -> List<Walker> { @queue.filter(it => not @out.has(it.name)) }
fn PaperList.plan(self) -> Plan { plan_by_hand(@counted(), @limit) }
fn PaperList.waiting(self) -> List<Text> { @plan().waiting.map(it => it.name) }

fn PaperList.going(self) -> List<Text> {
  @counted().map(it => it.name).filter(name => not @waiting().has(name))
}

fn PaperList.driver_of(self, name: Str) -> Text? {
  copy (try @seats.first_where(it => it.rider == name)).driver
}

fn PaperList.riders_of(self, name: Str) -> List<Text> {
  @plan().riders.map(it => it.name).filter(rider => @driver_of(rider) == name)
}

fn PaperList.has_empty_seat(self, name: Str) -> Bool {
  @plan().drivers.any(it => it.name == name and @riders_of(name).size < it.spare_seats())
}

fn PaperList.reseat(edit self) {
  planned = @plan()
  var kept = List<Seat>()
  for driver in planned.drivers {
    for i, rider in @riders_of(driver.name) {
      if i < driver.spare_seats() { kept.push(Seat { rider, driver: driver.name }) }
    }
  }

  @seats = kept
  for rider in planned.riders.filter(it => @driver_of(it.name) is none) {
    driver = planned.drivers.first_where(it => @has_empty_seat(it.name)) else panic("no seat")
    @seats.push(Seat { rider: rider.name, driver: driver.name })
  }
}

// Each car has its driver first.
fn PaperList.cars(self) -> List<List<Text>> {
  @plan().drivers.map(driver => [driver.name] + @riders_of(driver.name))
}

pub fn PaperList.seating(self) -> Text {
  (@cars().map(car => "[{car.join(" ")}]") + @waiting()).join(" ")
}

fn PaperList.standing(self, name: Text) -> Standing? {
  if @waiting().find(name) is some(ahead) { return :waiting(ahead + 1) }
  cars = @cars()
  car = try cars.first_where(it => it.has(name))
  if car[0] == name { :driving } else { :riding(car[0]) }
}

fn PaperList.may_call(self, name: Text) -> List<Text> {
  others = @counted().map(it => it.name).filter(it => it != name)
  if name == "lee" { return others }
  others.filter(other => @cars().any(car => car.has(name) and (other == "lee" or car.has(other))))
}

// No test here lasts a day, so every line counts.
fn PaperList.has_dithered(self, person: Person) -> Bool {
  changes = @lines.filter(
    it => it.deed is not :posted(_)
      | :changed_limit(_)
      | :put_on_hold(_)
      | :took_off_hold(_)
      | :swapped(_)
  )
  changes.count(it => it.actor == person.name) + @askers.count(it => it == person.name) >= 20
}

// Returns false if the action is refused.
pub fn PaperList.apply(edit self, action: Action) -> Bool {
  if @is_canceled { return action is :disable(_) | :enable(_) }
  if @out.has(action.actor().name) { return false }
  (went, waited, old_seats) = (@going(), @waiting(), copy @seats)
  found = @queue.find_where(it => it.name == action.actor().name)
  deed: Deed = match (action, found) {
    (:sign_up(person, travel), none) => {
      if @has_dithered(person) { return false }
      @queue.push(walker(person, travel))
      :signed_up(travel)
    }
    (:change(person, travel), some(at)) => {
      if @queue[at].travel == travel { return true }
      if @has_dithered(person) and travel.spare_seats() > @queue[at].spare_seats() { return false }
      old_travel = replace(edit @queue[at].travel, travel)
      waited_for_full_group = waited.has(@queue[at].name) and went.size == @limit
      if waited_for_full_group and went.any(name => @waiting().has(name)) {
        @queue[at].travel = old_travel
        return false
      }

      :changed_travel(travel)
    }
    (:withdraw(_), some(at)) => :withdrew(@queue.remove(at).travel)
    (:set_limit(limit), _) => {
      if @limit == limit { return true }
      @limit = limit
      :changed_limit(limit)
    }
    (:cancel, _) => {
      @is_canceled = true
      :canceled
    }
    (:disable(person), _) => {
      @out.push(person.name)
      if not @queue.any(it => it.name == person.name) { return true }
      :put_on_hold(person.name)
    }
    (:enable(person), _) => {
      @out.retain(it => it != person.name)
      if not @queue.any(it => it.name == person.name) { return true }
      :took_off_hold(person.name)
    }
    (:move_to(rider, driver), _) => {
      at = @seats.find_where(it => it.rider == rider.name and it.driver != driver.name)
        else return false
      if @has_dithered(rider) or not @has_empty_seat(driver.name) { return false }
      @seats[at].driver = driver.name
      :moved(driver.name)
    }
    (:ask(asker, asked), _) => {
      (some(own), some(wanted)) = (@driver_of(asker.name), @driver_of(asked.name)) else return false
      if @has_dithered(asker) or own == wanted { return false }
      @requests.retain(it => it.asker != asker.name)
      @requests.push(Request { asker: asker.name, asked: asked.name })
      @askers.push(asker.name)
      return true
    }
    (:accept(asked, asker) | :decline(asked, asker), _) => {
      at = @requests.find(Request { asker: asker.name, asked: asked.name }) else return false
      _ = @requests.remove(at)
      if action is :decline(_, _) { return true }
      for edit seat in @seats {
        if seat.rider == asker.name {
          seat.rider = asked.name
        } else if seat.rider == asked.name {
          seat.rider = asker.name
        }
      }

      :swapped(asker.name)
    }
    (:take_back(asker), _) => {
      at = @requests.find_where(it => it.asker == asker.name) else return false
      _ = @requests.remove(at)
      return true
    }
    (:ride_instead(person, driver), some(at)) => {
      if not @cars().any(car => car == [person.name]) or driver == person { return false }
      if @has_dithered(person) or not @has_empty_seat(driver.name) { return false }
      offer = replace(edit @queue[at].travel, :rider)
      if @waiting() != waited {
        @queue[at].travel = offer
        return false
      }

      @seats.push(Seat { rider: person.name, driver: driver.name })
      :left_car(driver.name)
    }
    else => return false
  }

  @reseat()
  stayed = old_seats.filter(it => @seats.has(it)).map(it => it.rider)
  @requests.retain(it => stayed.has(it.asker) and stayed.has(it.asked))

  promoted = @going().filter(it => waited.has(it))
  bumped = @waiting().filter(it => went.has(it))
  var car_changes = List<CarChange>()
  for car in @cars() {
    riders =
      car[1..].filter(it => went.has(it) and not old_seats.has(Seat { rider: it, driver: car[0] }))
    if not riders.is_empty() { car_changes.push(CarChange { driver: car[0], riders }) }
  }

  @lines.push(Line { actor: action.actor().name, deed, promoted, bumped, car_changes })
  true
}

// The mail that an action should have led to, in the words of `mail_after`.
fn PaperList.mail_since(self, before: PaperList, action: Action) -> List<Text> {
  var due = List<Text>()
  if self == before { return due }
  if action is :ask(asker, asked) { due.push("{asked.name} swap_asked {asker.name}") }
  if action is :decline(asked, asker) { due.push("{asker.name} swap_declined {asked.name}") }

  for name in @counted().map(it => it.name) {
    if name == action.actor().name and action is not :disable(_) | :enable(_) { continue }
    went = before.going().has(name)
    car = @driver_of(name) else @riders_of(name).join(" ")
    if @waiting().has(name) {
      if went { due.push("{name} lost_place") }
      if before.out.has(name) { due.push("{name} back_and_waiting") }
    } else if not went {
      due.push("{name} got_place {car}".trim())
    } else if @driver_of(name) != before.driver_of(name) {
      due.push("{name} new_driver {car}")
    } else if @riders_of(name) != before.riders_of(name) {
      due.push("{name} new_riders {car}".trim())
    }
  }

  due
}

// ## On the server

// A client for each of the first people.
pub fn club(size: Int = 5) -> List<TestClient> {
  Person.all[..size].map(it => if it is :lee { invited("lee", :leader).0 } else { member(it.name) })
}

// Takes the action from a screen that shows this page, and returns false if it's refused.
pub fn send(
  client: TestClient,
  page: HikePage,
  action: Action,
  may_be_disabled: Bool = false,
) -> Bool {
  own = page.own else OwnSignUp { hike_id: page.id, turn: 0, choice: Choice {} }
  {
    match action {
      :sign_up(_, travel) =>
        client.send(Server.sign_ups.add(Seen.of(page.meeting), Choice { travel }))
      :change(_, travel) => {
        _ = client.send(Server.sign_ups.change(page.id, own.turn, Edit.of(own.choice, Choice {
          travel,
        })))
      }
      :withdraw(_) => client.send(Server.sign_ups.withdraw(Seen.of(own)))
      :set_limit(limit) => {
        _ = client.send(Server.leading.update(page.id, Edit.of(page.details, ridge_walk(limit))))
      }
      :cancel => client.send(Server.leading.cancel(Seen.of(page.meeting), "Storms"))
      :disable(person) | :enable(person) =>
        client.send(Server.people.set_disabled(id_of(client, person.name), action is :disable(_)))
      :move_to(_, driver) =>
        client.send(Server.seats.move_to(page.id, own.turn, id_on(page, driver.name)))
      :ask(_, asked) => {
        rider_id = id_on(page, asked.name)
        wanted = Ride { rider_id, driver_id: page.lineup.rides.get(rider_id) else "" }
        client.send(Server.seats.ask(page.id, own.turn, wanted))
      }
      :accept(_, asker) => client.send(Server.seats.accept(page.id, request_from(page, asker)))
      :decline(_, asker) => client.send(Server.seats.decline(page.id, request_from(page, asker)))
      :take_back(_) => {
        id = page.own_swaps.first_where(it => not it.is_received)?.id else ""
        client.send(Server.seats.take_back(page.id, id))
      }
      :ride_instead(_, driver) =>
        client.send(Server.empty_cars.ride_instead(page.id, own.turn, id_on(page, driver.name)))
    }
  } catch refusal {
    expect refusal.kind is :invalid or (may_be_disabled and refusal.kind is :signed_out)
    return false
  }

  true
}

fn request_from(page: HikePage, asker: Person) -> Text {
  page.own_swaps.first_where(it => it.is_received and it.rider == asker.name)?.id else ""
}

// ## The tests

// Cars and limits are small, so that five people run out of both.
type Limit = Int where 2 <= it <= 5
type Regular = Person where it is :lee | :ann | :bo | :cy | :di
type Member = Regular where it != :lee

type Wish =
  | ride(Regular)
  | drive(Regular)
  | drive_van(Regular)
  | leave(Regular)
  | set_limit(Limit)
  | leave_club(Member)

data Step { wish: Wish, is_second_hike: Bool }
type Steps = List<Step> where 60 <= it.size <= 70

// Whatever someone who's out of the club wishes for, they're let back in.
fn PaperList.action_for(self, wish: Wish) -> Action {
  if wish is :ride(who) | :drive(who) | :drive_van(who) | :leave(who) and @out.has(who.name) {
    return :enable(who)
  }

  (person, travel) = match wish {
    :ride(rider) => (rider, Travel.rider)
    :drive(driver) => (driver, Travel.driver(1))
    :drive_van(driver) => (driver, Travel.driver(3))
    :leave(leaver) => return :withdraw(leaver)
    :set_limit(limit) => return :set_limit(limit)
    :leave_club(leaver) => return if @out.has(leaver.name) {
      :enable(leaver)
    } else {
      :disable(leaver)
    }
  }

  if @queue.any(it => it.name == person.name) {
    :change(person, travel)
  } else {
    :sign_up(person, travel)
  }
}

fn number_of(name: Str) -> Text { "555{name[0]}" }

test "the server agrees with a paper list of each hike" (steps: Steps) with scenarios {
  set_time_limit(5m)
  play(() => {
    var clients = club()
    lee = copy clients[0]
    for i, client in clients {
      _ = client.send(setting_phone(client, number_of(Person.all[i].name)))
    }

    hike_ids =
      [3, 4].map(limit => lee.send(Server.leading.post(NewHike { details: ridge_walk(limit) })))
    var papers = [3, 4].map(limit => PaperList(limit, :rider))

    for step in steps {
      which = if step.is_second_hike { 1 } else { 0 }
      action = papers[which].action_for(step.wish)
      if action is :disable(_) | :enable(_) {
        take_account_step(edit clients, hike_ids, edit papers, action)
      } else {
        take_step(clients, hike_ids[which], edit papers[which], action)
      }
    }

    kill()
    start([])
    for i, paper in papers { check_everyones_view(clients, hike_ids[i], paper) }
  })
}

// Random people would seldom be in a position to move or swap, so these pick from those who are.
type Urge =
  | move_to
  | ask
  | ask_again
  | accept
  | decline
  | take_back
  | ride_instead
  | travel
  | come_or_go
  | lead

type Pick = Int where 0 <= it < 36
type Urges = List<(Urge, Pick, Pick)> where 60 <= it.size <= 70

fn pick(names: [Text], number: Int) -> Person {
  if names.is_empty() { return :lee }
  Person.from_name(names[number % names.size]) else panic("there's no such person")
}

fn PaperList.action_on(self, urge: Urge, first: Int, second: Int) -> Action {
  (planned, anyone) = (@plan(), Person.all[first % Person.all.size])
  rider = pick(planned.riders.map(it => it.name), first)
  asker = pick(@requests.map(it => it.asker), first)
  asked = pick(@requests.map(it => it.asked), first)
  travel: Travel = if second % 6 < 3 { :rider } else { :driver(second % 6 - 2) }
  match urge {
    :move_to => :move_to(rider, pick(planned.drivers.map(it => it.name), second))
    :ask | :ask_again => :ask(rider, pick(planned.riders.map(it => it.name), second))
    :accept => :accept(asked, asker)
    :decline => :decline(asked, asker)
    :take_back => :take_back(asker)
    :ride_instead => {
      drivers = planned.drivers.map(it => it.name)
      alone = drivers.filter(it => @riders_of(it).is_empty())
      :ride_instead(
        pick(if alone.is_empty() { drivers } else { alone }, first),
        pick(drivers, second),
      )
    }
    _ if @out.has(anyone.name) => :enable(anyone)
    :lead => if second % 2 == 0 and anyone != :lee {
      :disable(anyone)
    } else {
      :set_limit(5 + second % 5)
    }
    _ if not @queue.any(it => it.name == anyone.name) => :sign_up(anyone, travel)
    :travel => :change(anyone, travel)
    :come_or_go => :withdraw(anyone)
  }
}

test "the server agrees with a paper list of who's in whose car" (urges: Urges) with scenarios {
  set_time_limit(5m)
  play(() => {
    var clients = club(size: Person.all.size), papers = [PaperList(8, :driver(2))]
    hike_id =
      clients[0].send(Server.leading.post(NewHike { details: ridge_walk(8), travel: :driver(2) }))
    for i, person in Person.all {
      _ = clients[i].send(setting_phone(clients[i], number_of(person.name)))
      travel: Travel = if person is :cy | :fay { :driver(3) } else { :rider }
      take_step(clients, hike_id, edit papers[0], :sign_up(person, travel))
    }

    for i, (urge, first, second) in urges {
      action = papers[0].action_on(urge, first + i, second + i / 2)
      if action is :disable(_) | :enable(_) {
        take_account_step(edit clients, [hike_id], edit papers, action)
      } else {
        take_step(clients, hike_id, edit papers[0], action)
      }
    }

    kill()
    start([])
    check_everyones_view(clients, hike_id, papers[0])
  })
}

fn take_step(clients: [TestClient], hike_id: Str, edit paper: PaperList, action: Action) {
  before = copy paper
  actor = clients[Int(action.actor())]
  is_accepted = paper.apply(action)
  mail = mail_after(hike_id, () => {
    expect send(actor, actor.send(Server.hikes.one(hike_id)), action) == is_accepted
  })

  expect seating_of(actor, hike_id) == paper.seating()
  expect lines_of(actor, hike_id) == paper.lines
  expect mail.sorted() == paper.mail_since(before, action).sorted()
  check_view(actor, action.actor().name, hike_id, paper)
}

// Disabling or enabling someone touches every hike.
fn take_account_step(
  edit clients: [TestClient],
  hike_ids: [Text],
  edit papers: [PaperList],
  action: Action,
) {
  var due = List<Text>()
  for edit paper in papers {
    before = copy paper
    expect paper.apply(action)
    due += paper.mail_since(before, action)
  }

  lee = copy clients[0]
  mail = mail_on_any_hike_after(() => {
    expect send(lee, lee.send(Server.hikes.one(hike_ids[0])), action)
  })

  expect mail.sorted() == due.sorted()

  if action is :enable(person) { clients[Int(person)] = signed_in(person.name) }
  for i, paper in papers {
    expect seating_of(lee, hike_ids[i]) == paper.seating()
    expect lines_of(lee, hike_ids[i]) == paper.lines
    check_everyones_view(clients, hike_ids[i], paper)
  }
}

fn check_everyones_view(clients: [TestClient], hike_id: Str, paper: PaperList) {
  for i, client in clients {
    name = Person.all[i].name
    if not paper.out.has(name) { check_view(client, name, hike_id, paper) }
  }
}

fn check_view(client: TestClient, name: Text, hike_id: Str, paper: PaperList) {
  listings = client.send(Server.hikes.upcoming())
  expect listings.first_where(it => it.id == hike_id)?.standing == paper.standing(name)
  page = client.send(Server.hikes.one(hike_id))
  expect page.on_hold.map(it => it.name)
    == paper.queue.map(it => it.name).filter(it => paper.out.has(it))
  expect page.contacts.map(it => it.phone) == paper.may_call(name).map(it => number_of(it))

  requests = paper.requests.filter(it => it.asker == name or it.asked == name)
  expect listings.first_where(it => it.id == hike_id)?.is_asked_to_swap
    == requests.any(it => it.asked == name)
  expect requests == page.own_swaps.map(it => {
    if it.is_received {
      Request { asker: it.rider, asked: name }
    } else {
      Request { asker: name, asked: it.rider }
    }
  })
}
