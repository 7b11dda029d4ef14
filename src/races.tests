// Members who act at the same time. Making the accounts takes most of a run, which is why a
// simulation only gets a few. So each run here has many races, each on a hike of its own.
import tasks
import server/scenarios { TestClient, set_disk_fault, wait }
import ../share/seating { Travel }
import ./helpers { Line, lees_hike, lines_of, own_sign_up, ridge_walk, seating_of, signed_in }
import ./hikes
import ./leading { NewHike }
import ./main { play }
import ./paper_list { Action, PaperList, Person, club, send }

with scenarios

// Most races start with Lee and Ann driving, and two free seats in a group of five. In one about a
// swap, Bo is in Lee's car and Cy and Di are in Ann's, which has room. Both have asked Bo to swap.
// In one about leaving a car at home, Bo is in Lee's car, and Ann and Cy each have one empty seat.
fn lead_up(race: [Action]) -> List<Action> {
  if race.any(it => it is :ride_instead(_, _)) {
    return [:sign_up(:ann, :driver(1)), :sign_up(:bo, :rider), :sign_up(:cy, :driver(1))]
  }

  if not race.any(it => it is :accept(_, _)) { return [:sign_up(:ann, :driver(1))] }
  [
    :sign_up(:ann, :driver(3)),
    :sign_up(:bo, :rider),
    :sign_up(:cy, :rider),
    :sign_up(:di, :rider),
    :ask(:cy, :bo),
    :ask(:di, :bo),
  ]
}

const races: List<List<Action>> = [
  // Three riders want the seats, while Ann takes one away and needs the other.
  [:sign_up(:bo, :rider), :sign_up(:cy, :rider), :sign_up(:di, :rider), :change(:ann, :rider)],
  // A car goes and another comes, while the group shrinks.
  [:sign_up(:bo, :rider), :sign_up(:cy, :driver(2)), :withdraw(:ann), :set_limit(2)],
  // Bo signs up from two screens, as the hike is called off.
  [:sign_up(:bo, :rider), :sign_up(:bo, :driver(2)), :withdraw(:ann), :cancel],
  // Ann offers more seats and Bo offers a car, just as each is disabled.
  [:change(:ann, :driver(3)), :sign_up(:bo, :driver(2)), :disable(:ann), :disable(:bo)],
  // Two riders want the seats, as Ann is disabled and the hike is called off.
  [:sign_up(:bo, :rider), :sign_up(:cy, :rider), :disable(:ann), :cancel],
  // Bo accepts both requests and moves, from three screens, as one is taken back.
  [:accept(:bo, :cy), :accept(:bo, :di), :move_to(:bo, :ann), :take_back(:cy)],
  // Bo accepts Di's request and withdraws, as her car shrinks and Cy tries for his seat.
  [:accept(:bo, :di), :change(:ann, :driver(1)), :withdraw(:bo), :move_to(:cy, :lee)],
  // Ann and Cy each choose the other's car, as Bo tries for Cy's seat and Di signs up.
  [:ride_instead(:ann, :cy), :ride_instead(:cy, :ann), :move_to(:bo, :cy), :sign_up(:di, :rider)],
]

data Outcome { accepted: List<Bool>, seating: Text, lines: List<Line> }

fn all_orders(size: Int) -> List<List<Int>> {
  if size == 0 { return [[]] }
  var orders = List<List<Int>>()
  for shorter in all_orders(size - 1) {
    for at in 0..size { orders.push(shorter[..at] + [size - 1] + shorter[at..]) }
  }

  orders
}

expect Set.of(all_orders(4)).size == 24

// How a race ends if its actions are taken one at a time, in this order.
fn on_paper(race: [Action], order: [Int]) -> Outcome {
  var paper = PaperList(5, :driver(1)), accepted = List.filled(race.size, false)
  for action in lead_up(race) { _ = paper.apply(action) }
  for i in order { accepted[i] = paper.apply(race[i]) }
  Outcome { accepted, seating: paper.seating(), lines: paper.lines }
}

// Everyone opens the hike, and then acts after their delay, without waiting for the others.
fn on_server(first_clients: [TestClient], race: [Action], delays: [Duration]) -> Outcome {
  // Whoever this race disables was signed out the last time that it was run.
  leavers = Person.all.filter(it => race.has(:disable(it)))
  clients = Person.all[..first_clients.size].map(it => if leavers.has(it) {
    signed_in(it.name)
  } else {
    first_clients[Int(it)]
  })

  lee = clients[0]
  hike =
    lee.send(Server.leading.post(NewHike { details: ridge_walk(limit: 5), travel: :driver(1) }))
  for action in lead_up(race) {
    client = clients[Int(action.actor())]
    expect send(client, client.send(Server.hikes.one(hike)), action)
  }

  actors = race.map(action => copy clients[Int(action.actor())])
  pages = actors.map(actor => actor.send(Server.hikes.one(hike)))
  all_sent = Clock.now() + (delays.max() else 0ms)
  accepted = tasks.map_index(race.size, i => {
    wait(delays[i])
    is_accepted = send(actors[i], pages[i], race[i], may_be_disabled: leavers.has(race[i].actor()))
    expect Clock.now() >= all_sent  // Otherwise it wasn't a race.
    is_accepted
  })

  outcome = Outcome { accepted, seating: seating_of(lee, hike), lines: lines_of(lee, hike) }
  for leaver in leavers { expect send(lee, pages[0], :enable(leaver)) }
  outcome
}

test "in each of a race's 24 orders, whoever arrives first is served first" {
  set_time_limit(5m)
  race = races[each(0..races.size)]
  play(() => {
    clients = club()
    set_disk_fault(:slow(300ms))  // so that all four arrive before the first has been saved
    for order in all_orders(race.size) {
      var delays = List.filled(race.size, 0ms)
      for position, i in order { delays[i] = 50ms * position }
      expect on_server(clients, race, delays) == on_paper(race, order)
    }
  })
}

test "actions that arrive together end as if they had come one at a time" {
  set_time_limit(5m)
  race = races[each(0..races.size)]
  possible = all_orders(race.size).map(order => on_paper(race, order))
  play(() => {
    clients = club()
    simulate(only: [], () => {
      for _ in 0..10 {
        expect possible.has(on_server(clients, race, List.filled(race.size, 0ms)))
      }
    })
  })
}

test "nothing that was sent for one sign-up touches the member's next one" (
  first: Travel,
  second: Travel?,
  wanted: Travel,
) {
  play(() => {
    (lee, hike) = lees_hike(travel: first)
    old_page = lee.send(Server.hikes.one(hike))
    expect send(lee, old_page, :withdraw(:lee))
    expect send(lee, old_page, :sign_up(:lee, second else first))

    newer = own_sign_up(lee, hike)
    late_actions: [Action] = [:sign_up(:lee, wanted), :change(:lee, wanted), :withdraw(:lee)]
    for late in late_actions {
      expect not send(lee, old_page, late) and own_sign_up(lee, hike) == newer
    }
  })
}
