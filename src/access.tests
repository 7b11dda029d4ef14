import server/access_test { Customer }
import server/scenarios { TestClient, anonymous }
import server/two_worlds
import ./helpers {
  ask_to_swap, asking, changing, drive, invited, joined, leave_car, lees_hike, move_into, ride,
  ridge_walk, setting_phone, signed_in, withdraw,
}
import ./main { play }
import ./people
import ./leading { NewHike }
import ./seats

// This fails if a member can see or change what's another's, or use what's only for leaders. It
// finds each export by itself, so whatever the whole club shares is listed here.
test "each route keeps users apart" with scenarios {
  set_time_limit(5m)
  access_test.run(play, set_up_users, [
    :shared("/_calls/account/join"),
    :shared("/_calls/reset/*"),
    :shared("/_calls/hikes/*"),
    :shared("/_calls/history/of_hike"),
    :shared_input("/_calls/sign_ups/*", "hike_id"),  // Any member may sign up for any hike.
    :shared_input("/_calls/sign_ups/add", "seen"),   // This is the hike's id, time and place.
  ])
}

// The test above lets a `:shared` route send anything. This one plays a scene twice, changing only
// a secret, and fails if any route then sends an outsider something different.
test "only leaders can tell what a member's email address is" with scenarios {
  set_time_limit(5m)
  two_worlds.run(play, worlds => {
    (admin, (bo, _)) = (signed_in("admin"), invited("bo"))
    _ = worlds.secretly_either(
      owner: admin,
      outsiders: [bo, joined("mal"), anonymous()],
      () => admin.post_call(Server.people.invite("Ann", "ann@example.com", :member)),
      () => admin.post_call(Server.people.invite("Ann", "amy@example.com", :member)),
    )

    (_, hike) = lees_hike()
    ride(bo, hike)
    _ = bo.send(changing(bo, hike, :driver(2)))
    withdraw(bo, hike)
  })
}

test "nobody outside a member's car can tell what their phone number is, but for the leader"
    with scenarios {
  set_time_limit(5m)
  two_worlds.run(play, worlds => {
    (_, hike) = lees_hike(limit: 3, travel: :driver(1))
    (ann, in_other_car, waiting) =
      (helpers.member("ann"), helpers.member("bo"), helpers.member("cy"))
    ride(ann, hike)
    drive(in_other_car, hike, 2)
    ride(waiting, hike)
    _ = worlds.secretly(
      owner: ann,
      outsiders: [in_other_car, waiting, signed_in("admin"), joined("mal"), anonymous()],
      () => ann.post_call(setting_phone(ann, "07700 900123")),
    )
  })
}

test "nobody but its two riders can tell that there's a request to swap" with scenarios {
  set_time_limit(5m)
  two_worlds.run(play, worlds => {
    (lee, hike) = lees_hike(travel: :driver(1))
    (ann, driver, in_same_car) = (helpers.member("ann"), helpers.member("bo"), helpers.member("di"))
    ride(ann, hike)
    drive(driver, hike, 3)
    for rider in [helpers.member("cy"), copy in_same_car] { ride(rider, hike) }
    _ = worlds.secretly(
      owner: ann,
      outsiders: [lee, copy in_same_car, signed_in("admin")],
      () => ann.post_call(asking(ann, hike, "cy")),
    )

    in_same_car.send(Server.seats.take_back(hike, ask_to_swap(in_same_car, hike, "ann")))
    _ = in_same_car.send(changing(in_same_car, hike, :driver(1)))
    leave_car(in_same_car, hike, "bo")
  })
}

test "neither a newcomer nor a visitor can tell that there's a hike, or who's in the club"
    with scenarios {
  set_time_limit(5m)
  two_worlds.run(play, worlds => {
    (lee, _) = invited("lee", :leader)
    _ = worlds.secretly(owner: lee, outsiders: [joined("mal"), anonymous()], () => {
      lee.send(Server.people.invite("Ann", "ann@example.com", :member))
      lee.post_call(Server.leading.post(NewHike { details: ridge_walk() }))
    })
  })
}

// List what a lower role may use after `except`, so that a route that's added later is refused too.
const only_for_admins = """
  /_calls/people/* except /_calls/people/list /_calls/people/invite /_calls/people/withdraw
  /_calls/people/set_disabled /_calls/people/let_in /_calls/people/newcomer_count
  """

const only_for_members = """
  /_calls/hikes/* /_calls/history/* /_calls/sign_ups/* /_calls/seats/* /_calls/empty_cars/*
  /_calls/leading/* /_calls/people/*
  """

// This is called for each of two users, on one server. If the test can't make an export work, it
// prints a line to add here, and a release waits for that.
fn set_up_users(name: Str) -> Customer {
  ((user, _), admin) = (invited(name), signed_in("admin"))
  (newcomer, signed_out) = (joined("new-{name}"), joined("old-{name}"))
  expect signed_out.post("/_calls/sign_out", "").status() == 204
  ((leader, _), (leaver, leaver_id)) =
    (invited("leader-{name}", :leader), invited("left-{name}", :leader))
  hike = leader.send(Server.leading.post(NewHike { details: ridge_walk() }))
  other_hike = leader.send(Server.leading.post(NewHike { details: ridge_walk(day: 7) }))
  change_cars(name, user, leader, leaver)
  ride(user, other_hike)
  withdraw(user, other_hike)
  drive(user, hike, 2)
  _ = user.send(changing(user, hike, :driver(3)))
  ride(leaver, hike)
  drive(leaver, other_hike, 2)
  drive(user, other_hike, 3)
  leave_car(user, other_hike, "left-{name}")
  Customer {
    people: [user],
    staff: [copy admin, copy leader],  // They may see every user's data.
    staff_only: ["/_calls/people/*", "/_calls/leading/*"],
    refused: [
      (signed_out, "/_calls/account/my_name"),
      (newcomer, only_for_members),
      (leader, only_for_admins),
    ],
    leavers: [(leaver, admin.new_call(Server.people.set_disabled(leaver_id, true)))],
  }
}

fn change_cars(name: Str, user: TestClient, leader: TestClient, driver: TestClient) {
  hike =
    leader.send(Server.leading.post(NewHike { details: ridge_walk(day: 8), travel: :driver(2) }))
  friend = helpers.member("friend-{name}")
  for rider in [copy user, copy friend] { ride(rider, hike) }
  drive(driver, hike, 2)
  move_into(user, hike, "left-{name}")
  user.send(Server.seats.take_back(hike, ask_to_swap(user, hike, "friend-{name}")))
  user.send(Server.seats.decline(hike, ask_to_swap(friend, hike, name)))
  user.send(Server.seats.accept(hike, ask_to_swap(friend, hike, name)))
  _ = (ask_to_swap(friend, hike, name), ask_to_swap(user, hike, "friend-{name}"))
}
