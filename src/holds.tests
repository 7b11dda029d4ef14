// What happens to people's sign-ups while they're out of the club.
import server/scenarios { TestClient, wait }
import ./account { signed_in }
import ./helpers {
  cancel_hike, drive, lees_hike, member, ride, ridge_walk, seating_of, setting_phone,
}
import ./hike_mail { mail_after }
import ./hikes
import ./leading { NewHike }
import ./main { play }
import ./people { id_of, invited }
import ./roles { Role }

with scenarios

const at_first = "[ann lee bo cy] dee eve"
const without_ann = "[dee lee bo] cy eve"

// Returns Lee, who leads it, and the hike's id.
fn full_hike() -> (TestClient, Text) {
  (lee, hike) = lees_hike(limit: 4)
  drive(member("ann"), hike, 3)
  for name in ["bo", "cy"] { ride(member(name), hike) }
  drive(member("dee"), hike, 2)
  ride(member("eve"), hike)
  wait(1m)  // for the mail about those
  expect seating_of(lee, hike) == at_first
  (lee, hike)
}

fn disable(staff: TestClient, name: Str) {
  staff.send(Server.people.set_disabled(id_of(staff, name), true))
}

test "a disabled driver's places go to a car that can come, and those who move are told" {
  play(() => {
    (lee, hike) = full_hike()
    mail = mail_after(hike, () => disable(lee, "ann"))
    expect seating_of(lee, hike) == without_ann
    expect mail == ["cy lost_place", "dee got_place"]
  })
}

// ## Whatever is done to the accounts

type Who = ann | bo | cy
type AccountChange = disable | enable | let_in | demote | give(Role)
type AccountChanges = List<(Who, AccountChange)> where 20 <= it.size <= 30

fn change_account(admin: TestClient, id: Str, change: AccountChange) {
  admin.send(match change {
    :disable => Server.people.set_disabled(id, true)
    :enable => Server.people.set_disabled(id, false)
    :let_in => Server.people.let_in(id)
    :demote => Server.people.set_role(id, :newcomer)
    :give(role) => Server.people.set_role(id, role)
  })
}

test "a coming hike lists just those who are in the club, and a closed one keeps its lists" (
  changes: AccountChanges,
) {
  set_time_limit(5m)
  play(() => {
    (admin, (lee, _)) = (signed_in("admin"), invited("lee", :leader))
    hike_ids = [2, 3, 6, 7].map(day => {
      lee.send(Server.leading.post(NewHike { details: ridge_walk(limit: 3, day) }))
    })

    accounts = Who.all.map(who => invited(who.name))
    for seats, (client, _) in accounts {
      _ = client.send(setting_phone(client, "55501"))
      for hike in hike_ids {
        if seats == 0 { ride(client, hike) } else { drive(client, hike, seats) }
      }
    }

    cancel_hike(lee, hike_ids[1])
    wait(23h)  // The first has now set off.
    first_pages = hike_ids.map(hike => lee.send(Server.hikes.one(hike)))
    for (who, change) in changes {
      change_account(admin, accounts[Int(who)].1, change)
      everyone = admin.send(Server.people.list())
      in_club = everyone.filter(it => not it.is_disabled and it.role != :newcomer).map(it => it.id)
      for first in first_pages {
        page = lee.send(Server.hikes.one(first.id))
        expect page.contacts == first.contacts.filter(it => in_club.has(it.member_id))
        if page.status is :open {
          listed = page.plan.drivers + page.plan.riders + page.plan.waiting
          expect listed.sorted_by(it => it.turn) == first.queue.filter(it => in_club.has(it.id))
          expect page.plan.cars().flat_map(car => car.riders) == page.plan.riders
        } else {
          expect page.plan == first.plan and page.queue == first.queue
        }
      }
    }
  })
}
