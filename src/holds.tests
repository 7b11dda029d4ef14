// What happens to people's sign-ups while they're out of the club.
import server/scenarios { TestClient, wait }
import ./helpers { drive, lees_hike, member, ride, seating_of }
import ./hike_mail { mail_after }
import ./main { play }
import ./people { id_of }

with scenarios

const at_first = "[ann lee bo cy] dee eve"
const without_ann = "[dee lee bo] cy eve"

// Returns Lee, who leads it, and the hike's id.
fn full_hike() -> (TestClient, Text) {
  (lee, hike) = lees_hike(limit: 4)
  drive(member("ann"), hike, 3)
  for name in ["bo", "cy"] { ride(member(name), hike) }
  drive(member("dee"), hike, 2)
  ride(member("eve"), hike)
  wait(1m)  // for the mail about those
  expect seating_of(lee, hike) == at_first
  (lee, hike)
}

fn disable(staff: TestClient, name: Str) {
  staff.send(Server.people.set_disabled(id_of(staff, name), true))
}

test "a disabled driver's places go to a car that can come, and those who move are told" {
  play(() => {
    (lee, hike) = full_hike()
    mail = mail_after(hike, () => disable(lee, "ann"))
    expect seating_of(lee, hike) == without_ann
    expect mail == ["cy lost_place", "dee got_place"]
  })
}
