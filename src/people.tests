import test_tabs { css }
import server/scenarios { anonymous, becomes_true, checkpoint }
import ./account
import ./helpers { anns_hike, id_of, invited, joined, mailed_code, seating_of, signed_in }
import ./main { play }
import ./reset
import ./hikes

test "an admin invites someone as a leader, demotes them, and disables them"
    with scenarios, test_tabs {
  play(() => {
    (office, since) = (signed_in("admin").open_tab("/account"), checkpoint())
    office.click("People")
    office.click("Invite someone")
    office.type("Their name", "ann")
    office.type("Their email", "ann@example.com")
    office.type("Their role", "leader")
    office.click("Invite")
    anonymous().send(Server.reset.set_password(mailed_code("ann", since), "a-password"))

    ann = signed_in("ann")
    expect ann.send(Server.people.list()).size == 2
    office.click("Change ann@example.com")
    office.click("Make member")
    expect ann.send(Server.people.list()) fails e and e.kind is :forbidden
    office.click("Change ann@example.com")
    office.click("Disable")
    expect ann.send(Server.people.list()) fails e and e.kind is :signed_out
  })
}

test "withdrawing an invitation ends its link, unless it has been accepted" with scenarios {
  play(() => {
    ((lee, hike), first) = (anns_hike(), checkpoint())
    inviting = Server.people.invite("Pat", "pat@example.com", :member)
    lee.send(inviting)
    old_code = mailed_code("pat", first)
    lee.send(Server.people.withdraw(id_of(lee, "pat")))
    expect not lee.send(Server.people.list()).any(it => it.email == "pat@example.com")
    expect anonymous().send(Server.reset.set_password(old_code, "a-password")) fails e
      and e.message == "This link has been used or has expired."

    second = checkpoint()
    lee.send(inviting)
    anonymous().send(Server.reset.set_password(mailed_code("pat", second), "a-password"))
    expect signed_in("pat").send(Server.account.my_name()) == "Pat"

    expect lee.send(Server.people.withdraw(id_of(lee, "bo"))) fails _
    expect seating_of(signed_in("bo"), hike) == "[lee bo cy ann] dee"
  })
}

test "a leader can't give a role, or change their equals or an admin" with scenarios {
  play(() => {
    ((ann, _), _) = (invited("ann", :leader), invited("bo", :leader))
    inviting = Server.people.invite("cy", "cy@example.com", :leader)
    expect ann.send(inviting) fails e and e.kind is :forbidden
    for person in ann.send(Server.people.list()) {
      expect ann.send(Server.people.set_disabled(person.id, true)) fails e and e.kind is :forbidden
    }
  })
}

test "an admin can disable another, even the first, but not themselves" with scenarios {
  play(() => {
    ((ann, ann_id), first) = (invited("ann", :admin), signed_in("admin"))
    ann.send(Server.people.set_disabled(id_of(ann, "admin"), true))
    expect first.send(Server.people.list()) fails e and e.kind is :signed_out
    expect ann.send(Server.people.set_disabled(ann_id, true)) fails e and e.kind is :forbidden
  })
}

test "a newcomer sees nothing until a leader lets them in" with scenarios, test_tabs {
  play(() => {
    ((lee, _), (ann, _), nia) = (invited("lee", :leader), invited("ann"), joined("nia"))
    tab = nia.open_tab("/")
    expect tab.is_visible("Your account is ready. Now a leader has to let you in to the club.")
    expect nia.send(Server.hikes.upcoming()) fails e and e.kind is :forbidden
    expect nia.send(Server.people.let_in(id_of(lee, "nia"))) fails e and e.kind is :forbidden
    expect ann.send(Server.people.let_in(id_of(lee, "nia"))) fails e and e.kind is :forbidden

    office = lee.open_tab("/people")
    expect office.texts(css("nav .badge")) == ["1 new"]
    office.click("Let nia@example.com in")
    expect office.count(css("nav .badge")) == 0
    expect becomes_true(1m, () => tab.is_visible("No hikes are planned yet."))
  })
}

test "a newcomer who is turned away can't sign in" with scenarios, test_tabs {
  play(() => {
    nia = joined("nia")
    office = invited("lee", :leader).0.open_tab("/people")
    office.click("Turn nia@example.com away")
    expect office.count(css("nav .badge")) == 0
    expect nia.send(Server.account.my_name()) fails e and e.kind is :signed_out
  })
}

test "letting someone in from an old screen doesn't take away a role" with scenarios {
  play(() => {
    (lee, lee_id) = invited("lee", :leader)
    signed_in("admin").send(Server.people.let_in(lee_id))
    expect lee.send(Server.account.is_leader())
  })
}
