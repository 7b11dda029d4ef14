import test_tabs { css }
import server/scenarios
import ./helpers { ridge_walk }
import ./main { play }
import ./people { invited }

with scenarios

test "a leader posts a hike, once its mistakes are put right" with test_tabs {
  play(() => {
    tab = invited("lee", :leader).0.open_tab("/")
    expect tab.is_visible("No hikes are planned yet.")
    tab.click("Post a hike")
    tab.type("Name of the hike", "Ridge Walk")
    tab.type("Cars leave at", "2027-02-27T08:00")
    tab.type("Meeting place", "Station car park")
    tab.type("Group limit, with drivers", "1")
    tab.click("Post hike")
    expect tab.texts(css(".field-error")) == ["Choose a limit from 2 to 60 people."]

    tab.type("Group limit, with drivers", "8")
    tab.click("Post hike")
    expect tab.texts(css(".field-error")) == ["That time has already passed."]

    tab.type("Cars leave at", "2027-03-06T08:00")
    tab.click("Post hike")
    expect tab.is_visible("Ridge Walk")
  })
}

test "a member can't post a hike" with test_tabs {
  play(() => {
    (ann, _) = invited("ann")
    expect not ann.open_tab("/").is_visible("Post a hike")
    expect ann.open_tab("/post").is_visible("Only a leader can post a hike.")
    expect ann.send(Server.leading.post(NewHike { details: ridge_walk() })) fails e
      and e.kind is :forbidden
  })
}
