// The hikes as members see them.
import server/backend { Now, User }
import ../share/hike { Details, Status }
import ../share/lineups { Lineup, Standing, Swap }
import ../share/seating { Plan, Walker }
import ./access { Contact, Member }
import ./account
import ./sign_ups { Meeting, OwnSignUp }
import ./state { Hike, State }

// `standing` is the reader's own. They have none if the hike closed while they were on hold.
pub data Listing {
  key id: Text,
  details: Details,
  leader: Text,
  status: Status,
  plan: Plan,
  is_signed_up: Bool,
  standing: Standing?,
  is_asked_to_swap: Bool,
}

fn listing(db: State, viewer: Member, now: Moment, id: Str, hike: Hike) -> Listing {
  claim result.id == id and result.details == hike.details
  claim result.plan == seating.plan(db.queue(id), hike.details.limit)
  claim result.standing == db.seat(id, result.plan).standing(viewer.id)

  (_, lineup) = access.queue_and_lineup(db, viewer, id, hike)
  Listing {
    id,
    details: hike.details,
    leader: account.name_of(db, hike.leader_id),
    status: hike.status(now),
    is_signed_up: access.own_sign_up(db, viewer, id) is not none,
    standing: lineup.standing(viewer.id),
    is_asked_to_swap: access.own_swaps(db, viewer, id, now)
      .any(it => it.asked.rider_id == viewer.id),
    plan: lineup.plan,
  }
}

export query upcoming(user: User, db: State, now: Now) -> List<Listing> {
  viewer = access.member(user)
  access.upcoming_hikes(db, viewer, now).map(((id, hike)) => listing(db, viewer, now, id, hike))
}

// `next` is what to pass as `before` for the following page, if there is one.
pub data PastHikes { listings: List<Listing>, next: Text? }

export query past(user: User, db: State, now: Now, before: Text?) -> PastHikes {
  viewer = access.member(user)
  page = access.past_hikes(db, viewer, now, before else "")
  listings = page.items.map(((id, hike)) => listing(db, viewer, now, id, hike))
  PastHikes { listings, next: page.next }
}

// A request that the reader has made or received, with the other rider and that rider's driver.
pub data OwnSwap { key id: Text, is_received: Bool, rider_id: Text, rider: Text, driver: Text }

fn own_swap(db: State, viewer: Member, swap: Swap) -> OwnSwap {
  is_received = swap.asked.rider_id == viewer.id
  other = if is_received { swap.asker } else { swap.asked }
  OwnSwap {
    id: swap.id,
    is_received,
    rider_id: other.rider_id,
    rider: account.name_of(db, other.rider_id),
    driver: account.name_of(db, other.driver_id),
  }
}

pub data HikePage {
  id: Text,
  details: Details,
  leader: Text,
  meeting: Meeting,
  status: Status,
  may_manage: Bool,
  queue: List<Walker>,
  on_hold: List<Walker>,
  lineup: Lineup,
  contacts: List<Contact>,
  viewer_id: Text,
  own: OwnSignUp?,
  own_swaps: List<OwnSwap>,
}

export query one(user: User, db: State, now: Now, id: Text) -> HikePage {
  viewer = access.member(user)
  hike = access.hike(db, viewer, id)
  (queue, lineup) = access.queue_and_lineup(db, viewer, id, hike)
  HikePage {
    id,
    details: hike.details,
    leader: account.name_of(db, hike.leader_id),
    meeting: Meeting(id, hike.details),
    status: hike.status(now),
    may_manage: viewer.may_manage(hike) and hike.is_open(now),
    queue,
    on_hold: access.on_hold(db, viewer, id),
    lineup,
    contacts: access.contacts(db, viewer, id, now),
    viewer_id: viewer.id,
    own: access.own_sign_up(db, viewer, id).map(saved => OwnSignUp(id, saved)),
    own_swaps: access.own_swaps(db, viewer, id, now).map(swap => own_swap(db, viewer, swap)),
  }
}

// This isn't a claim on `one`, since the proofs in privacy.stet couldn't then see inside that.
pub proof fn a_page_has_its_hikes_plan(user: User, db: State, now: Now, id: Text) {
  claim if one(user, db, now, id) returns page {
    db.hikes.row(id)?.details == page.details
      and page.queue == db.queue(id)
      and page.on_hold == db.on_hold(id)
      and page.lineup.plan == seating.plan(page.queue, page.details.limit)
      and page.lineup.rides == db.seat(id, page.lineup.plan).rides
      and page.viewer_id == user.id
  }
}
