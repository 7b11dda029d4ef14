// The hikes as members see them.
import server/backend { Now, User }
import ../share/hike { Details, Status }
import ../share/seating { Plan, Walker }
import ./access
import ./account
import ./sign_ups { Meeting, OwnSignUp }
import ./state { State }

pub data Listing { key id: Text, details: Details, leader: Text }

export query upcoming(user: User, db: State, now: Now) -> List<Listing> {
  access.upcoming_hikes(db, access.member(user), now).map(((id, hike)) => Listing {
    id,
    details: hike.details,
    leader: account.name_of(db, hike.leader_id),
  })
}

pub data HikePage {
  id: Text,
  details: Details,
  leader: Text,
  meeting: Meeting,
  status: Status,
  may_manage: Bool,
  queue: List<Walker>,
  plan: Plan,
  viewer_id: Text,
  own: OwnSignUp?,
}

export query one(user: User, db: State, now: Now, id: Text) -> HikePage {
  viewer = access.member(user)
  hike = access.hike(db, viewer, id)
  queue = access.queue(db, viewer, id)
  HikePage {
    id,
    details: hike.details,
    leader: account.name_of(db, hike.leader_id),
    meeting: Meeting(id, hike.details),
    status: hike.status(now),
    may_manage: viewer.may_manage(hike) and hike.is_open(now),
    queue,
    plan: seating.plan(queue, hike.details.limit),
    viewer_id: viewer.id,
    own: access.own_sign_up(db, viewer, id).map(saved => OwnSignUp(id, saved)),
  }
}
