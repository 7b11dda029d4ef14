// The hikes as members see them.
import server/backend { Now, User }
import ../share/hike { Details }
import ./access
import ./account
import ./state { State }

pub data Listing { key id: Text, details: Details, leader: Text }

export query upcoming(user: User, db: State, now: Now) -> List<Listing> {
  access.upcoming_hikes(db, access.member(user), now).map(((id, hike)) => Listing {
    id,
    details: hike.details,
    leader: account.name_of(db, hike.leader_id),
  })
}
