// Who may see and do what. Queries and mutations get their rows from these functions, and don't
// test the user themselves.
import server/backend { User }
import ./state { Hike, State }

// The hikes that haven't set off yet, with their ids, soonest first.
pub fn upcoming_hikes(db: State, _user: User, now: Moment) -> List<(Text, Hike)> {
  db.hikes.all_by(it => it.starts).after(now).to_list()
}
