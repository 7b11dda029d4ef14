// Who may see and do what. Queries and mutations get their rows from these functions, and don't
// test the user themselves.
import calls
import server/backend { User }
import ./roles { Role }
import ./state { Hike, State }

// A caller who has been let in. Only this module can make one, so no export can skip the check.
pub check Member { pub readonly id: Text, rank: Int }

pub fn member(user: User) -> Member {
  if user.role < Role.member.rank() {
    fail calls.forbidden("Your account is ready. Now a leader has to let you in to the club.")
  }

  Member { id: user.id, rank: user.role }
}

// The hikes that haven't set off yet, with their ids, soonest first.
pub fn upcoming_hikes(db: State, _viewer: Member, now: Moment) -> List<(Text, Hike)> {
  db.hikes.all_by(it => it.starts).after(now).to_list()
}
