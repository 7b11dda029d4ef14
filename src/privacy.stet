// Proves that no query's reply or refusal depends on what its caller may not see. Nothing calls
// this code.
import calls { CallError }
import error
import server/backend { Now, User }
import server/private_rows { Private }
import ../share/lineups { Swap }
import ./access
import ./account
import ./hikes { HikePage, Listing, PastHikes }
import ./history { Entry }
import ./profile { Profile }
import ./roles { Role }
import ./state { Phone, State }

// Each query that takes the State, with its arguments. Add a case for each new one.
pub type Query =
  | upcoming
  | past(before: Text?)
  | hike(id: Text)
  | history(hike_id: Text)
  | own_name
  | own_profile

type Reply =
  | upcoming(List<Listing>)
  | past(PastHikes)
  | hike(HikePage)
  | history(List<Entry>)
  | own_name(Text)
  | own_profile(Profile)
  | refused(CallError)
  | failed(error.Error)

fn reply_to(asked: Query, user: User, db: State, now: Now) -> Reply {
  answer(asked, user, db, now) catch failure {
    match failure {
      CallError(refusal) => :refused(refusal)
      error.Error(problem) => :failed(problem)
    }
  }
}

fn answer(asked: Query, user: User, db: State, now: Now) -> Reply {
  match asked {
    :upcoming => :upcoming(hikes.upcoming(user, db, now))
    :past(before) => :past(hikes.past(user, db, now, before))
    :hike(id) => :hike(hikes.one(user, db, now, id))
    :history(hike_id) => :history(history.of_hike(user, db, hike_id))
    :own_name => :own_name(account.my_name(user, db))
    :own_profile => :own_profile(profile.mine(user, db))
  }
}

// A newcomer gets the same from any two clubs that agree on the newcomer's own name and number.
pub fn a_newcomer_learns_nothing(
  asked: Query,
  user: User,
  db: State,
  other_db: State,
  now: Now,
) -> ProofOnly<Bool> fails nothing {
  claim result

  if user.role >= Role.member.rank() { return proof_only(true) }
  (reply, other_reply) = (reply_to(asked, user, db, now), reply_to(asked, user, other_db, now))
  proof_only(
    if db.names.row(user.id) == other_db.names.row(user.id)
        and identical(db.phones.row(user.id), other_db.phones.row(user.id)) {
      identical(reply, other_reply)
    }
  )
}

// Giving, changing or removing a number makes no difference to anyone who may not see it.
pub fn a_hidden_number_changes_no_reply(
  asked: Query,
  user: User,
  edit db: State,
  now: Now,
  owner_id: Text,
  number: Phone?,
) -> ProofOnly<Bool> fails nothing {
  claim result

  if user.id == owner_id { return proof_only(true) }
  spec may_see =
    asked is :hike(id) and access.may_see_number(db, now, id, user.id, user.role, owner_id)

  before = reply_to(asked, user, db, now)
  if number is some(given) {
    db.phones.put(owner_id, Private(owner_id, given))
  } else {
    db.phones.remove(owner_id)
  }

  after = reply_to(asked, user, db, now)
  proof_only(may_see or identical(before, after))
}

// Other people's requests to swap make no difference to anyone, whatever their role.
pub fn a_request_between_others_changes_no_reply(
  asked: Query,
  user: User,
  edit db: State,
  now: Now,
  hike_id: Text,
  swaps: List<Swap>,
) -> ProofOnly<Bool> fails nothing {
  claim result

  spec has_same_own = swaps.filter(swap => swap.involves(user.id))
    == db.swaps_on(hike_id).filter(swap => swap.involves(user.id))

  before = reply_to(asked, user, db, now)
  db.swaps.put(hike_id, swaps)
  after = reply_to(asked, user, db, now)
  proof_only(if has_same_own { identical(before, after) })
}
