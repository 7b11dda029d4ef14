// A member's own sign-up. None of these takes a member's id, so none can reach anyone else's.
//
// Each mutation claims what the saved rules can't: that a newcomer's refusal says nothing about the
// club, just when it's accepted, that it then saves what was asked for, and who's told.
import calls { CallError, Edit, Seen }
import server/backend { Tx, User }
import ../share/changes
import ../share/hike { Choice, Details }
import ../share/seating
import ./access
import ./outcomes
import ./roles { Role }
import ./state { SignUp, State }

// The time and the place that someone agrees to by signing up.
pub data Meeting { hike_id: Text, starts: Moment, meeting_place: Text }

pub fn Meeting.new(hike_id: Str, details: Details) -> Meeting {
  Meeting { hike_id, starts: details.starts, meeting_place: details.meeting_place }
}

// With `turn`, a change or a withdrawal that arrives late can't touch a newer sign-up.
pub data OwnSignUp { hike_id: Text, turn: Int, choice: Choice }

pub fn OwnSignUp.new(hike_id: Str, saved: SignUp) -> OwnSignUp {
  OwnSignUp { hike_id, turn: saved.turn, choice: saved.choice }
}

pub spec fn may_change(db: State, user: User, hike_id: Str, now: Moment) -> Bool {
  user.role >= Role.member.rank()
    and db.hikes.row(hike_id) is some(hike)
    and hike.cancel_reason is none
    and now < hike.details.starts
}

// Each change can mail others, and adds to a history that's kept for good. Past this many on a hike
// in a day, a member can still withdraw or offer fewer seats, so no car is shown that won't come.
const most_changes = 20

pub fn has_changes_left(db: State, hike_id: Str, member_id: Str, now: Moment) -> Bool {
  made = db.events.all().under(hike_id).values().count(event => {
    event.actor_id == member_id
      and event.at > now - 24h
      and event.deed is :signed_up(_) | :changed_travel(_) | :withdrew(_) | :moved(_) | :left_car(_)
  })

  made + recent_requests(db, hike_id, member_id, now).size < most_changes
}

pub fn recent_requests(db: State, hike_id: Str, member_id: Str, now: Moment) -> List<Moment> {
  (db.asked_at.get((hike_id, member_id)) else []).filter(at => at > now - 24h)
}

export mutation add(user: User, edit db: State, edit tx: Tx, seen: Seen<Meeting>, choice: Choice) {
  spec key = (seen.value.hike_id, user.id)
  claim if user.role < Role.member.rank() {
    fails CallError(refusal) and access.member(user) fails refusal
  }

  claim succeeds
    == (may_change(old db, user, key.0, old tx.now)
      and (old db).sign_ups.row(key) is none
      and has_changes_left(old db, key.0, user.id, old tx.now)
      and (old db).hikes.row(key.0) is some(hike)
      and seen.value == Meeting(key.0, hike.details))
  claim if succeeds {
    db.sign_ups.row(key)?.choice == choice and db.sign_ups.differs_only_at((old db).sign_ups, key)
  }

  claim if succeeds {
    outcomes.has_told(key.0, outcomes.moves_between(old db, db, key.0), old tx.user_id)
  }

  claim if succeeds { outcomes.has_kept_cars(old db, db, key.0) }

  (member, hike_id) = (access.member(user), seen.value.hike_id)
  details = access.open_hike(db, member, hike_id, tx.now).details
  seen.check_unchanged(
    Meeting(hike_id, details),
    message: "The time or the meeting place has just changed. Check them, and sign up again.",
  )
  if access.own_sign_up(db, member, hike_id) is not none {
    fail calls.invalid("You've already signed up for this hike.")
  }

  if not has_changes_left(db, hike_id, member.id, tx.now) { fail calls.invalid(too_many_changes) }

  before = access.lineup(db, member, hike_id)
  add_to_queue(edit db, hike_id, member.id, choice)
  after = before.with_plan(access.plan(db, member, hike_id))
  outcomes.save(edit db, edit tx, hike_id, :signed_up(choice.travel), before, after)
}

pub fn add_to_queue(edit db: State, hike_id: Str, member_id: Str, choice: Choice) {
  db.sign_ups.insert((hike_id, member_id), SignUp { turn: db.next_turn, choice })
  db.next_turn += 1
}

export mutation change(
  user: User,
  edit db: State,
  edit tx: Tx,
  hike_id: Text,
  turn: Int,
  choice: Edit<Choice>,
) -> Choice {
  spec key = (hike_id, user.id)
  claim if user.role < Role.member.rank() {
    fails CallError(refusal) and access.member(user) fails refusal
  }

  spec limit = (old db).hikes.row(hike_id)?.details.limit else 0
  spec old_plan = seating.plan((old db).queue(hike_id), limit)

  // After a refusal, `db` is the draft that the store then discards.
  claim succeeds
    == (may_change(old db, user, hike_id, old tx.now)
      and (old db).sign_ups.row(key) is some(own)
      and own.turn == turn
      and choice.over(own.choice) succeeds
      and (choice.over(own.choice).travel.spare_seats() <= own.choice.travel.spare_seats()
        or has_changes_left(old db, hike_id, user.id, old tx.now))
      and outcomes.moves_between(old db, db, hike_id)
        .pushed_out_by(user.id, own.turn, old_plan, limit)
        .is_empty())
  claim if succeeds {
    (old db).sign_ups.row(key) is some(own)
      and result == choice.over(own.choice)
      and db.sign_ups.row(key)?.choice == result
      and db.sign_ups.differs_only_at((old db).sign_ups, key)
  }

  claim if succeeds and (old db).sign_ups.row(key)?.choice.travel != result.travel {
    outcomes.has_told(hike_id, outcomes.moves_between(old db, db, hike_id), old tx.user_id)
  }

  claim if succeeds and (old db).sign_ups.row(key)?.choice.travel != result.travel {
    outcomes.has_kept_cars(old db, db, hike_id)
  } else {
    identical(db.rides, (old db).rides)
  }

  // Nobody gets themselves a place at the cost of someone who signed up before them.
  claim if succeeds
      and outcomes.moves_between(old db, db, hike_id).promoted.any(it => it.id == user.id) {
    (old db).sign_ups.row(key) is some(own)
      and outcomes.moves_between(old db, db, hike_id).bumped.all(it => it.turn >= own.turn)
  }

  // Nobody who's waiting for a full group costs anyone their place.
  claim if succeeds and old_plan.going() >= limit and old_plan.waiting.any(it => it.id == user.id) {
    outcomes.moves_between(old db, db, hike_id).bumped.is_empty()
  }

  member = access.member(user)
  details = access.open_hike(db, member, hike_id, tx.now).details
  var saved = access.own_sign_up(db, member, hike_id) else fail calls.invalid(not_signed_up)
  if saved.turn != turn { fail calls.invalid(signed_up_again) }

  (before, old_travel) = (access.lineup(db, member, hike_id), saved.choice.travel)
  saved.choice = choice.over(saved.choice)
  offers_more = saved.choice.travel.spare_seats() > old_travel.spare_seats()
  if offers_more and not has_changes_left(db, hike_id, member.id, tx.now) {
    fail calls.invalid(too_many_changes)
  }

  db.sign_ups.put((hike_id, member.id), saved)
  plan = access.plan(db, member, hike_id)
  moves = changes.moves(before.plan, plan)
  if not moves.pushed_out_by(member.id, saved.turn, before.plan, details.limit).is_empty() {
    fail calls.invalid("The group is full and has enough seats, so offer your car if that changes.")
  }

  if saved.choice.travel != old_travel {
    after = before.with_plan(plan)
    outcomes.save(edit db, edit tx, hike_id, :changed_travel(saved.choice.travel), before, after)
  }

  saved.choice
}

export mutation withdraw(user: User, edit db: State, edit tx: Tx, seen: Seen<OwnSignUp>) {
  spec key = (seen.value.hike_id, user.id)
  claim if user.role < Role.member.rank() {
    fails CallError(refusal) and access.member(user) fails refusal
  }

  claim succeeds
    == (may_change(old db, user, key.0, old tx.now)
      and (old db).sign_ups.row(key) == SignUp { turn: seen.value.turn, choice: seen.value.choice })
  claim if succeeds {
    db.sign_ups.row(key) is none and db.sign_ups.differs_only_at((old db).sign_ups, key)
  }

  claim if succeeds {
    outcomes.has_told(key.0, outcomes.moves_between(old db, db, key.0), old tx.user_id)
  }

  claim if succeeds { outcomes.has_kept_cars(old db, db, key.0) }

  (member, hike_id) = (access.member(user), seen.value.hike_id)
  _ = access.open_hike(db, member, hike_id, tx.now)
  saved = access.own_sign_up(db, member, hike_id) else fail calls.invalid(not_signed_up)
  seen.check_unchanged(OwnSignUp(hike_id, saved))

  before = access.lineup(db, member, hike_id)
  db.sign_ups.remove((hike_id, member.id))
  after = before.with_plan(access.plan(db, member, hike_id))
  outcomes.save(edit db, edit tx, hike_id, :withdrew(saved.choice.travel), before, after)
}

pub const not_signed_up = "You aren't signed up for this hike."
pub const signed_up_again = "You've signed up again since you began this change."

pub const too_many_changes =
  "You've changed your plans for this hike too often. Try again in a day."
