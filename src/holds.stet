// While someone is out of the club, their sign-ups are on hold. A hold is saved for each hike, so
// one that has set off or been canceled keeps its lists, whoever leaves or returns later.
import server/backend { Tx }
import server/rules
import ../share/changes
import ../share/hike { Deed }
import ../share/seating
import ./hike_mail
import ./history
import ./people
import ./state { database, State }

// For a start on data from a release that had no holds. On any other data, it changes nothing.
pub fn catch_up() {
  database.change(rules.no_caller(), (db, tx) => {
    member_ids = Set.of(db.sign_ups.all().map(row => row.key().1))
    for member_id in member_ids { follow_account(edit db, edit tx, member_id) }
  })
}

// Call this in any change that may have put someone out of the club, or brought them back.
pub fn follow_account(edit db: State, edit tx: Tx, member_id: Str) {
  is_out = people.is_out(tx.members, member_id)
  if db.out_of_club.has(member_id) == is_out { return }

  if is_out { db.out_of_club.put(member_id, ()) } else { db.out_of_club.remove(member_id) }
  for hike_id in db.hikes.all_by(it => it.starts).after(tx.now).keys() {
    set_hold(edit db, edit tx, hike_id, member_id, is_out)
  }
}

fn set_hold(edit db: State, edit tx: Tx, hike_id: Str, member_id: Str, is_held: Bool) {
  hike = db.hikes.get(hike_id) else return
  if not hike.is_open(tx.now)
      or not db.sign_ups.has((hike_id, member_id))
      or db.holds.has((hike_id, member_id)) == is_held {
    return
  }

  before = seating.plan(db.queue(hike_id), hike.details.limit)
  if is_held {
    db.holds.put((hike_id, member_id), ())
  } else {
    db.holds.remove((hike_id, member_id))
  }

  after = seating.plan(db.queue(hike_id), hike.details.limit)

  deed: Deed = if is_held { :put_on_hold(member_id) } else { :took_off_hold(member_id) }
  history.add_line(edit db, edit tx, hike_id, deed, changes.moves(before, after))

  // Someone who comes back wasn't waiting, so they aren't among those who moved.
  back_with_place = (after.drivers + after.riders).filter(it => it.id == member_id)
  hike_mail.tell(edit tx, back_with_place, hike_id, :got_place)
}
