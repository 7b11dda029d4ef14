// Queues the emails that tell people when someone else's change affects them. hike_mail_words.stet
// words them, and hike_mail_sender.stet sends them.
import json { Json }
import server/backend { Tx }
import server/jobs
import ../share/lineups { Lineup, Swap }
import ../share/seating { Walker }
import ./state { State }

pub type News =
  | got_place
  | lost_place
  | new_meeting
  | canceled
  | new_driver
  | new_riders
  | swap_asked
  | swap_declined
  | back_and_waiting

pub News is Json { is_saved = true }

// `companion_ids` has the reader's driver or riders, as the change left them. The next two are
// for news of a request to swap. `was_missed` marks news that waited for its reader to come back.
pub data Notice {
  member_id: Text,
  hike_id: Text,
  news: News,
  companion_ids: List<Text> = [],
  swap_id: Text = "",
  other_rider_id: Text = "",
  was_missed: Bool = false,
}

pub Notice is Json { is_saved = true }

pub data Notices {}

pub Notices is jobs.Queue {
  name = "hike_notices"
  Value = Notice
}

pub fn tell(edit tx: Tx, walkers: [Walker], hike_id: Str, news: News) {
  // Just these people get a notice, and it has this news.
  claim before queue_notice(_, notice) {
    notice.hike_id == hike_id
      and notice.news == news
      and walkers.any(it => it.id == notice.member_id)
  }

  claim every walker in walkers {
    any queue_notice(_, notice) returned _ { notice.member_id == walker.id }
  }

  for walker in walkers {
    queue_notice(edit tx, Notice { member_id: walker.id, hike_id, news })
  }
}

// Tells each rider of their new driver, and each driver of their new riders.
pub fn tell_of_cars(edit tx: Tx, walkers: [Walker], hike_id: Str, lineup: Lineup) {
  // Just these people get a notice, and it's about their car.
  claim before queue_notice(_, notice) {
    notice.hike_id == hike_id
      and walkers.any(
        it => it.id == notice.member_id
          and notice.news == if it.is_driver() { :new_riders } else { :new_driver }
      )
  }

  claim every walker in walkers {
    any queue_notice(_, notice) returned _ { notice.member_id == walker.id }
  }

  for walker in walkers {
    news: News = if walker.is_driver() { :new_riders } else { :new_driver }
    companion_ids = lineup.companion_ids(walker.id)
    queue_notice(edit tx, Notice { member_id: walker.id, hike_id, news, companion_ids })
  }
}

// A request goes to the rider who's asked, and a decline to the asker.
pub fn tell_of_swap(edit tx: Tx, hike_id: Str, news: News, swap: Swap) {
  (reader, other) = if news is :swap_asked {
    (swap.asked, swap.asker)
  } else {
    (swap.asker, swap.asked)
  }

  queue_notice(edit tx, Notice {
    member_id: reader.rider_id,
    hike_id,
    news,
    companion_ids: [reader.driver_id],
    swap_id: swap.id,
    other_rider_id: other.rider_id,
  })
}

// A notice is saved with the change that it's about, so a crash can't keep one without the other.
pub fn queue_notice(edit tx: Tx, notice: Notice) {
  Notices {}.add(edit tx, notice.member_id, notice)
}

// Mail can be held up and sent out of order, and "You have a place" mustn't follow its loss.
pub fn is_still_true(db: State, notice: Notice, now: Moment) -> Bool {
  hike = db.hikes.get(notice.hike_id) else return false
  is_on_list = hike.is_open(now) and db.sign_ups.has((notice.hike_id, notice.member_id))
  lineup = db.lineup(notice.hike_id, hike)
  (is_going, is_riding) =
    (lineup.plan.is_going(notice.member_id), lineup.rides.has(notice.member_id))
  has_same_car = is_going and lineup.companion_ids(notice.member_id) == notice.companion_ids
  requests = db.swaps_on(notice.hike_id)
  match notice.news {
    :got_place => is_on_list and is_going
    :lost_place | :back_and_waiting => is_on_list and not is_going
    :new_meeting => is_on_list
    :canceled => true
    :new_driver => is_on_list and has_same_car and is_riding
    :new_riders => is_on_list and has_same_car and not is_riding
    :swap_asked => is_on_list and requests.any(it => it.id == notice.swap_id)

    // This mustn't pass for the answer to a later request to the same rider.
    :swap_declined => {
      has_asked_again = requests.any(
        it => it.asker.rider_id == notice.member_id and it.asked.rider_id == notice.other_rider_id
      )
      is_on_list and has_same_car and is_riding and not has_asked_again
    }
  }
}

// ## For the proofs

// Whether the mutation that asks has given this news to these people, and to nobody else.
pub spec fn has_told_just(walkers: [Walker], hike_id: Str, news: News) -> Bool {
  (any tell(_, told, id, given) returned _ { given == news and told == walkers and id == hike_id })
    and every tell(_, told, id, given) returned _ {
      if given == news and not told.is_empty() { told == walkers and id == hike_id }
    }
}

// The same, leaving out whoever made the change.
pub spec fn has_told_others(walkers: [Walker], hike_id: Str, news: News, actor_id: Str) -> Bool {
  has_told_just(walkers.filter(it => it.id != actor_id), hike_id, news)
}
