// What the scenes share.
import time
import ../share/hike { Details }

// A scene starts on Monday, March 1, 2027.
pub fn march(day: Int) -> Moment {
  time.parse("2027-03-{day.zero_pad(2)}T08:00:00Z") else panic("March has no such day")
}

pub fn ridge_walk(limit: Int = 8, day: Int = 6) -> Details {
  Details { title: "Ridge Walk", starts: march(day), meeting_place: "Station car park", limit }
}
