// What a leader says about a hike, and what a member says when they sign up. A form shows the
// message that follows each `where`.
import ./seating { Travel }

pub type Title = Text
  where not it.is_blank() and it.char_count() <= 80 and is_one_line(it),
    "Name the hike, in one line of up to 80 characters."

// A title goes in the subject of an email, which can't have a control character.
fn is_one_line(text: Str) -> Bool { text.bytes.all(byte => byte >= 32 and byte != 127) }

pub type MeetingPlace = Text
  where not it.is_blank() and it.char_count() <= 120, "Say where to meet, in up to 120 characters."

pub type Length = Text where it.char_count() <= 40, "Keep the length to 40 characters."
pub type Description = Text where it.char_count() <= 4_000, "Keep this to 4,000 characters."
pub type GroupLimit = Int where 2 <= it <= 60, "Choose a limit from 2 to 60 people."

pub table Grade | label: Str {
  easy          | "Easy"
  moderate      | "Moderate"
  strenuous     | "Strenuous"
}

pub data Details {
  title: Title,
  starts: Moment,
  meeting_place: MeetingPlace,
  limit: GroupLimit = 12,
  grade: Grade = :moderate,
  length: Length = "",
  description: Description = "",
}

pub type Reason = Text
  where not it.is_blank() and it.char_count() <= 200, "Say why, in up to 200 characters."

// Only an open hike can change.
pub type Status = open | set_off | canceled(reason: Text)

pub type Note = Text where it.char_count() <= 120, "Keep the note to 120 characters."

pub data Choice { travel: Travel = :rider, note: Note = "" }

// What someone did, as a hike's history has it. A person is saved as an id, and shown by name.
pub type Deed =
  | posted(Travel)
  | signed_up(Travel)
  | changed_travel(Travel)
  | withdrew(Travel)
  | changed_limit(Int)
  | changed_meeting
  | canceled
  | put_on_hold(member: Text)
  | took_off_hold(member: Text)
  | moved(driver: Text)
  | swapped(asker: Text)
  | left_car(driver: Text)

// The riders whom a deed brought to a driver's car from another. These are saved as ids too.
pub data CarChange { driver: Text, riders: List<Text> }
