// Writes an iCalendar file (RFC 5545) from plain lists of occurrences. It finds the repeat rule
// that fits each list best, so that a customer imports the series as one entry.
//
// Describe each class as a `Series`, and pass them to `write`. When the timetable changes, `update`
// returns the next list to write, and `save` and `load` keep that until the time after.

pub module

import zone { LocalTime }
import ./src/document
import ./src/entry
import ./src/faithful
import ./src/history
import ./src/reader/events { events_in }
import ./src/reader/folding { is_folded }
import ./src/saved
import ./src/updating
import ./src/valid

// A class or other event, with all of its sessions.
pub data Series {
  // Your own key for the series. Apps take a later file with the same key as an update.
  id: Text,

  // What a calendar calls each session, and what its reminders say.
  title: Text,

  // An IANA name, such as "Europe/Berlin" or "UTC".
  time_zone: Text,

  // When each session starts on that zone's clocks, in any order. A time that they show twice means
  // the first. For a Moment, use `Zone.to_local`.
  starts: List<LocalTime>,

  // How long each session lasts, in whole seconds.
  length: Duration,

  // When the series last changed. `update` sets this and `revision`, unless the series is new.
  updated: Moment,

  // Apps may ignore a change unless this is higher than before.
  revision: Revision = 0,

  // Where the sessions take place.
  location: Text = "",

  // Plain text that's shown with every session. It may have several lines.
  description: Text = "",

  // The sessions that have another time, length, title or location. Each can be moved only once.
  moves: List<Move> = [],

  // Who runs the series. The file isn't an invitation, so it asks nobody for a reply.
  organizer: Person? = none,

  // Whoever gets the file can read these, so give each customer a file that lists only them.
  attendees: List<Person> = [],

  // The original starts of the sessions that are cancelled, which stay in `starts`.
  cancelled: List<LocalTime> = [],

  // Cancels the series as a whole, with all of its sessions.
  is_cancelled: Bool = false,

  // How long before each session an app should alert the customer, in any order. Each is a whole
  // number of seconds from zero to 28 days (`672h`). A moved session reminds at its new time, and a
  // cancelled one doesn't.
  reminders: List<Duration> = [],
}

// An organizer or an attendee.
pub data Person {
  // It needs one @ with something on each side. It may have no control character, colon, semicolon,
  // comma or angle bracket, and nothing that Unicode counts as white space.
  email: Text,

  // What an app shows for the address. An empty one is left out.
  name: Text = "",
}

// A session that doesn't take place as its series says.
pub data Move {
  // Its original start, which stays in the series' `starts`.
  from: LocalTime,

  // When it starts instead, on the same clocks. This may be `from`, to change only what's below.
  to: LocalTime,

  // Its own length, or none for the series'.
  length: Duration? = none,

  // Its own title, or none for the series'.
  title: Text? = none,

  // Its own location, or none for the series'.
  location: Text? = none,
}

// iCalendar's integers have 32 bits.
pub type Revision = Int where 0 <= it <= 2_147_483_647

// The domain was empty, or had an @, a space, a line break or a control character.
pub data BadDomain {}

// The series with this id can't be written or updated as it is.
pub data BadSeries { id: Text, problem: Problem }

// The text is cut short, or isn't a list that `save` returned. `reason` says where and why.
pub data BadSavedList { reason: Text }

pub type Problem =
  | bad_id
  | duplicate_id
  | unknown_time_zone(Text)
  | no_sessions
  | skipped_time(LocalTime)
  | fraction_of_second
  | negative_length
  | out_of_range
  | control_character
  | bad_email(Text)
  | no_session_to_move(LocalTime)
  | moved_twice(LocalTime)
  | no_session_to_cancel(LocalTime)
  | revision_at_limit
  | time_zone_changed
  | bad_reminder(Duration)

// Returns the text of an .ics file. Each series gets the identifier "ID@DOMAIN", so pass a domain
// that you own, and always the same one. The same input always gives the same text.
pub fn write(domain: Str, all_series: [Series]) -> Text fails BadDomain | BadSeries {
  claim succeeds == valid.is_input(domain, all_series)
  claim if succeeds { is_folded(result.bytes) }
  claim if succeeds {
    faithful.are_events_of(events_in(result.bytes), domain, all_series)
  }

  // Nobody is called to a class that isn't taking place.
  claim if succeeds {
    every event in events_in(result.bytes) { event.status == [] or event.alarms == [] }
  }

  entries = entry.all(domain, all_series)
  text = document.text(entries)
  proof document.are_the_series(events_in(text.bytes), entries, domain, all_series)
  proof faithful.cancelled_events_are_silent(events_in(text.bytes), domain, all_series)
  text
}

// Returns the list to write, and to keep for next time. `earlier` is the list that was last
// written, and `now` is the time of the update. Series are matched by id. Today's come first, in
// order, and then the missing ones.
//
// An app may never delete an event, so a session that was ever moved or cancelled keeps its own.
// The result has it as a move to its original start, or as cancelled if `today` no longer lists it.
//
// A missing series stays, and its sessions that begin at or after `now` are cancelled. If that's
// all of them, it's cancelled as a whole instead.
//
// A series whose events change gets the earlier revision plus one, and `now` as its `updated`. Any
// other is returned as `earlier` has it.
//
// Both lists have to be ones that `write` accepts, except that `today` can correct an earlier
// series' refused address or skipped time. It can't correct the start of a session that had an
// event of its own.
pub fn update(earlier: [Series], today: [Series], now: Moment) -> List<Series> fails BadSeries {
  claim if succeeds {
    valid.is_earlier_list(earlier, today) and valid.is_list(today) and valid.is_list(result)
  }

  claim if succeeds { history.is_update(result, earlier, today, now) }

  updating.all(earlier, today, now)
}

// Returns a list as text, to keep until the next update.
pub fn save(all_series: [Series]) -> Text {
  claim load(result) == all_series

  saved.text(all_series)
}

// Returns the list that `save` was given.
pub fn load(text: Str) -> List<Series> fails BadSavedList { saved.read(text) }

BadDomain is Shown {
  fn text(self) -> Text { "the domain has to be a name such as example.com" }
}

BadSeries is Shown {
  fn text(self) -> Text { "series \"{@id}\": {@problem}" }
}

BadSavedList is Shown {
  fn text(self) -> Text { "the text isn't a whole saved list of series: {@reason}" }
}

Problem is Shown {
  fn text(self) -> Text {
    match self {
      :bad_id => "its id is empty, or has a line break or a control character"
      :duplicate_id => "another series has the same id"
      :unknown_time_zone(name) => "no time zone is named \"{name}\""
      :no_sessions => "it has no sessions"
      :skipped_time(at) => "the clocks skip {at} in its time zone"
      :fraction_of_second => "a start or a length has a fraction of a second"
      :negative_length => "a length is negative"
      :out_of_range => "a time is outside the years 1 to 9999"
      :control_character => "a text has a control character other than a tab or a line break"
      :bad_email(email) => "\"{email}\" isn't an e-mail address"
      :no_session_to_move(from) => "no session starts at {from}, so it can't be moved"
      :moved_twice(from) => "the session at {from} is moved twice"
      :no_session_to_cancel(start) => "no session starts at {start}, so it can't be cancelled"
      :revision_at_limit => "it has changed, but its revision can't go any higher"
      :time_zone_changed => "its time zone can't change once a session has been moved or cancelled"
      :bad_reminder(reminder) =>
        "a reminder of {reminder} isn't a whole number of seconds from zero to 28 days"
    }
  }
}
