// Refuses what a calendar file can't hold faithfully. A check that doesn't pass fails with a
// Problem.
import time
import zone { LocalTime }
import ../calendar_file { Move, Person, Problem, Series }
import ./overrides
import ./time_zone { TimeZone }
import ./valid
import ./values

const longest_reminder = 28 * 24h

// Checks a series that's to be written. `clocks` is its zone.
pub fn check_series(series: Series, clocks: TimeZone) {
  proved require identical(TimeZone.named(series.time_zone), some(clocks))
  claim succeeds == valid.is_series(series)

  check_in_order(series, clocks, :no_faults)
}

// Checks an earlier series that today's list names, and so can correct.
pub fn check_correctable(series: Series, clocks: TimeZone) {
  proved require identical(TimeZone.named(series.time_zone), some(clocks))
  claim succeeds == valid.is_correctable(series)

  check_in_order(series, clocks, :correctable_faults)

  // A session that has an event of its own keeps it for good, and that refers to its start.
  for start in overrides.starts(series) {
    if clocks.instant(start) is none { fail Problem.skipped_time(start) }
  }
}

// A refused address and a skipped time are the correctable faults. A series that was once written
// can come to have them, when the rule for addresses or a country's clocks change. The two methods
// below are all that allowing them changes.
type Allowed = no_faults | correctable_faults

fn Allowed.check_person(self, person: Person) {
  claim succeeds
    == (valid.is_text(person.name.bytes)
      and (self is :correctable_faults or valid.is_address(person.email)))

  check_text(person.name)
  if self is :no_faults and not is_address(person.email) { fail Problem.bad_email(person.email) }
}

fn Allowed.check_session(self, start: LocalTime, length: Duration, clocks: TimeZone) {
  claim succeeds
    == (valid.is_session(start, length, clocks)
      and (self is :correctable_faults or clocks.instant(start) is not none))

  if length < 0s { fail Problem.negative_length }

  from = match self {
    // Apps disagree on whether such a session is earlier, later or not there at all.
    :no_faults => clocks.instant(start) else fail Problem.skipped_time(start)
    :correctable_faults => clocks.instant_even_if_skipped(start)
  }

  if start.date.year == 0 or not is_in_range(from) or not is_in_range(from + length) {
    fail Problem.out_of_range
  }

  if start.time.ms != 0 or length.micros() % 1_000_000 != 0 { fail Problem.fraction_of_second }
}

// A refusal names the first fault that this meets. The correctable ones come among the others, so
// they can't have a pass of their own.
fn check_in_order(series: Series, clocks: TimeZone, allowed: Allowed) {
  claim succeeds
    == (valid.is_sound(series, clocks)
      and (allowed is :correctable_faults or valid.needs_no_correction(series, clocks)))

  check_details(series)
  if series.organizer is some(organizer) { allowed.check_person(organizer) }
  for attendee in series.attendees { allowed.check_person(attendee) }

  if series.starts.is_empty() { fail Problem.no_sessions }
  for start in series.starts { allowed.check_session(start, series.length, clocks) }
  for move in series.moves {
    allowed.check_session(move.to, move.length else series.length, clocks)
    check_move_texts(move)
  }

  check_overrides(series)
  check_reminders(series.reminders)
}

fn check_details(series: Series) {
  claim succeeds == valid.has_valid_details(series)

  if not is_key(series.id) { fail Problem.bad_id }
  if not is_in_range(series.updated) { fail Problem.out_of_range }
  for text in [series.title, series.location, series.description] { check_text(text) }
}

fn check_move_texts(move: Move) {
  claim succeeds == valid.has_valid_texts(move)

  if move.title is some(title) { check_text(title) }
  if move.location is some(location) { check_text(location) }
}

// Whether an id or a domain can be part of an identifier. A line break can't become a line feed
// there as it does in a text, since two identifiers might then be the same.
pub fn is_key(text: Str) -> Bool {
  claim result == valid.is_key(text)

  not (text.is_empty()
    or text.has_controls()
    or text.contains("\u{2028}")
    or text.contains("\u{2029}"))
}

// Checks that each move has a session of its own to replace, and that each cancellation has one.
fn check_overrides(series: Series) {
  claim succeeds == (valid.moves_are_sound(series) and valid.cancels_only_starts(series))

  starts = Set.of(series.starts)
  var moved = Set<LocalTime>()
  for at, move in series.moves {
    invariant every from in moved {
      any earlier in 0..at { series.moves[earlier].from == from }
    }

    if not starts.has(move.from) { fail Problem.no_session_to_move(move.from) }
    if moved.has(move.from) { fail Problem.moved_twice(move.from) }
    moved.add(move.from)
  }

  for start in series.cancelled {
    if not starts.has(start) { fail Problem.no_session_to_cancel(start) }
  }
}

fn check_reminders(reminders: [Duration]) {
  claim succeeds == valid.are_reminders(reminders)

  for reminder in reminders {
    if not 0s <= reminder <= longest_reminder or reminder.micros() % 1_000_000 != 0 {
      fail Problem.bad_reminder(reminder)
    }
  }
}

// A year has four digits, and many apps have no year 0.
fn is_in_range(moment: Moment) -> Bool {
  claim result == valid.is_in_range(moment)

  time.date(moment).year > 0 and moment.ms() <= time.max_millis
}

// This catches a name, an empty field, a link or a list in an address's place, and leaves the rest
// to mail servers.
fn is_address(email: Str) -> Bool {
  claim result == valid.is_address(email)

  (mailbox, host) = email.cut_last('@')
  not (mailbox.is_empty()
    or (host else "").is_empty()
    or mailbox.has('@')
    or email.has_controls()
    or email.bytes.any(byte => byte is ':' | ';' | ',' | '<' | '>')
    or has_white_space(email))
}

fn has_white_space(text: Str) -> Bool {
  claim result == any code in utf8_chars(text) { valid.is_white_space(code) }

  prove text.char_list().map(c => Int(u32(c))) == utf8_chars(text)
  text.chars.any(c => c.is_space())
}

fn check_text(text: Str) {
  claim succeeds == valid.is_text(text.bytes)

  if not values.is_writable(text) { fail Problem.control_character }
}
