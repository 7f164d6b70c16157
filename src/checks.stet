// Refuses what a calendar file can't hold faithfully. A check that doesn't pass fails with a
// Problem.
import time
import zone { LocalTime }
import ../calendar_file { Move, Person, Problem, Series }
import ./overrides
import ./time_zone { TimeZone }
import ./valid
import ./values

const longest_reminder = 28 * 24h

// `clocks` is the series' zone.
pub fn check_series(series: Series, clocks: TimeZone) {
  proved require identical(TimeZone.named(series.time_zone), some(clocks))
  claim succeeds == valid.is_series(series)

  check_fields(series, clocks, is_replaced: false)
  check_overrides(series)
  check_reminders(series.reminders)
}

// Checks an earlier series that today's list names. What today's replaces may be out of date, so
// this accepts any address, and most times that the clocks skip.
pub fn check_replaced(series: Series, clocks: TimeZone) {
  proved require identical(TimeZone.named(series.time_zone), some(clocks))
  claim succeeds == valid.is_replaceable(series)

  check_fields(series, clocks, is_replaced: true)
  check_overrides(series)
  check_reminders(series.reminders)

  // A session that has an event of its own keeps it for good, and that refers to its start.
  for start in overrides.starts(series) {
    if clocks.instant(start) is none { fail Problem.skipped_time(start) }
  }
}

fn check_fields(series: Series, clocks: TimeZone, is_replaced: Bool) {
  claim succeeds == valid.has_valid_fields(series, clocks, is_replaced)

  if not is_key(series.id) { fail Problem.bad_id }
  if not is_in_range(series.updated) { fail Problem.out_of_range }
  for text in [series.title, series.location, series.description] { check_text(text) }
  if series.organizer is some(organizer) { check_person(organizer, is_replaced) }
  for attendee in series.attendees { check_person(attendee, is_replaced) }

  if series.starts.is_empty() { fail Problem.no_sessions }
  for start in series.starts { check_session(start, series.length, clocks, is_replaced) }
  for move in series.moves { check_move(move, series.length, clocks, is_replaced) }

  // Without this step, the claim takes a long search.
  prove valid.is_text(series.title.bytes)
}

fn check_move(move: Move, usual_length: Duration, clocks: TimeZone, is_replaced: Bool) {
  claim succeeds == valid.is_move(move, usual_length, clocks, is_replaced)

  check_session(move.to, move.length else usual_length, clocks, is_replaced)
  if move.title is some(title) { check_text(title) }
  if move.location is some(location) { check_text(location) }
}

// Whether an id or a domain can be part of an identifier. A line break can't become a line feed
// there as it does in a text, since two identifiers might then be the same.
pub fn is_key(text: Str) -> Bool {
  claim result == valid.is_key(text)

  not (text.is_empty()
    or text.has_controls()
    or text.contains("\u{2028}")
    or text.contains("\u{2029}"))
}

// Checks that each move has a session of its own to replace, and that each cancellation has one.
fn check_overrides(series: Series) {
  claim succeeds == (valid.moves_are_sound(series) and valid.cancels_only_starts(series))

  starts = Set.of(series.starts)
  var moved = Set<LocalTime>()
  for at, move in series.moves {
    invariant every from in moved {
      any earlier in 0..at { series.moves[earlier].from == from }
    }

    if not starts.has(move.from) { fail Problem.no_session_to_move(move.from) }
    if moved.has(move.from) { fail Problem.moved_twice(move.from) }
    moved.add(move.from)
  }

  for start in series.cancelled {
    if not starts.has(start) { fail Problem.no_session_to_cancel(start) }
  }
}

fn check_reminders(reminders: [Duration]) {
  claim succeeds == valid.are_reminders(reminders)

  for reminder in reminders {
    if not 0s <= reminder <= longest_reminder or reminder.micros() % 1_000_000 != 0 {
      fail Problem.bad_reminder(reminder)
    }
  }
}

fn check_session(start: LocalTime, length: Duration, clocks: TimeZone, is_replaced: Bool) {
  claim succeeds == valid.is_session(start, length, clocks, is_replaced)

  if length < 0s { fail Problem.negative_length }

  // Apps disagree on whether such a session is earlier, later or not there at all.
  from = if is_replaced {
    clocks.instant_even_if_skipped(start)
  } else {
    clocks.instant(start) else fail Problem.skipped_time(start)
  }

  to = from + length
  if start.date.year == 0 or not is_in_range(from) or not is_in_range(to) {
    fail Problem.out_of_range
  }

  if start.time.ms != 0 or length.micros() % 1_000_000 != 0 { fail Problem.fraction_of_second }
}

// A year has four digits, and many apps have no year 0.
fn is_in_range(moment: Moment) -> Bool {
  claim result == valid.is_in_range(moment)

  time.date(moment).year > 0 and moment.ms() <= time.max_millis
}

fn check_person(person: Person, is_replaced: Bool) {
  claim succeeds == valid.is_person(person, is_replaced)

  check_text(person.name)
  if not is_replaced and not is_address(person.email) { fail Problem.bad_email(person.email) }
}

// This catches a name, an empty field, a link or a list in an address's place, and leaves the rest
// to mail servers.
fn is_address(email: Str) -> Bool {
  claim result == valid.is_address(email)

  (mailbox, host) = email.cut_last('@')
  not (mailbox.is_empty()
    or (host else "").is_empty()
    or mailbox.has('@')
    or email.has_controls()
    or email.bytes.any(byte => byte is ':' | ';' | ',' | '<' | '>')
    or has_white_space(email))
}

fn has_white_space(text: Str) -> Bool {
  claim result == any code in utf8_chars(text) { valid.is_white_space(code) }

  prove text.char_list().map(c => Int(u32(c))) == utf8_chars(text)
  text.chars.any(c => c.is_space())
}

fn check_text(text: Str) {
  claim succeeds == valid.is_text(text.bytes)

  if not values.is_writable(text) { fail Problem.control_character }
}
