// Which input a calendar file can hold faithfully. Only claims use this. It shares nothing with the
// checks that it describes, apart from looking up a zone and its clocks.
import zone { LocalTime }
import ../calendar_file { Move, Series }
import ./history
import ./time_zone { TimeZone }

part proofs/valid

pub spec fn is_input(domain: Str, all_series: [Series]) -> Bool {
  is_domain(domain) and is_list(all_series)
}

pub spec fn is_list(all_series: [Series]) -> Bool {
  all_series.all_distinct(series => series.id) and every series in all_series { is_series(series) }
}

// An update can start from this list. Only the series that `today` doesn't name have to be valid.
pub spec fn is_earlier_list(earlier: [Series], today: [Series]) -> Bool {
  earlier.all_distinct(series => series.id) and every series in earlier {
    is_earlier_series(series, today.any(other => other.id == series.id))
  }
}

pub spec fn is_earlier_series(series: Series, is_listed_today: Bool) -> Bool {
  if is_listed_today { is_correctable(series) } else { is_series(series) }
}

pub spec fn is_domain(domain: Str) -> Bool {
  is_key(domain) and not domain.bytes.has(' ') and not domain.bytes.has('@')
}

// It can be one half of an identifier.
pub spec fn is_key(text: Str) -> Bool {
  text.size > 0
    and lacks_controls(text)
    and not text.bytes.contains("\u{2028}")
    and not text.bytes.contains("\u{2029}")
}

pub spec fn is_series(series: Series) -> Bool {
  opaque
  TimeZone.named(series.time_zone) is some(clocks)
    and is_sound(series, clocks)
    and needs_no_correction(series, clocks)
}

// It's valid but for its addresses and any times that the clocks skip, and none of those times is
// the start of a session that has an event of its own.
pub spec fn is_correctable(series: Series) -> Bool {
  opaque
  TimeZone.named(series.time_zone) is some(clocks)
    and is_sound(series, clocks)
    and every start: LocalTime {
      if history.has_event(series, start) { clocks.instant(start) is not none }
    }
}

// It has no correctable fault: no time that the clocks skip, and no address that's refused.
pub spec fn needs_no_correction(series: Series, clocks: TimeZone) -> Bool {
  opaque
  (every start in series.starts { clocks.instant(start) is not none })
    and (every move in series.moves { clocks.instant(move.to) is not none })
    and (every attendee in series.attendees { is_address(attendee.email) })
    and if series.organizer is some(organizer) { is_address(organizer.email) } else { true }
}

// It has no fault of any other kind.
pub spec fn is_sound(series: Series, clocks: TimeZone) -> Bool {
  has_valid_fields(series, clocks)
    and moves_are_sound(series)
    and cancels_only_starts(series)
    and are_reminders(series.reminders)
}

pub spec fn has_valid_fields(series: Series, clocks: TimeZone) -> Bool {
  opaque
  has_valid_details(series)
    and (if series.organizer is some(organizer) { is_text(organizer.name.bytes) } else { true })
    and (every attendee in series.attendees { is_text(attendee.name.bytes) })
    and series.starts.size > 0
    and (every start in series.starts { is_session(start, series.length, clocks) })
    and every move in series.moves {
      is_session(move.to, move.length else series.length, clocks) and has_valid_texts(move)
    }
}

pub spec fn has_valid_details(series: Series) -> Bool {
  opaque
  is_key(series.id)
    and is_in_range(series.updated)
    and is_text(series.title.bytes)
    and is_text(series.location.bytes)
    and is_text(series.description.bytes)
}

// Each move has a session of its own to replace.
pub spec fn moves_are_sound(series: Series) -> Bool {
  every at, move in series.moves {
    series.starts.has(move.from)
      and every earlier in 0..at { series.moves[earlier].from != move.from }
  }
}

pub spec fn cancels_only_starts(series: Series) -> Bool {
  every start in series.cancelled { series.starts.has(start) }
}

// Each is a whole number of seconds, from zero to 28 days.
pub spec fn are_reminders(reminders: [Duration]) -> Bool {
  every reminder in reminders {
    0 <= reminder.seconds() <= 28 * 86_400 and reminder.micros() % 1_000_000 == 0
  }
}

pub spec fn has_valid_texts(move: Move) -> Bool {
  opaque
  is_text((move.title else "").bytes) and is_text((move.location else "").bytes)
}

pub spec fn is_session(start: LocalTime, length: Duration, clocks: TimeZone) -> Bool {
  opaque
  from = clocks.instant_even_if_skipped(start)
  start.date.year > 0
    and start.time.ms == 0
    and length >= 0s
    and length.micros() % 1_000_000 == 0
    and is_in_range(from)
    and is_in_range(from + length)
}

// The years 1 to 9999.
pub spec fn is_in_range(moment: Moment) -> Bool {
  -62_135_596_800 <= moment.seconds() < 253_402_300_800
}

// It has one @ with something on each side, and none of what surrounds or separates addresses.
pub spec fn is_address(email: Str) -> Bool {
  opaque
  email.bytes.find_last('@') is some(at)
    and 0 < at < email.size - 1
    and not email.bytes[..at].has('@')
    and lacks_controls(email)
    and (every byte in email.bytes { byte is not ':' | ';' | ',' | '<' | '>' })
    and every code in utf8_chars(email) { not is_white_space(code) }
}

// Unicode's White_Space property, from PropList.txt.
pub spec fn is_white_space(code: Int) -> Bool {
  code is 0x09..=0x0d | 0x20 | 0x85 | 0xa0 | 0x1680 | 0x2000..=0x200a
    or code is 0x2028 | 0x2029 | 0x202f | 0x205f | 0x3000
}

// Its only ASCII control characters are tabs and line breaks.
pub spec fn is_text(text: [u8]) -> Bool {
  every byte in text { byte is '\t' | '\n' | '\r' or (byte >= ' ' and byte != 0x7f) }
}

pub spec fn lacks_controls(text: Str) -> Bool {
  claim if result { is_text(text.bytes) and not text.bytes.has('\r') } by {
    ascii_bytes_are_chars(text.bytes)
  }

  every code in utf8_chars(text) { code >= 0x20 and not 0x7f <= code <= 0x9f }
}
