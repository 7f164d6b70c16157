// When a calendar app shows an event, by RFC 5545, section 3.8.5.
import zone { LocalTime }
import ../time_zone { TimeZone }
import ./events { Component }
import ./field { Value, Zoned }

// Whether the event shows a session at this time on the zone's clocks, before any are moved.
pub spec fn shows(event: Component, clocks: TimeZone, start: LocalTime) -> Bool {
  (rule_gives(event, clocks, start) or lists(event.rdate, clocks, start))
    and not lists(event.exdate, clocks, start)
}

// An event with no RRULE has just its DTSTART.
pub spec fn rule_gives(event: Component, clocks: TimeZone, start: LocalTime) -> Bool {
  [:time(first)] = event.dtstart else return false
  if event.rrule.size == 0 { return start == first.local }
  event.rrule[0] is :repeat(rule) and rule.gives(first.local, clocks, start)
}

// Whether the rule passes over this time, which the clocks skip.
pub spec fn rule_crosses(event: Component, clocks: TimeZone, start: LocalTime) -> Bool {
  [:time(first)] = event.dtstart else return false
  event.rrule is [:repeat(rule)] and rule.crosses(first.local, clocks, start)
}

pub spec fn lists(values: [Value], clocks: TimeZone, start: LocalTime) -> Bool {
  values.has(:time(Zoned { zone: clocks.name.bytes, local: start }))
}

// Whether `shows` is the whole story: there's one DTSTART and at most one rule, all of it can be
// read, and every time is in this zone.
pub spec fn is_defined_in(event: Component, clocks: TimeZone) -> Bool {
  [:time(first)] = event.dtstart else return false

  event.rrule.size <= 1
    and (every value in event.rrule { value is :repeat(rule) and rule.is_defined(first.local) })
    and every value in event.dtstart + event.rdate + event.exdate {
      value is :time(at) and at.zone == clocks.name.bytes
    }
}

pub spec fn has_until(event: Component) -> Bool {
  any value in event.rrule { value is :repeat(rule) and rule.until is not none }
}
