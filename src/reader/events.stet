// How a calendar app finds the events in a file, by RFC 5545, sections 3.6.1 and 3.6.6.
import ./field { Field, Value, read_field }
import ./folding

// The properties between a BEGIN and its END. Each list has every value of one name, in order.
pub spec data Component {
  uid: List<Value> = [],
  dtstamp: List<Value> = [],
  sequence: List<Value> = [],
  dtstart: List<Value> = [],
  duration: List<Value> = [],
  recurrence_id: List<Value> = [],
  rrule: List<Value> = [],
  rdate: List<Value> = [],
  exdate: List<Value> = [],
  status: List<Value> = [],
  summary: List<Value> = [],
  location: List<Value> = [],
  description: List<Value> = [],
  organizer: List<Value> = [],
  attendee: List<Value> = [],
  action: List<Value> = [],
  trigger: List<Value> = [],
  others: List<Value> = [],

  // Each VALARM that's inside it, in order.
  alarms: List<Component> = [],
}

pub spec fn Component.plus(self, name: [u8], values: [Value]) -> Component {
  if name == "UID" { return Component { ..self, uid: @uid + values } }
  if name == "DTSTAMP" { return Component { ..self, dtstamp: @dtstamp + values } }
  if name == "SEQUENCE" { return Component { ..self, sequence: @sequence + values } }
  if name == "DTSTART" { return Component { ..self, dtstart: @dtstart + values } }
  if name == "DURATION" { return Component { ..self, duration: @duration + values } }
  if name == "RECURRENCE-ID" {
    return Component { ..self, recurrence_id: @recurrence_id + values }
  }

  if name == "RRULE" { return Component { ..self, rrule: @rrule + values } }
  if name == "RDATE" { return Component { ..self, rdate: @rdate + values } }
  if name == "EXDATE" { return Component { ..self, exdate: @exdate + values } }
  if name == "STATUS" { return Component { ..self, status: @status + values } }
  if name == "SUMMARY" { return Component { ..self, summary: @summary + values } }
  if name == "LOCATION" { return Component { ..self, location: @location + values } }
  if name == "DESCRIPTION" {
    return Component { ..self, description: @description + values }
  }

  if name == "ORGANIZER" { return Component { ..self, organizer: @organizer + values } }
  if name == "ATTENDEE" { return Component { ..self, attendee: @attendee + values } }
  if name == "ACTION" { return Component { ..self, action: @action + values } }
  if name == "TRIGGER" { return Component { ..self, trigger: @trigger + values } }
  Component { ..self, others: @others + values }
}

// Each VEVENT of a file, in order.
pub spec fn events_in(file: [u8]) -> List<Component> {
  read_lines(folding.content_lines(file)).events
}

// The events so far, and the component that began last, if it hasn't ended.
pub spec data Reading {
  events: List<Component> = [],
  kind: Value? = none,
  current: Component = Component {},

  // The event that's still open, if `current` is one of its alarms.
  outer: Component? = none,
}

pub spec fn read_lines(lines: [List<u8>]) -> Reading {
  last = lines.last() else return Reading {}
  read_lines(lines[..lines.size - 1]).after(read_field(last))
}

pub spec fn Reading.after(self, field: Field) -> Reading {
  if field.name == "BEGIN" {
    is_alarm = field.value == :text("VALARM") and @kind == some(:text("VEVENT"))
    outer = if is_alarm { some(@current) } else { none }
    return Reading { events: @events, kind: field.value, outer }
  }

  if field.name != "END" {
    return Reading { ..self, current: @current.plus(field.name, [field.value]) }
  }

  if field.value == :text("VALARM") and @outer is some(event) {
    return Reading { events: @events, kind: :text("VEVENT"), current: event }.with_alarms([
      @current,
    ])
  }

  if field.value != :text("VEVENT") or @kind != some(field.value) {
    return Reading { events: @events }
  }

  Reading { events: @events + [@current] }
}

pub spec fn Reading.plus(self, name: Str, values: [Value]) -> Reading {
  Reading { ..self, current: @current.plus(name.bytes, values) }
}

pub spec fn Reading.with_alarms(self, alarms: [Component]) -> Reading {
  Reading { ..self, current: Component { ..@current, alarms: @current.alarms + alarms } }
}

pub spec fn Reading.is_in_event(self) -> Bool { @kind == some(:text("VEVENT")) and @outer is none }
