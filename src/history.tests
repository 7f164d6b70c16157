// Runs drawn timetables through update after update. Each file is compared with a plain model of
// the rules, and with every earlier file as an app would have imported it.
import zone { LocalTime }
import ../calendar_file { Move, Person, Series, update }
import ./helpers { at, events_of, file, lines_of, pottery }

// There are few days, so that one update often meets what another did. Sessions are at 18:00 UTC.
type Day = Int where 1 <= it <= 5

data Session { is_listed: Bool, moved_to: Day?, is_cancelled: Bool }

data Plan {
  sessions: [Session; 4],
  is_cancelled: Bool,
  is_renamed: Bool,
  is_reversed: Bool,
  reminders: Reminders,
}

// Each is a number of hours.
type Hours = Int where 1 <= it <= 2
type Reminders = List<Hours> where it.size <= 3

// `plan` is none if the series is missing, and the update is at 18:00 on `day`.
data Step { plan: Plan?, day: Day }
type Steps = List<Step> where it.size <= 8

fn start_on(day: Int) -> LocalTime { at("2027-01-0{day}T18:00") }

fn series_of(plan: Plan) -> Series {
  var series = Series { ..pottery(""), time_zone: "UTC", is_cancelled: plan.is_cancelled }
  if plan.is_renamed { series.title = "Clay" }
  series.reminders = plan.reminders.map(hours => hours * 1h)
  for index, session in plan.sessions {
    if not session.is_listed { continue }
    start = start_on(index + 1)
    series.starts.push(start)
    if session.moved_to is some(day) { series.moves.push(Move { from: start, to: start_on(day) }) }
    if session.is_cancelled { series.cancelled.push(start) }
  }

  if plan.is_reversed {
    series.starts.reverse()
    series.moves.reverse()
    series.cancelled.reverse()
    series.reminders.reverse()
  }

  series
}

// In the model, a session has an event of its own if it's moved, if only to its own day.
fn after(earlier: Plan, step: Step) -> Plan {
  if step.plan is some(today) {
    var next = with_events(today)
    for index in 0..4 {
      if earlier.sessions[index].moved_to is none { continue }
      edit session = next.sessions[index]
      if not session.is_listed {
        session = Session { is_listed: true, moved_to: none, is_cancelled: true }
      }

      if session.moved_to is none { session.moved_to = Day(index + 1) }
    }

    return next
  }

  if earlier.is_cancelled { return earlier }
  var next = earlier, has_begun = false
  for index in 0..4 {
    edit session = next.sessions[index]
    if not session.is_listed { continue }
    if (session.moved_to else index + 1) >= step.day {
      session.is_cancelled = true
    } else {
      has_begun = true
    }
  }

  if has_begun { with_events(next) } else { Plan { ..earlier, is_cancelled: true } }
}

fn with_events(take plan: Plan) -> Plan {
  for index in 0..4 {
    edit session = plan.sessions[index]
    if not session.is_listed {
      session = Session { is_listed: false, moved_to: none, is_cancelled: false }
    } else if session.is_cancelled and session.moved_to is none {
      session.moved_to = Day(index + 1)
    }
  }

  plan
}

// An event as an app holds it. `says` has its lines, less the revision and the time of change.
data Imported { revision: Int, says: List<Text> }

// An app knows an event by its UID and RECURRENCE-ID.
fn imported_from(series: Series) -> Map<Text, Imported> {
  var events = Map<Text, Imported>()
  for event in events_of(series) {
    sequence = lines_of(event, "SEQUENCE")[0].trim_prefix("SEQUENCE:").to_int()
    events[lines_of(event, "UID RECURRENCE-ID").join(" ")] = Imported {
      revision: sequence else panic("a revision is a number"),
      says: event.lines()
        .filter(line => not line.starts_with("SEQUENCE:") and not line.starts_with("DTSTAMP:"))
        .map(line => "{line}"),
    }
  }

  events
}

fn content_of(series: Series) -> Map<Text, List<Text>> {
  Map.of(imported_from(series).entry_list(), entry => (entry.key, entry.value.says))
}

fn uncancelled(series: Series) -> Set<LocalTime> {
  Set.of(series.starts.filter(start => not series.is_cancelled and not series.cancelled.has(start)))
}

// A series with no sessions is refused, so such a plan gets one.
fn with_a_session(take plan: Plan) -> Plan {
  if not plan.sessions.any(session => session.is_listed) { plan.sessions[0].is_listed = true }
  plan
}

test "each update agrees with the model, and its file replaces any earlier one" (
  first: Plan,
  steps: Steps,
) {
  var model = with_events(with_a_session(first)), earlier = series_of(with_a_session(first))
  var imports: List<Map<Text, Imported>> = [imported_from(earlier)]
  for drawn in steps {
    step = Step { ..drawn, plan: drawn.plan.map(plan => with_a_session(plan)) }
    now = start_on(step.day).date.at(start_on(step.day).time)
    today = if step.plan is some(plan) { [series_of(plan)] } else { List<Series>() }
    [latest] = update([earlier], today, now) else panic("a series stays")
    model = after(model, step)
    expect content_of(latest) == content_of(series_of(model))

    // Whichever files an app has imported, each event that it holds is replaced or is still right.
    events = imported_from(latest)
    for imported in imports {
      for key, held in imported {
        expect events.get(key) is some(event) and (event.revision > held.revision or event == held)
      }
    }

    // Each event alerts once for each reminder, unless it's cancelled.
    triggers =
      [2, 1].filter(hours => model.reminders.has(hours)).map(hours => "TRIGGER:-PT{hours}H")
    for _, event in events {
      expect event.says.filter(line => line.starts_with("TRIGGER"))
        == if event.says.has("STATUS:CANCELLED") { List<Text>() } else { triggers }
    }

    if content_of(latest) == content_of(earlier) {
      expect file(latest) == file(earlier)
    } else {
      expect latest.revision == earlier.revision + 1 and latest.updated == now
    }

    for series in today { expect uncancelled(latest) == uncancelled(series) }
    expect update([latest], today, now) == [latest]
    imports.push(events)
    earlier = latest
  }
}

// A drawn run seldom has a step that changes nothing else.
test "other reminders raise the revision exactly when they change the events" (
  plan: Plan,
  reminders: Reminders,
) {
  earlier = series_of(with_a_session(plan))
  today = series_of(with_a_session(Plan { ..plan, reminders }))
  [latest] = update([earlier], [today], earlier.updated) else panic("a series stays")
  expect content_of(latest) == content_of(today)
  expect latest.revision == if content_of(today) == content_of(earlier) { 0 } else { 1 }
}

// Puts a plan's sessions at 02:30 from 26 March, in a zone whose clocks never change.
fn at_night(plan: Plan) -> Series {
  series = series_of(with_a_session(plan))
  Series {
    ..series,
    time_zone: "Africa/Lagos",
    starts: series.starts.map(night_of),
    moves: series.moves.map(move => Move { from: night_of(move.from), to: night_of(move.to) }),
    cancelled: series.cancelled.map(night_of),
  }
}

fn night_of(start: LocalTime) -> LocalTime { at("2027-03-{25 + start.date.day}T02:30") }

// The same series once the rules have changed: day 3 is skipped, and Ann's address is refused.
fn needing_correction(series: Series) -> Series {
  Series {
    ..series,
    time_zone: "Europe/Berlin",
    organizer: series.organizer.map(pasted),
    attendees: series.attendees.map(pasted),
  }
}

fn pasted(person: Person) -> Person { Person { ..person, email: "<{person.email}>" } }

test "a change of the rules stops an update only if its result couldn't be written" (
  first: Plan,
  step: Step,
  is_ann_organizer: Bool,
  is_ann_attendee: Bool,
) {
  ann = Person { email: "ann@example.org" }
  var earlier = at_night(first)
  if is_ann_organizer { earlier.organizer = ann }
  if is_ann_attendee { earlier.attendees.push(ann) }

  today = if step.plan is some(plan) { [at_night(plan)] } else { List<Series>() }
  now = night_of(start_on(step.day)).date.start_of_day() + 12h
  expected = needing_correction(update([earlier], today, now)[0])

  latest = update([needing_correction(earlier)], today.map(needing_correction), now) catch bad {
    expect file(expected) fails bad
    return
  }

  expect latest == [expected]
  expect file(expected) succeeds
  if file(needing_correction(earlier)) fails { expect expected.revision == earlier.revision + 1 }
}
