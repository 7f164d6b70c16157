// Times writing and updating 10,000 weekly classes, and fails if an update takes longer.
import calendar_file { BadDomain, BadSeries, Move, Series }
import time { Date, TimeOfDay }
import zone { LocalTime }

fn weekly_class(number: Int, sessions: Int) -> Series {
  first = Date { year: 2027, month: 1, day: 4 }.day_number() + number % 7
  starts = List.filled_by(sessions, week => LocalTime {
    date: Date.from_day_number(first + week * 7),
    time: TimeOfDay { hour: 18, minute: 0, second: 0, ms: 0 },
  })

  Series {
    id: "class-{number}",
    title: "Class {number}",
    time_zone: "Europe/Berlin",
    starts,
    length: 90m,
    updated: Moment.epoch(),
    moves: if number % 2 == 0 { [Move { from: starts[1], to: starts[2] }] } else { [] },
  }
}

// Takes the best of two runs, since the machine may be busy. `work` returns the size of its result.
fn timed(name: Str, work: fn() -> Int fails BadDomain | BadSeries) -> Duration {
  var best = 1h
  for _ in 0..2 {
    began = Clock.monotonic()
    if work() < 10_000 { panic("{name} lost a class") }
    best = min(best, Clock.monotonic() - began)
  }

  Console.print("  {name}: {best.ms()} ms")
  best
}

fn main() -> u8 {
  now = Date { year: 2027, month: 1, day: 20 }.start_of_day()
  for sessions in [4, 30] {
    earlier = List.filled_by(10_000, number => weekly_class(number, sessions))
    changed = earlier.map(series => Series { ..series, starts: series.starts[2..], moves: [] })

    Console.print("10,000 classes of {sessions} sessions")
    writing = timed("write", () => calendar_file.write("example.com", earlier).size)
    updates = [
      timed("update with none changed", () => calendar_file.update(earlier, earlier, now).size),
      timed("update with all changed", () => calendar_file.update(earlier, changed, now).size),
      timed("update with all missing", () => calendar_file.update(earlier, [], now).size),
    ]

    if updates.any(update => update > writing) { return 1 }
    if calendar_file.load(calendar_file.save(earlier)) != earlier { panic("saving lost something") }
  }

  0
}
