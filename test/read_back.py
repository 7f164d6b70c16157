#!/usr/bin/env python3
"""Writes many untidy timetables, and reads back what was written.

ical_reader shares no code with the package, and needs nothing installed. Times are compared as
instants, by the file's own VTIMEZONEs, against the system's tz database. Where python-dateutil is
installed, it has to agree on every zone and rule too, since it shares none of our assumptions.
"""
import io
import json
import os
import random
import re
import subprocess
import sys
import tempfile
from datetime import datetime, timedelta, timezone
from zoneinfo import ZoneInfo

import ical_reader as ical

try:
    from dateutil import rrule, tz
except ImportError:
    rrule = tz = None

# Among these are a half-hour change, a change at midnight, and a day that was skipped whole.
ZONES = ["UTC", "Europe/Berlin", "America/New_York", "Australia/Lord_Howe", "America/Sao_Paulo",
         "Asia/Kolkata", "Pacific/Apia"]
TIMES = [(18, 0), (9, 30), (2, 15), (1, 30), (0, 0), (23, 45)]
DOMAINS = ["example.com", "bücher.example", "a,b;c\\n.example"]

# These have a meaning in a text, a parameter or an address, or take more than one byte.
AWKWARD = "ab,;:\\nN\"^'%=?é€🧘"
IN_ADDRESSES = [char for char in AWKWARD if char not in ",;:"]

# What Python takes for the end of a line, less the ASCII control characters that a text can't have.
LINE_BREAKS = "".join(char for char in map(chr, range(sys.maxunicode + 1))
                      if char.splitlines() != [char] and (char > "\x7f" or char in "\r\n"))


def instant(local, zone):
    return local.replace(tzinfo=zone).astimezone(timezone.utc)


def existing(local, zone):
    """Moves a time that the clocks skip across the gap, as booking systems do."""
    return instant(local, zone).astimezone(zone).replace(tzinfo=None, fold=0)


def planned_starts(rng, year):
    first = datetime(year, 1, 1, *rng.choice(TIMES)) + timedelta(days=rng.randrange(730))
    weekday = rng.choice(ical.WEEKDAYS)
    weekdays = ",".join(rng.sample(ical.WEEKDAYS, rng.randint(1, 6)))
    usual = rng.choice([1, 1, 2, 3, 12])
    pattern, interval = rng.choice([
        ("DAILY", usual),
        ("DAILY", rng.randint(1, 366)),
        (f"WEEKLY;BYDAY={weekdays};WKST={rng.choice(['MO', 'SU'])}",
         rng.choice([usual, usual, usual, rng.randint(1, 52)])),
        (f"MONTHLY;BYMONTHDAY={rng.choice([-1, 29, 31, 15])},{rng.randint(1, 28)}", usual),
        (f"MONTHLY;BYDAY={rng.choice([-1, 5, 2])}{weekday},{rng.randint(1, 4)}{weekday}", usual),
    ])
    while not ical.begins_on(f"FREQ={pattern}", first):
        first += timedelta(days=1)

    count = rng.randint(1, 12 if interval > 3 else 90)
    return ical.expand(f"FREQ={pattern};INTERVAL={interval};COUNT={count}", first, ical.Utc())


def make_text(rng):
    size = rng.choice([0, rng.randint(1, 10), rng.randint(1, 120)])
    return "".join(rng.choices(AWKWARD + " \t" + LINE_BREAKS, k=size))


def make_word(rng, chars=AWKWARD):
    return "".join(rng.choices(chars, k=rng.randint(1, 30)))


def make_person(rng):
    return f"{make_word(rng, IN_ADDRESSES)}@{make_word(rng, IN_ADDRESSES)}", make_text(rng)


def make_length(rng):
    """Returns some seconds. A long session often ends after the clocks have changed."""
    return rng.choice([0, 59, 3600, 3605, 5400, rng.randrange(86_400), rng.randrange(300 * 86_400)])


def make_reminders(rng):
    """Returns some numbers of seconds, in any order and often with repeats."""
    longest = 28 * 86_400
    choices = [0, 59, 900, 3605, 86_400, longest, rng.randint(0, longest)]
    return rng.choices(choices, k=rng.choice([0, 1, 2, 5]))


def make_series(rng, number, year=2011):
    """Returns a series, and how many exceptions the rule that it was made from would need."""
    name = rng.choice(ZONES)
    zone = ZoneInfo(name)
    planned = planned_starts(rng, year)

    def nearby():
        day = rng.choice(planned) + timedelta(days=rng.randint(-20, 20))
        hour, minute = rng.choice(TIMES)
        return existing(day.replace(hour=hour, minute=minute), zone)

    dropped = rng.choice([0, 0.1, 0.4])
    starts = {existing(start, zone) for start in planned if rng.random() >= dropped}
    starts |= {nearby() for _ in range(rng.randint(0 if starts else 1, 2))}
    moved = rng.sample(sorted(starts), min(len(starts), rng.randint(0, 2)))
    cancelled = rng.choices(moved + rng.choices(sorted(starts), k=2), k=rng.choice([0, 0, 1, 4]))
    crosses_gap = any(existing(start, zone) != start for start in planned)
    series = {
        "id": f"{number} {make_word(rng)}",
        "title": make_text(rng),
        "time_zone": name,
        "starts": [start.isoformat() for start in rng.sample(sorted(starts), len(starts))],
        "length": make_length(rng),
        "updated": rng.randrange(-2**31, 2**33),
        "revision": rng.choice([0, rng.randrange(100), 2**31 - 1]),
        "location": make_text(rng),
        "description": make_text(rng),
        "moves": [{
            "from": start.isoformat(),
            "to": nearby().isoformat(),
            "length": rng.choice([None, make_length(rng)]),
            "title": rng.choice([None, make_text(rng)]),
            "location": rng.choice([None, make_text(rng)]),
        } for start in moved],
        "organizer": rng.choice([None, make_person(rng)]),
        "attendees": [make_person(rng) for _ in range(rng.randint(0, 3))],
        "cancelled": [start.isoformat() for start in cancelled],
        "is_cancelled": rng.random() < 0.1,
        "reminders": make_reminders(rng),
    }
    return series, None if crosses_gap else len(starts ^ set(planned))


def make_large_series(rng):
    """Returns a very long regular series, and a long one with no pattern, which is the slow kind."""
    def series(name, days):
        starts = [(datetime(2027, 1, 1, 18) + timedelta(days=day)).isoformat() for day in days]
        return {**make_series(rng, name)[0], "time_zone": "UTC", "starts": starts, "moves": [],
                "cancelled": starts[::10]}

    return [(series("regular", [day for day in range(100_000) if day % 100 != 50]), 1000),
            (series("irregular", rng.sample(range(6000), 2000)), 1999)]


def make_calendars(rng):
    """Most have few series, so that a zone's definition has little to spare."""
    sizes = [1] * 600 + [2] * 200 + [5] * 100 + [500]
    all_cases = [[make_series(rng, number) for number in range(size)] for size in sizes]

    # Around 1892, offsets had odd seconds and Samoa had one day twice.
    all_cases += [[make_series(rng, 0, year)] for year in [2, 1892, 9800] for _ in range(60)]
    return [(rng.choice(DOMAINS), cases) for cases in all_cases + [make_large_series(rng)]]


def dateutil_zones(data):
    defined = tz.tzical(io.StringIO(data.replace(b"\r\n ", b"").decode()))
    zones = {name: defined.get(name) for name in defined.keys()}

    # Python can't hold the 24 hours that dateutil takes for Samoa's daylight saving in 2011. Only
    # the offset from UTC matters here.
    for zone in zones.values():
        zone.dst = lambda _: None
    return {"UTC": timezone.utc, **zones}


class Clocks:
    """One of a file's zones, as our reader and dateutil both have to understand it."""

    def __init__(self, name, ours, theirs):
        self.name, self.ours, self.theirs = name, ours, theirs

    def times(self, event, name):
        found = [ical.local_time(each) for each in event.all(name)]
        assert all(zone == self.name for zone, _ in found)
        return [local for _, local in found]

    def instants(self, times):
        found = [self.ours.instant(local) for local in times]
        if self.theirs:
            # The two may shift a time that the clocks skip in opposite directions.
            real = ZoneInfo(self.name)
            assert all(instant(local, self.theirs) == ours or existing(local, real) != local
                       for local, ours in zip(times, found))
        return found

    def expand(self, rule, first):
        found = ical.expand(rule, first, self.ours)
        if self.theirs:
            expanded = rrule.rrulestr(rule, dtstart=first.replace(tzinfo=self.theirs))
            assert found == [start.replace(tzinfo=None) for start in expanded]
        return found


def check(series, most_exceptions, clocks, events):
    def supplied(text):
        return instant(datetime.fromisoformat(text), ZoneInfo(series["time_zone"]))

    whole, *overrides = events
    by_rule = [first] = clocks.times(whole, "DTSTART")
    if whole.all("RRULE"):
        by_rule = clocks.expand(whole.one("RRULE").value, first)

    added, excluded = clocks.times(whole, "RDATE"), clocks.times(whole, "EXDATE")
    assert most_exceptions is None or len(added) + len(excluded) <= most_exceptions

    # An app may match an exclusion by its time on the clocks, or by its instant.
    removed, removed_instants = set(excluded), set(clocks.instants(excluded))
    shown = clocks.instants([start for start in by_rule + added if start not in removed])
    assert sorted(shown) == sorted(map(supplied, series["starts"]))
    assert removed_instants.isdisjoint(shown)
    if clocks.theirs:
        assert {instant(start, clocks.theirs) for start in excluded}.isdisjoint(shown)

    moves, cancelled = {move["from"]: move for move in series["moves"]}, set(series["cancelled"])
    for start in series["cancelled"]:
        moves.setdefault(start, {"from": start, "to": start})

    assert not whole.all("RECURRENCE-ID") and len(overrides) == len(moves)
    check_details(whole, series, shown, clocks)
    for event, move in zip(overrides, moves.values()):
        assert not any(event.all(name) for name in ["RRULE", "RDATE", "EXDATE"])
        times = clocks.instants(clocks.times(event, "RECURRENCE-ID") + clocks.times(event, "DTSTART"))
        assert times == [supplied(move["from"]), supplied(move["to"])]
        changes = {key: value for key, value in move.items() if value is not None}
        changes["is_cancelled"] = series["is_cancelled"] or move["from"] in cancelled
        check_details(event, {**series, **changes}, times[1:], clocks)


def check_details(event, expected, starts, clocks):
    def with_line_feeds(text):
        return re.sub(f"\r\n|[{LINE_BREAKS}]", "\n", text)

    length = ical.duration(event.one("DURATION").value)
    assert length == timedelta(seconds=expected["length"])
    for end in (start + length for start in starts):
        assert clocks.ours.offset_at(end) == end.astimezone(ZoneInfo(clocks.name)).utcoffset()

    assert ical.utc_time(event.one("DTSTAMP").value).timestamp() == expected["updated"]
    assert event.one("SEQUENCE").value == str(expected["revision"])
    statuses = [found.value for found in event.all("STATUS")]
    assert statuses == (["CANCELLED"] if expected["is_cancelled"] else [])
    for name, key in [("SUMMARY", "title"), ("LOCATION", "location"), ("DESCRIPTION", "description")]:
        texts = [ical.text(found.value) for found in event.all(name)]
        assert texts == ([with_line_feeds(expected[key])] if expected[key] else [])

    reminders = [] if expected["is_cancelled"] else sorted(set(expected["reminders"]), reverse=True)
    shown = with_line_feeds(expected["title"]) or "Reminder"
    assert ([ical.alarm(child) for child in event.children]
            == [(timedelta(seconds=seconds), shown) for seconds in reminders])

    organizers = [expected["organizer"]] if expected["organizer"] else []
    for role, people in [("ORGANIZER", organizers), ("ATTENDEE", expected["attendees"])]:
        assert ([ical.person(found) for found in event.all(role)]
                == [(email, with_line_feeds(name)) for email, name in people])


def check_file(data, domain, cases):
    calendar = ical.read(data)
    ours, theirs = ical.zones(calendar), dateutil_zones(data) if tz else {}
    events = {}
    for child in calendar.children:
        if child.kind != "VTIMEZONE":
            assert child.kind == "VEVENT"
            events.setdefault(ical.text(child.one("UID").value), []).append(child)

    assert len(events) == len(cases)
    for series, most_exceptions in cases:
        name, own = series["time_zone"], events[f"{series['id']}@{domain}"]
        try:
            check(series, most_exceptions, Clocks(name, ours[name], theirs.get(name)), own)
        except AssertionError:
            print(series, own, file=sys.stderr)
            raise


def main():
    calendars = make_calendars(random.Random(5545))
    request = [{"domain": domain, "all_series": [series for series, _ in cases]}
               for domain, cases in calendars]
    with tempfile.TemporaryDirectory() as folder:
        driver = os.path.join(folder, "driver")
        subprocess.run(["stet", "build", "test/driver/main.stet", "-o", driver], check=True)
        reply = subprocess.run([driver], input=json.dumps(request).encode(), stdout=subprocess.PIPE,
                               check=True)

    files = [text.encode() for text in json.loads(reply.stdout)]
    assert len(files) == len(calendars) and any(b"UNTIL=" in data for data in files)
    for data, (domain, cases) in zip(files, calendars):
        check_file(data, domain, cases)
    print(f"read {len(files)} files back, {'with' if tz else 'without'} dateutil")


main()
