#!/usr/bin/env python3
"""Writes many untidy timetables, and has python-dateutil expand what was written.

dateutil shares no code or assumptions with the package. Times are compared as instants, by the
file's own VTIMEZONEs, against the system's tz database.
"""
import io
import json
import os
import random
import re
import subprocess
import sys
import tempfile
from datetime import datetime, timedelta, timezone
from zoneinfo import ZoneInfo

try:
    from dateutil import rrule, tz
except ImportError:
    with open(os.environ["SKIP_FILE"], "w") as skip:
        skip.write("python-dateutil isn't installed")
    sys.exit(0)

# Among these are a half-hour change, a change at midnight, and a day that was skipped whole.
ZONES = ["UTC", "Europe/Berlin", "America/New_York", "Australia/Lord_Howe", "America/Sao_Paulo",
         "Asia/Kolkata", "Pacific/Apia"]
TIMES = [(18, 0), (9, 30), (2, 15), (1, 30), (0, 0), (23, 45)]


def instant(local, zone):
    return local.replace(tzinfo=zone).astimezone(timezone.utc)


def existing(local, zone):
    """Moves a time that the clocks skip across the gap, as booking systems do."""
    return instant(local, zone).astimezone(zone).replace(tzinfo=None, fold=0)


def planned_starts(rng):
    first = datetime(2011, 1, 1, *rng.choice(TIMES)) + timedelta(days=rng.randrange(730))
    weekday = rng.choice(rrule.weekdays)
    frequency, options = rng.choice([
        (rrule.DAILY, {}),
        (rrule.DAILY, {"interval": rng.randint(1, 366)}),
        (rrule.WEEKLY, {"byweekday": rng.sample(rrule.weekdays, rng.randint(1, 6)),
                        "wkst": rng.choice([rrule.MO, rrule.SU])}),
        (rrule.MONTHLY, {"bymonthday": [rng.choice([-1, 29, 31, 15]), rng.randint(1, 28)]}),
        (rrule.MONTHLY, {"byweekday": [weekday(rng.choice([-1, 5, 2])), weekday(rng.randint(1, 4))]}),
    ])
    options.setdefault("interval", rng.choice([1, 1, 2, 3, 12]))
    count = rng.randint(1, 12 if options["interval"] > 3 else 90)
    return list(rrule.rrule(frequency, first, count=count, **options))


def make_series(rng, number):
    """Returns a series, and how many exceptions the rule that it was made from would need."""
    name = rng.choice(ZONES)
    zone = ZoneInfo(name)
    planned = planned_starts(rng)

    def nearby():
        day = rng.choice(planned) + timedelta(days=rng.randint(-20, 20))
        hour, minute = rng.choice(TIMES)
        return existing(day.replace(hour=hour, minute=minute), zone)

    dropped = rng.choice([0, 0.1, 0.4])
    starts = {existing(start, zone) for start in planned if rng.random() >= dropped}
    starts |= {nearby() for _ in range(rng.randint(0 if starts else 1, 2))}
    moved = rng.sample(sorted(starts), min(len(starts), rng.randint(0, 2)))
    crosses_gap = any(existing(start, zone) != start for start in planned)
    series = {
        "id": f"class-{number}",
        "title": "".join(rng.choices("ab ,;:\\n\n\"é€🧘", k=rng.randint(1, 120))),
        "time_zone": name,
        "starts": [start.isoformat() for start in rng.sample(sorted(starts), len(starts))],
        "moves": [(start.isoformat(), nearby().isoformat()) for start in moved],
    }
    return series, None if crosses_gap else len(starts ^ set(planned))


def make_large_series(rng):
    """Returns a very long regular series, and a long one with no pattern, which is the slow kind."""
    def series(name, days):
        starts = [(datetime(2027, 1, 1, 18) + timedelta(days=day)).isoformat() for day in days]
        return {"id": name, "title": name, "time_zone": "UTC", "starts": starts, "moves": []}

    return [(series("regular", [day for day in range(100_000) if day % 100 != 50]), 1000),
            (series("irregular", rng.sample(range(6000), 2000)), 1999)]


def read_events(data):
    """Returns the file's zones, and its events by UID. An event maps names to (TZID, value)s."""
    for line in data.split(b"\r\n"):
        assert len(line) <= 75 and b"\n" not in line and b"\r" not in line, line
        line.decode()  # This fails if a fold has split a character.

    text = data.replace(b"\r\n ", b"").decode()
    zones = tz.tzical(io.StringIO(text[:text.index("BEGIN:VEVENT")]))

    # Python can't hold the 24 hours that dateutil takes for Samoa's daylight saving in 2011. Only
    # the offset from UTC matters here.
    for name in zones.keys():
        zones.get(name).dst = lambda _: None

    events = {}
    for body in re.findall("BEGIN:VEVENT\r\n(.*?)\r\nEND:VEVENT\r\n", text, re.S):
        event = {}
        for line in body.split("\r\n"):
            name, zone, value = re.fullmatch("([A-Z-]+)(?:;TZID=([^:]+))?:(.*)", line).groups()
            event.setdefault(name, []).append((zone, value))
        events.setdefault(event["UID"][0][1], []).append(event)
    return zones, events


def check(series, most_exceptions, zones, events):
    def times(event, name):
        return [datetime.strptime(value, "%Y%m%dT%H%M%S").replace(tzinfo=zones.get(zone)) if zone
                else datetime.strptime(value, "%Y%m%dT%H%M%S%z") for zone, value in event.get(name, [])]

    def instants(times):
        return [time.astimezone(timezone.utc) for time in times]

    def supplied(text):
        return instant(datetime.fromisoformat(text), ZoneInfo(series["time_zone"]))

    whole, *overrides = events[series["id"] + "@example.com"]
    by_rule = [first] = times(whole, "DTSTART")
    if "RRULE" in whole:
        by_rule = list(rrule.rrulestr(whole["RRULE"][0][1], dtstart=first))
        assert by_rule[0] == first, "DTSTART has to be one of the rule's dates"

    added, excluded = times(whole, "RDATE"), times(whole, "EXDATE")
    removed = set(instants(excluded))
    shown = [start for start in instants(by_rule + added) if start not in removed]
    assert sorted(shown) == sorted(map(supplied, series["starts"]))
    assert most_exceptions is None or len(added) + len(excluded) <= most_exceptions

    moves = [instants(times(event, "RECURRENCE-ID") + times(event, "DTSTART")) for event in overrides]
    assert moves == [[supplied(old), supplied(new)] for old, new in series["moves"]]

    for event in [whole] + overrides:
        title = re.sub(r"\\(.)", lambda m: "\n" if m[1] == "n" else m[1], event["SUMMARY"][0][1])
        assert title == series["title"]


def main():
    rng = random.Random(5545)
    cases = [make_series(rng, number) for number in range(2000)] + make_large_series(rng)
    with tempfile.TemporaryDirectory() as folder:
        driver = os.path.join(folder, "driver")
        subprocess.run(["stet", "build", "test/driver/main.stet", "-o", driver], check=True)
        request = json.dumps([series for series, _ in cases]).encode()
        data = subprocess.run([driver], input=request, stdout=subprocess.PIPE, check=True).stdout

    zones, events = read_events(data)
    assert len(events) == len(cases) and b"UNTIL=" in data
    for series, most_exceptions in cases:
        try:
            check(series, most_exceptions, zones, events)
        except AssertionError:
            print(series, events[series["id"] + "@example.com"], file=sys.stderr)
            raise


main()
