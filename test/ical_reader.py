"""Reads an iCalendar file by RFC 5545, with nothing but Python's own library.

It's strict, and refuses any part of the format that it doesn't know.
"""
import re
from bisect import bisect_right
from calendar import monthrange
from collections import namedtuple
from datetime import datetime, timedelta, timezone
from urllib.parse import unquote

WEEKDAYS = ["MO", "TU", "WE", "TH", "FR", "SA", "SU"]
PARAMETER = r';([A-Z]+)=(?:"([^"]*)"|([^";:,]*))'

Property = namedtuple("Property", "parameters value")


class Component:
    def __init__(self, kind):
        self.kind, self.properties, self.children = kind, {}, []

    def all(self, name):
        return self.properties.get(name, [])

    def one(self, name):
        [found] = self.all(name)
        return found

    def __repr__(self):
        return f"{self.kind} {self.properties}"


def content_lines(data):
    assert data.endswith(b"\r\n")
    for line in data.split(b"\r\n"):
        assert len(line) <= 75 and not re.search(rb"[\x00-\x08\x0a-\x1f\x7f]", line), line
        line.decode()  # This fails if a fold has split a character.

    # A reader that ends a line at every kind of line break has to find the same ones.
    assert data.decode().splitlines() == data.decode().split("\r\n")[:-1], "an unescaped line break"
    return re.sub(rb"\r\n[ \t]", b"", data).decode().split("\r\n")[:-1]


def read(data):
    """Returns the file's VCALENDAR."""
    stack = [Component("file")]
    for line in content_lines(data):
        parts = re.fullmatch(f"(?P<name>[A-Z-]+)(?P<all>(?:{PARAMETER})*):(?P<value>.*)", line)
        name, value = parts["name"], parts["value"]
        if name == "BEGIN":
            stack.append(Component(value))
            stack[-2].children.append(stack[-1])
        elif name == "END":
            assert stack.pop().kind == value
        else:
            assert not stack[-1].children, "properties come before any inner component"
            parameters = {key: quoted or bare
                          for key, quoted, bare in re.findall(PARAMETER, parts["all"])}
            stack[-1].properties.setdefault(name, []).append(Property(parameters, value))

    [file] = stack
    [calendar] = file.children
    assert calendar.kind == "VCALENDAR" and not file.properties
    return calendar


def text(value):
    assert re.fullmatch(r"(?:[^\\;,]|\\[\\;,nN])*", value), value
    return re.sub(r"\\(.)", lambda found: "\n" if found[1] in "nN" else found[1], value)


def person(found):
    """Returns an address and a name, whose escapes are those of RFC 6868."""
    assert found.parameters.keys() <= {"CN"}
    address = re.fullmatch(r"mailto:((?:[A-Za-z0-9._~!$'()*+@-]|%[0-9A-F]{2})+)", found.value)[1]
    escapes = {"n": "\n", "'": '"', "^": "^"}
    name = re.sub(r"\^([n'^])", lambda escape: escapes[escape[1]], found.parameters.get("CN", ""))
    return unquote(address, errors="strict"), name


def duration(value):
    """Reads an exact length. One in days or weeks would vary when the clocks change."""
    assert re.fullmatch(r"PT(\d+H(\d+M(\d+S)?)?|\d+M(\d+S)?|\d+S)", value), value
    units = {"H": 3600, "M": 60, "S": 1}
    parts = re.findall(r"(\d+)([HMS])", value)
    return timedelta(seconds=sum(int(count) * units[unit] for count, unit in parts))


def alarm(component):
    """Returns how long before its event's start an alarm goes off, and what it displays."""
    assert component.kind == "VALARM" and not component.children
    assert list(component.properties) == ["ACTION", "TRIGGER", "DESCRIPTION"]
    action, trigger, description = map(component.one, component.properties)
    assert action.value == "DISPLAY" and trigger.value.startswith("-") and not trigger.parameters
    return duration(trigger.value[1:]), text(description.value)


def date_time(value):
    fields = re.fullmatch(r"(\d{4})(\d\d)(\d\d)T(\d\d)(\d\d)(\d\d)", value).groups()
    return datetime(*map(int, fields))


def utc_time(value):
    assert value.endswith("Z")
    return date_time(value[:-1]).replace(tzinfo=timezone.utc)


def local_time(found):
    """Returns a property's zone and its time on that zone's clocks."""
    if not found.parameters:
        return "UTC", utc_time(found.value).replace(tzinfo=None)
    assert list(found.parameters) == ["TZID"]
    return found.parameters["TZID"], date_time(found.value)


def offset(value):
    sign, hours, minutes, seconds = re.fullmatch(r"([+-])(\d\d)(\d\d)(\d\d)?", value).groups()
    size = timedelta(hours=int(hours), minutes=int(minutes), seconds=int(seconds or 0))
    return -size if sign == "-" else size


class Zone:
    """What a VTIMEZONE says. It has no answer for a time before its first observance."""

    def __init__(self, component):
        self.offsets, self.onsets, self.local_onsets = [], [], []
        for observance in component.children:
            start = date_time(observance.one("DTSTART").value)
            before = offset(observance.one("TZOFFSETFROM").value)
            after = offset(observance.one("TZOFFSETTO").value)
            assert self.offsets[-1:] in ([], [before])
            self.offsets.append(after)
            self.onsets.append((start - before).replace(tzinfo=timezone.utc))

            # A time that's skipped or shown twice has the earlier offset (section 3.3.5).
            self.local_onsets.append(start + max(after - before, timedelta()))

    def instant(self, local):
        return (local - self._latest(self.local_onsets, local)).replace(tzinfo=timezone.utc)

    def offset_at(self, instant):
        return self._latest(self.onsets, instant)

    def _latest(self, onsets, time):
        assert onsets[0] <= time
        return self.offsets[bisect_right(onsets, time) - 1]


class Utc:
    def instant(self, local):
        return local.replace(tzinfo=timezone.utc)

    def offset_at(self, _):
        return timedelta()


def zones(calendar):
    defined = [child for child in calendar.children if child.kind == "VTIMEZONE"]
    found = {child.one("TZID").value: Zone(child) for child in defined}
    assert len(found) == len(defined)
    return {"UTC": Utc(), **found}


def rule_parts(rule):
    pairs = [part.split("=") for part in rule.split(";")]
    parts = dict(pairs)
    assert len(parts) == len(pairs)
    assert parts.keys() <= {"FREQ", "INTERVAL", "BYDAY", "BYMONTHDAY", "WKST", "COUNT", "UNTIL"}
    return parts


def is_named(parts, day):
    code, left = WEEKDAYS[day.weekday()], monthrange(day.year, day.month)[1] - day.day
    names = {
        "BYDAY": {code, f"{(day.day - 1) // 7 + 1}{code}", f"-{left // 7 + 1}{code}"},
        "BYMONTHDAY": {f"{day.day}", f"-{left + 1}"},
    }
    return all(names[part] & set(parts[part].split(",")) for part in names if part in parts)


def begins_on(rule, day):
    """Whether an RRULE may have this day as its DTSTART."""
    return is_named(rule_parts(rule), day)


def expand(rule, first, zone):
    """Lists the local times that an RRULE gives, by trying each day in turn."""
    parts = rule_parts(rule)
    assert ("COUNT" in parts) != ("UNTIL" in parts)
    interval = int(parts.get("INTERVAL", 1))
    week_began = first - timedelta((first.weekday() - WEEKDAYS.index(parts.get("WKST", "MO"))) % 7)
    period = {
        "DAILY": lambda day: (day - first).days,
        "WEEKLY": lambda day: (day - week_began).days // 7,
        "MONTHLY": lambda day: (day.year - first.year) * 12 + day.month - first.month,
    }[parts["FREQ"]]
    assert parts["FREQ"] == "DAILY" or "BYDAY" in parts or "BYMONTHDAY" in parts
    assert begins_on(rule, first), "DTSTART has to be one of the rule's dates"

    found, day = [], first
    while len(found) != int(parts.get("COUNT", -1)):
        if period(day) % interval == 0 and is_named(parts, day):
            if "UNTIL" in parts and zone.instant(day) > utc_time(parts["UNTIL"]):
                break
            found.append(day)
        day += timedelta(days=1)
    return found
