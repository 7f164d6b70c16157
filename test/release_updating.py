#!/usr/bin/env python3
"""Releases the README's second example, and has it publish the same list twice."""
import tempfile
from pathlib import Path

import caller

MAIN = """
fn main() {
  start = zone.LocalTime.read("2027-01-05T18:00") else panic("not a date and time")
  pottery = Series {
    id: "pottery",
    title: "Pottery",
    time_zone: "Europe/Berlin",
    starts: [start],
    length: 90m,
    updated: Clock.now(),
  }

  publish([pottery])
}
"""

with tempfile.TemporaryDirectory() as folder:
    source = caller.UPDATING_EXAMPLE.replace("import io\n", "import io\nimport zone\n") + MAIN
    program = caller.release(Path(folder), source, "  may edit classes.json, classes.ics\n")
    calendar = program.with_name("classes.ics")

    caller.run(program)
    first = calendar.read_text()
    assert "UID:pottery@example.com" in first.splitlines(), first

    calendar.unlink()
    caller.run(program)
    assert calendar.read_text() == first
