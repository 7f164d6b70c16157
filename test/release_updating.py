#!/usr/bin/env python3
"""Releases the README's second example, has it publish the same list twice, and then a change."""
import tempfile
from pathlib import Path

import caller


def replace_in(path, old, new):
    text = path.read_text()
    assert text.count(old) == 1, text
    path.write_text(text.replace(old, new))


with tempfile.TemporaryDirectory() as folder:
    project = Path(folder)
    calendar = project / "classes.ics"
    caller.set_up(project, caller.UPDATING_EXAMPLE)
    last_limit = "  may run nothing\n"
    replace_in(project / "package.stet", last_limit, last_limit + caller.UPDATING_LIMITS)
    caller.release(project)

    caller.run(project, "out/program")
    caller.expect_lines(calendar, "UID:pottery-42@example.com\nSEQUENCE:0")
    first = calendar.read_text()

    calendar.unlink()
    caller.run(project, "out/program")
    assert calendar.read_text() == first

    replace_in(project / "src/main.stet", "90m", "2h")
    caller.run(project, "stet run")
    caller.expect_lines(calendar, caller.UPDATED_LINES)
