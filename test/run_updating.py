#!/usr/bin/env python3
"""Runs the README's second example, has it publish the same list twice, and then a change."""
import tempfile
from pathlib import Path

import caller

with tempfile.TemporaryDirectory() as folder:
    project = Path(folder)
    caller.set_up_updating(project)
    caller.publish_twice(project, "stet run")

    caller.replace_in(project / "src/main.stet", "90m", "2h")
    caller.run(project, "stet run")
    caller.expect_lines(project / "classes.ics", caller.UPDATED_LINES)
