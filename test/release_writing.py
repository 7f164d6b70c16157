#!/usr/bin/env python3
"""Runs and releases the README's first example, which has to write the lines that the README shows."""
import tempfile
from pathlib import Path

import caller

with tempfile.TemporaryDirectory() as folder:
    project = Path(folder)
    caller.set_up(project, caller.WRITING_EXAMPLE)
    caller.run(project, caller.WRITING_COMMAND)
    caller.expect_lines(project / "pottery.ics", caller.WRITTEN_LINES)

    caller.release(project)
    caller.run(project, "out/program > released.ics")
    caller.expect_lines(project / "released.ics", caller.WRITTEN_LINES)
