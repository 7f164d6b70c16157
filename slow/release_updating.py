#!/usr/bin/env python3
"""Releases the README's second example, and has it publish the same list twice.

This takes over a minute, so the gate leaves it out. Run it from the package's folder.
"""
import sys
import tempfile
from pathlib import Path

sys.path.append("test")
import caller

with tempfile.TemporaryDirectory() as folder:
    project = Path(folder)
    caller.set_up_updating(project)
    caller.release(project)
    caller.publish_twice(project, "out/program")
