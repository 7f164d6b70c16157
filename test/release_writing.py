#!/usr/bin/env python3
"""Releases the README's first example, which has to print the lines that the README shows."""
import re
import tempfile
from pathlib import Path

import caller

with tempfile.TemporaryDirectory() as folder:
    printed = caller.run(caller.release(Path(folder), caller.WRITING_EXAMPLE)).splitlines()

shown = re.findall(r"^    ([A-Z-]+[:;].*)$", caller.README, re.MULTILINE)
remaining = iter(printed)
assert shown and all(line in remaining for line in shown), printed
