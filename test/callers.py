#!/usr/bin/env python3
"""Releases each of the README's examples from a new project that imports the package, and runs it.

A caller's release proves some of the package's claims again, and without proofs/found/. So it can
fail where the package's own proofs and release pass.
"""
import re
import subprocess
import tempfile
from pathlib import Path

PACKAGE = Path.cwd()
README = (PACKAGE / "README.md").read_text()

PUBLISHING_MAIN = """
fn main() {
  start = zone.LocalTime.read("2027-01-05T18:00") else panic("not a date and time")
  pottery = Series {
    id: "pottery",
    title: "Pottery",
    time_zone: "Europe/Berlin",
    starts: [start],
    length: 90m,
    updated: Clock.now(),
  }

  publish([pottery])
}
"""


def release(project, source, limits=""):
    """Returns the released program."""
    def stet(*args):
        subprocess.run(["stet", *args], cwd=project, check=True)

    project.mkdir()
    stet("new", ".", "tool")
    for sample in [*project.glob("src/*"), *project.glob("test/*")]:
        sample.unlink()

    (project / "src/main.stet").write_text(source)
    manifest = project / "package.stet"
    manifest.write_text(manifest.read_text().replace("  may read args\n", "  may read args\n" + limits))
    stet("add", PACKAGE, "booking/calendar_file")

    # This machine's cache may hold a proof that a caller's machine wouldn't find.
    stet("release", "--fresh", "-o", "out/program")
    return project / "out/program"


def run(program):
    return subprocess.run([program], cwd=program.parent, stdout=subprocess.PIPE, text=True,
                          check=True).stdout


def check_writing(project, example):
    printed = run(release(project, example)).splitlines()
    shown = re.findall(r"^    ([A-Z-]+[:;].*)$", README, re.MULTILINE)
    remaining = iter(printed)
    assert shown and all(line in remaining for line in shown), printed


def check_updating(project, example):
    source = example.replace("import io\n", "import io\nimport zone\n") + PUBLISHING_MAIN
    program = release(project, source, "  may edit classes.json, classes.ics\n")
    run(program)
    calendar = program.with_name("classes.ics")
    first = calendar.read_text()
    assert "UID:pottery@example.com" in first.splitlines(), first

    calendar.unlink()
    run(program)
    assert calendar.read_text() == first


def main():
    writing, updating = re.findall(r"^```stet\n(.*?)^```", README, re.MULTILINE | re.DOTALL)
    with tempfile.TemporaryDirectory() as folder:
        check_writing(Path(folder, "writing"), writing)
        check_updating(Path(folder, "updating"), updating)


main()
