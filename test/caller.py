"""Follows the README in a new project that imports the package, and releases it, as a user would.

A caller's release proves some of the package's claims again, and without proofs/found/. So it can
fail where the package's own proofs and release pass.
"""
import re
import shlex
import subprocess
from pathlib import Path

PACKAGE = Path.cwd()
README = (PACKAGE / "README.md").read_text()


def blocks(kind):
    """Returns the README's fenced blocks of one kind, in order."""
    return re.findall(rf"^```{kind}\n(.*?)^```", README, re.MULTILINE | re.DOTALL)


# Between them, the examples call every function of the package.
WRITING_EXAMPLE, UPDATING_EXAMPLE = blocks("stet")
WRITTEN_LINES, UPDATED_LINES = blocks("ics")
SETUP_COMMANDS, WRITING_COMMAND = blocks("sh")
[UPDATING_LIMITS] = blocks("limits")


def run(project, commands):
    subprocess.run(["sh", "-ec", commands], cwd=project, check=True)


def set_up(project, source):
    """Makes a project with this program. `project` is an empty folder."""
    run(project, SETUP_COMMANDS.replace("DIR", shlex.quote(str(PACKAGE))))
    (project / "src/main.stet").write_text(source)


def set_up_updating(project):
    set_up(project, UPDATING_EXAMPLE)
    last_limit = "  may run nothing\n"
    replace_in(project / "package.stet", last_limit, last_limit + UPDATING_LIMITS)


def replace_in(path, old, new):
    text = path.read_text()
    assert text.count(old) == 1, text
    path.write_text(text.replace(old, new))


def release(project):
    """Releases the project as out/program."""
    # This machine's cache may hold a proof that a caller's machine wouldn't find.
    run(project, "stet release --fresh -o out/program")

    # A proof that only just passes here may reach its limit in the next caller's program.
    long_searches = sorted(found.name for found in project.glob("proofs/found/*"))
    assert not long_searches, f"these proofs need steps, or smaller functions: {long_searches}"


def expect_lines(calendar, shown):
    """Checks that a file has the lines that the README shows, in that order."""
    text = calendar.read_text()
    remaining = iter(text.splitlines())
    assert shown and all(line in remaining for line in shown.splitlines()), text


def publish_twice(project, command):
    """Checks that the second example writes the same file again from the list that it kept."""
    calendar = project / "classes.ics"
    run(project, command)
    expect_lines(calendar, "UID:pottery-42@example.com\nSEQUENCE:0")
    first = calendar.read_text()

    calendar.unlink()
    run(project, command)
    assert calendar.read_text() == first
