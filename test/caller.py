"""Releases a program from a new project that imports the package, as a user would.

A caller's release proves some of the package's claims again, and without proofs/found/. So it can
fail where the package's own proofs and release pass.
"""
import re
import subprocess
from pathlib import Path

PACKAGE = Path.cwd()
README = (PACKAGE / "README.md").read_text()

# Between them, these call every function of the package. Each has a script of its own.
WRITING_EXAMPLE, UPDATING_EXAMPLE = re.findall(r"^```stet\n(.*?)^```", README,
                                               re.MULTILINE | re.DOTALL)


def release(project, source, limits=""):
    """Returns the released program. `project` is an empty folder."""
    def stet(*args):
        subprocess.run(["stet", *args], cwd=project, check=True)

    stet("new", ".", "tool")
    for sample in [*project.glob("src/*"), *project.glob("test/*")]:
        sample.unlink()

    (project / "src/main.stet").write_text(source)
    manifest, heading = project / "package.stet", "limits src/main.stet\n"
    manifest.write_text(manifest.read_text().replace(heading, heading + limits))
    stet("add", PACKAGE, "booking/calendar_file")

    # This machine's cache may hold a proof that a caller's machine wouldn't find.
    stet("release", "--fresh", "-o", "out/program")

    # A proof that only just passes here may reach its limit in the next caller's program.
    long_searches = sorted(found.name for found in project.glob("proofs/found/*"))
    assert not long_searches, f"these proofs need steps, or smaller functions: {long_searches}"
    return project / "out/program"


def run(program):
    """Runs a program in its own folder, and returns what it printed."""
    return subprocess.run([program], cwd=program.parent, stdout=subprocess.PIPE, text=True,
                          check=True).stdout
