"""Runs the built caller for the tests. FETCH is its path."""
import dataclasses
import os
import pathlib
import subprocess
import tempfile

FETCH = os.environ["FETCH"]
PROGRAM = pathlib.Path(FETCH).read_bytes()
LOOK_LIMIT = 64 << 20

# The first two have no rule for archives. Of two rules for programs, the stricter applies.
ASKING = ["pictures=allow", "music=allow", "documents=allow", "programs=ask"]
BLOCKING = ASKING + ["programs=block"]
ALL_BUT_PROGRAMS = BLOCKING + ["archives=allow"]


@dataclasses.dataclass
class Outcome:
    exit_code: int
    words: str
    errors: str
    saved: bytes | None


def run_fetch(source, destination, rules, stdin="", table="signatures.txt"):
    command = [FETCH, table, source, destination, *rules]
    return subprocess.run(command, input=stdin, capture_output=True, text=True, timeout=60)


def download(contents, name="a.zip", rules=ALL_BUT_PROGRAMS, answer="n\n"):
    """Fetches these bytes into an empty folder. The parent gives this answer if they're asked."""
    with tempfile.TemporaryDirectory() as folder:
        source, saved = pathlib.Path(folder, "source"), pathlib.Path(folder, name)
        source.write_bytes(contents)
        run = run_fetch(source, saved, rules, answer)
        return Outcome(run.returncode, run.stdout, run.stderr, saved.read_bytes() if saved.exists() else None)
