#!/usr/bin/env python3
"""Plants each mistake of slow/mistakes.txt in a copy of the project, and sees that it's caught.

    slow/plant.py [WORD...]    # with words, only the mistakes whose titles have one of them

It exits with 1 if a mistake gets past its check, or no longer fits the code.
"""
import shutil
import subprocess
import sys
import tempfile
from pathlib import Path

PROJECT = Path(__file__).resolve().parent.parent


def read_mistakes():
    for block in (PROJECT / "slow/mistakes.txt").read_text().split("\n\n"):
        rows = [row for row in block.splitlines() if not row.startswith("#")]
        if rows:
            heading, right, wrong = rows
            module, check, title = heading.split(" | ")
            yield title, module, check, right[2:], wrong[2:]


def stet(folder, *words):
    return subprocess.run(["stet", *words], cwd=folder, capture_output=True, text=True)


def outcome(folder, module, check, right, wrong):
    file = folder / f"site/src/{module}.stet"
    code = file.read_text()
    if code.count(right) != 1:
        return "STALE"

    file.write_text(code.replace(right, wrong))
    try:
        if stet(folder, "check").returncode != 0:
            return "BROKEN"
        if check == "prove":
            run = stet(folder, "prove")
            return "caught" if run.returncode in (3, 7) else "MISSED"
        run = stet(folder, "test", f"site/src/{check}.tests")
        return "caught" if "test: FAILED" in run.stdout + run.stderr else "MISSED"
    finally:
        file.write_text(code)


def main():
    words = sys.argv[1:]
    mistakes = [it for it in read_mistakes() if not words or any(w in it[0] for w in words)]
    with tempfile.TemporaryDirectory() as temporary:
        folder = Path(temporary) / "project"
        shutil.copytree(PROJECT, folder, ignore=shutil.ignore_patterns(".git", "tmp", "out"))

        # A check that fails anyway would seem to catch everything.
        for command in ("prove", "test"):
            if stet(folder, command).returncode != 0:
                sys.exit(f"`stet {command}` fails with nothing planted.")

        caught = 0
        for title, module, check, right, wrong in mistakes:
            result = outcome(folder, module, check, right, wrong)
            caught += result == "caught"
            print(f"{result:7}{check:11}{title}", flush=True)

    print(f"{caught} of {len(mistakes)} caught.")
    sys.exit(0 if caught == len(mistakes) else 1)


main()
