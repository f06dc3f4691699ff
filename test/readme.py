#!/usr/bin/env python3
# Runs README.md's first example, and expects the report that's shown after it.
import os
import pathlib
import re
import subprocess
import textwrap

project = pathlib.Path(__file__).resolve().parent.parent
page = (project / "README.md").read_text(encoding="utf-8")
shown, report = [textwrap.dedent(block) for block in re.findall(r"(?:^    .*\n)+", page, re.M)[:2]]
command = shown.replace("stet build\n", "").replace("tmp/main", '"$PROGRAM"')
settings = os.environ | {"PROGRAM": os.path.abspath(os.environ["PROGRAM"])}


def run(text):
    return subprocess.run(text, shell=True, cwd=project, env=settings, capture_output=True, text=True)


assert run(command).stdout == report, run(command)
assert run(command.replace("00[47]?31", "007?31")).stdout.startswith("oak crib: ACCEPTED\n")
