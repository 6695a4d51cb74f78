#!/usr/bin/env python3
# Runs README.md's first example in a real shell, and compares what it prints with what's shown.
import os
import re
import shutil
import subprocess
import tempfile
import textwrap
from pathlib import Path

PROJECT = Path(__file__).resolve().parent.parent
SECTION = (PROJECT / "README.md").read_text().split("## Rebill a shipment")[1].split("\n## ")[0]
COMMANDS, SHOWN = map(textwrap.dedent, re.findall(r"(?:^    .*\n)+", SECTION, re.MULTILINE))

# The program is already built, so this stands in for `stet build`.
STAND_IN = 'stet() { [ "$*" = build ] && mkdir tmp && ln -s "$PROGRAM" tmp/main; }\n'

with tempfile.TemporaryDirectory() as folder:
    shutil.copytree(PROJECT / "demo", os.path.join(folder, "demo"))
    command = ["sh", "-e", "-c", STAND_IN + COMMANDS]
    ended = subprocess.run(command, cwd=folder, capture_output=True, text=True, timeout=60)

assert (ended.returncode, ended.stdout, ended.stderr) == (0, SHOWN, ""), ended
