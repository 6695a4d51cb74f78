#!/usr/bin/env python3
# Does the daily routine in real shells, just as README.md has it.
import json
import os
import re
import shutil
import subprocess
import tempfile
from pathlib import Path

PROJECT = Path(__file__).resolve().parent.parent
SECTION = (PROJECT / "README.md").read_text().split("## Invoicing daily")[1]
ROUTINE = re.search(r"(\n    .*)+", SECTION)[0]
TO_INVOICE = re.search(r"Invoice the postings in\s+`?([\w*/.]+\.jsonl)", SECTION)[1]
SHELLS = [[name, *flags] for name in ["sh", "bash"] if shutil.which(name) for flags in [[], ["-C"]]]


def postings_in(files):
    lines = [line for file in files for line in file.read_text().splitlines()]
    return sorted(line for line in lines if json.loads(line)["type"] == "posting")


# A folder with the demo, the program and an empty ledger.
class Office:
    def __init__(self, shell):
        self.shell = shell
        self.folder = Path(tempfile.mkdtemp(dir=SCRATCH))
        self.ledger = self.folder / "ledger.jsonl"
        self.events = self.folder / "demo/events.jsonl"
        shutil.copytree(PROJECT / "demo", self.folder / "demo")
        (self.folder / "tmp").mkdir()
        (self.folder / "tmp/main").symlink_to(os.environ["PROGRAM"])
        self.ledger.touch()

    def do_routine(self):
        command = [*self.shell, "-c", ROUTINE]
        subprocess.run(command, cwd=self.folder, capture_output=True, timeout=60)

    def to_invoice(self):
        return postings_in(self.folder.glob(TO_INVOICE))

    def posted(self):
        return postings_in([self.ledger])


def amounts(postings):
    return [(posting["shipment"], posting["amount"]) for posting in map(json.loads, postings)]


def check_twice_in_a_row(shell):
    office = Office(shell)
    office.do_routine()
    office.do_routine()
    assert amounts(office.posted()) == [("S1", 32.53), ("S3", -46.80)], (shell, "ledger")
    assert office.to_invoice() == office.posted(), (shell, amounts(office.to_invoice()))

    before = office.ledger.read_text()
    office.events.write_text("not JSON")
    office.do_routine()
    assert office.ledger.read_text() == before, (shell, "a refused run was appended")
    assert office.to_invoice() == office.posted(), (shell, amounts(office.to_invoice()))


with tempfile.TemporaryDirectory() as SCRATCH:
    for shell in SHELLS:
        check_twice_in_a_row(shell)
