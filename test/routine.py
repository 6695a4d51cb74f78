#!/usr/bin/env python3
# Does the daily routine in real shells, just as README.md has it.
import json
import os
import random
import re
import shutil
import subprocess
import tempfile
from concurrent.futures import ThreadPoolExecutor
from pathlib import Path

PROJECT = Path(__file__).resolve().parent.parent
SECTION = (PROJECT / "README.md").read_text().split("## Invoicing daily")[1]
ROUTINE = re.search(r"(\n    .*)+", SECTION)[0]
TO_INVOICE = re.search(r"Invoice the postings in\s+`?([\w*/.]+\.jsonl)", SECTION)[1]
SHELLS = [[name, *flags] for name in ["sh", "bash"] if shutil.which(name) for flags in [[], ["-C"]]]

# Stands in for each program that the routine runs, and makes its Nth step go wrong.
FAULTS = ["fails", "ends_after_a_line", "ends_mid_line", "is_killed"]
STAND_IN = """#!/bin/sh
echo >> steps
[ $(wc -l < steps) -eq "$STEP" ] || exec "{real}" "$@"
case $FAULT in
  ends_after_a_line) "{real}" "$@" | head -n 1 ;;
  ends_mid_line) "{real}" "$@" | head -c 40 ;;
  is_killed) kill -9 "$ROUTINE_ID" ;;
esac
exit {failure}
"""


def postings_in(files):
    lines = [line for file in files for line in file.read_text().splitlines()]
    return sorted(line for line in lines if json.loads(line)["type"] == "posting")


# A folder with the demo, the program and an empty ledger.
class Office:
    def __init__(self, shell):
        self.shell = shell
        self.folder = Path(tempfile.mkdtemp(dir=SCRATCH))
        self.ledger = self.folder / "ledger.jsonl"
        self.events = self.folder / "demo/events.jsonl"
        shutil.copytree(PROJECT / "demo", self.folder / "demo")
        (self.folder / "tmp").mkdir()
        self.stand_in("main", os.environ["PROGRAM"], failure=3)
        for name in ["cat", "mkdir", "mktemp", "mv"]:
            self.stand_in(name, shutil.which(name), failure=1)
        self.ledger.touch()

    def stand_in(self, name, real, failure):
        script = self.folder / "tmp" / name
        script.write_text(STAND_IN.format(real=real, failure=failure))
        script.chmod(0o755)

    # Returns how many steps were run.
    def do_routine(self, step=0, fault=""):
        steps = self.folder / "steps"
        steps.write_text("")
        path = f"{self.folder / 'tmp'}:{os.environ['PATH']}"
        env = os.environ | {"PATH": path, "STEP": str(step), "FAULT": fault}
        command = [*self.shell, "-c", "export ROUTINE_ID=$$" + ROUTINE]
        subprocess.run(command, cwd=self.folder, env=env, capture_output=True, timeout=60)
        return len(steps.read_text())

    # Does what README.md says to, after a run that stopped while it was appending.
    def finish_pending(self):
        for pending in list(self.folder.glob("postings/*/pending")):
            text = self.ledger.read_text()
            self.ledger.write_text(text[: text.rfind("\n") + 1] + pending.read_text())
            pending.rename(pending.with_name("invoice.jsonl"))
            self.do_routine()

    def weigh(self, shipment, pounds):
        minute = len(self.events.read_text().splitlines())
        event = {
            "type": "reading", "shipment": shipment, "id": f"r{minute}", "device": "scale",
            "certified": True, "at": f"2027-01-06T{minute // 60:02}:{minute % 60:02}:00Z",
            "finding": {"of": "weight", "pallet": "P1", "pounds": pounds},
        }
        with self.events.open("a") as file:
            file.write(json.dumps(event) + "\n")

    def to_invoice(self):
        return postings_in(self.folder.glob(TO_INVOICE))

    def posted(self):
        return postings_in([self.ledger])


def amounts(postings):
    return [(posting["shipment"], posting["amount"]) for posting in map(json.loads, postings)]


def check_twice_in_a_row(shell):
    office = Office(shell)
    office.do_routine()
    office.do_routine()
    assert amounts(office.posted()) == [("S1", 32.53), ("S3", -46.80)], (shell, "ledger")
    assert office.to_invoice() == office.posted(), (shell, amounts(office.to_invoice()))

    before = office.ledger.read_text()
    office.events.write_text("not JSON")
    office.do_routine()
    assert office.ledger.read_text() == before, (shell, "a refused run was appended")
    assert office.to_invoice() == office.posted(), (shell, amounts(office.to_invoice()))


# They may each print a posting, but it's the same one, and none is lost.
def check_two_at_once(shell):
    office = Office(shell)
    with ThreadPoolExecutor() as clerks:
        list(clerks.map(Office.do_routine, [office, office]))
    assert amounts(sorted(set(office.posted()))) == [("S1", 32.53), ("S3", -46.80)], shell
    assert office.to_invoice() == office.posted(), (shell, amounts(office.to_invoice()))


# Each step goes wrong in each way, on some day. A weight of 0 holds its shipment.
def check_bad_days(shell, rng):
    office = Office(shell)
    days = [(step + 1, fault) for step in range(office.do_routine()) for fault in FAULTS]
    rng.shuffle(days)
    for step, fault in days:
        day = (shell, step, fault)
        before = office.to_invoice()
        for shipment in ["S1", "S2", "S3"]:
            office.weigh(shipment, rng.choice([0, *range(300, 1600, 150)]))
        office.do_routine(step, fault)
        office.weigh("S2", rng.randrange(300, 1600))
        office.do_routine()
        office.finish_pending()

        assert set(before) <= set(office.to_invoice()), (day, "a posting was overwritten")
        assert office.to_invoice() == sorted(set(office.posted())), (day, "not there just once")

        # Nothing is left out, and no number has two postings, which would hold its shipment.
        command = [os.environ["PROGRAM"], "--json", "--ledger", office.ledger]
        command += ["demo/tariffs.json", "demo/quotes.jsonl", office.events]
        due = subprocess.run(command, cwd=office.folder, capture_output=True, timeout=60)
        assert due.returncode <= 1, (day, due.stderr)
        for line in map(json.loads, due.stdout.splitlines()):
            assert "impossible_reading" in line.get("reason", {}), (day, line)


with tempfile.TemporaryDirectory() as SCRATCH:
    for seed, shell in enumerate(SHELLS):
        check_twice_in_a_row(shell)
        check_two_at_once(shell)
        check_bad_days(shell, random.Random(seed))
