#!/usr/bin/env python3
# Runs the built program on large inputs, whose totals are known, in two orders and over days.
import json
import os
import random
import subprocess
import sys
from decimal import Decimal

SHIPMENTS = int(sys.argv[1]) if len(sys.argv) > 1 else 10_000
MAX_PALLETS = 10_000

# Every pound costs a dollar, so a net adjustment is the difference in weight.
TARIFF = {
    "tolerance": {"pounds": 1, "percent": 0, "inches": 0},
    "classes": [{"name": "any", "from_density": 0}],
    "zones": {"z": {"brackets": [{"from_pounds": 0, "rates": {"any": 100}}]}},
}
PALLET = {"pounds": 500, "inches": {"length": 48, "width": 40, "height": 48}}


def quote(shipment, pallets):
    declared = {"zone": "z", "pallets": {f"p{p}": PALLET for p in range(pallets)}}
    return {"shipment": shipment, "tariff": "t", "terms": {"fuel_percent": 0}, "declared": declared}


def weighing(shipment, event_id, pallet, pounds, certified, hour, device="scale"):
    return {
        "type": "reading", "shipment": shipment, "id": event_id, "device": device,
        "certified": certified, "at": f"2027-01-05T{hour:02}:00:00Z",
        "finding": {"of": "weight", "pallet": pallet, "pounds": pounds},
    }


# Each pallet ends up 20 pounds heavier, despite a repeat, a rival, a withdrawn reading and an
# empty scale that's withdrawn by name.
def events(shipment, pallets):
    for p in range(pallets):
        governing = weighing(shipment, f"a{p}", f"p{p}", 520, True, 1)
        yield governing
        yield governing
        yield weighing(shipment, f"b{p}", f"p{p}", 700, False, 2)
        yield weighing(shipment, f"c{p}", f"p{p}", 900, True, 3)
        yield {"type": "withdrawal", "shipment": shipment, "id": f"c{p}"}
        yield weighing(shipment, f"d{p}", f"p{p}", 0.004, True, 4)
        yield {"type": "withdrawal", "shipment": shipment, "id": f"d{p}", "device": "scale"}


# What becomes of those readings, by the first letter of their ids.
FATES = {"a": "cited", "b": "outranked", "c": "withdrawn", "d": "withdrawn"}


def write(name, lines):
    with open(name, "w") as file:
        file.writelines(line + "\n" for line in lines)


def run(*options, exit_code=0):
    command = [os.environ["PROGRAM"], "--json", *options, "tariffs", "quotes", "events"]
    ended = subprocess.run(command, capture_output=True, timeout=120)
    assert ended.returncode == exit_code, ended.stderr
    return ended.stdout


sizes = {f"s{n}": 2 for n in range(SHIPMENTS)} | {"largest": MAX_PALLETS}
stream = [json.dumps(event) for name, size in sizes.items() for event in events(name, size)]
write("tariffs", [json.dumps({"t": TARIFF})])
write("quotes", (json.dumps(quote(name, size)) for name, size in sizes.items()))
write("events", stream)
output = run()
adjustments = [json.loads(line, parse_float=Decimal) for line in output.splitlines()]
assert len(adjustments) == len(sizes)
assert {a["shipment"]: a["net"] for a in adjustments} == {s: 20 * n for s, n in sizes.items()}
for adjustment in adjustments:
    uncited = adjustment["audit"].pop("uncited")
    fates = [(reading["id"], "cited") for reading in adjustment["cited"]]
    fates += [(entry["reading"]["id"], entry["reason"]) for entry in uncited]
    pallets = range(sizes[adjustment["shipment"]])
    assert sorted(fates) == sorted((f"{c}{p}", fate) for c, fate in FATES.items() for p in pallets)
    assert adjustment["audit"] == {"reused_ids": [], "unmatched_withdrawals": []}

random.Random(1).shuffle(stream)
write("events", stream)
assert run() == output, "the order of the events changed the output"

# Each pallet of the largest shipment has its own device, and they all use one id. The hold only
# lifts when the last of them is named.
withdrawal = {"type": "withdrawal", "shipment": "largest", "id": "1"}
clash = [weighing("largest", "1", f"p{p}", 1e30, True, 5, f"d{p}") for p in range(MAX_PALLETS)]
named = [withdrawal | {"device": f"d{p}"} for p in range(MAX_PALLETS)]
for sent, reason in [
    (named[:-1], {"impossible_reading": "1"}),
    (named[:-1] + [withdrawal], {"unclear_withdrawal": "1"}),
    (named + [withdrawal], None),
]:
    write("events", stream + [json.dumps(event) for event in clash + sent])
    largest, *others = run(exit_code=1 if reason else 0).splitlines()
    assert others == output.splitlines()[1:], "one shipment's events changed another's bill"
    outcome = json.loads(largest)
    assert outcome.get("reason") == reason
    assert reason or outcome["net"] == 20 * MAX_PALLETS


# Does a day's run, and appends its output to the ledger.
def post(lines, exit_code=0):
    write("events", lines)
    printed = run("--ledger", "ledger", exit_code=exit_code)
    with open("ledger", "ab") as file:
        file.write(printed)
    return {line["shipment"]: line for line in map(json.loads, printed.splitlines())}


# The uncertified readings arrive a day before the rest, so every pallet is posted twice.
write("ledger", [])
early = [line for line in stream if '"certified": false' in line]
first, second = post(early), post(stream)
assert first.keys() == second.keys() == sizes.keys()
for name, size in sizes.items():
    assert (first[name]["number"], first[name]["amount"]) == (1, 200 * size)
    assert (second[name]["number"], second[name]["amount"]) == (2, -180 * size)
    drops = [(d["reading"]["id"], d["reason"], d["by"]["id"]) for d in second[name]["drops"]]
    assert sorted(drops) == sorted((f"b{p}", "outranked", f"a{p}") for p in range(size))

assert post(stream) == {}, "the same run posted again"
undone = post(early, exit_code=1)
assert undone.keys() == sizes.keys() and all(u["reason"]["missing_event"] for u in undone.values())

# Every quote closes an hour before its first reading, so all that was posted is credited.
closing = {"closes": "2027-01-05T00:00:00Z"}
write("quotes", (json.dumps(quote(name, size) | closing) for name, size in sizes.items()))
third = post(stream)
for name, size in sizes.items():
    assert (third[name]["number"], third[name]["amount"]) == (3, -20 * size)
    drops = [(d["reading"]["id"], d["reason"], d.get("by")) for d in third[name]["drops"]]
    assert sorted(drops) == sorted((f"a{p}", "late", None) for p in range(size))
    assert third[name]["cites"] == []

assert post(stream) == {}, "the same run posted again"

# Every quote closes as the uncertified readings are taken, and then late certified ones arrive.
closing = {"closes": "2027-01-05T02:00:00Z"}
write("quotes", (json.dumps(quote(name, size) | closing) for name, size in sizes.items()))
write("ledger", [])
late = [line for line in stream if "T03:" in line or "T04:" in line]
assert post(early) == first
overruled = post(early + late)
for name, size in sizes.items():
    assert (overruled[name]["amount"], overruled[name]["cites"]) == (-200 * size, [])
    drops = [(d["reading"]["id"], d["by"]["id"]) for d in overruled[name]["drops"]]
    assert sorted(drops) == sorted((f"b{p}", f"d{p}") for p in range(size))

assert post(early + late) == {}, "the same run posted again"
write("quotes", (json.dumps(quote(name, size)) for name, size in sizes.items()))

# One shipment has a long history, which ends where it began.
count = 100_000
history = [
    {"type": "posting", "shipment": "s0", "number": n, "amount": 1 if n % 2 else -1,
     "from": 1001 - n % 2, "to": 1000 + n % 2, "cites": [], "drops": []}
    for n in range(count, 0, -1)
]
write("ledger", map(json.dumps, history))
last = post(stream)["s0"]
assert (last["number"], last["amount"]) == (count + 1, 40)

# A bill that couldn't be written in full mustn't look like a success.
command = [os.environ["PROGRAM"], "tariffs", "quotes", os.devnull]
if os.path.exists("/dev/full"):
    with open("/dev/full", "w") as full:
        cut_off = subprocess.run(command, stdout=full, stderr=subprocess.PIPE, timeout=120)
    assert cut_off.returncode == 3, cut_off
    assert cut_off.stderr.startswith(b"rebill: the output is incomplete: "), cut_off
