#!/usr/bin/env python3
# Runs the built program on large inputs, whose totals are known, in two orders and over days.
# Each check writes all the files that it uses, so any of them can be run alone.
import json
import os
import random
import subprocess
import sys
from collections import namedtuple
from decimal import Decimal
from functools import cache

SHIPMENTS = int(sys.argv[1]) if len(sys.argv) > 1 else 10_000
MAX_PALLETS = 10_000

# How many pallets each shipment has.
SIZES = {f"s{n}": 2 for n in range(SHIPMENTS)} | {"largest": MAX_PALLETS}

# Every pound costs a dollar, so a net adjustment is the difference in weight.
TARIFF = {
    "tolerance": {"pounds": 1, "percent": 0, "inches": 0},
    "classes": [{"name": "any", "from_density": 0}],
    "zones": {"z": {"brackets": [{"from_pounds": 0, "rates": {"any": 100}}]}},
}
PALLET = {"pounds": 500, "inches": {"length": 48, "width": 40, "height": 48}}


def quote(shipment, pallets):
    declared = {"zone": "z", "pallets": {f"p{p}": PALLET for p in range(pallets)}}
    return {"shipment": shipment, "tariff": "t", "terms": {"fuel_percent": 0}, "declared": declared}


def time_at(hour):
    return f"2027-01-05T{hour:02}:00:00Z"


def weighing(shipment, event_id, pallet, pounds, certified, hour, device="scale"):
    return {
        "type": "reading", "shipment": shipment, "id": event_id, "device": device,
        "certified": certified, "at": time_at(hour),
        "finding": {"of": "weight", "pallet": pallet, "pounds": pounds},
    }


# Each pallet has these four readings. Their ids are the letter and the pallet's number.
Kind = namedtuple("Kind", "letter pounds certified hour")
GOOD = Kind("a", 520, True, 1)
UNCERTIFIED = Kind("b", 700, False, 2)
TOO_HEAVY = Kind("c", 900, True, 3)
EMPTY_SCALE = Kind("d", 0.004, True, 4)


def for_each_pallet(event_for):
    return [json.dumps(event_for(name, p)) for name, size in SIZES.items() for p in range(size)]


@cache
def readings(kind):
    return for_each_pallet(lambda shipment, p: weighing(
        shipment, f"{kind.letter}{p}", f"p{p}", kind.pounds, kind.certified, kind.hour))


def withdrawals(kind, **named):
    return for_each_pallet(lambda shipment, p: {
        "type": "withdrawal", "shipment": shipment, "id": f"{kind.letter}{p}", **named})


# Each pallet ends up 20 pounds heavier, despite a repeat, a rival, a withdrawn reading and an
# empty scale that's withdrawn by name.
STREAM = (
    readings(GOOD) * 2 + readings(UNCERTIFIED)
    + readings(TOO_HEAVY) + withdrawals(TOO_HEAVY)
    + readings(EMPTY_SCALE) + withdrawals(EMPTY_SCALE, device="scale")
)
SHUFFLED = random.Random(1).sample(STREAM, len(STREAM))
FATES = {GOOD: "cited", UNCERTIFIED: "outranked", TOO_HEAVY: "withdrawn", EMPTY_SCALE: "withdrawn"}


def write(name, lines):
    with open(name, "w") as file:
        file.writelines(line + "\n" for line in lines)


def write_quotes(closing_hour=None):
    closing = {} if closing_hour is None else {"closes": time_at(closing_hour)}
    write("quotes", (json.dumps(quote(name, size) | closing) for name, size in SIZES.items()))


def set_up(closing_hour=None, ledger=()):
    write("tariffs", [json.dumps({"t": TARIFF})])
    write_quotes(closing_hour)
    write("ledger", map(json.dumps, ledger))


def run(events, *options, exit_code=0):
    write("events", events)
    command = [os.environ["PROGRAM"], "--json", *options, "tariffs", "quotes", "events"]
    ended = subprocess.run(command, capture_output=True, timeout=120)
    assert ended.returncode == exit_code, ended.stderr
    return ended.stdout


# Does a day's run, and appends its output to the ledger.
def post(events, exit_code=0):
    printed = run(events, "--ledger", "ledger", exit_code=exit_code)
    with open("ledger", "ab") as file:
        file.write(printed)
    return {line["shipment"]: line for line in map(json.loads, printed.splitlines())}


# Every shipment has a posting with this number, which does the same for each of its pallets.
def expect_postings(postings, number, dollars_each, cites=None, drops=None, reason=None, by=None):
    assert postings.keys() == SIZES.keys()
    for name, size in SIZES.items():
        posting = postings[name]
        assert (posting["number"], posting["amount"]) == (number, dollars_each * size)

        cited = [f"{cites.letter}{p}" for p in range(size)] if cites else []
        assert sorted(reading["id"] for reading in posting["cites"]) == sorted(cited)

        found = [
            (drop["reading"]["id"], drop["reason"], drop["by"]["id"] if "by" in drop else None)
            for drop in posting["drops"]
        ]
        dropped = [
            (f"{drops.letter}{p}", reason, f"{by.letter}{p}" if by else None) for p in range(size)
        ] if drops else []
        assert sorted(found) == sorted(dropped)


def check_bills_in_two_orders():
    set_up()
    output = run(STREAM)
    adjustments = [json.loads(line, parse_float=Decimal) for line in output.splitlines()]
    assert len(adjustments) == len(SIZES)
    assert {a["shipment"]: a["net"] for a in adjustments} == {s: 20 * n for s, n in SIZES.items()}
    for adjustment in adjustments:
        uncited = adjustment["audit"].pop("uncited")
        fates = [(reading["id"], "cited") for reading in adjustment["cited"]]
        fates += [(entry["reading"]["id"], entry["reason"]) for entry in uncited]
        pallets = range(SIZES[adjustment["shipment"]])
        expected = [(f"{kind.letter}{p}", fate) for kind, fate in FATES.items() for p in pallets]
        assert sorted(fates) == sorted(expected)
        assert adjustment["audit"] == {"reused_ids": [], "unmatched_withdrawals": []}

    assert run(SHUFFLED) == output, "the order of the events changed the output"


# Each pallet of the largest shipment has its own device, and they all use one id. The hold only
# lifts when the last of them is named.
def check_many_devices_with_one_id():
    set_up()
    _, *usual = run(STREAM).splitlines()
    withdrawal = {"type": "withdrawal", "shipment": "largest", "id": "1"}
    clash = [weighing("largest", "1", f"p{p}", 1e30, True, 5, f"d{p}") for p in range(MAX_PALLETS)]
    named = [withdrawal | {"device": f"d{p}"} for p in range(MAX_PALLETS)]
    for sent, reason in [
        (named[:-1], {"impossible_reading": "1"}),
        (named[:-1] + [withdrawal], {"unclear_withdrawal": "1"}),
        (named + [withdrawal], None),
    ]:
        events = SHUFFLED + [json.dumps(event) for event in clash + sent]
        largest, *others = run(events, exit_code=1 if reason else 0).splitlines()
        assert others == usual, "one shipment's events changed another's bill"
        outcome = json.loads(largest)
        assert outcome.get("reason") == reason
        assert reason or outcome["net"] == 20 * MAX_PALLETS


def check_postings_over_days():
    set_up()

    # The uncertified readings arrive a day before the rest, so every pallet is posted twice.
    expect_postings(post(readings(UNCERTIFIED)), 1, 200, cites=UNCERTIFIED)
    expect_postings(
        post(SHUFFLED), 2, -180, cites=GOOD, drops=UNCERTIFIED, reason="outranked", by=GOOD)
    assert post(SHUFFLED) == {}, "the same run posted again"

    # A run that's given too few events undoes nothing.
    held = post(readings(UNCERTIFIED), exit_code=1)
    assert held.keys() == SIZES.keys() and all(h["reason"]["missing_event"] for h in held.values())

    # Every quote closes an hour before its first reading, so all that was posted is credited.
    write_quotes(closing_hour=GOOD.hour - 1)
    expect_postings(post(SHUFFLED), 3, -20, drops=GOOD, reason="late")
    assert post(SHUFFLED) == {}, "the same run posted again"


# Every quote closes as the uncertified readings are taken, and then late certified ones arrive.
def check_late_certified_readings():
    in_time = readings(UNCERTIFIED)
    late = readings(TOO_HEAVY) + readings(EMPTY_SCALE)
    set_up()
    if_never_closed = post(in_time)

    set_up(closing_hour=UNCERTIFIED.hour)
    assert post(in_time) == if_never_closed
    expect_postings(
        post(in_time + late), 2, -200, drops=UNCERTIFIED, reason="outranked", by=EMPTY_SCALE)
    assert post(in_time + late) == {}, "the same run posted again"


# One shipment has a long history, which ends where it began.
def check_a_long_ledger():
    count = 100_000
    set_up(ledger=[
        {"type": "posting", "shipment": "s0", "number": n, "amount": 1 if n % 2 else -1,
         "from": 1001 - n % 2, "to": 1000 + n % 2, "cites": [], "drops": []}
        for n in range(count, 0, -1)
    ])
    last = post(SHUFFLED)["s0"]
    assert (last["number"], last["amount"]) == (count + 1, 40)


# A bill that couldn't be written in full mustn't look like a success.
def check_a_full_disk():
    set_up()
    command = [os.environ["PROGRAM"], "tariffs", "quotes", os.devnull]
    with open("/dev/full", "w") as full:
        cut_off = subprocess.run(command, stdout=full, stderr=subprocess.PIPE, timeout=120)
    assert cut_off.returncode == 3, cut_off
    assert cut_off.stderr.startswith(b"rebill: the output is incomplete: "), cut_off


check_bills_in_two_orders()
check_many_devices_with_one_id()
check_postings_over_days()
check_late_certified_readings()
check_a_long_ledger()
if os.path.exists("/dev/full"):
    check_a_full_disk()
