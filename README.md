# rebill

Shippers are billed on the weights and sizes that they declare, and a depot's scales and scanners
often find something else. rebill is a library, with a small command, that corrects those bills. You
give it rate tables, quotes and the readings from your devices. It decides which reading to trust
for each pallet, prices the shipment again, and gives one charge or credit that cites its readings.

## Rebill a shipment
A **tariff** is a rate table. A **quote** says what the shipper declared and was charged. An
**event** is a device's reading, or the withdrawal of one. Here a pallet was declared at 600 lb, and
a certified scale finds 700 lb. Run this in the project's folder:

    stet build
    cat > tmp/quotes.jsonl <<'END'
    {"shipment":"S9","tariff":"ltl-2027","terms":{"discount_percent":20,"fuel_percent":25},"declared":{"zone":"local","pallets":{"P1":{"pounds":600,"inches":{"length":48,"width":40,"height":48}}}},"total":246}
    END
    cat > tmp/events.jsonl <<'END'
    {"type":"reading","shipment":"S9","id":"w1","device":"scale-7","certified":true,"at":"2027-01-05T08:10:00Z","finding":{"of":"weight","pallet":"P1","pounds":700}}
    END
    tmp/main demo/tariffs.json tmp/quotes.jsonl tmp/events.jsonl

It prints:

    S9: charge $41.00, from $246.00 to $287.00
      quoted: local, 600 lb in the bracket from 500 lb, P1 class 92.5
              linehaul $196.80 + fuel $49.20
      billed: local, 700 lb in the bracket from 500 lb, P1 class 92.5
              linehaul $229.60 + fuel $57.40
      cites w1, P1 weighs 700 lb (certified scale-7, 2027-01-05T08:10:00.000Z)

The files in demo/ are a larger example, and demo/statement.txt is what they print. Nothing is
stored between runs, so give each run **every event so far**. Its adjustments replace any earlier
ones. A shipment that can't safely be billed is **held**, with a reason, and the others are still
billed. To invoice as readings arrive, follow [the daily routine](#invoicing-daily).

## What's proved, and what's only tested
The compiler proves these things of the library, for any tariffs, quotes and events:
- If the readings are within tolerance, the shipper pays what was quoted, unless the shipment is
  held. A shipment is only held for a reason that's true.
- An uncertified reading is never billed on if there's a certified one of the same thing that
  wasn't withdrawn.
- No reading is billed on if it's withdrawn, impossible, or taken after its quote closed.
- A withdrawal that names a device never takes another device's reading.
- Each shipment gets one adjustment or one hold. The quote plus the adjustment is the new total,
  and everything on the bill was either declared or cited.
- A shipment never costs more than the same pallets, in the same classes, would at a greater weight,
  such as the next bracket's minimum.
- The same events give the same bills and holds, in any order and however often they're repeated.
  Another shipment's events change nothing.
- Once a run's postings are in the ledger, each shipment that wasn't held has postings that add up
  to its adjustment, and the same run again posts nothing.
- Working out bills and postings never panics or overflows.

These things are only tested:
- The tests cover reading the files, rounding a reading and telling whether it's impossible, writing
  a ledger's lines and reading them back, all that the command prints, and its exit codes.
- They check the choices that are left open above: which of two tied readings or brackets is shown,
  which of several true reasons a hold gives, and the order of a posting's drops.
- They check the warnings, and the reason that's listed for a reading that's neither withdrawn nor
  late.
- Scripts run the example and the daily routine from this file. Each step of the routine is made to
  fail in turn, but a power cut isn't tested.

The rest of this file is detail, and it ends with [more about the proofs](#more-about-the-proofs).
NOTES.md has the finer rules.

## The command
    tmp/main [--json] [--ledger LEDGER] TARIFFS QUOTES EVENTS

`--json` prints a line of JSON for each shipment, and `-` reads the events from standard input. The
exit code is 1 if a shipment is held, 2 if an input is refused, and 3 if the output can't be
written. A refused run bills nothing. If a pipe's reader stops early, the command ends with SIGPIPE.

## The inputs
Units are pounds, inches and dollars.

**Tariffs** are one JSON object of rate tables by name. Each has these fields:

| Field | Meaning |
|-|-|
| `tolerance` | A pallet may be off by `pounds` or `percent`, whichever is more, and by `inches` a side. |
| `classes` | Each class has its own `name`, and a `from_density` in pounds a cubic foot. They rise from 0. |
| `zones` | Each zone has an optional `minimum_charge`, and `brackets` that rise from 0 `from_pounds`, with `rates` for 100 lb of each class. |
| `services` | These are optional. Each has `per_hundredweight`, `minimum` or both, and may have a `maximum`. A flat fee is just a `minimum`, and a free service is `{"minimum":0}`. |
| `overlength` | These optional tiers of `from_inches` and `charge` rise, and are paid once for the longest pallet. |

**Quotes** are one on each line. `discount_percent` and `total` may be left out. If `total` isn't
what the tariff gives, even by a cent, the shipment is held. `declared` may also list services, as
in `"services":["residential"]`, and a quote may close, as in `"closes":"2027-01-05T12:00:00Z"`.

**Events** are one on each line, in any order, and may be repeated. A reading's `finding` is a
weight, as in the example, or one of these:

    {"of":"dimensions","pallet":"P1","inches":{"length":48,"width":40,"height":60}}
    {"of":"zone","zone":"regional"}
    {"of":"service","service":"liftgate","provided":true}

A withdrawal takes a device's readings with an id, for good, even if they arrive later:

    {"type":"withdrawal","shipment":"S9","id":"w1","device":"scale-7"}

If `device` is left out, it takes every reading with that id. But if several devices used the id for
that shipment, it's held with `{"unclear_withdrawal":"w1"}` until each has a withdrawal that names
it.

## Which reading is billed
Readings conflict if they give the same thing: one pallet's weight, one pallet's size, the zone or
one service. Of those that aren't withdrawn, a certified one wins, then one that's in time, then the
later one, and then the one that reports less. The winner changes the bill only if it's in time and
out of tolerance. The statement lists every other reading with its reason.

A reading is **late** if its `at` is after its quote's `closes`, whenever it arrived. One at that
very instant is in time, and a withdrawal is never late. A late reading is never billed on,
whichever way it would move the bill. If it's certified, it still outranks an uncertified one, and
if it wins, what was declared stays.

A reading's numbers are rounded to two decimal places, half up. If one is then 0 or less, or over
100,000 lb or 1,000 inches, the reading is **impossible**. It's ranked like any other, but wins a
tie. If it wins in time, for a pallet of the quote, that shipment is held with
`{"impossible_reading":"w1"}`.

## Invoicing daily
A **ledger** is a file of the charges and credits that were **posted** so far. With `--ledger`, the
command prints only what's still due. A shipment's balance is its last posting's `to`, or else its
quoted total, and it gets one posting if its bill differs from that. The command writes no file.
Make an empty ledger once, with `touch ledger.jsonl`, and then run this each day:

    mkdir -p postings
    if find postings -name pending | grep .; then
      echo "Finish that run first." >&2
    else
      tmp/main --ledger ledger.jsonl demo/tariffs.json demo/quotes.jsonl demo/events.jsonl
      run=$(mktemp -d "postings/$(date +%Y-%m-%d-%H%M%S).XXXXXX") && {
        tmp/main --ledger ledger.jsonl --json demo/tariffs.json demo/quotes.jsonl \
          demo/events.jsonl > "$run/partial"
        [ $? -le 1 ]
      } && mv "$run/partial" "$run/pending" &&
        cat "$run/pending" >> ledger.jsonl &&
        mv "$run/pending" "$run/invoice.jsonl"
    fi

That prints the statement, and writes the postings to a new folder. It appends them to the ledger
even if some shipments are held, but not if the run is refused or its output is incomplete.
Invoice the postings in `postings/*/invoice.jsonl`, and rename each file `invoiced.jsonl` when it's
done. Never invoice from a file of another name:
- `partial` is from a run that failed, and may be deleted. The next run posts what's due.
- `pending` is whole, but may not all be in the ledger, so the routine posts nothing while it's
  there. Delete the ledger's last line if it's cut off, append `pending` to the ledger, and then
  rename it `invoice.jsonl`.

The statement **warns** of a reading of a pallet that isn't in the quote, an id that different
readings have, and a withdrawal of nothing, on every run while that's true. The JSON has no
warnings.

    {"type":"posting","shipment":"S2","number":2,"amount":-20.50,"from":307.50,"to":287.00,"cites":[READING],"drops":[{"reason":"outranked","reading":READING,"by":READING}]}

In a posting, `cites` is all that the bill now cites. `drops` has each reading that the last posting
cited and this one doesn't, with its reason. An outranked one has `by`, the winner, which may be
late.

A held shipment gets no posting, and its earlier ones aren't reversed. A ledger adds two reasons:
- `{"broken_ledger":2}` gives the lowest posting number at fault. That posting is missing though a
  higher one is there, or has copies that differ, or its `amount` isn't `to` less `from`, or its
  `from` isn't the `to` before it. Posting 1's `from` has to be the quoted total, so a quote that's
  repriced after a posting is held.
- `{"missing_event":"f"}` gives a reading's id. The events lack a reading that one of the shipment's
  postings names, or the withdrawal of one that was dropped as withdrawn.

## Limits to know about
- **Give new rates a new tariff name.** If you edit a tariff, old shipments may be billed again.
- **Repricing can go unnoticed before a shipment's first posting.** That happens if its quote is
  edited, or if the quote has no `total` and its tariff is edited.
- **Give a corrected reading a new id.** A withdrawal of the old id takes the correction too.
- **If a device's certificate had lapsed, withdraw its reading.** Sending it again as uncertified
  doesn't replace it.
- **Do one run at a time.** Two at once both print the same postings, so invoice a shipment's
  posting number only once.
- **Keep a copy of the ledger,** and append each run's output before the next run. A ledger that has
  lost a shipment's latest postings looks sound, so that money is posted again. A missing event
  isn't noticed either, if no posting names it.
- **Name the device in a withdrawal.** A clash of ids can't be seen until both readings have
  arrived. Until then, a withdrawal with no device takes the one that has, whichever it meant.
- **Names have to match exactly.** A certified reading of "p1" doesn't beat an uncertified one of
  "P1", and a withdrawal for "scale7" leaves scale-7's reading on the bill. A held shipment gets no
  warning of that. Nor does a misspelled service that wasn't provided, so "residental" leaves the
  residential fee on the bill.
- **Edit a quote's line to change when it closes,** since a second quote that differs holds the
  shipment. That doesn't reprice it, and the next run that doesn't hold it posts any difference.
- A million events take about 3 seconds and 0.7 GB, or with a 100 MB ledger 4 seconds and 1 GB.

## The library
Add it to a project with `stet add DIR acme/rebill`, where DIR is this folder and `acme` is any
scope you like. rebill.stet lists what it exports. It does no input or output. `rebill` takes one
quote, and `rebill_all` takes many. Events that are read from JSON are rounded as the command's are.
To build one from a device's own number, use `Measurement.read` and `Finding.from_sent`.

`whats_due` also takes a ledger's lines, and gives each shipment a posting, a hold or nothing. All
but a hold have `warnings`. Append each one's `ledger_line()` to the ledger, as JSON.

```stet
import json
import acme/rebill { Event, Quote, Tariffs }

// Fails with a json.Error for bad input, or with a Hold if the shipment can't be billed.
pub fn net_cents(tariffs: Str, quote: Str, event_lines: Str) -> Int {
  reported = event_lines.lines().map(line => json.decode_strict<Event>(line))
  rates = json.decode_strict<Tariffs>(tariffs)
  rebill.rebill(rates, json.decode_strict<Quote>(quote), reported).net.units
}
```

## More about the proofs
src/freight/rules.stet has the claims for the rules that must always hold. These are proved too:
- A cited reading is the winner, and is out of tolerance. A reading that's out of tolerance, in time
  and not withdrawn is only passed over if the winner is cited instead, is within tolerance or is
  late. Nothing is billed while a withdrawal is unclear, or an impossible reading wins in time for a
  pallet of the quote.
- A withdrawal that names no device only takes a reading off a bill if no other device used its id.
- Late readings only change a bill by outranking an uncertified one. They can still cause a hold, by
  sharing an id that's withdrawn.
- Every reading is cited or listed, and just the withdrawn and late ones are listed as such.
- The classes, the cheapest bracket, the discount, the minimum charge and the surcharges are what
  NOTES.md and the tariff say, to the cent.
- A batch gives each shipment what `rebill` does, unless it has no quote or has two that differ.
- With a ledger, any other shipment is held just if its ledger is broken or an event is missing. A
  posting has the next number, goes from the balance to the billed total, is never for $0.00, and
  has the `cites` and `drops` that are described above.

The proofs start once the inputs are read. Ranges and the other rules for a valid tariff, quote or
ledger line are checked then, on every run. The proofs take a reading's word for its time and its
certification. They know only the events and postings that they're given, and not what was really
invoiced. They say nothing about time or memory.

The rule about greater weights keeps each pallet in its class, as carriers bill deficit weight, and
goes up to 100,000 lb a pallet. Freight that really weighed more in the same space is often in a
denser class, and then can cost much less. A class comes from the weight and size on the bill, of
which one may be measured and the other declared.

The tests also compare the library with a plain model that shares no code with it, on generated
shipments whose events are spread over several days.
