# rebill

A library, and a small command, that turn corrected weights, dimensions and delivery details into
adjusted freight invoices. It picks the reading that governs each pallet, works out the density
classes, weight bracket and surcharges again, and gives each shipment one net adjustment that cites
the readings behind it. NOTES.md has the rules.

Of conflicting readings, a certified one governs, then the later, and then the one that reports
less. It changes the bill only if it's out of tolerance. Nothing is stored between runs: give it
every event so far, and the new adjustment replaces any earlier one for that shipment. To invoice as
readings arrive, give it a ledger of what was already billed, and it posts only what's due.

## The command
    stet build
    tmp/main demo/tariffs.json demo/quotes.jsonl demo/events.jsonl

That prints demo/statement.txt, which ends:

    S3: credit $46.80, from $475.00 to $428.20
      quoted: local, 1500 lb in the bracket from 1000 lb, P1 class 70
              linehaul $312.00 + fuel $78.00 + residential $85.00
      billed: local, 1320 lb in the bracket from 1000 lb, P1 class 70
              linehaul $274.56 + fuel $68.64 + residential $85.00
      cites w5, P1 weighs 1320 lb (certified scale-7, 2027-01-05T08:25:00.000Z)

`--json` prints a line of JSON for each shipment instead, and `-` reads the events from standard
input. The exit code is 1 if a shipment is held (the others are still billed), 2 if an input is
refused (nothing is billed), and 3 if the output can't be written. If a pipe's reader stops early,
the command ends with SIGPIPE, as other filters do.
A million events take about 3 seconds and 1 GB, or with a 100 MB ledger 4 seconds and 1.2 GB.

## Invoicing daily
`--ledger LEDGER` names a file of the postings made so far. The quote counts as invoiced, so a
shipment's balance is its last posting's `to`, or else its quoted total. If its billed total
differs, it gets one posting for the difference. Otherwise nothing is posted for it. The command
writes no file. Make an empty ledger once, with `touch ledger.jsonl`, and then each day:

    mkdir -p postings
    if find postings -name pending | grep .; then
      echo "Finish that run first." >&2
    else
      tmp/main --ledger ledger.jsonl demo/tariffs.json demo/quotes.jsonl demo/events.jsonl
      run=$(mktemp -d "postings/$(date +%Y-%m-%d-%H%M%S).XXXXXX") && {
        tmp/main --ledger ledger.jsonl --json demo/tariffs.json demo/quotes.jsonl \
          demo/events.jsonl > "$run/partial"
        [ $? -le 1 ]
      } && mv "$run/partial" "$run/pending" &&
        cat "$run/pending" >> ledger.jsonl &&
        mv "$run/pending" "$run/invoice.jsonl"
    fi

That prints the statement, and writes the postings to a new folder. It appends them to the ledger
even if some shipments are held, but not if the run is refused or its output is incomplete.
Invoice the postings in `postings/*/invoice.jsonl`, and rename each file `invoiced.jsonl` when it's
done. Never invoice from a file of another name:
- `partial` is from a run that failed, and may be deleted. The next run posts what's due.
- `pending` is whole, but may not all be in the ledger, so the routine posts nothing while it's
  there. Delete the ledger's last line if it's cut off, append `pending` to the ledger, and then
  rename it `invoice.jsonl`.

**Do one run at a time.** Two at once both print the same postings, so invoice a shipment's posting
number only once.

The events file has to have **every event so far**, and not just today's. The demo's statement ends:

    S3: posting 1, credit $46.80, from $475.00 to $428.20
      billed: local, 1320 lb in the bracket from 1000 lb, P1 class 70
              linehaul $274.56 + fuel $68.64 + residential $85.00
      cites w5, P1 weighs 1320 lb (certified scale-7, 2027-01-05T08:25:00.000Z)
    total: 2 to post, charges $32.53, credits $46.80, 0 held

The statement also has the audit's **warnings**, in the plain one's words: a reading of a pallet
that isn't in the quote, an id that different readings have, and a withdrawal of nothing. They come
last under the shipment's posting, or under `S2: nothing to post`, on every run while they're true.
A held shipment has none.

The JSON has no total and no warnings. In a posting, `cites` is all that the adjustment now cites,
and `drops` has each reading that the last posting cited and this one doesn't, with the audit's
reason. Only an outranked one has `by`. That's the reading that now governs, or if the certified
ones are all late, the best of them.

    {"type":"posting","shipment":"S2","number":2,"amount":-20.50,"from":307.50,"to":287.00,"cites":[READING],"drops":[{"reason":"outranked","reading":READING,"by":READING}]}

Adding, moving or removing a quote's `closes` doesn't reprice it, and any difference is posted. A
cited reading that's now late is dropped as `late`. Edit the quote's line, since a second one that
differs holds the shipment.

The ledger's lines may be in any order, and a repeated posting counts once. Blank lines, `held`
lines and the postings of a shipment that no quote or event names are passed over. A missing ledger,
or one with any other kind of line or a malformed one, stops the run with exit code 2. So does a
second `--ledger`, even for the same file.

A held shipment gets no posting, and its earlier ones aren't reversed. A ledger adds two reasons:
- `{"broken_ledger":2}` gives the lowest number at fault. It's missing though a higher one is there,
  or two postings that differ have it, or its `amount` isn't `to` less `from`, or its `from` isn't
  the `to` before it. Posting 1's `from` has to be the quoted total, so a quote that's repriced
  after a posting is held.
- `{"missing_event":"f"}` gives a reading's id. The events lack a reading that one of the shipment's
  postings names, or the withdrawal of one that was dropped as withdrawn.

**A ledger that has lost a shipment's latest postings looks sound, so that money is posted again.**
So append each run's output before the next run, and keep a copy of the ledger. A missing event
isn't noticed either, if no posting names it.

## The inputs
Units are pounds, inches and dollars. demo/ has a sample of each file.

**Tariffs** are one JSON object of rate tables by name. Each has:

| Field | Meaning |
|-|-|
| `tolerance` | A pallet may be off by `pounds` or `percent`, whichever is more, and by `inches` a side |
| `classes` | Each class's `name` and `from_density` in pounds a cubic foot, rising from 0. No two may share a name |
| `zones` | For each zone, an optional `minimum_charge`, and `brackets` that rise from 0 `from_pounds`, with `rates` for 100 lb of each class |
| `services` | Optional. For each service, `per_hundredweight`, `minimum` or both, and an optional `maximum`. A flat fee is just a `minimum`, and a free service is `{"minimum":0}` |
| `overlength` | Optional. Rising tiers of `from_inches` and `charge`, paid once for the longest pallet |

**Quotes** are one on each line. `discount_percent`, `services`, `total` and `closes` may be left
out. If `total` isn't what the tariff gives, the shipment is held.

    {"shipment":"S9","tariff":"ltl-2027","terms":{"discount_percent":20,"fuel_percent":25},"declared":{"zone":"local","pallets":{"P1":{"pounds":600,"inches":{"length":48,"width":40,"height":48}}},"services":["residential"]},"total":331}

`closes` is a time in the same form as a reading's `at`, as in `"closes":"2027-01-05T12:00:00Z"`. A
reading whose `at` is after it is **late**, and one at that very instant is in time. When it arrived
doesn't matter. A late reading isn't billed on, whichever way it would move the bill. It's listed as
`late`, unless it was withdrawn. It holds nothing up by being impossible or naming an unknown zone
or service, but it counts as a use of its id. Withdrawals have no time, so they're never late.

A certified reading that isn't withdrawn outranks every uncertified one of the same thing, even if
it's late, or late and impossible. If all such certified readings are late, what was declared stays.

Two quotes for a shipment differ if only one has `closes`, or they close at different instants. A
`closes` that's null or isn't a time stops the run with exit code 2.

**Events** are one on each line, in any order, and may be repeated.

    {"type":"reading","shipment":"S9","id":"w1","device":"scale-7","certified":true,"at":"2027-01-05T08:10:00Z","finding":{"of":"weight","pallet":"P1","pounds":650}}
    {"type":"withdrawal","shipment":"S9","id":"w1","device":"scale-7"}

A withdrawal takes that device's readings with its id, for good, even if they arrive later. Until
there is one, the statement points it out, and the JSON audit has it in
`unmatched_device_withdrawals`, which is left out when it's empty.

`device` may be left out, and then the withdrawal takes every reading with its id. But if two or
more devices used that id for the shipment, it's held with `{"unclear_withdrawal":"w1"}`, whatever
those readings say. The hold lifts once each of those devices has a withdrawal of that id that names
it, and the good reading can then be sent again under a new id. **The clash can't be seen until both
readings have arrived.** Until then, the withdrawal takes the one that has, whichever it meant.

The other kinds of `finding` are:

    {"of":"dimensions","pallet":"P1","inches":{"length":48,"width":40,"height":60}}
    {"of":"zone","zone":"regional"}
    {"of":"service","service":"liftgate","provided":true}

A reading's weight and sides are first rounded to two decimal places, half up. If one is then 0 or
less, or over 100,000 lb or 1,000 inches, the reading is **impossible**. It's ranked like any other,
but comes first in a tie, and it counts as a use of its id. If it governs a pallet of the quote,
that shipment alone is held with `{"impossible_reading":"w1"}`. If it's withdrawn, late or
outranked, or names a pallet that isn't in the quote, it's listed with that reason, and changes no
amount.

## The library
Add it to a project with `stet add DIR acme/rebill`, where DIR is this folder and `acme` is any
scope you like. rebill.stet lists what it exports. It does no input or output. `rebill` takes one
quote, and `rebill_all` takes many. Events that are read from JSON are rounded as the command's are.
To build one from a device's own number, use `Measurement.read` and `Finding.from_sent`.

`whats_due` takes what `rebill_all` does and a ledger's lines, and gives each shipment a posting, a
hold or nothing. All but a hold have `warnings`, an `Audit` with just those in it. Append each one's
`ledger_line()` to the ledger. A `LedgerLine` is read and written as the command's JSON.
A `Quote`'s `closes` is a `Moment?`, which is none unless you give it.

```stet
import json
import acme/rebill { Event, Quote, Tariffs }

// Fails with a json.Error for bad input, or with a Hold if the shipment can't be billed.
pub fn net_cents(tariffs: Str, quote: Str, event_lines: Str) -> Int {
  reported = event_lines.lines().map(line => json.decode_strict<Event>(line))
  rates = json.decode_strict<Tariffs>(tariffs)
  rebill.rebill(rates, json.decode_strict<Quote>(quote), reported).net.units
}
```

## What's proved
The first three groups are about the adjustments and holds that `rebill` and `rebill_all` give. The
last is about the postings that `whats_due` makes from them. The command calls `rebill_all`, or with
a ledger `whats_due`.

**Which readings count**

A reading **counts** if it wasn't withdrawn and isn't late. Two readings are of **the same thing**
if both give one pallet's weight, one pallet's size, the zone or one service. Of two such readings,
a certified one that wasn't withdrawn **beats** an uncertified one, even if it's late. If both
count, and both are certified or neither is, the later wins, then an impossible one, and then the
one that reports less. A zone or a service is out of tolerance if it isn't as declared.
- A cited reading always counts, is out of tolerance, and isn't beaten. So no bill cites a reading
  that was withdrawn or taken after its quote closed.
- No bill cites an uncertified reading if there's a certified one of the same thing that wasn't
  withdrawn, whenever the quote closed.
- A reading that counts and is out of tolerance is only passed over if the best reading of the same
  thing is cited instead or is within tolerance, or if it's uncertified and a late certified one
  beats it.
- If no reading that counts is out of tolerance, a quote that matches its tariff is left as it is,
  unless an unclear withdrawal or a governing impossible reading holds it. A weight or a size is
  compared with what was declared for that same pallet.
- An impossible reading is never cited, and a shipment is never billed while one governs a pallet of
  its quote.
- A withdrawal that names a device never takes another device's reading. One that names none only
  takes a reading off a bill if no other device used that id. A shipment with an unclear withdrawal
  is never billed.
- Take two bills whose events differ only in late readings. If just one cites a reading, that's an
  uncertified one, which a late certified one beats in the other. If certified readings beat the
  same uncertified ones in both, they have the same charges and citations. This says nothing of
  holds: a late reading that shares an id can make a withdrawal unclear.
- An adjustment's audit lists every reading that it doesn't cite. A withdrawn one is listed as
  withdrawn, any other late one as late, and no others get those reasons.
- The same events give the same adjustments and holds, whatever their order and however often
  they're repeated. Other shipments' events change nothing.

**The bill**
- Every cited reading shows on the bill, and everything else on it was declared. It has each of the
  quote's pallets once, and each service to be billed once.
- Each pallet is in the last class whose density it reaches. The linehaul is the cheapest of the
  shipment's own bracket and the higher ones. The discount, minimum charge, fuel, overlength and
  services are what NOTES.md and the tariff say, to the cent.
- The quote plus the adjustment is the billed total, which is the sum of its lines.
- The billed total is never more than the same pallets in the same classes would cost at any greater
  weights, such as the next bracket's minimum.

**Holds and batches**
- A shipment is only held for a reason that's true. An unknown zone or service holds it only if that
  was declared, or is in a reading that counts and that no other beats. An impossible reading holds
  it only if that counts, no other beats it, and its pallet is in the quote.
- A batch has exactly one adjustment or hold for each shipment that a quote or an event names, and
  no others. The shipment is held if it has no quote, or if any two of its quotes differ. Otherwise
  it gets just what `rebill` gives for its quote and the whole stream.
- `rebill` and `rebill_all` never panic or overflow on values that their types allow.

**Postings**
- Once a run's postings are in the ledger, each shipment that wasn't held has postings that add up
  to its adjustment, counting a repeated one once. The same run again posts nothing, and holds the
  same shipments. That's so whatever the ledger had before, and whatever the order of its lines.
- A shipment that `rebill_all` holds is held for the same reason. Any other is held if its ledger is
  broken or the events lack something that a posting names, and never otherwise. The reason is true,
  and a broken ledger's number is the lowest at fault.
- A posting has the next number, goes from the balance to the billed total, is never for $0.00, and
  cites what the adjustment cites. So it never cites a reading taken after its quote closed.
- A posting drops the readings that the last one cited and it doesn't, each with the audit's reason.
  An outranked one's `by` is a reading of the same thing that counts, and that no other beats. Or,
  if the certified ones that weren't withdrawn are all late, it's the one that would be best if they
  counted.
- `whats_due` never panics or overflows.

## Where the proofs stop
- They start from the tariffs, quotes and events once those are read, and end at the outcomes that
  the library returns. They take a reading's word for when it was taken, and for whether its
  device was certified.
- Names have to match exactly. A certified reading of "p1" doesn't beat an uncertified one of "P1",
  and a withdrawal for "scale7" leaves scale-7's reading on the bill.
- A held shipment has no audit, so such mismatches aren't listed for it. Nor are they in a ledger's
  JSON. A misspelled service that wasn't provided gets no warning.
- The rule about greater weights keeps each pallet in its class, as carriers bill deficit weight,
  and goes up to 100,000 lb a pallet. That's what SPEC.md's rule about the next bracket means.
  Freight that really weighed more in the same space is often in a denser class, and then can cost
  much less.
- They only know of the readings that have arrived, so they can't tell that a withdrawal which names
  no device was meant for one that's still on its way.
- A class comes from the weight and size on the bill, of which one may be measured and the other
  declared.
- They only know of the postings in the ledger, and not of what was really invoiced. One that was
  made before `closes` was added or moved is only put right by the next run that doesn't hold its
  shipment.
- They say nothing about time or memory.

## What's only tested
- Which of two readings that tie in every way is cited or is a drop's `by`, and which of two
  brackets that cost the same is shown. That a bill doesn't depend on the events' order is proved.
- Which reason a hold gives, when several are true.
- The audit's reused ids and withdrawals of nothing, which reason an uncited reading gets if it is
  neither withdrawn nor late, and the warnings that come with what's due.
- The order of a posting's drops, `ledger_line()`, and that a posting's JSON reads back as it was.
- Rounding a reading's numbers, telling whether they're impossible, and that no number in a reading
  stops the run.
- Reading the files and their JSON, with `closes` and the other fields that may be left out, all
  that the command prints, and its exit codes.
- The daily routine, which a script takes from this file and runs in sh and bash, with each step
  failing in turn. A power cut isn't tested.

A plain model that shares no code with the library checks the totals, the citations, the reasons for
uncited readings, withdrawals of nothing, and the holds for unclear withdrawals and impossible
readings, on generated shipments with fractional weights, densities and percentages. It also checks
each day's postings, drops and missing events, with the events spread over several runs, and
closing times that move between them.

## What's checked at run time
Ranges, that classes, brackets and overlength tiers rise, that a tariff has every rate, that its
classes have different names and its services have prices, and that just the outranked drops have
`by`, are checked as the input is read.
