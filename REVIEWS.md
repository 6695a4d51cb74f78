# Reviews

## 2027-01-07, of 1e56b07
**No bug found.** What was tried, through the built command unless it says otherwise:
- A separate model in exact fractions, on 15,000 generated shipments over five days of postings,
  with ties, edges of tolerance, shared ids, withdrawals and closing times that move by a
  microsecond. It agreed on every total and cited id, and on which were held. No rerun posted again.
- Odd times, numbers and names, also through a ledger and back. Repeated, null and misspelled
  fields, a byte-order mark, CR LF and bad UTF-8.
- A ledger that's cut short, reached through a link, piped in, or appended to by the run that reads
  it, and one with extreme amounts. Closed input and output.
- A million tied readings, 10,000 pallets with a 45 MB posting, and 100,000 shipments on a tariff of
  5,000 zones and 1,000 services. None took over about 4 seconds.
- README.md's library example, and odd text for `Measurement.read`, from another project.

### For the owner to decide
Each of these is as a ticket, README.md or NOTES.md has it, but could cost someone money. All were
seen with exit code 0. They use the demo's tariffs and, except in 8, its S2, which is 600 lb and
$246.00. Readings are of P1 and certified, unless they say otherwise.

1. **The daily routine shows none of the audit's warnings.** Reading c is 700 lb from `scale-7`, and
   its withdrawal names `scale7`. Without a ledger, the statement says "c was withdrawn for scale7,
   which hasn't reported it". With `--ledger`, $41.00 is posted with no such word, in the statement
   or the JSON. Likewise a lone 900 lb for pallet "p1" prints only "0 to post". README.md says that
   these are pointed out or listed, but the ledger's ticket gives them no place. Should it have one?
2. **A ledger that has lost its last posting bills it again.** 750 lb is posted as $61.50. Empty the
   ledger, and it's posted again. A run on too few events also goes unnoticed if no posting names
   the missing ones: without the 600 lb that confirmed the quote, an uncertified 900 lb posts
   $14.00.
3. **Editing a tariff rebills old shipments.** 1,000 lb is posted, to $260.00. Raise the local class
   70 rate from 1,000 lb from 26 to 30, and $40.00 more is posted on the same reading, with nothing
   to say why. The quoted total didn't move, so nothing is held.
4. **An uncertified reading can be billed though a certified one confirms the quote.** An
   uncertified 900 lb is charged $14.00 if the certified 600 lb is late (the open question in
   NOTES.md), or if it names "p1" for "P1".
5. **Withdrawing a late reading can take a good one.** scale-7 sends c, 700 lb, in time, and uses
   the id c again eight months after closing. A withdrawal for scale-7 takes both, and the $41.00
   goes.
6. **A device's clock is trusted.** 900 lb dated 2099 outranks today's 600 lb, and a scale whose
   clock was reset to 1970 is in time whenever it weighs. Each is charged $14.00. A reading 0.9
   microseconds after `closes` is in time too.
7. **A tie can go against the shipper.** At one instant, 499 lb beats the 600 lb that confirms the
   quote, and costs $14.00 more. "regional" with id a beats "local" with id b, and costs $132.00
   more.
8. **A misspelled service "agrees with the quote".** "residental", not provided, leaves S3's $85.00.

Two more were seen that the owner has already settled. 799 lb costs $320.00, though a real 1,000 lb
costs $260.00 in its denser class. And 530 lb with a scan of 47.5 x 40 x 47 in, which is within
tolerance, costs $275.60, though both readings together would give $217.30.

## 2027-01-07, of b13c9f0
**No bug found.** The code is as it was for the review above, so this one looked elsewhere:
- About 4,800 single edits of a tariff, a quote, events and a ledger, with each field dropped,
  doubled, renamed or given another type. None that should have been refused changed an amount.
  Fields, pallets and services in another order gave the same totals, and such quotes didn't differ.
- What README.md says is only tested. 100,000 spellings of a weight or a side were rounded as exact
  decimals are, and their statement's amounts and total line agreed with the JSON. On 16,000
  shipments, the audit's reused ids and withdrawals of nothing agreed with a separate model.
- Numbers with five million digits or huge exponents, leap seconds, half a surrogate pair, and names
  with line separators or terminal escapes.
- Odd arguments, folders as inputs, a ledger that ends in zero bytes, pipes that don't block, a full
  disk, too little memory, and README.md's daily routine done twice, and twice at once.
- Time on other shapes: 200,000 each of unmatched withdrawals, devices that share an id, unknown
  pallets or services, and repeats of a quote, and a tariff of 20,000 classes. Each took under a
  second. The slowest was 20,000 shipments on a tariff of 2,000 brackets, at 6 seconds.
- From another project, a tariff, a quote and readings built in code, with known answers, through
  five postings from the earliest time that there is to the latest.

### For the owner to decide
These go on from the list above, with the same tariffs and S2. None breaks a written rule, but each
could cost someone money. The command's exit code was 0 wherever it ran.

9. **Before its first posting, a quote can be repriced unnoticed.** S2 is invoiced at $246.00, and c
   is 700 lb, so $41.00 is due. If someone edits the quote to 700 lb and $287.00, nothing is ever
   posted. Or if the quote has no `total`, and the local class 92.5 rate from 500 lb goes from 41 to
   45, then $45.00 is posted "from $270.00 to $315.00". The shipper pays $291.00 in all, which is
   neither tariff's price. With a `total`, that one is held. Should `--ledger` insist on one?
10. **The daily routine can lose a day's invoices, or repeat them.** README.md says to invoice
    what's in today.jsonl. On the demo, that's $32.53 and a credit of $46.80.
    - Do the routine twice before invoicing, and today.jsonl is empty. The ledger has both postings,
      so they're never printed again.
    - If the shell can't overwrite today.jsonl, as under `set -C`, it complains and gives status 1,
      which the routine takes for a hold. The last run's postings are appended again, which is
      harmless, and are still in today.jsonl to be invoiced again.
    - Two runs at once each print both postings. The ledger counts them once, and looks sound.
11. **Of two `--ledger` options, the first is ignored without a word.** With the demo's postings in
    2026.jsonl and an empty 2027.jsonl, `--ledger 2026.jsonl --ledger 2027.jsonl` posts both again.
    Many commands let the last one win, but here it bills twice. Should it stop the run?
12. **A correction that's sent under its old id is withdrawn too.** c, 700 lb, is posted as $41.00.
    The scale withdraws c, and sends c again as 650 lb an hour later. All $41.00 is credited, though
    650 lb costs $20.50 over the quote, and the posting doesn't mention the second reading.
13. **A reading can't be sent again as uncertified.** scale-7's 900 lb outranks another certified
    scale's earlier 600 lb, and costs $14.00. If its certificate turns out to have lapsed, and the
    same line is sent with `"certified":false`, the first copy still governs. It takes a withdrawal.
14. **A service with no prices is free.** With `"liftgate": {}` in the tariff, a liftgate that was
    provided is billed at $0.00.
