# Reviews

## 2027-01-07, of 1e56b07
**No bug found.** What was tried, through the built command unless it says otherwise:
- A separate model in exact fractions, on 15,000 generated shipments over five days of postings,
  with ties, edges of tolerance, shared ids, withdrawals and closing times that move by a
  microsecond. It agreed on every total and cited id, and on which were held. No rerun posted again.
- Odd times, numbers and names, also through a ledger and back. Repeated, null and misspelled
  fields, a byte-order mark, CR LF and bad UTF-8.
- A ledger that's cut short, reached through a link, piped in, or appended to by the run that reads
  it, and one with extreme amounts. Closed input and output.
- A million tied readings, 10,000 pallets with a 45 MB posting, and 100,000 shipments on a tariff of
  5,000 zones and 1,000 services. None took over about 4 seconds.
- README.md's library example, and odd text for `Measurement.read`, from another project.

### For the owner to decide
Each of these is as a ticket, README.md or NOTES.md has it, but could cost someone money. All were
seen with exit code 0. They use the demo's tariffs and, except in 8, its S2, which is 600 lb and
$246.00. Readings are of P1 and certified, unless they say otherwise.

1. **The daily routine shows none of the audit's warnings.** Reading c is 700 lb from `scale-7`, and
   its withdrawal names `scale7`. Without a ledger, the statement says "c was withdrawn for scale7,
   which hasn't reported it". With `--ledger`, $41.00 is posted with no such word, in the statement
   or the JSON. Likewise a lone 900 lb for pallet "p1" prints only "0 to post". README.md says that
   these are pointed out or listed, but the ledger's ticket gives them no place. Should it have one?
2. **A ledger that has lost its last posting bills it again.** 750 lb is posted as $61.50. Empty the
   ledger, and it's posted again. A run on too few events also goes unnoticed if no posting names
   the missing ones: without the 600 lb that confirmed the quote, an uncertified 900 lb posts
   $14.00.
3. **Editing a tariff rebills old shipments.** 1,000 lb is posted, to $260.00. Raise the local class
   70 rate from 1,000 lb from 26 to 30, and $40.00 more is posted on the same reading, with nothing
   to say why. The quoted total didn't move, so nothing is held.
4. **An uncertified reading can be billed though a certified one confirms the quote.** An
   uncertified 900 lb is charged $14.00 if the certified 600 lb is late (the open question in
   NOTES.md), or if it names "p1" for "P1".
5. **Withdrawing a late reading can take a good one.** scale-7 sends c, 700 lb, in time, and uses
   the id c again eight months after closing. A withdrawal for scale-7 takes both, and the $41.00
   goes.
6. **A device's clock is trusted.** 900 lb dated 2099 outranks today's 600 lb, and a scale whose
   clock was reset to 1970 is in time whenever it weighs. Each is charged $14.00. A reading 0.9
   microseconds after `closes` is in time too.
7. **A tie can go against the shipper.** At one instant, 499 lb beats the 600 lb that confirms the
   quote, and costs $14.00 more. "regional" with id a beats "local" with id b, and costs $132.00
   more.
8. **A misspelled service "agrees with the quote".** "residental", not provided, leaves S3's $85.00.

Two more were seen that the owner has already settled. 799 lb costs $320.00, though a real 1,000 lb
costs $260.00 in its denser class. And 530 lb with a scan of 47.5 x 40 x 47 in, which is within
tolerance, costs $275.60, though both readings together would give $217.30.
