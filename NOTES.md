# Notes

## Rules that must always hold
1. If what was measured is within tolerance of what I declared, I pay what I was quoted,
   though an unclear withdrawal, an impossible reading, a broken ledger or a missing event holds the
   bill until it's cleared up.
2. An uncertified device never overrules a certified one, whenever my quote closed.
3. My shipment never costs more than it would at the next bracket's minimum weight, as the same
   freight in the same classes.
4. The same events give the same totals in cents and the same holds, in any order and however often
   they're repeated.
5. I'm never billed on a measurement that was withdrawn.
6. Every change to my bill cites the measurement behind it.
7. A shipment gets one adjustment, and the quote plus that adjustment is the new total.
8. A withdrawal that names a device never takes another device's reading.
9. An impossible reading is never billed on, and never changes or stops another shipment's bill.
10. Nothing is billed twice or left out. Once a run's postings are in the ledger, each shipment that
    wasn't held has postings that add up to its one adjustment, however its events were spread over
    runs, and the same run again posts nothing.
11. I'm never billed on a reading that was taken after my quote closed.
12. If I follow the daily routine, one run at a time, each posting is there to be invoiced exactly
    once.

## Other rules

**Readings**
- Times are trusted, so a reading dated 2099 wins until it's withdrawn, unless it's late. Anything
  finer than a microsecond is dropped from every time.
- Readings that rank alike, such as two zones at one instant, go by id, in byte order, and then by
  device and content. A tie can go to the dearer reading, even if the other confirms the quote.
- An uncertified reading overrules what was declared, if no certified one outranks it. The citation
  shows that it wasn't certified.
- A reading that's withdrawn, late or outranked holds nothing up by being impossible, or by naming
  an unknown zone or service.
- A reading that isn't cited is listed with the first of these that's true: it's withdrawn, it's
  late, its pallet isn't in the quote, it's outranked, or it agrees with the quote. So an unknown
  pallet is no warning if its reading is withdrawn or late. A drop may have any of these reasons.
- Ids belong to a shipment. Different readings that share one are all ranked, and even a late or an
  impossible one counts as a use of it, which can make a withdrawal unclear.
- Readings that are the same once they're rounded are repeats. An impossible one is listed with its
  rounded numbers, and one with more than 15 whole digits isn't rounded, as in `1e30`.

**Tolerance**
- Tolerance is for each pallet, so small differences never add up to a correction, and opposite ones
  don't cancel. A zone or a service has none.
- A difference of exactly the tolerance is within it. Beyond it, the whole measured value is billed.
- A weight and a size are corrected separately, so a bill can have a class that neither the quote
  nor the devices give. If one side is out of tolerance, all three are replaced.
- Length and width may be swapped, since a pallet can be turned. Height can't.

**Prices**
- A pallet is in the last class whose density it reaches. Weights aren't rounded to whole pounds,
  and densities aren't rounded at all.
- The linehaul is the cheapest of the shipment's own bracket and every higher one. In a higher one,
  the missing pounds are billed at the lowest rate among the pallets.
- The linehaul is rounded to a cent, then discounted and rounded again, and then raised to the
  zone's minimum charge. Fuel is a percentage of that. Half a cent rounds up.
- Services go by the shipment's weight without any deficit. They and overlength get no discount
  and no fuel. Overlength goes by a pallet's length or width, and never its height.

**Holds**
- A quote that's repeated is billed once. Two quotes differ if only one has `closes`, or they close
  at different instants.
- A shipment is held if its tariff is unknown. So is one whose quote has an unknown zone or service,
  even if a reading corrects that, or whose winning reading says in time that one was used.
- A hold gives one reason and names one id, whatever the order of the ledger's lines. If several are
  true, the first of these is given: no quote or quotes that differ, a quote that can't be priced, a
  total that doesn't match, an unclear withdrawal, an impossible reading, a reading's unknown zone
  or service, a broken ledger, and a missing event.

**The ledger**
- Its lines may be in any order, and a repeated posting counts once. Blank lines, `held` lines and
  the postings of a shipment that no quote or event names are passed over.
- Lines are compared by what they say, and not by their spacing or the order of their fields. Two
  postings that list the same readings in different orders differ.
- A sound ledger's amounts are trusted, and aren't priced again from the readings that it cites.
- Whatever changes the billed total is posted, so a credit on a reading that's no longer cited is
  charged back. A posting's drops are in the order that the last posting cited them.

**Output**
- With a ledger, the statement ends with a total, and the JSON has none. Warnings come last under a
  shipment's posting, or under `S2: nothing to post`.
- Without a ledger, the JSON audit has a withdrawal for a device that hasn't used its id in
  `unmatched_device_withdrawals`, which is left out when it's empty.

**Input**
- A missing file, a second `--ledger`, or input that's malformed or has an unknown field stops the
  run. So does an empty name in a quote or an event, or a measurement that isn't a number.
- Every ledger line has to be a well-formed posting or hold, even one that's passed over. A drop has
  `by` just if it's outranked. A posting's `number` is plain digits, and not `1.0` or `"1"`.
- A null `total` or service `maximum` counts as left out. A null `closes`, withdrawal's `device` or
  other price of a service stops the run.
- A service's minimum can't be above its maximum. In a `Service` that's built in code, a price
  that's left out is 0.
- A measurement, a price or a percentage may be in quotation marks, if it has no exponent. A quote's
  or a tariff's numbers have at most two decimal places.
- To keep the arithmetic exact, these limits stop the run. A quote's pallet has at most 100,000 lb
  and 1,000 inches a side, and a shipment 10,000 pallets. A tariff has at most 1,000 services,
  prices up to $100,000, brackets up to 1,000,000 lb and densities up to 1,000. Percentages are 0 to
  100. A posting's `number` fits in 64 bits, its `from` and `to` are within $40 quadrillion either
  way, and its `amount` is within twice that.
