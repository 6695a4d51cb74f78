# Notes

## Open questions
None.

## Rules that must always hold
1. If what was measured is within tolerance of what I declared, I pay what I was quoted,
   though an unclear withdrawal, an impossible reading, a broken ledger or a missing event holds the
   bill until it's cleared up.
2. An uncertified device never overrules a certified one, whenever my quote closed.
3. My shipment never costs more than it would at the next bracket's minimum weight, as the same
   freight in the same classes.
4. The same events give the same totals in cents and the same holds, in any order and however often
   they're repeated.
5. I'm never billed on a measurement that was withdrawn.
6. Every change to my bill cites the measurement behind it.
7. A shipment gets one adjustment, and the quote plus that adjustment is the new total.
8. A withdrawal that names a device never takes another device's reading.
9. An impossible reading is never billed on, and never changes or stops another shipment's bill.
10. Nothing is billed twice or left out. Once a run's postings are in the ledger, each shipment that
    wasn't held has postings that add up to its one adjustment, however its events were spread over
    runs, and the same run again posts nothing.
11. I'm never billed on a reading that was taken after my quote closed.
12. If I follow the daily routine, one run at a time, each posting is there to be invoiced exactly
    once.

## Other rules
- A reading is late if its `at` is after its quote's `closes`, whenever it arrived or the run is.
  One at that very instant is in time. Anything finer than a microsecond is dropped from both.
- A late reading isn't billed on, whichever way it would move the bill, and holds nothing up by
  being impossible or naming an unknown zone or service. It's listed as late, unless it was
  withdrawn. It still counts as a use of its id, so it can make a withdrawal unclear.
- An uncertified reading that only late certified ones outrank holds nothing up by being impossible
  or naming an unknown zone or service. If it was posted, that's undone, even if it was a credit.
- Adding, moving or removing `closes` isn't repricing the quote, and any difference is posted. A
  cited reading that's now late is dropped as late, with no `by`, and has to stay in the events.
- Quotes differ if only one has `closes`, or they close at different instants.
- A `closes` that's null or isn't a time stops the run. A null `total` counts as left out.
- Of two readings that are both certified, or both not, the later governs. Times are trusted, so one
  dated 2099 governs until it's withdrawn, unless it's late. At the same instant, it's an impossible
  one, then the one that reports less, or for zones the first id. That can be the dearer one, even
  if the other confirms the quote.
- An uncertified device may overrule the shipper, where every certified reading of the same thing,
  if any, was withdrawn. The citation shows that it wasn't certified.
- Tolerance is for each pallet, so small differences never add up to a correction, and opposite ones
  don't cancel.
- A difference of exactly the tolerance is within it. Beyond it, the whole measured value is billed.
- A weight and a set of dimensions are corrected separately. If one side is out of tolerance, all
  three are replaced. A weight or a size that's within tolerance stays as declared, even when the
  other is corrected, so a bill can have a class that neither the quote nor the devices give.
- Length and width may be swapped, since a pallet can be turned. Height can't.
- Times are compared to the microsecond. Readings that tie in every way go by id, in byte order,
  and then by device and content.
- Delivery details are ranked as measurements are, and have no tolerance.
- A reading of a pallet that isn't in the quote is listed and not billed, so a certified reading of
  "p1" doesn't outrank an uncertified one of "P1". An unknown service that wasn't provided "agrees
  with the quote", so "residental" leaves the residential fee on the bill.
- Ids belong to a shipment. If different readings share one, they all count, and the adjustment
  points that out. If one device sent several, a withdrawal takes them all.
- A withdrawal's `device` may be left out, but a null stops the run, as an empty name does.
- A withdrawal can't be undone. Send the reading again under a new id.
- Weights aren't rounded to whole pounds, and densities aren't rounded at all.
- At a higher bracket's minimum weight, the pallets keep their classes, and the missing pounds are
  billed at the lowest rate among them, as carriers bill deficit weight. Every higher bracket is
  tried, and not only the next.
- The linehaul is rounded to a cent, then discounted and rounded again, and then raised to the
  zone's minimum charge. Fuel is a percentage of that. Half a cent rounds up.
- Services go by the shipment's weight without any deficit. They and overlength get no discount
  and no fuel. Overlength goes by a pallet's length or width, and never its height.
- A quote that's repeated is billed once. A shipment is held if its quotes differ, if it has events
  but no quote, or if its tariff is unknown. So is one whose quote has an unknown zone or service,
  even if a reading corrects that, or whose governing reading says that one was used.
- A shipment is held if its quote's total isn't what its rate table gives, even by a cent.
- Input that's malformed or has an unknown field stops the whole run. So does an empty name in a
  quote or an event, a measurement that isn't a number, and a quote or a tariff that's out of range.
- Only a service's JSON has to give a price. In a `Service` that's built in code, one that's left
  out is 0.
- Readings that are the same once they're rounded are repeats. An impossible one is listed with its
  rounded numbers, and one with more than 15 whole digits isn't rounded, as in `1e30`.
- If several impossible readings govern a shipment, or several of its withdrawals are unclear, the
  hold names just one.
- A number may be in quotation marks, if it has no exponent.
- A quote's or a tariff's numbers have at most two decimal places. To keep the arithmetic exact, a
  pallet has at most 100,000 lb and 1,000 inches a side, a shipment 10,000 pallets, and a tariff
  1,000 services, prices up to $100,000, brackets up to 1,000,000 lb and densities up to 1,000.
  Percentages are 0 to 100.
- Ledger lines are compared by what they say, and not by their spacing or the order of their fields.
  Two postings that list the same readings in different orders differ.
- Every ledger line has to be well formed, even a `held` line or an archived shipment's posting. A
  drop is malformed if it's outranked and has no `by`, or has one and isn't outranked.
- A posting's `number` is written as plain digits, so `1.0` and `"1"` stop the run. To keep the
  arithmetic exact, so does one beyond 64 bits, a `from` or a `to` beyond $40 quadrillion either
  way, or an `amount` beyond twice that.
- A posting's drops are in the order that the last posting cited them. A drop can have any of the
  audit's reasons: after a change of tolerance, for one, a cited reading may agree with the quote.
- A sound ledger's amounts are trusted, and aren't priced again from the readings that it cites. So
  a change of tariff that leaves the quoted total alone, but moves the billed one, is posted.
- A reading of a pallet that isn't in the quote is no warning once it's withdrawn, or if it's late,
  since the plain statement then lists it for that reason.
- If several events are missing, the hold names just one, whatever the order of the ledger's lines.
