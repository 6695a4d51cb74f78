# Notes

## Open questions
SPEC.md is silent on these. Each says what the program does until the owner decides.

1. **May an uncertified device overrule the shipper?** It may, where no certified device measured
   the same thing. The citation shows that it wasn't certified.
2. **Which of two certified readings governs?** The later, since a reweigh is usually asked for to
   correct the first. At the same instant, the one that reports less.
3. **Does "the next bracket's minimum weight" change the class?** No. The pallets keep their
   classes, and the missing pounds are billed at the lowest rate among them, as carriers do for
   deficit weight. Every higher bracket is tried, and not only the next. So a pallet that really
   weighed that much, in the same space, could be in a denser class and cost less still.
4. **Is tolerance for each pallet, or for the shipment?** For each pallet, so small differences
   never add up to a correction, and opposite ones don't cancel.
5. **What if a quote's total isn't what its own rate table gives?** The shipment is held, and isn't
   billed. An adjustment would mix that gap up with the measurements, and a quote that's too high
   couldn't both stand and keep rule 3.
6. **Is a pallet that isn't in the quote billed?** No, since its id may be a typo. Its readings are
   listed with the adjustment, and the rest of the shipment is billed.

## Rules that must always hold
1. If what was measured is within tolerance of what I declared, I pay what I was quoted.
2. An uncertified device never overrules a certified one.
3. My shipment never costs more than it would at the next bracket's minimum weight.
4. The same events give the same total in cents, in any order and however often they're repeated.
5. I'm never billed on a measurement that was withdrawn.
6. Every change to my bill cites the measurement behind it.
7. A shipment gets one adjustment, and the quote plus that adjustment is the new total.

## Other rules
- A difference of exactly the tolerance is within it. Beyond it, the whole measured value is billed.
- A weight and a set of dimensions are corrected separately. If one side is out of tolerance, all
  three are replaced.
- Length and width may be swapped, since a pallet can be turned. Height can't.
- Readings that tie in every way go by id, in byte order, and then by device and content.
- Delivery details are ranked as measurements are, and have no tolerance.
- Ids belong to a shipment. If different readings share one, they all count, a withdrawal takes
  them all, and the adjustment points that out.
- A withdrawal can't be undone. Send the reading again under a new id.
- Weights aren't rounded to whole pounds, and densities aren't rounded at all.
- The linehaul is rounded to a cent, then discounted and rounded again, and then raised to the
  zone's minimum charge. Fuel is a percentage of that. Half a cent rounds up.
- Services go by the shipment's weight without any deficit. They and overlength get no discount
  and no fuel.
- A quote that's repeated is billed once. A shipment is held if its quotes differ, if it has events
  but no quote, or if its tariff is unknown. So is one with an unknown zone or service, either in a
  reading that governs, or in its quote, even if a reading corrects that.
- Input that's malformed, out of range or has an unknown field stops the whole run, even a reading
  that's later withdrawn.
- Numbers have at most two decimal places. To keep the arithmetic exact, a pallet has at most
  100,000 lb and 1,000 inches a side, a shipment 10,000 pallets, and a tariff 1,000 services, prices
  up to $100,000, brackets up to 1,000,000 lb and densities up to 1,000. Percentages are 0 to 100.
