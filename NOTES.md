# Notes

## Open questions
SPEC.md is silent on these. Each says what the program does until the owner decides.

1. **May an uncertified device overrule the shipper?** It may, where no certified device measured
   the same thing. The citation shows that it wasn't certified.
2. **Which of two certified readings governs?** The later, since a reweigh is usually asked for to
   correct the first. At the same instant, the one that reports less.
3. **Does "the next bracket's minimum weight" change the class?** No. The pallets keep their
   classes, and the missing pounds are billed at the lowest rate among them, as carriers do for
   deficit weight. Every higher bracket is tried, and not only the next.
4. **Is tolerance for each pallet, or for the shipment?** For each pallet, so small differences
   never add up to a correction, and opposite ones don't cancel.
5. **What if a quote's total isn't what its own rate table gives?** The shipment is held, and isn't
   billed. An adjustment would mix that gap up with the measurements, and a quote that's too high
   couldn't both stand and keep rule 3.

## Rules that must always hold
1. If what was measured is within tolerance of what I declared, I pay what I was quoted.
2. An uncertified device never overrules a certified one.
3. My shipment never costs more than it would at the next bracket's minimum weight.
4. The same events give the same total in cents, in any order and however often they're repeated.
5. I'm never billed on a measurement that was withdrawn.
6. Every change to my bill cites the measurement behind it.
7. A shipment gets one adjustment, and the quote plus that adjustment is the new total.

## Other rules
