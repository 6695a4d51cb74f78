# Notes

## Open questions
SPEC.md doesn't settle these. Each says what the program does until the owner decides. The dollar
figures are for demo/tariffs.json, with one local pallet of 48 x 40 x 48 in on the demo's terms.

1. **Does "the next bracket's minimum weight" change the class?** No, so **read literally, rule 3
   is broken.** The pallet costs $382.80 at 319 lb, but $260.00 at 500 lb, where it's in a denser
   class. It costs more than at the next minimum for 301 of the whole weights under 2,000 lb.
   The pallets keep their classes, and the missing pounds are billed at the lowest rate among them,
   as carriers do for deficit weight. Every higher bracket is tried, and not only the next.
   The alternative is to class them again at that weight. The owner would have to say which pallets
   get the pounds: the demo's S1, quoted at $567, comes to $542 or $496 with them on one pallet, and
   $500 with them spread. Quotes that were made the present way would then be held (question 6).
2. **Can two devices use the same id for one shipment?** A withdrawal names no device, so it takes
   every reading with its id. If a forklift withdraws its reading "1", a certified scale's "1" goes
   too, and the forklift's next reading governs, **which gets around rule 2.** The adjustment points
   out the shared id, but is billed. The alternatives are to hold such a shipment, or to have a
   withdrawal name its device.
3. **Once a pallet's weight is corrected, is a size that's within tolerance used too?** No, and nor
   the other way around. So a bill can have a class that neither the quote nor the devices give.
   Declared at 600 lb and measured at 530 lb and 47 in high, the pallet is class 92.5 either way,
   but is billed as class 125. That's a charge of $29.60. Using both readings gives a $28.70 credit.
4. **Which of two certified readings governs?** The later, since a reweigh is usually asked for to
   correct the first. Times are trusted, so one dated 2099 governs until it's withdrawn. At the same
   instant, it's the one that reports less, or for zones the first id. That can be the dearer one,
   even if the other confirms the quote. The alternative is to let the quote win a tie.
5. **May an uncertified device overrule the shipper?** It may, where no certified device measured
   the same thing. The citation shows that it wasn't certified.
6. **What if a quote's total isn't what its own rate table gives?** The shipment is held, and isn't
   billed, even if it's a cent off. An adjustment would mix that gap up with the measurements, and a
   quote that's too high couldn't both stand and keep rule 3.
7. **Is tolerance for each pallet, or for the shipment?** For each pallet, so small differences
   never add up to a correction, and opposite ones don't cancel.
8. **Should a reading that may be a typo hold its shipment?** Two kinds don't, and the rest is
   billed. A pallet that isn't in the quote is listed and not billed, so a certified reading of "p1"
   doesn't outrank an uncertified one of "P1". An unknown service that wasn't provided "agrees with
   the quote", so "residental" leaves the residential fee on the bill.
9. **Should one impossible reading stop every shipment's bill?** It does, even if it's withdrawn. A
   weight of 0 lb, or one with three decimal places, has to be taken out of the stream by hand. The
   alternative is to hold only its shipment, until it's withdrawn.

## Rules that must always hold
1. If what was measured is within tolerance of what I declared, I pay what I was quoted.
2. An uncertified device never overrules a certified one (but see question 2).
3. My shipment never costs more than it would at the next bracket's minimum weight (in the same
   classes: see question 1).
4. The same events give the same total in cents, in any order and however often they're repeated.
5. I'm never billed on a measurement that was withdrawn.
6. Every change to my bill cites the measurement behind it.
7. A shipment gets one adjustment, and the quote plus that adjustment is the new total.

## Other rules
- A difference of exactly the tolerance is within it. Beyond it, the whole measured value is billed.
- A weight and a set of dimensions are corrected separately. If one side is out of tolerance, all
  three are replaced.
- Length and width may be swapped, since a pallet can be turned. Height can't.
- Times are compared to the microsecond. Readings that tie in every way go by id, in byte order,
  and then by device and content.
- Delivery details are ranked as measurements are, and have no tolerance.
- Ids belong to a shipment. If different readings share one, they all count, a withdrawal takes
  them all, and the adjustment points that out.
- A withdrawal can't be undone. Send the reading again under a new id.
- Weights aren't rounded to whole pounds, and densities aren't rounded at all.
- The linehaul is rounded to a cent, then discounted and rounded again, and then raised to the
  zone's minimum charge. Fuel is a percentage of that. Half a cent rounds up.
- Services go by the shipment's weight without any deficit. They and overlength get no discount
  and no fuel. Overlength goes by a pallet's length or width, and never its height.
- A quote that's repeated is billed once. A shipment is held if its quotes differ, if it has events
  but no quote, or if its tariff is unknown. So is one whose quote has an unknown zone or service,
  even if a reading corrects that, or whose governing reading says that one was used.
- Input that's malformed, out of range or has an unknown field stops the whole run. So does an
  empty name in a quote or an event.
- Numbers have at most two decimal places. To keep the arithmetic exact, a pallet has at most
  100,000 lb and 1,000 inches a side, a shipment 10,000 pallets, and a tariff 1,000 services, prices
  up to $100,000, brackets up to 1,000,000 lb and densities up to 1,000. Percentages are 0 to 100.
