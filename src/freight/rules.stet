// The claim for each rule that must always hold, numbered as in NOTES.md. Nothing here runs. Rule
// 12 is about the daily routine, so test/routine.py tests it.
//
// A claim about `rebill` holds of each shipment in a batch too, as `rebill_all` claims.
part specs/rules, lemmas/rules

import ./adjustment {
  Hold, cites_what_governs, corrected_load, findings_of, is_governed_by_impossible,
  is_true_shipment_hold, only_its_own_events_matter, rebill,
}
import ./batch { rebill_all, were_in_time }
import ./corrections { contradicts, is_explained, reflects }
import ./due { adds_up, has_appended, postings_for, whats_due }
import ./events { Event, Finding, Reading, agree_about, has_same_events, was_reported }
import ./invoice { Invoice, Load, price, price_classed }
import ./ledger { LedgerLine }
import ./linehaul { ClassedPallets, is_no_heavier }
import ./quote { Quote }
import ./ranking { counts, yields_to_certified }
import ./tariff { Tariff, Tariffs }
import ./withdrawals { has_no_doubts, is_withdrawn, loses_no_reading }

// 1. If what was measured is within tolerance, I pay what I was quoted.
pub proof fn a_quote_within_tolerance_stands(tariffs: Tariffs, quote: Quote, reported: [Event]) {
  claim if rebill(tariffs, quote, reported) returns found {
    if is_within_tolerance(tariffs[quote.tariff], quote, reported) {
      found.cited.is_empty() and found.billed == found.quoted and found.net == 0
    }
  }

  // If the quote is sound, only an unclear withdrawal or an impossible reading can hold it.
  claim if is_sound(tariffs, quote)
      and is_within_tolerance(tariffs[quote.tariff], quote, reported)
      and has_no_doubts(reported, quote.shipment)
      and not is_governed_by_impossible(quote, reported) {
    rebill(tariffs, quote, reported).net == 0
  }

  if rebill(tariffs, quote, reported) returns found {
    no_difference_is_cited(tariffs[quote.tariff], quote, reported, found.cited)
  }

  if rebill(tariffs, quote, reported) fails hold {
    no_other_hold_is_true(tariffs, quote, reported, hold)
  }
}

// 2. An uncertified device never overrules a certified one, whenever my quote closed.
pub proof fn no_uncertified_device_overrules_a_certified_one(
  tariffs: Tariffs,
  quote: Quote,
  reported: [Event],
) {
  claim if rebill(tariffs, quote, reported) returns found {
    every reading in found.cited { not yields_to_certified(reported, quote.shipment, reading) }
  }
}

// 3. My shipment never costs more than it would at the next bracket's minimum weight.
//
// `heavy` is the billed pallets, in their billed classes, at any greater weights. One such choice
// is the next bracket's minimum, however the missing pounds are spread.
pub proof fn never_billed_more_than_if_heavier(
  tariffs: Tariffs,
  quote: Quote,
  reported: [Event],
  heavy: ClassedPallets,
) {
  claim if rebill(tariffs, quote, reported) returns adjustment
      and is_no_heavier(adjustment.billed.pallets, heavy) {
    load = corrected_load(quote, adjustment.cited)
    tariff = tariffs[quote.tariff]
    if price_classed(tariff, quote.terms, load.zone, load.services, heavy) returns heavier {
      adjustment.billed.total <= heavier.total
    }
  }

  if rebill(tariffs, quote, reported) returns adjustment {
    load = corrected_load(quote, adjustment.cited)
    invoice.priced_no_dearer_than(tariffs[quote.tariff], quote.terms, load, heavy)
  }
}

// 4. The same events give the same totals and holds, in any order and however often they're
//    repeated.
pub proof fn order_and_repeats_never_matter(
  tariffs: Tariffs,
  quote: Quote,
  quotes: [Quote],
  a: [Event],
  b: [Event],
) {
  require has_same_events(a, b)
  claim if rebill(tariffs, quote, a) returns found { rebill(tariffs, quote, b) == found }
  claim rebill_all(tariffs, quotes, a) == rebill_all(tariffs, quotes, b)

  only_its_own_events_matter(tariffs, quote, a, b)
  events.has_one_standard_order(a, b)
}

// 5. I'm never billed on a measurement that was withdrawn.
pub proof fn nothing_withdrawn_is_billed(tariffs: Tariffs, quote: Quote, reported: [Event]) {
  claim if rebill(tariffs, quote, reported) returns found {
    every reading in found.cited {
      was_reported(reported, quote.shipment, reading)
        and not is_withdrawn(reported, quote.shipment, reading)
    }
  }
}

// 6. Every change to my bill cites the measurement behind it.
pub proof fn every_change_is_cited(tariffs: Tariffs, quote: Quote, reported: [Event]) {
  claim if rebill(tariffs, quote, reported) returns found and found.cited.is_empty() {
    found.billed == found.quoted and found.net == 0
  }

  // Each cited reading shows on the bill, and whatever else is on it was declared.
  claim if rebill(tariffs, quote, reported) returns found {
    load = corrected_load(quote, found.cited)
    (every reading in found.cited { shows(found.billed, reading.finding) })
      and found.billed.describes(load)
      and is_explained(quote.declared, load, findings_of(found.cited))
  }

  if rebill(tariffs, quote, reported) returns found {
    prove every reading in found.cited { shows(found.billed, reading.finding) } by {
      invoice_shows_load(found.billed, corrected_load(quote, found.cited), reading.finding)
    }
  }
}

// 7. A shipment gets one adjustment, and the quote plus that adjustment is the new total.
pub proof fn one_adjustment_makes_the_new_total(
  tariffs: Tariffs,
  quote: Quote,
  quotes: [Quote],
  reported: [Event],
) {
  spec outcomes = rebill_all(tariffs, quotes, reported)
  claim every i in 1..outcomes.size { outcomes[i - 1].shipment() < outcomes[i].shipment() }
  claim if rebill(tariffs, quote, reported) returns found {
    (quote.total else found.quoted.total) + found.net == found.billed.total
  }
}

// 8. A withdrawal that names a device never takes another device's reading.
pub proof fn no_withdrawal_takes_another_devices_reading(
  tariffs: Tariffs,
  quote: Quote,
  reported: [Event],
) {
  claim if rebill(tariffs, quote, reported) returns _ { loses_no_reading(reported, quote.shipment) }

  withdrawals.only_doubt_loses_a_reading(reported, quote.shipment)
}

// 9. An impossible reading is never billed on, and nothing is billed in its place while it governs.
pub proof fn nothing_impossible_is_billed(tariffs: Tariffs, quote: Quote, reported: [Event]) {
  claim if rebill(tariffs, quote, reported) returns found {
    (every reading in found.cited { not reading.finding.is_impossible() })
      and not is_governed_by_impossible(quote, reported)
  }
}

// 9, too. It never changes or stops another shipment's bill, since no event does.
pub proof fn other_shipments_never_matter(tariffs: Tariffs, quote: Quote, a: [Event], b: [Event]) {
  require agree_about(a, b, quote.shipment)
  claim if rebill(tariffs, quote, a) returns found { rebill(tariffs, quote, b) == found }

  only_its_own_events_matter(tariffs, quote, a, b)
}

// 10. Nothing is billed twice or left out.
pub proof fn nothing_is_billed_twice_or_left_out(
  tariffs: Tariffs,
  quotes: [Quote],
  reported: [Event],
  before: [LedgerLine],
  after: [LedgerLine],
) {
  spec outcomes = rebill_all(tariffs, quotes, reported)
  spec dues = whats_due(tariffs, quotes, reported, before)
  spec again = whats_due(tariffs, quotes, reported, after)

  require has_appended(after, before, dues)

  claim every i in 0..dues.size {
    if dues[i] is :held(_) {
      again[i] is :held(_)
    } else {
      again[i] is :nothing(_, _)
        and outcomes[i] is :adjustment(found)
        and adds_up(postings_for(found.shipment, after), found)
    }
  }

  if rebill_all(tariffs, quotes, reported) returns _
      and whats_due(tariffs, quotes, reported, before) returns _
      and whats_due(tariffs, quotes, reported, after) returns _ {
    due.every_shipment_settles(outcomes, quotes, reported, dues, before, again, after)
  }
}

// 11. I'm never billed on a reading that was taken after my quote closed.
pub proof fn nothing_late_is_billed(tariffs: Tariffs, quote: Quote, reported: [Event]) {
  claim if rebill(tariffs, quote, reported) returns found and quote.closes is some(closes) {
    every reading in found.cited { reading.at <= closes }
  }
}

// 11, too. That's so in a batch and in a posting, whichever of the shipment's quotes is meant.
pub proof fn nothing_late_is_posted(
  tariffs: Tariffs,
  quotes: [Quote],
  reported: [Event],
  lines: [LedgerLine],
) {
  claim every outcome in rebill_all(tariffs, quotes, reported) {
    if outcome is :adjustment(found) { were_in_time(found.cited, found.shipment, quotes) }
  } by {
    batch.cites_nothing_late(outcome, tariffs, quotes, reported)
  }

  claim every due in whats_due(tariffs, quotes, reported, lines) {
    if due is :post(posting, _, _) { were_in_time(posting.cites, posting.shipment, quotes) }
  }

  if rebill_all(tariffs, quotes, reported) returns outcomes
      and whats_due(tariffs, quotes, reported, lines) returns dues {
    prove every i in 0..dues.size {
      if dues[i] is :post(posting, _, _) {
        outcomes[i] is :adjustment(found)
          and posting.cites == found.cited
          and posting.shipment == found.shipment
      }
    }
  }
}
