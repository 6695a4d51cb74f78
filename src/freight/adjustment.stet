// Rebills one shipment.
part lemmas/adjustment

import ./audit { Audit }
import ./corrections {
  can_apply, compare, contradicts, corrected, has_no_rivals, is_explained, is_impossible_for,
  reflects,
}
import ./events { Event, Finding, Reading, agree_about, has_same_events, history_of, was_reported }
import ./invoice { Invoice, Load, Terms, price, price_classed }
import ./linehaul { ClassedPallets, is_no_heavier }
import ./missing { missing_event }
import ./quote { Quote }
import ./ranking {
  Subject, are_rivals, counts, is_best, is_in_time, may_govern, subject_of, yields_to_certified,
}
import ./tariff { Tariff, Tariffs }
import ./units { Dollars, Name }
import ./withdrawals {
  has_no_doubts, is_in_doubt, is_withdrawn, loses_no_reading, stands, unclear_withdrawal,
}

// The difference between two invoices' totals.
pub type Net = Dollars where -2_000_000_000_000_000 <= it <= 2_000_000_000_000_000

// An adjustment is always measured from the quote, so it replaces any earlier one.
pub data Adjustment {
  shipment: Name,
  net: Net,  // The shipper owes this, or is owed it if it's negative.
  quoted: Invoice,
  billed: Invoice,
  cited: List<Reading>,  // the readings that replaced something that was declared
  audit: Audit,
}

// Why a shipment can't be billed until someone looks at it.
pub type Hold =
  | unknown_tariff(Text)
  | unknown_zone(Text)
  | unknown_service(Text)
  | quote_mismatch(Mismatch)
  | unclear_withdrawal(Text)  // It names no device, and several devices used this id.
  | impossible_reading(Text)  // The reading with this id governs one of the quote's pallets.
  | conflicting_quotes
  | no_quote
  | broken_ledger(Int)   // This is the lowest posting number at fault.
  | missing_event(Text)  // A posting names a reading with this id. It or its withdrawal is missing.

pub data Mismatch { quoted: Dollars, by_tariff: Dollars }

// Works out the shipment's net adjustment from everything that has been reported so far. Other
// shipments' events are ignored.
pub fn rebill(tariffs: Tariffs, quote: Quote, reported: [Event]) -> Adjustment fails Hold {
  claim if succeeds {
    result.shipment == quote.shipment
      and result.quoted == price(tariffs[quote.tariff], quote.terms, quote.declared)
      and result.quoted.total == (quote.total else result.quoted.total)
      and result.quoted.total + result.net == result.billed.total
  }

  // The bill is the price of what was declared, as corrected by the cited readings alone.
  claim if succeeds {
    result.billed == price(tariffs[quote.tariff], quote.terms, corrected_load(quote, result.cited))
  }

  // Each cited reading shows on the bill, and no two are about the same thing.
  claim if succeeds {
    every reading in result.cited { shows(result.billed, reading.finding) }
  }

  claim if succeeds { has_no_rivals(findings_of(result.cited)) }

  // Whatever else is on the bill was declared.
  claim if succeeds {
    load = corrected_load(quote, result.cited)
    result.billed.describes(load) and is_explained(quote.declared, load, findings_of(result.cited))
  }

  claim if succeeds and result.cited.is_empty() {
    result.billed == result.quoted and result.net == 0
  }

  // A sound quote stands, and isn't held, unless a reading that counts is out of tolerance, any is
  // in doubt, or an impossible one governs.
  claim if is_sound(tariffs, quote)
      and is_within_tolerance(tariffs[quote.tariff], quote, reported)
      and has_no_doubts(reported, quote.shipment)
      and not is_governed_by_impossible(quote, reported) {
    succeeds and result.cited.is_empty()
  }

  // Those last two can hold such a quote, but never change it.
  claim if succeeds and is_within_tolerance(tariffs[quote.tariff], quote, reported) {
    result.cited.is_empty()
  }

  // A reading is never cited if it was withdrawn, is late, or is within tolerance.
  claim if succeeds {
    every reading in result.cited {
      counts(reported, quote.shipment, quote.closes, reading)
        and contradicts(tariffs[quote.tariff].tolerance, quote.declared, reading.finding)
    }
  }

  // Nor if a better one counts, such as a certified one when it isn't.
  claim if succeeds {
    every reading in result.cited { may_govern(reported, quote.shipment, quote.closes, reading) }
  }

  // An uncertified device never overrules a certified one, whenever the quote closed.
  claim if succeeds {
    every reading in result.cited { not yields_to_certified(reported, quote.shipment, reading) }
  }

  claim if succeeds {
    misses_no_difference(tariffs[quote.tariff], quote, reported, result.cited)
  }

  // Nobody is billed on a reading that was taken after their quote closed.
  claim if succeeds and quote.closes is some(closes) {
    every reading in result.cited { reading.at <= closes }
  }

  // No bill goes without one device's reading because another's was taken back.
  claim if succeeds { loses_no_reading(reported, quote.shipment) }

  // An impossible reading is never billed on, and nothing is billed in its place while it governs.
  claim if succeeds {
    (every reading in result.cited { not reading.finding.is_impossible() })
      and not is_governed_by_impossible(quote, reported)
  }

  // What's due is worked out from the citations and the audit alone.
  claim if succeeds {
    accounts_for(result.cited, result.audit, reported, quote.shipment, quote.closes)
  }

  // A shipment is only held for a reason that's true.
  claim if fails hold { is_true_shipment_hold(tariffs, quote, reported, hold) }

  history = history_of(reported, quote.shipment)
  tariff = tariffs.get(quote.tariff) else fail :unknown_tariff(quote.tariff)
  quoted = price_or_hold(tariff, quote.terms, quote.declared)
  if quote.total is some(total) and total != quoted.total {
    fail :quote_mismatch(Mismatch { quoted: total, by_tariff: quoted.total })
  }

  proof withdrawals.has_same_doubts(history, reported, quote.shipment)
  proof withdrawals.only_doubt_loses_a_reading(reported, quote.shipment)
  if withdrawals.unclear_withdrawal(history, quote.shipment) is some(id) {
    fail :unclear_withdrawal(id)
  }

  governing = ranking.governing(history, quote.shipment, quote.closes)
  proof finds_what_is_impossible(tariff, quote, reported, history)
  if impossible_among(tariff, quote, governing) is some(reading) {
    fail :impossible_reading(reading.id)
  }

  cited = differing(tariff, quote, governing)
  proof cites_the_best(tariff, quote, reported, history)
  proof delivery_was_declared_or_found(quote, reported, cited)
  billed = price_or_hold(tariff, quote.terms, corrected_load(quote, cited))
  prove every reading in cited { shows(billed, reading.finding) } by {
    invoice_shows_load(billed, corrected_load(quote, cited), reading.finding)
  }

  proof audit_is_complete(tariff, quote, reported, history)
  Adjustment {
    shipment: quote.shipment,
    net: billed.total - quoted.total,
    quoted,
    billed,
    cited,
    audit: audit_of(tariff, quote, history, governing),
  }
}

fn audit_of(
  tariff: Tariff,
  quote: Quote,
  history: [Event],
  governing: Map<Subject, Reading>,
) -> Audit {
  audit.audit(history, quote.shipment, quote.closes, governing, reading => {
    compare(tariff.tolerance, quote.declared, reading.finding)
  })
}

// Each reading is either cited or listed. It's listed as withdrawn just if it was, and otherwise as
// late just if it was. One that's cited or agrees with the quote may govern, and one that's
// outranked lost to the best.
pub spec fn accounts_for(
  cited: [Reading],
  listed: Audit,
  reported: [Event],
  shipment: Str,
  closes: Moment?,
) -> Bool {
  opaque
  (every reading: Reading {
    was_reported(reported, shipment, reading)
      == (cited.has(reading) or any entry in listed.uncited { entry.reading == reading })
  })
    and (every reading in cited { may_govern(reported, shipment, closes, reading) })
    and (every entry in listed.uncited {
      not cited.has(entry.reading)
        and (entry.reason == :withdrawn) == is_withdrawn(reported, shipment, entry.reading)
        and (entry.reason is :withdrawn
          or (entry.reason != :late) == is_in_time(entry.reading, closes))
        and (entry.reason != :agrees_with_quote
          or may_govern(reported, shipment, closes, entry.reading))
        and (entry.reason != :outranked
          or is_rightly_outranked(entry.reading, cited, listed, reported, shipment, closes))
    })
}

// The best reading of the same thing is cited, is listed as agreeing with the quote, or is late.
spec fn is_rightly_outranked(
  loser: Reading,
  cited: [Reading],
  listed: Audit,
  reported: [Event],
  shipment: Str,
  closes: Moment?,
) -> Bool {
  any best: Reading {
    subject_of(best) == subject_of(loser)
      and is_best(reported, shipment, closes, best)
      and (cited.has(best) or not is_in_time(best, closes) or any entry in listed.uncited {
        entry.reason == :agrees_with_quote and entry.reading == best
      })
  }
}

spec fn is_sound(tariffs: Tariffs, quote: Quote) -> Bool {
  tariffs.get(quote.tariff) is some(tariff)
    and price(tariff, quote.terms, quote.declared) returns quoted
    and quoted.total == (quote.total else quoted.total)
}

spec fn is_governed_by_impossible(quote: Quote, reported: [Event]) -> Bool {
  opaque
  any reading: Reading {
    may_govern(reported, quote.shipment, quote.closes, reading)
      and is_impossible_for(quote.declared, reading.finding)
  }
}

spec fn is_within_tolerance(tariff: Tariff, quote: Quote, reported: [Event]) -> Bool {
  opaque
  every reading: Reading {
    not counts(reported, quote.shipment, quote.closes, reading)
      or not contradicts(tariff.tolerance, quote.declared, reading.finding)
  }
}

// A difference is only passed over if the best reading of the same thing is cited, late or within
// tolerance. So two differences that tie can't excuse each other.
spec fn misses_no_difference(
  tariff: Tariff,
  quote: Quote,
  reported: [Event],
  cited: [Reading],
) -> Bool {
  opaque
  every reading: Reading {
    if counts(reported, quote.shipment, quote.closes, reading)
        and contradicts(tariff.tolerance, quote.declared, reading.finding) {
      any best: Reading {
        are_rivals(best.finding, reading.finding)
          and is_best(reported, quote.shipment, quote.closes, best)
          and (cited.has(best)
            or not is_in_time(best, quote.closes)
            or not contradicts(tariff.tolerance, quote.declared, best.finding))
      }
    }
  }
}

// A zone or a service only holds a shipment up if it was declared, or is in a reading that may
// govern.
spec fn is_true_shipment_hold(
  tariffs: Tariffs,
  quote: Quote,
  reported: [Event],
  hold: Hold,
) -> Bool {
  match hold {
    :unknown_tariff(name) => name == quote.tariff and not tariffs.has(name)
    :unknown_zone(name) => tariffs.get(quote.tariff) is some(tariff)
      and not tariff.zones.has(name)
      and (name == quote.declared.zone or is_found_in_zone(reported, quote, name))
    :unknown_service(name) => tariffs.get(quote.tariff) is some(tariff)
      and not tariff.services.has(name)
      and (quote.declared.services.has(name) or is_found_to_use(reported, quote, name))
    :quote_mismatch(totals) => tariffs.get(quote.tariff) is some(tariff)
      and price(tariff, quote.terms, quote.declared) returns invoice
      and totals.by_tariff == invoice.total
      and quote.total == totals.quoted
      and totals.quoted != totals.by_tariff
    :unclear_withdrawal(id) => any reading: Reading {
      is_in_doubt(reported, quote.shipment, reading) and reading.id == id
    }
    :impossible_reading(id) => any reading: Reading {
      may_govern(reported, quote.shipment, quote.closes, reading)
        and is_impossible_for(quote.declared, reading.finding)
        and reading.id == id
    }
    :conflicting_quotes | :no_quote | :broken_ledger(_) | :missing_event(_) => false
  }
}

spec fn is_found_in_zone(reported: [Event], quote: Quote, zone: Str) -> Bool {
  any reading: Reading {
    may_govern(reported, quote.shipment, quote.closes, reading)
      and reading.finding is :zone(d)
      and d.zone == zone
  }
}

spec fn is_found_to_use(reported: [Event], quote: Quote, service: Str) -> Bool {
  any reading: Reading {
    may_govern(reported, quote.shipment, quote.closes, reading)
      and reading.finding is :service(u)
      and u.service == service
      and u.provided
  }
}

spec fn findings_of(readings: [Reading]) -> [Finding] { readings.map(reading => reading.finding) }

spec fn shows(invoice: Invoice, finding: Finding) -> Bool {
  opaque
  match finding {
    :weight(w) => any pallet in invoice.pallets {
      pallet.id == w.pallet and pallet.pounds == w.pounds
    }
    :dimensions(s) => any pallet in invoice.pallets {
      pallet.id == s.pallet and pallet.inches == s.inches
    }
    :zone(d) => invoice.zone == d.zone
    :service(u) => u.provided == any line in invoice.services { line.service == u.service }
    :impossible_weight(_) | :impossible_dimensions(_) => false
  }
}

fn impossible_among(tariff: Tariff, quote: Quote, governing: Map<Subject, Reading>) -> Reading? {
  claim if result is some(found) {
    is_impossible_for(quote.declared, found.finding)
      and any _, reading in governing { reading == found }
  }

  claim if result is none {
    every _, reading in governing { not is_impossible_for(quote.declared, reading.finding) }
  }

  for _, reading in governing {
    if compare(tariff.tolerance, quote.declared, reading.finding) == :impossible { return reading }
  }

  none
}

fn differing(tariff: Tariff, quote: Quote, governing: Map<Subject, Reading>) -> List<Reading> {
  claim every reading in result {
    governing.values().has(reading)
      and contradicts(tariff.tolerance, quote.declared, reading.finding)
  }

  claim every _, reading in governing {
    if contradicts(tariff.tolerance, quote.declared, reading.finding) { result.has(reading) }
  }

  claim if every subject, reading in governing { subject_of(reading) == subject } {
    has_no_rivals(findings_of(result))
  } by {
    distinct_subjects_have_no_rivals(result)
  }

  governing.values()
    .filter(reading => compare(tariff.tolerance, quote.declared, reading.finding) == :differs)
}

fn corrected_load(quote: Quote, cited: [Reading]) -> Load {
  proved require cited.all(reading => can_apply(quote.declared, reading.finding))
  claim is_explained(quote.declared, result, findings_of(cited))
  claim if has_no_rivals(findings_of(cited)) {
    every reading in cited { reflects(result, reading.finding) }
  }

  corrected(quote.declared, cited.map(reading => reading.finding))
}

fn price_or_hold(tariff: Tariff, terms: Terms, load: Load) -> Invoice fails Hold {
  price(tariff, terms, load) catch missing {
    fail match missing {
      :zone(name) => Hold.unknown_zone(name)
      :service(name) => Hold.unknown_service(name)
    }
  }
}

// `heavy` is the billed pallets, in their billed classes, at any greater weights. One such choice
// is the next bracket's minimum, however the missing pounds are spread.
pub proof fn never_billed_more_than_if_heavier(
  tariffs: Tariffs,
  quote: Quote,
  reported: [Event],
  heavy: ClassedPallets,
) {
  claim if rebill(tariffs, quote, reported) returns adjustment
      and is_no_heavier(adjustment.billed.pallets, heavy) {
    load = corrected_load(quote, adjustment.cited)
    tariff = tariffs[quote.tariff]
    if price_classed(tariff, quote.terms, load.zone, load.services, heavy) returns heavier {
      adjustment.billed.total <= heavier.total
    }
  }

  if rebill(tariffs, quote, reported) returns adjustment {
    load = corrected_load(quote, adjustment.cited)
    invoice.priced_no_dearer_than(tariffs[quote.tariff], quote.terms, load, heavy)
  }
}

// Adding or taking away late readings does just one thing to a bill: an uncertified reading isn't
// cited while a late certified one outranks it.
pub proof fn late_readings_only_outrank_uncertified_ones(
  tariffs: Tariffs,
  quote: Quote,
  a: [Event],
  b: [Event],
) {
  require every event in a { b.has(event) or is_after_closing(event, quote) }
  require every event in b { a.has(event) or is_after_closing(event, quote) }
  claim if rebill(tariffs, quote, a) returns one and rebill(tariffs, quote, b) returns other {
    every reading in one.cited {
      other.cited.has(reading)
        or (yields_to_certified(b, quote.shipment, reading)
          and not yields_to_certified(a, quote.shipment, reading))
    }
  }

  claim if rebill(tariffs, quote, a) returns one
      and rebill(tariffs, quote, b) returns other
      and ranking.same_readings_yield(a, b, quote.shipment, quote.closes) {
    one.billed == other.billed and one.cited == other.cited
  }

  prove every reading: Reading {
    counts(a, quote.shipment, quote.closes, reading)
      == counts(b, quote.shipment, quote.closes, reading)
  }

  if rebill(tariffs, quote, a) returns _ and rebill(tariffs, quote, b) returns _ {
    same_readings_differ(tariffs[quote.tariff], quote, a, b)
  }
}

spec fn is_after_closing(event: Event, quote: Quote) -> Bool {
  event is :reading(reading) and quote.closes is some(closes) and reading.at > closes
}

pub proof fn only_its_own_events_matter(tariffs: Tariffs, quote: Quote, a: [Event], b: [Event]) {
  require agree_about(a, b, quote.shipment)
  claim if rebill(tariffs, quote, a) returns adjustment { rebill(tariffs, quote, b) == adjustment }
  claim if rebill(tariffs, quote, a) fails hold { rebill(tariffs, quote, b) fails hold }

  events.has_one_history(a, b, quote.shipment)
}

pub proof fn order_and_repeats_never_matter(
  tariffs: Tariffs,
  quote: Quote,
  a: [Event],
  b: [Event],
) {
  require has_same_events(a, b)
  claim if rebill(tariffs, quote, a) returns adjustment { rebill(tariffs, quote, b) == adjustment }

  only_its_own_events_matter(tariffs, quote, a, b)
}
